// What the server answers to ESTIMATE, WATCH and LARGE.
import server/scenarios { kill, power_loss, send_sigterm, start, wait }
import ../estimate { Extent, Region }
import ../large { Cutoff, Large }
import ../report
import ../sample { Tally }
import ../survey { Survey }
import ./helpers/requests {
  ask, delivery_of, error_code, estimates, finish, list_with_south, put, put_next, send, token_of,
  upload_request, wanted, with_server,
}
import ./helpers/samples { north_blocks, north_figures, three_regions, with_south }

with scenarios

test "estimates grow in drawn order, have no overall figure until every region is in, and end exact" {
  with_server(() => {
    north: List<Text> = [
      "North,1.00\nNorth,3.01\n", "North,3.01\nNorth,1\n", "North,0\nNorth,4.01\n",
    ]
    blocks = north + ["South West,-0.05\n"]
    order = wanted(ask(upload_request("f", blocks)))
    nothing_yet: List<Text> = [
      "REGION 0/3 0/6 unknown unknown North",
      "REGION 0/1 0/1 unknown unknown South West",
      "OVERALL 0/4 0/7 unknown unknown",
    ]
    expect estimates() == nothing_yet

    // The third block arrives first, and has to wait.
    _ = put("f", blocks, order[2])
    expect estimates() == nothing_yet

    _ = put("f", blocks, order[0])
    expect estimates() == [
      "REGION 1/3 2/6 12.03 unknown North",
      "REGION 0/1 0/1 unknown unknown South West",
      "OVERALL 1/4 2/7 unknown unknown",
    ]

    _ = put("f", blocks, order[1])
    expect estimates()[1] == "REGION 1/1 1/1 -0.05 0.00 South West"
    expect estimates()[2] is "OVERALL 3/4 5/7 11.98 25.54" | "OVERALL 3/4 5/7 11.98 40.31"

    expect put("f", blocks, order[3]) == "DONE\n"
    expect estimates() == [
      "REGION 3/3 6/6 12.03 0.00 North",
      "REGION 1/1 1/1 -0.05 0.00 South West",
      "OVERALL 4/4 7/7 11.98 0.00",
    ]
  })
}

test "short blocks give no margin, or one by the cutoff, even beside a full one" {
  with_server(() => {
    blocks: List<Text> = ["North,1.00\n".repeat(10)] + List.filled(3, Text("North,1.00\n"))
    (cutoff, with_long, without_long) =
      each((none, "unknown", "unknown"), (some("100.00"), "200.00", "2000.00"))
    request = upload_request("f", blocks, cutoff, List.filled(4, Text("0 0.00")))
    var outcomes = Set<Bool>()
    while outcomes.size < 2 {
      is_long_last = wanted(ask(request))[3] == 0
      outcomes.add(is_long_last)
      for _ in 0..3 { put_next("f", blocks) }
      figures = if is_long_last { "3/13 13.00 {without_long}" } else { "12/13 13.00 {with_long}" }
      expect estimates()[0] == "REGION 3/4 {figures} North"
      put_next("f", blocks)
      expect estimates()[0] == "REGION 4/4 13/13 13.00 0.00 North" and ask("DROP f\n") == "OK\n"
    }
  })
}

test "a watcher gets each new estimate, however long the upload stalls" {
  with_server(() => {
    blocks: List<Text> = ["North,2\n", "North,2\n"]
    order = wanted(ask(upload_request("f", blocks)))
    first_report = ask("ESTIMATE f\n")
    expect send("bob", "SIGNIN {token_of("bob")}\nWATCH f\n") == "OK\n{first_report}"

    wait(40s)
    expect send("bob", "") == first_report
    wait(11m)
    expect send("bob", "").ends_with(first_report)

    _ = put("f", blocks, order[0])
    wait(1s)
    expect send("bob", "")
      .ends_with("REGION 1/2 1/2 4.00 unknown North\nOVERALL 1/2 1/2 4.00 unknown\n")
    _ = put("f", blocks, order[1])
    wait(1s)
    expect send("bob", "") == "REGION 2/2 2/2 4.00 0.00 North\nOVERALL 2/2 2/2 4.00 0.00\nDONE\n"
  })
}

// ## With a cutoff

test "listed large payments are in a total from its first block, and a restart changes nothing" {
  with_server(() => {
    restarts = each(false, true)
    _ = wanted(ask(upload_request("f", north_blocks, "100.00", north_figures)))
    for step, line in [
      "REGION 0/3 0/9 unknown unknown North",
      "REGION 1/3 3/9 8929.97 unknown North",
      "REGION 2/3 6/9 8929.97 1143.42 North",
      "REGION 3/3 9/9 8929.97 0.00 North",
    ] {
      if step > 0 { put_next("f", north_blocks) }
      if restarts {
        power_loss()
        start([])
      }

      expect estimates()[0] == line
    }
  })
}

test "a region with no counted block is unknown, even if all of it was listed as large" {
  with_server(() => {
    list_with_south()
    put_next("f", with_south)
    expect estimates()[1..]
      == ["REGION 0/1 0/1 unknown unknown South", "OVERALL 1/4 3/10 unknown unknown"]
  })
}

test "blocks with no ordinary rows give a margin by the cutoff, and never one of zero" {
  with_server(() => {
    blocks: List<Text> = ["West,200.00\n", "West,300.00\n", "West,5.00\n"]
    var last_drawn = Set<Int>()
    while last_drawn.size < 3 {
      order = wanted(ask(upload_request("f", blocks, "100.00", ["1 200.00", "1 300.00", "0 0.00"])))
      last_drawn.add(order[2])
      for _ in 0..2 { put_next("f", blocks) }
      figures = if order[2] == 2 { "500.00 200.00" } else { "505.00 0.01" }
      expect estimates()[0] == "REGION 2/3 2/3 {figures} West"
      put_next("f", blocks)
      expect estimates()[0] == "REGION 3/3 3/3 505.00 0.00 West" and ask("DROP f\n") == "OK\n"
    }
  })
}

test "any token can ask what was listed as large, for as long as the upload is kept" {
  with_server(() => {
    _ = ask(upload_request("f", north_blocks, "100.00", north_figures))
    listed = "CUTOFF 100.00\nLISTED 3 8600.00 North\nEND\n"
    expect ask("LARGE f\n", "bob") == listed
    finish("f", north_blocks)
    expect ask("LARGE f\n", "bob") == listed
    expect ask("LARGE f@{ask("ID f\n").trim_prefix("ID ")}", "bob") == listed
    expect error_code(send("eve", "LARGE f\n")) == "token"
    expect ask("DROP f\n") == "OK\n" and error_code(ask("LARGE f\n", "bob")) == "missing"
  })
}

test "LARGE has every region in the report's order, or none without a cutoff" {
  with_server(() => {
    blocks: List<Text> = ["South West,-7\n", ",1\n", "South West,-8\n"]
    _ = ask(upload_request("f", blocks, "5", ["1 -7.00", "0 0.00", "1 -8.00"]))
    expect ask("LARGE f\n") == "CUTOFF 5.00\nLISTED 2 -15.00 South West\nLISTED 0 0.00 \nEND\n"
    _ = ask(upload_request("g", blocks))
    expect ask("LARGE g\n") == "CUTOFF none\nEND\n"
  })
}

// ## Against a model

type Amount = Decimal(2)

// Each number picks one of the blocks that are wanted, or one of those that have been sent.
type Step = send(u8) | repeat(u8) | crash | lose_power | restart
type Steps = List<Step> where it.size <= 24

// The amounts in block `number`, in cents. The regions differ in size and in how much they vary.
fn amounts_of(number: Int) -> List<Int> {
  List.filled_by(
    number % 4 + 1,
    row => (number * 37 + row * 11) % 101 * 7.pow(region_of(number)) - 20,
  )
}

fn large_amounts_of(number: Int, cutoff: Cutoff?) -> List<Int> {
  amounts_of(number).filter(cents => cutoff is some(least) and cents.abs() >= least)
}

fn region_of(number: Int) -> Size {
  if number < 14 { 0 } else if number < 24 { 1 } else { 2 }
}

// Each region has a block of four rows, and none that's longer.
fn report_of(progress: Survey) -> Text {
  report.text(List.filled_by(3, i => Region {
    name: three_regions[i],
    whole: progress.strata[i].whole,
    full_block_rows: 4,
    counted: progress.strata[i].counted,
  }))
}

// Returns the report after each block, for a server that never stops and gets each block in turn.
// It fails the test unless that server would have drawn the same regions as `drawn` has.
fn reports_in_order(drawn: [Int], cutoff: Cutoff?) -> List<Text> {
  var progress = Survey(List.filled_by(3, region => {
    numbers = drawn.filter(number => region_of(number) == region)
    large = numbers.flat_map(number => large_amounts_of(number, cutoff))
    Extent {
      blocks: numbers.size,
      rows: numbers.sum(number => amounts_of(number).size),
      cutoff,
      large: Large { rows: large.size, cents: large.sum() },
      all_large_blocks: numbers.count(
        number => large_amounts_of(number, cutoff) == amounts_of(number)
      ),
    }
  }))

  var reports: List<Text> = [report_of(progress)]
  for number in drawn {
    turn = progress.awaited()[0]
    expect turn.region == region_of(number)
    progress.receive(turn, Tally.of(amounts_of(number), cutoff))
    reports.push(report_of(progress))
  }

  reports
}

test "however blocks arrive, repeat or meet a restart, the reports are those of arrival in order" (
  steps: Steps,
  has_cutoff: Bool,
) {
  set_time_limit(120s)
  with_server(() => {
    blocks = List.filled_by(32, number => {
      region = three_regions[region_of(number)]
      amounts_of(number).map(cents => "{region},{Amount.units(cents)}\n").join("")
    })

    cutoff: Cutoff? = if has_cutoff { 300 } else { none }
    figures = List.filled_by(blocks.size, number => {
      large = large_amounts_of(number, cutoff)
      "{large.size} {Amount.units(large.sum())}"
    })

    request = if has_cutoff {
      upload_request("f", blocks, "3.00", figures)
    } else {
      upload_request("f", blocks)
    }

    var drawn = wanted(ask(request)), sent = List<Int>()
    var seen = List<(Size, Text)>()  // How many blocks should be counted, and what was reported.

    // After the generated steps, whichever block was drawn last comes first.
    for at in 0..steps.size + blocks.size {
      waiting = drawn.filter(number => not sent.has(number))
      if waiting.is_empty() { break }
      match steps.get(at) else :send(u8(waiting.size - 1)) {
        :send(pick) => {
          sent.push(waiting[Int(pick) % waiting.size])
          _ = wanted(put("f", blocks, sent[sent.size - 1]))
        }
        :repeat(pick) => if not sent.is_empty() {
          _ = wanted(put("f", blocks, sent[Int(pick) % sent.size]))
        }
        :crash => {
          kill()
          start([])
        }
        :lose_power => {
          power_loss()
          start([])
        }
        :restart => {
          send_sigterm()
          start([])
        }
      }

      now_wanted = wanted(ask("NEXT f\n"))
      for number in now_wanted { drawn.push_unique(number) }
      expect now_wanted == drawn.filter(number => not sent.has(number))
      seen.push(
        (drawn.find_where(number => not sent.has(number)) else drawn.size, ask("ESTIMATE f\n"))
      )
    }

    expect drawn.size == blocks.size and ask("FETCH f\n") == delivery_of(blocks)
    expected = reports_in_order(drawn, cutoff)
    for (counted, reported) in seen { expect reported == expected[counted] }
  })
}
