// The tables that the command `watch` prints. watch_out.tests covers how it saves the file.
import server/scenarios {
  checkpoint, kill, read_file, start, start_command, wait, run_command, write_file,
}
import ./helpers/commands {
  at_server, bring_about, Fate, laptop, replacement, run_with_a_cut, start_on_laptop, fake_id,
  start_against_fake,
}
import ./helpers/requests {
  ask, finish, hash, list_with_south, put, put_next, send, upload, upload_request, wanted,
  with_server,
}
import ./helpers/samples { header, numbered_blocks, three_regions, with_south }

with scenarios

test "watch shows the estimates until they're exact, and then saves the file" {
  with_server(() => {
    blocks: List<Text> = ["North East,1000.25\n", ",-2000\n"]
    _ = ask(upload_request("f", blocks))
    _ = put("f", blocks, 0)
    watching = start_command("watch f {at_server} --out out.csv")
    wait(1m)
    expect read_file("out.csv") is none
    _ = put("f", blocks, 1)

    file = header + blocks.join("")
    expect watching.wait_for_exit(1m) == 0 and read_file("out.csv") == file
    expect watching.stdout() == """
      region      rows counted     total   margin
      North East           1/1  1,000.25    exact
      (blank)              0/1   unknown  unknown
      overall              1/2   unknown  unknown

      region      rows counted      total  margin
      North East           1/1   1,000.25   exact
      (blank)              1/1  -2,000.00   exact
      overall              2/2    -999.75   exact

      saved the file, whose SHA-256 is {hash(file)}

      """
  })
}

// Blocks that are all alike have the narrowest margin that there is.
test "watch doesn't call a total exact while its margin is a cent" {
  with_server(() => {
    blocks: List<Text> = ["North,2\n", "North,2\n", "North,2\n"]
    for number in wanted(ask(upload_request("f", blocks)))[..2] { _ = put("f", blocks, number) }
    watching = start_command("watch f {at_server}")
    wait(1s)
    finish("f", blocks)
    expect watching.wait_for_exit(1m) == 0
    expect watching.stdout() == """
      region   rows counted  total  margin
      North             2/3   6.00    0.01
      overall           2/3   6.00    0.01
      A huge payment that hasn't been drawn can put a total far outside its margin.

      region   rows counted  total  margin
      North             3/3   6.00   exact
      overall           3/3   6.00   exact


      """
  })
}

test "watch shows the large totals, and whose word they're on until the table is exact" {
  with_server(() => {
    list_with_south()
    put_next("f", with_south)
    watching = start_command("watch f {at_server}")
    wait(1s)
    first_table = """
      region   rows counted     total   margin  of which large
      North             3/9  8,929.97  unknown        8,600.00
      South             0/1   unknown  unknown         unknown
      overall          3/10   unknown  unknown         unknown
      Payments of 100.00 or more are on the sender's word until their blocks are counted.


      """
    expect watching.stdout() == first_table

    finish("f", with_south)
    expect watching.wait_for_exit(1m) == 0 and not watching.stdout().contains("A huge payment")
    expect watching.stdout().ends_with("""
      region   rows counted     total  margin  of which large
      North             9/9  8,929.97   exact        8,600.00
      South             1/1    700.00   exact          700.00
      overall         10/10  9,629.97   exact        9,300.00


      """)
  })
}

test "watch gives the upload's own cutoff in place of the caution" {
  with_server(() => {
    blocks = List.filled(3, Text("North,-2000\n"))
    _ = ask(upload_request("f", blocks, "1234.5", List.filled(3, Text("1 -2000.00"))))
    for _ in 0..2 { put_next("f", blocks) }
    watching = start_command("watch f {at_server}")
    wait(1s)
    expect watching.stdout() == """
      region   rows counted      total  margin  of which large
      North             2/3  -6,000.00    0.01       -6,000.00
      overall           2/3  -6,000.00    0.01       -6,000.00
      Payments of 1,234.50 or more are on the sender's word until their blocks are counted.


      """
  })
}

test "watch keeps a region's name as it is, and its overall line is the last" {
  with_server(() => {
    write_file("in.csv", "{header}overall,1000\n,2\nNorth  East,-3.5\n")
    expect run_command("send f {at_server} --file in.csv").exit_code == 0
    expect run_command("watch f {at_server}").stdout == """
      region       rows counted     total  margin
      overall               1/1  1,000.00   exact
      (blank)               1/1      2.00   exact
      North  East           1/1     -3.50   exact
      overall               3/3    998.50   exact


      """
  })
}

const partial_report = """
  REGION 2/3 2/3 6000.00 1234.56 North
  REGION 1/2 1/2 4.00 unknown South
  OVERALL 3/5 3/5 6004.00 unknown

  """

test "watch gives its caution if any region has a margin" {
  with_server(() => {
    watching = start_against_fake("watch f")
    _ = send("server", "OK\nID {fake_id}\nCUTOFF none\nEND\n{partial_report}")
    expect watching.stdout() == """
      region   rows counted     total    margin
      North             2/3  6,000.00  1,234.56
      South             1/2      4.00   unknown
      overall           3/5  6,004.00   unknown
      A huge payment that hasn't been drawn can put a total far outside its margin.


      """
  })
}

test "watch shows no table if a report has other regions than the large totals do" {
  with_server(() => {
    watching = start_against_fake("watch f")
    _ = send("server", "OK\nID {fake_id}\nCUTOFF 5.00\nLISTED 1 12.50 North\nEND\n{partial_report}")
    expect watching.wait_for_exit(1s) == 1 and watching.stdout().is_empty()
    expect watching.stderr().contains("what came from the server is garbled")
  })
}

// ## When a table is shown

// The last line of the last table that `watch` has printed.
fn last_overall(watching: scenarios.HostProcess) -> List<Text> {
  lines =
    watching.stdout().lines().filter(line => line.starts_with("overall")).map(line => Text(line))
  lines[lines.size - 1].words().map(word => word.replace(",", ""))
}

test "watch shows the first overall estimate, even if the upload stalls just there" {
  with_server(() => {
    blocks = List.filled_by(30, i => "{three_regions[i / 10]},2\n")
    order = wanted(ask(upload_request("f", blocks)))
    watching = start_command("watch f {at_server}")
    for number in order[..3] {
      wait(1s)
      _ = put("f", blocks, number)
    }

    wait(2m)
    expect last_overall(watching) == ["overall", "3/30", "60.00", "unknown"]
  })
}

type Seconds = Int where 0 <= it <= 45
type Pauses = List<Seconds> where it.size <= 12

test "however an upload is paced, what watch shows is never much over 90 seconds old" (
  pauses: Pauses,
) {
  set_time_limit(120s)
  with_server(() => {
    blocks = numbered_blocks(60)
    order = wanted(ask(upload_request("f", blocks)))
    watching = start_command("watch f {at_server}")
    var sent_at = List<Int>()
    for i, pause in pauses + [45, 45, 45] {
      wait(1s * (pause + 1))
      now = checkpoint().at
      shown = last_overall(watching)[1].cut('/').0.to_int() else panic("no count of rows")
      expect shown >= sent_at.count(at => now - at > 92_000)
      if i <= pauses.size {
        _ = put("f", blocks, order[i])
        sent_at.push(now)
      }
    }

    wait(2s)
    expect last_overall(watching)[1] == "{sent_at.size}/60"
  })
}

// ## A lost connection

test "watch doesn't go on to another upload that has taken the name" {
  with_server(() => {
    _ = ask(upload_request("f", numbered_blocks(2)))
    watching = start_on_laptop("watch f --out out.csv", "bob")
    wait(1s)
    kill()
    wait(30s)
    start([])
    expect ask("DROP f\n{upload_request("f", [])}") == "OK\nDONE\n"
    expect watching.wait_for_exit(5m) == 1 and laptop().read_file("out.csv") is none
  })
}

test "wherever watch is cut off, the totals that it shows and the file that it saves are one upload's" {
  with_server(() => {
    blocks: List<Text> = ["North,111\n"]
    upload("f", blocks)
    var fate = Fate.kept
    result = run_with_a_cut("watch f --out out.csv", () => {
      fate = each(Fate.all)
      bring_about(fate)
    })

    // One that had heard nothing before the cut may begin with the replacement.
    shown = if result.stdout.contains("999.00") { replacement } else { blocks }
    expect not (result.stdout.contains("111.00") and result.stdout.contains("999.00"))
    expect read_file("out.csv")
      == if result.exit_code == 0 { header + shown.join("") } else { none }
    expect result.exit_code == 0 or fate is not :kept
  })
}
