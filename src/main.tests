// These tests run the real main on a simulated network, disk and clock.
import file_details
import io
import server/scenarios {
  checkpoint, close, CommandResult, kill, main_host, read_file, run_command, start, start_command,
  wait, write_bytes, write_file,
}
import ./scenes/helpers/commands {
  at_server, bring_about, fake_id, Fate, laptop, replacement, run_with_a_cut, start_against_fake,
  start_on_laptop, write_in_place,
}
import ./scenes/helpers/requests {
  ask, delivery_of, fetch_reply, finish, hash, list_with_south, put, put_next, saved_blocks, send,
  upload, upload_request, wanted, with_server,
}
import ./scenes/helpers/samples {
  header, numbered_blocks, three_regions, tiny_blocks, tiny_file, tiny_hash, with_south,
}

with scenarios

test "watch shows the estimates until they're exact, and then saves the file" {
  with_server(() => {
    blocks: List<Text> = ["North East,1000.25\n", ",-2000\n"]
    _ = ask(upload_request("f", blocks))
    _ = put("f", blocks, 0)
    watching = start_command("watch f {at_server} --out out.csv")
    wait(1m)
    expect read_file("out.csv") is none
    _ = put("f", blocks, 1)

    file = header + blocks.join("")
    expect watching.wait_for_exit(1m) == 0 and read_file("out.csv") == file
    expect watching.stdout() == """
      region      rows counted     total   margin
      North East           1/1  1,000.25    exact
      (blank)              0/1   unknown  unknown
      overall              1/2   unknown  unknown

      region      rows counted      total  margin
      North East           1/1   1,000.25   exact
      (blank)              1/1  -2,000.00   exact
      overall              2/2    -999.75   exact

      saved the file, whose SHA-256 is {hash(file)}

      """
  })
}

// The last line of the last table that `watch` has printed.
fn last_overall(watching: scenarios.HostProcess) -> List<Text> {
  lines =
    watching.stdout().lines().filter(line => line.starts_with("overall")).map(line => Text(line))
  lines[lines.size - 1].words().map(word => word.replace(",", ""))
}

test "watch shows the first overall estimate, even if the upload stalls just there" {
  with_server(() => {
    blocks = List.filled_by(30, i => "{three_regions[i / 10]},2\n")
    order = wanted(ask(upload_request("f", blocks)))
    watching = start_command("watch f {at_server}")
    for number in order[..3] {
      wait(1s)
      _ = put("f", blocks, number)
    }

    wait(2m)
    expect last_overall(watching) == ["overall", "3/30", "60.00", "unknown"]
  })
}

type Seconds = Int where 0 <= it <= 45
type Pauses = List<Seconds> where it.size <= 12

test "however an upload is paced, what watch shows is never much over 90 seconds old" (
  pauses: Pauses,
) {
  set_time_limit(120s)
  with_server(() => {
    blocks = numbered_blocks(60)
    order = wanted(ask(upload_request("f", blocks)))
    watching = start_command("watch f {at_server}")
    var sent_at = List<Int>()
    for i, pause in pauses + [45, 45, 45] {
      wait(1s * (pause + 1))
      now = checkpoint().at
      shown = last_overall(watching)[1].cut('/').0.to_int() else panic("no count of rows")
      expect shown >= sent_at.count(at => now - at > 92_000)
      if i <= pauses.size {
        _ = put("f", blocks, order[i])
        sent_at.push(now)
      }
    }

    wait(2s)
    expect last_overall(watching)[1] == "{sent_at.size}/60"
  })
}

// Blocks that are all alike have the narrowest margin that there is.
test "watch doesn't call a total exact while its margin is a cent" {
  with_server(() => {
    blocks: List<Text> = ["North,2\n", "North,2\n", "North,2\n"]
    for number in wanted(ask(upload_request("f", blocks)))[..2] { _ = put("f", blocks, number) }
    watching = start_command("watch f {at_server}")
    wait(1s)
    finish("f", blocks)
    expect watching.wait_for_exit(1m) == 0
    expect watching.stdout() == """
      region   rows counted  total  margin
      North             2/3   6.00    0.01
      overall           2/3   6.00    0.01
      A huge payment that hasn't been drawn can put a total far outside its margin.

      region   rows counted  total  margin
      North             3/3   6.00   exact
      overall           3/3   6.00   exact


      """
  })
}

test "watch saves nothing if the file is damaged on the server" {
  with_server(() => {
    blocks = numbered_blocks(2)
    upload("f", blocks)
    write_file(saved_blocks()[1], "South,7\n")
    result = run_command("watch f {at_server} --out out.csv")
    expect result.exit_code == 1
      and result.stderr.contains("damaged")
      and read_file("out.csv") is none
  })
}

test "watch saves nothing if the file is damaged on its way" {
  with_server(() => {
    watching = start_watching_fake()
    close("server")
    _ = send("server", "OK\n" + delivery_of(["North,1\n"]).replace("North,1", "North,7"))
    expect watching.wait_for_exit(1m) == 1 and watching.stderr().contains("garbled")
    expect read_file("copy.csv") is none and read_file("copy.csv.part") is none
  })
}

test "watch saves no part of a file whose delivery is cut off, and then fetches the rest" {
  with_server(() => {
    blocks: List<Text> = ["North,1\n", "South,2\n"]
    delivery = delivery_of(blocks)
    file = header + blocks.join("")
    (cut_at, kept, rest) = each(
      (0, 0, "PART 14\n{header}PART 8\nNorth,1\nPART 8\nSouth,2\n"),
      ("FILE 30\nPART 14\n".size + 3, 3, "PART 11\nion,amount\nPART 8\nNorth,1\nPART 8\nSouth,2\n"),
      (delivery.size - 72, 27, "PART 3\n,2\n"),
      (delivery.size - 69, 30, ""),
    )
    watching = start_watching_fake()
    close("server")
    _ = send("server", "OK\n" + delivery[..cut_at])
    close("server")
    wait(5s)
    expect read_file("copy.csv") is none and read_file("copy.csv.part") == file[..kept]

    request = send("server", "OK\nFILE 30\n{rest}END {hash(file)}\n")
    expect request.ends_with(if kept == 0 { "{fake_id}\n" } else { "{fake_id} {kept}\n" })
    expect watching.wait_for_exit(1m) == 0 and read_file("copy.csv") == file
  })
}

test "watch doesn't go on to another upload that has taken the name" {
  with_server(() => {
    _ = ask(upload_request("f", numbered_blocks(2)))
    watching = start_on_laptop("watch f --out out.csv", "bob")
    wait(1s)
    kill()
    wait(30s)
    start([])
    expect ask("DROP f\n{upload_request("f", [])}") == "OK\nDONE\n"
    expect watching.wait_for_exit(5m) == 1 and laptop().read_file("out.csv") is none
  })
}

test "wherever watch is cut off, the totals that it shows and the file that it saves are one upload's" {
  with_server(() => {
    blocks: List<Text> = ["North,111\n"]
    upload("f", blocks)
    var fate = Fate.kept
    result = run_with_a_cut("watch f --out out.csv", () => {
      fate = each(Fate.all)
      bring_about(fate)
    })

    // One that had heard nothing before the cut may begin with the replacement.
    shown = if result.stdout.contains("999.00") { replacement } else { blocks }
    expect not (result.stdout.contains("111.00") and result.stdout.contains("999.00"))
    expect read_file("out.csv")
      == if result.exit_code == 0 { header + shown.join("") } else { none }
    expect result.exit_code == 0 or fate is not :kept
  })
}

test "watch shows the large totals, and whose word they're on until the table is exact" {
  with_server(() => {
    list_with_south()
    put_next("f", with_south)
    watching = start_command("watch f {at_server}")
    wait(1s)
    first_table = """
      region   rows counted     total   margin  of which large
      North             3/9  8,929.97  unknown        8,600.00
      South             0/1   unknown  unknown         unknown
      overall          3/10   unknown  unknown         unknown
      Payments of 100.00 or more are on the sender's word until their blocks are counted.


      """
    expect watching.stdout() == first_table

    finish("f", with_south)
    expect watching.wait_for_exit(1m) == 0 and not watching.stdout().contains("A huge payment")
    expect watching.stdout().ends_with("""
      region   rows counted     total  margin  of which large
      North             9/9  8,929.97   exact        8,600.00
      South             1/1    700.00   exact          700.00
      overall         10/10  9,629.97   exact        9,300.00


      """)
  })
}

test "watch gives the upload's own cutoff in place of the caution" {
  with_server(() => {
    blocks = List.filled(3, Text("North,-2000\n"))
    _ = ask(upload_request("f", blocks, "1234.5", List.filled(3, Text("1 -2000.00"))))
    for _ in 0..2 { put_next("f", blocks) }
    watching = start_command("watch f {at_server}")
    wait(1s)
    expect watching.stdout() == """
      region   rows counted      total  margin  of which large
      North             2/3  -6,000.00    0.01       -6,000.00
      overall           2/3  -6,000.00    0.01       -6,000.00
      Payments of 1,234.50 or more are on the sender's word until their blocks are counted.


      """
  })
}

const watch_tiny = "watch tiny {at_server} --out copy.csv"

const tiny_table = """
  region   rows counted  total  margin
  North             1/1  12.50   exact
  South             1/1   3.00   exact
  overall           2/2  15.50   exact


  """

const saved_tiny = "saved the file, whose SHA-256 is {tiny_hash}\n"

fn has_saved_tiny() -> Bool {
  read_file("copy.csv") == tiny_file and read_file("copy.csv.part") is none
}

test "watch starts at the first byte, and says nothing of it, if FILE.part is missing or empty" {
  with_server(() => {
    upload("tiny", tiny_blocks)
    if each(false, true) { write_file("copy.csv.part", "") }
    expect run_command(watch_tiny) == CommandResult { stdout: tiny_table + saved_tiny }
    expect has_saved_tiny()
  })
}

test "watch carries on from the end of FILE.part" {
  with_server(() => {
    upload("tiny", tiny_blocks)
    for size in 1..=37 {
      write_file("copy.csv.part", tiny_file[..size])
      expect run_command(watch_tiny)
        == CommandResult { stdout: "{tiny_table}resuming after byte {size}\n{saved_tiny}" }
      expect has_saved_tiny()
    }
  })
}

// Starts `watch` on a server that the test plays, which has reported that the upload is complete.
fn start_watching_fake() -> scenarios.HostProcess {
  watching = start_against_fake("watch tiny --out copy.csv")
  _ = send("server", "OK\nID {fake_id}\nCUTOFF none\nEND\nOVERALL 2/2 2/2 15.50 0.00\nDONE\n")
  watching
}

const through_north = "FILE 37\nPART 14\n{header}PART 12\nNorth,12.50\n"

test "watch asks only for the rest after its connection is cut" {
  with_server(() => {
    watching = start_watching_fake()
    _ = send("server", through_north)
    close("server")
    wait(5s)
    expect send("server", "OK\n" + fetch_reply(tiny_file, ["South,3.00\n"]))
      .ends_with("FETCH tiny@{fake_id} 26\n")
    expect watching.wait_for_exit(1m) == 0 and has_saved_tiny()
    expect watching.stdout().ends_with("exact\n\nresuming after byte 26\n{saved_tiny}")
  })
}

test "watch carries on when it's run again after it was killed" {
  with_server(() => {
    upload("tiny", tiny_blocks)
    watching = start_watching_fake()
    _ = write_bytes("server", through_north, 1s)
    watching.signal(each(:kill, :term, :int))
    expect watching.wait_for_exit(1s) is not none
    expect read_file("copy.csv.part") == tiny_file[..26] and read_file("copy.csv") is none

    expect run_command(watch_tiny).stdout == "{tiny_table}resuming after byte 26\n{saved_tiny}"
    expect has_saved_tiny()
  })
}

test "two watch commands with the same FILE take turns, and both succeed" {
  with_server(() => {
    upload("tiny", tiny_blocks)
    first = start_watching_fake()
    _ = send("server", through_north)
    second = start_command(watch_tiny)
    wait(5s)
    expect read_file("copy.csv.part") == tiny_file[..26] and second.exit_code() is none

    _ = send("server", "PART 11\nSouth,3.00\nEND {tiny_hash}\n")
    expect first.wait_for_exit(1m) == 0 and second.wait_for_exit(1m) == 0 and has_saved_tiny()
  })
}

test "watch saves nothing if another program changes FILE.part during a download" {
  with_server(() => {
    watching = start_watching_fake()
    _ = send("server", through_north)
    write_in_place(main_host(), "copy.csv.part", 20, "9")
    _ = send("server", "PART 11\nSouth,3.00\nEND {tiny_hash}\n")
    expect watching.wait_for_exit(1m) == 1 and read_file("copy.csv") is none
  })
}

fn make_link(at: Path, target: Path) {
  main_host().run_function(() => file_details.make_symlink(target, at) catch e { panic("{e}") })
}

// What a program reads at this path, through any links.
fn read_through(path: Path) -> Text? {
  main_host().run_function(() => some(io.read_text(path)) catch _ { none })
}

test "watch saves FILE even if it's a link to FILE.part" {
  with_server(() => {
    upload("tiny", tiny_blocks)
    if each(true, false) { write_file("copy.csv.part", tiny_file[..20]) }
    make_link("copy.csv", "copy.csv.part")
    expect run_command(watch_tiny).exit_code == 0 and read_through("copy.csv") == tiny_file
  })
}

// What FILE is before a download.
type OutKind =
  | missing
  | file
  | link_to_file
  | link_to_part
  | link_to_link_to_part
  | hard_link_to_part

// What another program does to FILE.part.
type Meddling = nothing | overwrite | add | cut | remove | replace

fn set_up(out: OutKind) {
  io.save("other.csv", "an earlier file")
  match out {
    :missing => {}
    :file => io.rename("other.csv", "copy.csv")
    :link_to_file => file_details.make_symlink("other.csv", "copy.csv")
    :link_to_part => file_details.make_symlink("./copy.csv.part", "copy.csv")
    :link_to_link_to_part => {
      file_details.make_symlink("copy.csv.part", "between.part")
      file_details.make_symlink("between.part", "copy.csv")
    }
    :hard_link_to_part => file_details.make_hard_link("copy.csv.part", "copy.csv")
  }
}

fn meddle(how: Meddling) {
  size = io.read("copy.csv.part").size
  match how {
    :nothing => {}
    :overwrite => io.open_to_write("copy.csv.part").write_at(size - 1, "9")
    :add => io.open_to_write("copy.csv.part").write_at(size, "9")
    :cut => io.open_to_write("copy.csv.part").resize(size - 1)
    :remove => io.remove("copy.csv.part")
    :replace => io.save("copy.csv.part", "9".repeat(size))
  }
}

test "whatever FILE is and whatever happens to FILE.part, watch says saved only of the listed file" {
  set_time_limit(120s)
  with_server(() => {
    (out, meddling) = (each(OutKind.all), each(Meddling.all))
    (skip, pause_at) = (each(0, 20), each(26, 37))
    write_file("copy.csv.part", tiny_file[..skip])
    main_host().run_function(() => set_up(out) catch e { panic("{e}") })
    watching = start_watching_fake()
    _ = send("server", "FILE 37\nPART {37 - skip}\n{tiny_file[skip..pause_at]}")
    main_host().run_function(() => meddle(meddling) catch e { panic("{e}") })
    request = send("server", "{tiny_file[pause_at..]}END {tiny_hash}\n")
    if request.starts_with("FETCH") { _ = send("server", fetch_reply(tiny_file, [tiny_file])) }

    exit_code = watching.wait_for_exit(1m) else panic("it hasn't ended")
    expect watching.stdout().contains("saved the file") == (exit_code == 0)
    if exit_code == 0 {
      expect read_through("copy.csv") == tiny_file
      if out is :link_to_file { expect read_through("other.csv") == tiny_file }
    } else {
      expect meddling is not :nothing
      if out is :missing { expect read_through("copy.csv") is none }
      if out is :file | :link_to_file { expect read_through("copy.csv") == "an earlier file" }
    }
  })
}

test "watch keeps what it has if the server's copy turns out to be damaged" {
  with_server(() => {
    upload("tiny", tiny_blocks)
    write_file("copy.csv", "an earlier file")
    write_file(saved_blocks().sorted()[1], "South,9.99\n")
    expect run_command(watch_tiny).exit_code == 1
    expect read_file("copy.csv") == "an earlier file"
      and read_file("copy.csv.part") == tiny_file[..26]

    expect put("tiny", tiny_blocks, 1) == "DONE\n"
    expect run_command(watch_tiny).stdout.contains("resuming after byte 26") and has_saved_tiny()
  })
}

test "watch starts again if FILE.part isn't the start of the file" {
  with_server(() => {
    upload("tiny", tiny_blocks)
    stale = each("x", "{header}North,99", tiny_file.replace("3.00", "4.00"), tiny_file + "x")
    write_file("copy.csv.part", stale)
    result = run_command(watch_tiny)
    expect result.stdout == "{tiny_table}resuming after byte {stale.size}\n{saved_tiny}"
    expect result.exit_code == 0 and result.stderr.contains("starting again") and has_saved_tiny()
  })
}

test "watch starts again only once, and never saves a file that keeps arriving damaged" {
  with_server(() => {
    write_file("copy.csv", "an earlier file")
    watching = start_watching_fake()
    for _ in 0..2 {
      expect watching.exit_code() is none
      _ = send("server", through_north)
      close("server")
      wait(5s)
      _ = send("server", "OK\n" + fetch_reply(tiny_file, ["South,4.00\n"]))
    }

    expect watching.wait_for_exit(1m) == 1 and watching.stderr().contains("garbled")
    expect read_file("copy.csv") == "an earlier file" and read_file("copy.csv.part") is none
  })
}

// This runs many times, with a crash, a power loss or a fault of the disk or the line at each step.
test "whatever fails, FILE is whole or as it was, and running watch again saves it" {
  set_time_limit(120s)
  with_server(() => {
    upload("tiny", tiny_blocks)
    laptop().write_file("copy.csv", "an earlier file")
    laptop().write_file("copy.csv.part", each("", tiny_file[..20], "stale"))
    command = "watch tiny --out copy.csv"
    exit_code = simulate(() => start_on_laptop(command, "bob").wait_for_exit(1h))
    saved = laptop().read_file("copy.csv")
    expect saved == tiny_file or (saved == "an earlier file" and exit_code != 0)

    expect start_on_laptop(command, "bob").wait_for_exit(1m) == 0
    expect laptop().read_file("copy.csv") == tiny_file
      and laptop().read_file("copy.csv.part") is none
  })
}

test "watch allows the server time to read the skipped bytes, and then waits only as long as usual" {
  with_server(() => {
    write_file("copy.csv.part", "x".repeat(30_000_000))
    watching = start_watching_fake()
    _ = write_bytes("server", "FILE 30000002\n", 1s)
    wait(5m + 1s)
    expect watching.stderr().is_empty()

    if each(false, true) {
      _ = write_bytes("server", "PART 1\nx", 1s)
      wait(5m - 2s)
      expect watching.stderr().is_empty()
    }

    wait(2s)
    expect watching.stderr().contains("lost the connection")
  })
}
