// How `watch --out FILE` saves the file, and what it keeps in FILE.part meanwhile.
import file_details
import io
import server/scenarios {
  close, CommandResult, main_host, read_file, run_command, start_command, wait, write_bytes,
  write_file,
}
import ./helpers/commands {
  at_server, fake_id, laptop, start_against_fake, start_on_laptop, write_in_place,
}
import ./helpers/requests {
  delivery_of, fetch_reply, hash, put, saved_blocks, send, upload, with_server,
}
import ./helpers/samples { header, numbered_blocks, tiny_blocks, tiny_file, tiny_hash }

with scenarios

const watch_tiny = "watch tiny {at_server} --out copy.csv"

const tiny_table = """
  region   rows counted  total  margin
  North             1/1  12.50   exact
  South             1/1   3.00   exact
  overall           2/2  15.50   exact


  """

const saved_tiny = "saved the file, whose SHA-256 is {tiny_hash}\n"

fn has_saved_tiny() -> Bool {
  read_file("copy.csv") == tiny_file and read_file("copy.csv.part") is none
}

// Starts `watch` on a server that the test plays, which has reported that the upload is complete.
fn start_watching_fake(out: Str = "copy.csv") -> scenarios.HostProcess {
  watching = start_against_fake("watch tiny --out {out}")
  _ = send("server", "OK\nID {fake_id}\nCUTOFF none\nEND\nOVERALL 2/2 2/2 15.50 0.00\nDONE\n")
  watching
}

const through_north = "FILE 37\nPART 14\n{header}PART 12\nNorth,12.50\n"

// ## Carrying on

test "watch starts at the first byte, and says nothing of it, if FILE.part is missing or empty" {
  with_server(() => {
    upload("tiny", tiny_blocks)
    if each(false, true) { write_file("copy.csv.part", "") }
    expect run_command(watch_tiny) == CommandResult { stdout: tiny_table + saved_tiny }
    expect has_saved_tiny()
  })
}

test "watch carries on from the end of FILE.part" {
  with_server(() => {
    upload("tiny", tiny_blocks)
    for size in 1..=37 {
      write_file("copy.csv.part", tiny_file[..size])
      expect run_command(watch_tiny)
        == CommandResult { stdout: "{tiny_table}resuming after byte {size}\n{saved_tiny}" }
      expect has_saved_tiny()
    }
  })
}

test "watch asks only for the rest after its connection is cut" {
  with_server(() => {
    watching = start_watching_fake()
    _ = send("server", through_north)
    close("server")
    wait(5s)
    expect send("server", "OK\n" + fetch_reply(tiny_file, ["South,3.00\n"]))
      .ends_with("FETCH tiny@{fake_id} 26\n")
    expect watching.wait_for_exit(1m) == 0 and has_saved_tiny()
    expect watching.stdout().ends_with("exact\n\nresuming after byte 26\n{saved_tiny}")
  })
}

test "watch saves no part of a file whose delivery is cut off, and then fetches the rest" {
  with_server(() => {
    blocks: List<Text> = ["North,1\n", "South,2\n"]
    delivery = delivery_of(blocks)
    file = header + blocks.join("")
    (cut_at, kept, rest) = each(
      (0, 0, "PART 14\n{header}PART 8\nNorth,1\nPART 8\nSouth,2\n"),
      ("FILE 30\nPART 14\n".size + 3, 3, "PART 11\nion,amount\nPART 8\nNorth,1\nPART 8\nSouth,2\n"),
      (delivery.size - 72, 27, "PART 3\n,2\n"),
      (delivery.size - 69, 30, ""),
    )
    watching = start_watching_fake()
    close("server")
    _ = send("server", "OK\n" + delivery[..cut_at])
    close("server")
    wait(5s)
    expect read_file("copy.csv") is none and read_file("copy.csv.part") == file[..kept]

    request = send("server", "OK\nFILE 30\n{rest}END {hash(file)}\n")
    expect request.ends_with(if kept == 0 { "{fake_id}\n" } else { "{fake_id} {kept}\n" })
    expect watching.wait_for_exit(1m) == 0 and read_file("copy.csv") == file
  })
}

test "watch carries on when it's run again after it was killed" {
  with_server(() => {
    upload("tiny", tiny_blocks)
    watching = start_watching_fake()
    _ = write_bytes("server", through_north, 1s)
    watching.signal(each(:kill, :term, :int))
    expect watching.wait_for_exit(1s) is not none
    expect read_file("copy.csv.part") == tiny_file[..26] and read_file("copy.csv") is none

    expect run_command(watch_tiny).stdout == "{tiny_table}resuming after byte 26\n{saved_tiny}"
    expect has_saved_tiny()
  })
}

test "two watch commands with the same FILE take turns, and both succeed" {
  with_server(() => {
    upload("tiny", tiny_blocks)
    first = start_watching_fake()
    _ = send("server", through_north)
    second = start_command(watch_tiny)
    wait(5s)
    expect read_file("copy.csv.part") == tiny_file[..26] and second.exit_code() is none

    _ = send("server", "PART 11\nSouth,3.00\nEND {tiny_hash}\n")
    expect first.wait_for_exit(1m) == 0 and second.wait_for_exit(1m) == 0 and has_saved_tiny()
  })
}

test "watch allows the server time to read the skipped bytes, and then waits only as long as usual" {
  with_server(() => {
    write_file("copy.csv.part", "x".repeat(30_000_000))
    watching = start_watching_fake()
    _ = write_bytes("server", "FILE 30000002\n", 1s)
    wait(5m + 1s)
    expect watching.stderr().is_empty()

    if each(false, true) {
      _ = write_bytes("server", "PART 1\nx", 1s)
      wait(5m - 2s)
      expect watching.stderr().is_empty()
    }

    wait(2s)
    expect watching.stderr().contains("lost the connection")
  })
}

// This runs many times, with a crash, a power loss or a fault of the disk or the line at each step.
test "whatever fails, FILE is whole or as it was, and running watch again saves it" {
  set_time_limit(120s)
  with_server(() => {
    upload("tiny", tiny_blocks)
    laptop().write_file("copy.csv", "an earlier file")
    laptop().write_file("copy.csv.part", each("", tiny_file[..20], "stale"))
    command = "watch tiny --out copy.csv"
    exit_code = simulate(() => start_on_laptop(command, "bob").wait_for_exit(1h))
    saved = laptop().read_file("copy.csv")
    expect saved == tiny_file or (saved == "an earlier file" and exit_code != 0)

    expect start_on_laptop(command, "bob").wait_for_exit(1m) == 0
    expect laptop().read_file("copy.csv") == tiny_file
      and laptop().read_file("copy.csv.part") is none
  })
}

// ## Wrong bytes

test "watch saves nothing if the file is damaged on the server" {
  with_server(() => {
    blocks = numbered_blocks(2)
    upload("f", blocks)
    write_file(saved_blocks()[1], "South,7\n")
    result = run_command("watch f {at_server} --out out.csv")
    expect result.exit_code == 1
      and result.stderr.contains("damaged")
      and read_file("out.csv") is none
  })
}

test "watch keeps what it has if the server's copy turns out to be damaged" {
  with_server(() => {
    upload("tiny", tiny_blocks)
    write_file("copy.csv", "an earlier file")
    write_file(saved_blocks().sorted()[1], "South,9.99\n")
    expect run_command(watch_tiny).exit_code == 1
    expect read_file("copy.csv") == "an earlier file"
      and read_file("copy.csv.part") == tiny_file[..26]

    expect put("tiny", tiny_blocks, 1) == "DONE\n"
    expect run_command(watch_tiny).stdout.contains("resuming after byte 26") and has_saved_tiny()
  })
}

test "watch saves nothing if the file is damaged on its way" {
  with_server(() => {
    watching = start_watching_fake()
    close("server")
    _ = send("server", "OK\n" + delivery_of(["North,1\n"]).replace("North,1", "North,7"))
    expect watching.wait_for_exit(1m) == 1 and watching.stderr().contains("garbled")
    expect read_file("copy.csv") is none and read_file("copy.csv.part") is none
  })
}

test "watch names FILE.part when the hash is wrong, unless it keeps none" {
  with_server(() => {
    (out, message) = each(
      ("/dev/null", "what came from the server is garbled"),
      ("bad.csv", "the file was garbled on its way, or another program changed"),
    )
    watching = start_watching_fake(out)
    _ = send("server", delivery_of(tiny_blocks).replace("12.50", "92.50"))
    expect watching.wait_for_exit(1m) == 1 and watching.stderr().contains(message)
    expect watching.stderr().contains("bad.csv.part") == (out == "bad.csv")
    expect read_file("bad.csv") is none and read_file("{out}.part") is none
  })
}

test "watch starts again if FILE.part isn't the start of the file" {
  with_server(() => {
    upload("tiny", tiny_blocks)
    stale = each("x", "{header}North,99", tiny_file.replace("3.00", "4.00"), tiny_file + "x")
    write_file("copy.csv.part", stale)
    result = run_command(watch_tiny)
    expect result.stdout == "{tiny_table}resuming after byte {stale.size}\n{saved_tiny}"
    expect result.exit_code == 0 and result.stderr.contains("starting again") and has_saved_tiny()
  })
}

test "watch starts again on a new connection after a refusal, and on the same one otherwise" {
  with_server(() => {
    is_too_long = each(false, true)
    write_file("copy.csv.part", if is_too_long { tiny_file + "x" } else { "x".repeat(37) })
    watching = start_watching_fake()
    reply = if is_too_long { "ERR syntax no\n" } else { fetch_reply(tiny_file, []) }
    next = write_bytes("server", reply, 1s)
    expect read_file("copy.csv.part") == "" and next.is_closed() == is_too_long
    if is_too_long {
      expect next.bytes().is_empty()
      close("server")
      wait(5s)
      expect send("server", "OK\n").ends_with("FETCH tiny@{fake_id}\n")
    } else {
      expect next.bytes() == "FETCH tiny@{fake_id}\n"
    }

    _ = send("server", delivery_of(tiny_blocks))
    expect watching.wait_for_exit(1m) == 0 and has_saved_tiny()
  })
}

test "watch starts again only once, and never saves a file that keeps arriving damaged" {
  with_server(() => {
    write_file("copy.csv", "an earlier file")
    watching = start_watching_fake()
    for _ in 0..2 {
      expect watching.exit_code() is none
      _ = send("server", through_north)
      close("server")
      wait(5s)
      _ = send("server", "OK\n" + fetch_reply(tiny_file, ["South,4.00\n"]))
    }

    expect watching.wait_for_exit(1m) == 1 and watching.stderr().contains("garbled")
    expect read_file("copy.csv") == "an earlier file" and read_file("copy.csv.part") is none
  })
}

test "watch saves nothing if another program changes FILE.part during a download" {
  with_server(() => {
    watching = start_watching_fake()
    _ = send("server", through_north)
    write_in_place(main_host(), "copy.csv.part", 20, "9")
    _ = send("server", "PART 11\nSouth,3.00\nEND {tiny_hash}\n")
    expect watching.wait_for_exit(1m) == 1 and read_file("copy.csv") is none
  })
}

// ## Kinds of FILE

fn make_link(at: Path, target: Path) {
  main_host().run_function(() => file_details.make_symlink(target, at) catch e { panic("{e}") })
}

// What a program reads at this path, through any links.
fn read_through(path: Path) -> Text? {
  main_host().run_function(() => some(io.read_text(path)) catch _ { none })
}

test "watch saves FILE even if it's a link to FILE.part" {
  with_server(() => {
    upload("tiny", tiny_blocks)
    if each(true, false) { write_file("copy.csv.part", tiny_file[..20]) }
    make_link("copy.csv", "copy.csv.part")
    expect run_command(watch_tiny).exit_code == 0 and read_through("copy.csv") == tiny_file
  })
}

// What FILE is before a download.
type OutKind =
  | missing
  | file
  | link_to_file
  | link_to_part
  | link_to_link_to_part
  | hard_link_to_part

// What another program does to FILE.part.
type Meddling = nothing | overwrite | add | cut | remove | replace

fn set_up(out: OutKind) {
  io.save("other.csv", "an earlier file")
  match out {
    :missing => {}
    :file => io.rename("other.csv", "copy.csv")
    :link_to_file => file_details.make_symlink("other.csv", "copy.csv")
    :link_to_part => file_details.make_symlink("./copy.csv.part", "copy.csv")
    :link_to_link_to_part => {
      file_details.make_symlink("copy.csv.part", "between.part")
      file_details.make_symlink("between.part", "copy.csv")
    }
    :hard_link_to_part => file_details.make_hard_link("copy.csv.part", "copy.csv")
  }
}

fn meddle(how: Meddling) {
  size = io.read("copy.csv.part").size
  match how {
    :nothing => {}
    :overwrite => io.open_to_write("copy.csv.part").write_at(size - 1, "9")
    :add => io.open_to_write("copy.csv.part").write_at(size, "9")
    :cut => io.open_to_write("copy.csv.part").resize(size - 1)
    :remove => io.remove("copy.csv.part")
    :replace => io.save("copy.csv.part", "9".repeat(size))
  }
}

test "whatever FILE is and whatever happens to FILE.part, watch says saved only of the listed file" {
  set_time_limit(120s)
  with_server(() => {
    (out, meddling) = (each(OutKind.all), each(Meddling.all))
    (skip, pause_at) = (each(0, 20), each(26, 37))
    write_file("copy.csv.part", tiny_file[..skip])
    main_host().run_function(() => set_up(out) catch e { panic("{e}") })
    watching = start_watching_fake()
    _ = send("server", "FILE 37\nPART {37 - skip}\n{tiny_file[skip..pause_at]}")
    main_host().run_function(() => meddle(meddling) catch e { panic("{e}") })
    request = send("server", "{tiny_file[pause_at..]}END {tiny_hash}\n")
    if request.starts_with("FETCH") { _ = send("server", fetch_reply(tiny_file, [tiny_file])) }

    exit_code = watching.wait_for_exit(1m) else panic("it hasn't ended")
    expect watching.stdout().contains("saved the file") == (exit_code == 0)
    if exit_code == 0 {
      expect read_through("copy.csv") == tiny_file
      if out is :link_to_file { expect read_through("other.csv") == tiny_file }
    } else {
      expect meddling is not :nothing
      if out is :missing { expect read_through("copy.csv") is none }
      if out is :file | :link_to_file { expect read_through("copy.csv") == "an earlier file" }
    }
  })
}
