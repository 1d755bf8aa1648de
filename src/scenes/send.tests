// The command `send`.
import file_details
import io
import system
import server/scenarios {
  becomes_true, close, CommandResult, kill, main_host, run_command, set_disk_fault, start, wait,
  write_file,
}
import ./helpers/commands {
  at_server, bring_about, fake_id, Fate, has_met, laptop, run_with_a_cut, start_against_fake,
  start_on_laptop, write_in_place,
}
import ./helpers/requests {
  ask, delivery_of, error_code, estimates, put_request, saved_blocks, send, upload_request,
  with_server,
}
import ./helpers/samples { header, numbered_blocks }

with scenarios

test "send uploads a file, and has nothing to do if it's run again" {
  with_server(() => {
    write_file("in.csv", "cost,area\n1.50,North\n2,North\n-1,South\n")
    command = "send f {at_server} --file in.csv --region-column area --amount-column cost"
    for _ in 0..2 {
      expect run_command(command)
        == CommandResult { stdout: "listed 2 blocks in 2 regions\nthe server has every block\n" }
      expect estimates().last() == "OVERALL 2/2 3/3 2.50 0.00"
    }

    write_file("in.csv", "cost,area\n1,North\n")
    result = run_command(command)
    expect result.exit_code == 1 and result.stderr.contains("another upload has that name")
  })
}

test "send lists nothing if a row is bad" {
  with_server(() => {
    write_file("in.csv", "{header}North,1\nNorth,1.005\n")
    result = run_command("send f {at_server} --file in.csv")
    expect result.exit_code == 1 and result.stderr.contains("line 3")
    expect error_code(ask("ESTIMATE f\n")) == "missing"
  })
}

test "send takes a file of 1,000 regions, and names the line of one more" {
  with_server(() => {
    file = header + List.filled_by(1_000, i => "r{i},1\n").join("")
    write_file("in.csv", file)
    expect run_command("send f {at_server} --file in.csv").stdout
      == "listed 1,000 blocks in 1,000 regions\nthe server has every block\n"
    expect estimates().last() == "OVERALL 1000/1000 1000/1000 1000.00 0.00"

    write_file("in.csv", file + "r1000,1\n")
    result = run_command("send g {at_server} --file in.csv")
    expect result.exit_code == 1
    expect result.stderr.contains(`line 1002: "a file can have at most 1,000 regions"`)
    expect error_code(ask("ID g\n")) == "missing"
  })
}

// ## The cutoff

const forty_rows = "North,3.00\n".repeat(37) + "North,20.00\nNorth,50.00\nNorth,-700.00\n"

const send_file = "send f {at_server} --file in.csv"

test "by default, send makes at most one row in twenty large" {
  with_server(() => {
    write_file("in.csv", header + forty_rows)
    expect run_command(send_file).exit_code == 0
    expect ask("LARGE f\n") == "CUTOFF 50.00\nLISTED 2 -650.00 North\nEND\n"
    expect estimates()[0] == "REGION 1/1 40/40 -519.00 0.00 North"
    expect ask("FETCH f\n") == delivery_of([forty_rows])

    write_file("last.csv", header + forty_rows.lines().last_items(19).join("\n") + "\n")
    expect run_command("send g {at_server} --file last.csv").exit_code == 0
    expect ask("LARGE g\n") == "CUTOFF none\nEND\n"
  })
}

test "send lists with the cutoff that it's given, and refuses one that isn't a positive amount" {
  with_server(() => {
    write_file("in.csv", header + forty_rows)
    for bad in ["0", "-1", "1,000", "0.001", "None"] {
      expect run_command("{send_file} --large {bad}").exit_code == 2
    }

    (choice, listed) = each(
      ("3.01", "CUTOFF 3.01\nLISTED 3 -630.00 North\nEND\n"),
      ("3", "CUTOFF 3.00\nLISTED 40 -519.00 North\nEND\n"),
      ("701", "CUTOFF 701.00\nLISTED 0 0.00 North\nEND\n"),
      ("none", "CUTOFF none\nEND\n"),
    )
    for flag in [" --large {choice}", ""] {
      expect run_command("{send_file} --block-bytes 30{flag}").exit_code == 0
      expect ask("LARGE f\n") == listed and estimates()[0].ends_with(" 40/40 -519.00 0.00 North")
    }
  })
}

test "send resumes with the upload's own cutoff, and with no other" {
  with_server(() => {
    write_file("in.csv", header + forty_rows)
    expect ask(upload_request("f", [forty_rows], "20.00", ["3 -630.00"])) == "WANT 0\n"
    for other in ["50", "none"] {
      result = run_command("{send_file} --large {other}")
      expect result.exit_code == 1 and result.stderr.contains("another upload has that name")
    }

    expect run_command(send_file).exit_code == 0 and ask("NEXT f\n") == "DONE\n"
    expect ask("LARGE f\n") == "CUTOFF 20.00\nLISTED 3 -630.00 North\nEND\n"
  })
}

// ## A lost connection

// Starts to send 40 blocks from another machine to a server with a slow disk, and returns once it
// has a few.
fn start_slow_send() -> scenarios.HostProcess {
  laptop().write_file("in.csv", header + numbered_blocks(40).join(""))
  set_disk_fault(:slow(100ms))
  sending = start_on_laptop("send f --file in.csv --block-bytes 1")
  expect becomes_true(1m, () => saved_blocks().size > 3)
  sending
}

test "send carries on after the server restarts" {
  with_server(() => {
    sending = start_slow_send()
    kill()
    wait(10s)
    start([])
    expect sending.wait_for_exit(5m) == 0 and sending.stderr().contains("lost the connection")
    expect ask("FETCH f\n") == delivery_of(numbered_blocks(40))
  })
}

test "send waits for a server that stops while the file is being read" {
  with_server(() => {
    laptop().write_file("in.csv", header + forty_rows)
    sending = start_on_laptop("send f --file in.csv")
    wait(1ms)  // It has opened the file, and is asking for the cutoff.
    laptop().set_disk_fault(:stalled("in.csv"))
    wait(1s)
    expect sending.stdout().is_empty()
    kill()
    laptop().set_disk_fault(:ok)
    wait(1m)
    start([])
    expect sending.wait_for_exit(5m) == 0 and ask("FETCH f\n") == delivery_of([forty_rows])
  })
}

test "send doesn't bring back an upload that was dropped while it was away" {
  with_server(() => {
    sending = start_slow_send()
    kill()
    wait(30s)
    set_disk_fault(:ok)
    start([])
    expect ask("DROP f\n") == "OK\n"
    expect sending.wait_for_exit(5m) == 1
    expect error_code(ask("ESTIMATE f\n")) == "missing"
  })
}

test "wherever send is cut off, it finishes its own upload or else fails and changes nothing" {
  with_server(() => {
    blocks = numbered_blocks(18)
    write_file("in.csv", header + blocks.join(""))
    var fate = Fate.kept
    result = run_with_a_cut("send f --file in.csv --block-bytes 1", () => {
      if not saved_blocks().is_empty() { fate = each(Fate.all) }
      bring_about(fate)
    })

    expect has_met(fate, blocks) and result.exit_code == if fate is :kept { 0 } else { 1 }
  })
}

test "wherever send is cut off while it resumes, it keeps the upload's cutoff" {
  with_server(() => {
    write_file("in.csv", header + forty_rows)
    _ = ask(upload_request("f", [forty_rows], "20.00", ["3 -630.00"]))
    expect run_with_a_cut("send f --file in.csv", () => {}).exit_code == 0
    expect ask("FETCH f\n") == delivery_of([forty_rows])
  })
}

// ## A file that changes

test "send stops if its file changes" {
  with_server(() => {
    sending = start_slow_send()
    laptop().edit_disk(disk => {
      if edit disk.files.get("in.csv") is some(bytes) { bytes.reverse() }
    })

    expect sending.wait_for_exit(5m) == 1 and sending.stderr().contains("has changed")
    expect error_code(ask("FETCH f\n")) == "incomplete"
  })
}

test "send sends nothing of a file that has grown since it was listed" {
  with_server(() => {
    laptop().write_file("in.csv", "{header}North,12.50\nSouth,3")
    command = "send f --file in.csv"
    set_disk_fault(:slow(1s))
    sending = start_on_laptop(command)
    expect becomes_true(1m, () => sending.stdout() == "listed 2 blocks in 2 regions\n")
    write_in_place(laptop(), "in.csv", 33, "90.31\n")
    expect sending.wait_for_exit(5m) == 1
    expect sending.stderr().contains("the file has changed since it was listed")
    expect estimates().last() == "OVERALL 0/2 0/2 unknown unknown"

    expect run_command("drop f {at_server}").exit_code == 0
    expect start_on_laptop(command).wait_for_exit(5m) == 0
    expect estimates().last() == "OVERALL 2/2 2/2 402.81 0.00"
  })
}

// What another program does to a sender's file.
type FileEvent = grown | cut_short | replaced_by_longer | replaced_by_same | touched | moved

fn happen(event: FileEvent) {
  match event {
    :grown => io.open_to_write("in.csv").write_at(io.read("in.csv").size, "\n")
    :cut_short => io.open_to_write("in.csv").resize(io.read("in.csv").size - 1)
    :replaced_by_longer => io.save("in.csv", io.read_text("in.csv") + "West,1\n")
    :replaced_by_same => io.save("in.csv", io.read("in.csv"))
    :touched => {
      time = system.FileTime.of(Clock.now() + 1h)
      file_details.set_times("in.csv", time, time)
    }
    :moved => io.rename("in.csv", "elsewhere.csv")
  }
}

test "whenever a file's size changes, send sends no more of it, and otherwise it carries on" {
  with_server(() => {
    blocks = numbered_blocks(3)
    write_file("in.csv", header + blocks.join(""))
    (event, before_block, reconnects) = (each(FileEvent.all), each(0..3), each(false, true))
    sending = start_against_fake("send f --file in.csv --block-bytes 1 --large none")
    _ = send("server", "OK\nWANT 0\nID {fake_id}\n")
    for number, block in blocks {
      if number == before_block {
        main_host().run_function(() => happen(event) catch e { panic("{e}") })
        if reconnects {
          close("server")
          wait(5s)
          _ = send("server", "OK\n")
        }
      }

      sent = send("server", "WANT {number}\n")
      if number == before_block and event is :grown | :cut_short | :replaced_by_longer {
        expect sent.is_empty() and sending.wait_for_exit(1s) == 1
        expect sending.stderr().contains("the file has changed since it was listed")
        return
      }

      expect sent == put_request("f@{fake_id}", number, block)
    }

    _ = send("server", "DONE\n")
    expect sending.wait_for_exit(1s) == 0
  })
}
