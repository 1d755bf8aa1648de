// Dropping an upload.
import runtime
import tasks
import server/scenarios {
  CommandResult, kill, power_loss, run_command, set_disk_fault, start, wait,
}
import ./helpers/commands {
  at_server, Fate, has_met, list_replacement, run_with_a_cut, start_on_laptop,
}
import ./helpers/requests {
  ask, delivery_of, error_code, put, saved_blocks, send, token_of, upload, upload_request,
  with_server,
}
import ./helpers/samples { numbered_blocks }

with scenarios

// ## The request

test "only its sender can drop an upload, which frees its name and its files and ends its watchers" {
  with_server(() => {
    blocks = numbered_blocks(2)
    _ = ask(upload_request("f", blocks))
    _ = put("f", blocks, 0)
    _ = send("watcher", "SIGNIN {token_of("bob")}\nWATCH f\n")
    expect error_code(ask("DROP f\n", "bob")) == "not_yours" and saved_blocks().size == 1

    expect ask("DROP f\n") == "OK\n" and saved_blocks().is_empty()
    expect scenarios.stored_rows("dropped").is_empty()
    expect error_code(send("watcher", "")) == "missing"
    expect error_code(ask("DROP f\n")) == "missing"
    expect ask(upload_request("f", ["East,1\n"]), "bob") == "WANT 0\n"
  })
}

test "while memory is short, a listing is refused and even the smallest upload can be dropped" {
  with_server(() => {
    expect ask(upload_request("f", [])) == "DONE\n"
    runtime.simulate_memory_shortage(true)
    expect error_code(ask(upload_request("g", numbered_blocks(100)))) == "down"
    expect ask("DROP f\n") == "OK\n" and scenarios.stored_rows("dropped").is_empty()
  })
}

test "whatever fails, an upload is dropped whole or not at all, and a restart clears what's left" {
  with_server(() => {
    blocks = numbered_blocks(2)
    upload("f", blocks)
    reply = simulate(() => ask("DROP f\n"))

    power_loss()
    start([])
    fetched = ask("FETCH f\n")
    was_dropped = error_code(fetched) == "missing" and saved_blocks().is_empty()
    expect scenarios.stored_rows("dropped").is_empty()
    expect was_dropped or (fetched == delivery_of(blocks) and reply != "OK\n")
  })
}

// A sender that's told "down" would try again, and so bring the upload back.
test "a block that's sent while its upload is dropped is taken, or refused as missing" {
  with_server(() => {
    blocks = numbered_blocks(1)
    _ = ask(upload_request("f", blocks))
    set_disk_fault(:slow(100ms))
    delay = each(0ms, 50ms, 150ms, 250ms)
    (dropped, reply) = tasks.all(
      () => ask("DROP f\n"),
      () => {
        wait(delay)
        put("f", blocks, 0)
      },
    )
    expect dropped == "OK\n" and (reply == "DONE\n" or error_code(reply) == "missing")
    expect saved_blocks().is_empty()
  })
}

// ## The command

test "drop removes an upload" {
  with_server(() => {
    _ = ask(upload_request("f", []))
    expect run_command("TOKEN={token_of("bob")} drop f {at_server}").stderr
      .contains("another sender's")
    expect run_command("drop f {at_server}") == CommandResult {}
    expect run_command("drop f {at_server}").exit_code == 1
    expect run_command("watch f {at_server}").stderr.contains("no upload has that name")
  })
}

test "drop succeeds if the server stops before it can reply" {
  with_server(() => {
    _ = ask(upload_request("f", numbered_blocks(1)))
    set_disk_fault(:slow(1s))
    dropping = start_on_laptop("drop f")
    wait(500ms)
    kill()
    set_disk_fault(:ok)
    start([])
    expect error_code(ask("ESTIMATE f\n")) == "missing"
    expect dropping.wait_for_exit(5m) == 0
  })
}

test "wherever drop is cut off, it removes one upload and succeeds" {
  with_server(() => {
    _ = ask(upload_request("f", []))
    var fate = Fate.dropped
    result = run_with_a_cut("drop f", () => {
      if has_met(:dropped, []) and each(true, false) {
        fate = :replaced
        list_replacement()
      }
    })

    expect has_met(fate, []) and result.exit_code == 0
  })
}
