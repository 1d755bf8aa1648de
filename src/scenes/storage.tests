// What the server keeps when its disk fails, is damaged or has the wrong store.
import server/scenarios {
  checkpoint, main_host, power_loss, read_file, remove_file, run_command, send_sigterm,
  set_disk_fault, start, write_file,
}
import ./helpers/commands { at_server }
import ./helpers/requests {
  ask, delivery_of, error_code, estimates, finish, put, remove_block_folders, saved_blocks, upload,
  upload_request, wanted, with_server,
}
import ./helpers/samples { header, numbered_blocks }

with scenarios

test "a block that can't be saved is still wanted" {
  with_server(() => {
    blocks = numbered_blocks(1)
    expect ask(upload_request("f", blocks)) == "WANT 0\n"
    set_disk_fault(:full)
    expect error_code(put("f", blocks, 0)) == "down"
    expect ask("NEXT f\n") == "WANT 0\n"
    set_disk_fault(:ok)
    expect put("f", blocks, 0) == "DONE\n"
  })
}

// This runs many times, with a crash, a power loss, a full disk or a failed sync at each write.
test "whatever fails, a confirmed block is kept, and the upload can finish exactly" {
  set_time_limit(120s)
  with_server(() => {
    blocks = numbered_blocks(2)
    confirmed = simulate(() => {
      _ = ask(upload_request("f", blocks))
      [0, 1].filter(number => {
        reply = put("f", blocks, number)
        reply.starts_with("WANT ") or reply == "DONE\n"
      })
    })

    expect wanted(ask(upload_request("f", blocks))).all(number => not confirmed.has(number))
    finish("f", blocks)
    power_loss()
    start([])
    expect estimates().last() == "OVERALL 2/2 2/2 1.00 0.00"
    expect ask("FETCH f\n") == delivery_of(blocks)
  })
}

// ## Damaged blocks

test "a damaged block is never delivered, and sending it again mends it" {
  with_server(() => {
    blocks: List<Text> = ["North,1\n"]
    upload("f", blocks)
    path = saved_blocks()[0]
    match each(0..4) {
      0 => write_file(path, "North,9\n")
      1 => write_file(path, "North")
      2 => write_file(path, "North,1\nNorth,9\n")
      else => remove_file(path)
    }

    before_the_block = "FILE 22\nPART 14\n{header}"
    expect error_code(ask("FETCH f\n").trim_prefix(before_the_block)) == "damaged"
    expect put("f", blocks, 0) == "DONE\n"
    expect ask("FETCH f\n") == delivery_of(blocks)
  })
}

test "a sender whose earlier blocks are gone is told so, and not to try later" {
  with_server(() => {
    blocks = numbered_blocks(2)
    _ = ask(upload_request("f", blocks))
    _ = put("f", blocks, 0)
    remove_block_folders()
    expect error_code(put("f", blocks, 1)) == "damaged"
  })
}

test "a reporter is told that a damaged upload has to be dropped, since send alone won't mend it" {
  with_server(() => {
    write_file("in.csv", "{header}North,1\n")
    _ = run_command("send f {at_server} --file in.csv")
    write_file(saved_blocks()[0], "North,7\n")
    _ = run_command("send f {at_server} --file in.csv")
    expect run_command("watch f {at_server} --out out.csv").stderr.contains("drop the upload")
  })
}

test "whatever is damaged, and whenever, doing what the commands say delivers the file" {
  with_server(() => {
    blocks = numbered_blocks(2)
    write_file("in.csv", header + blocks.join(""))
    _ = ask(upload_request("f", blocks))
    for number in 0..each(1, 2) { _ = wanted(put("f", blocks, number)) }
    path = saved_blocks()[0]
    match each(0..4) {
      0 => write_file(path, "North,9\n")
      1 => write_file(path, "")
      2 => remove_file(path)
      else => remove_block_folders()
    }

    sending = "send f {at_server} --file in.csv --block-bytes 1"
    watching = "watch f {at_server} --out out.csv"
    var result = run_command(sending)
    if result.exit_code == 0 { result = run_command(watching) }
    expect result.exit_code == 1 and result.stderr.contains("drop the upload and send it again")

    for command in ["drop f {at_server}", sending, watching] {
      expect run_command(command).exit_code == 0
    }

    expect read_file("out.csv") == read_file("in.csv")
  })
}

// ## Starting up

test "a restart removes an empty spare folder, and logs one that has blocks" {
  with_server(() => {
    _ = ask(upload_request("f", numbered_blocks(1)))
    (empty, unknown) = ("data/blocks/{"0e".repeat(16)}", "data/blocks/{"0f".repeat(16)}")
    main_host().edit_disk(disk => disk.folders[empty] = true)
    write_file("{unknown}/0", "North,1\n")
    write_file("data/blocks/notes.txt", "the operator's")
    since = checkpoint()
    send_sigterm()
    expect main_host().edit_disk(disk => disk.is_folder(empty))
    start([])
    expect not main_host().edit_disk(disk => disk.is_folder(empty))
    expect saved_blocks().size == 2 and read_file("data/blocks/notes.txt") == "the operator's"
    expect since.was_logged(unknown) and put("f", numbered_blocks(1), 0) == "DONE\n"
  })
}

type StoreFiles = Map<Text, List<u8>>

fn is_store_file(path: Str) -> Bool { path.contains("data/state.") }

fn copy_store() -> StoreFiles {
  main_host().edit_disk(disk => {
    var files = copy disk.files
    files.retain((path, _) => is_store_file(path))
    files
  })
}

// Restarts the server on these files in place of its store's, and returns those that it had.
fn swap_store(files: StoreFiles) -> StoreFiles {
  send_sigterm()
  earlier = copy_store()
  main_host().edit_disk(disk => {
    disk.files.retain((path, _) => not is_store_file(path))
    for path, bytes in files { disk.files[path] = bytes }
  })

  start([])
  earlier
}

test "a server that's started without its store keeps the blocks for when it's put back" {
  with_server(() => {
    blocks = numbered_blocks(2)
    upload("f", blocks)
    real = swap_store(StoreFiles())
    expect error_code(ask("FETCH f\n")) == "missing"
    _ = swap_store(real)
    expect ask("FETCH f\n") == delivery_of(blocks)
  })
}

// Two names take turns at being listed, filled a block at a time, and dropped.
type Event = add_block(is_first: Bool) | drop(is_first: Bool) | back_up
type History = List<Event> where it.size <= 10

test "whichever store a server is started on, only the blocks of dropped uploads are gone" (
  history: History,
  is_emptied: Bool,
) {
  with_server(() => {
    blocks = numbered_blocks(10)
    var confirmed = Map<Bool, Int>(), backup = StoreFiles()
    for event in history {
      match event {
        :add_block(name) => {
          number = wanted(ask(upload_request("{name}", blocks)))[0]
          _ = wanted(put("{name}", blocks, number))
          confirmed.increment(name)
        }
        :drop(name) => if confirmed.swap_remove(name) is not none {
          expect ask("DROP {name}\n") == "OK\n"
        }
        :back_up => {
          send_sigterm()
          backup = copy_store()
          start([])
        }
      }
    }

    if is_emptied {
      for path in backup.keys() { backup[path] = [] }
    }

    before = saved_blocks().sorted()
    expect before.size == confirmed.values().sum()
    _ = swap_store(swap_store(backup))
    expect saved_blocks().sorted() == before
  })
}
