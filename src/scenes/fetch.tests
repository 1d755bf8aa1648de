// What the server answers to FETCH.
import server/scenarios { send_sigterm, start, wait, write_file }
import ./helpers/requests {
  ask, delivery_of, error_code, estimates, fetch_reply, put, put_request, saved_blocks, send,
  token_of, upload, upload_request, wanted, with_server,
}
import ./helpers/samples { header, numbered_blocks, tiny_blocks, tiny_file, tiny_hash }

with scenarios

test "the file is delivered in its own order, and only once it's complete" {
  with_server(() => {
    blocks = numbered_blocks(5) + ["North,\"7\"\r\n", "South,8"]
    _ = ask(upload_request("f", blocks))
    for number in 1..7 { _ = wanted(put("f", blocks, number)) }
    expect error_code(ask("FETCH f\n", "bob")) == "incomplete"

    // A reporter can ask for both at once.
    _ = send("bob", "SIGNIN {token_of("bob")}\nWATCH f\nFETCH f\n")
    expect put("f", blocks, 0) == "DONE\n"
    wait(1s)
    expect send("bob", "").ends_with("OVERALL 7/7 7/7 25.00 0.00\nDONE\n{delivery_of(blocks)}")
  })
}

test "a file with only a header is complete at once" {
  with_server(() => {
    expect ask(upload_request("f", [])) == "DONE\n"
    expect estimates() == ["OVERALL 0/0 0/0 0.00 0.00"]
    expect ask("FETCH f\n") == delivery_of([])
  })
}

// ## With bytes to skip

test "FETCH sends only what follows the bytes that it's told to skip" {
  with_server(() => {
    upload("tiny", tiny_blocks)
    for request in ["FETCH tiny\n", "FETCH tiny 0\n"] {
      expect ask(request) == fetch_reply(tiny_file, [header, "North,12.50\n", "South,3.00\n"])
    }

    expect ask("FETCH tiny 20\n")
      == "FILE 37\nPART 6\n12.50\nPART 11\nSouth,3.00\nEND {tiny_hash}\n"
    expect ask("FETCH tiny 7\n")
      == fetch_reply(tiny_file, ["amount\n", "North,12.50\n", "South,3.00\n"])
    expect ask("FETCH tiny 14\n") == fetch_reply(tiny_file, tiny_blocks)
    expect ask("FETCH tiny 36\n") == fetch_reply(tiny_file, ["\n"])
    expect ask("FETCH tiny 37\n") == fetch_reply(tiny_file, [])
  })
}

test "FETCH refuses a last word that isn't a number of the file's bytes" {
  with_server(() => {
    upload("tiny", tiny_blocks)
    for word in ["38", "-1", "+5", "x", "", "-0", "1.0", "1_0", "1 1", "18446744073709551617"] {
      expect error_code(ask("FETCH tiny {word}\n")) == "syntax"
    }
  })
}

test "FETCH with a number is answered and refused as it is without one" {
  with_server(() => {
    _ = ask(upload_request("tiny", tiny_blocks) + put_request("tiny", 0, tiny_blocks[0]))
    for skip in [20, 38] {
      expect error_code(ask("FETCH tiny {skip}\n")) == "incomplete"
    }

    upload("tiny", tiny_blocks)
    reply = fetch_reply(tiny_file, ["12.50\n", "South,3.00\n"])
    by_id = "FETCH tiny@{ask("ID tiny\n").trim_prefix("ID ").trim()} 20\n"
    expect ask("FETCH tiny 20\n", "bob") == reply and ask(by_id) == reply
    send_sigterm()
    start([])
    expect ask("FETCH tiny 20\n") == reply
    expect error_code(send("eve", "FETCH tiny 20\n")) == "token"

    write_file(saved_blocks().sorted()[0], "North,99.99\n")
    expect error_code(ask("FETCH tiny 26\n").trim_prefix("FILE 37\n")) == "damaged"

    expect ask("DROP tiny\n") == "OK\n" and error_code(ask("FETCH tiny 20\n")) == "missing"
    upload("tiny", tiny_blocks)
    expect error_code(ask(by_id)) == "missing"
  })
}

test "whatever is skipped, each part is the rest of one header or block" {
  with_server(() => {
    blocks: List<Text> = each([], ["a,1"], ["a,1\n", "b,22\r\nb,3\n", "a,4"])
    upload("f", blocks)
    file = header + blocks.join("")

    // The plain way is to take off one byte at a time.
    var parts: List<Text> = [header] + blocks
    for skip in 0..=file.size {
      expect ask("FETCH f {skip}\n") == fetch_reply(file, parts)
      if skip < file.size { parts[0] = Text(parts[0][1..]) }
      parts.retain(part => not part.is_empty())
    }

    expect error_code(ask("FETCH f {file.size + 1}\n")) == "syntax"
  })
}
