// What the server does with SIGNIN, UPLOAD, NEXT, ID and PUT.
import tasks
import server/scenarios { checkpoint, power_loss, send_sigterm, start, write_bytes }
import ./helpers/requests {
  ask, error_code, estimates, finish, hash, put, put_request, saved_blocks, send, token_of,
  upload_request, wanted, with_server,
}
import ./helpers/samples { header, numbered_blocks }

with scenarios

// ## Connections

test "nothing is done for a client without a valid token" {
  with_server(() => {
    first_line = each("", "SIGNIN\n", "SIGNIN \n", "SIGNIN {token_of("eve")}\n")
    reply = write_bytes("eve", first_line + upload_request("f", []), 5s)
    expect error_code(reply.bytes().utf8_lossy()) == "token" and reply.is_closed()
    expect ask(upload_request("f", ["North,1\n"])) == "WANT 0\n"
  })
}

test "a malformed request closes the connection, and the lines after it aren't run" {
  with_server(() => {
    start_of_one = "UPLOAD f 0 1 {header.size} 1\n{header}"
    for i, (request, code) in [
      ("HELLO\n", "syntax"),
      ("{"x".repeat(600)}\n", "syntax"),
      ("UPLOAD ../f 0 1 4 0\na,b\n", "syntax"),
      ("UPLOAD f 0 1 65537 0\n", "syntax"),
      ("UPLOAD f 0 1 4 100001\n", "too_many_blocks"),
      ("UPLOAD f 0 2 4 0\na,b\n", "columns"),
      ("UPLOAD f 0 1 3 0\na,b", "header"),
      ("{start_of_one}0 5 {hash("")} North\n", "syntax"),
      ("{start_of_one}1 16777217 {hash("")} North\n", "syntax"),
      ("{start_of_one}1 5 abcd North\n", "syntax"),
      ("{start_of_one}1 5 {hash("")}\n", "syntax"),
      ("{start_of_one}1 5 {hash("")} No\u{1b}rth\n", "syntax"),
    ] {
      expect send("client-{i}", "SIGNIN {token_of("ann")}\n") == "OK\n"
      reply = write_bytes("client-{i}", request + upload_request("g", []), 5s)
      expect error_code(reply.bytes().utf8_lossy()) == code
      expect reply.bytes().utf8_lossy().lines().size == 1 and reply.is_closed()
    }
  })
}

test "a shutdown doesn't wait for a watcher or an idle client" {
  with_server(() => {
    _ = send("ann", "SIGNIN {token_of("ann")}\n{upload_request("f", numbered_blocks(2))}")
    expect send("bob", "SIGNIN {token_of("bob")}\nWATCH f\n").contains("OVERALL")
    since = checkpoint()
    send_sigterm()
    expect since.exit_codes() == [0] and checkpoint().at - since.at < 2_000
  })
}

// ## Listings

test "a listing is kept, and can be repeated but not replaced" {
  with_server(() => {
    expect ask(upload_request("f", ["North East,1\n"])) == "WANT 0\n"
    power_loss()
    start([])
    expect ask(upload_request("f", ["North East,1\n"])) == "WANT 0\n"
    expect error_code(ask(upload_request("f", ["North East,2\n"]))) == "exists"
    expect error_code(ask(upload_request("f", ["North East,1\n"]), "bob")) == "exists"
  })
}

test "blocks are drawn at random from every region, and listing again doesn't draw again" {
  with_server(() => {
    blocks = numbered_blocks(100)
    reply = ask(upload_request("f", blocks))
    expect Set.of(wanted(reply)).size == 16
    expect wanted(reply).count(block => block < 50) == 8
    expect ask(upload_request("g", blocks)) != reply

    power_loss()
    start([])
    expect ask(upload_request("f", blocks)) == reply and ask("NEXT f\n") == reply
    expect error_code(ask("NEXT f\n", "bob")) == "not_yours"
    expect error_code(ask("NEXT h\n")) == "missing"
  })
}

test "when two senders list the same name at once, only one gets it" {
  with_server(() => {
    replies = simulate(only: [], () => {
      tasks.map(["ann", "bob"], user => ask(upload_request("f", ["North,1\n"]), user))
    })

    expect replies.sorted() == ["ERR exists another upload has that name\n", "WANT 0\n"]
  })
}

test "a request that gives an id reaches that upload, and never a later one of the same name" {
  with_server(() => {
    blocks = numbered_blocks(1)
    _ = ask(upload_request("f", blocks))
    first = "f@{ask("ID f\n", "bob").trim_prefix("ID ").trim()}"
    expect put(first, blocks, 0) == "DONE\n" and ask("DROP {first}\n") == "OK\n"
    expect error_code(ask("ID f\n")) == "missing"

    expect ask(upload_request("f", blocks)) == "WANT 0\n"
    for word in ["NEXT", "ESTIMATE", "LARGE", "WATCH", "FETCH", "DROP"] {
      expect error_code(ask("{word} {first}\n")) == "missing"
      expect error_code(ask("{word} f@\n")) == "syntax"
    }

    expect error_code(put(first, blocks, 0)) == "missing"
    expect ask("NEXT f\n") == "WANT 0\n"
  })
}

// ## Blocks

test "each block that's counted brings a request for one more, until all have arrived" {
  with_server(() => {
    blocks = numbered_blocks(18)
    first = wanted(ask(upload_request("f", blocks)))
    expect wanted(put("f", blocks, first[1])) == [first[0]] + first[2..]

    later = wanted(put("f", blocks, first[0]))
    expect later[..14] == first[2..] and Set.of(first + later).size == 18
    finish("f", blocks)
    expect put("f", blocks, 0) == "DONE\n" and ask(upload_request("f", blocks)) == "DONE\n"
  })
}

test "a block is refused unless it's drawn, intact and from the upload's sender" {
  with_server(() => {
    blocks = numbered_blocks(17)
    reply = ask(upload_request("f", blocks))
    drawn = wanted(reply)[0]
    undrawn = List.filled_by(17, i => i).filter(number => not wanted(reply).has(number))[0]
    expect error_code(put("f", blocks, undrawn)) == "not_drawn"
    expect error_code(ask(put_request("f", 17, blocks[0]))) == "not_drawn"
    expect error_code(ask(put_request("f", drawn, blocks[undrawn]))) == "checksum"
    expect error_code(ask(put_request("f", drawn, blocks[drawn]), "bob")) == "not_yours"
    expect error_code(put("g", blocks, drawn)) == "missing"
    expect error_code(ask("PUT f {drawn} 16777217\n")) == "syntax"
    expect ask("PUT f {drawn} {blocks[drawn].size}\n{blocks[drawn][..3]}") == ""
    expect ask("NEXT f\n") == reply
  })
}

// `simulate` runs this many times, with the server's tasks in different orders.
test "blocks that are sent at once, some of them twice, are each counted once" {
  with_server(() => {
    blocks = numbered_blocks(4)
    _ = ask(upload_request("f", blocks))
    simulate(only: [], () => {
      for reply in tasks.map([0, 1, 2, 3, 1, 3], number => put("f", blocks, number)) {
        _ = wanted(reply)
      }
    })

    expect estimates() == [
      "REGION 2/2 2/2 1.00 0.00 North",
      "REGION 2/2 2/2 5.00 0.00 South",
      "OVERALL 4/4 4/4 6.00 0.00",
    ]
  })
}

// ## With a cutoff

const canceling: List<Text> = ["North,150.00\nNorth,-150.00\nNorth,5.00\n"]

test "a block is counted only if its large rows have the listed number and total" {
  with_server(() => {
    figures = each("2 0.00", "0 0.00", "2 300.00", "3 0.00", "2 0.01")
    expect ask(upload_request("f", canceling, "100.00", [figures])) == "WANT 0\n"
    if figures == "2 0.00" {
      expect put("f", canceling, 0) == "DONE\n"
        and estimates()[0] == "REGION 1/1 3/3 5.00 0.00 North"
    } else {
      expect error_code(put("f", canceling, 0)) == "large" and saved_blocks().is_empty()
      expect estimates()[0] == "REGION 0/1 0/3 unknown unknown North"
      expect error_code(ask("FETCH f\n")) == "incomplete"
    }
  })
}

test "a bad cutoff, or large figures that no amounts could have, are refused at once" {
  with_server(() => {
    for cutoff in [
      "0.00", "-1.00", "", "none", "1e2", "0.001", "92233720368547758.08", "1.00 2.00",
    ] {
      expect error_code(ask(upload_request("f", canceling, cutoff, ["2 0.00"]))) == "syntax"
    }

    for figures in [
      "4 0.00",
      "0 5.00",
      "0 -0.01",
      "-1 0.00",
      "2",
      "2 0.001",
      "2 184467440737095516.15",
      "2 -184467440737095516.17",
      "2 {"9".repeat(60)}.00",
    ] {
      expect error_code(ask(upload_request("f", canceling, "100.00", [figures]))) == "syntax"
    }

    expect error_code(ask("ESTIMATE f\n")) == "missing"
  })
}

test "a large total can be beyond what one amount holds" {
  with_server(() => {
    (amount, total) = each(
      ("92233720368547758.07", "184467440737095516.14"),
      ("-92233720368547758.08", "-184467440737095516.16"),
    )
    blocks: List<Text> = [",{amount}\n".repeat(2)]
    expect ask(upload_request("f", blocks, "92233720368547758.07", ["2 {total}"])) == "WANT 0\n"
    expect put("f", blocks, 0) == "DONE\n" and estimates()[0] == "REGION 1/1 2/2 {total} 0.00 "
  })
}

test "a listing can be repeated only with the same cutoff and figures" {
  with_server(() => {
    expect ask(upload_request("f", canceling, "100.00", ["2 0.00"])) == "WANT 0\n"
    expect ask(upload_request("f", canceling, "100", ["2 0"])) == "WANT 0\n"
    for other in [
      upload_request("f", canceling, "100.01", ["2 0.00"]),
      upload_request("f", canceling, "100.00", ["1 0.00"]),
      upload_request("f", canceling, "100.00", ["2 0.01"]),
      upload_request("f", canceling),
    ] {
      expect error_code(ask(other)) == "exists"
    }
  })
}
