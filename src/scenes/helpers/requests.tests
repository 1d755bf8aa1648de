// Runs the real main on a simulated network, disk and clock, and speaks its protocol.
import codec
import sha256
import server/scenarios { close, main_host, write_bytes }
import ../../main
import ./samples { header, north_figures, with_south }

pub fn with_server(scenario: fn()) {
  tokens = "TOKENS=ann:{token_of("ann")},bob:{token_of("bob")}"
  scenarios.run(
    main.main,
    settings: ["serve", "--listen", "0.0.0.0:8090", tokens, "TOKEN={token_of("ann")}"],
    scenario,
  )
}

pub fn token_of(user: Str) -> Text { "the-long-token-of-{user}" }

// Sends text on the named connection, which stays open, and returns what comes back.
pub fn send(connection: Str, text: Str) -> Text {
  write_bytes(connection, text, 5s).bytes().utf8_lossy()
}

// Sends a request on a new connection, and returns all that comes after the reply to signing in.
pub fn ask(request: Str, user: Str = "ann") -> Text {
  connection = "{user}-{Random.below(1 << 40)}"
  replies = send(connection, "SIGNIN {token_of(user)}\n{request}")
  close(connection)
  replies.trim_prefix("OK\n")
}

pub fn error_code(reply: Str) -> Text {
  reply.strip_prefix("ERR ")?.cut(' ').0 else "none in {reply}"
}

pub fn hash(text: Str) -> Text { codec.hex(sha256.sha256(text)) }

// ## Uploading

// With a cutoff, `figures` has each block's large rows and total.
pub fn upload_request(
  name: Str,
  blocks: [Text],
  cutoff: Str? = none,
  figures: [Text] = [],
) -> Text {
  var request = "UPLOAD {name} 0 1 {header.size} {blocks.size}"
  if cutoff is some(amount) { request.add(" {amount}") }
  request.add("\n{header}")
  for i, block in blocks {
    large = if cutoff is none { "" } else { "{figures[i]} " }
    request.add("{block.lines().size} {block.size} {hash(block)} {large}{block.cut(',').0}\n")
  }

  request
}

// Returns the blocks in a WANT reply.
pub fn wanted(reply: Str) -> List<Int> {
  expect reply == "DONE\n" or reply.starts_with("WANT ")
  reply.words().filter_map(word => word.to_int())
}

pub fn put_request(name: Str, number: Int, block: Str) -> Text {
  "PUT {name} {number} {block.size}\n{block}"
}

pub fn put(name: Str, blocks: [Text], number: Int) -> Text {
  ask(put_request(name, number, blocks[number]))
}

pub fn put_next(name: Str, blocks: [Text]) {
  _ = wanted(put(name, blocks, wanted(ask("NEXT {name}\n"))[0]))
}

// Sends whatever the upload still wants.
pub fn finish(name: Str, blocks: [Text]) {
  while wanted(ask("NEXT {name}\n")).first() is some(number) {
    _ = wanted(put(name, blocks, number))
  }
}

// Lists a file, and sends all of it.
pub fn upload(name: Str, blocks: [Text]) {
  _ = ask(upload_request(name, blocks))
  finish(name, blocks)
}

pub fn list_with_south() {
  _ = wanted(ask(upload_request("f", with_south, "100.00", north_figures + ["1 700.00"])))
}

// ## Reading

pub fn estimates() -> List<Text> { ask("ESTIMATE f\n", "bob").lines().map(line => Text(line)) }

// The reply to a FETCH of `file`, when it comes in these parts.
pub fn fetch_reply(file: Str, parts: [Text]) -> Text {
  sent = parts.map(part => "PART {part.size}\n{part}").join("")
  "FILE {file.size}\n{sent}END {hash(file)}\n"
}

// The same for the whole of a file that has these blocks.
pub fn delivery_of(blocks: [Text]) -> Text {
  fetch_reply(header + blocks.join(""), [header] + blocks)
}

// ## The server's disk

// The paths of the blocks on the server's disk.
pub fn saved_blocks() -> List<Text> {
  main_host().edit_disk(disk => disk.files.keys()).filter(path => path.contains("data/blocks/"))
}

pub fn remove_block_folders() {
  main_host().edit_disk(disk => {
    disk.files.retain((path, _) => not path.contains("data/blocks/"))
    disk.folders.retain((path, _) => not path.contains("data/blocks/"))
  })
}
