// Lists a file, and then sends its blocks as the server asks for them.
import io
import streams
import server/listener { Connection }
import ./client { Failure, Server }
import ./cutting { ColumnNames, Cutter }
import ./large { Cutoff }
import ./listing { BlockSize, Listing }
import ./money
import ./protocol { Target, UploadName }
import ./refusal { Refusal }
import ./default_cutoff { Chooser }

pub data FileChanged {}

pub FileChanged is Shown {
  fn text(self) -> LogLine { "the file has changed since it was listed" }
}

// The value of `--large`.
pub data CutoffChoice { cutoff: Cutoff? }

pub CutoffChoice is Shown {
  fn text(self) -> Text {
    if @cutoff is some(cents) { money.text(cents) } else { "none" }
  }
}

pub CutoffChoice is FromText {
  misfit = "has to be a positive amount, or none"

  fn read(text: Str) -> CutoffChoice? {
    if text == "none" { return CutoffChoice { cutoff: none } }
    CutoffChoice { cutoff: try protocol.parse_cutoff(text) }
  }
}

pub fn send(
  take server: Server,
  name: UploadName,
  path: Path,
  columns: ColumnNames,
  block_size: BlockSize?,
  choice: CutoffChoice?,
) {
  file = io.open(path)
  settled = choice else stored_cutoff(edit server, name)
  cutoff = if settled is some(known) { known.cutoff } else { choose_cutoff(file, columns) }
  listed = list_file(file, columns, block_size else cutting.usual_block_size(file.size()), cutoff)
  blocks = listed.blocks.size.with_noun("block", "blocks")
  Console.print("listed {blocks} in {listed.regions.size.with_noun("region", "regions")}")

  server.call(
    name,
    listed,
    (connection, target) => send_blocks(edit connection, target, path, file, listed),
  )
  Console.print("the server has every block")
}

pub fn drop(take server: Server, name: UploadName) {
  server.call(name, work: (connection, target) => {
    connection.send("DROP {target.word()}\n")
    client.expect_reply(edit connection, "OK") catch Failure.refused(code, reason) {
      // The upload was there when it was found, so an earlier try may have dropped it.
      if code != Refusal.missing.name { fail Failure.refused(code, reason) }
    }
  })
}

// Returns what the upload with this name was listed with, or none if there's no such upload.
fn stored_cutoff(edit server: Server, name: UploadName) -> CutoffChoice? {
  var cutoff: Cutoff? = none
  server.call(name, work: (connection, target) => {
    connection.send("LARGE {target.word()}\n")
    cutoff = client.read_large(edit connection)?.cutoff
  }) catch Failure.refused(code, reason) {
    if code == Refusal.missing.name { return none }
    fail Failure.refused(code, reason)
  }

  CutoffChoice { cutoff }
}

fn choose_cutoff(file: io.File, columns: ColumnNames) -> Cutoff? {
  var chooser = Chooser(columns.amount)
  var lines = streams.LineReader.new_fail_fast(listing.max_block_size)
  while file.next_line(edit lines) and chooser.add_line(lines.line_with_ending()) {}
  chooser.finish()
}

fn list_file(
  file: io.File,
  columns: ColumnNames,
  block_size: BlockSize,
  cutoff: Cutoff?,
) -> Listing {
  var cutter = Cutter(columns, block_size, cutoff)
  var lines = streams.LineReader.new_fail_fast(listing.max_block_size)
  while file.next_line(edit lines) { cutter.add_line(lines.line_with_ending()) }
  cutter.finish()
}

// Each reply names all the blocks that are still wanted, including those that are on their way.
fn send_blocks(
  edit connection: Connection,
  target: Target,
  path: Path,
  file: io.File,
  listed: Listing,
) {
  connection.send("NEXT {target.word()}\n")
  (offsets, size) = (listed.offsets(), listed.file_size())
  var sent = Set<Size>()
  loop {
    wanted = protocol.parse_want_reply(client.read_reply(edit connection)) else fail Failure.garbled
    if wanted.is_empty() { return }

    for number in wanted {
      block = listed.blocks.get(number) else fail Failure.garbled
      if not sent.add(number) { continue }
      bytes = file.read_exact(offsets[number], block.size) else fail FileChanged {}
      if not block.is_of(bytes) or not has_size(path, file, size) { fail FileChanged {} }
      client.send_long(edit connection, "PUT {target.word()} {number} {bytes.size}\n")
      client.send_long(edit connection, bytes)
    }
  }
}

// The open file may have been moved, which does no harm, or another may have taken its name.
fn has_size(path: Path, file: io.File, size: Int) -> Bool {
  file.size() == size and (io.stat(path)?.size else size) == size
}
