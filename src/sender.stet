// Lists a file, and then sends its blocks as the server asks for them.
import io
import streams
import server/listener { Connection }
import ./client { Failure, Server }
import ./cutoff_choice { CutoffChoice }
import ./cutting { ColumnNames, Cutter }
import ./default_cutoff { Chooser }
import ./large { Cutoff }
import ./listing { BlockSize, Listing }
import ./protocol { Target, UploadName }
import ./refusal { Refusal }

pub data FileChanged {}

pub FileChanged is Shown {
  fn text(self) -> LogLine { "the file has changed since it was listed" }
}

pub fn send(
  take server: Server,
  name: UploadName,
  path: Path,
  columns: ColumnNames,
  block_size: BlockSize?,
  choice: CutoffChoice?,
) {
  file = io.open(path)
  settled = choice else stored_cutoff(edit server, name)
  cutoff = if settled is some(known) { known.cutoff } else { choose_cutoff(file, columns) }
  listed = list_file(file, columns, block_size else cutting.usual_block_size(file.size()), cutoff)
  blocks = listed.blocks.size.with_noun("block", "blocks")
  Console.print("listed {blocks} in {listed.regions.size.with_noun("region", "regions")}")

  server.call(
    name,
    listed,
    (connection, target) => send_blocks(edit connection, target, path, file, listed),
  )
  Console.print("the server has every block")
}

// Returns what the upload with this name was listed with, or none if there's no such upload.
fn stored_cutoff(edit server: Server, name: UploadName) -> CutoffChoice? {
  var cutoff: Cutoff? = none
  server.call(name, work: (connection, target) => {
    connection.send("LARGE {target.word()}\n")
    cutoff = client.read_large(edit connection)?.cutoff
  }) catch Failure.refused(code, reason) {
    if code == Refusal.missing.name { return none }
    fail Failure.refused(code, reason)
  }

  CutoffChoice { cutoff }
}

fn choose_cutoff(file: io.File, columns: ColumnNames) -> Cutoff? {
  var chooser = Chooser(columns.amount)
  read_lines(file, line => chooser.add_line(line))
  chooser.finish()
}

fn list_file(
  file: io.File,
  columns: ColumnNames,
  block_size: BlockSize,
  cutoff: Cutoff?,
) -> Listing {
  var cutter = Cutter(columns, block_size, cutoff)
  read_lines(file, line => {
    cutter.add_line(line)
    true
  })

  cutter.finish()
}

// Gives `add` each line with its ending, until it returns false.
fn read_lines<E>(file: io.File, add: fn([u8]) -> Bool fails E | io.Error) {
  var lines = streams.LineReader.new_fail_fast(listing.max_block_size)
  while file.next_line(edit lines) and add(lines.line_with_ending()) {}
}

// Each reply names all the blocks that are still wanted, including those that are on their way.
fn send_blocks(
  edit connection: Connection,
  target: Target,
  path: Path,
  file: io.File,
  listed: Listing,
) {
  connection.send("NEXT {target.word()}\n")
  (offsets, size) = (listed.offsets(), listed.file_size())
  var sent = Set<Size>()
  loop {
    wanted = protocol.parse_want_reply(client.read_reply(edit connection)) else fail Failure.garbled
    if wanted.is_empty() { return }

    for number in wanted {
      block = listed.blocks.get(number) else fail Failure.garbled
      if not sent.add(number) { continue }
      bytes = file.read_exact(offsets[number], block.size) else fail FileChanged {}
      if not block.is_of(bytes) or not has_size(path, file, size) { fail FileChanged {} }
      client.send_long(edit connection, "PUT {target.word()} {number} {bytes.size}\n")
      client.send_long(edit connection, bytes)
    }
  }
}

// The open file may have been moved, which does no harm, or another may have taken its name.
fn has_size(path: Path, file: io.File, size: Int) -> Bool {
  file.size() == size and (io.stat(path)?.size else size) == size
}
