// Sends a complete file. It goes in parts, so that an error can take the place of any of them.
import codec
import cores
import sha256 { Sha256 }
import server/listener { Connection }
import ./block_files { BlockFiles, UploadId }
import ./listing { Listing }
import ./protocol { UploadName }
import ./refusal { Refusal }
import ./state { database, State }

pub fn deliver(edit connection: Connection, files: BlockFiles, name: UploadName) {
  claim never uses Connection.send except [send_file]
  claim before send_file(_, _, _, id, listed) {
    last State.complete_file(_, asked) returned found and asked == name and found == (id, listed)
  }

  (id, listed) = database.state().complete_file(name)
  send_file(edit connection, files, name, id, listed)
}

// Whether these bytes belong at this place among the sends that deliver a file. The header and each
// block take two, for a PART line and the bytes.
spec fn belongs_at(place: Int, bytes: [u8], listed: Listing) -> Bool {
  block = listed.blocks.get((place - 3) / 2)
  if place == 0 {
    return bytes
      == "FILE " + signed_decimal(listed.header.size + listed.blocks.sum(each => each.size)) + "\n"
  }

  if place == 1 { return bytes == part_line(listed.header.size) }
  if place == 2 { return bytes == listed.header }
  if block is some(listed_block) {
    if place % 2 == 1 { bytes == part_line(listed_block.size) } else { listed_block.matches(bytes) }
  } else {
    place == 2 * listed.blocks.size + 3 and bytes.starts_with("END ")
  }
}

spec fn part_line(size: Int) -> [u8] { "PART " + signed_decimal(size) + "\n" }

fn send_file(
  edit connection: Connection,
  files: BlockFiles,
  name: UploadName,
  id: UploadId,
  listed: Listing,
) {
  // **The listed file.** What's sent is the header and then each block, in the file's order and
  // with its listed hash. END comes only after them all.
  claim before Connection.send(_, bytes) { belongs_at(Connection.send.calls.size, bytes, listed) }
  claim if succeeds { Connection.send.calls.size == 2 * listed.blocks.size + 4 }

  var hash = Sha256.new()
  connection.send("FILE {listed.file_size()}\n")
  send_part(edit connection, edit hash, listed.header)
  for number, block in listed.blocks {
    invariant Connection.send.calls.size == 2 * number + 3

    connection.reserve_memory(2 * block.size)
    bytes = files.read(id, number, block) else {
      database.state().check_not_dropped(name, id)  // That would have removed its files.
      Log.line("block {number} of {name} is damaged")
      fail Refusal.damaged
    }

    send_part(edit connection, edit hash, bytes)
  }

  connection.send("END {codec.hex(hash.digest())}\n")
}

fn send_part(edit connection: Connection, edit hash: Sha256, bytes: [u8]) {
  hash = cores.compute(() => hash_with(hash, bytes)) else fail Refusal.down
  connection.send("PART {bytes.size}\n")
  connection.send(bytes)
}

fn hash_with(take hash: Sha256, bytes: [u8]) -> Sha256 {
  hash.add(bytes)
  hash
}
