// Sends a complete file. It goes in parts, so that an error can take the place of any of them.
import codec
import cores
import sha256 { Sha256 }
import server/listener { Connection }
import ./block_files { BlockFiles, UploadId }
import ./listing { Listing }
import ./protocol { UploadName }
import ./refusal { Refusal }
import ./state { database, State }

// Leaves out the file's first `skip` bytes.
pub fn deliver(edit connection: Connection, files: BlockFiles, name: UploadName, skip: Size) {
  claim never uses Connection.send except [send_file]
  claim before send_file(_, _, _, id, listed, skipped) {
    last State.complete_file(_, asked) returned found
      and asked == name
      and found == (id, listed)
      and skipped == skip
  }

  (id, listed) = database.state().complete_file(name)
  send_file(edit connection, files, name, id, listed, skip)
}

// A file's pieces are its header, which is piece 0, and then its blocks.
spec fn end_of(piece: Int, listed: Listing) -> Int {
  listed.header.size + listed.blocks[..piece.clamp(0, listed.blocks.size)].sum(block => block.size)
}

// How many of the first `pieces` are wholly skipped.
spec fn skipped_among(pieces: Int, listed: Listing, skip: Int) -> Int {
  range_list(0, pieces).count(piece => end_of(piece, listed) <= skip)
}

// The pieces that are wholly skipped are the first ones.
proof fn skipped_come_first(pieces: Int, listed: Listing, skip: Int) {
  require 0 <= pieces <= listed.blocks.size + 1
  claim 0 <= skipped_among(pieces, listed, skip) <= pieces
  claim every piece in 0..pieces {
    (end_of(piece, listed) <= skip) == (piece < skipped_among(pieces, listed, skip))
  }

  if pieces > 0 { skipped_come_first(pieces - 1, listed, skip) }
}

// Whether these bytes belong at this place among the sends that deliver a file. Each piece that
// isn't wholly skipped takes two, for a PART line and the bytes. `block_read` is the latest block
// that was read from disk.
spec fn belongs_at(place: Int, bytes: [u8], listed: Listing, skip: Int, block_read: [u8]) -> Bool {
  if place == 0 {
    return bytes
      == "FILE " + signed_decimal(listed.header.size + listed.blocks.sum(each => each.size)) + "\n"
  }

  piece = skipped_among(listed.blocks.size + 1, listed, skip) + (place - 1) / 2
  if piece > listed.blocks.size {
    return piece == listed.blocks.size + 1 and place % 2 == 1 and bytes.starts_with("END ")
  }

  whole = if piece == 0 { listed.header.bytes } else { block_read }
  size = min(whole.size, end_of(piece, listed) - skip)
  (piece == 0 or listed.blocks[piece - 1].matches(whole))
    and size > 0
    and bytes == if place % 2 == 1 { part_line(size) } else { whole[whole.size - size..] }
}

spec fn part_line(size: Int) -> [u8] { "PART " + signed_decimal(size) + "\n" }

fn send_file(
  edit connection: Connection,
  files: BlockFiles,
  name: UploadName,
  id: UploadId,
  listed: Listing,
  skip: Size,
) {
  // **The listed file.** What's sent is the header and then each block, in the file's order and
  // with its listed hash, less exactly the bytes that are skipped. END comes only after them all.
  claim before Connection.send(_, bytes) {
    belongs_at(Connection.send.calls.size, bytes, listed, skip, [])
      or (last BlockFiles.read returned some(block)
        and belongs_at(Connection.send.calls.size, bytes, listed, skip, block))
  }

  spec pieces = listed.blocks.size + 1
  claim if succeeds {
    Connection.send.calls.size == 2 * (pieces - skipped_among(pieces, listed, skip)) + 2
  }

  // Nothing is sent for a number beyond the file's size.
  claim before Connection.send(_, _) { skip <= end_of(listed.blocks.size, listed) }

  proof skipped_come_first(pieces, listed, skip)
  if skip > listed.file_size() { fail Refusal.syntax }
  var hash = Sha256.new(), left_to_skip = skip
  connection.send("FILE {listed.file_size()}\n")
  send_part(edit connection, edit hash, edit left_to_skip, listed.header)

  // A skipped block is read too, since END has the hash of the whole file.
  for number, block in listed.blocks {
    invariant left_to_skip == max(skip - end_of(number, listed), 0)
    invariant Connection.send.calls.size
      == 1 + 2 * max(number + 1 - skipped_among(pieces, listed, skip), 0)

    prove end_of(number + 1, listed) == end_of(number, listed) + block.size

    connection.reserve_memory(2 * block.size)
    bytes = files.read(id, number, block) else {
      database.state().check_not_dropped(name, id)  // That would have removed its files.
      Log.line("block {number} of {name} is damaged")
      fail Refusal.damaged
    }

    send_part(edit connection, edit hash, edit left_to_skip, bytes)
  }

  connection.send("END {codec.hex(hash.digest())}\n")
}

fn send_part(edit connection: Connection, edit hash: Sha256, edit left_to_skip: Size, bytes: [u8]) {
  hash = cores.compute(() => hash_with(hash, bytes)) else fail Refusal.down
  skipped = min(left_to_skip, bytes.size)
  left_to_skip -= skipped
  if skipped == bytes.size { return }
  connection.send("PART {bytes.size - skipped}\n")
  connection.send(bytes[skipped..])
}

fn hash_with(take hash: Sha256, bytes: [u8]) -> Sha256 {
  hash.add(bytes)
  hash
}
