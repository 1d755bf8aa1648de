// Sends a complete file. It goes in parts, so that an error can take the place of any of them.
import codec
import cores
import sha256 { Sha256 }
import server/listener { Connection }
import ./block_files { BlockFiles }
import ./protocol { UploadName }
import ./refusal { Refusal }
import ./state { database }

pub fn deliver(edit connection: Connection, files: BlockFiles, name: UploadName) {
  (id, listed) = database.state().complete_file(name)
  var hash = Sha256.new()
  connection.send("FILE {listed.file_size()}\n")
  send_part(edit connection, edit hash, listed.header)
  for number, block in listed.blocks {
    connection.reserve_memory(2 * block.size)
    bytes = files.read(id, number, block) else {
      database.state().check_not_dropped(name, id)  // That would have removed its files.
      Log.line("block {number} of {name} is damaged")
      fail Refusal.damaged
    }

    send_part(edit connection, edit hash, bytes)
  }

  connection.send("END {codec.hex(hash.digest())}\n")
}

fn send_part(edit connection: Connection, edit hash: Sha256, bytes: [u8]) {
  hash = cores.compute(() => hash_with(hash, bytes)) else fail Refusal.down
  connection.send("PART {bytes.size}\n")
  connection.send(bytes)
}

fn hash_with(take hash: Sha256, bytes: [u8]) -> Sha256 {
  hash.add(bytes)
  hash
}
