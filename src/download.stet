// Fetches a complete file. What has arrived is kept in FILE.part, so that a download can carry on
// after a lost connection or in a later run. FILE appears only once all of it has been checked.
import codec
import file_details
import io
import sha256 { Sha256 }
import server/listener { Connection }
import ./client { Failure }
import ./listing { BlockSize }
import ./protocol { Target }
import ./refusal { Refusal }

const slowest_server_read = 10_000_000  // In bytes a second.

pub data Mismatch { part: Text }

pub Mismatch is Shown {
  fn text(self) -> LogLine {
    "the file was garbled on its way, or another program changed {@part}"
  }
}

pub type Download { out: Path, has_started_again: Bool = false }

pub fn Download.new(out: Path) -> Download { Download { out } }

fn Download.part_path(self) -> Path { "{@out}.part" }

// Returns the file's hash, once it's saved.
pub fn Download.finish(edit self, edit connection: Connection, target: Target) -> Text {
  if io.stat(@out) is some(found) and found.kind is not :file {
    fetch_to_dev_null(edit connection, target, @out)
  } else {
    @fetch_to_file(edit connection, target)
  }
}

// `--out /dev/null` checks the file as it arrives, and keeps no FILE.part. Anything else that isn't
// a plain file comes here too, so that no rename replaces it, and `save_with` refuses it.
fn fetch_to_dev_null(edit connection: Connection, target: Target, out: Path) -> Text {
  var hash = Sha256.new(), digest = ""
  io.save_with(out, add => {
    digest = fetch(edit connection, target, 0, bytes => {
      hash.add(bytes)
      add(bytes)
    })

    if digest != codec.hex(hash.digest()) { fail Failure.garbled }
  })

  digest
}

// What one FETCH shows of FILE.part.
type Finding =
  | whole(hash: Text)
  | longer_than_file
  | wrong_after_resuming  // The bytes that it began with may be another upload's.
  | wrong_from_the_start

// FILE.part is kept after any failure, such as a lost connection, apart from the Mismatch here.
fn Download.fetch_to_file(edit self, edit connection: Connection, target: Target) -> Text {
  var part = @open_part()
  loop {
    match @fill(edit connection, target, edit part) {
      :whole(hash) => {
        @publish()
        return hash
      }
      :longer_than_file => @start_again(edit part)
      :wrong_after_resuming if not @has_started_again => @start_again(edit part)
      :wrong_after_resuming | :wrong_from_the_start => {
        io.remove(@part_path())
        fail Mismatch { part: "{@part_path()}" }
      }
    }
  }
}

// Adds the rest of the file to FILE.part, and checks all of it.
fn Download.fill(
  self,
  edit connection: Connection,
  target: Target,
  edit part: io.Appender,
) -> Finding {
  skip = part.size
  if skip > 0 { Console.print("resuming after byte {skip.with_commas()}") }
  digest = fetch(
    edit connection,
    target,
    skip,
    bytes => part.add(bytes),
  ) catch Failure.refused(code, reason) {
    if skip == 0 or code != Refusal.syntax.name { fail Failure.refused(code, reason) }

    // A refusal ends its connection, so `Server.call` makes another for the next FETCH.
    Net.close(connection.socket)
    return :longer_than_file
  }

  part.sync()
  if @hash_on_disk(part.file) == digest { return :whole(digest) }
  if skip > 0 { :wrong_after_resuming } else { :wrong_from_the_start }
}

fn Download.start_again(edit self, edit part: io.Appender) {
  Log.line("{@part_path()} doesn't match the file, so starting again from the first byte")
  part.cut_to(0)
  @has_started_again = true
}

// FILE.part gets the permissions of the file that it will replace. Any other run that wants it
// waits until the result is dropped.
fn Download.open_part(self) -> io.Appender {
  replaced: io.File? = io.open_to_write(@out, create: false) catch e {
    if e.reason is not :missing { fail e }
    none
  }

  part = io.open_appender(@part_path())
  if replaced is some(file) {
    writable = io.open_to_write(@part_path(), create: false)
    if not file_details.copy_permissions(file, writable) { fail file.error(:denied) }
  }

  part
}

// Another program can change FILE.part at any time. So it's read back last of all, and this fails
// if it's changed or replaced even then.
fn Download.hash_on_disk(self, part: io.File) -> Text {
  before = part.stat()
  var hash = Sha256.new()
  part.read_with(bytes => hash.add(bytes))
  if io.stat(@part_path()) != before { fail part.error(:changed) }
  codec.hex(hash.digest())
}

// A link to FILE.part is replaced, since it would soon lead nowhere.
fn Download.publish(self) {
  if io.stat_no_follow(@out)?.kind == :link and not io.is_same_file(@out, @part_path()) {
    // The link stays, and what it leads to may be on another disk.
    io.copy_file(@part_path(), @out)
    io.remove(@part_path())
  } else {
    io.rename(@part_path(), @out)
  }
}

// Gives `add` what follows the first `skip` bytes, as it arrives. Returns the hash that follows
// END.
fn fetch(
  edit connection: Connection,
  target: Target,
  skip: Size,
  add: fn([u8]) fails io.Error,
) -> Text {
  connection.send(
    if skip == 0 { "FETCH {target.word()}\n" } else { "FETCH {target.word()} {skip}\n" }
  )
  var bytes_left = Size.of(read_number(edit connection, "FILE ") - skip) else fail Failure.garbled
  wait_while_skipping(edit connection, skip)
  while bytes_left > 0 {
    size = BlockSize.of(read_number(edit connection, "PART ")) else fail Failure.garbled
    bytes_left = Size.of(bytes_left - size) else fail Failure.garbled

    // On a poor line, no connection may last for a whole part.
    var unread: Int = size
    while unread > 0 {
      bytes = connection.read_some(unread)
      add(bytes)
      unread -= bytes.size
    }
  }

  client.read_reply(edit connection).strip_prefix("END ") else fail Failure.garbled
}

// The server is silent while it hashes the skipped bytes. For a huge file that takes longer than
// the usual wait, and it would take as long on every try.
fn wait_while_skipping(edit connection: Connection, skip: Size) {
  usual = connection.idle_timeout
  connection.idle_timeout = usual + 1s * (skip / slowest_server_read)
  _ = connection.peek(1)
  connection.idle_timeout = usual
}

fn read_number(edit connection: Connection, prefix: Str) -> Int {
  client.read_reply(edit connection).strip_prefix(prefix)?.parse_digits(10)
    else fail Failure.garbled
}
