// The client's end of a connection, which is made again if it's lost.
import backoff
import error
import net
import settings
import server/listener { Connection, EndReason }
import ./block_files { UploadId }
import ./large { Cutoff }
import ./listing { Listing }
import ./protocol { Target, UploadName }
import ./refusal { Refusal }

const patience = 5m
const max_attempts = 20

// A connection that lasted this long shows that the server is working, so the count starts again.
const steady_time = 1m

const max_unread_replies = 64 << 10  // In bytes.

pub type Failure =
  | no_token
  | refused(code: Text, reason: Text)
  | unreachable
  | garbled  // The server's reply doesn't follow the protocol.

pub Failure is Shown {
  fn text(self) -> LogLine {
    match self {
      :no_token => "set TOKEN to your token for the server"
      :refused(_, reason) => "the server refused: {reason}"
      :unreachable => "gave up on the server, so run this again to resume"
      :garbled => "what came from the server is garbled"
    }
  }
}

pub type Server { peer: settings.Peer, token: settings.Secret, was_reached: Bool = false }

pub fn Server.new(peer: settings.Peer) -> Server {
  Server { peer, token: settings.secret("TOKEN") else fail Failure.no_token }
}

// Finds the upload with this name, after listing it if there's a listing, and runs `work` for it.
// Each time that the connection is lost, `work` runs again on a new one, for that same upload. If
// a command's first connection can't be made, the address is probably wrong, so that isn't tried
// again.
pub fn Server.call<E>(
  edit self,
  name: UploadName,
  listed: Listing? = none,
  work: fn(edit Connection, Target) fails E | EndReason | Failure,
) {
  var target = Target { name, id: none }
  var retries = backoff.Backoff.new(max_attempts, first_delay: 1s, max_delay: 30s)
  var socket = net.connect(@peer.host, @peer.port) catch e {
    if not @was_reached { fail e }
    @reconnect(edit retries)
  }

  @was_reached = true
  loop {
    began = Clock.monotonic()
    var connection = listener.wrap_outgoing(socket.id(), patience)
    {
      connection.send("SIGNIN {@token.expose()}\n")
      expect_reply(edit connection, "OK")
      if target.id is none { target.id = find_id(edit connection, name, listed) }
      work(edit connection, target)
      return
    } catch EndReason(_) {
      Log.line("lost the connection, and will try again")
    }

    if Clock.monotonic() - began >= steady_time { retries.reset() }
    socket = @reconnect(edit retries)
  }
}

// Both requests go out before either reply is read, so that the id is the listed upload's.
fn find_id(edit connection: Connection, name: UploadName, listed: Listing?) -> UploadId {
  upload = listed.map(listing => protocol.upload_request(name, listing))
  send_long(edit connection, "{upload else ""}ID {name}\n")
  if upload is not none { _ = read_reply(edit connection) }
  id = read_reply(edit connection).strip_prefix("ID ") else fail Failure.garbled
  block_files.parse_upload_id(id) else fail Failure.garbled
}

fn Server.reconnect(self, edit retries: backoff.Backoff) -> net.Conn {
  while retries.wait() {
    return net.connect(@peer.host, @peer.port) catch error.Error(_) { continue }
  }

  fail Failure.unreachable
}

// A server that refuses a request closes the connection without waiting for the rest. The write
// then fails, and the reason is among the replies that came meanwhile.
pub fn send_long(edit connection: Connection, bytes: [u8]) {
  connection.send_while_reading(bytes, max_unread_replies) catch reason {
    for line in connection.buffered().utf8_lossy().lines() { fail_if_refused(line) }
    fail reason
  }
}

// Reads a line that isn't an error.
pub fn read_reply(edit connection: Connection) -> Text {
  line = connection.read_line(protocol.max_line_size).into_text() else fail Failure.garbled
  fail_if_refused(line)
  line
}

// A server that's down counts as a lost connection.
fn fail_if_refused(line: Str) {
  (code, message) = (line.strip_prefix("ERR ") else return).cut(' ')
  reason = message else code
  if code == Refusal.down.name {
    Log.line("the server says: {reason}")
    fail EndReason.closed
  }

  fail Failure.refused(code, reason)
}

pub fn expect_reply(edit connection: Connection, expected: Str) {
  if read_reply(edit connection) != expected { fail Failure.garbled }
}

// `totals` has each region's listed large total, in the report's order.
pub data LargePayments { cutoff: Cutoff, totals: List<i128> }

// Reads the reply to LARGE. Returns none if the upload has no cutoff.
pub fn read_large(edit connection: Connection) -> LargePayments? {
  first = read_reply(edit connection)
  if first == "CUTOFF none" {
    expect_reply(edit connection, "END")
    return none
  }

  word = first.strip_prefix("CUTOFF ") else fail Failure.garbled
  cutoff = protocol.parse_cutoff(word) else fail Failure.garbled
  var totals = List<i128>()
  while totals.size <= listing.max_regions {
    line = read_reply(edit connection)
    if line == "END" { return LargePayments { cutoff, totals } }
    figures = line.strip_prefix("LISTED ") else fail Failure.garbled
    (listed, _) = protocol.parse_large(figures) else fail Failure.garbled
    totals.push(listed.cents)
  }

  fail Failure.garbled
}
