// The client's end of a connection, which is made again if it's lost.
import backoff
import error
import net
import settings
import server/listener { Connection, EndReason }
import ./protocol
import ./refusal { Refusal }

const patience = 5m
const max_attempts = 20

// A connection that lasted this long shows that the server is working, so the count starts again.
const steady_time = 1m

pub type Failure =
  | no_token
  | refused(reason: Text)
  | unreachable
  | garbled  // The server's reply doesn't follow the protocol.

pub Failure is Shown {
  fn text(self) -> LogLine {
    match self {
      :no_token => "set TOKEN to your token for the server"
      :refused(reason) => "the server refused: {reason}"
      :unreachable => "gave up on the server, so run this again to resume"
      :garbled => "what came from the server is garbled"
    }
  }
}

pub type Server { peer: settings.Peer, token: settings.Secret }

pub fn Server.new(peer: settings.Peer) -> Server {
  Server { peer, token: settings.secret("TOKEN") else fail Failure.no_token }
}

// Runs `work` on a connection that has signed in, and again on a new one each time that's lost. If
// the first connection can't be made, the address is probably wrong, so that isn't tried again.
pub fn Server.call<E>(self, work: fn(edit Connection) fails E | EndReason | Failure) {
  var retries = backoff.Backoff.new(max_attempts, first_delay: 1s, max_delay: 30s)
  var socket = net.connect(@peer.host, @peer.port)
  loop {
    began = Clock.monotonic()
    var connection = listener.wrap_outgoing(socket.id(), patience)
    {
      connection.send("SIGNIN {@token.expose()}\n")
      expect_reply(edit connection, "OK")
      work(edit connection)
      return
    } catch EndReason(_) {
      Log.line("lost the connection, and will try again")
    }

    if Clock.monotonic() - began >= steady_time { retries.reset() }
    socket = @reconnect(edit retries)
  }
}

fn Server.reconnect(self, edit retries: backoff.Backoff) -> net.Conn {
  while retries.wait() {
    return net.connect(@peer.host, @peer.port) catch error.Error(_) { continue }
  }

  fail Failure.unreachable
}

// Reads a line that isn't an error. A server that's down counts as a lost connection.
pub fn read_reply(edit connection: Connection) -> Text {
  line = connection.read_line(protocol.max_line_size).into_text() else fail Failure.garbled
  (code, message) = (line.strip_prefix("ERR ") else return line).cut(' ')
  reason = message else code
  if code == Refusal.down.name {
    Log.line("the server says: {reason}")
    fail EndReason.closed
  }

  fail Failure.refused(reason)
}

pub fn expect_reply(edit connection: Connection, expected: Str) {
  if read_reply(edit connection) != expected { fail Failure.garbled }
}
