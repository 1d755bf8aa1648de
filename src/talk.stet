// Handles one connection. A write gets its reply only once it's safely on disk.
import error
import net
import tasks
import server/listener { Connection }
import server/rules
import ./listing { Listing }
import ./protocol { ListingStart, max_line_size, Request }
import ./refusal { Refusal }
import ./state { database }

pub const options: listener.Options = listener.Options {
  idle_timeout: 10m,
  read_timeout: 1m,
  shutdown_timeout: 4s,
  limits: tasks.Limits { cpu: :per_slice(10s), memory: 256 << 20 },
}

// Any error closes the connection, since what follows it may be a body and not a request.
pub fn handle_connection(edit connection: Connection) {
  serve_requests(edit connection) catch e {
    match e {
      listener.EndReason(reason) => fail reason
      Refusal(refusal) => connection.send("ERR {refusal.name} {refusal.message}\n")
      error.Error(failure) => {
        Log.line("can't save a change: {failure}")
        connection.send("ERR down the server can't use its disk, so try again later\n")
      }
    }
  }
}

fn serve_requests(edit connection: Connection) {
  loop {
    connection.mark_idle()  // A shutdown doesn't wait for a connection that is between requests.
    request = protocol.parse_request(connection.read_line(max_line_size))
    respond(edit connection, request)
  }
}

fn respond(edit connection: Connection, request: Request) {
  match request {
    :upload(name, start) => {
      listed = read_listing(edit connection, start)
      database.change(rules.no_caller(), (state, _) => state.begin(name, listed))
      connection.send("OK\n")
    }
  }
}

fn read_listing(edit connection: Connection, start: ListingStart) -> Listing {
  header = connection.read_exact(start.header_size).into_text() else fail Refusal.header
  var listed = Listing(header, start.region_column, start.amount_column)
  for _ in 0..start.blocks {
    protocol.add_block_line(edit listed, connection.read_line(max_line_size))
  }

  listed
}

pub fn send_goodbye(socket: net.Conn, reason: listener.EndReason) {
  match reason {
    :full => _ = Net.write(socket, "ERR down the server is busy, so try again later\n")
    :too_long => _ = Net.write(socket, "ERR syntax that line is too long\n")
    :draining | :idle | :stopped(_) | :closed | :aborted => {}
  }
}
