// Handles one connection. A write gets its reply only once it's safely on disk.
import error
import io
import net
import tasks
import server/auth_throttle
import server/config
import server/listener { Connection }
import server/saved_state
import ./block_files { BlockFiles }
import ./delivery
import ./listing { Listing }
import ./memory
import ./protocol { ListingStart, max_line_size, Request, Target, UploadName }
import ./refusal { Refusal }
import ./state { database, State }
import ./uploading
import ./watching

const signed_in_idle_timeout = 10m

pub const options: listener.Options = listener.Options {
  idle_timeout: 10s,
  request_read_timeout: 1h,
  read_timeout: 1m,
  shutdown_timeout: 4s,
  memory_per_connection: 4 << 20,  // For a usual block. Larger reads wait until there's room.
  limits: tasks.Limits { cpu: :per_slice(10s), memory: 256 << 20 },
}

// Any error closes the connection, since what follows it may be a body and not a request.
pub fn handle_connection(edit connection: Connection, tokens: config.Tokens, files: BlockFiles) {
  serve_requests(edit connection, tokens, files) catch e {
    match e {
      listener.EndReason(reason) => fail reason
      Refusal(refusal) => connection.send(refusal.reply())
      error.Error(_) | io.Error(_) => {
        Log.line("can't use the disk: {e}")
        connection.send(Refusal.down.reply())
      }
    }
  }
}

fn serve_requests(edit connection: Connection, tokens: config.Tokens, files: BlockFiles) {
  claim before respond(_, _, name, _) {
    any sign_in returned signed_in { name == signed_in }
  }

  // An upload is listed, added to or dropped only under the name that signed in.
  claim before State.begin(_, sender, _, _, _, _, _) { sign_in returned sender }
  claim before State.receive(_, sender, _, _, _) { sign_in returned sender }
  claim before State.remove(_, sender, _) { sign_in returned sender }

  // No other request changes the store or removes files. One that's added has to be listed here,
  // and needs a claim like those above.
  claim never uses saved_state.Database.change except [
    uploading.begin,
    uploading.put,
    uploading.drop,
  ]
  claim never uses BlockFiles.discard except [uploading.begin, uploading.drop]

  user = sign_in(edit connection, tokens)
  loop {
    connection.mark_idle()  // A shutdown doesn't wait for a connection that is between requests.
    request = protocol.parse_request(connection.read_line(max_line_size))
    respond(edit connection, files, user, request)
  }
}

// Returns the name that goes with the client's token.
fn sign_in(edit connection: Connection, tokens: config.Tokens) -> Text {
  connection.mark_idle()
  line = connection.read_line(max_line_size)
  user = match auth_throttle.verify_token_text(
    connection.socket,
    protocol.parse_sign_in(line),
    tokens,
  ) {
    :valid(name) => name
    :invalid => fail Refusal.token
    :try_later => fail Refusal.down
  }

  connection.idle_timeout = signed_in_idle_timeout
  connection.send("OK\n")
  user
}

fn respond(edit connection: Connection, files: BlockFiles, user: Str, request: Request) {
  match request {
    :upload(name, start) => {
      _room = memory.reserve_for(start)
      uploading.begin(files, user, name, read_listing(edit connection, start))
      send_wanted(edit connection, user, name)
    }
    :id(name) => connection.send("ID {Text(database.state().upload_id(name))}\n")
    :next(target) => send_wanted(edit connection, user, resolve(target))
    :put(target, block, size) => {
      bytes = connection.read_exact(size)
      uploading.put(files, user, resolve(target), block, bytes)
      send_wanted(edit connection, user, resolve(target))
    }
    :estimate(target) => send_report(edit connection, resolve(target))
    :large(target) => send_large(edit connection, resolve(target))
    :watch(target) => watching.watch(edit connection, resolve(target))
    :fetch(target, skip) => delivery.deliver(edit connection, files, resolve(target), skip)
    :drop(target) => {
      uploading.drop(files, user, target)
      connection.send("OK\n")
    }
  }
}

fn resolve(target: Target) -> UploadName { database.state().resolve(target) }

fn send_report(edit connection: Connection, name: UploadName) {
  claim before Connection.send(_, bytes) {
    last State.status(_, asked) returned latest and asked == name and bytes == latest.report
  }

  connection.send(database.state().status(name).report)
}

fn send_large(edit connection: Connection, name: UploadName) {
  claim before Connection.send(_, bytes) {
    last State.large_report(_, asked) returned reply and asked == name and bytes == reply
  }

  connection.send(database.state().large_report(name))
}

fn send_wanted(edit connection: Connection, user: Str, name: UploadName) {
  claim before Connection.send(_, bytes) {
    last State.wanted(_, _, asked) returned blocks
      and asked == name
      and (bytes == "DONE\n") == blocks.is_empty()
  }

  connection.send(protocol.want_reply(database.state().wanted(user, name)))
  connection.flush()  // The sender may be waiting for this, even if more of its blocks are here.
}

fn read_listing(edit connection: Connection, start: ListingStart) -> Listing {
  header = connection.read_exact(start.header_size).into_text() else fail Refusal.header
  var listed = Listing(header, start.region_column, start.amount_column, start.cutoff)
  for _ in 0..start.blocks {
    protocol.add_block_line(edit listed, connection.read_line(max_line_size))
  }

  listed
}

pub fn send_goodbye(socket: net.Conn, reason: listener.EndReason) {
  match reason {
    :full => _ = Net.write(socket, Refusal.down.reply())
    :too_long => _ = Net.write(socket, Refusal.syntax.reply())
    :draining | :idle | :stopped(_) | :closed | :aborted => {}
  }
}
