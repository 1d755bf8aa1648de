// Runs `send`, `watch` and `drop`, against the real server or one that a test plays.
import io
import server/scenarios {
  close, CommandResult, host, listen_at, main_host, start_command, wait, write_bytes,
}
import ./requests { ask, delivery_of, error_code, token_of, upload }

pub const at_server = "--server 127.0.0.1:8090"

// Another machine, which carries on when the server's is killed or its disk fails.
pub fn laptop() -> scenarios.TestHost { host("laptop") }

pub fn start_on_laptop(arguments: Str, user: Str = "ann") -> scenarios.HostProcess {
  laptop().start_command("TOKEN={token_of(user)} {arguments} --server {main_host().address()}:8090")
}

// Writes as another program would, to the same file and not to a new one of that name.
pub fn write_in_place(on: scenarios.TestHost, path: Path, at: Int, text: Str) {
  on.run_function(() => io.open_to_write(path).write_at(at, text) catch e { panic("{e}") })
}

// ## A fake server

// The id that a fake server gives its upload.
pub const fake_id = "0f".repeat(16)

// Starts a command whose server the test plays, on the connection "server".
pub fn start_against_fake(arguments: Str) -> scenarios.HostProcess {
  listen_at("server", 9000)
  start_command("{arguments} --server 127.0.0.1:9000")
}

// ## A connection that is cut

// Passes a command's requests from port 9000 to the server, and the replies back. Returns true once
// `turns` requests and replies have been passed, and false if the command ends first.
fn relay(command: scenarios.HostProcess, turns: Int) -> Bool {
  var reply = ""
  for turn in 0..turns by 2 {
    request = write_bytes("command", reply, 5s)
    if command.exit_code() is not none { return false }
    if turn + 1 == turns { break }
    if request.is_closed() {
      close("server")
      reply = ""
    } else {
      reply = write_bytes("server", request.bytes(), 5s).bytes().utf8_lossy()
    }
  }

  true
}

// Runs a command whose connection is cut after any one of its requests or replies, and calls
// `meanwhile` before it can connect again.
pub fn run_with_a_cut(arguments: Str, meanwhile: fn()) -> CommandResult {
  listen_at("command", 9000)
  command = start_command("{arguments} --server 127.0.0.1:9000")
  if relay(command, each(2..18)) {
    close("command")
    _ = write_bytes("server", "", 1ms)  // It isn't open if the command is between connections.
    close("server")
    meanwhile()
    wait(1s)
    _ = relay(command, 100)
  }

  exit_code = command.wait_for_exit(1s) else panic("the command hasn't ended")
  CommandResult { exit_code, stdout: command.stdout(), stderr: command.stderr() }
}

// What happens to the upload "f" while a command is away.
pub type Fate = kept | dropped | replaced

pub const replacement: List<Text> = ["East,999\n"]

pub fn list_replacement() { upload("f", replacement) }

pub fn bring_about(fate: Fate) {
  if fate is not :kept { expect ask("DROP f\n") == "OK\n" }
  if fate is :replaced { list_replacement() }
}

// Whether the name "f" has this file, or else what its fate left there.
pub fn has_met(fate: Fate, blocks: [Text]) -> Bool {
  fetched = ask("FETCH f\n")
  match fate {
    :kept => fetched == delivery_of(blocks)
    :dropped => error_code(fetched) == "missing"
    :replaced => fetched == delivery_of(replacement)
  }
}
