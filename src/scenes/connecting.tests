// What `send`, `watch` and `drop` all do when they can't sign in.
import server/scenarios
import ./helpers/commands { laptop }
import ./helpers/requests { token_of, with_server }
import ./helpers/samples { tiny_file }

with scenarios

const command_lines: List<Text> = ["send f --file in.csv", "watch f", "drop f"]

test "each command needs a token" {
  with_server(() => {
    running = laptop().start_command("{each(command_lines)} --server 127.0.0.1:9000")
    expect running.wait_for_exit(1s) == 1
    expect running.stderr().contains("set TOKEN to your token for the server")
  })
}

test "each command stops at once if nothing is listening" {
  with_server(() => {
    laptop().write_file("in.csv", tiny_file)
    running = laptop()
      .start_command("TOKEN={token_of("ann")} {each(command_lines)} --server 127.0.0.1:9000")
    expect running.wait_for_exit(100ms) == 1 and not running.stderr().contains("try again")
  })
}
