import cli
import net
import system
import tasks
import server/config
import server/listener
import server/saved_state
import ./block_files { BlockFiles }
import ./state { database }
import ./talk

// Uploads a spending file as a growing random sample, with estimates along the way.
type Command = serve(Serve)  // run the server, for the NAME:TOKEN pairs in TOKENS

Command is cli.Cli

data Serve {
  listen: net.Address,  // where clients connect
  data: cli.File?,      // the folder that holds the uploads (data by default)
}

fn serve(address: net.Address, data: Path) {
  system.private_file_modes()  // so that this machine's other users can't read what it saves
  tokens = config.tokens_from_env("TOKENS")
  files = BlockFiles.inside(data)
  with saved_state.Store = database.open_in(data, saved_state.Options {}) {
    files.keep_only(database.state().upload_ids())
    database.upkeep().run(() => {
      has_listened = listener.serve(
        address.host,
        address.port,
        talk.options,
        port => Console.line("listening on {address.line_with_port(port)}"),
        connection => talk.handle_connection(edit connection, tokens, files),
        talk.send_goodbye,
      )
      if not has_listened { tasks.quit(1) }
    })
  }
}

fn main() {
  match cli.read<Command>("fairsample") {
    :serve(options) => serve(options.listen, options.data?.path() else "data")
  }
}
