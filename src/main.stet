import cli
import io
import net
import settings
import system
import tasks
import server/config
import server/listener
import server/saved_state
import ./block_files { BlockFiles }
import ./client { Server }
import ./cutoff_choice { CutoffChoice }
import ./cutting { ColumnNames }
import ./dropper
import ./listing { BlockSize }
import ./protocol { UploadName }
import ./reporter
import ./sender
import ./state { database }
import ./talk
import ./uploading

// Uploads a spending file as a growing random sample, with estimates along the way.
type Command =
  | serve(Serve)                    // run the server, for the NAME:TOKEN pairs in TOKENS
  | send(name: UploadName, Send)    // upload a CSV file or resume it, signing in with TOKEN
  | watch(name: UploadName, Watch)  // show an upload's estimates until they're exact
  | drop(name: UploadName, Drop)    // remove an upload of yours from the server

Command is cli.Cli

data Serve {
  listen: net.Address,  // where clients connect
  data: cli.File?,      // the folder that holds the uploads (data by default)
}

data Send {
  server: settings.Peer,           // the server's HOST:PORT
  file: cli.File,                  // a CSV file with a header, grouped by region
  region_column: Text = "region",  // the name of the column of regions
  amount_column: Text = "amount",  // the name of the column of amounts
  block_bytes: BlockSize?,         // how large to make the blocks (by default, to suit the file)
  large: CutoffChoice?,            // count payments of this amount or more in full, or "none"
}

Send is cli.Cli { large as "--large AMOUNT" }

data Watch {
  server: settings.Peer,  // the server's HOST:PORT
  out: cli.File?,         // where to save the file once it's complete
}

data Drop {
  server: settings.Peer,  // the server's HOST:PORT
}

fn serve(address: net.Address, data: Path) {
  // The claims on when `discard` is called would mean little if there were another way.
  claim never uses io.remove_tree except [BlockFiles.discard]

  system.private_file_modes()  // so that this machine's other users can't read what it saves
  tokens = config.tokens_from_env("TOKENS")
  files = BlockFiles.inside(data)
  with saved_state.Store = database.open_in(data, saved_state.Options {}) {
    uploading.tidy(files)
    database.upkeep().run(() => {
      has_listened = listener.serve(
        address.host,
        address.port,
        talk.options,
        port => Console.line("listening on {address.line_with_port(port)}"),
        connection => talk.handle_connection(edit connection, tokens, files),
        talk.send_goodbye,
      )
      if not has_listened { tasks.quit(1) }
    })
  }
}

pub fn main() {
  match cli.read<Command>("fairsample") {
    :serve(options) => serve(options.listen, options.data?.path() else "data")
    :send(name, options) => {
      columns = ColumnNames { region: options.region_column, amount: options.amount_column }
      sender.send(
        Server(options.server),
        name,
        options.file.path(),
        columns,
        options.block_bytes,
        options.large,
      )
    }
    :watch(name, options) => reporter.watch(Server(options.server), name, options.out?.path())
    :drop(name, options) => dropper.drop(Server(options.server), name)
  }
}
