// reclaim --listen HOST:PORT [--data DIR]
//
// A server for trying digging sequences on ore stockpiles. README.md describes its protocol.
// The variable CONTROLLERS lists who may sign in, as in "ann:TOKEN,bo:TOKEN".
import cli
import net
import system
import tasks
import server/config
import server/listener
import server/saved_state
import ./state { database }
import ./talk

// The claims in talk.stet cover every write.
claim never uses saved_state.Database.change except [talk.respond]

data Options is cli.Cli {
  listen: net.Address,  // where controllers connect
  data: cli.File?,      // the folder that holds the records (data by default)
}

fn listen(address: net.Address, controllers: config.Tokens) {
  has_listened = listener.serve(
    address.host,
    address.port,
    talk.options,
    port => Console.line("listening on {address.line_with_port(port)}"),
    connection => talk.handle_connection(edit connection, controllers),
    talk.send_goodbye,
  )
  if not has_listened { tasks.quit(1) }
}

// The exit code is 2 for a bad setting, 3 if the data is in use, 4 if it's damaged, and 1 for any
// other failure.
fn main() {
  system.private_file_modes()
  options = cli.read<Options>("reclaim")
  controllers = config.tokens_from_env("CONTROLLERS")
  folder: Path = options.data?.path() else "data"
  with saved_state.Store = database.open_in(folder, saved_state.Options {}) {
    database.upkeep().run(() => listen(options.listen, controllers))
  }
}
