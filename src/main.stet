// TOKENS=name:token,… NEGOTIATORS=name,… broker --listen HOST:PORT [--data DIR]
//
// A contract broker that tells each lawyer when an edit affects their clauses. README.md describes
// the protocol.
import cli
import net
import system
import tasks
import server/listener
import server/saved_state
import server/saved_state_disk
import ./access { People }
import ./state { database }
import ./talk
import ./commands
import ./inboxes

// Whatever command is added, only these may call the methods that save an edit and forget a notice.
claim never uses state.State.save_contract except [commands.save_edit]
claim never uses commands.save_edit except [commands.publish]
claim never uses inboxes.Inboxes.acknowledge except [commands.acknowledge]

data Options is cli.Cli {
  listen: net.Address,  // where clients connect
  data: cli.File?,      // the folder that holds the contracts (data by default)
}

fn run_listener(address: net.Address, people: People) {
  has_listened = listener.serve(
    address.host,
    address.port,
    talk.options,
    port => Console.line("listening on {address.line_with_port(port)}"),
    connection => talk.handle_connection(edit connection, people),
    talk.send_goodbye,
  )
  if not has_listened { tasks.quit(1) }
}

// The exit code is 2 for a bad setting, 3 if the data is in use, 4 if it's damaged, and 1 for any
// other failure.
fn main() {
  system.private_file_modes()  // so that this machine's other users can't read the contracts
  options = cli.read<Options>("broker")
  people = access.people_from_env()
  data: Path = options.data?.path() else "data"
  with saved_state.Store = saved_state_disk.open_in(database, data, saved_state.Options {}) {
    database.upkeep().run(() => run_listener(options.listen, people))
  }
}
