// kairanban --listen HOST:PORT
//
// Passes notices from household to household. README.md describes the settings and the protocol.
import cli
import net
import system
import tasks
import server/listener
import server/saved_state
import ./roster { Roster }
import ./state { database }
import ./talk

data Options is cli.Cli {
  listen: net.Address,  // where tablets and organizers connect
}

fn serve(address: net.Address, residents: Roster) {
  has_listened = listener.serve(
    address.host,
    address.port,
    talk.options,
    port => Console.line("listening on {address.line_with_port(port)}"),
    connection => talk.handle_connection(edit connection, residents),
    talk.send_goodbye,
  )
  if not has_listened { tasks.quit(1) }
}

// The exit code is 2 for a bad setting, 3 if the data is in use, 4 if it's damaged, and 1 for any
// other failure.
fn main() {
  system.private_file_modes()  // so that this machine's other users can't read what it saves
  options = cli.read<Options>("kairanban")
  residents = roster.from_env()
  with saved_state.Store = database.open() {
    database.upkeep().run(() => serve(options.listen, residents))
  }
}
