// kairanban --listen HOST:PORT [--first-guess 8h] [--shortest-turn 12h]
//
// Passes notices from household to household. README.md describes the settings and the protocol.
import cli
import net
import system
import tasks
import server/jobs
import server/listener
import server/rules
import server/saved_state
import ./closing
import ./pace { Delay, Timing }
import ./privacy
import ./requests { Building }
import ./roster
import ./sessions { Register, Sessions }
import ./state { check_author, database, State }
import ./talk
import ./values { NoticeId }

data Options is cli.Cli {
  listen: net.Address,         // where tablets and organizers connect
  first_guess: Delay = 8h,     // how long a new household is expected to take to read a notice
  shortest_turn: Delay = 12h,  // how long a silent household keeps a notice, at the least
}

// Every use of the store. Only the first three can change the data, and they all call
// `check_author`.
claim never uses saved_state.Store except [
  requests.save,
  review_rounds,
  recover_when_needed,
  saved_state.Database.attend,  // the store's own upkeep
  saved_state.Database.state,
  saved_state.Database.watch,
]

// Moves each round on when its time comes, whether or not anyone is connected.
fn review_rounds() {
  jobs.when_due(
    database,
    state => state.review_times(),
    (state, tx, id) => review_round(edit state, id, edit tx),
  )
}

fn review_round(edit state: State, id: NoticeId, edit tx: saved_state.Tx) {
  claim check_author called

  before = copy state
  state.review(id, tx.now)
  check_author(before, state, none, edit tx)
}

// Recovers the rounds after a fast clock has been put right. No timer falls due for that, and it
// may have happened while the server was stopped, so this goes by what's saved.
fn recover_when_needed() {
  while tasks.sleep(2s) is :woke {
    if database.state().needing_recovery(Clock.now()).is_empty() { continue }
    database.change(rules.no_caller(), (state, tx) => recover_rounds(edit state, edit tx)) catch e {
      Log.line("can't recover from a wrong clock yet: {e}")
    }
  }
}

fn recover_rounds(edit state: State, edit tx: saved_state.Tx) {
  claim if succeeds { check_author called }

  before = copy state
  state.recover(tx.now)
  check_author(before, state, none, edit tx)
}

fn serve(address: net.Address, building: Building) {
  has_listened = listener.serve(
    address.host,
    address.port,
    talk.options,
    port => Console.line("listening on {address.line_with_port(port)}"),
    connection => talk.handle_connection(edit connection, building),
    closing.send_goodbye,
    background: () => { _ = tasks.all(review_rounds, recover_when_needed) },
  )
  if not has_listened { tasks.quit(1) }
}

// The exit code is 2 for a bad setting, 3 if the data is in use, 4 if it's damaged, and 1 for any
// other failure.
fn main() {
  system.private_file_modes()  // so that this machine's other users can't read what it saves
  options = cli.read<Options>("kairanban")
  timing = Timing { first_guess: options.first_guess, shortest_turn: options.shortest_turn }
  building = Building { roster: roster.from_env(), timing }
  with saved_state.Store = database.open(), Sessions = Register() {
    database.upkeep().run(() => serve(options.listen, building))
  }
}
