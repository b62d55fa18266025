// Handles one connection: it signs the caller in, and then answers each line.
import error
import json
import net
import tasks
import server/listener
import server/slots
import ./feed { Feed }
import ./protocol { Greeting, problem, Reply, Request, Welcome }
import ./rejection { Rejection }
import ./requests { Building }
import ./roster { Caller, Roster }
import ./state { database }

// The largest notice fits, even if every character of its text is written as an escape.
const max_line_size = 128 << 10
const max_greeting_size = 1_024

pub const options: listener.Options = listener.Options {
  idle_timeout: 5m,
  request_read_timeout: 30s,
  shutdown_timeout: 4s,
  files_per_connection: 0,
  memory_per_connection: 2 * max_line_size,
  limits: tasks.Limits { cpu: :per_slice(10s), memory: 64 << 20 },
}

pub fn handle_connection(edit connection: listener.Connection, building: Building) {
  caller = sign_in(edit connection, building.roster) else return
  var feed: Feed? = none
  loop {
    connection.mark_idle()  // A shutdown doesn't wait for a connection that is between requests.
    line = if edit feed is some(active) {
      push_until_request(edit connection, edit active)
    } else {
      connection.read_line(max_line_size)
    }

    reply = in_turn(caller, () => reply_to(building, caller, edit feed, line))
    connection.send(line_of(reply))
  }
}

// Sends events as they come, and returns the client's next line.
fn push_until_request(edit connection: listener.Connection, edit feed: Feed) -> List<u8> {
  connection.idle_timeout = forever  // A tablet may wait for weeks. TCP keepalive drops a dead one.
  loop {
    while feed.next_event(database.state()) is some(event) {
      connection.send("{json.encode(event)}\n")
      connection.mark_idle()
    }

    news = database.watch(state => feed.is_behind(state)) catch failure {
      Log.line("can't watch for events: {failure}")
      fail listener.EndReason.aborted
    }

    return connection.read_line_or(max_line_size, news.key, () => news.is_due()) else continue
  }
}

// Reads and answers the first line. If this returns none, the connection has to end, since the
// client may be guessing tokens or speaking another protocol.
fn sign_in(edit connection: listener.Connection, roster: Roster) -> Caller? {
  connection.mark_idle()
  line = connection.read_line(max_greeting_size)
  :sign_in(credentials) = json.decode_strict<Greeting>(line) catch _ {
    connection.send(line_of(problem("not_signed_in", "the first request must be sign_in")))
    return none
  }

  refusal = match roster.sign_in(connection.socket, credentials.token) {
    :valid(caller) => {
      connection.send(line_of(:welcome(Welcome { name: caller.name, role: caller.role })))
      return caller
    }
    :invalid => problem("not_signed_in", "that token isn't known")
    :try_later => problem("try_later", "too many wrong tokens have come from this address")
  }

  connection.send(line_of(refusal))
  none
}

// A caller's requests are carried out one at a time, however many connections it has. So a read
// comes after any change whose connection was lost, and nobody can crowd the store's queue.
fn in_turn(caller: Caller, make_reply: fn() -> Reply) -> Reply {
  slots.run_when_free("{caller.role} {caller.name}", () => 1, forever, make_reply)
    else problem("try_later", "nothing was done")
}

fn reply_to(building: Building, caller: Caller, edit feed: Feed?, line: [u8]) -> Reply {
  request = json.decode_strict<Request>(line) catch e { return problem("bad_request", "{e}") }
  requests.respond(building, caller, edit feed, request) catch e {
    match e {
      Rejection(reason) => problem(reason.name, reason.message)
      error.Error(failure) => {
        Log.line("can't save a change: {failure}")
        if failure.had_no_effect() {
          problem("try_later", "nothing was saved")
        } else {
          problem("unsure", "it may or may not have been saved")
        }
      }
    }
  }
}

fn line_of(reply: Reply) -> Text { "{json.encode(reply)}\n" }

// The listener calls this whenever a connection ends, unless handle_connection returned normally.
pub fn send_goodbye(socket: net.Conn, reason: listener.EndReason) {
  reply = match reason {
    :full => problem("try_later", "the server is full")
    :too_long => problem("too_long", "the line is too long")
    :draining | :idle | :stopped(_) | :closed | :aborted => return
  }

  _ = Net.write(socket, line_of(reply))
}
