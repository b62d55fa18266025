// Handles one connection: it signs the caller in, and then answers each line.
import error
import json
import tasks
import server/listener
import server/slots
import ./closing { hang_up, refuse }
import ./feed { Feed }
import ./protocol {
  Greeting, line_of, max_greeting_size, max_line_size, problem, Reply, Request, Welcome,
}
import ./rejection { Rejection }
import ./requests { Building }
import ./roster { Caller, Roster }
import ./sessions { Session }
import ./state { database }

pub const options: listener.Options = listener.Options {
  idle_timeout: 5m,
  request_read_timeout: 30s,
  shutdown_timeout: 4s,
  files_per_connection: 0,
  memory_per_connection: 2 * max_line_size,
  limits: tasks.Limits { cpu: :per_slice(10s), memory: 64 << 20 },
}

pub fn handle_connection(edit connection: listener.Connection, building: Building) {
  caller = sign_in(edit connection, building.roster) else return
  session = Session(caller)
  connection.send(line_of(:welcome(Welcome { name: caller.name, role: caller.role })))
  connection.flush()

  // A second task hangs up, since this one may be waiting for its client or for the disk.
  socket = connection.socket
  tasks.cancel_when(
    () => answer_requests(edit connection, building, session) catch reason {
      if not session.is_replaced() { fail reason }
      _ = tasks.sleep(forever)  // Returning now would cancel `hang_up`.
    },
    () => if session.wait_until_replaced() {
      hang_up(socket, session)

      // A change that was canceled could still be saved, after its caller's next read.
      _ = session.wait_for_end_of(:carrying_out)
    },
  )
}

fn answer_requests(edit connection: listener.Connection, building: Building, session: Session) {
  var feed: Feed? = none
  loop {
    connection.mark_idle()  // A shutdown doesn't wait for a connection that is between requests.
    line = if edit feed is some(active) {
      push_until_request(edit connection, session, edit active)
    } else {
      connection.read_line(max_line_size)
    }

    reply = in_turn(session, () => reply_to(building, session.caller, edit feed, line))
    send(edit connection, session, line_of(reply))
  }
}

fn send(edit connection: listener.Connection, session: Session, line: Str) {
  _busy = session.begin(:sending)
  connection.send(line)

  // Otherwise the next read would write what's held back, and `hang_up` wouldn't wait for that.
  if not connection.buffered().first_items(max_line_size).has('\n') { connection.flush() }
}

// Sends events as they come, and returns the client's next line.
fn push_until_request(
  edit connection: listener.Connection,
  session: Session,
  edit feed: Feed,
) -> List<u8> {
  connection.idle_timeout = forever  // A tablet may wait for weeks. TCP keepalive drops a dead one.
  loop {
    while feed.next_event(database.state()) is some(event) {
      send(edit connection, session, "{json.encode(event)}\n")
      connection.mark_idle()
    }

    news = database.watch(state => feed.is_behind(state)) catch failure {
      Log.line("can't watch for events: {failure}")
      fail listener.EndReason.aborted
    }

    return connection.read_line_or(max_line_size, news.key, () => news.is_due()) else continue
  }
}

// Reads the first line. If this returns none it has closed the connection, since the client may be
// guessing tokens or speaking another protocol.
fn sign_in(edit connection: listener.Connection, roster: Roster) -> Caller? {
  connection.mark_idle()
  line = connection.read_line(max_greeting_size)
  :sign_in(credentials) = json.decode_strict<Greeting>(line) catch _ {
    refuse(connection.socket, problem("not_signed_in", "the first request must be sign_in"))
    return none
  }

  refusal = match roster.sign_in(connection.socket, credentials.token) {
    :valid(caller) => return caller
    :invalid => problem("not_signed_in", "that token isn't known")
    :try_later => problem("try_later", "too many wrong tokens have come from this address")
  }

  refuse(connection.socket, refusal)
  none
}

// A caller's requests are carried out one at a time, however many connections it has. So a read
// comes after any change whose connection was lost, and nobody can crowd the store's queue.
fn in_turn(session: Session, make_reply: fn() -> Reply) -> Reply {
  slots.run_when_free(session.caller.slot_key(), () => 1, forever, () => {
    _busy = session.begin(:carrying_out)
    make_reply()
  }) else problem("try_later", "nothing was done")
}

fn reply_to(building: Building, caller: Caller, edit feed: Feed?, line: [u8]) -> Reply {
  request = json.decode_strict<Request>(line) catch e {
    return problem("bad_request", protocol.explain(e, line))
  }

  requests.respond(building, caller, edit feed, request) catch e {
    match e {
      Rejection(reason) => problem(reason.code, reason.message)
      error.Error(failure) => {
        Log.line("can't save a change: {failure}")
        if failure.had_no_effect() {
          problem("try_later", "nothing was saved")
        } else {
          problem("unsure", "it may or may not have been saved")
        }
      }
    }
  }
}
