// Handles one connection: it signs the caller in, and then answers each line.
import error
import json
import net
import tasks
import server/listener
import server/slots
import ./feed { Feed }
import ./protocol { Greeting, problem, Reply, Request, Welcome }
import ./rejection { Rejection }
import ./requests { Building }
import ./roster { Caller, Roster }
import ./sessions { Session }
import ./state { database }

// The largest notice fits, even if every character of its text is written as an escape.
const max_line_size = 128 << 10
const max_greeting_size = 1_024

// A replaced connection that's behind gets time to read its last lines. Only a few of a caller's do
// at once, or one that signed in fast enough could fill the server with those.
const time_to_linger = 2s
const lingering = slots.Limit { name: "lingering", max_per_key: sessions.max_per_caller }

// Refused connections get that time too. They may have no caller, so they share one limit.
const refusing = slots.Limit { name: "refusing", max_per_key: 32 }

// After a plain close the system holds unsent bytes for minutes, so any more are discarded.
const max_left_unsent = 1_024

pub const options: listener.Options = listener.Options {
  idle_timeout: 5m,
  request_read_timeout: 30s,
  shutdown_timeout: 4s,
  files_per_connection: 0,
  memory_per_connection: 2 * max_line_size,
  limits: tasks.Limits { cpu: :per_slice(10s), memory: 64 << 20 },
}

pub fn handle_connection(edit connection: listener.Connection, building: Building) {
  caller = sign_in(edit connection, building.roster) else return
  session = Session(caller)
  connection.send(line_of(:welcome(Welcome { name: caller.name, role: caller.role })))
  connection.flush()

  // A second task hangs up, since this one may be waiting for its client or for the disk.
  socket = connection.socket
  tasks.cancel_when(
    () => answer_requests(edit connection, building, session) catch reason {
      if not session.is_replaced() { fail reason }
      _ = tasks.sleep(forever)  // Returning now would cancel `hang_up`.
    },
    () => if session.wait_until_replaced() {
      hang_up(socket, session)

      // A change that was canceled could still be saved, after its caller's next read.
      _ = session.wait_for_end_of(:carrying_out)
    },
  )
}

fn answer_requests(edit connection: listener.Connection, building: Building, session: Session) {
  var feed: Feed? = none
  loop {
    connection.mark_idle()  // A shutdown doesn't wait for a connection that is between requests.
    line = if edit feed is some(active) {
      push_until_request(edit connection, session, edit active)
    } else {
      connection.read_line(max_line_size)
    }

    reply = in_turn(session, () => reply_to(building, session.caller, edit feed, line))
    send(edit connection, session, line_of(reply))
  }
}

fn send(edit connection: listener.Connection, session: Session, line: Str) {
  _busy = session.begin(:sending)
  connection.send(line)

  // Otherwise the next read would write what's held back, and `hang_up` wouldn't wait for that.
  if not connection.buffered().first_items(max_line_size).has('\n') { connection.flush() }
}

// Sends events as they come, and returns the client's next line.
fn push_until_request(
  edit connection: listener.Connection,
  session: Session,
  edit feed: Feed,
) -> List<u8> {
  connection.idle_timeout = forever  // A tablet may wait for weeks. TCP keepalive drops a dead one.
  loop {
    while feed.next_event(database.state()) is some(event) {
      send(edit connection, session, "{json.encode(event)}\n")
      connection.mark_idle()
    }

    news = database.watch(state => feed.is_behind(state)) catch failure {
      Log.line("can't watch for events: {failure}")
      fail listener.EndReason.aborted
    }

    return connection.read_line_or(max_line_size, news.key, () => news.is_due()) else continue
  }
}

// Reads the first line. If this returns none it has closed the connection, since the client may be
// guessing tokens or speaking another protocol.
fn sign_in(edit connection: listener.Connection, roster: Roster) -> Caller? {
  connection.mark_idle()
  line = connection.read_line(max_greeting_size)
  :sign_in(credentials) = json.decode_strict<Greeting>(line) catch _ {
    refuse(connection.socket, problem("not_signed_in", "the first request must be sign_in"))
    return none
  }

  refusal = match roster.sign_in(connection.socket, credentials.token) {
    :valid(caller) => return caller
    :invalid => problem("not_signed_in", "that token isn't known")
    :try_later => problem("try_later", "too many wrong tokens have come from this address")
  }

  refuse(connection.socket, refusal)
  none
}

// A caller's requests are carried out one at a time, however many connections it has. So a read
// comes after any change whose connection was lost, and nobody can crowd the store's queue.
fn in_turn(session: Session, make_reply: fn() -> Reply) -> Reply {
  slots.run_when_free(slot_key(session.caller), () => 1, forever, () => {
    _busy = session.begin(:carrying_out)
    make_reply()
  }) else problem("try_later", "nothing was done")
}

fn slot_key(caller: Caller) -> Text { "{caller.role} {caller.name}" }

fn reply_to(building: Building, caller: Caller, edit feed: Feed?, line: [u8]) -> Reply {
  request = json.decode_strict<Request>(line) catch e {
    return problem("bad_request", protocol.explain(e, line))
  }

  requests.respond(building, caller, edit feed, request) catch e {
    match e {
      Rejection(reason) => problem(reason.code, reason.message)
      error.Error(failure) => {
        Log.line("can't save a change: {failure}")
        if failure.had_no_effect() {
          problem("try_later", "nothing was saved")
        } else {
          problem("unsure", "it may or may not have been saved")
        }
      }
    }
  }
}

fn line_of(reply: Reply) -> Text { "{json.encode(reply)}\n" }

// Tells a client that its connection has been replaced, and closes it. The listener's own way of
// closing would let a client that's sending or isn't reading keep its place for a while.
fn hang_up(socket: net.Conn, session: Session) {
  goodbye = line_of(problem("replaced", "a newer connection has taken this one's place"))

  // Closing with unread input resets a connection, which could lose the goodbye.
  needs_time = is_behind(socket, session) or Net.peek(socket) is :has_input
  has_lingered = needs_time
    and slots.try_run(lingering, slot_key(session.caller), () => linger(socket, session, goodbye))
      is not none

  if session.is_busy(:sending) { return net.reset(socket) }
  if not has_lingered { _ = Net.write_some(socket, goodbye) }
  close(socket)
}

fn is_behind(socket: net.Conn, session: Session) -> Bool {
  session.is_busy(:sending) or has_backlog(socket)
}

fn linger(socket: net.Conn, session: Session, goodbye: Str) {
  tasks.limit_waits(time_to_linger, () => {
    if session.wait_for_end_of(:sending) and Net.write(socket, goodbye) is :sent {
      Net.shutdown(socket)
      _ = Net.wait_for_close(socket)
    }
  })
}

// Sends an error and closes the connection. What the client is still sending is read meanwhile, so
// that it doesn't meet a reset first.
fn refuse(socket: net.Conn, refusal: Reply) {
  lingered = slots.try_run(refusing, "anyone", () => tasks.limit_waits(time_to_linger, () => {
    if Net.write(socket, line_of(refusal)) is not :sent { return }
    Net.shutdown(socket)

    // A shutdown waits for this, so it ends as soon as the client is silent and has caught up.
    loop {
      var ignored = List<u8>()
      match tasks.limit_waits(250ms, () => Net.read(socket, edit ignored, max_line_size)) {
        :ok(_) => {}
        :timed_out if has_backlog(socket) => {}
        else => return
      }
    }
  }))

  if lingered is none { _ = Net.write_some(socket, line_of(refusal)) }
  close(socket)
}

fn close(socket: net.Conn) {
  if has_backlog(socket) { net.reset(socket) } else { Net.close(socket) }
}

fn has_backlog(socket: net.Conn) -> Bool { Net.unacked_bytes(socket) > max_left_unsent }

// The listener calls this whenever a connection ends, unless handle_connection returned normally.
pub fn send_goodbye(socket: net.Conn, reason: listener.EndReason) {
  match reason {
    :full => _ = Net.write(socket, line_of(problem("try_later", "the server is full")))
    :too_long => refuse(socket, problem("too_long", "the line is too long"))
    :draining | :idle | :stopped(_) | :closed | :aborted => {}
  }
}
