// Ends a connection with a last line that says why.
//
// A close resets a connection that has unread input, and then the client may lose that line. So a
// connection may linger, which means that it waits a little for its client before it's closed. The
// listener's own way of closing would let any number of them do that, and so fill the server.
import net
import tasks
import server/listener
import server/slots
import ./protocol { line_of, max_line_size, problem, Reply }
import ./sessions { Session }

const time_to_linger = 2s

// How many may linger at once. The rest are sent their line and closed without waiting.
const lingering_replaced = slots.Limit { name: "replaced", max_per_key: sessions.max_per_caller }
const lingering_refused = slots.Limit { name: "refused", max_per_key: 32 }

// After a plain close the system holds unsent bytes for minutes, so any more are discarded.
const max_left_unsent = 1_024

// Tells a client that its connection has been replaced, and closes it.
pub fn hang_up(socket: net.Conn, session: Session) {
  goodbye = problem("replaced", "a newer connection has taken this one's place")
  close_with(socket, goodbye, :replaced(session))
}

// Sends an error and closes the connection.
pub fn refuse(socket: net.Conn, refusal: Reply) { close_with(socket, refusal, :refused) }

// The listener calls this whenever a connection ends, unless handle_connection returned normally.
pub fn send_goodbye(socket: net.Conn, reason: listener.EndReason) {
  match reason {
    :full => _ = Net.write(socket, line_of(problem("try_later", "the server is full")))
    :too_long => refuse(socket, problem("too_long", "the line is too long"))
    :draining | :idle | :stopped(_) | :closed | :aborted => {}
  }
}

fn close_with(socket: net.Conn, last_reply: Reply, ending: Ending) {
  line = line_of(last_reply)
  has_lingered = ending.try_to_linger(socket, () => tasks.limit_waits(time_to_linger, () => {
    if ending.wait_for_line_end() and Net.write(socket, line) is :sent {
      Net.shutdown(socket)
      ending.wait_for_client(socket)
    }
  }))

  if ending.is_mid_line() { return net.reset(socket) }
  if not has_lingered { _ = Net.write_some(socket, line) }
  if has_backlog(socket) { net.reset(socket) } else { Net.close(socket) }
}

fn has_backlog(socket: net.Conn) -> Bool { Net.unacked_bytes(socket) > max_left_unsent }

// ## How the two endings differ

// A replaced connection is closed from a second task, while its own may still be reading or
// sending. A refused one has no other task, and its client is likely to be partway through sending.
type Ending = replaced(read Session) | refused

// Calls `linger` and returns true, if there's both a need and room for it.
fn Ending.try_to_linger(self, socket: net.Conn, linger: fn()) -> Bool {
  match self {
    // Most are idle and need no time. Each caller has its own room, so it can't use up another's.
    :replaced(session) => {
      needs_time = @is_mid_line() or has_backlog(socket) or Net.peek(socket) is :has_input
      needs_time
        and slots.try_run(lingering_replaced, session.caller.slot_key(), linger) is not none
    }

    // These may have no caller, so they all share theirs.
    :refused => slots.try_run(lingering_refused, "anyone", linger) is not none
  }
}

// Whether the connection's own task is partway through a line, which the last one mustn't break.
fn Ending.is_mid_line(self) -> Bool { self is :replaced(session) and session.is_busy(:sending) }

// Returns false if the time runs out first.
fn Ending.wait_for_line_end(self) -> Bool {
  match self {
    :replaced(session) => session.wait_for_end_of(:sending)
    :refused => true
  }
}

fn Ending.wait_for_client(self, socket: net.Conn) {
  match self {
    :replaced(_) => _ = Net.wait_for_close(socket)  // Its own task may be reading, so this doesn't.
    :refused => discard_input(socket)
  }
}

// Reads what the client is still sending, so that it doesn't meet a reset first. A shutdown waits
// for this, so it ends as soon as the client is silent and has caught up.
fn discard_input(socket: net.Conn) {
  loop {
    var ignored = List<u8>()
    match tasks.limit_waits(250ms, () => Net.read(socket, edit ignored, max_line_size)) {
      :ok(_) => {}
      :timed_out if has_backlog(socket) => {}
      else => return
    }
  }
}
