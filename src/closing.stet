// Ends a connection with a last line that says why.
import net
import tasks
import server/listener
import server/slots
import ./protocol { line_of, max_line_size, problem, Reply }
import ./sessions { Session }

// A replaced connection that's behind gets time to read its last lines. Only a few of a caller's do
// at once, or one that signed in fast enough could fill the server with those.
const time_to_linger = 2s
const lingering = slots.Limit { name: "lingering", max_per_key: sessions.max_per_caller }

// Refused connections get that time too. They may have no caller, so they share one limit.
const refusing = slots.Limit { name: "refusing", max_per_key: 32 }

// After a plain close the system holds unsent bytes for minutes, so any more are discarded.
const max_left_unsent = 1_024

// Tells a client that its connection has been replaced, and closes it. The listener's own way of
// closing would let a client that's sending or isn't reading keep its place for a while.
pub fn hang_up(socket: net.Conn, session: Session) {
  goodbye = line_of(problem("replaced", "a newer connection has taken this one's place"))

  // Closing with unread input resets a connection, which could lose the goodbye.
  needs_time = is_behind(socket, session) or Net.peek(socket) is :has_input
  has_lingered = needs_time
    and slots.try_run(lingering, session.caller.slot_key(), () => linger(socket, session, goodbye))
      is not none

  if session.is_busy(:sending) { return net.reset(socket) }
  if not has_lingered { _ = Net.write_some(socket, goodbye) }
  close(socket)
}

fn is_behind(socket: net.Conn, session: Session) -> Bool {
  session.is_busy(:sending) or has_backlog(socket)
}

fn linger(socket: net.Conn, session: Session, goodbye: Str) {
  tasks.limit_waits(time_to_linger, () => {
    if session.wait_for_end_of(:sending) and Net.write(socket, goodbye) is :sent {
      Net.shutdown(socket)
      _ = Net.wait_for_close(socket)
    }
  })
}

// Sends an error and closes the connection. What the client is still sending is read meanwhile, so
// that it doesn't meet a reset first.
pub fn refuse(socket: net.Conn, refusal: Reply) {
  lingered = slots.try_run(refusing, "anyone", () => tasks.limit_waits(time_to_linger, () => {
    if Net.write(socket, line_of(refusal)) is not :sent { return }
    Net.shutdown(socket)

    // A shutdown waits for this, so it ends as soon as the client is silent and has caught up.
    loop {
      var ignored = List<u8>()
      match tasks.limit_waits(250ms, () => Net.read(socket, edit ignored, max_line_size)) {
        :ok(_) => {}
        :timed_out if has_backlog(socket) => {}
        else => return
      }
    }
  }))

  if lingered is none { _ = Net.write_some(socket, line_of(refusal)) }
  close(socket)
}

fn close(socket: net.Conn) {
  if has_backlog(socket) { net.reset(socket) } else { Net.close(socket) }
}

fn has_backlog(socket: net.Conn) -> Bool { Net.unacked_bytes(socket) > max_left_unsent }

// The listener calls this whenever a connection ends, unless handle_connection returned normally.
pub fn send_goodbye(socket: net.Conn, reason: listener.EndReason) {
  match reason {
    :full => _ = Net.write(socket, line_of(problem("try_later", "the server is full")))
    :too_long => refuse(socket, problem("too_long", "the line is too long"))
    :draining | :idle | :stopped(_) | :closed | :aborted => {}
  }
}
