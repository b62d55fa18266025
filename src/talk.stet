// Handles one connection: it reads each line, parses it, and sends the reply.
import error
import json
import net
import tasks
import server/listener
import ./protocol { problem, Reply, Request }
import ./rejection { Rejection }
import ./requests

// The largest notice fits, even if every character of its text is written as an escape.
const max_line_size = 128 << 10

pub const options: listener.Options = listener.Options {
  idle_timeout: 5m,
  request_read_timeout: 30s,
  shutdown_timeout: 4s,
  files_per_connection: 0,
  memory_per_connection: 2 * max_line_size,
  limits: tasks.Limits { cpu: :per_slice(10s), memory: 64 << 20 },
}

pub fn handle_connection(edit connection: listener.Connection) {
  loop {
    connection.mark_idle()  // A shutdown doesn't wait for a connection that is between requests.
    line = connection.read_line(max_line_size)
    connection.send(line_of(reply_to(line)))
  }
}

fn reply_to(line: [u8]) -> Reply {
  request = json.decode_strict<Request>(line) catch e { return problem("bad_request", "{e}") }
  requests.respond(request) catch e {
    match e {
      Rejection(reason) => problem(reason.name, reason.message)
      error.Error(failure) => {
        Log.line("can't save a change: {failure}")
        if failure.had_no_effect() {
          problem("try_later", "nothing was saved")
        } else {
          problem("unsure", "it may or may not have been saved")
        }
      }
    }
  }
}

fn line_of(reply: Reply) -> Text { "{json.encode(reply)}\n" }

// The listener calls this whenever a connection ends, unless handle_connection returned normally.
pub fn send_goodbye(socket: net.Conn, reason: listener.EndReason) {
  reply = match reason {
    :full => problem("try_later", "the server is full")
    :too_long => problem("too_long", "the line is too long")
    :draining | :idle | :stopped(_) | :closed | :aborted => return
  }

  _ = Net.write(socket, line_of(reply))
}
