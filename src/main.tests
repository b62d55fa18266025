// These tests run the real main on a simulated network, disk and clock.
import server/scenarios { power_loss, start, write_bytes }

with scenarios

fn with_server(scenario: fn()) {
  scenarios.run(main, settings: ["--listen", "127.0.0.1:8090"], scenario)
}

// Sends a line on the named connection, which stays open. Returns the reply, which is empty if
// there wasn't one.
fn send(connection: Str, line: Str) -> Text {
  write_bytes(connection, "{line}\n", 10s).bytes().utf8_lossy().trim_end()
}

fn post_line(time_allowed: Duration) -> Text {
  "\{\"op\":\"post\",\"title\":\"断水\",\"body\":\"No water on Monday.\",\"deadline\":\"{Clock.now() + time_allowed}\"}"
}

test "notices are numbered in order, even across a power failure" {
  with_server(() => {
    expect send("before", post_line(24h)) == `{"reply":"posted","notice":1}`
    power_loss()
    start([])
    expect send("after", post_line(24h)) == `{"reply":"posted","notice":2}`
  })
}

test "a bad notice is rejected, and the connection carries on" {
  with_server(() => {
    expect send("a", post_line(-1s))
      == `{"reply":"error","code":"past","message":"that time has already passed"}`
    for title in ["", "\u{3000}", `a\nb`, `\u001b[2J`, "x".repeat(301)] {
      reply = send("a", post_line(24h).replace("断水", title))
      expect reply.contains("bad_request") and reply.contains("must be one line of text")
    }

    expect send("a", "hello").contains("bad_request")
    expect send("a", post_line(24h)) == `{"reply":"posted","notice":1}`
  })
}

test "a line that's too long closes the connection" {
  with_server(() => {
    reply = write_bytes("a", "x".repeat(200_000), 1s)
    expect reply.contains("too_long") and reply.is_closed()
  })
}
