// These tests run the real main on a simulated network, disk and clock.
import server/scenarios { checkpoint, power_loss, send_sigterm, start, write_bytes }
import ./helpers { ask, is_error, send, server_settings, sign_in, token_of }

with scenarios

fn with_server(scenario: fn()) { scenarios.run(main, settings: server_settings(), scenario) }

fn post_line(time_allowed: Duration) -> Text {
  "\{'op':'post','title':'断水','body':'No water on Monday.','deadline':'{Clock.now() + time_allowed}'}"
}

// ## Connections

test "a token says who is calling" {
  with_server(() => {
    expect sign_in("a", "101") == `{'reply':'welcome','name':'101','role':'household'}`
    expect sign_in("b", "sato") == `{'reply':'welcome','name':'sato','role':'organizer'}`
    expect is_error(ask("101", post_line(24h)), "forbidden")
  })
}

test "anything but a right token closes the connection, and the lines after it aren't run" {
  with_server(() => {
    first = each(`{"op":"sign_in","token":"a-guess"}`, `{"op":"sign_in","token":""}`, "hello")
    second = "\{\"op\":\"sign_in\",\"token\":\"{token_of("sato")}\"}"
    reply = write_bytes("a", "{first}\n{second}\n", 1s)
    expect reply.contains("not_signed_in") and not reply.contains("welcome") and reply.is_closed()
  })
}

test "the server won't start if a tablet has an organizer's token" {
  with_server(() => {
    send_sigterm()
    since = checkpoint()
    start(["ORGANIZERS=sato:{token_of("101")}"])
    expect since.exit_codes() == [2]
  })
}

test "a line that's too long closes the connection" {
  with_server(() => {
    _ = sign_in("a", "101")
    reply = write_bytes("a", "x".repeat(200_000), 1s)
    expect reply.contains("too_long") and reply.is_closed()
  })
}

// ## Posting

test "notices are numbered in order, even across a power failure" {
  with_server(() => {
    expect ask("sato", post_line(24h)) == `{'reply':'posted','notice':1}`
    power_loss()
    start([])
    expect ask("sato", post_line(24h)) == `{'reply':'posted','notice':2}`
  })
}

test "a bad notice is rejected, and the connection carries on" {
  with_server(() => {
    expect ask("sato", post_line(-1s))
      == `{'reply':'error','code':'past','message':'that time has already passed'}`
    for title in ["", "\u{3000}", `a\nb`, `\u001b[2J`, "x".repeat(301)] {
      reply = send("sato", post_line(24h).replace("断水", title))
      expect is_error(reply, "bad_request") and reply.contains("must be one line of text")
    }

    expect is_error(send("sato", "hello"), "bad_request")
    expect send("sato", post_line(24h)) == `{'reply':'posted','notice':1}`
  })
}
