// Which notices are accepted, and how many.
import server/scenarios { power_loss, start, wait }
import ./helpers {
  absences, ask, come_back, confirm, directory, excuse, go_away, holders, is_error, is_posted,
  is_refusal, listed_notices, ok, post, post_line, remove, send, sign_in, status, with_server,
}

with scenarios

test "notices are numbered in order, even across a power failure" {
  with_server(() => {
    expect ask("sato", post_line(["101"], 24h)) == `{'reply':'posted','notice':1}`
    power_loss()
    start([])
    expect ask("sato", post_line(["101"], 24h)) == `{'reply':'posted','notice':2}`
  })
}

test "a bad notice is rejected, and the connection carries on" {
  with_server(() => {
    expect ask("sato", post_line(["101"], -1s))
      == `{'reply':'error','code':'past','message':'that time has already passed'}`
    for (title, reason) in [
      ("", "blank"),
      ("\u{3000}", "blank"),
      (`a\nb`, "U+000A"),
      (`\u001b[2J`, "U+001B"),
      ("x".repeat(301), "300"),
    ] {
      reply = send("sato", post_line(["101"], 24h, title: title))
      expect is_refusal(reply, "title", reason)
    }

    expect is_error(send("sato", "hello"), "bad_request")
    expect send("sato", post_line(["101"], 24h)) == `{'reply':'posted','notice':1}`
  })
}

test "a blank body, or a body or a comment that's unsafe or too long, is rejected and not saved" {
  with_server(() => {
    post(["101", "102"])
    for text in [" ", `\u001b[2J`, `a\u202eb`, "x".repeat(16_001)] {
      line = post_line(["101"], 24h, body: text)
      expect is_error(ask("sato", line), "bad_request")
      if text != " " { expect is_error(confirm("101", text), "bad_request") }
    }

    expect is_error(confirm("101", "x".repeat(1_001)), "bad_request")
    expect listed_notices() == ["1"]
    expect confirm("101", "x".repeat(1_000)) == ok
  })
}

test "a request with a field that it doesn't take is rejected" {
  with_server(() => {
    post(["101", "102"])
    for line in [
      `{'op':'confirm','notice':1,'household':'102'}`,
      `{'op':'back','household':'102'}`,
    ] {
      expect is_error(ask("101", line), "bad_request")
    }

    expect holders() == ["101"]
  })
}

test "a notice has to list known households, each once" {
  with_server(() => {
    expect is_error(ask("sato", post_line(["101", "999"], 24h)), "unknown_household")
    expect is_error(ask("sato", post_line(["101", "102", "101"], 24h)), "bad_request")
    expect is_error(ask("sato", post_line([], 24h)), "bad_request")
  })
}

test "a time is rejected if RFC 3339 can't write it in UTC" {
  with_server(() => {
    expect ask("101", `{'op':'away','until':'9999-12-31T23:59:59Z'}`) == ok
    expect is_error(ask("101", `{'op':'away','until':'9999-12-31T23:59:59-08:00'}`), "bad_request")
    deadline = `'deadline':'9999-12-31T23:59:59-08:00'`
    reply = ask("sato", "\{'op':'post','title':'t','body':'b',{deadline},'households':['101']}")
    expect is_error(reply, "bad_request") and reply.contains("year 10000")
  })
}

test "only fifty notices can be open at once" {
  with_server(() => {
    for _ in 0..50 { post(["101"]) }
    expect is_error(ask("sato", post_line(["101"], 24h)), "full")
    expect confirm("101") == ok
    post(["101"])
  })
}

test "when an empty flat stops all posting, the organizer is told why, and can see who's away" {
  with_server(() => {
    expect ask("103", `{'op':'away','until':'2099-01-01T00:00:00Z'}`) == ok
    for notice in 1..=50 {
      post(["101", "102", "103"])
      expect confirm("101", notice: notice) == ok and confirm("102", notice: notice) == ok
    }

    reply = ask("sato", post_line(["101"], 24h))
    expect is_error(reply, "full") and reply.contains("50") and reply.contains("incomplete")
    expect not reply.contains("2000")
    expect absences() == [("103", "2099-01-01T00:00:00.000Z")]
    expect excuse("103") == ok
    post(["101"])

    expect come_back("103") == ok and go_away("102", 2s) == ok
    expect absences().map(absence => absence.0) == ["102"]
    wait(3s)
    expect not directory().contains("away_until")
  })
}

// Posts, and returns whichever of the words for the limits its refusal has.
fn limits_named() -> List<Text> {
  reply = ask("sato", post_line(["101"], 24h))
  expect is_error(reply, "full")
  words: List<Text> = ["50", "incomplete", "2000"]
  words.filter(word => reply.contains(word))
}

test "a post that's refused as full names each limit that has been reached, and no other" {
  set_time_limit(120s)
  with_server(() => {
    _ = sign_in("desk", "sato")
    _ = sign_in("tablet", "101")
    for notice in 1..=2_000 {
      expect is_posted(send("desk", post_line(["101"], 24h)))
      expect send("tablet", "\{'op':'confirm','notice':{notice}}") == ok
    }

    for notice in 1..=50 {
      expect limits_named() == ["2000"]
      expect remove(notice) == ok
      post(["101"])
    }

    expect limits_named() == ["50", "incomplete", "2000"]
    expect remove(51) == ok
    expect limits_named() == ["50", "incomplete"]
    expect confirm("101", notice: 2_001) == ok
    post(["101"])
  })
}

test "an overdue notice counts as open" {
  with_server(() => {
    for _ in 0..49 { post(["101"]) }
    post(["101"], 1h)
    wait(2h, jumps: 2)
    expect status(50) == "overdue"
    expect is_error(ask("sato", post_line(["101"], 24h)), "full")
    expect remove(50) == ok
    post(["101"])
  })
}
