// A notice's way around the building, and what the organizer sees of it.
import tasks
import server/scenarios { day, power_loss, send_sigterm, start, wait }
import ./helpers {
  ask, column, come_back, confirm, directory, excuse, go_away, holders, inbox_line, is_error,
  listed_notices, ok, post, read_line, remove, report, send, sign_in, status, typical_seconds,
  with_server,
}

with scenarios

// ## Taking turns

test "each household gets the notice in turn, with the earlier comments" {
  with_server(() => {
    post(["103", "101", "102", "104"])
    expect holders() == ["103"]
    expect column(ask("103", inbox_line), "notices", "title") == ["断水"]
    expect confirm("103", "何時からですか") == ok
    expect confirm("101") == ok
    expect confirm("102", "From nine.") == ok
    expect holders() == ["104"]

    notice = ask("104", read_line)
    expect notice.contains(`'body':'No water on Monday.','organizer':'sato'`)
    expect column(notice, "comments", "household") == ["103", "102"]
    expect column(notice, "comments", "text") == ["何時からですか", "From nine."]
  })
}

test "when a household confirms on three tablets at once, it counts once" {
  with_server(() => {
    post(["101", "102", "103"])
    for i in 0..3 { _ = sign_in("tablet-{i}", "101") }
    replies = simulate(only: [], () => tasks.map_index(3, i => {
      send("tablet-{i}", "\{'op':'confirm','notice':1,'comment':'{i}'}")
    }))

    expect replies.count(reply => is_error(reply, "already_confirmed")) == 2
    winner = replies.find(ok) else panic("none of them was accepted")
    expect column(ask("102", read_line), "comments", "text") == ["{winner}"]
    expect holders() == ["102"]
  })
}

// ## The organizer

test "the report has the comments and the unread list, and is complete only after the last mark" {
  with_server(() => {
    post(["101", "102", "103", "104"])
    expect confirm("101", "Thank you.") == ok
    expect excuse("103") == ok
    midway = report()
    expect midway.contains(
      `'status':'circulating','copies':1,'confirmed':['101'],'excused':['103']`
    )
    expect column(midway, "unread", "household") == ["102", "104"]
    expect column(midway, "unread", "is_holding") == ["true", "false"]

    expect confirm("102", "Noted.") == ok
    expect status() == "circulating"
    expect confirm("104") == ok
    expect status() == "complete" and report().contains(`'unread':[]`)
    expect column(report(), "comments", "text") == ["Thank you.", "Noted."]
  })
}

test "an excused household can still read the notice, but its mark is final" {
  with_server(() => {
    post(["101", "102"])
    expect excuse("102") == ok
    expect ask("102", read_line).starts_with(`{'reply':'notice'`)
    expect is_error(confirm("102"), "already_excused")
      and is_error(excuse("102"), "already_excused")
    expect is_error(excuse("103"), "not_listed")
  })
}

test "a removed notice leaves the tablets, and its number isn't used again" {
  with_server(() => {
    post(["101"])
    expect remove() == ok
    expect holders().is_empty() and is_error(report(), "missing")
    expect is_error(remove(), "missing")

    post(["101"])
    expect is_error(confirm("101"), "missing")
    expect listed_notices() == ["2"]
  })
}

test "when a household confirms just as it's excused, it gets one mark" {
  with_server(() => {
    post(["101", "102"])
    (confirmation, _) =
      simulate(only: [], () => tasks.all(() => confirm("101"), () => excuse("101")))
    marks = if confirmation == ok { `['101'],'excused':[]` } else { `[],'excused':['101']` }
    expect report().contains("'confirmed':{marks}") and holders() == ["102"]
  })
}

// ## Learning

test "each household's typical delay is learned from its confirmations" {
  with_server(() => {
    for notice in 1..=2 {
      post(["101", "102", "103"])
      wait(1h, jumps: 2)
      expect confirm("101", notice: notice) == ok
      wait(10h, jumps: 2)
      expect confirm("102", notice: notice) == ok
    }

    minutes = typical_seconds().map(seconds => (seconds / 60.0).floor())
    expect minutes == [60.0, 600.0, 480.0, 480.0, 480.0, 480.0]
  })
}

test "a reading delay includes the time that the server was stopped" {
  with_server(() => {
    post(["101"], day * 7)
    send_sigterm()
    wait(day * 2, jumps: 2)
    start([])
    expect confirm("101") == ok
    expect (typical_seconds()[0] - 172_800.0).abs() <= 60.0
  })
}

// ## Skips, absences and splits

test "a silent household is skipped and circled back to, and is unread meanwhile" {
  with_server(() => {
    post(["101", "102"])
    wait(15h, jumps: 2)
    expect holders() == ["101"]
    wait(1h + 5s, jumps: 2)
    expect holders() == ["102"]

    expect confirm("102") == ok
    expect holders() == ["101"]
    expect report().contains(`'status':'circulating','copies':1,'confirmed':['102']`)
    expect column(report(), "unread", "skips") == ["1"]
  })
}

test "a deadline that passes while the server is down is noticed when it starts" {
  with_server(() => {
    post(["101"], 24h)
    power_loss()
    wait(25h, jumps: 2)
    start([])
    wait(5s)
    expect status() == "overdue"
    expect confirm("101") == ok and status() == "complete"
  })
}

test "an absence covers the open notices and later ones, until it ends" {
  with_server(() => {
    post(["101", "102"])
    expect go_away("101", 48h) == ok
    post(["101", "103"])
    expect holders() == ["102", "103"]
    expect confirm("102") == ok and confirm("103", notice: 2) == ok
    expect holders().is_empty()
    expect report().contains(`'household':'101','copy_number':1,'is_holding':false`)
    expect report().contains("away_until")

    if each(true, false) { wait(48h, jumps: 2) } else { expect come_back("101") == ok }
    expect column(ask("101", inbox_line), "notices", "notice") == ["1", "2"]
    expect not report().contains("away_until")

    post(["101", "104"])
    expect holders() == ["101"]
    expect is_error(go_away("101", -1s), "past")
  })
}

test "an absence and a return apply to an overdue notice" {
  with_server(() => {
    post(["101"], 1h)
    wait(2h, jumps: 2)
    expect status() == "overdue"
    expect go_away("101", 48h) == ok and holders().is_empty()
    expect come_back("101") == ok and holders() == ["101"]
  })
}

test "confirming doesn't end an absence, and a new absence replaces it" {
  with_server(() => {
    post(["101"])
    post(["101"])
    expect go_away("101", 48h) == ok and confirm("101") == ok
    post(["101"])
    expect holders().is_empty()

    expect go_away("101", 1h) == ok
    wait(2h, jumps: 2)
    expect column(ask("101", inbox_line), "notices", "notice") == ["2", "3"]
  })
}

test "an absence doesn't erase what was learned of a household" {
  with_server(() => {
    for notice in 1..=2 {
      post(["101"])
      expect confirm("101", notice: notice) == ok
    }

    learned = directory()
    expect go_away("101", 48h) == ok and come_back("101") == ok
    expect directory() == learned
  })
}

test "a short deadline starts a second copy, and the comments from both are merged" {
  with_server(() => {
    post(["101", "102", "103", "104"], 20h)
    expect holders() == ["101", "103"]
    expect confirm("103", "first") == ok and confirm("101", "second") == ok
    expect holders() == ["102", "104"]
    expect column(ask("102", read_line), "comments", "text") == ["first", "second"]

    expect confirm("104", "third") == ok
    expect report().contains(`'status':'circulating','copies':2`)
    expect confirm("102") == ok and status() == "complete"
    expect column(report(), "comments", "text") == ["first", "second", "third"]
    expect column(report(), "comments", "copy_number") == ["2", "1", "2"]
  })
}

test "households that have proved quick share one copy, where strangers needed two" {
  with_server(() => {
    for notice in 1..=2 {
      post(["101", "102"], 10h)
      expect holders() == ["101", "102"]
      expect confirm("101", notice: notice) == ok and confirm("102", notice: notice) == ok
    }

    post(["101", "102"], 10h)
    expect holders() == ["101"]
  })
}
