// What's kept when the disk, the power or a connection fails.
import tasks
import server/scenarios { close, power_loss, set_disk_fault, start, wait, write_bytes }
import ./helpers {
  ask, column, confirm, directory, events, excuse, go_away, holders, inbox_line, is_error, is_offer,
  is_posted, list_line, listed_notices, ok, on_wire, post, post_line, report, send, sign_in, status,
  watch, with_server,
}

with scenarios

// This runs many times, each with a different fault inside `simulate`: a crash, a power loss, a
// full disk or a failed sync, at each write and sync in turn.
test "whatever fails, a confirmation is saved whole or not at all, and an acknowledged one is kept" {
  with_server(() => {
    post(["101", "102"])
    _ = sign_in("tablet", "101")
    reply = simulate(() => send("tablet", `{'op':'confirm','notice':1,'comment':'Hello.'}`))

    // If there was no reply, the change may still be on its way. The tablet's next request waits.
    _ = ask("101", inbox_line)
    comments = column(report(), "comments", "text")
    was_saved = comments == ["Hello."] and holders() == ["102"]
    was_dropped = comments.is_empty() and holders() == ["101"]
    expect was_saved or (was_dropped and reply != ok)
    if is_error(reply, "try_later") { expect was_dropped }

    // The tablet can safely try again.
    retry = confirm("101", "Hello.")
    expect if was_saved { is_error(retry, "already_confirmed") } else { retry == ok }
    power_loss()
    start([])
    expect column(report(), "comments", "text") == ["Hello."]
  })
}

// Sends a change, and hangs up while a slow disk is saving it.
fn send_and_hang_up(name: Str, line: Str) {
  _ = sign_in("cut-off", name)
  set_disk_fault(:slow(2s))
  expect write_bytes("cut-off", on_wire(line), 100ms).bytes().is_empty()
  close("cut-off")
}

test "a post that loses its connection on a slow disk is in the organizer's next list" {
  with_server(() => {
    send_and_hang_up("sato", post_line(["101"], 24h))
    expect listed_notices() == ["1"]
  })
}

test "whichever change loses its connection, its caller's next read shows what became of it" {
  with_server(() => {
    post(["101"])
    (name, change) = each(
      ("101", `{'op':'confirm','notice':1}`),
      ("101", `{'op':'away','until':'2099-01-01T00:00:00Z'}`),
      ("sato", `{'op':'excuse','notice':1,'household':'101'}`),
      ("sato", `{'op':'remove','notice':1}`),
    )
    look = if name == "sato" { list_line } else { inbox_line }
    before = ask(name, look)

    send_and_hang_up(name, change)
    seen = ask(name, look)
    wait(10s)
    expect seen != before and seen == ask(name, look)
  })
}

test "whatever fails, an organizer who checks the list before posting again posts just once" {
  with_server(() => {
    line = post_line(["101"], 24h)
    _ = sign_in("laptop", "sato")
    reply = simulate(() => send("laptop", line))
    if not is_posted(reply) and listed_notices().is_empty() { post(["101"], 24h) }

    wait(10s)
    power_loss()
    start([])
    expect listed_notices() == ["1"]
  })
}

test "a household that sends changes on many connections doesn't put them all ahead of others'" {
  with_server(() => {
    post(["101", "102"])
    years = List.filled_by(8, i => 2_080 + i)
    for year in years { _ = sign_in("tablet-{year}", "101") }

    set_disk_fault(:slow(1s))
    for year in years {
      line = on_wire("\{'op':'away','until':'{year}-01-01T00:00:00Z'}")
      _ = write_bytes("tablet-{year}", line, 1ms)
    }

    // The year shows how many of them were saved first.
    expect excuse("102") == ok
    [until] = column(report(), "unread", "away_until") else panic("101 is unread")
    expect "2080" < until < "2083"

    wait(1m)
    expect column(report(), "unread", "away_until") == ["2087-01-01T00:00:00.000Z"]
  })
}

test "a confirmation that can't be saved passes nothing on" {
  with_server(() => {
    post(["101", "102"])
    _ = watch("102")
    set_disk_fault(:full)
    expect is_error(confirm("101"), "try_later")
    expect events("102").is_empty() and holders() == ["101"]

    set_disk_fault(:ok)
    expect confirm("101") == ok and is_offer(events("102"))
  })
}

test "copies, absences, habits and timers survive a power failure" {
  with_server(() => {
    post(["101", "102", "103", "104", "105", "106"], 42h)
    wait(9h, jumps: 2)
    expect confirm("101", "Hello.") == ok and go_away("102", 2h) == ok
    before = (report(), directory())
    expect holders() == ["103", "104"]

    power_loss()
    start([])
    expect (report(), directory()) == before
    wait(7h + 5s, jumps: 2)
    expect holders() == ["103", "105"]
  })
}

test "households on different copies can confirm at once, and no comment is lost" {
  with_server(() => {
    route: List<Text> = ["101", "102", "103"]
    post(route, 1h)
    replies = simulate(only: [], () => tasks.map(route, name => confirm(name, "from {name}")))
    expect replies.all(reply => reply == ok) and status() == "complete"
    expect column(report(), "comments", "text").sorted() == ["from 101", "from 102", "from 103"]
  })
}
