// The events that are sent to a connection that watches.
import tasks
import server/scenarios { checkpoint, send_sigterm, wait }
import ./helpers {
  column, confirm, events, excuse, inbox_line, is_offer, list_line, moved_on, ok, post, read_line,
  remove, report, send, sign_in, watch, with_server,
}

with scenarios

test "a watching tablet is offered the notice with its comments, and told when it has moved on" {
  with_server(() => {
    for name in ["101", "102", "103"] { expect watch(name).is_empty() }
    post(["101", "102"])
    expect is_offer(events("101")) and events("102").is_empty()

    // A watching connection still takes requests.
    expect send("watch-101", `{'op':'confirm','notice':1,'comment':'Hello.'}`) == "{ok}\n{moved_on}"
    offers = events("102")
    expect is_offer(offers) and column(offers[0], "comments", "text") == ["Hello."]

    expect remove() == ok
    expect events("102") == [moved_on] and events("103").is_empty()
  })
}

test "a tablet that has been silent for hours hears of a skip" {
  with_server(() => {
    post(["101", "102"])
    expect is_offer(watch("101")) and watch("102").is_empty()
    wait(16h + 5s, jumps: 2)
    expect events("101") == [moved_on] and is_offer(events("102"))
    expect confirm("102") == ok
    expect is_offer(events("101"))
  })
}

test "an organizer is sent the report at the deadline, and again when the notice is complete" {
  with_server(() => {
    expect watch("sato").is_empty()
    post(["101", "102"], 24h)
    expect confirm("101", "Fine.") == ok and events("sato").is_empty()

    wait(24h, jumps: 2)
    [overdue] = events("sato") else panic("there should be one event")
    expect overdue.starts_with(`{'event':'report'`) and overdue.contains(`'status':'overdue'`)
    expect column(overdue, "unread", "household") == ["102"]
    expect column(overdue, "comments", "text") == ["Fine."]
    expect watch("sato") == [overdue]

    expect excuse("102") == ok
    expect events("sato") is [complete] and complete.contains(`'status':'complete'`)
    expect watch("sato").is_empty()
  })
}

// Has 101 confirm just as a watching connection sends this request many times. Returns the events
// that the connection is sent.
fn events_amid(name: Str, request: Str) -> List<Text> {
  _ = sign_in("tablet", "101")
  (reply, received) = simulate(
    only: [],
    () => tasks.all(
      () => send("tablet", `{'op':'confirm','notice':1}`),
      () => send("watch-{name}", List.filled(100, request).join("\n")),
    ),
  )

  expect reply == ok
  lines = received.lines().map(line => Text(line)) + events(name)
  lines.filter(line => line.starts_with(`{'event':`))
}

test "a tablet that asks to watch again is still told when a notice moves on" {
  with_server(() => {
    post(["101"])
    expect is_offer(watch("101"))
    expect events_amid("101", `{'op':'watch'}`).has(moved_on)
  })
}

test "whatever a watching connection is asking meanwhile, it's sent each event just once" {
  set_time_limit(120s)
  with_server(() => {
    request = each(
      "hello",
      read_line,
      inbox_line,
      `{'op':'back'}`,
      list_line,
      `{'op':'report','notice':1}`,
      `{'op':'households'}`,
      `{'op':'watch'}`,
    )
    name = each("101", "sato")
    post(["101"])
    _ = watch(name)

    found = events_amid(name, request)
    completion = report().replace(`{'reply':`, `{'event':`)
    expect found == [if name == "sato" { completion } else { moved_on }]
  })
}

test "a shutdown doesn't wait for a watching tablet" {
  with_server(() => {
    _ = watch("101")
    since = checkpoint()
    send_sigterm()
    expect since.exit_codes() == [0] and checkpoint().at - since.at < 1_000
  })
}
