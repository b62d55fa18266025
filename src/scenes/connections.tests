// Signing in, and what becomes of a caller's earlier connections.
import net { Net, PeerKey }
import tasks
import server/scenarios {
  checkpoint, close, power_loss, send_sigterm, set_disk_fault, start, wait, write_bytes,
  write_bytes_until,
}
import ./helpers {
  ask, column, empty_inbox, holders, inbox_line, is_error, is_posted, lines_in, namesake, ok,
  on_wire, post, post_line, report, send, show_token, sign_in, sign_in_line, token_of, watch,
  with_server,
}

with scenarios

// ## Signing in

test "a token says who is calling" {
  with_server(() => {
    expect sign_in("a", "101") == `{'reply':'welcome','name':'101','role':'household'}`
    expect sign_in("b", "sato") == `{'reply':'welcome','name':'sato','role':'organizer'}`
    expect is_error(ask("101", post_line(["101"], 24h)), "forbidden")
  })
}

test "anything but a right token closes the connection, and the lines after it aren't run" {
  with_server(() => {
    first = each<Text>(sign_in_line("a-guess"), sign_in_line(""), "hello")
    reply = write_bytes("a", on_wire(first) + on_wire(sign_in_line(token_of("sato"))), 1s)
    expect reply.contains("not_signed_in") and not reply.contains("welcome") and reply.is_closed()
  })
}

// A scenario's clients are local, and so could guess tokens without limit. This makes the next
// connections seem to come from one address on the Internet. Some answers are left over.
fn call_from_outside() {
  for _ in 0..1_000 {
    Net.peer_key.answer_next(PeerKey { network: 1, subnet: 1, is_public: true })
  }
}

test "only wrong tokens count against an address, and each counts once" {
  with_server(() => {
    call_from_outside()
    for _ in 0..40 {
      expect sign_in("a", "sato").contains("welcome")
      expect sign_in("a", "101").contains("welcome")
    }

    // An address gets 30 tries, and another every two seconds.
    for _ in 0..30 { expect is_error(show_token("a-guess"), "not_signed_in") }
    for _ in 0..3 { _ = show_token("a-guess") }
    expect is_error(show_token("a-guess"), "try_later")
    expect sign_in("a", "102").contains("welcome")  // A long token can't be locked out.
  })
}

test "a line that's too long closes the connection" {
  with_server(() => {
    _ = sign_in("a", "101")
    reply = write_bytes("a", "x".repeat(200_000), 1s)
    expect reply.contains("too_long") and reply.is_closed()
  })
}

test "a sign-in line may have 1,000 bytes, but one of 1,100 closes the connection" {
  with_server(() => {
    line = sign_in_line(token_of("101"))
    expect send("a", line.pad_end(1_000)) == `{'reply':'welcome','name':'101','role':'household'}`
    reply = write_bytes("b", on_wire(line.pad_end(1_100)), 1s)
    expect lines_in(reply) is [refusal] and is_error(refusal, "too_long") and reply.is_closed()
  })
}

// ## Many connections

const replaced =
  `{'reply':'error','code':'replaced','message':'a newer connection has taken this one's place'}`

// Opens connections named "tablet-0" and so on, in that order.
fn sign_in_tablets(name: Str, first: Int, count: Int) {
  for i in first..first + count { expect sign_in("tablet-{i}", name).contains("welcome") }
}

// Returns the lines that a connection is sent, once the server has closed it.
fn last_lines(connection: Str) -> List<Text> {
  reply = write_bytes_until(connection, "", 3s, reply => reply.is_closed())
  expect reply.is_closed()
  lines_in(reply)
}

fn is_answered(connection: Str) -> Bool { is_error(send(connection, "hello"), "bad_request") }

test "a ninth sign-in replaces the earliest connection, and changes nobody's turn" {
  with_server(() => {
    post(["101", "102"])
    before = report()
    for i in 0..8 {
      sign_in_tablets("101", i, 1)
      expect send("tablet-{i}", `{'op':'watch'}`).starts_with(ok)
    }

    for i in 0..8 {
      expect column(send("tablet-{i}", inbox_line), "notices", "notice") == ["1"]
    }

    sign_in_tablets("101", 8, 1)
    expect last_lines("tablet-0") == [replaced]
    for i in 1..=8 {
      expect column(send("tablet-{i}", inbox_line), "notices", "notice") == ["1"]
    }

    expect report() == before
    expect before.contains(`{'household':'101','copy_number':1,'is_holding':true,'skips':0}`)
    expect send("tablet-8", `{'op':'watch'}`).starts_with("{ok}\n\{'event':'offer','notice':1,")
  })
}

test "a connection that's silent for five minutes is closed with no message, unless it watches" {
  with_server(() => {
    sign_in_tablets("101", 0, 3)
    expect send("tablet-2", `{'op':'watch'}`) == ok
    wait(4m)
    expect send("tablet-0", inbox_line) == empty_inbox
    wait(2m)
    expect last_lines("tablet-1").is_empty()
    for i in [0, 2] { expect send("tablet-{i}", inbox_line) == empty_inbox }
  })
}

test "a closed connection doesn't count, and a failed sign-in replaces nothing" {
  with_server(() => {
    sign_in_tablets("101", 0, 8)
    close("tablet-2")
    wait(1s)
    sign_in_tablets("101", 8, 1)
    expect is_error(show_token("a-guess"), "not_signed_in")
    for i in [0, 1, 3, 4, 5, 6, 7, 8] { expect is_answered("tablet-{i}") }

    sign_in_tablets("101", 9, 1)
    expect last_lines("tablet-0") == [replaced]
    for i in [1, 3, 4, 5, 6, 7, 8, 9] { expect is_answered("tablet-{i}") }
  })
}

test "a household and an organizer of the same name have eight connections each" {
  with_server(() => {
    sign_in_tablets("101", 0, 8)
    sign_in_tablets(namesake, 8, 8)
    for i in 0..16 { expect is_answered("tablet-{i}") }
  })
}

test "when many sign in at once, all are welcomed and eight stay" {
  set_time_limit(120s)
  with_server(() => {
    greeting = sign_in_line(token_of("101"))
    heard = simulate(only: [], () => tasks.map_index(20, i => send("tablet-{i}", greeting)))
    wait(3s)

    var open = 0
    for i, first in heard {
      lines = first.lines().map(line => Text(line)) + lines_in(write_bytes("tablet-{i}", "", 1ms))
      expect lines[0].contains("welcome")
      if lines[1..] != [replaced] {
        expect lines.size == 1 and is_answered("tablet-{i}")
        open += 1
      }
    }

    expect open == 8
  })
}

// Has the earliest of eight connections watch, and then offers it more than it has room for.
fn clog_first_tablet() {
  sign_in_tablets("101", 0, 8)
  expect send("tablet-0", `{'op':'watch'}`) == ok
  line = post_line(["101"], 24h, body: "x".repeat(16_000))
  for _ in 0..20 { expect is_posted(ask("sato", line)) }
}

test "a replaced connection that's slow to read gets whole lines, and the error last" {
  with_server(() => {
    clog_first_tablet()
    sign_in_tablets("101", 8, 1)
    wait(1s)
    lines = last_lines("tablet-0")
    expect lines.last() == replaced and lines.size > 1
    for line in lines[..lines.size - 1] {
      expect line.starts_with(`{'event':'offer'`) and line.ends_with(`'comments':[]}`)
    }
  })
}

test "a replaced connection is closed even if it isn't reading" {
  with_server(() => {
    clog_first_tablet()
    sign_in_tablets("101", 8, 1)
    wait(3s)

    // If the server were still waiting to write, this would let it finish.
    expect not last_lines("tablet-0").has(replaced)
  })
}

table Person | name_in_token: Str {
  resident   | "101"
  neighbor   | "102"
  organizer  | namesake
}

type Several = Int where 1 <= it <= 9
type Position = Int where 0 <= it < 8

type Visit =
  | sign_in(Person, Several)
  | watch(Person, Position)
  | hang_up(Person, Position)
  | overflow(Person, Position)
  | guess

type Visits = List<Visit> where it.size <= 10

// Returns each person's connections that should be open after these visits, earliest first.
fn play_visits(visits: [Visit]) -> Map<Person, List<Text>> {
  var open = Map.of(Person.all, person => (person, List<Text>())), count = 0
  for visit in visits {
    match visit {
      :sign_in(person, times) => for _ in 0..times {
        sign_in_tablets(person.name_in_token, count, 1)
        open[person].push("tablet-{count}")
        count += 1
        if open[person].size > 8 { expect last_lines(open[person].remove(0)) == [replaced] }
      }
      :watch(person, at) => if at < open[person].size {
        expect send(open[person][at], `{'op':'watch'}`) == ok
      }
      :hang_up(person, at) => if at < open[person].size { close(open[person].remove(at)) }
      :overflow(person, at) => if at < open[person].size {
        expect is_error(send(open[person].remove(at), "x".repeat(140_000)), "too_long")
      }
      :guess => expect is_error(show_token("a-guess"), "not_signed_in")
    }

    wait(100ms)
  }

  open
}

test "whoever comes and goes, each caller keeps just its newest eight connections" (
  visits: Visits,
) {
  set_time_limit(120s)
  with_server(() => {
    open = play_visits([Visit.sign_in(:resident, 8)] + visits)
    wait(5s)
    for _, connections in open {
      for connection in connections { expect is_answered(connection) }
    }
  })
}

// ## Being replaced partway through a change

// Sends a line without waiting for its reply.
fn send_only(connection: Str, line: Str) {
  expect write_bytes(connection, on_wire(line), 1ms).bytes().is_empty()
}

test "a change that's being saved as its connection is replaced is in the caller's next read" {
  with_server(() => {
    post(["101", "102"])
    sign_in_tablets("101", 0, 8)
    set_disk_fault(:slow(each(1s, 8s)))
    send_only("tablet-0", `{'op':'confirm','notice':1,'comment':'Hello.'}`)

    // Neither the newcomer nor the goodbye waits for the disk.
    began = Clock.now()
    sign_in_tablets("101", 8, 1)
    expect last_lines("tablet-0") == [replaced] and Clock.now() - began < 1s

    expect send("tablet-8", inbox_line) == empty_inbox
    expect column(report(), "comments", "text") == ["Hello."]
  })
}

test "a change that's waiting for its turn as its connection is replaced is never made" {
  with_server(() => {
    post(["101", "102"])
    sign_in_tablets("101", 0, 8)
    set_disk_fault(:slow(each(1s, 8s)))
    send_only("tablet-1", `{'op':'back'}`)
    send_only("tablet-0", `{'op':'confirm','notice':1}`)
    sign_in_tablets("101", 8, 1)

    expect column(send("tablet-8", inbox_line), "notices", "notice") == ["1"]
    wait(20s)
    expect holders() == ["101"] and last_lines("tablet-0") == [replaced]
  })
}

test "a shutdown doesn't wait long for a change, even on a connection that was replaced" {
  with_server(() => {
    sign_in_tablets("101", 0, 8)
    set_disk_fault(:slow(8s))
    send_only("tablet-0", `{'op':'back'}`)
    sign_in_tablets("101", 8, each(0, 1))
    since = checkpoint()
    send_sigterm()
    expect since.exit_codes() == [0] and checkpoint().at - since.at <= 4_000
  })
}

test "whatever fails as a connection is replaced, a confirmation that it acknowledged is kept" {
  set_time_limit(120s)
  with_server(() => {
    post(["101", "102"])
    sign_in_tablets("101", 0, 8)
    (reply, _) = simulate(
      () => tasks.all(
        () => send("tablet-0", `{'op':'confirm','notice':1,'comment':'Hello.'}`),
        () => send("tablet-8", sign_in_line(token_of("101"))),
      )
    )

    was_saved = column(ask("101", inbox_line), "notices", "notice").is_empty()
    expect was_saved or not reply.starts_with(ok)
    wait(10s)
    power_loss()
    start([])
    expect column(report(), "comments", "text") == if was_saved { ["Hello."] } else { [] }
    expect holders() == if was_saved { ["102"] } else { ["101"] }
  })
}
