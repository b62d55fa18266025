// These tests break each rule in `State.rules` and `check_author` on purpose, which the requests
// never do.
import ./pace { Delay }
import ./roster { test_caller }
import ./sheet { Choice }

const start = Moment.epoch()
const timing = Timing { first_guess: 1h, shortest_turn: 1h }

fn State.post_sample(edit self) {
  notice = Notice { title: "t", body: "b", organizer: "o" }
  _ = @post(notice, ["a", "b"], start + 99h, timing, start)
}

fn yes_or_no() -> Choices {
  [Choice { label: "yes", places: 2 }, Choice { label: "no", places: 2 }]
}

fn State.post_question(edit self) {
  notice = Notice { title: "t", body: "b", organizer: "o" }
  _ = @post(notice, ["a", "b", "c"], start + 99h, timing, start, yes_or_no())
}

// The state before and after an edit. It starts with a notice that "a" has commented on, and a
// second with choices, which "a" has answered and "c" is excused from.
fn around(make_edit: fn(edit State) fails Rejection) -> (State, State) {
  var before = State {}
  before.post_sample()
  before.confirm(1, "a", "Thank you.", start)
  before.post_question()
  before.confirm(2, "a", none, start, 1)
  before.excuse(2, "c", start)

  var after = copy before
  make_edit(edit after)
  (before, after)
}

fn is_allowed(make_edit: fn(edit State) fails Rejection) -> Bool {
  (before, after) = around(make_edit)
  var tx = saved_state.fake_tx("", start)
  saved_state.run_rules(before, after, edit tx)
  tx.broken_rule is none
}

test "marks and comments can be added" {
  expect is_allowed(state => state.confirm(1, "b", "Me too.", start))
}

test "a notice's text can't be changed" {
  expect not is_allowed(state => {
    _ = state.notices.update(1, notice => { notice.body = "c" })
  })
}

test "a mark can't be lost" {
  unmarked = Round(["a", "b"], start + 99h, start, _ => History().pace(timing), _ => none)
  expect not is_allowed(state => state.rounds.put(1, unmarked))
  expect not is_allowed(state => state.rounds.remove(1))
}

test "a notice's households and deadline can't be changed" {
  (route, deadline, expected): (Route, Moment, Bool) = each(
    (["a", "b"], start + 99h, true),
    (["a", "b"], start + 100h, false),
    (["a"], start + 99h, false),
    (["a", "b", "c"], start + 99h, false),
  )
  var remade = Round(route, deadline, start, _ => History().pace(timing), _ => none)
  _ = remade.confirm("a", start)
  expect is_allowed(state => state.rounds.put(1, remade)) == expected
}

test "a comment can't be changed or lost" {
  expect not is_allowed(state => state.comments.put((1, "a"), "No."))
  expect not is_allowed(state => state.comments.remove((1, "a")))
}

test "a notice can be removed, and nothing of it is left" {
  expect is_allowed(state => {
    state.remove(1)
    state.remove(2)
    expect state.rounds.size() == 0 and state.comments.size() == 0 and state.sheets.size() == 0
  })
}

test "answers can be added and changed" {
  expect is_allowed(state => state.confirm(2, "b", none, start, 1))
  expect is_allowed(state => state.choose(2, "a", 2, start))
  expect is_allowed(state => state.assign(2, "c", 2))
}

test "a notice's choices can't be changed, dropped or added later" {
  var reordered = Sheet(yes_or_no().reversed())
  reordered.record("a", 1)
  expect not is_allowed(state => state.sheets.put(2, reordered))
  expect not is_allowed(state => state.sheets.remove(2))
  expect not is_allowed(state => state.sheets.put(1, Sheet(yes_or_no())))
}

test "an answer can't be lost, or left out of a confirmation" {
  expect not is_allowed(state => state.sheets.put(2, Sheet(yes_or_no())))
  expect not is_allowed(state => {
    _ = state.rounds.update(2, round => { _ = round.confirm("b", start) })
  })
}

// ## Learning

test "a delay isn't learned if it's longer than the notice has been posted, unless that's unknown" {
  (early, posted_at, expected): (Duration, Moment?, List<Delay>) =
    each((0ms, start, [1h]), (1ms, start, []), (1ms, none, [1h + 1ms]))
  var state = State {}
  state.post_sample()
  state.notices.put(1, Notice { ..state.notice(1), posted_at })
  state.confirm(1, "a", none, start - early)
  state.confirm(1, "b", "Me too.", start + 1h)
  expect state.household("b").history.delays == expected
  expect state.round(1).is_complete() and state.comment(1, "b") == "Me too."
}

// ## Authors

// Returns those who may make an edit, of two households, an organizer named "b" and the server.
fn allowed_authors(make_edit: fn(edit State) fails Rejection) -> List<Text> {
  (before, after) = around(make_edit)
  authors: List<(Text, Caller?)> = [
    ("a", test_caller("a", :household)),
    ("b", test_caller("b", :household)),
    ("organizer", test_caller("b", :organizer)),
    ("server", none),
  ]

  var allowed = List<Text>()
  for (label, author) in authors {
    var tx = saved_state.fake_tx("", start)
    tx.skip_proof()
    check_author(before, after, author, edit tx)
    if tx.broken_rule is none { allowed.push(label) }
  }

  allowed
}

test "only a household itself may confirm, comment or be away" {
  expect allowed_authors(state => state.confirm(1, "b", "Me too.", start)) == ["b"]
  expect allowed_authors(state => state.comments.put((1, "b"), "Me too.")) == ["b"]
  expect allowed_authors(state => state.set_away("b", start + 1h, start)) == ["b"]

  // This adds the mark alone, so that no other rule can be the one that refuses it.
  marking = allowed_authors(state => {
    _ = state.rounds.update(1, round => { _ = round.confirm("b", start) })
  })

  expect marking == ["b"]
}

test "only an organizer may post, excuse or remove" {
  expect allowed_authors(state => state.post_sample()) == ["organizer"]
  expect allowed_authors(state => state.excuse(1, "b", start)) == ["organizer"]
  expect allowed_authors(state => state.remove(1)) == ["organizer"]
}

test "only a household changes its answer, or an organizer if it's excused, and nobody if unread" {
  expect allowed_authors(state => state.record_answer(2, "a", 2)) == ["a"]
  expect allowed_authors(state => state.record_answer(2, "c", 2)) == ["organizer"]
  expect allowed_authors(state => state.record_answer(2, "b", 2)).is_empty()
  expect allowed_authors(state => state.confirm(2, "b", none, start, 2)) == ["b"]
}

test "the server may move a round on" {
  expect allowed_authors(state => state.review(1, start + 100h)).has("server")
}

// Lets other tests begin as a new server does.
pub fn empty_state() -> State { State {} }
