// These tests break each rule in `State.rules` on purpose, which the requests never do.
const start = Moment.epoch()
const timing = Timing { first_guess: 1h, shortest_turn: 1h }

// Returns whether the rules allow this edit, starting from a notice that "a" has commented on.
fn is_allowed(make_edit: fn(edit State) fails Rejection) -> Bool {
  var before = State {}
  _ = before.post(
    Notice { title: "t", body: "b", organizer: "o" },
    ["a", "b"],
    start + 99h,
    timing,
    start,
  )
  before.confirm(1, "a", "Thank you.", start)

  var after = copy before, tx = saved_state.fake_tx("", start)
  make_edit(edit after)
  saved_state.run_rules(before, after, edit tx)
  tx.broken_rule is none
}

test "marks and comments can be added" {
  expect is_allowed(state => state.confirm(1, "b", "Me too.", start))
}

test "a notice's text can't be changed" {
  expect not is_allowed(state => {
    _ = state.notices.update(1, notice => { notice.body = "c" })
  })
}

test "a mark can't be lost" {
  unmarked = Round(["a", "b"], start + 99h, start, _ => History().pace(timing), _ => none)
  expect not is_allowed(state => state.rounds.put(1, unmarked))
  expect not is_allowed(state => state.rounds.remove(1))
}

test "a notice's households and deadline can't be changed" {
  (route, deadline, expected): (Route, Moment, Bool) = each(
    (["a", "b"], start + 99h, true),
    (["a", "b"], start + 100h, false),
    (["a"], start + 99h, false),
    (["a", "b", "c"], start + 99h, false),
  )
  var remade = Round(route, deadline, start, _ => History().pace(timing), _ => none)
  _ = remade.confirm("a", start)
  expect is_allowed(state => state.rounds.put(1, remade)) == expected
}

test "a comment can't be changed or lost" {
  expect not is_allowed(state => state.comments.put((1, "a"), "No."))
  expect not is_allowed(state => state.comments.remove((1, "a")))
}

test "a notice can be removed, and nothing of it is left" {
  expect is_allowed(state => {
    state.remove(1)
    expect state.rounds.size() == 0 and state.comments.size() == 0
  })
}

// Lets other tests begin as a new server does.
pub fn empty_state() -> State { State {} }
