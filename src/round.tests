const start = Moment.epoch()

// Everyone typically takes an hour, and is skipped after two.
fn round_of(listed: List<Text>, time_allowed: Duration = 100h) -> Round {
  Round(listed, start + time_allowed, start, _ => Pace { typical: 1h, patience: 2h }, _ => none)
}

// Reviews the round each time that it asks, as the server does.
fn Round.run_until(edit self, end: Moment) {
  while @next_review() is some(due) and due <= end {
    @review(due)
    expect (@next_review() else due + 1ms) > due
  }
}

test "the notice goes to each household in turn" {
  var round = round_of(["a", "b", "c"])
  for household in ["a", "b", "c"] {
    expect round.holders() == [household] and not round.is_complete()
    _ = round.confirm(household, start)
  }

  expect round.holders().is_empty() and round.is_complete()
}

test "a household confirms only once, and only after it has been offered the notice" {
  var round = round_of(["a", "b"])
  expect round.confirm("b", start) fails :not_offered
  expect round.confirm("z", start) fails :not_listed
  _ = round.confirm("a", start)
  expect round.confirm("a", start) fails :already_confirmed
  expect round.excuse("a", start) fails :already_confirmed
}

test "an excused household is left out, whether or not it holds the notice" {
  var round = round_of(["a", "b", "c"])
  round.excuse("b", start)
  expect round.holders() == ["a"]
  round.excuse("a", start)
  expect round.holders() == ["c"]
  expect round.confirm("a", start) fails :already_excused
  _ = round.confirm("c", start)
  expect round.is_complete()
}

test "a reading delay runs from the household's own offer" {
  var round = round_of(["a", "b", "c"])
  expect round.confirm("a", start + 2h) == 2h
  expect round.confirm("b", start + 5h) == 3h
  expect round.confirm("c", start + 4h) == 0s  // The clock was set back.
}

// ## Skipping

test "a silent household is skipped, stays unread, and gets the notice again after the others" {
  var round = round_of(["a", "b", "c"])
  round.run_until(start + 2h - 1ms)
  expect round.holders() == ["a"]
  round.run_until(start + 2h)
  expect round.holders() == ["b"]

  _ = round.confirm("b", start + 3h)
  _ = round.confirm("c", start + 4h)
  expect round.holders() == ["a"] and not round.is_complete()

  // Its delay is both of its turns, and not the time in between.
  expect round.confirm("a", start + 5h) == 3h
  expect round.is_complete()
}

test "a household that confirms just after it was skipped doesn't cut its neighbor's turn short" {
  var round = round_of(["a", "b", "c"])
  round.run_until(start + 3h)
  expect round.confirm("a", start + 3h) == 2h
  expect round.holders() == ["b"] and round.next_review() == start + 4h
}

test "the last household keeps the notice, even past the deadline" {
  var round = round_of(["a"])
  round.run_until(start + 100h - 1ms)
  expect round.status() is :circulating
  round.run_until(start + 100h)
  expect round.status() is :overdue and round.holders() == ["a"] and round.next_review() is none

  _ = round.confirm("a", start + 200h)
  expect round.status() is :complete
}

test "a household gets a full turn even if the server was down when it should have begun" {
  var round = round_of(["a", "b", "c"])
  round.review(start + 9h)
  expect round.holders() == ["b"] and round.next_review() == start + 11h
}

test "a deadline between two milliseconds is reviewed at the later one" {
  expect round_of(["a"], 1500us).next_review() == start + 2ms
}

// ## Absences

test "a household that's away is skipped at once, and gets the notice when it returns" {
  var round = round_of(["a", "b", "c"])
  expect round.set_away("b", start + 50h, start)
  _ = round.confirm("a", start + 1h)
  expect round.holders() == ["c"]

  // Nobody else is at home, so "c" isn't hurried.
  round.run_until(start + 10h)
  expect round.confirm("c", start + 10h) == 9h
  expect round.holders().is_empty() and not round.is_complete()
  expect round.confirm("b", start + 10h) fails :not_offered

  round.run_until(start + 50h)
  expect round.holders() == ["b"]
  expect round.confirm("b", start + 51h) == 1h
}

test "a holder that leaves hands the notice on, and can come back early" {
  var round = round_of(["a", "b"])
  expect round.set_away("a", start + 50h, start + 1m)
  expect round.holders() == ["b"]
  expect round.set_away("a", none, start + 2m)
  expect round.holders() == ["b"]
  _ = round.confirm("b", start + 3m)
  expect round.holders() == ["a"]
  expect not round.set_away("b", start + 50h, start + 4m)
}

test "an absence that outlasts the deadline leaves the notice overdue" {
  var round = round_of(["a"])
  expect round.set_away("a", start + 1_000_000h, start)
  round.run_until(start + 999_999h)
  expect round.status() is :overdue and round.marks.is_empty()
}

// ## Splitting

fn Round.queues(self) -> List<Text> {
  @folders.map(folder => folder.queue.map(reader => reader.household).join(""))
}

test "a round is split from the start if it's too long, and only then" {
  listed: List<Text> = ["a", "b", "c", "d", "e", "f"]
  expect round_of(listed, 6h).queues() == ["abcdef"]
  expect round_of(listed, 6h - 1ms).queues() == ["abc", "def"]
  expect round_of(listed, 2h).queues() == ["ab", "cd", "ef"]
  expect round_of(listed, 1ms).holders() == listed
}

test "a round is split when a slow holder has used up the spare time, and the holder keeps it" {
  var round = round_of(["a", "b", "c", "d", "e"], 5.5h)
  round.run_until(start + 1.5h - 1ms)
  expect round.queues() == ["abcde"]
  round.run_until(start + 1.5h)
  expect round.queues() == ["abc", "de"] and round.holders() == ["a", "d"]

  _ = round.confirm("d", start + 1.6h)
  expect round.marks.map(mark => mark.copy_number) == [2]
}

test "a household that's away causes no split until it returns" {
  var round = Round(
    ["a", "b", "c"],
    start + 1.5h,
    start,
    _ => Pace { typical: 1h, patience: 2h },
    name => if name == "a" { none } else { start + 20m },
  )
  expect round.queues() == ["abc"]
  round.run_until(start + 20m)
  expect round.holders() == ["a", "b", "c"]
}

test "by the deadline, everyone at home has a copy" {
  var round = round_of(["a", "b", "c", "d"])
  expect round.set_away("c", start + 200h, start)
  round.run_until(start + 100h)
  expect round.holders().sorted() == ["a", "b", "d"] and round.marks.is_empty()
}
