const start = Moment.epoch()

fn round_of(listed: List<Text>) -> Round { Round(listed, start + 100h, start) }

test "the notice goes to each household in turn" {
  var round = round_of(["a", "b", "c"])
  for household in ["a", "b", "c"] {
    expect round.holders() == [household] and not round.is_complete()
    _ = round.confirm(household, start)
  }

  expect round.holders().is_empty() and round.is_complete()
}

test "a household confirms only once, and only after it has been offered the notice" {
  var round = round_of(["a", "b"])
  expect round.confirm("b", start) fails :not_offered
  expect round.confirm("z", start) fails :not_listed
  _ = round.confirm("a", start)
  expect round.confirm("a", start) fails :already_confirmed
  expect round.excuse("a", start) fails :already_confirmed
}

test "an excused household is left out, whether or not it holds the notice" {
  var round = round_of(["a", "b", "c"])
  round.excuse("b", start)
  expect round.holders() == ["a"]
  round.excuse("a", start)
  expect round.holders() == ["c"]
  expect round.confirm("a", start) fails :already_excused
  _ = round.confirm("c", start)
  expect round.is_complete()
}

test "a reading delay runs from the household's own offer" {
  var round = round_of(["a", "b", "c"])
  expect round.confirm("a", start + 2h) == 2h
  expect round.confirm("b", start + 5h) == 3h
  expect round.confirm("c", start + 4h) == 0s  // The clock was set back.
}
