fn typical_after(delays: [Duration]) -> Duration {
  var history = History()
  for delay in delays { history.record(delay) }

  history.typical(8h)
}

test "the first guess stands until two quicker readings or one slower one" {
  expect typical_after([]) == 8h
  expect typical_after([1h]) == 8h
  expect typical_after([1h, 2h]) == 2h
  expect typical_after([20h]) == 20h
}

test "one forgotten notice doesn't change a habit" {
  expect typical_after([1h, 1h, 1h, 500h]) == 1h
}

test "a new habit replaces an old one after four notices" {
  old_habit = List.filled(50, 30h)
  expect typical_after(old_habit + [1h, 1h, 1h]) == 30h
  expect typical_after(old_habit + [1h, 1h, 1h, 1h]) == 1h
}

test "an instant reading counts as a millisecond" { expect typical_after([0s, 0s]) == 1ms }

test "a turn lasts twice the typical delay, or the shortest turn if that's longer" {
  expect History().pace(Timing { first_guess: 8h, shortest_turn: 12h }).patience == 16h
  expect History().pace(Timing { first_guess: 5m, shortest_turn: 12h }).patience == 12h
}
