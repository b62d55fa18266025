const start = Moment.epoch()

// Everyone typically takes an hour, and is skipped after two.
fn round_of(listed: List<Text>, time_allowed: Duration = 100h) -> Round {
  Round(listed, start + time_allowed, start, _ => Pace { typical: 1h, patience: 2h }, _ => none)
}

// Reviews the round each time that it asks, as the server does.
fn Round.run_until(edit self, end: Moment) {
  while @next_review() is some(due) and due <= end {
    @review(due)
    expect (@next_review() else due + 1ms) > due
  }
}

test "the notice goes to each household in turn" {
  var round = round_of(["a", "b", "c"])
  for household in ["a", "b", "c"] {
    expect round.holders() == [household] and not round.is_complete()
    _ = round.confirm(household, start)
  }

  expect round.holders().is_empty() and round.is_complete()
}

test "a household confirms only once, and only after it has been offered the notice" {
  var round = round_of(["a", "b"])
  expect round.confirm("b", start) fails :not_offered
  expect round.confirm("z", start) fails :not_listed
  _ = round.confirm("a", start)
  expect round.confirm("a", start) fails :already_confirmed
  expect round.excuse("a", start) fails :already_confirmed
}

test "an excused household is left out, whether or not it holds the notice" {
  var round = round_of(["a", "b", "c"])
  round.excuse("b", start)
  expect round.holders() == ["a"]
  round.excuse("a", start)
  expect round.holders() == ["c"]
  expect round.confirm("a", start) fails :already_excused
  _ = round.confirm("c", start)
  expect round.is_complete()
}

test "a reading delay runs from the household's own offer" {
  var round = round_of(["a", "b", "c"])
  expect round.confirm("a", start + 2h) == 2h
  expect round.confirm("b", start + 5h) == 3h
  expect round.confirm("c", start + 4h) == 0s  // The clock was set back.
}

// ## Skipping

test "a silent household is skipped, stays unread, and gets the notice again after the others" {
  var round = round_of(["a", "b", "c"])
  round.run_until(start + 2h - 1ms)
  expect round.holders() == ["a"]
  round.run_until(start + 2h)
  expect round.holders() == ["b"]

  _ = round.confirm("b", start + 3h)
  _ = round.confirm("c", start + 4h)
  expect round.holders() == ["a"] and not round.is_complete()

  // Its delay is both of its turns, and not the time in between.
  expect round.confirm("a", start + 5h) == 3h
  expect round.is_complete()
}

test "a household that confirms just after it was skipped doesn't cut its neighbor's turn short" {
  var round = round_of(["a", "b", "c"])
  round.run_until(start + 3h)
  expect round.confirm("a", start + 3h) == 2h
  expect round.holders() == ["b"] and round.next_review() == start + 4h
}

test "the last household keeps the notice, even past the deadline" {
  var round = round_of(["a"])
  round.run_until(start + 100h - 1ms)
  expect round.status() is :circulating
  round.run_until(start + 100h)
  expect round.status() is :overdue and round.holders() == ["a"] and round.next_review() is none

  _ = round.confirm("a", start + 200h)
  expect round.status() is :complete
}

test "a household gets a full turn even if the server was down when it should have begun" {
  var round = round_of(["a", "b", "c"])
  round.review(start + 9h)
  expect round.holders() == ["b"] and round.next_review() == start + 11h
}

test "a deadline between two milliseconds is reviewed at the later one" {
  expect round_of(["a"], 1500us).next_review() == start + 2ms
}

// ## Absences

test "a household that's away is skipped at once, and gets the notice when it returns" {
  var round = round_of(["a", "b", "c"])
  expect round.set_away("b", start + 50h, start)
  _ = round.confirm("a", start + 1h)
  expect round.holders() == ["c"]

  // Nobody else is at home, so "c" isn't hurried.
  round.run_until(start + 10h)
  expect round.confirm("c", start + 10h) == 9h
  expect round.holders().is_empty() and not round.is_complete()
  expect round.confirm("b", start + 10h) fails :not_offered

  round.run_until(start + 50h)
  expect round.holders() == ["b"]
  expect round.confirm("b", start + 51h) == 1h
}

test "a holder that leaves hands the notice on, and can come back early" {
  var round = round_of(["a", "b"])
  expect round.set_away("a", start + 50h, start + 1m)
  expect round.holders() == ["b"]
  expect round.set_away("a", none, start + 2m)
  expect round.holders() == ["b"]
  _ = round.confirm("b", start + 3m)
  expect round.holders() == ["a"]
  expect not round.set_away("b", start + 50h, start + 4m)
}

test "saying again that a household is away, or at home, leaves nothing to save" {
  var round = round_of(["a", "b"])
  expect not round.set_away("a", none, start)
  expect round.set_away("a", start + 50h, start)
  expect not round.set_away("a", start + 50h, start + 1m)
  expect round.set_away("a", start + 51h, start + 2m)
}

test "an absence that outlasts the deadline leaves the notice overdue" {
  var round = round_of(["a"])
  expect round.set_away("a", start + 1_000_000h, start)
  round.run_until(start + 999_999h)
  expect round.status() is :overdue and round.marks.is_empty()
}

// ## Splitting

fn Round.queues(self) -> List<Text> {
  @folders.map(folder => folder.queue.map(reader => reader.household).join(""))
}

test "a round is split from the start if it's too long, and only then" {
  listed: List<Text> = ["a", "b", "c", "d", "e", "f"]
  expect round_of(listed, 6h).queues() == ["abcdef"]
  expect round_of(listed, 6h - 1ms).queues() == ["abc", "def"]
  expect round_of(listed, 2h).queues() == ["ab", "cd", "ef"]
  expect round_of(listed, 1ms).holders() == listed
}

test "a round is split when a slow holder has used up the spare time, and the holder keeps it" {
  var round = round_of(["a", "b", "c", "d", "e"], 5.5h)
  round.run_until(start + 1.5h - 1ms)
  expect round.queues() == ["abcde"]
  round.run_until(start + 1.5h)
  expect round.queues() == ["abc", "de"] and round.holders() == ["a", "d"]

  _ = round.confirm("d", start + 1.6h)
  expect round.marks.map(mark => mark.copy_number) == [2]
}

test "a household that's away causes no split until it returns" {
  var round = Round(
    ["a", "b", "c"],
    start + 1.5h,
    start,
    _ => Pace { typical: 1h, patience: 2h },
    name => if name == "a" { none } else { start + 20m },
  )
  expect round.queues() == ["abc"]
  round.run_until(start + 20m)
  expect round.holders() == ["a", "b", "c"]
}

test "by the deadline, everyone at home has a copy" {
  var round = round_of(["a", "b", "c", "d"])
  expect round.set_away("c", start + 200h, start)
  round.run_until(start + 100h)
  expect round.holders().sorted() == ["a", "b", "d"] and round.marks.is_empty()
}

// ## Whole rounds, with random households

type Minutes = Int where 1 <= it <= 600
type Door = Int where 0 <= it < 6

fn names_up_to(count: Size) -> List<Text> { List.filled_by(count, i => "{i}") }

// Plays a round in which each household confirms once it has held the notice for its typical delay,
// unless it's the silent one. The first few begin with these absences. Stops at the deadline.
fn play(
  delays: [Duration],
  time_allowed: Duration,
  silent: Str = "",
  absences: [Duration] = [],
) -> Round {
  names = names_up_to(delays.size)
  delay_of = Map.of_pairs(List.filled_by(names.size, i => (names[i], delays[i])))
  var round = Round(
    names,
    start + time_allowed,
    start,
    name => Pace { typical: delay_of[name], patience: delay_of[name] * 2 },
    name => start + try absences.get(try names.find(name)),
  )

  loop {
    readings = round.folders.filter_map(folder => {
      name = (try folder.holder()).household
      if name == silent { none } else { ((try folder.offered_at) + delay_of[name], name) }
    })

    // Several households may confirm at the deadline itself, after the first has made it overdue.
    due = min(round.next_review() else round.deadline, round.deadline)

    // Ties go in the order of the list, where "10" comes after "9".
    if readings.min_by(((at, name)) => (at, name.size, name[..])) is some((at, name))
        and at <= due {
      _ = round.confirm(name, at)
    } else if round.status() is :circulating {
      round.review(due)
    } else {
      return round
    }
  }
}

test "readers who keep their pace meet the deadline, on one copy if that's enough" (
  first: Minutes,
  others: List<Minutes>,
  spare: Minutes,
) {
  delays = ([first] + others).map(minutes => 1m * minutes)
  slowest = delays.max() else panic("there's a first")
  time_allowed = slowest + 1m * (spare - 1)
  var total = 0s
  for delay in delays { total += delay }

  round = play(delays, time_allowed)
  expect round.is_complete() and round.marks.all(mark => mark.at <= start + time_allowed)
  expect (round.folders.size == 1) == (total <= time_allowed)
}

test "a silent household makes nobody else miss the deadline" (
  first: Minutes,
  others: List<Minutes>,
  spare: Minutes,
  door: Door,
) {
  delays = ([first] + others).map(minutes => 1m * minutes)
  time_allowed = (delays.max() else panic("there's a first")) + 1m * (spare - 1)
  silent: Text = "{door % delays.size}"

  round = play(delays, time_allowed, silent)
  expect round.holders() == [silent] and round.status() is :overdue
  expect round.marks.size == delays.size - 1
  expect round.marks.all(mark => mark.at <= start + time_allowed)
}

test "each household that's back in time to read at its pace meets the deadline" (
  first: (Minutes, Minutes),
  others: List<(Minutes, Minutes, Bool)>,
  time: Minutes,
) {
  delays = [1m * first.0] + others.map(other => 1m * other.0)
  absences = [1m * first.1] + others.map(other => if other.2 { 1m * other.1 } else { 0s })
  time_allowed = 2m * time

  round = play(delays, time_allowed, absences: absences)
  for door, delay in delays {
    is_in_time = round.marks.any(mark => mark.household == "{door}" and mark.at <= round.deadline)
    expect is_in_time == (absences[door] + delay <= time_allowed)
  }
}

test "a household that's away throughout changes nothing for its neighbors" (
  first: Minutes,
  others: List<Minutes>,
  time: Minutes,
  door: Door,
) {
  delays = ([first] + others).map(minutes => 1m * minutes)
  position = door % (delays.size + 1)
  absences = List.filled(position, 0s) + [1_000h]
  with_it = play(delays[..position] + [1h] + delays[position..], 2m * time, absences: absences)
  without_it = play(delays, 2m * time)

  expect with_it.marks.map(mark => mark.at) == without_it.marks.map(mark => mark.at)
  expect with_it.folders.size == without_it.folders.size
}

type Step =
  | confirm(Door)
  | excuse(Door)
  | leave(Door, Minutes)
  | come_back(Door)
  | wait(Minutes)
  | set_clock_back(Minutes)

// What the households and the organizer know, from what they did and what their tablets showed.
type Witness {
  marks: List<(Text, Outcome)> = [],
  shown_to: Set<Text> = Set(),
  away_until: Map<Text, Moment> = Map(),
}

fn Witness.has_marked(self, name: Str) -> Bool { @marks.any(mark => mark.0 == name) }

fn Witness.observe(edit self, round: Round, now: Moment) {
  @away_until.retain((_, until) => until > now)
  @shown_to.extend(round.holders())

  unread = round.listed.filter(name => not @has_marked(name))
  at_home = unread.filter(name => not @away_until.has(name))
  expect round.marks.map(mark => (mark.household, mark.outcome)) == @marks
  expect round.is_complete() == unread.is_empty()
  expect round.queues().join("").char_list().sorted() == unread.join("").char_list()
  expect round.holders().all(name => at_home.has(name))
  expect round.holders().is_empty() == at_home.is_empty()
  if now >= round.deadline { expect round.holders().sorted() == at_home }
}

// Lets time pass, with a review whenever the round asks for one.
fn Witness.wait(edit self, edit round: Round, edit now: Moment, end: Moment) {
  while round.next_review() is some(due) and due <= end {
    expect due > now
    now = due
    round.review(now)
    @observe(round, now)
  }

  now = end
}

test "whatever happens, the round agrees with what people did" (steps: List<Step>, time: Minutes) {
  var round = round_of(names_up_to(6), 2m * time), witness = Witness {}, now = start
  witness.observe(round, now)
  for step in steps {
    match step {
      :confirm(door) => if witness.shown_to.has("{door}") and not witness.has_marked("{door}") {
        _ = round.confirm("{door}", now)
        witness.marks.push(("{door}", :confirmed))
      } else {
        expect round.confirm("{door}", now) fails _
      }
      :excuse(door) => if not witness.has_marked("{door}") {
        round.excuse("{door}", now)
        witness.marks.push(("{door}", :excused))
      }
      :leave(door, minutes) => {
        witness.away_until["{door}"] = now + 1m * minutes
        _ = round.set_away("{door}", now + 1m * minutes, now)
      }
      :come_back(door) => {
        witness.away_until.swap_remove("{door}")
        _ = round.set_away("{door}", none, now)
      }
      :wait(minutes) => witness.wait(edit round, edit now, now + 1m * minutes)
      :set_clock_back(minutes) => now -= 1m * minutes
    }

    witness.observe(round, now)
  }

  // However it went, the notice comes round to everyone who's left.
  witness.wait(edit round, edit now, now + 10_000h)
  for name in round.holders() { _ = round.confirm(name, now) }
  expect round.is_complete()
}

// ## Loading

fn is_loaded(damage: fn(edit SavedRound)) -> Bool {
  var round = round_of(["a", "b", "c"], 2h)
  _ = round.confirm("a", start)
  var saved = round.stand_in()
  damage(edit saved)
  Round.from_stand_in(saved) is not none
}

test "a saved round isn't loaded if a household is missing, repeated or kept waiting" {
  expect is_loaded(_ => {})
  expect not is_loaded(saved => saved.marks.clear())
  expect not is_loaded(saved => saved.marks.push(copy saved.marks[0]))
  expect not is_loaded(saved => saved.folders.push(copy saved.folders[0]))
  expect not is_loaded(saved => { saved.listed = ["a", "b"] })
  expect not is_loaded(saved => { saved.folders[0] = Folder(copy saved.folders[0].queue) })
}
