// Plays random steps on several notices at once, and compares all that anyone is shown with a plain
// record of what people did. The record doesn't say whose turn it is, which round.tests covers.
import ./feed { Feed }
import ./pace { History, Timing }
import ./protocol { Event }
import ./roster { test_caller }
import ./round { Status }
import ./sheet { Choice, Choices }
import ./state { empty_state, Notice }

const timing = Timing { first_guess: 2h, shortest_turn: 3h }

type Door = a | b | c
type Hours = Int where 1 <= it <= 12
type Number = Int where 1 <= it <= 4

type Question = no_choices | one_place_each | uneven | partly_limited

// The places for each choice. A `Number` can always name one that isn't there.
fn Question.limits(self) -> List<Int?> {
  match self {
    :no_choices => []
    :one_place_each => [1, 1, 1]
    :uneven => [2, 1]
    :partly_limited => [1, none, none]
  }
}

fn Question.choices(self) -> Choices? {
  limits = @limits()
  Choices.of(List.filled_by(limits.size, i => Choice { label: "{i + 1}", places: limits[i] }))
}

type Step =
  | post(first: Door, others: List<Door>, time_allowed: Hours, Question)
  | confirm(Door, Number, has_comment: Bool, choice: Number)
  | choose(Door, Number, choice: Number)
  | assign(Door, Number, choice: Number)
  | excuse(Door, Number)
  | leave(Door, Hours)
  | come_back(Door)
  | remove(Number)
  | wait(Hours)
  | set_clock_back(Hours)

type Steps = List<Step> where it.size <= 64

// `reached` has each household that has held the notice or been excused from it.
type Posted {
  route: List<Text>,
  posted_at: Moment,
  deadline: Moment,
  limits: List<Int?>,
  answers: Map<Text, Int> = Map(),
  confirmed: List<Text> = [],
  excused: List<Text> = [],
  comments: List<(Text, Moment, Text)> = [],
  reached: Set<Text> = Set(),
}

fn Posted.unread(self) -> List<Text> {
  @route.filter(name => not @confirmed.has(name) and not @excused.has(name))
}

fn Posted.status_at(self, now: Moment) -> Status {
  if @unread().is_empty() { :complete } else if now < @deadline { :circulating } else { :overdue }
}

fn Posted.mark_of(self, name: Str) -> MyMark {
  if @confirmed.has(name) { :confirmed } else if @excused.has(name) { :excused } else { :unread }
}

fn Posted.under(self, choice: Int) -> List<Text> {
  @route.filter(name => @answers.get(name) == choice)
}

fn Posted.is_bad(self, choice: Int?) -> Bool {
  if choice is some(number) { number > @limits.size } else { not @limits.is_empty() }
}

fn Posted.is_full_for(self, name: Str, choice: Int) -> Bool {
  @limits[choice - 1] == @under(choice).count(other => other != name)
}

// A watching tablet, and the notices that its events have told it to show.
type Tablet { name: Text, feed: Feed, showing: Set<Int> = Set() }

type World {
  state: State,
  now: Moment = Moment.epoch(),
  post_count: Int = 0,
  posted: Map<Int, Posted> = Map(),
  away_until: Map<Text, Moment> = Map(),
  learned: Map<Text, History> = Map(),
  tablets: List<Tablet>,
  organizer: Feed,
  reported: Map<Int, Report> = Map(),  // The latest that the organizer's events have shown.
}

fn World.new() -> World {
  tablets = Door.all.map(door => Tablet {
    name: door.name,
    feed: Feed(test_caller(door.name, :household), empty_state()),
  })

  organizer = Feed(test_caller("sato", :organizer), empty_state())
  World { state: empty_state(), tablets, organizer }
}

fn World.absence(self, name: Str) -> Moment? {
  if @away_until.get(name) is some(until) and until > @now { until } else { none }
}

// ## Steps

fn World.play(edit self, step: Step) {
  match step {
    :post(first, others, hours, question) => @post([first] + others, @now + 1h * hours, question)
    :confirm(door, id, has_comment, choice) => {
      // Trying it both ways lets the step succeed whether or not the notice has choices.
      @confirm(door.name, id, has_comment, choice)
      @confirm(door.name, id, has_comment, none)
    }
    :choose(door, id, choice) => @choose(door.name, id, choice)
    :assign(door, id, choice) => @assign(door.name, id, choice)
    :excuse(door, id) => @excuse(door.name, id)
    :leave(door, hours) => {
      @state.set_away(door.name, @now + 1h * hours, @now)
      @away_until[door.name] = @now + 1h * hours
    }
    :come_back(door) => {
      @state.set_away(door.name, none, @now)
      @away_until.swap_remove(door.name)
    }
    :remove(id) => if @posted.swap_remove(id) is none {
      expect @state.remove(id) fails :missing
    } else {
      @state.remove(id)
    }
    :wait(hours) => @wait_until(@now + 1h * hours)
    :set_clock_back(hours) => {
      @now -= 1h * hours
      @state.recover(@now)
    }
  }

  @check()
}

fn World.post(edit self, doors: [Door], deadline: Moment, question: Question) {
  var route = List<Text>()
  for door in doors { route.push_unique(door.name) }

  id = @post_count + 1
  notice = Notice { title: "title {id}", body: "body {id}", organizer: "sato" }
  if @posted.count((_, earlier) => not earlier.unread().is_empty()) == 50 {
    expect @state.post(
      notice,
      route,
      deadline,
      timing,
      @now,
      question.choices(),
    ) fails :too_many_open
  } else {
    expect @state.post(notice, route, deadline, timing, @now, question.choices()) == id
    @posted[id] = Posted { route, posted_at: @now, deadline, limits: question.limits() }
    @post_count = id
  }
}

// Makes a change to a draft, as the store does, and returns its refusal or "ok".
fn attempt(edit state: State, change: fn(edit State) fails Rejection) -> Text {
  var draft = copy state
  change(edit draft) catch reason { return reason.code }
  state = draft
  "ok"
}

// These three follow README.md's table of which refusal comes first.
fn World.reply_to_confirm(self, name: Str, id: Int, choice: Int?) -> Text {
  notice = @posted.get(id) else return "missing"
  if not notice.route.has(name) { return "missing" }
  if not notice.reached.has(name) { return "not_offered" }
  if notice.confirmed.has(name) { return "already_confirmed" }
  if notice.excused.has(name) { return "already_excused" }
  if notice.is_bad(choice) { return "bad_choice" }
  if choice is some(number) and notice.is_full_for(name, number) { "choice_full" } else { "ok" }
}

fn World.reply_to_choose(self, name: Str, id: Int, choice: Int) -> Text {
  notice = @posted.get(id) else return "missing"
  if not notice.route.has(name) { return "missing" }
  if not notice.reached.has(name) { return "not_offered" }
  if notice.excused.has(name) { return "already_excused" }
  if not notice.confirmed.has(name) { return "not_confirmed" }
  if notice.is_bad(choice) { return "bad_choice" }
  if @now >= notice.deadline { return "past" }
  if notice.is_full_for(name, choice) { "choice_full" } else { "ok" }
}

fn World.reply_to_assign(self, name: Str, id: Int, choice: Int) -> Text {
  notice = @posted.get(id) else return "missing"
  if not notice.route.has(name) { return "not_listed" }
  if not notice.excused.has(name) { return "not_excused" }
  if notice.is_bad(choice) { return "bad_choice" }
  if notice.is_full_for(name, choice) { "choice_full" } else { "ok" }
}

// How long the clock says that an unread household has held a notice, which round.tests covers.
fn World.time_held(self, name: Str, id: NoticeId) -> Duration? {
  round = @state.round(id) catch _ { return none }
  round.folders.filter_map(folder => folder.time_held(try folder.position_of(name), @now)).first()
}

fn World.confirm(edit self, name: Str, id: NoticeId, has_comment: Bool, choice: Number?) {
  text: Text = "{name} on {id}"
  (expected, now) = (@reply_to_confirm(name, id, choice), @now)
  delay = @time_held(name, id)
  comment: Text? = if has_comment { text } else { none }
  expect attempt(edit @state, state => state.confirm(id, name, comment, now, choice)) == expected
  if expected != "ok" { return }

  edit notice = @posted[id]
  notice.confirmed.push(name)
  if has_comment { notice.comments.push((name, now, text)) }
  if choice is some(number) { notice.answers[name] = number }
  if delay is some(held) and held <= now - notice.posted_at {
    @learned.get_or_insert(name, History()).record(held)
  }
}

fn World.choose(edit self, name: Str, id: NoticeId, choice: Number) {
  (expected, now) = (@reply_to_choose(name, id, choice), @now)
  expect attempt(edit @state, state => state.choose(id, name, choice, now)) == expected
  if expected == "ok" { @posted[id].answers[name] = choice }
}

fn World.assign(edit self, name: Str, id: NoticeId, choice: Number) {
  expected = @reply_to_assign(name, id, choice)
  expect attempt(edit @state, state => state.assign(id, name, choice)) == expected
  if expected == "ok" { @posted[id].answers[name] = choice }
}

fn World.excuse(edit self, name: Str, id: NoticeId) {
  if edit @posted.get(id) is some(notice) and notice.unread().has(name) {
    @state.excuse(id, name, @now)
    notice.excused.push(name)
    notice.reached.add(name)
  } else {
    expect @state.excuse(id, name, @now) fails _
  }
}

// Reviews each round when it asks, as the server does.
fn World.wait_until(edit self, end: Moment) {
  loop {
    reviews = @state.notice_ids().filter_map(id => (try @state.round(id).next_review(), id))
    due = reviews.map(review => review.0).min() else break
    if due > end { break }

    expect due > @now
    @now = due
    for (at, id) in reviews {
      if at == due { @state.review(id, due) }
    }

    @check()
  }

  @now = end
}

// ## Checks

fn World.check(edit self) {
  expect @state.needing_recovery(@now).is_empty()
  expect all_notices(@state).notices.map(heading => Int(heading.notice)) == @posted.keys().sorted()

  var held = Map<Text, List<Int>>()
  for id in @posted.keys().sorted() {
    for name in @checked_holders(id) {
      held.get_or_insert(name, []).push(id)
      @posted[id].reached.add(name)
    }
  }

  for edit tablet in @tablets {
    expected = held.get(tablet.name) else []
    tablet.catch_up(@state)
    expect tablet.showing.keys().sorted() == expected
    expect inbox(@state, tablet.name).notices.map(heading => Int(heading.notice)) == expected
  }

  for door in Door.all { @check_list(door.name, held.get(door.name) else []) }

  for profile in directory(@state, Door.all.map(door => Text(door.name)), 1h, @now).households {
    expect profile.away_until == @absence(profile.household)
    learned = @learned.get(profile.household) else History()
    expect @state.household(profile.household).history.delays == learned.delays
  }

  while @organizer.is_behind(@state) {
    if @organizer.next_event(@state) is some(:report(shown)) { @reported[shown.notice] = shown }
  }

  for id, notice in @posted {
    if notice.unread().is_empty() { expect @reported[id] == report(@state, id) }
  }

  for door in Door.all {
    for id in 1..=@post_count + 1 { @check_reading(door.name, id) }
  }
}

// Checks a notice's report, and returns who it says is holding a copy.
fn World.checked_holders(self, id: NoticeId) -> List<Text> {
  notice = @posted[id]
  shown = report(@state, id)
  expect shown.title == "title {id}" and shown.deadline == notice.deadline
  expect shown.confirmed == notice.confirmed and shown.excused == notice.excused
  expect as_recorded(shown.comments) == notice.comments
  expect shown.unread.map(entry => entry.household).sorted() == notice.unread().sorted()
  expect (shown.status is :complete) == notice.unread().is_empty()
  expect (shown.status is :circulating) == (@now < notice.deadline and shown.unread.size > 0)

  expect (shown.choices is none) == notice.limits.is_empty()
  expect (shown.choices else []) == List.filled_by(notice.limits.size, i => Tally {
    label: "{i + 1}",
    places: notice.limits[i],
    households: notice.under(i + 1),
  })

  for entry in shown.unread {
    expect entry.away_until == @absence(entry.household)
    on_copy = shown.unread.filter(other => other.copy_number == entry.copy_number)
    if entry.away_until is none {
      expect on_copy.count(other => other.is_holding) == 1
      expect entry.is_holding or @now < notice.deadline
    } else {
      expect not entry.is_holding
    }
  }

  shown.unread.filter(entry => entry.is_holding).map(entry => entry.household)
}

fn World.check_list(self, name: Str, held: [Int]) {
  ids = @posted.keys().sorted().filter(id => @posted[id].reached.has(name))
  expect my_notices(@state, name).notices == ids.map(id => {
    notice = @posted[id]
    Heading {
      notice: id,
      title: "title {id}",
      deadline: notice.deadline,
      status: notice.status_at(@now),
      my_mark: notice.mark_of(name),
      is_holding: held.has(id),
      my_choice: notice.answers.get(name),
    }
  })
}

fn World.check_reading(self, name: Str, id: NoticeId) {
  if @posted.get(id) is some(notice) and notice.route.has(name) {
    if notice.reached.has(name) {
      shown = offer(@state, id, name)
      expect (shown.notice, shown.title, shown.body) == (id, "title {id}", "body {id}")
      expect shown.deadline == notice.deadline and as_recorded(shown.comments) == notice.comments
      expect shown.my_choice == notice.answers.get(name)
      expect (shown.choices is none) == notice.limits.is_empty()
      expect (shown.choices else []) == List.filled_by(notice.limits.size, i => OfferedChoice {
        label: "{i + 1}",
        places: notice.limits[i],
        left: notice.limits[i].map(places => places - notice.under(i + 1).size),
      })
    } else {
      expect offer(@state, id, name) fails :not_offered
    }
  } else {
    expect offer(@state, id, name) fails :missing
  }
}

fn as_recorded(shown: [Comment]) -> List<(Text, Moment, Text)> {
  shown.map(comment => (comment.household, comment.at, Text(comment.text)))
}

fn Tablet.catch_up(edit self, state: State) {
  while @feed.is_behind(state) {
    match @feed.next_event(state) else panic("a feed that's behind has an event") {
      :offer(shown) =>
        expect shown == offer(state, shown.notice, @name) and @showing.add(shown.notice)
      :moved_on(gone) => expect @showing.swap_remove(gone.notice)
      :report(_) => panic("a tablet was sent a report")
    }
  }

  expect @feed.next_event(state) is none
}

// Plays the steps after two notices that ask this question.
fn check_steps(question: Question, steps: [Step]) {
  var world = World()

  // With two notices from the start, most steps have something to act on.
  world.play(:post(:a, [:b, :c], 8, question))
  world.play(:post(:c, [:a], 3, question))
  for step in steps { world.play(step) }

  // However it went, every notice comes round to all who are left, and has a choice with room.
  // This is past every deadline and absence, even if each step set the clock back.
  world.wait_until(world.now + 1_000h)
  for id, notice in copy world.posted {
    for name in notice.unread() {
      for choice in [none, some(1), some(2), some(3)] { world.confirm(name, id, true, choice) }
    }
  }

  world.check()
  expect all_notices(world.state).notices.all(heading => heading.status is :complete)
}

test "whatever happens, what everyone is shown agrees with what people did" (steps: Steps) {
  check_steps(:no_choices, steps)
}

test "whatever happens, the answers and the places left agree with what people did" (
  question: Question,
  steps: Steps,
) {
  check_steps(question, steps)
}

// Random steps seldom fill a choice and then move an answer, so this tries every short way to,
// with a confirmed, an excused and an unread household.
test "after any three answers, whoever gives them, what's shown agrees with what people did" {
  set_time_limit(120s)
  var start = World()
  start.play(:post(:a, [:b, :c], 1, each(:one_place_each, :uneven)))
  start.play(:confirm(:a, 1, false, 1))
  start.play(:excuse(:b, 1))

  var steps: List<Step> = [:wait(1)]
  for choice in 1..=3 {
    steps += [:choose(:a, 1, choice), :assign(:b, 1, choice), :confirm(:c, 1, true, choice)]
  }

  for first in steps {
    for second in steps {
      for third in steps {
        var world = copy start
        for step in [first, second, third] { world.play(step) }
      }
    }
  }
}

test "the record and the server agree at the limit on open notices" {
  var world = World()
  for _ in 0..51 { world.play(:post(:a, [], 1, :no_choices)) }
  world.play(:wait(2))
  world.play(:post(:a, [], 1, :no_choices))
  expect world.post_count == 50

  world.play(:confirm(:a, 1, false, 1))
  world.play(:post(:a, [], 1, :no_choices))
  expect world.post_count == 51
}
