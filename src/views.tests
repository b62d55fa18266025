// Plays random steps on several notices at once, and compares all that anyone is shown with a plain
// record of what people did. The record doesn't say whose turn it is, which round.tests covers.
import ./feed { Feed }
import ./pace { Timing }
import ./protocol { Event }
import ./roster { test_caller }
import ./state { empty_state, Notice }

const timing = Timing { first_guess: 2h, shortest_turn: 3h }

type Door = a | b | c
type Hours = Int where 1 <= it <= 12
type Number = Int where 1 <= it <= 4

type Step =
  | post(first: Door, others: List<Door>, time_allowed: Hours)
  | confirm(Door, Number, has_comment: Bool)
  | excuse(Door, Number)
  | leave(Door, Hours)
  | come_back(Door)
  | remove(Number)
  | wait(Hours)

type Steps = List<Step> where it.size <= 64

// `reached` has each household that has held the notice or been excused from it.
type Posted {
  route: List<Text>,
  deadline: Moment,
  confirmed: List<Text> = [],
  excused: List<Text> = [],
  comments: List<(Text, Moment, Text)> = [],
  reached: Set<Text> = Set(),
}

fn Posted.unread(self) -> List<Text> {
  @route.filter(name => not @confirmed.has(name) and not @excused.has(name))
}

// A watching tablet, and the notices that its events have told it to show.
type Tablet { name: Text, feed: Feed, showing: Set<Int> = Set() }

type World {
  state: State,
  now: Moment = Moment.epoch(),
  post_count: Int = 0,
  posted: Map<Int, Posted> = Map(),
  away_until: Map<Text, Moment> = Map(),
  tablets: List<Tablet>,
}

fn World.new() -> World {
  tablets = Door.all.map(door => Tablet {
    name: door.name,
    feed: Feed(test_caller(door.name, :household), empty_state()),
  })

  World { state: empty_state(), tablets }
}

// ## Steps

fn World.play(edit self, step: Step) {
  match step {
    :post(first, others, hours) => @post([first] + others, @now + 1h * hours)
    :confirm(door, id, has_comment) => @confirm(door.name, id, has_comment)
    :excuse(door, id) => @excuse(door.name, id)
    :leave(door, hours) => {
      @state.set_away(door.name, @now + 1h * hours, @now)
      @away_until[door.name] = @now + 1h * hours
    }
    :come_back(door) => {
      @state.set_away(door.name, none, @now)
      @away_until.swap_remove(door.name)
    }
    :remove(id) => if @posted.swap_remove(id) is none {
      expect @state.remove(id) fails :missing
    } else {
      @state.remove(id)
    }
    :wait(hours) => @wait_until(@now + 1h * hours)
  }

  @check()
}

fn World.post(edit self, doors: [Door], deadline: Moment) {
  var route = List<Text>()
  for door in doors { route.push_unique(door.name) }

  id = @post_count + 1
  notice = Notice { title: "title {id}", body: "body {id}", organizer: "sato" }
  if @posted.count((_, earlier) => not earlier.unread().is_empty()) == 50 {
    expect @state.post(notice, route, deadline, timing, @now) fails :full
  } else {
    expect @state.post(notice, route, deadline, timing, @now) == id
    @posted[id] = Posted { route, deadline }
    @post_count = id
  }
}

fn World.confirm(edit self, name: Str, id: NoticeId, has_comment: Bool) {
  text: Text = "{name} on {id}"
  if edit @posted.get(id) is some(notice)
      and notice.reached.has(name)
      and notice.unread().has(name) {
    @state.confirm(id, name, if has_comment { text } else { none }, @now)
    notice.confirmed.push(name)
    if has_comment { notice.comments.push((name, @now, text)) }
  } else {
    expect @state.confirm(id, name, text, @now) fails _
  }
}

fn World.excuse(edit self, name: Str, id: NoticeId) {
  if edit @posted.get(id) is some(notice) and notice.unread().has(name) {
    @state.excuse(id, name, @now)
    notice.excused.push(name)
    notice.reached.add(name)
  } else {
    expect @state.excuse(id, name, @now) fails _
  }
}

// Reviews each round when it asks, as the server does.
fn World.wait_until(edit self, end: Moment) {
  loop {
    reviews = @state.notice_ids().filter_map(id => (try @state.round(id).next_review(), id))
    due = reviews.map(review => review.0).min() else break
    if due > end { break }

    expect due > @now
    @now = due
    for (at, id) in reviews {
      if at == due { @state.review(id, due) }
    }

    @check()
  }

  @now = end
}

// ## Checks

fn World.check(edit self) {
  @away_until.retain((_, until) => until > @now)
  expect all_notices(@state).notices.map(heading => Int(heading.notice)) == @posted.keys().sorted()

  var held = Map<Text, List<Int>>()
  for id in @posted.keys().sorted() {
    for name in @checked_holders(id) {
      held.get_or_insert(name, []).push(id)
      @posted[id].reached.add(name)
    }
  }

  for edit tablet in @tablets {
    expected = held.get(tablet.name) else []
    tablet.catch_up(@state)
    expect tablet.showing.keys().sorted() == expected
    expect inbox(@state, tablet.name).notices.map(heading => Int(heading.notice)) == expected
  }

  for door in Door.all {
    for id in 1..=@post_count + 1 { @check_reading(door.name, id) }
  }
}

// Checks a notice's report, and returns who it says is holding a copy.
fn World.checked_holders(self, id: NoticeId) -> List<Text> {
  notice = @posted[id]
  shown = report(@state, id)
  expect shown.title == "title {id}" and shown.deadline == notice.deadline
  expect shown.confirmed == notice.confirmed and shown.excused == notice.excused
  expect as_recorded(shown.comments) == notice.comments
  expect shown.unread.map(entry => entry.household).sorted() == notice.unread().sorted()
  expect (shown.status is :complete) == notice.unread().is_empty()
  expect (shown.status is :circulating) == (@now < notice.deadline and shown.unread.size > 0)

  for entry in shown.unread {
    expect entry.away_until == @away_until.get(entry.household)
    on_copy = shown.unread.filter(other => other.copy_number == entry.copy_number)
    if entry.away_until is none {
      expect on_copy.count(other => other.is_holding) == 1
      expect entry.is_holding or @now < notice.deadline
    } else {
      expect not entry.is_holding
    }
  }

  shown.unread.filter(entry => entry.is_holding).map(entry => entry.household)
}

fn World.check_reading(self, name: Str, id: NoticeId) {
  if @posted.get(id) is some(notice) and notice.route.has(name) {
    if notice.reached.has(name) {
      shown = offer(@state, id, name)
      expect (shown.notice, shown.title, shown.body) == (id, "title {id}", "body {id}")
      expect shown.deadline == notice.deadline and as_recorded(shown.comments) == notice.comments
    } else {
      expect offer(@state, id, name) fails :not_offered
    }
  } else {
    expect offer(@state, id, name) fails :missing
  }
}

fn as_recorded(shown: [Comment]) -> List<(Text, Moment, Text)> {
  shown.map(comment => (comment.household, comment.at, Text(comment.text)))
}

fn Tablet.catch_up(edit self, state: State) {
  while @feed.is_behind(state) {
    match @feed.next_event(state) else panic("a feed that's behind has an event") {
      :offer(shown) =>
        expect shown == offer(state, shown.notice, @name) and @showing.add(shown.notice)
      :moved_on(gone) => expect @showing.swap_remove(gone.notice)
      :report(_) => panic("a tablet was sent a report")
    }
  }

  expect @feed.next_event(state) is none
}

test "whatever happens, what everyone is shown agrees with what people did" (steps: Steps) {
  var world = World()

  // With two notices from the start, most steps have something to act on.
  world.play(:post(:a, [:b, :c], 8))
  world.play(:post(:c, [:a], 3))
  for step in steps { world.play(step) }

  // However it went, every notice comes round to all who are left.
  world.wait_until(world.now + 100h)
  for id, notice in copy world.posted {
    for name in notice.unread() { world.confirm(name, id, true) }
  }

  world.check()
  expect all_notices(world.state).notices.all(heading => heading.status is :complete)
}

test "the record and the server agree at the limit on open notices" {
  var world = World()
  for _ in 0..51 { world.play(:post(:a, [], 1)) }
  world.play(:wait(2))
  world.play(:post(:a, [], 1))
  expect world.post_count == 50

  world.play(:confirm(:a, 1, false))
  world.play(:post(:a, [], 1))
  expect world.post_count == 51
}
