// One copy of a notice, and the households that it has yet to visit. This module decides who holds
// the copy. It knows nothing of who has read the notice, so it can't mark anyone as having read it.
must only panic explicitly

import server/store
import ./pace { Pace }
import ./plan

pub data Reader {
  household: Text,
  pace: Pace,
  away_until: Moment?,  // The round's copy of an absence, which `pass_on` clears when it ends.
  was_offered: Bool = false,
  skips: Int = 0,
  held_before: Duration = 0s,  // The length of its earlier turns.
}

pub fn Reader.is_home(self) -> Bool { @away_until is none }

fn Reader.need(self) -> Duration {
  if @is_home() { @pace.typical } else { 0s }
}

// If `offered_at` is set, the first in the queue has held the folder since then.
pub type Folder { pub readonly queue: List<Reader>, pub readonly offered_at: Moment? = none }
  claim if @offered_at is not none { @queue.size > 0 and @queue[0].was_offered }

pub Folder is store.Row

pub fn Folder.new(queue: List<Reader>) -> Folder { Folder { queue } }

// How many times a household is in the queue.
pub spec fn Folder.places_of(self, household: Str) -> Int {
  @queue.count(reader => reader.household == household)
}

// Whether a household is in the queue, with no absence that lasts beyond `now`.
pub spec fn Folder.has_at_home(self, household: Str, now: Moment) -> Bool {
  any reader in @queue {
    reader.household == household and (reader.away_until else now) <= now
  }
}

// If anyone in the queue is at home, a household that's at home is holding the folder.
pub fn Folder.is_moving(self) -> Bool {
  if @offered_at is none {
    @queue.all(reader => reader.away_until is not none)
  } else {
    @queue.size > 0 and @queue[0].away_until is none and @queue[0].was_offered
  }
}

pub fn Folder.position_of(self, household: Str) -> Size? {
  @queue.find_where(reader => reader.household == household)
}

pub fn Folder.holder(self) -> read Reader? {
  if @offered_at is none { return none }
  @queue[0]
}

// How long the household at this position has had the folder, in all of its turns.
pub fn Folder.time_held(self, position: Size, now: Moment) -> Duration {
  require position < @queue.size

  @queue[position].held_before + if position == 0 { @turn_so_far(now) } else { 0s }
}

fn Folder.turn_so_far(self, now: Moment) -> Duration {
  since = @offered_at else return 0s
  max(now - since, 0s)  // The clock may have been set back.
}

// When the holder will be skipped. It keeps the folder for as long as nobody else is at home.
fn Folder.turn_end(self) -> Moment? {
  since = try @offered_at
  if @has_neighbor_waiting() { since + @queue[0].pace.patience } else { none }
}

fn Folder.has_neighbor_waiting(self) -> Bool {
  @offered_at is not none and @queue[1..].any(reader => reader.is_home())
}

// How much longer each household in the queue is expected to take. One that's away takes no time
// for now, since the folder is planned again when it returns.
fn Folder.needs(self, now: Moment) -> List<Duration> {
  var needs = @queue.map(reader => reader.need())

  // A holder that's slower than usual may confirm at any moment.
  if @offered_at is not none { needs[0] = max(needs[0] - @turn_so_far(now), 1ms) }
  needs
}

// When the holder will have left too little time for those behind it.
fn Folder.split_time(self, deadline: Moment) -> Moment? {
  if not @has_neighbor_waiting() { return none }
  var latest = deadline
  for reader in @queue[1..] { latest -= reader.need() }

  latest
}

// The next time at which the folder needs attention, if nobody does anything meanwhile.
pub fn Folder.next_review(self, deadline: Moment) -> Moment? {
  var times = @queue.filter_map(reader => reader.away_until)
  if @turn_end() is some(end) { times.push(end) }
  if @split_time(deadline) is some(latest) { times.push(latest) }
  times.min()
}

// Takes a household out of the queue. If it was the holder, nobody is until `pass_on`.
pub fn Folder.remove(edit self, position: Size) {
  require position < @queue.size
  claim @queue == (old @queue)[..position] + (old @queue)[position + 1..]

  if position == 0 { @offered_at = none }
  _ = @queue.remove(position)
}

// Records an absence, or with none its end. It takes effect at `pass_on`.
pub fn Folder.set_away(edit self, position: Size, until: Moment?) {
  require position < @queue.size

  @queue[position].away_until = until
}

// Records each absence that `absence_of` knows of. They take effect at `pass_on`.
pub fn Folder.restore_absences(edit self, absence_of: fn(Str) -> Moment?) {
  claim every household: Text { @places_of(household) == (old self).places_of(household) }
  claim every reader in @queue {
    if absence_of(reader.household) is some(until) { reader.away_until == until }
  }

  for edit reader in @queue {
    if absence_of(reader.household) is some(until) { reader.away_until = until }
  }
}

// Offers the folder to the next household that's at home, unless one is holding it and still has
// time. If they're all away, nobody holds it.
pub fn Folder.pass_on(edit self, now: Moment) {
  claim every household: Text { @places_of(household) == (old self).places_of(household) }
  claim @is_moving()
  claim every household: Text {
    if @has_at_home(household, now) { (old self).has_at_home(household, now) }
  }

  @end_absences(now)
  if @is_turn_over(now) {
    @queue[0].held_before += @turn_so_far(now)
    @offered_at = none
    @skip_first()
  }

  if @offered_at is none { @offer(now) }
}

fn Folder.end_absences(edit self, now: Moment) {
  claim every household: Text { @places_of(household) == (old self).places_of(household) }

  for edit reader in @queue {
    if reader.away_until is some(until) and until <= now { reader.away_until = none }
  }
}

fn Folder.offer(edit self, now: Moment) {
  require @offered_at is none
  claim every household: Text { @places_of(household) == (old self).places_of(household) }
  claim @is_moving()
  claim every household: Text {
    if @has_at_home(household, now) { (old self).has_at_home(household, now) }
  }

  if not @queue.any(reader => reader.is_home()) { return }
  while not @queue[0].is_home() { @skip_first() }

  @queue[0].was_offered = true
  @offered_at = now
}

fn Folder.is_turn_over(self, now: Moment) -> Bool {
  holder = @holder() else return false
  not holder.is_home() or (@turn_end() is some(end) and now >= end)
}

// A skipped household goes to the back, so that the folder circles back to it.
fn Folder.skip_first(edit self) {
  require @queue.size > 0 and @offered_at is none
  claim every household: Text { @places_of(household) == (old self).places_of(household) }

  var reader = @queue.remove(0)
  reader.skips += 1
  @queue.push(reader)
}

// If the queue would miss the deadline, moves its later parts to new folders, which this offers and
// returns. Call `pass_on` first.
pub fn Folder.split(edit self, deadline: Moment, now: Moment) -> List<Folder> {
  claim every household: Text {
    @places_of(household) + result.sum(extra => extra.places_of(household))
      == (old self).places_of(household)
  }

  claim if (old self).is_moving() { @is_moving() }
  claim every extra in result { extra.is_moving() }
  claim every household: Text {
    if @has_at_home(household, now) or result.any(extra => extra.has_at_home(household, now)) {
      (old self).has_at_home(household, now)
    }
  }

  var extras = List<Folder>()
  for _, cut in reverse plan.cuts(@needs(now), deadline - now) {
    var extra = Folder(@queue.split_off(cut))
    extra.pass_on(now)
    extras.insert(0, extra)
  }

  extras
}
