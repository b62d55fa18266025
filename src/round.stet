// One notice's way around the building: who has marked it, and which copy each of the others is on.
// Nothing here waits or reads the clock.
must only panic explicitly

import server/store
import ./folder { Folder, Reader }
import ./pace { Pace }
import ./rejection { Rejection }
import ./values { Route }

pub type Outcome = confirmed | excused

pub type Status = circulating | overdue | complete

// `copy_number` says which copy the household was on, counting from 1.
pub data Mark { household: Text, outcome: Outcome, at: Moment, copy_number: Int }

// The marks are in the order that they were made. `reviewed_at` is when `move_on` last ran, and
// the round is overdue if that was at or after the deadline.
pub type Round {
  pub readonly listed: Route,
  pub readonly deadline: Moment,
  pub readonly folders: List<Folder>,
  pub readonly marks: List<Mark> = [],
  reviewed_at: Moment,
}
  // A listed household either has one mark or waits on exactly one copy. Nobody else does either.
  claim every household in @listed {
    mark_count(@marks, household) + place_count(@folders, household) == 1
  }
  claim every mark in @marks { @listed.has(mark.household) }
  claim every folder in @folders {
    every reader in folder.queue { @listed.has(reader.household) }
  }
  // No copy is held by a household that's away, or lies idle while one of its households is at
  // home.
  claim every folder in @folders { folder.is_moving() }
  // A mark is never changed or lost, and nothing adds one but confirming or excusing.
  claim every method {
    @marks.size >= (old @marks).size and @marks[..(old @marks).size] == old @marks
  }
  claim every method except [confirm, excuse, mark] { @marks == old @marks }
  claim every method { @listed == old @listed and @deadline == old @deadline }

pub Round is store.Row

// The store checks a round each time that it saves or loads one. Testing the claims as they're
// written would search the whole round for each household, so it's given a quicker way.
data SavedRound {
  listed: Route,
  deadline: Moment,
  folders: List<Folder>,
  marks: List<Mark> = [],
  reviewed_at: Moment,
}

pub Round is StandIn {
  fn stand_in(self) -> SavedRound {
    SavedRound {
      listed: @listed,
      deadline: @deadline,
      folders: @folders,
      marks: @marks,
      reviewed_at: @reviewed_at,
    }
  }

  fn from_stand_in(take saved: SavedRound) -> Round? {
    SavedRound { listed, deadline, folders, marks, reviewed_at } = take saved
    if not accounts_for_all(listed, marks, folders) { return none }
    if not folders.all(folder => folder.is_moving()) { return none }
    Round { listed, deadline, folders, marks, reviewed_at }
  }
}

// Whatever is saved can be loaded again.
pub proof fn is_loaded_as_saved(round: Round) {
  claim Round.from_stand_in(round.stand_in()) is some(loaded) and identical(loaded, round)
}

// Ticks each mark and each place off the list.
fn accounts_for_all(listed: [Text], marks: [Mark], folders: [Folder]) -> Bool {
  claim result == every household: Text {
    mark_count(marks, household) + place_count(folders, household) == Int(listed.has(household))
  }

  var left = Set.of(listed)
  for done, mark in marks {
    invariant every name: Text {
      mark_count(marks[..done], name) + Int(left.has(name)) == Int(listed.has(name))
    }

    if not left.swap_remove(mark.household) { return false }
  }

  for done, folder in folders {
    invariant every name: Text {
      mark_count(marks, name) + place_count(folders[..done], name) + Int(left.has(name))
        == Int(listed.has(name))
    }

    for seen, reader in folder.queue {
      invariant every name: Text {
        mark_count(marks, name)
            + place_count(folders[..done], name)
            + folder.queue[..seen].count(other => other.household == name)
            + Int(left.has(name))
          == Int(listed.has(name))
      }

      if not left.swap_remove(reader.household) { return false }
    }
  }

  left.is_empty()
}

spec fn has_at_home(folders: [Folder], household: Str, now: Moment) -> Bool {
  any folder in folders { folder.has_at_home(household, now) }
}

spec fn mark_count(marks: [Mark], household: Str) -> Int {
  marks.count(mark => mark.household == household)
}

spec fn place_count(folders: [Folder], household: Str) -> Int {
  folders.sum(folder => folder.places_of(household))
}

pub spec fn Round.has_mark(self, household: Str, outcome: Outcome) -> Bool {
  any mark in @marks { mark.household == household and mark.outcome == outcome }
}

pub spec fn Round.is_marked_by(self, household: Str) -> Bool {
  any mark in @marks { mark.household == household }
}

// Whether a household that has yet to mark the notice has had a turn with it, or is having one.
pub spec fn Round.was_offered_to(self, household: Str) -> Bool {
  any folder in @folders {
    any reader in folder.queue { reader.household == household and reader.was_offered }
  }
}

// Here and in recovery, `absence_of` gives the end of a household's current absence, or none if
// it's at home.
pub fn Round.new(
  listed: Route,
  deadline: Moment,
  now: Moment,
  pace_of: fn(Str) -> Pace,
  absence_of: fn(Str) -> Moment?,
) -> Round {
  claim result.listed == listed and result.deadline == deadline and result.marks.is_empty()

  queue = listed.map(household => Reader {
    household,
    pace: pace_of(household),
    away_until: absence_of(household),
  })

  var folders: List<Folder> = [Folder(queue)], reviewed_at = now
  move_on(edit folders, edit reviewed_at, deadline, now)
  Round { listed, deadline, folders, reviewed_at }
}

// ## Reading

pub fn Round.is_complete(self) -> Bool {
  claim result == every household in @listed {
    any mark in @marks { mark.household == household }
  }

  busy = @folders.find_where(folder => not folder.queue.is_empty()) else return true

  // Whoever is first on that copy has a place, and so can't also have a mark.
  spec waiting = @folders[busy].queue[0].household
  prove @folders[busy].places_of(waiting) >= 1
  false
}

pub fn Round.status(self) -> Status {
  claim (result is :complete) == @is_complete()

  if @is_complete() {
    :complete
  } else if @reviewed_at >= @deadline {
    :overdue
  } else {
    :circulating
  }
}

pub fn Round.holders(self) -> List<Text> {
  claim every household in result { @was_offered_to(household) }
  claim if @is_complete() { result.is_empty() }

  @folders.filter_map(folder => folder.holder()?.household)
}

// Whether a household has been offered the notice, or has been excused and so never will be.
pub fn Round.has_reached(self, household: Str) -> Bool {
  claim if result { @listed.has(household) }
  claim result == (@is_marked_by(household) or @was_offered_to(household))

  place = @place_of(household) else return @marks.any(mark => mark.household == household)

  // It waits on no other copy, so this place is the only one that can have been offered.
  prove every index in 0..@folders.size {
    if @folders[index].places_of(household) >= 1 { index == place.folder }
  }

  @folders[place.folder].queue[place.position].was_offered
}

// Returns none if the household has no mark.
pub fn Round.outcome_of(self, household: Str) -> Outcome? {
  claim (result is none) == not @is_marked_by(household)
  claim every outcome: Outcome { (result == outcome) == @has_mark(household, outcome) }

  @marks.first_where(mark => mark.household == household)?.outcome
}

// Where a household waits: which folder, and how far along its queue.
data Place { folder: Size, position: Size }

fn Round.place_of(self, household: Str) -> Place? {
  for index, folder in @folders {
    if folder.position_of(household) is some(position) { return Place { folder: index, position } }
  }

  none
}

// Like `place_of`, but says why a household isn't waiting.
fn Round.waiting_place(self, household: Str) -> Place {
  if @place_of(household) is some(place) { return place }
  mark = @marks.first_where(mark => mark.household == household) else fail Rejection.not_listed
  fail match mark.outcome {
    :confirmed => Rejection.already_confirmed
    :excused => Rejection.already_excused
  }
}

// ## Marking

// Returns how long the household took to read the notice.
pub fn Round.confirm(edit self, household: Str, now: Moment) -> Duration {
  claim succeeds == ((old self).has_reached(household) and mark_count(old @marks, household) == 0)
  claim succeeds == (old self).was_offered_to(household)
  claim if succeeds { adds_mark(old @marks, @marks, household, :confirmed) }
  claim if fails { identical(self, old self) }

  place = @waiting_place(household)
  if not @folders[place.folder].queue[place.position].was_offered { fail Rejection.not_offered }
  delay = @folders[place.folder].time_held(place.position, now)
  @mark(place, :confirmed, now)
  delay
}

pub fn Round.excuse(edit self, household: Str, now: Moment) {
  claim succeeds == (@listed.has(household) and mark_count(old @marks, household) == 0)
  claim if succeeds { adds_mark(old @marks, @marks, household, :excused) }
  claim if fails { identical(self, old self) }

  @mark(@waiting_place(household), :excused, now)
}

spec fn adds_mark(before: [Mark], after: [Mark], household: Str, outcome: Outcome) -> Bool {
  after.size == before.size + 1
    and after[..before.size] == before
    and after[before.size].household == household
    and after[before.size].outcome == outcome
}

fn Round.mark(edit self, place: Place, outcome: Outcome, now: Moment) {
  require place.folder < @folders.size and place.position < @folders[place.folder].queue.size

  household = @folders[place.folder].queue[place.position].household
  @marks.push(Mark { household, outcome, at: now, copy_number: place.folder + 1 })
  @folders[place.folder].remove(place.position)
  move_on(edit @folders, edit @reviewed_at, @deadline, now)
}

// ## Moving on

// Records that a household is away until then, or with none that it's back. Returns false, and does
// nothing, if the round isn't waiting for it or already has it down that way.
pub fn Round.set_away(edit self, household: Str, until: Moment?, now: Moment) -> Bool {
  place = @place_of(household) else return false
  if @folders[place.folder].queue[place.position].away_until == until { return false }

  @folders[place.folder].set_away(place.position, until)
  move_on(edit @folders, edit @reviewed_at, @deadline, now)
  true
}

// When `review` next has to be called. It's in whole milliseconds, as a change's time is.
pub fn Round.next_review(self) -> Moment? {
  var times = @folders.filter_map(folder => folder.next_review(@deadline))
  if @status() is :circulating { times.push(@deadline) }
  times.min()?.round_up(1ms)
}

// Brings the round up to date: skips whoever is absent, makes the next offers, and starts any
// copies that the deadline calls for.
pub fn Round.review(edit self, now: Moment) {
  move_on(edit @folders, edit @reviewed_at, @deadline, now)
}

// Ends every change to a round. It takes the fields and not the round, whose claims may not hold
// until it returns.
fn move_on(edit folders: List<Folder>, edit reviewed_at: Moment, deadline: Moment, now: Moment) {
  claim every household: Text {
    place_count(folders, household) == place_count(old folders, household)
  }

  claim every folder in folders { folder.is_moving() }
  claim every folder in folders {
    every reader in folder.queue { place_count(old folders, reader.household) >= 1 }
  }

  claim every household: Text {
    if has_at_home(folders, household, now) { has_at_home(old folders, household, now) }
  }

  var extras = List<Folder>()
  for done, edit folder in folders {
    invariant every earlier in folders[..done] { earlier.is_moving() }

    folder.pass_on(now)
    extras.append(folder.split(deadline, now))
  }

  folders.append(extras)
  reviewed_at = now
}

// ## Recovery from a clock that was ahead

// Whether the clock has been set back to before the deadline that made the round overdue, or into
// an absence that the round has ended.
pub fn Round.needs_recovery(self, now: Moment, absence_of: fn(Str) -> Moment?) -> Bool {
  claim result or every household in @holders() { absence_of(household) is none }

  (@status() is :overdue and now < @deadline) or @folders.any(folder => {
    folder.queue.any(reader => reader.is_home() and absence_of(reader.household) is not none)
  })
}

// Its copies, skips and marks stay. The absences are all restored before it moves on, or it could
// pass from one absent household to another.
pub fn Round.recover(edit self, now: Moment, absence_of: fn(Str) -> Moment?) {
  claim if @status() is :overdue { @deadline <= now }
  claim every household in @holders() { (absence_of(household) else now) <= now }

  for edit folder in @folders { folder.restore_absences(absence_of) }

  prove every name: Text {
    if has_at_home(@folders, name, now) { (absence_of(name) else now) <= now }
  }

  move_on(edit @folders, edit @reviewed_at, @deadline, now)
  prove every name in @holders() { has_at_home(@folders, name, now) }
}
