// One copy of a notice, and the households that it has yet to visit. This module decides who holds
// the copy. It knows nothing of who has read the notice, so it can't count anyone as having done
// so.
import server/store

pub data Reader { household: Text, was_offered: Bool = false }

// If `offered_at` is set, the first in the queue has held the folder since then.
pub type Folder { pub readonly queue: List<Reader>, pub readonly offered_at: Moment? = none }
  claim if @offered_at is not none { @queue.size > 0 }

pub Folder is store.Row

pub fn Folder.new(queue: List<Reader>) -> Folder { Folder { queue } }

// How many times a household is in the queue.
pub spec fn Folder.places_of(self, household: Str) -> Int {
  @queue.count(reader => reader.household == household)
}

pub fn Folder.position_of(self, household: Str) -> Size? {
  @queue.find_where(reader => reader.household == household)
}

pub fn Folder.holder(self) -> read Reader? {
  if @offered_at is none { return none }
  @queue[0]
}

// How long the household at this position has had the folder.
pub fn Folder.time_held(self, position: Size, now: Moment) -> Duration {
  since = @offered_at else return 0s

  // The clock may have been set back.
  if position == 0 { max(now - since, 0s) } else { 0s }
}

// Takes a household out of the queue. If it was the holder, nobody is until `pass_on`.
pub fn Folder.remove(edit self, position: Size) {
  require position < @queue.size
  claim @queue == (old @queue)[..position] + (old @queue)[position + 1..]

  if position == 0 { @offered_at = none }
  _ = @queue.remove(position)
}

// Offers the folder to the next household, unless one is holding it.
pub fn Folder.pass_on(edit self, now: Moment) {
  claim every household: Text { @places_of(household) == (old self).places_of(household) }

  if @offered_at is not none or @queue.is_empty() { return }
  @queue[0].was_offered = true
  @offered_at = now
}
