// Looks things up in the tables and their indexes.
part of state

pub fn State.household(self, name: Str) -> Household { @households.get(name) else Household {} }

pub fn State.notice(self, id: NoticeId) -> Notice { @notices.get(id) else fail Rejection.missing }

pub fn State.round(self, id: NoticeId) -> Round { @rounds.get(id) else fail Rejection.missing }

// The round of a notice that a household may see. It isn't told that a notice for others exists.
pub fn State.round_seen_by(self, id: NoticeId, household: Str) -> Round {
  round = @round(id)
  if not round.listed.has(household) { fail Rejection.missing }
  if not round.has_reached(household) { fail Rejection.not_offered }
  round
}

// Doesn't copy the round, as `round` does, which would be most of the cost of a long list.
pub inline fn State.read_round<R: Owned>(self, id: NoticeId, look: fn(Round) -> R) -> R {
  @rounds.read(id, look) else fail Rejection.missing
}

pub fn State.comment(self, id: NoticeId, household: Str) -> CommentText? {
  @comments.get((id, household))
}

pub fn State.sheet(self, id: NoticeId) -> Sheet? { @sheets.get(id) }

pub fn State.answer(self, id: NoticeId, household: Str) -> ChoiceNumber? {
  try @sheets.read(id, sheet => sheet.answers.get(household))
}

// How often the answers have changed, for each notice that has choices.
pub fn State.revisions(self) -> Map<NoticeId, Int> {
  Map.of_pairs(@sheets.all().map(row => (row.key(), row.value().revision)))
}

pub fn State.notice_ids(self) -> List<NoticeId> { @notices.all().keys() }

pub fn State.with_status(self, status: Status) -> List<NoticeId> {
  @rounds.all_with_key(it => it.status, status.name).keys()
}

fn State.open_ids(self) -> List<NoticeId> {
  claim every id: NoticeId {
    if @rounds.row(id) is some(round) { result.has(id) or round.status() is :complete }
  }

  @with_status(:circulating) + @with_status(:overdue)
}

// The notices that a household holds, oldest first.
pub fn State.held_by(self, household: Str) -> List<NoticeId> {
  claim every id in result { @may_see(id, household) }

  @rounds.all_with_key(it => it.holder, household).keys()
}

// The notices that have reached a household, oldest first. An index of these would have to be
// worked out again, for up to 500 households, at every step of a round.
pub fn State.visible_to(self, household: Str) -> List<NoticeId> {
  claim every id: NoticeId { result.has(id) == @may_see(id, household) }
  claim every i in 0..result.size {
    every j in 0..i { result[j] < result[i] }
  }

  @rounds.all().keys().filter(id => @rounds.read(id, round => round.has_reached(household)) == true)
}

pub fn State.review_times(self) -> store.Times<NoticeId> { @rounds.times(it => it.review) }
