// The stored data, and the rules that every change to it has to follow. A change edits a draft,
// which is discarded if it fails, so the methods here don't undo their earlier edits.
part state/rules, state/authors, state/answers, state/secrets

import server/saved_state
import server/store
import ./pace { History, Timing }
import ./rejection { max_notices, max_open_notices, Rejection }
import ./roster { Caller }
import ./round { Round, Status }
import ./sheet { ChoiceNumber, Choices, has_places_for, Sheet, some_choice_has_room }
import ./values { Body, CommentText, is_blank, NoticeId, Route, Title }

// A notice's text is kept apart from its round, which is rewritten at every step.
// `State.post` sets `posted_at`, which is none only if an earlier build saved the notice.
pub data Notice { title: Title, body: Body, organizer: Text, posted_at: Moment? = none }

// What the server knows of a household. There's no row until there's something to know.
// `away_until` is kept once it has passed, since the clock may turn out to have been ahead.
pub data Household { history: History = History(), away_until: Moment? = none }

data RoundIndexes { status: store.Index<Text>, holder: store.Index<Text>, review: store.Due }

RoundIndexes is store.Indexes<NoticeId, Round> {
  fn add_keys(edit self, _id: NoticeId, round: Round) {
    claim every name: Text {
      if @holder.has(name) { (old @holder).has(name) or round.was_offered_to(name) }
    }

    claim @status.has(round.status().name)

    @status.add(round.status().name)
    for household in round.holders() { @holder.add(household) }

    @review.add(round.next_review())
  }
}

pub type State {
  next_id: NoticeId = 1,
  households: store.Table<Text, Household> = store.Table(),
  notices: store.Table<NoticeId, Notice> = store.Table(),
  rounds: store.Table<NoticeId, Round, store.InMemory, RoundIndexes> = store.Table(),
  comments: store.Table<(NoticeId, Text), CommentText> = store.Table(),  // by household
  sheets: store.Table<NoticeId, Sheet> = store.Table(),  // for the notices that have choices
}

pub State is store.Tables

pub const database = saved_state.Database<State>.new()

// ## Terms for claims

pub spec fn State.round_row(self, id: NoticeId) -> Round? { @rounds.row(id) }

pub spec fn State.has_confirmed(self, id: NoticeId, household: Str) -> Bool {
  @rounds.row(id) is some(round) and round.has_mark(household, :confirmed)
}

pub spec fn State.is_away(self, household: Str, now: Moment) -> Bool {
  @households.row(household) is some(row) and row.away_until is some(until) and now < until
}

pub spec fn State.sheet_row(self, id: NoticeId) -> Sheet? { @sheets.row(id) }

pub spec fn State.answer_of(self, id: NoticeId, household: Str) -> ChoiceNumber? {
  (try @sheets.row(id)).answers.get(household)
}

// Whether a household could give this answer, or with none could go without one.
pub spec fn State.takes_answer(self, id: NoticeId, household: Str, choice: ChoiceNumber?) -> Bool {
  sheet = @sheets.row(id) else return choice is none
  choice is some(number) and sheet.is_open_to(household, number)
}

pub spec fn State.differs_only_in_answers(self, other: State) -> Bool {
  identical(other, State { ..self, sheets: other.sheets })
}

// ## Reading

pub fn State.household(self, name: Str) -> Household { @households.get(name) else Household {} }

// When a household's absence ends, or none if it's at home.
pub fn State.absence(self, name: Str, now: Moment) -> Moment? {
  claim (result is not none) == @is_away(name, now)

  until = try try @households.read(name, row => row.away_until)
  if until > now { until } else { none }
}

pub fn State.notice(self, id: NoticeId) -> Notice { @notices.get(id) else fail Rejection.missing }

pub fn State.round(self, id: NoticeId) -> Round { @rounds.get(id) else fail Rejection.missing }

// Doesn't copy the round, as `round` does, which would be most of the cost of a long list.
pub inline fn State.read_round<R: Owned>(self, id: NoticeId, look: fn(Round) -> R) -> R {
  @rounds.read(id, look) else fail Rejection.missing
}

pub fn State.comment(self, id: NoticeId, household: Str) -> CommentText? {
  @comments.get((id, household))
}

pub fn State.sheet(self, id: NoticeId) -> Sheet? { @sheets.get(id) }

pub fn State.answer(self, id: NoticeId, household: Str) -> ChoiceNumber? {
  try @sheets.read(id, sheet => sheet.answers.get(household))
}

// How often the answers have changed, for each notice that has choices.
pub fn State.revisions(self) -> Map<NoticeId, Int> {
  Map.of_pairs(@sheets.all().map(row => (row.key(), row.value().revision)))
}

pub fn State.notice_ids(self) -> List<NoticeId> { @notices.all().keys() }

pub fn State.with_status(self, status: Status) -> List<NoticeId> {
  @rounds.all_with_key(it => it.status, status.name).keys()
}

fn State.open_ids(self) -> List<NoticeId> {
  claim every id: NoticeId {
    if @rounds.row(id) is some(round) { result.has(id) or round.status() is :complete }
  }

  @with_status(:circulating) + @with_status(:overdue)
}

// The notices that a household holds, oldest first.
pub fn State.held_by(self, household: Str) -> List<NoticeId> {
  claim every id in result { @may_see(id, household) }

  @rounds.all_with_key(it => it.holder, household).keys()
}

// The notices that have reached a household, oldest first. An index of these would have to be
// worked out again, for up to 500 households, at every step of a round.
pub fn State.visible_to(self, household: Str) -> List<NoticeId> {
  claim every id: NoticeId { result.has(id) == @may_see(id, household) }
  claim every i in 0..result.size {
    every j in 0..i { result[j] < result[i] }
  }

  @rounds.all().keys().filter(id => @rounds.read(id, round => round.has_reached(household)) == true)
}

pub fn State.review_times(self) -> store.Times<NoticeId> { @rounds.times(it => it.review) }

// The notices that `recover` would mend.
pub fn State.ahead_of(self, now: Moment) -> List<NoticeId> {
  claim every id: NoticeId {
    if @rounds.row(id) is some(round) { result.has(id) or @is_timely(round, now) }
  }

  @open_ids().filter(id => {
    @rounds.read(id, round => round.is_ahead_of(now, name => @absence(name, now))) == true
  })
}

// ## Changing

pub fn State.post(
  edit self,
  notice: Notice,
  route: Route,
  deadline: Moment,
  timing: Timing,
  now: Moment,
  choices: Choices? = none,
) -> NoticeId {
  if deadline <= now { fail Rejection.past }
  match (@open_ids().size >= max_open_notices, @notices.size() >= max_notices) {
    (true, true) => fail Rejection.too_many_of_both
    (true, false) => fail Rejection.too_many_open
    (false, true) => fail Rejection.too_many_kept
    (false, false) => {}
  }

  id = @next_id
  @next_id += 1
  @notices.insert(id, Notice { ..notice, posted_at: now })
  if choices is some(given) { @sheets.insert(id, Sheet(given)) }
  @rounds.insert(
    id,
    Round(
      route,
      deadline,
      now,
      name => @household(name).history.pace(timing),
      name => @household(name).away_until,
    ),
  )
  id
}

pub fn State.confirm(
  edit self,
  id: NoticeId,
  household: Str,
  comment: CommentText?,
  now: Moment,
  choice: ChoiceNumber? = none,
) {
  // No delay is learned that's longer than the notice has been posted.
  claim if succeeds and @notices.row(id)?.posted_at is some(posted) {
    @household(household).history.delays == (old self).household(household).history.delays
      or @household(household).history.delays.last() is some(learned)
        and learned <= max(now - posted, 1ms)
  }

  var round = @round(id)

  // A household isn't told that a notice for others exists.
  delay = round.confirm(household, now) catch :not_listed { fail Rejection.missing }
  @rounds.put(id, round)
  if choice is some(number) {
    @record_answer(id, household, number)
  } else if @sheets.has(id) {
    fail Rejection.bad_choice
  }

  if comment is some(text) and not is_blank(text) { @comments.insert((id, household), text) }

  // Only a wrong clock makes a delay longer than the notice has been posted.
  posted_at = @notices.read(id, notice => notice.posted_at) else none
  if posted_at is some(posted) and delay > now - posted { return }

  var row = @household(household)
  row.history.record(delay)
  @households.put(household, row)
}

pub fn State.excuse(edit self, id: NoticeId, household: Str, now: Moment) {
  var round = @round(id)
  round.excuse(household, now)
  @rounds.put(id, round)
}

// Changes the answer of a household that has confirmed.
pub fn State.choose(edit self, id: NoticeId, household: Str, choice: ChoiceNumber, now: Moment) {
  round = @round(id)
  if not round.listed.has(household) { fail Rejection.missing }
  if not round.has_reached(household) { fail Rejection.not_offered }
  outcome = round.outcome_of(household) else fail Rejection.not_confirmed
  if outcome is :excused { fail Rejection.already_excused }
  if not (@sheet(id) is some(sheet) and sheet.has_choice(choice)) { fail Rejection.bad_choice }
  if now >= round.deadline { fail Rejection.past }

  @record_answer(id, household, choice)
}

// Gives or changes the answer of a household that has been excused.
pub fn State.assign(edit self, id: NoticeId, household: Str, choice: ChoiceNumber) {
  round = @round(id)
  if not round.listed.has(household) { fail Rejection.not_listed }
  if round.outcome_of(household) != :excused { fail Rejection.not_excused }

  @record_answer(id, household, choice)
}

fn State.record_answer(edit self, id: NoticeId, household: Str, number: ChoiceNumber) {
  var sheet = @sheet(id) else fail Rejection.bad_choice
  sheet.record(household, number)
  @sheets.put(id, sheet)
}

// Records that a household is away until then, or with none that it's back.
pub fn State.set_away(edit self, household: Str, until: Moment?, now: Moment) {
  claim if until is some(end) and end <= now { fails :past } else { succeeds }
  claim if (old self).has_sound_sheets() { @has_sound_sheets() }
  claim @households.differs_only_at(old @households, household)
  claim every id: NoticeId { has_same_record((old @rounds).row(id), @rounds.row(id)) }

  if until is some(end) and end <= now { fail Rejection.past }
  @households.put(household, Household { ..@household(household), away_until: until })

  for id in @open_ids() {
    invariant every other: NoticeId {
      has_same_record((old @rounds).row(other), @rounds.row(other))
    }

    var round = @round(id)
    if round.set_away(household, until, now) { @rounds.put(id, round) }
  }
}

// Whether a round is as it was, apart from where its copies are.
spec fn has_same_record(was: Round?, now: Round?) -> Bool {
  earlier = was else return now is none
  now is some(later)
    and later.listed == earlier.listed
    and later.deadline == earlier.deadline
    and later.marks == earlier.marks
}

pub fn State.review(edit self, id: NoticeId, now: Moment) {
  if not @rounds.update(id, round => round.review(now)) { panic("a round that's due is there") }
}

// It isn't overdue before its deadline, and no household holds it while it's away.
spec fn State.is_timely(self, round: Round, now: Moment) -> Bool {
  (round.status() is not :overdue or round.deadline <= now)
    and every name in round.holders() { not @is_away(name, now) }
}

// Takes back the deadlines and the ends of absences that a fast clock brought too soon.
pub fn State.recover(edit self, now: Moment) {
  claim succeeds

  claim every id: NoticeId {
    if @rounds.row(id) is some(round) { @is_timely(round, now) }
  }

  // It changes no mark, comment, answer or reading delay.
  claim identical(self, State { ..old self, rounds: @rounds })
  claim every id: NoticeId { has_same_record((old @rounds).row(id), @rounds.row(id)) }
  claim if (old self).has_sound_sheets() { @has_sound_sheets() }

  ids = @ahead_of(now)
  for done, id in ids {
    invariant every other: NoticeId {
      if @rounds.row(other) is some(round) { ids[done..].has(other) or @is_timely(round, now) }
    }

    invariant every other: NoticeId {
      has_same_record((old @rounds).row(other), @rounds.row(other))
    }

    var round = @round(id)
    round.recover(now, name => @absence(name, now))
    @rounds.put(id, round)
  }
}

// Deletes a notice with its comments and answers, whether or not it's complete. Its ID isn't used
// again.
pub fn State.remove(edit self, id: NoticeId) {
  if not @notices.has(id) { fail Rejection.missing }
  @notices.remove(id)
  @rounds.remove(id)
  @sheets.remove(id)
  _ = @comments.remove_range(:under(id))
}
