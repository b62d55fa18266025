// The changes to a notice. A change edits a draft, which is discarded if it fails, so the methods
// here don't undo their earlier edits.
part of state

pub fn State.post(
  edit self,
  notice: Notice,
  route: Route,
  deadline: Moment,
  timing: Timing,
  now: Moment,
  choices: Choices? = none,
) -> NoticeId {
  if deadline <= now { fail Rejection.past }
  match (@open_ids().size >= max_open_notices, @notices.size() >= max_notices) {
    (true, true) => fail Rejection.too_many_of_both
    (true, false) => fail Rejection.too_many_open
    (false, true) => fail Rejection.too_many_kept
    (false, false) => {}
  }

  id = @next_id
  @next_id += 1
  @notices.insert(id, Notice { ..notice, posted_at: now })
  if choices is some(given) { @sheets.insert(id, Sheet(given)) }
  @rounds.insert(
    id,
    Round(
      route,
      deadline,
      now,
      name => @household(name).history.pace(timing),
      name => @absence(name, now),
    ),
  )
  id
}

pub fn State.confirm(
  edit self,
  id: NoticeId,
  household: Str,
  comment: CommentText?,
  now: Moment,
  choice: ChoiceNumber? = none,
) {
  // No delay is learned that's longer than the notice has been posted.
  claim if succeeds and @notices.row(id)?.posted_at is some(posted) {
    @household(household).history.delays == (old self).household(household).history.delays
      or @household(household).history.delays.last() is some(learned)
        and learned <= max(now - posted, 1ms)
  }

  delay = @record_confirmation(id, household, now)
  if choice is some(number) {
    @record_answer(id, household, number)
  } else if @sheets.has(id) {
    fail Rejection.bad_choice
  }

  if comment is some(text) and not is_blank(text) { @comments.insert((id, household), text) }
  if @is_possible_delay(id, delay, now) { @record_delay(household, delay) }
}

// Returns how long the household took to read the notice.
fn State.record_confirmation(edit self, id: NoticeId, household: Str, now: Moment) -> Duration {
  var round = @round_seen_by(id, household)
  delay = round.confirm(household, now)
  @rounds.put(id, round)
  delay
}

// Only a wrong clock makes a delay longer than the notice has been posted. Any delay is possible if
// an earlier build saved the notice without that time.
fn State.is_possible_delay(self, id: NoticeId, delay: Duration, now: Moment) -> Bool {
  posted_at = @notices.read(id, notice => notice.posted_at) else none
  posted = posted_at else return true
  delay <= now - posted
}

fn State.record_delay(edit self, household: Str, delay: Duration) {
  var row = @household(household)
  row.history.record(delay)
  @households.put(household, row)
}

pub fn State.excuse(edit self, id: NoticeId, household: Str, now: Moment) {
  var round = @round(id)
  round.excuse(household, now)
  @rounds.put(id, round)
}

// Changes the answer of a household that has confirmed.
pub fn State.choose(edit self, id: NoticeId, household: Str, choice: ChoiceNumber, now: Moment) {
  round = @round_seen_by(id, household)
  outcome = round.outcome_of(household) else fail Rejection.not_confirmed
  if outcome is :excused { fail Rejection.already_excused }
  if not (@sheet(id) is some(sheet) and sheet.has_choice(choice)) { fail Rejection.bad_choice }
  if now >= round.deadline { fail Rejection.past }

  @record_answer(id, household, choice)
}

// Gives or changes the answer of a household that has been excused.
pub fn State.assign(edit self, id: NoticeId, household: Str, choice: ChoiceNumber) {
  round = @round(id)
  if not round.listed.has(household) { fail Rejection.not_listed }
  if round.outcome_of(household) != :excused { fail Rejection.not_excused }

  @record_answer(id, household, choice)
}

fn State.record_answer(edit self, id: NoticeId, household: Str, number: ChoiceNumber) {
  var sheet = @sheet(id) else fail Rejection.bad_choice
  sheet.record(household, number)
  @sheets.put(id, sheet)
}

pub fn State.review(edit self, id: NoticeId, now: Moment) {
  if not @rounds.update(id, round => round.review(now)) { panic("a round that's due is there") }
}

// Deletes a notice with its comments and answers, whether or not it's complete. Its ID isn't used
// again.
pub fn State.remove(edit self, id: NoticeId) {
  if not @notices.has(id) { fail Rejection.missing }
  @notices.remove(id)
  @rounds.remove(id)
  @sheets.remove(id)
  _ = @comments.remove_range(:under(id))
}
