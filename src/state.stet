// The stored data. The parts in state/ read it, change it, and say which changes are allowed.
part state/reads, state/changes, state/absences
part state/rules, state/authors, state/answers, state/secrets

import server/saved_state
import server/store
import ./pace { History, Timing }
import ./rejection { max_notices, max_open_notices, Rejection }
import ./roster { Caller }
import ./round { Round, Status }
import ./sheet { ChoiceNumber, Choices, has_places_for, Sheet, some_choice_has_room }
import ./values { Body, CommentText, is_blank, NoticeId, Route, Title }

// A notice's text is kept apart from its round, which is rewritten at every step.
// `State.post` sets `posted_at`, which is none only if an earlier build saved the notice.
pub data Notice { title: Title, body: Body, organizer: Text, posted_at: Moment? = none }

// What the server knows of a household. There's no row until there's something to know.
// `away_until` may have passed, so read it with `State.absence`. state/absences.stet says why.
pub data Household { history: History = History(), away_until: Moment? = none }

data RoundIndexes { status: store.Index<Text>, holder: store.Index<Text>, review: store.Due }

RoundIndexes is store.Indexes<NoticeId, Round> {
  fn add_keys(edit self, _id: NoticeId, round: Round) {
    claim every name: Text {
      if @holder.has(name) { (old @holder).has(name) or round.was_offered_to(name) }
    }

    claim @status.has(round.status().name)

    @status.add(round.status().name)
    for household in round.holders() { @holder.add(household) }

    @review.add(round.next_review())
  }
}

pub type State {
  next_id: NoticeId = 1,
  households: store.Table<Text, Household> = store.Table(),
  notices: store.Table<NoticeId, Notice> = store.Table(),
  rounds: store.Table<NoticeId, Round, store.InMemory, RoundIndexes> = store.Table(),
  comments: store.Table<(NoticeId, Text), CommentText> = store.Table(),  // by household
  sheets: store.Table<NoticeId, Sheet> = store.Table(),  // for the notices that have choices
}

pub State is store.Tables

pub const database = saved_state.Database<State>.new()

// ## Terms for claims

pub spec fn State.round_row(self, id: NoticeId) -> Round? { @rounds.row(id) }

pub spec fn State.has_confirmed(self, id: NoticeId, household: Str) -> Bool {
  @rounds.row(id) is some(round) and round.has_mark(household, :confirmed)
}

pub spec fn State.sheet_row(self, id: NoticeId) -> Sheet? { @sheets.row(id) }

pub spec fn State.answer_of(self, id: NoticeId, household: Str) -> ChoiceNumber? {
  (try @sheets.row(id)).answers.get(household)
}

// Whether a household could give this answer, or with none could go without one.
pub spec fn State.takes_answer(self, id: NoticeId, household: Str, choice: ChoiceNumber?) -> Bool {
  sheet = @sheets.row(id) else return choice is none
  choice is some(number) and sheet.is_open_to(household, number)
}

pub spec fn State.differs_only_in_answers(self, other: State) -> Bool {
  identical(other, State { ..self, sheets: other.sheets })
}
