// What a household may know, in the terms that privacy.stet's proofs use. Nothing here is run.
part of state

// A household may see a notice once it has had a turn with it, or has been excused.
pub spec fn State.may_see(self, id: NoticeId, household: Str) -> Bool {
  @rounds.row(id) is some(round)
    and (round.was_offered_to(household) or round.is_marked_by(household))
}

// Whether two states are the same, but for what a household may not know: the text, comments and
// choices of a notice that it may not see, and which neighbor gave which answer on any.
pub spec fn State.differs_only_in_secrets(self, other: State, household: Str) -> Bool {
  identical(other, State {
    ..self,
    notices: other.notices,
    comments: other.comments,
    sheets: other.sheets,
  })
    and every id: NoticeId {
      if @may_see(id, household) {
        other.notices.row(id) == @notices.row(id)
          and every name: Text { other.comments.row((id, name)) == @comments.row((id, name)) }
          and sheets_look_alike(@sheets.row(id), other.sheets.row(id), household)
      }
    }
}

spec fn sheets_look_alike(one: Sheet?, other: Sheet?, household: Str) -> Bool {
  first = one else return other is none
  other is some(second) and first.looks_like(second, household)
}
