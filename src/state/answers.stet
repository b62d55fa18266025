// What's true of the answers after any run of changes. `State.rules` proves that each change keeps
// it true. Nothing here is run.
part of state

pub spec fn State.has_sound_sheets(self) -> Bool {
  every id: NoticeId {
    if @sheets.row(id) is some(sheet) { @rounds.row(id) is some(round) and fits(sheet, round) }
  }
}

// There are places for everyone. A confirmed household has an answer, and an unread one has none.
spec fn fits(sheet: Sheet, round: Round) -> Bool {
  has_places_for(sheet.choices, round.listed.size) and every name: Text {
    (not round.has_mark(name, :confirmed) or sheet.answers.has(name))
      and (round.is_marked_by(name) or not sheet.answers.has(name))
  }
}

// This covers a new server, and data from before there were choices.
pub proof fn starts_sound(state: State) {
  require every id: NoticeId { state.sheets.row(id) is none }
  claim state.has_sound_sheets()
}

// A household that has yet to answer is never left without a choice.
pub proof fn nobody_is_left_out(state: State, id: NoticeId, name: Text) {
  require state.has_sound_sheets()
  claim if state.rounds.row(id) is some(round) and state.sheets.row(id) is some(sheet) {
    if round.listed.has(name) and not sheet.answers.has(name) {
      any i in 0..sheet.choices.size { sheet.has_room(i + 1) }
    }
  }

  round = state.rounds.row(id) else return
  sheet = state.sheets.row(id) else return
  if round.listed.has(name) and not sheet.answers.has(name) {
    pigeonhole(sheet.answers.keys(), key => key, round.listed)
    some_choice_has_room(sheet, round.listed.size)
  }
}
