// The rules that every change has to follow, whoever makes it.
part of state

pub State is saved_state.Stored {
  // This runs after every change, and nothing is saved if a rule is broken. It's also proved that
  // no request or review can break one.
  fn rules(before: State, after: State, edit tx: saved_state.Tx) {
    text = tx.keeps_rule("a notice isn't edited once it's posted", edits_no_notice(before, after))
    proved require text

    terms =
      tx.keeps_rule("a notice keeps its households and its deadline", keeps_terms(before, after))
    proved require terms

    marks = tx.keeps_rule("a notice keeps its marks", keeps_marks(before, after))
    proved require marks

    comments = tx.keeps_rule("a notice keeps its comments", keeps_comments(before, after))
    proved require comments

    sheets =
      tx.keeps_rule("a notice keeps its choices, and loses no answer", keeps_sheets(before, after))
    proved require sheets

    answers = tx.keeps_rule(
      "a household that confirms gives its answer",
      confirms_with_answers(before, after),
    )
    proved require answers

    if not tx.skips_proof {
      proved require if before.has_sound_sheets() { after.has_sound_sheets() }
    }
  }
}

fn edits_no_notice(before: State, after: State) -> Bool {
  after.notices.all_changes(before.notices, (_, was, now) => was is none or now is none)
}

fn keeps_terms(before: State, after: State) -> Bool {
  after.rounds.all_changes(before.rounds, (id, was, now) => {
    earlier = was else return true
    later = now else return not after.notices.has(id)
    later.listed == earlier.listed and later.deadline == earlier.deadline
  })
}

fn keeps_marks(before: State, after: State) -> Bool {
  after.rounds.all_changes(before.rounds, (id, was, now) => {
    earlier = was else return true
    later = now else return not after.notices.has(id)
    later.marks.first_items(earlier.marks.size) == earlier.marks
  })
}

fn keeps_comments(before: State, after: State) -> Bool {
  after.comments.all_changes(
    before.comments,
    ((id, _), was, _) => was is none or not after.notices.has(id),
  )
}

fn keeps_sheets(before: State, after: State) -> Bool {
  after.sheets.all_changes(before.sheets, (id, was, now) => {
    earlier = was else return not before.notices.has(id)
    later = now else return not after.notices.has(id)
    later.choices == earlier.choices and earlier.answers.all((name, _) => later.answers.has(name))
  })
}

fn confirms_with_answers(before: State, after: State) -> Bool {
  after.rounds.all_changes(
    before.rounds,
    (id, was, now) => answers_new_marks(after.sheets.get(id), was, now),
  )
}

// Whether each household that has just confirmed is on the sheet, if there is one.
pub fn answers_new_marks(found: Sheet?, was: Round?, now: Round?) -> Bool {
  sheet = found else return true
  later = now else return true
  every i in (was?.marks.size else 0)..later.marks.size {
    later.marks[i].outcome is :excused or sheet.answers.has(later.marks[i].household)
  }
}
