// The rules that every change has to follow, whoever makes it.
part of state

pub State is saved_state.Stored {
  // This runs after every change, and nothing is saved if a rule is broken. It's also proved that
  // no request or review can break one.
  fn rules(before: State, after: State, edit tx: saved_state.Tx) {
    is_unedited =
      after.notices.all_changes(before.notices, (_, was, now) => was is none or now is none)
    kept_text = tx.keeps_rule("a notice isn't edited once it's posted", is_unedited)
    proved require kept_text

    keeps_terms = after.rounds.all_changes(before.rounds, (id, was, now) => {
      earlier = was else return true
      later = now else return not after.notices.has(id)
      later.listed == earlier.listed and later.deadline == earlier.deadline
    })

    kept_terms = tx.keeps_rule("a notice keeps its households and its deadline", keeps_terms)
    proved require kept_terms

    keeps_marks = after.rounds.all_changes(before.rounds, (id, was, now) => {
      earlier = was else return true
      later = now else return not after.notices.has(id)
      later.marks.first_items(earlier.marks.size) == earlier.marks
    })

    kept_marks = tx.keeps_rule("a notice keeps its marks", keeps_marks)
    proved require kept_marks

    keeps_comments = after.comments.all_changes(
      before.comments,
      ((id, _), was, _) => was is none or not after.notices.has(id),
    )
    kept_comments = tx.keeps_rule("a notice keeps its comments", keeps_comments)
    proved require kept_comments

    keeps_sheets = after.sheets.all_changes(before.sheets, (id, was, now) => {
      earlier = was else return not before.notices.has(id)
      later = now else return not after.notices.has(id)
      later.choices == earlier.choices and earlier.answers.all((name, _) => later.answers.has(name))
    })

    kept_sheets = tx.keeps_rule("a notice keeps its choices, and loses no answer", keeps_sheets)
    proved require kept_sheets

    has_answers = after.rounds.all_changes(
      before.rounds,
      (id, was, now) => answers_new_marks(after.sheets.get(id), was, now),
    )
    kept_answers = tx.keeps_rule("a household that confirms gives its answer", has_answers)
    proved require kept_answers

    if not tx.skips_proof {
      proved require if before.has_sound_sheets() { after.has_sound_sheets() }
    }
  }
}

// Whether each household that has just confirmed is on the sheet, if there is one.
pub fn answers_new_marks(found: Sheet?, was: Round?, now: Round?) -> Bool {
  sheet = found else return true
  later = now else return true
  every i in (was?.marks.size else 0)..later.marks.size {
    later.marks[i].outcome is :excused or sheet.answers.has(later.marks[i].household)
  }
}
