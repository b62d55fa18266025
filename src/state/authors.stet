// Who may make each kind of edit. `State.rules` can't say, since the store doesn't know who has
// signed in on a connection.
part of state

// Every change ends by calling this, and nothing is saved if a rule is broken. It's also proved
// that no request or review can break one. `author` is none for what the server does by itself.
pub fn check_author(before: State, after: State, author: Caller?, edit tx: saved_state.Tx) {
  is_organizer = author?.role == :organizer

  marks_are_fair = after.rounds.all_changes(before.rounds, (_, was, now) => {
    later = now else return true
    known = was?.marks.size else 0
    every i in known..later.marks.size {
      match later.marks[i].outcome {
        :confirmed => is_household(author, later.marks[i].household)
        :excused => is_organizer
      }
    }
  })

  kept_marks =
    tx.keeps_rule("only a household confirms, and only an organizer excuses", marks_are_fair)
  proved require kept_marks

  comments_are_own = after.comments.all_changes(
    before.comments,
    ((_, name), _, now) => now is none or is_household(author, name),
  )
  kept_comments = tx.keeps_rule("only a household comments in its name", comments_are_own)
  proved require kept_comments

  answers_are_fair = after.sheets.all_changes(before.sheets, (id, was, now) => {
    later = now else return true
    later.answers.all((name, number) => {
      was?.answers.get(name) == number or may_answer_for(author, name, after.rounds.get(id))
    })
  })

  kept_answers =
    tx.keeps_rule("a household gives its own answer, unless it's excused", answers_are_fair)
  proved require kept_answers

  row_is_own =
    after.households.all_changes(before.households, (name, _, _) => is_household(author, name))
  kept_row = tx.keeps_rule("only a household changes its absence and its history", row_is_own)
  proved require kept_row

  by_organizer = after.notices.all_changes(before.notices, (_, _, _) => is_organizer)
  kept_notices = tx.keeps_rule("only an organizer posts or removes a notice", by_organizer)
  proved require kept_notices
}

fn may_answer_for(author: Caller?, name: Str, round: Round?) -> Bool {
  match round?.outcome_of(name) else return false {
    :confirmed => is_household(author, name)
    :excused => author?.role == :organizer
  }
}

// An organizer may have the same name as a household.
fn is_household(author: Caller?, name: Str) -> Bool {
  author is some(caller) and caller.role is :household and caller.name == name
}
