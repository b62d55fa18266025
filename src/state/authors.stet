// Who may make each kind of edit. `State.rules` can't say, since the store doesn't know who has
// signed in on a connection.
part of state

// Every change ends by calling this, and nothing is saved if a rule is broken. It's also proved
// that no request or review can break one. `author` is none for what the server does by itself.
pub fn check_author(before: State, after: State, author: Caller?, edit tx: saved_state.Tx) {
  marks = tx.keeps_rule(
    "only a household confirms, and only an organizer excuses",
    may_mark(author, before, after),
  )
  proved require marks

  comments =
    tx.keeps_rule("only a household comments in its name", may_comment(author, before, after))
  proved require comments

  answers = tx.keeps_rule(
    "a household gives its own answer, unless it's excused",
    may_answer(author, before, after),
  )
  proved require answers

  households = tx.keeps_rule(
    "only a household changes its absence and its history",
    may_edit_households(author, before, after),
  )
  proved require households

  notices = tx.keeps_rule(
    "only an organizer posts or removes a notice",
    may_post_or_remove(author, before, after),
  )
  proved require notices
}

fn may_mark(author: Caller?, before: State, after: State) -> Bool {
  after.rounds.all_changes(before.rounds, (_, was, now) => {
    later = now else return true
    known = was?.marks.size else 0
    every i in known..later.marks.size {
      match later.marks[i].outcome {
        :confirmed => is_household(author, later.marks[i].household)
        :excused => is_organizer(author)
      }
    }
  })
}

fn may_comment(author: Caller?, before: State, after: State) -> Bool {
  after.comments.all_changes(
    before.comments,
    ((_, name), _, now) => now is none or is_household(author, name),
  )
}

fn may_answer(author: Caller?, before: State, after: State) -> Bool {
  after.sheets.all_changes(before.sheets, (id, was, now) => {
    later = now else return true
    later.answers.all((name, number) => {
      was?.answers.get(name) == number or may_answer_for(author, name, after.rounds.get(id))
    })
  })
}

fn may_answer_for(author: Caller?, name: Str, round: Round?) -> Bool {
  match round?.outcome_of(name) else return false {
    :confirmed => is_household(author, name)
    :excused => is_organizer(author)
  }
}

fn may_edit_households(author: Caller?, before: State, after: State) -> Bool {
  after.households.all_changes(before.households, (name, _, _) => is_household(author, name))
}

fn may_post_or_remove(author: Caller?, before: State, after: State) -> Bool {
  after.notices.all_changes(before.notices, (_, _, _) => is_organizer(author))
}

fn is_organizer(author: Caller?) -> Bool { author?.role == :organizer }

// An organizer may have the same name as a household.
fn is_household(author: Caller?, name: Str) -> Bool {
  author is some(caller) and caller.role is :household and caller.name == name
}
