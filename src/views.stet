// What callers are shown of the stored data.
import ./pace { Delay }
import ./protocol {
  Comment, Directory, Profile, Heading, Listing, MyMark, Offer, OfferedChoice, Report, Tally,
  Unread,
}
import ./rejection { Rejection }
import ./round { Outcome, Round }
import ./sheet { Sheet }
import ./state { State }
import ./values { NoticeId }

pub fn inbox(state: State, household: Str) -> Listing {
  Listing { notices: state.held_by(household).map(id => heading(state, id)) }
}

pub fn all_notices(state: State) -> Listing {
  Listing { notices: state.notice_ids().map(id => heading(state, id)) }
}

// A notice that hasn't reached the household is left out, since even its title is a secret.
pub fn my_notices(state: State, household: Str) -> Listing {
  claim if succeeds { is_list_for(result, state, household) }

  held = state.held_by(household)
  notices = state.visible_to(household).map(id => my_heading(state, id, household, held.has(id)))
  Listing { notices }
}

pub fn my_heading(state: State, id: NoticeId, household: Str, is_holding: Bool) -> Heading {
  Heading {
    ..heading(state, id),
    my_mark: state.read_round(id, round => my_mark(round.outcome_of(household))),
    is_holding,
    my_choice: state.answer(id, household),
  }
}

pub spec fn is_list_for(shown: Listing, state: State, household: Str) -> Bool {
  // It has every notice that the household can confirm or has a mark on, and no other.
  every id: NoticeId {
    shown.notices.any(entry => entry.notice == id) == state.may_see(id, household)
  }
    // They're in order, and so each is there just once.
    and every i in 0..shown.notices.size {
      every j in 0..i { shown.notices[j].notice < shown.notices[i].notice }
    }
    and every entry in shown.notices {
      state.round_row(entry.notice) is some(round)
        and (entry.my_mark == :confirmed) == round.has_mark(household, :confirmed)
        and (entry.my_mark == :excused) == round.has_mark(household, :excused)
        and (entry.my_mark == :unread) == not round.is_marked_by(household)
        and entry.my_choice == state.answer_of(entry.notice, household)
    }
}

fn my_mark(outcome: Outcome?) -> MyMark {
  match outcome else return :unread {
    :confirmed => :confirmed
    :excused => :excused
  }
}

fn heading(state: State, id: NoticeId) -> Heading {
  (deadline, status) = state.read_round(id, round => (round.deadline, round.status()))
  Heading { notice: id, title: state.notice(id).title, deadline, status }
}

pub fn directory(state: State, names: [Text], first_guess: Delay, now: Moment) -> Directory {
  households = names.map(name => Profile {
    household: name,
    typical_seconds: state.household(name).history.typical(first_guess),
    away_until: state.absence(name, now),
  })

  Directory { households }
}

// A notice as a household reads it.
pub fn offer(state: State, id: NoticeId, household: Str) -> Offer {
  round = state.round_seen_by(id, household)
  notice = state.notice(id)
  sheet = state.sheet(id)
  Offer {
    notice: id,
    title: notice.title,
    body: notice.body,
    organizer: notice.organizer,
    deadline: round.deadline,
    comments: comments(state, id, round),
    choices: sheet.map(found => offered_choices(found)),
    my_choice: sheet?.answers.get(household),
  }
}

fn offered_choices(sheet: Sheet) -> List<OfferedChoice> {
  List.filled_by(sheet.choices.size, i => OfferedChoice {
    label: sheet.choices[i].label,
    places: sheet.choices[i].places,
    left: sheet.places_left(i + 1),
  })
}

// What an organizer is told about a notice.
pub fn report(state: State, id: NoticeId) -> Report {
  // It's called complete only if nobody is missing from its confirmed and excused households.
  claim if succeeds and state.round_row(id) is some(saved) {
    (result.status is :complete)
      == every name in saved.listed { result.confirmed.has(name) or result.excused.has(name) }
  }

  claim every name: Text {
    if succeeds { result.confirmed.has(name) == state.has_confirmed(id, name) }
  }

  // Each listed household is in it just once: as confirmed, as excused or as unread on one copy.
  claim if succeeds and state.round_row(id) is some(saved) {
    every name in saved.listed {
      result.confirmed.count(other => other == name)
          + result.excused.count(other => other == name)
          + result.unread.count(entry => entry.household == name)
        == 1
    }
  }

  // Each choice has just the listed households that picked it.
  claim if succeeds and state.round_row(id) is some(saved) {
    (result.choices is none) == (state.sheet_row(id) is none)
      and if result.choices is some(shown) {
        every i, tally in shown {
          every name: Text {
            tally.households.has(name)
              == (saved.listed.has(name)
                and state.answer_of(id, name) is some(number)
                and number == i + 1)
          }
        }
      }
  }

  round = state.round(id)
  Report {
    notice: id,
    title: state.notice(id).title,
    deadline: round.deadline,
    status: round.status(),
    copies: round.folders.size,
    confirmed: marked(round, :confirmed),
    excused: marked(round, :excused),
    unread: unread(round),
    comments: comments(state, id, round),
    choices: state.sheet(id).map(sheet => tallies(sheet, round.listed)),
  }
}

fn tallies(sheet: Sheet, listed: [Text]) -> List<Tally> {
  List.filled_by(sheet.choices.size, i => Tally {
    label: sheet.choices[i].label,
    places: sheet.choices[i].places,
    households: listed.filter(name => sheet.answers.get(name) == i + 1),
  })
}

fn marked(round: Round, outcome: Outcome) -> List<Text> {
  claim every name: Text { result.has(name) == round.has_mark(name, outcome) }
  claim every name: Text {
    result.count(other => other == name)
      == round.marks.count(mark => mark.household == name and mark.outcome == outcome)
  }

  round.marks.filter(mark => mark.outcome == outcome).map(mark => mark.household)
}

// Lists each copy's households in the order that it will visit them.
fn unread(round: Round) -> List<Unread> {
  claim every name: Text {
    result.count(entry => entry.household == name)
      == round.folders.sum(folder => folder.places_of(name))
  }

  var found = List<Unread>()
  for index, folder in round.folders {
    for position, reader in folder.queue {
      found.push(Unread {
        household: reader.household,
        copy_number: index + 1,
        is_holding: position == 0 and folder.offered_at is not none,
        skips: reader.skips,
        away_until: reader.away_until,
      })
    }
  }

  found
}

// The comments from every copy, in the order that they were made.
fn comments(state: State, id: NoticeId, round: Round) -> List<Comment> {
  // These are fetched by `map`, since privacy.stet's proof can't follow a read in `filter_map`.
  texts = round.marks.map(mark => (mark, state.comment(id, mark.household)))
  texts.filter_map(((mark, found)) => {
    text = try found
    Comment { household: mark.household, at: mark.at, copy_number: mark.copy_number, text }
  })
}
