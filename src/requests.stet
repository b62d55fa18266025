// Carries out requests. A write is answered only once it's on disk, and a read sees only what's on
// disk.
import server/rules
import server/saved_state { Tx }
import ./feed { Feed }
import ./pace { Timing }
import ./protocol { NoticeRef, Post, Reply, Request }
import ./rejection { Rejection }
import ./roster { Caller, Role, Roster }
import ./sheet { ChoiceNumber }
import ./state { answers_new_marks, check_author, database, Notice, State }
import ./views
import ./values { is_blank, NoticeId }

// What the operator set up.
pub data Building { roster: Roster, timing: Timing }

pub table may_send(role: Role, request: Request) -> Bool {
  _          | :watch or :list           => true
  :organizer | :report(_) or :households => true
  :organizer | :post(_) or :excuse(_) or :assign(_) or :remove(_) => true
  :household | :inbox or :read(_)        => true
  :household | :confirm(_) or :choose(_) or :away(_) or :back => true
  _          | _                         => false
}

// `feed` is the connection's, and is none until it asks to watch.
pub fn respond(building: Building, caller: Caller, edit feed: Feed?, request: Request) -> Reply {
  // Listing changes nothing.
  claim if request is :list { save never called }

  if not may_send(caller.role, request) { fail Rejection.forbidden }

  if request is :watch {
    // A new feed would forget the events that this one has yet to send.
    if feed is none { feed = Feed(caller, database.state()) }
    return :ok
  }

  show(database.state(), building, caller, request, Clock.now())
    else save(building, caller, request)
}

// Answers a request that only reads, and returns none for any other.
pub fn show(
  state: State,
  building: Building,
  caller: Caller,
  request: Request,
  now: Moment,
) -> Reply? {
  require may_send(caller.role, request)

  // Apart from lists, a household is shown only inboxes and notices, and an organizer neither.
  claim if succeeds and result is some(reply) and request is not :list {
    (reply is :inbox(_) | :notice(_)) == (caller.role is :household)
  }

  // A list is answered here, where nothing can be changed, and a household gets its own.
  claim if succeeds and request is :list {
    result is some(:list(shown))
      and if caller.role is :household { views.is_list_for(shown, state, caller.name) }
  }

  match request {
    :inbox => :inbox(views.inbox(state, caller.name))
    :read(target) => :notice(views.offer(state, target.notice, caller.name))
    :list => match caller.role {
      :household => :list(views.my_notices(state, caller.name))
      :organizer => :list(views.all_notices(state))
    }
    :report(target) => :report(views.report(state, target.notice))
    :households => :households(
      views.directory(state, building.roster.household_names(), building.timing.first_guess, now)
    )
    :post(_)
      | :confirm(_)
      | :choose(_)
      | :away(_)
      | :back
      | :excuse(_)
      | :assign(_)
      | :remove(_)
      | :watch => none
  }
}

pub fn save(building: Building, caller: Caller, request: Request) -> Reply {
  database.change(rules.no_caller(), (state, tx) => {
    apply_and_check(edit state, building, caller, request, edit tx)
  })
}

fn apply_and_check(
  edit state: State,
  building: Building,
  caller: Caller,
  request: Request,
  edit tx: Tx,
) -> Reply {
  claim if succeeds { check_author called }

  before = copy state
  reply = apply(edit state, building, caller, request, tx.now)
  check_author(before, state, caller, edit tx)
  reply
}

// Carries out a request that changes something.
pub fn apply(
  edit state: State,
  building: Building,
  caller: Caller,
  request: Request,
  now: Moment,
) -> Reply {
  require may_send(caller.role, request)

  // A household that has been offered a notice, and has yet to mark it, can always confirm it,
  // given a choice with room if the notice has choices.
  claim if request is :confirm(mark) {
    succeeds
      == ((old state).round_row(mark.notice) is some(round)
        and round.was_offered_to(caller.name)
        and (old state).takes_answer(mark.notice, caller.name, mark.choice))
  }

  // That records its confirmation and its comment, exactly as it was sent. A blank one adds
  // nothing.
  claim if succeeds and request is :confirm(mark) {
    state.has_confirmed(mark.notice, caller.name)
      and state.comment(mark.notice, caller.name)
        == if mark.comment is some(some(text)) and not is_blank(text) {
          some(text)
        } else {
          (old state).comment(mark.notice, caller.name)
        }
  }

  // No other request counts as a confirmation, and nor does this one for another notice.
  claim every id: NoticeId, name: Text {
    if succeeds and state.has_confirmed(id, name) and not (old state).has_confirmed(id, name) {
      request is :confirm(mark) and mark.notice == id and name == caller.name
    }
  }

  // A household that has confirmed can change its answer before the deadline, if there's room.
  claim if request is :choose(answer) {
    succeeds
      == ((old state).has_confirmed(answer.notice, caller.name)
        and (old state).round_row(answer.notice) is some(round)
        and now < round.deadline
        and (old state).takes_answer(answer.notice, caller.name, answer.choice))
  }

  // An organizer can answer for an excused household at any time, if there's room.
  claim if request is :assign(answer) {
    succeeds
      == ((old state).round_row(answer.notice) is some(round)
        and round.has_mark(answer.household, :excused)
        and (old state).takes_answer(answer.notice, answer.household, answer.choice))
  }

  // The answer that was sent is recorded, and every other stays until its notice is removed.
  claim every id: NoticeId, name: Text {
    if succeeds and (old state).round_row(id) is not none and state.round_row(id) is not none {
      state.answer_of(id, name)
        == (answer_in(request, caller, id, name) else (old state).answer_of(id, name))
    }
  }

  // These two are for `State.rules`.
  claim every id: NoticeId {
    if succeeds {
      answers_new_marks(state.sheet_row(id), (old state).round_row(id), state.round_row(id))
    }
  }

  claim if succeeds and (old state).has_sound_sheets() { state.has_sound_sheets() }

  // Changing an answer changes nobody's turn, mark, comment or reading delay.
  claim if request is :choose(_) | :assign(_) { state.differs_only_in_answers(old state) }

  match request {
    :post(draft) => return post(edit state, building, caller, draft, now)
    :confirm(mark) =>
      state.confirm(mark.notice, caller.name, mark.comment else none, now, mark.choice)
    :choose(answer) => state.choose(answer.notice, caller.name, answer.choice, now)
    :away(absence) => state.set_away(caller.name, absence.until, now)
    :back => state.set_away(caller.name, none, now)
    :excuse(mark) => state.excuse(mark.notice, mark.household, now)
    :assign(answer) => state.assign(answer.notice, answer.household, answer.choice)
    :remove(target) => state.remove(target.notice)
    :inbox | :read(_) | :list | :report(_) | :households | :watch => panic("it changes something")
  }

  :ok
}

// The answer that a request gives for this household on this notice.
spec fn answer_in(request: Request, caller: Caller, id: NoticeId, name: Str) -> ChoiceNumber? {
  match request {
    :confirm(mark) if mark.notice == id and caller.name == name => mark.choice
    :choose(answer) if answer.notice == id and caller.name == name => answer.choice
    :assign(answer) if answer.notice == id and answer.household == name => answer.choice
    else => none
  }
}

fn post(
  edit state: State,
  building: Building,
  organizer: Caller,
  draft: Post,
  now: Moment,
) -> Reply {
  // A mistyped name would make a notice that nobody could complete.
  if not draft.households.all(name => building.roster.has_household(name)) {
    fail Rejection.unknown_household
  }

  notice = Notice { title: draft.title, body: draft.body, organizer: organizer.name }
  id = state.post(notice, draft.households, draft.deadline, building.timing, now, draft.choices)
  :posted(NoticeRef { notice: id })
}
