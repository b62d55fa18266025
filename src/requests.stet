// Carries out requests. A write is answered only once it's on disk, and a read sees only what's on
// disk.
import server/rules
import ./feed { Feed }
import ./pace { Timing }
import ./protocol { NoticeRef, Post, Reply, Request }
import ./rejection { Rejection }
import ./roster { Caller, Role, Roster }
import ./state { database, Notice, State }
import ./views

// What the operator set up.
pub data Building { roster: Roster, timing: Timing }

table may_send(role: Role, request: Request) -> Bool {
  _          | :watch => true
  :organizer | :post(_) or :list or :report(_) or :excuse(_) or :remove(_) or :households => true
  :household | :inbox or :read(_) or :confirm(_) or :away(_) or :back => true
  _          | _      => false
}

// `feed` is the connection's, and is none until it asks to watch.
pub fn respond(building: Building, caller: Caller, edit feed: Feed?, request: Request) -> Reply {
  if not may_send(caller.role, request) { fail Rejection.forbidden }

  match request {
    :watch => {
      feed = Feed(caller, database.state())
      :ok
    }
    :post(draft) => post(building, caller, draft)
    :inbox => :inbox(views.inbox(database.state(), caller.name))
    :read(target) => :notice(views.offer(database.state(), target.notice, caller.name))
    :confirm(mark) =>
      change((state, now) => { state.confirm(mark.notice, caller.name, mark.comment, now) })
    :away(absence) => change((state, now) => state.set_away(caller.name, absence.until, now))
    :back => change((state, now) => state.set_away(caller.name, none, now))
    :list => :list(views.all_notices(database.state()))
    :report(target) => :report(views.report(database.state(), target.notice))
    :excuse(mark) => change((state, now) => state.excuse(mark.notice, mark.household, now))
    :remove(target) => change((state, _) => state.remove(target.notice))
    :households => :households(
      views.directory(
        database.state(),
        building.roster.household_names(),
        building.timing.first_guess,
      )
    )
  }
}

fn post(building: Building, organizer: Caller, draft: Post) -> Reply {
  // A mistyped name would make a notice that nobody could complete.
  if not draft.households.all(name => building.roster.has_household(name)) {
    fail Rejection.unknown_household
  }

  notice = Notice { title: draft.title, body: draft.body, organizer: organizer.name }
  id = database.change(rules.no_caller(), (state, tx) => {
    state.post(notice, draft.households, draft.deadline, building.timing, tx.now)
  })

  :posted(NoticeRef { notice: id })
}

// Makes a change that has nothing to report but its success.
fn change(apply: pure fn(edit State, Moment) fails Rejection uses nothing) -> Reply {
  database.change(rules.no_caller(), (state, tx) => apply(edit state, tx.now))
  :ok
}
