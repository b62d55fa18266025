// Proves that nothing a household is sent depends on the text, comments or choices of a notice that
// hasn't reached it, or on its neighbors' answers beyond the places left. Each proof does the same
// thing in two states that differ only in those, and compares what's sent. Nothing calls this code.
import ./feed { Feed }
import ./protocol { Heading, Listing, Offer, Reply, Request }
import ./rejection { Rejection }
import ./requests { Building, may_send }
import ./roster { Caller }
import ./state { State }
import ./values { NoticeId }
import ./views

// A refusal could give a secret away too, so it's compared as well.
type Outcome<T> = replied(T) | refused(Rejection)

fn outcome<T>(make_reply: fn() -> T fails Rejection) -> Outcome<T> {
  :replied(make_reply() catch reason { return :refused(reason) })
}

spec fn is_hidden_from(caller: Caller, one: State, other: State) -> Bool {
  caller.role is :household and one.differs_only_in_secrets(other, caller.name)
}

pub fn reads_keep_secrets(
  one: State,
  other: State,
  building: Building,
  caller: Caller,
  request: Request,
  now: Moment,
) -> Bool fails nothing {
  proved require is_hidden_from(caller, one, other)
  claim result

  if not may_send(caller.role, request) { return true }
  proof lists_agree(one, other, caller.name)
  outcome(() => requests.show(one, building, caller, request, now))
    == outcome(() => requests.show(other, building, caller, request, now))
}

pub fn writes_keep_secrets(
  edit one: State,
  edit other: State,
  building: Building,
  caller: Caller,
  request: Request,
  now: Moment,
) -> Bool fails nothing {
  proved require is_hidden_from(caller, one, other)
  claim result

  if not may_send(caller.role, request) { return true }
  first = outcome(() => requests.apply(edit one, building, caller, request, now))
  second = outcome(() => requests.apply(edit other, building, caller, request, now))
  first == second
}

// The two feeds end up the same, so this holds of the events that follow as well.
pub fn events_keep_secrets(one: State, other: State, edit feed: Feed) -> ProofOnly<Bool>
    fails nothing {
  proved require is_hidden_from(feed.caller, one, other)
  claim result

  // Both feeds pick the same notice, so what's left is that it reads the same.
  prove every id: NoticeId {
    offer_in(one, feed.caller.name, id) == offer_in(other, feed.caller.name, id)
  } by {
    offers_agree(one, other, feed.caller.name, id)
  }

  var twin = copy feed
  wake_alike = feed.is_behind(one) == twin.is_behind(other)
  first = feed.next_event(one)
  second = twin.next_event(other)
  prove wake_alike
  proof_only(wake_alike and first == second and identical(feed, twin))
}

fn offer_in(state: State, household: Str, id: NoticeId) -> Outcome<Offer> {
  outcome(() => views.offer(state, id, household))
}

proof fn offers_agree(one: State, other: State, household: Str, id: NoticeId) {
  require one.differs_only_in_secrets(other, household)
  claim offer_in(one, household, id) == offer_in(other, household, id)
}

fn list_in(state: State, household: Str) -> Outcome<Listing> {
  outcome(() => views.my_notices(state, household))
}

proof fn lists_agree(one: State, other: State, household: Str) {
  require one.differs_only_in_secrets(other, household)
  claim list_in(one, household) == list_in(other, household)

  prove identical(one.visible_to(household), other.visible_to(household))
  prove identical(one.held_by(household), other.held_by(household))
  prove every id: NoticeId, is_holding: Bool {
    if one.may_see(id, household) {
      entry_in(one, household, id, is_holding) == entry_in(other, household, id, is_holding)
    }
  } by {
    entries_agree(one, other, household, id, is_holding)
  }
}

fn entry_in(state: State, household: Str, id: NoticeId, is_holding: Bool) -> Outcome<Heading> {
  outcome(() => views.my_heading(state, id, household, is_holding))
}

proof fn entries_agree(one: State, other: State, household: Str, id: NoticeId, is_holding: Bool) {
  require one.differs_only_in_secrets(other, household), one.may_see(id, household)
  claim entry_in(one, household, id, is_holding) == entry_in(other, household, id, is_holding)
}
