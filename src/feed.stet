// What a watching connection has yet to be told. Events are worked out from the saved state, so a
// slow client needs no outbox, and one that reconnects is brought up to date.
import ./protocol { Event, NoticeRef }
import ./roster { Caller }
import ./state { State }
import ./values { NoticeId }
import ./views

// A change to a complete notice's answers makes a new fact, and so a fresh report.
type Fact = holds(NoticeId) | overdue(NoticeId) | complete(NoticeId, revision: Int)

pub type Feed { pub readonly caller: Caller, told: Set<Fact> }

// A new feed begins with the notices that need attention, and leaves out those that are complete.
pub fn Feed.new(caller: Caller, state: State) -> Feed {
  Feed { caller, told: Set.of(facts_for(caller, state).filter(fact => fact is :complete(_, _))) }
}

fn facts_for(caller: Caller, state: State) -> List<Fact> {
  claim if caller.role is :household {
    every fact in result { fact is :holds(_) }
  }

  match caller.role {
    :household => state.held_by(caller.name).map(id => Fact.holds(id))
    :organizer => {
      revisions = state.revisions()  // One walk costs less than a read for each notice.
      state.with_status(:overdue).map(id => Fact.overdue(id))
        + state.with_status(:complete).map(id => Fact.complete(id, revisions.get(id) else 0))
    }
  }
}

pub fn Feed.is_behind(self, state: State) -> Bool { Set.of(facts_for(@caller, state)) != @told }

// Returns the next event, and counts it as told. Returns none once the feed has caught up.
pub fn Feed.next_event(edit self, state: State) -> Event? {
  match try @next_news(facts_for(@caller, state)) {
    :moved_on(id) => :moved_on(NoticeRef { notice: id })
    :began(fact) => @announce(fact, state) catch _ {
      panic("a fact is about a notice that the caller may see")
    }
  }
}

type News = began(Fact) | moved_on(NoticeId)

// This isn't given the state, so what it picks can't depend on a notice's text or comments.
fn Feed.next_news(edit self, current: [Fact]) -> News? {
  claim if result is some(:began(fact)) { current.has(fact) }

  facts = Set.of(current)
  for fact in @told.difference(facts) {
    @told.swap_remove(fact)
    if fact is :holds(id) { return :moved_on(id) }
  }

  fact = try facts.keys().first_where(fact => not @told.has(fact))
  @told.add(fact)
  :began(fact)
}

fn Feed.announce(self, fact: Fact, state: State) -> Event {
  match fact {
    :holds(id) => :offer(views.offer(state, id, @caller.name))
    :overdue(id) | :complete(id, _) => :report(views.report(state, id))
  }
}
