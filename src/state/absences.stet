// Absences, and recovery from a clock that was ahead.
//
// An absence is saved in two places, which have different jobs:
// - `Household.away_until` is what the household last said. Only the household changes it, so it's
//   still there once it has passed. `State.absence` says whether it applies now.
// - `Reader.away_until` is a copy of that in each round that's waiting for the household. A round
//   needs its own, since its holders and its next review are indexed from its row alone. It clears
//   the copy when the clock says that the absence is over.
//
// So a clock that's ahead clears the copies too soon, and it makes notices overdue too soon.
// Recovery restores the copies from what the households said, and then reviews those rounds.
part of state

// ## Absences

pub spec fn State.is_away(self, household: Str, now: Moment) -> Bool {
  @households.row(household) is some(row) and row.away_until is some(until) and now < until
}

// When a household's absence ends, or none if it's at home.
pub fn State.absence(self, name: Str, now: Moment) -> Moment? {
  claim (result is not none) == @is_away(name, now)

  until = try try @households.read(name, row => row.away_until)
  if until > now { until } else { none }
}

// Records that a household is away until then, or with none that it's back, in both places.
pub fn State.set_away(edit self, household: Str, until: Moment?, now: Moment) {
  claim if until is some(end) and end <= now { fails :past } else { succeeds }
  claim if (old self).has_sound_sheets() { @has_sound_sheets() }
  claim @households.differs_only_at(old @households, household)
  claim every id: NoticeId { has_same_record((old @rounds).row(id), @rounds.row(id)) }

  if until is some(end) and end <= now { fail Rejection.past }
  @households.put(household, Household { ..@household(household), away_until: until })

  for id in @open_ids() {
    invariant every other: NoticeId {
      has_same_record((old @rounds).row(other), @rounds.row(other))
    }

    var round = @round(id)
    if round.set_away(household, until, now) { @rounds.put(id, round) }
  }
}

// Whether a round is as it was, apart from where its copies are.
spec fn has_same_record(was: Round?, now: Round?) -> Bool {
  earlier = was else return now is none
  now is some(later)
    and later.listed == earlier.listed
    and later.deadline == earlier.deadline
    and later.marks == earlier.marks
}

// ## Recovery

// It isn't overdue before its deadline, and no household holds it while it's away.
spec fn State.is_recovered(self, round: Round, now: Moment) -> Bool {
  (round.status() is not :overdue or round.deadline <= now)
    and every name in round.holders() { not @is_away(name, now) }
}

// The notices that `recover` would change.
pub fn State.needing_recovery(self, now: Moment) -> List<NoticeId> {
  claim every id: NoticeId {
    if @rounds.row(id) is some(round) { result.has(id) or @is_recovered(round, now) }
  }

  @open_ids().filter(id => {
    @rounds.read(id, round => round.needs_recovery(now, name => @absence(name, now))) == true
  })
}

// Takes back the deadlines and the ends of absences that a fast clock brought too soon.
pub fn State.recover(edit self, now: Moment) {
  claim succeeds

  claim every id: NoticeId {
    if @rounds.row(id) is some(round) { @is_recovered(round, now) }
  }

  // It changes no mark, comment, answer or reading delay.
  claim identical(self, State { ..old self, rounds: @rounds })
  claim every id: NoticeId { has_same_record((old @rounds).row(id), @rounds.row(id)) }
  claim if (old self).has_sound_sheets() { @has_sound_sheets() }

  ids = @needing_recovery(now)
  for done, id in ids {
    invariant every other: NoticeId {
      if @rounds.row(other) is some(round) { ids[done..].has(other) or @is_recovered(round, now) }
    }

    invariant every other: NoticeId {
      has_same_record((old @rounds).row(other), @rounds.row(other))
    }

    var round = @round(id)
    round.recover(now, name => @absence(name, now))
    @rounds.put(id, round)
  }
}
