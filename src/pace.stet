// Learns how long each household takes to read a notice.
import server/store

const max_delays = 7

pub type Delay = Duration where it >= 1ms, "must be at least 1ms"

// The operator's settings.
pub data Timing { first_guess: Delay, shortest_turn: Delay }

// How long a household is expected to take, and how long a neighbor is kept waiting for it.
pub data Pace { typical: Delay, patience: Delay }

// A household's latest reading delays, oldest first.
pub type History { pub readonly delays: List<Delay> = [] }

pub History is store.Row

pub fn History.new() -> History { History {} }

pub fn History.record(edit self, delay: Duration) {
  // A delay is never zero, so that a plan can tell a quick household from one that's away.
  @delays.push(max(delay, 1ms))
  if @delays.size > max_delays { _ = @delays.remove(0) }
}

// The median, so that one forgotten notice doesn't make a prompt household look slow. The first
// guess counts as a delay until the history is full. Of two in the middle, it takes the longer.
pub fn History.typical(self, first_guess: Delay) -> Delay {
  var samples = copy @delays
  if samples.size < max_delays { samples.push(first_guess) }
  samples.sort()
  samples[samples.size / 2]
}

pub fn History.pace(self, timing: Timing) -> Pace {
  typical = @typical(timing.first_guess)
  Pace { typical, patience: max(typical * 2, timing.shortest_turn) }
}
