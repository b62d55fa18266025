// Which connections are signed in. Each caller keeps its newest few, so that a tablet can't fill
// the server, and isn't locked out by its own dead connections.
must only panic explicitly

import tasks
import server/listener
import ./roster { Caller }

pub const max_per_caller = 8

const replaced = tasks.Notify.new()
const finished = tasks.Notify.new()

// What a connection mustn't be interrupted in.
pub type Activity = carrying_out | sending

// ## The register

pub shared port Sessions = Register { add, remove, has, begin, finish, activity }

// Connections are numbered as they sign in, and each caller's are listed earliest first.
pub type Register {
  open: Map<Caller, List<Int>> = Map(),
  last_id: Int = 0,
  busy: Map<Int, Activity> = Map(),
}
  claim every _, own in @open { own.size <= 8 }
  claim every _, own in @open {
    every id in own { id <= @last_id }
  }

pub fn Register.new() -> Register { Register {} }

spec fn Register.open_for(self, caller: Caller) -> [Int] { @open.get(caller) else [] }

fn Register.add(edit self, caller: Caller) -> Int {
  // The newcomer is always let in, and only a ninth displaces anyone: the caller's earliest.
  spec before = (old self).open_for(caller)
  claim @open_for(caller) == (if before.size == 8 { before[1..] } else { before }) + [result]
  claim every other: Caller {
    if other != caller { @open_for(other) == (old self).open_for(other) }
  }

  // Its number is new, so removing another connection can't remove this one.
  claim result == @last_id and @last_id > old @last_id

  @last_id += 1
  edit own = @open.get_or_insert(caller, [])
  own.push(@last_id)
  if own.size > max_per_caller { replaced.derive(own.remove(0)).wake_all() }
  @last_id
}

fn Register.remove(edit self, caller: Caller, id: Int) {
  claim @open_for(caller) == (old self).open_for(caller).filter(other => other != id)
  claim every other: Caller {
    if other != caller { @open_for(other) == (old self).open_for(other) }
  }

  if edit @open.get(caller) is some(own) { own.retain(other => other != id) }
}

fn Register.has(self, caller: Caller, id: Int) -> Bool {
  @open.get(caller) is some(own) and own.has(id)
}

fn Register.begin(edit self, id: Int, activity: Activity) { @busy[id] = activity }

fn Register.finish(edit self, id: Int) {
  @busy.swap_remove(id)
  finished.derive(id).wake_all()
}

fn Register.activity(self, id: Int) -> Activity? { @busy.get(id) }

// ## One connection

// It stops counting when this is dropped, however the connection ends.
pub unique type Session { pub readonly caller: Caller, id: Int } cleanup Sessions.remove(caller, id)

pub fn Session.new(caller: Caller) -> Session { Session { caller, id: Sessions.add(caller) } }

pub fn Session.is_replaced(self) -> Bool { not Sessions.has(@caller, @id) }

// Returns false if the task is canceled first.
pub fn Session.wait_until_replaced(self) -> Bool {
  replaced.derive(@id).wait_until(forever, () => @is_replaced())
}

// An activity lasts until this is dropped.
pub unique type Busy { id: Int } cleanup Sessions.finish(id)

// A session that has been replaced may finish what it's doing, but begins nothing more.
pub fn Session.begin(self, activity: Activity) -> Busy {
  if @is_replaced() { fail listener.EndReason.closed }
  Sessions.begin(@id, activity)
  Busy { id: @id }
}

pub fn Session.is_busy(self, activity: Activity) -> Bool { Sessions.activity(@id) == activity }

// Returns false if the task is canceled or runs out of time first.
pub fn Session.wait_for_end_of(self, activity: Activity) -> Bool {
  finished.derive(@id).wait_until(forever, () => not @is_busy(activity))
}
