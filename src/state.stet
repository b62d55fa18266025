// The stored data, and the rules that every change to it has to follow.
import server/saved_state
import server/store
import ./rejection { Rejection }
import ./values { Body, NoticeId, Title }

const max_notices = 2_000

pub data Notice { title: Title, body: Body, deadline: Moment }

pub type State { next_id: NoticeId = 1, notices: store.Table<NoticeId, Notice> = store.Table() }

pub State is store.Tables

pub const database = saved_state.Database<State>.new()

pub State is saved_state.Stored {
  // This runs after every change, and nothing is saved if a rule is broken.
  fn rules(before: State, after: State, edit tx: saved_state.Tx) {
    is_unedited =
      after.notices.all_changes(before.notices, (_, was, now) => was is none or now is none)
    tx.guard_rule("a notice isn't edited once it's posted", is_unedited)
  }
}

pub fn State.post(edit self, notice: Notice, now: Moment) -> NoticeId {
  if notice.deadline <= now { fail Rejection.past }
  if @notices.size() >= max_notices { fail Rejection.full }

  id = @next_id
  @next_id += 1
  @notices.insert(id, notice)
  id
}
