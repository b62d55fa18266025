// Carries out requests. A write is answered only once it's on disk, and a read sees only what's on
// disk.
import server/rules
import ./protocol { NoticeRef, Reply, Request }
import ./rejection { Rejection }
import ./roster { Caller, Role }
import ./state { database, Notice }

table may_send(role: Role, request: Request) -> Bool {
  :organizer | :post(_) => true
  _          | _        => false
}

pub fn respond(caller: Caller, request: Request) -> Reply {
  if not may_send(caller.role, request) { fail Rejection.forbidden }

  match request {
    :post(post) => {
      notice = Notice { title: post.title, body: post.body, deadline: post.deadline }
      id = database.change(rules.no_caller(), (state, tx) => state.post(notice, tx.now))
      :posted(NoticeRef { notice: id })
    }
  }
}
