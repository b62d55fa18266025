// Carries out requests. A write is answered only once it's on disk, and a read sees only what's on
// disk.
import server/rules
import ./protocol { NoticeRef, Reply, Request }
import ./state { database, Notice }

pub fn respond(request: Request) -> Reply {
  match request {
    :post(post) => {
      notice = Notice { title: post.title, body: post.body, deadline: post.deadline }
      id = database.change(rules.no_caller(), (state, tx) => state.post(notice, tx.now))
      :posted(NoticeRef { notice: id })
    }
  }
}
