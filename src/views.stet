// What callers are shown of the stored data.
import ./protocol { Comment, Heading, Inbox, Offer }
import ./rejection { Rejection }
import ./round { Round }
import ./state { State }
import ./values { NoticeId }

pub fn inbox(state: State, household: Str) -> Inbox {
  Inbox { notices: state.held_by(household).map(id => heading(state, id)) }
}

fn heading(state: State, id: NoticeId) -> Heading {
  Heading { notice: id, title: state.notice(id).title, deadline: state.round(id).deadline }
}

// A notice as a household reads it.
pub fn offer(state: State, id: NoticeId, household: Str) -> Offer {
  round = state.round(id)
  if not round.listed.has(household) { fail Rejection.missing }
  if not round.has_reached(household) { fail Rejection.not_offered }

  notice = state.notice(id)
  Offer {
    notice: id,
    title: notice.title,
    body: notice.body,
    organizer: notice.organizer,
    deadline: round.deadline,
    comments: comments(state, id, round),
  }
}

// The comments from every copy, in the order that they were made.
fn comments(state: State, id: NoticeId, round: Round) -> List<Comment> {
  round.marks.filter_map(mark => {
    text = try state.comment(id, mark.household)
    Comment { household: mark.household, at: mark.at, copy_number: mark.copy_number, text }
  })
}
