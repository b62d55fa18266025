// The messages on the wire, each of which is one line of JSON. README.md describes them.
import json { Json }
import ./roster { Role }
import ./values { Body, CommentText, NoticeId, Route, Title }

// ## Requests

// A connection begins with this, and goes on with Requests.
pub type Greeting = sign_in(Credentials)
pub Greeting is Json { tag = :member("op") }

pub data Credentials { token: Text }

pub type Request = post(Post) | inbox | read(NoticeRef) | confirm(Confirmation)
pub Request is Json { tag = :member("op") }

pub data Post { title: Title, body: Body, deadline: Moment, households: Route }
pub data Confirmation { notice: NoticeId, comment: CommentText? }

// ## Replies

pub type Reply =
  | ok
  | welcome(Welcome)
  | posted(NoticeRef)
  | inbox(Inbox)
  | notice(Offer)
  | error(Problem)

pub Reply is Json { tag = :member("reply") }

pub data Welcome { name: Text, role: Role }
pub data NoticeRef { notice: NoticeId }
pub data Problem { code: Text, message: Text }

pub data Inbox { notices: List<Heading> }
pub data Heading { notice: NoticeId, title: Title, deadline: Moment }

pub data Offer {
  notice: NoticeId,
  title: Title,
  body: Body,
  organizer: Text,
  deadline: Moment,
  comments: List<Comment>,
}

pub data Comment { household: Text, at: Moment, copy_number: Int, text: CommentText }

pub fn problem(code: Str, message: Str) -> Reply { :error(Problem { code, message }) }
