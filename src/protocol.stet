// The messages on the wire, each of which is one line of JSON. README.md describes them.
import json { Json }
import time
import ./roster { Role }
import ./round { Status }
import ./values { Body, CommentText, Field, NewBody, NewTitle, NoticeId, Route, Time, Title }

// ## Requests

// A connection begins with this, and goes on with Requests.
pub type Greeting = sign_in(Credentials)
pub Greeting is Json { tag = :member("op") }

pub data Credentials { token: Text }

pub type Request =
  | post(Post)
  | inbox
  | read(NoticeRef)
  | confirm(Confirmation)
  | away(Absence)
  | back
  | list
  | report(NoticeRef)
  | excuse(Excuse)
  | remove(NoticeRef)
  | households
  | watch

pub Request is Json { tag = :member("op") }

pub data Post { title: NewTitle, body: NewBody, deadline: Time, households: Route }
pub data Confirmation { notice: NoticeId, comment: CommentText? }
pub data Absence { until: Time }
pub data Excuse { notice: NoticeId, household: Text }

// Says why a line isn't a Request. A type's own message is the same for every text that it refuses.
pub fn explain(failure: json.Error, line: [u8]) -> Text {
  if failure.has_own_message() and Field.from_name(failure.path) is some(field) {
    request = json.parse(line) catch e { return "{e}" }
    if request.at(field.name).as_text() is some(text) and field.fault(text) is some(fault) {
      return "\"{field.name}\": {fault}"
    }
  }

  "{failure}"
}

// ## Replies

pub type Reply =
  | ok
  | welcome(Welcome)
  | posted(NoticeRef)
  | inbox(Listing)
  | notice(Offer)
  | list(Listing)
  | report(Report)
  | households(Directory)
  | error(Problem)

pub Reply is Json { tag = :member("reply") }

pub data Welcome { name: Text, role: Role }
pub data NoticeRef { notice: NoticeId }
pub data Problem { code: Text, message: Text }

pub data Listing { notices: List<Heading> }
pub data Heading { notice: NoticeId, title: Title, deadline: Moment, status: Status }

pub data Offer {
  notice: NoticeId,
  title: Title,
  body: Body,
  organizer: Text,
  deadline: Moment,
  comments: List<Comment>,
}

pub data Comment { household: Text, at: Moment, copy_number: Int, text: CommentText }

// Each listed household is in just one of `confirmed`, `excused` and `unread`.
pub data Report {
  notice: NoticeId,
  title: Title,
  deadline: Moment,
  status: Status,
  copies: Int,
  confirmed: List<Text>,
  excused: List<Text>,
  unread: List<Unread>,
  comments: List<Comment>,
}

pub data Unread {
  household: Text,
  copy_number: Int,
  is_holding: Bool,
  skips: Int,
  away_until: Moment?,
}

pub data Directory { households: List<Profile> }
pub data Profile { household: Text, typical_seconds: time.Seconds }

pub fn problem(code: Str, message: Str) -> Reply { :error(Problem { code, message }) }

// ## Events, which are sent to a connection that has asked to watch

pub type Event = offer(Offer) | moved_on(NoticeRef) | report(Report)
pub Event is Json { tag = :member("event") }
