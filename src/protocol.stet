// The messages on the wire, each of which is one line of JSON. README.md describes them.
import json { Json }
import time
import ./roster { Role }
import ./round { Status }
import ./sheet { ChoiceNumber, has_places_for, NewChoices, Places }
import ./values { Body, CommentText, Field, Label, NewBody, NewTitle, NoticeId, Route, Time, Title }

// The largest notice fits, even if every character of its text is written as an escape.
pub const max_line_size = 128 << 10
pub const max_greeting_size = 1_024

// ## Requests

// A connection begins with this, and goes on with Requests.
pub type Greeting = sign_in(Credentials)
pub Greeting is Json { tag = :member("op") }

pub data Credentials { token: Text }

pub type Request =
  | post(Post)
  | inbox
  | read(NoticeRef)
  | confirm(Confirmation)
  | choose(Answer)
  | away(Absence)
  | back
  | list
  | report(NoticeRef)
  | excuse(Excuse)
  | assign(Assignment)
  | remove(NoticeRef)
  | households
  | watch

pub Request is Json { tag = :member("op") }

pub data Post {
  title: NewTitle,
  body: NewBody,
  deadline: Time,
  households: Route,
  choices: NewChoices?,
}
  where choices is none or (choices is some(given) and has_places_for(given, households.size)),
    `"choices": must have places for all of the households`

pub Post is Json { null_is_none = false }

// A null `comment` counts as none, but a null `choice` isn't a number, and so is refused.
pub data Confirmation { notice: NoticeId, comment: CommentText??, choice: ChoiceNumber? }
pub Confirmation is Json { null_is_none = false }

pub data Answer { notice: NoticeId, choice: ChoiceNumber }
pub data Absence { until: Time }
pub data Excuse { notice: NoticeId, household: Text }
pub data Assignment { notice: NoticeId, household: Text, choice: ChoiceNumber }

// Says why a line isn't a Request. A type's own message is the same for every text that it refuses.
pub fn explain(failure: json.Error, line: [u8]) -> Text {
  if not failure.has_own_message() { return "{failure}" }
  request = json.parse(line) catch e { return "{e}" }
  fault = if failure.path.starts_with("choices") {
    label_fault(request.at("choices"))
  } else if Field.from_name(failure.path) is some(field) {
    text_fault(field, field.name, request.at(field.name))
  } else {
    none
  }

  fault else "{failure}"
}

fn text_fault(field: Field, path: Str, value: json.Node) -> Text? {
  fault = try field.fault(try value.as_text())
  "\"{path}\": {fault}"
}

fn label_fault(choices: json.Node) -> Text? {
  for index, choice in try choices.as_list() {
    fault = text_fault(:label, "choices[{index}].label", choice.at("label"))
    if fault is not none { return fault }
  }

  none
}

// ## Replies

pub type Reply =
  | ok
  | welcome(Welcome)
  | posted(NoticeRef)
  | inbox(Listing)
  | notice(Offer)
  | list(Listing)
  | report(Report)
  | households(Directory)
  | error(Problem)

pub Reply is Json { tag = :member("reply") }

pub data Welcome { name: Text, role: Role }
pub data NoticeRef { notice: NoticeId }
pub data Problem { code: Text, message: Text }

pub data Listing { notices: List<Heading> }

// The last three are only in a household's `list`.
pub data Heading {
  notice: NoticeId,
  title: Title,
  deadline: Moment,
  status: Status,
  my_mark: MyMark? = none,
  is_holding: Bool? = none,
  my_choice: Int? = none,
}

pub type MyMark = confirmed | excused | unread

pub data Offer {
  notice: NoticeId,
  title: Title,
  body: Body,
  organizer: Text,
  deadline: Moment,
  comments: List<Comment>,
  choices: List<OfferedChoice>?,
  my_choice: Int?,
}

pub data OfferedChoice { label: Label, places: Places?, left: Int? }

pub data Comment { household: Text, at: Moment, copy_number: Int, text: CommentText }

// Each listed household is in just one of `confirmed`, `excused` and `unread`.
pub data Report {
  notice: NoticeId,
  title: Title,
  deadline: Moment,
  status: Status,
  copies: Int,
  confirmed: List<Text>,
  excused: List<Text>,
  unread: List<Unread>,
  comments: List<Comment>,
  choices: List<Tally>?,
}

pub data Tally { label: Label, places: Places?, households: List<Text> }

pub data Unread {
  household: Text,
  copy_number: Int,
  is_holding: Bool,
  skips: Int,
  away_until: Moment?,
}

pub data Directory { households: List<Profile> }
pub data Profile { household: Text, typical_seconds: time.Seconds, away_until: Moment? }

pub fn problem(code: Str, message: Str) -> Reply { :error(Problem { code, message }) }

pub fn line_of(reply: Reply) -> Text { "{json.encode(reply)}\n" }

// ## Events, which are sent to a connection that has asked to watch

pub type Event = offer(Offer) | moved_on(NoticeRef) | report(Report)
pub Event is Json { tag = :member("event") }
