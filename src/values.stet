// Names, times and texts. Each one's limits are part of its type, so they're checked as a request
// is read.

pub type NoticeId = Int where it >= 1

const year_10000 = Moment.from_seconds(253_402_300_800)

// A later time couldn't be sent back in RFC 3339, so it would spoil every reply that showed it.
pub type Time = Moment where it < year_10000, "must be before the year 10000 in UTC"

// The households that a notice is for, in the order that it visits them.
pub type Route = List<Text>
  where 1 <= it.size <= 500 and has_no_repeats(it), "must name 1 to 500 households, each once"

fn has_no_repeats(names: [Text]) -> Bool {
  claim result == every name in names { names.count(other => other == name) == 1 }

  Set.of(names).size == names.size
}

// Sizes are in bytes of UTF-8, where most Japanese characters take three.
pub type Title = Text
  where it.size <= 300 and is_readable(it) and not it.has('\n'),
    "must be one line of text, of at most 300 bytes"

pub type Body = Text
  where it.size <= 16_000 and is_readable(it), "must be text of at most 16000 bytes"

pub type CommentText = Text
  where it.size <= 1_000 and is_readable(it), "must be text of at most 1000 bytes"

// Neighbors' tablets show this text, so it mustn't be blank or able to control a display.
fn is_readable(text: Str) -> Bool {
  not text.chars.all(c => c.is_space())
    and text.chars.all(c => c == '\n' or not c.is_unsafe_to_print())
}
