// Names, times and texts. Each one's limits are part of its type, so they're checked as a request
// is read.

pub type NoticeId = Int where it >= 1

const year_10000 = Moment.from_seconds(253_402_300_800)

// A later time couldn't be sent back in RFC 3339, so it would spoil every reply that showed it.
pub type Time = Moment where it < year_10000, "must be before the year 10000 in UTC"

// The households that a notice is for, in the order that it visits them.
pub type Route = List<Text>
  where 1 <= it.size <= 500 and has_no_repeats(it), "must name 1 to 500 households, each once"

fn has_no_repeats(names: [Text]) -> Bool {
  claim result == every name in names { names.count(other => other == name) == 1 }

  Set.of(names).size == names.size
}

// ## Text

// Sizes are in bytes of UTF-8, where most Japanese characters take three.
pub table Field | max_size: Int | is_one_line: Bool {
  title         | 300           | true
  body          | 16_000        | false
  comment       | 1_000         | false
  label         | 100           | true
}

// These are saved, so they can never be narrowed. That's why they leave out what counts as blank.
// A client is told `Field.fault` in place of their messages.
pub type Title = Text where Field.title.can_hold(it), "isn't allowed"
pub type Body = Text where Field.body.can_hold(it), "isn't allowed"
pub type CommentText = Text where Field.comment.can_hold(it), "isn't allowed"
pub type Label = Text where Field.label.can_hold(it), "isn't allowed"

// What a new notice may have.
pub type NewTitle = Title where not is_blank(it), "isn't allowed"
pub type NewBody = Body where not is_blank(it), "isn't allowed"

fn Field.can_hold(self, text: Str) -> Bool {
  text.size <= @max_size and @first_forbidden(text) is none
}

// Neighbors' tablets show this text, so it mustn't be able to control a display.
fn Field.first_forbidden(self, text: Str) -> Char? {
  chars = text.char_list()
  for at, c in chars {
    is_layout = c is '\t' | '\n' or (c == '\r' and chars.get(at + 1) == '\n')
    if c.is_unsafe_to_print() and (@is_one_line or not is_layout) { return c }
  }

  none
}

pub fn is_blank(text: Str) -> Bool { text.chars.all(c => c.is_space() or is_invisible(c)) }

// These show nothing by themselves, but emoji and some names need them beside other characters.
fn is_invisible(c: Char) -> Bool {
  match Int(c) {
    0xad | 0x34f | 0x200b..=0x200d | 0x2060..=0x2064 | 0xfeff => true  // joiners and breaks
    0x115f | 0x1160 | 0x3164 | 0xffa0 => true                          // Hangul fillers
    0xfe00..=0xfe0f | 0xe0100..=0xe01ef => true                        // variation selectors
    else => false
  }
}

// Says why a text can't be posted or kept, or returns none if it can.
pub fn Field.fault(self, text: Str) -> Text? {
  if text.size > @max_size { return "is too long, at over {@max_size} bytes" }
  if @first_forbidden(text) is some(c) {
    return "holds the forbidden character U+{Int(c).hex(4).upper_ascii()}"
  }

  if is_blank(text) { "is blank" } else { none }
}
