// Whether a text can be a title, a body and a comment.
fn accepted_as(text: Text) -> (Bool, Bool, Bool) {
  (NewTitle.of(text) is not none, NewBody.of(text) is not none, CommentText.of(text) is not none)
}

test "only a comment may be blank" {
  blank = each("", " ", "\n", " \n ", "\u{a0}", "\u{3000}\u{3000}")
  expect accepted_as(blank) == (false, false, true)
}

// From README.md, apart from the white space that's forbidden in a title.
const unseen: List<(Int, Int)> = [
  (0x20, 0x20),
  (0xa0, 0xa0),
  (0x1680, 0x1680),
  (0x2000, 0x200a),
  (0x202f, 0x202f),
  (0x205f, 0x205f),
  (0x3000, 0x3000),
  (0xad, 0xad),
  (0x34f, 0x34f),
  (0x115f, 0x1160),
  (0x200b, 0x200d),
  (0x2060, 0x2064),
  (0x3164, 0x3164),
  (0xfe00, 0xfe0f),
  (0xfeff, 0xfeff),
  (0xffa0, 0xffa0),
  (0xe0100, 0xe01ef),
]

test "of all the characters, just the listed ones are blank, and only without visible text" {
  set_time_limit(120s)
  for code in 0..=0x10_ffff {
    c = Char.of(u32(code)) else continue
    if c.is_unsafe_to_print() { continue }

    is_unseen = unseen.any(((first, last)) => first <= code <= last)
    expect is_blank("{c}") == is_unseen
    if is_unseen {
      expect accepted_as("{c} {c}") == (false, false, true)
      expect accepted_as("{c}a{c}") == (true, true, true)
    }
  }
}

test "a control character or a mark of direction is rejected, wherever it is" {
  controls = [(0, 0x08), (0x0b, 0x1f), (0x7f, 0x9f)]
  directions = [(0x61c, 0x61c), (0x200e, 0x200f), (0x202a, 0x202e), (0x2066, 0x2069)]
  (first, last) = each(controls[..] + directions)
  for code in first..=last {
    c = Char.of(u32(code)) else panic("each of those is a character")
    for text in ["{c}ab", "a{c}b", "ab{c}"] { expect accepted_as(text) == (false, false, false) }
  }
}

test "only a body and a comment may have tabs and line ends" {
  expect accepted_as("断水 のお知らせ 🚰") == (true, true, true)
  expect accepted_as(each("one\ntwo\n", "one\r\ntwo\r\n", "\ta\tb\t")) == (false, true, true)
}

test "each text has its limit, in bytes" {
  // The first of each pair is as long as a limit, and the second is a byte longer.
  expect accepted_as("断".repeat(100)) == (true, true, true)
  expect accepted_as("断".repeat(100) + "x") == (false, true, true)
  expect accepted_as("断".repeat(333) + "x") == (false, true, true)
  expect accepted_as("断".repeat(333) + "xx") == (false, true, false)
  expect accepted_as("断".repeat(5_333) + "x") == (false, true, false)
  expect accepted_as("断".repeat(5_333) + "xx") == (false, false, false)
}

// Stet couldn't prove this when Title was reworded, so saved/ has it down as vouched for.
test "a saved title opens just if it passes the rule that earlier builds saved it under" {
  pieces = ["", "a", "断", " ", "\t", "\n", "\r", "\u{1b}", "\u{2028}", "\u{202e}", "\u{200b}"]
  padding = "x".repeat(each(0, 298))
  for first in pieces {
    for second in pieces {
      for third in pieces {
        text: Text = "{padding}{first}{second}{third}"
        is_one_line = not text.has('\n') and not text.has('\t')
        was_accepted = Body.of(text) is not none and text.size <= 300 and is_one_line
        expect (Title.of(text) is not none) == was_accepted
      }
    }
  }
}

test "a route names up to 500 households" {
  expect Route.of(List.filled_by(500, i => "{i}")) is not none
  expect Route.of(List.filled_by(501, i => "{i}")) is none
}
