// Which titles, bodies and comments are accepted, and that they come back as they were sent.
import json
import server/scenarios { power_loss, start }
import ./helpers {
  ask, column, confirm, holders, is_error, is_posted, is_refusal, listed_notices, ok, parsed, post,
  post_line, read_line, report, status, with_server,
}

with scenarios

// Each text here is written as it is inside a JSON string.
fn post_text(title: Str, body: Str) -> Text {
  ask("sato", post_line(["101", "102"], 168h, title, body))
}

test "tabs and Windows line ends come back as they were sent, after a restart" {
  with_server(() => {
    (body, comment) = (`日時\t4月1日\r\n場所\t集会室`, `はい\r\n\t2名`)
    expect is_posted(post_text("t", body)) and confirm("101", comment) == ok
    power_loss()
    start([])
    notice = ask("102", read_line)
    expect notice.contains("'body':'{body}'") and notice.contains("'text':'{comment}'")
  })
}

test "a blank comment confirms and adds nothing, and a forbidden one does neither" {
  with_server(() => {
    post(["101", "102"])
    expect is_refusal(confirm("101", `\u001b`), "comment", "U+001B")
    expect column(report(), "unread", "household") == ["101", "102"]

    expect confirm("101", "") == ok and confirm("102", `\u3000\u200b`) == ok
    expect status() == "complete" and report().contains(`'comments':[]`)
  })
}

test "a refused post names its field and what's wrong with it" {
  with_server(() => {
    expect is_refusal(post_text(`a\tb`, "b"), "title", "U+0009")
    expect is_refusal(post_text("t", `a\rb`), "body", "U+000D")
    expect is_refusal(post_text("t", `\u001b` + "x".repeat(16_000)), "body", "16000")
    expect listed_notices().is_empty()
  })
}

test "a notice with nothing to see is refused, though emoji and names may hold what isn't seen" {
  with_server(() => {
    expect is_refusal(post_text(`\u200b`, "b"), "title", "blank")
    expect is_refusal(post_text("t", ` \ufeff\r\n`), "body", "blank")
    expect listed_notices().is_empty()

    expect is_posted(post_text(`❤\ufe0f`, `葛\udb40\udd00飾区`))
    expect ask("101", read_line).contains("'title':'❤\u{fe0f}','body':'葛\u{e0100}飾区'")
  })
}

test "U+10FE80 to U+10FEFF are refused, but not the characters beside them, or blank Braille" {
  with_server(() => {
    expect is_refusal(post_text("\u{10fe80}", "b"), "title", "U+10FE80")
    expect is_refusal(post_text("\u{10feff}", "b"), "title", "U+10FEFF")
    for earlier, title in ["\u{10fe7f}", "\u{10ff00}", "\u{2800}"] {
      notice = earlier + 1
      expect post_text(title, "b") == "\{'reply':'posted','notice':{notice}}"
      expect parsed(ask("101", "\{'op':'read','notice':{notice}}")).at("title").text() == title
    }
  })
}

test "a text isn't blamed when something else is wrong" {
  with_server(() => {
    post(["101", "102"])
    for line in [
      `{'op':'confirm','notice':1,'title':''}`,
      `{'op':'confirm','notice':1,'comment':7}`,
      `{'op':'confirm','notice':1,'comment':'\ud800'}`,
      `{'op':'confirm','comment':'','notice':0}`,
      `{'op':'confirm','notice':1,'comment':'','comment':''}`,
    ] {
      reply = ask("101", line)
      expect is_error(reply, "bad_request") and not reply.contains("blank")
    }
  })
}

// What text is drawn from. The last two columns are the character that's named if it's refused.
table Piece      | text: Str   | is_visible: Bool | in_title: Str | elsewhere: Str {
  letter         | "a"         | true             | ""            | ""
  kanji          | "断"        | true             | ""            | ""
  emoji          | "🚰"        | true             | ""            | ""
  space          | " "         | false            | ""            | ""
  wide_space     | "\u{3000}"  | false            | ""            | ""
  zero_width     | "\u{200b}"  | false            | ""            | ""
  selector       | "\u{e0100}" | false            | ""            | ""
  tab            | "\t"        | false            | "U+0009"      | ""
  line_feed      | "\n"        | false            | "U+000A"      | ""
  windows_line   | "\r\n"      | false            | "U+000D"      | ""
  lone_return    | "\r "       | false            | "U+000D"      | "U+000D"
  doubled_return | "\r\r\n"    | false            | "U+000D"      | "U+000D"
  form_feed      | "\u{c}"     | false            | "U+000C"      | "U+000C"
  escape         | "\u{1b}"    | false            | "U+001B"      | "U+001B"
  line_separator | "\u{2028}"  | false            | "U+2028"      | "U+2028"
  right_to_left  | "\u{202e}"  | false            | "U+202E"      | "U+202E"
}

table Place | limit: Int {
  title     | 300
  body      | 16_000
  comment   | 1_000
}

type Pieces = List<Piece> where it.size <= 5

// Spaces may be added to bring the text to its limit, or to a byte over.
type Length = as_drawn | at_limit | over_limit

// The words that the refusal should have, by README.md, or none if there shouldn't be one.
fn expected_reason(place: Place, pieces: [Piece], length: Length) -> Text? {
  if length is :over_limit { return "{place.limit}" }
  for piece in pieces {
    named = if place is :title { piece.in_title } else { piece.elsewhere }
    if named != "" { return named }
  }

  if place is :comment or pieces.any(piece => piece.is_visible) { none } else { "blank" }
}

test "any text comes back exactly, or is refused for its first fault" (
  place: Place,
  pieces: Pieces,
  length: Length,
) {
  set_time_limit(120s)
  var text = pieces.map(piece => Text(piece.text)).join("")
  if length is not :as_drawn { text.add(" ".repeat(place.limit - text.size)) }
  if length is :over_limit { text.add(" ") }

  quoted = json.quote(text)
  written = quoted[1..quoted.size - 1]
  with_server(() => {
    if place is :comment { post(["101", "102"]) }
    before = report()
    reply = match place {
      :title => post_text(written, "b")
      :body => post_text("t", written)
      :comment => confirm("101", written)
    }

    if expected_reason(place, pieces, length) is some(reason) {
      expect is_refusal(reply, place.name, reason) and report() == before
      expect ["{place.limit}", "U+", "blank"].count(sign => reply.contains(sign)) == 1
      return
    }

    expect reply == if place is :comment { ok } else { `{'reply':'posted','notice':1}` }
    power_loss()
    start([])
    notice = parsed(ask("101", read_line))
    if place is :comment {
      kept: List<Text> = if pieces.any(piece => piece.is_visible) { [text] } else { [] }
      expect notice.at("comments").items().map(comment => Text(comment.at("text").text())) == kept
      expect holders() == ["102"]
    } else {
      expect notice.at(place.name).text() == text
    }
  })
}
