// What the scenario tests share. They run the real main on a simulated network, disk and clock.
// Each connection is named after whoever signs in on it. A single quote in a request stands for a
// double one, and likewise in a reply.
import json
import server/scenarios { close, Reply, write_bytes }
import ../main

// ## The building

pub const households: List<Text> = ["101", "102", "103", "104", "105", "106"]

pub const first_four: List<Text> = ["101", "102", "103", "104"]

pub fn token_of(name: Str) -> Text { "the-secret-token-of-{name}" }

// Signs in as a second organizer, whose name is "101" like the first household's.
pub const namesake = "organizer-101"

pub fn households_setting(names: [Text]) -> Text {
  "HOUSEHOLDS={names.map(name => "{name}:{token_of(name)}").join(",")}"
}

pub fn server_settings() -> List<Text> {
  organizers = "ORGANIZERS=sato:{token_of("sato")},101:{token_of(namesake)}"
  ["--listen", "127.0.0.1:8090", households_setting(households), organizers]
}

pub fn with_server(scenario: fn()) {
  scenarios.run(main.main, settings: server_settings(), scenario)
}

// ## Connections

pub fn on_wire(line: Str) -> Text { "{line.replace("'", "\"")}\n" }

pub fn lines_in(received: Reply) -> List<Text> {
  received.bytes().utf8_lossy().lines().map(line => line.replace("\"", "'"))
}

// Sends a line on the named connection, which stays open. Returns the reply, which is empty if
// there wasn't one.
pub fn send(connection: Str, line: Str) -> Text {
  lines_in(write_bytes(connection, on_wire(line), 10s)).join("\n")
}

pub fn sign_in_line(token: Str) -> Text { "\{'op':'sign_in','token':'{token}'}" }

pub fn sign_in(connection: Str, name: Str) -> Text { show_token(token_of(name), connection) }

// Opens the named connection afresh, and tries to sign in on it.
pub fn show_token(token: Str, connection: Str = "visitor") -> Text {
  _ = write_bytes(connection, "", 1ms)  // Only a connection that has been used can be closed.
  close(connection)
  send(connection, sign_in_line(token))
}

// Sends one request on a new connection.
pub fn ask(name: Str, line: Str) -> Text {
  _ = sign_in(name, name)
  send(name, line)
}

// ## Reading replies

pub const ok = `{'reply':'ok'}`
pub const empty_inbox = `{'reply':'inbox','notices':[]}`
pub const empty_list = `{'reply':'list','notices':[]}`

pub fn is_error(reply: Str, code: Str) -> Bool {
  reply.starts_with("\{'reply':'error','code':'{code}',")
}

pub fn is_refusal(reply: Str, field: Str, reason: Str) -> Bool {
  is_error(reply, "bad_request") and reply.contains(field) and reply.contains(reason)
}

pub fn is_posted(reply: Str) -> Bool { reply.starts_with(`{'reply':'posted'`) }

pub fn parsed(reply: Str) -> json.Doc { json.parse(on_wire(reply)) }

// A value as JSON, without its quotes.
pub fn plain(value: json.Node) -> Text { value.json().replace("\"", "") }

// Returns one field of each item in one of a reply's lists.
pub fn column(reply: Str, list: Str, field: Str) -> List<Text> {
  parsed(reply).at(list).items().map(item => plain(item.at(field)))
}

pub fn confirmed_in(reply: Str) -> List<Text> { parsed(reply).at("confirmed").decode<List<Text>>() }

// ## Requests

pub const inbox_line = `{'op':'inbox'}`
pub const list_line = `{'op':'list'}`
pub const read_line = `{'op':'read','notice':1}`

// The title, the body and the choices are written as they would be in the line.
pub fn post_line(
  route: [Text],
  time_allowed: Duration = 1_000h,
  title: Str = "断水",
  body: Str = "No water on Monday.",
  choices: Str? = none,
) -> Text {
  names = route.map(name => "'{name}'").join(",")
  var line = "\{'op':'post','title':'{title}','body':'{body}'"
  line.add(",'deadline':'{Clock.now() + time_allowed}'")
  if choices is some(given) { line.add(",'choices':{given}") }
  "{line},'households':[{names}]}"
}

// Posts a notice that has to be accepted.
pub fn post(route: [Text], time_allowed: Duration = 1_000h, choices: Str? = none) {
  expect is_posted(ask("sato", post_line(route, time_allowed, choices: choices)))
}

// These two write a notice's `choices`, with no limit on places.
pub fn choices_labeled(labels: [Text]) -> Text {
  "[{labels.map(label => "\{'label':'{label}'}").join(",")}]"
}

pub fn any_choices(count: Int) -> Text { choices_labeled(List.filled_by(count, i => "{i}")) }

pub fn post_attendance() {
  post(["101", "102"], 168h, choices: choices_labeled(["出席", "欠席"]))
}

pub fn confirm(household: Str, comment: Str? = none, choice: Int? = none, notice: Int = 1) -> Text {
  var line = "\{'op':'confirm','notice':{notice}"
  if choice is some(number) { line.add(",'choice':{number}") }
  if comment is some(text) { line.add(",'comment':'{text}'") }
  ask(household, "{line}}")
}

pub fn choose(household: Str, choice: Int) -> Text {
  ask(household, "\{'op':'choose','notice':1,'choice':{choice}}")
}

pub fn assign(household: Str, choice: Int, caller: Str = "sato") -> Text {
  ask(caller, "\{'op':'assign','notice':1,'household':'{household}','choice':{choice}}")
}

pub fn excuse(household: Str) -> Text {
  ask("sato", "\{'op':'excuse','notice':1,'household':'{household}'}")
}

pub fn remove(notice: Int = 1) -> Text { ask("sato", "\{'op':'remove','notice':{notice}}") }

pub fn go_away(household: Str, length: Duration) -> Text {
  ask(household, "\{'op':'away','until':'{Clock.now() + length}'}")
}

pub fn come_back(household: Str) -> Text { ask(household, `{'op':'back'}`) }

pub fn report(notice: Int = 1) -> Text { ask("sato", "\{'op':'report','notice':{notice}}") }

pub fn status(notice: Int = 1) -> Text { parsed(report(notice)).at("status").text() }

pub fn listed_notices() -> List<Text> { column(ask("sato", list_line), "notices", "notice") }

pub fn directory() -> Text { ask("sato", `{'op':'households'}`) }

pub fn typical_seconds() -> List<F64> {
  parsed(directory()).at("households").items().map(entry => entry.at("typical_seconds").float())
}

// Each entry in `households` that has `away_until`, with that time.
pub fn absences() -> List<(Text, Text)> {
  shown = parsed(directory())
  away = shown.at("households").items().filter(entry => entry.at("away_until").has_value())
  away.map(entry => (entry.at("household").text(), entry.at("away_until").text()))
}

// The households whose tablets show a notice.
pub fn holders() -> List<Text> {
  copy households.filter(name => ask(name, inbox_line) != empty_inbox)
}

// ## Events

// Opens a second connection for someone, and has it watch. Returns the first events.
pub fn watch(name: Str) -> List<Text> {
  _ = sign_in("watch-{name}", name)
  lines = send("watch-{name}", `{'op':'watch'}`).lines().map(line => Text(line))
  expect lines.first() == ok
  copy lines[1..]
}

// The events that have come since the last look.
pub fn events(name: Str) -> List<Text> { lines_in(write_bytes("watch-{name}", "", 1s)) }

pub fn is_offer(found: [Text], notice: Int = 1) -> Bool {
  found is [event] and event.starts_with("\{'event':'offer','notice':{notice},")
}

pub const moved_on = `{'event':'moved_on','notice':1}`
