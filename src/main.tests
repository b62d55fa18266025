// Which settings the server starts with. The tests of a running server are in scenes/.
import server/scenarios { Checkpoint, checkpoint, main_host, send_sigterm, start }
import ./scenes/helpers { server_settings, show_token, token_of, with_server }

with scenarios

test "the server won't start if a tablet has an organizer's token" {
  with_server(() => {
    send_sigterm()
    since = checkpoint()
    start(["ORGANIZERS=sato:{token_of("101")}"])
    expect since.exit_codes() == [2]
  })
}

// ## Short tokens

// Starts the server for the first time, with these settings in place of the usual ones.
fn with_first_start(changed: [Text], scenario: fn(Checkpoint)) {
  scenarios.run(main, autostart: false, settings: server_settings(), () => {
    since = checkpoint()
    start(changed)
    scenario(since)
  })
}

fn check_refused_for_short_token(since: Checkpoint, setting: Str, secrets: [Text]) {
  expect since.exit_codes() == [2] and not since.output().contains("listening")
  expect main_host().edit_disk(disk => disk.files.is_empty())
  message = since.log_lines().last() else panic("there should be a message")
  expect message.contains(setting) and message.contains("16")
  expect not secrets.any(secret => since.was_logged(secret))
}

test "the server won't start with a short token, and doesn't show it or its name" {
  (setting, value) = each(
    ("HOUSEHOLDS", "101:4821"),
    ("HOUSEHOLDS", `{"4821":"101"}`),
    ("ORGANIZERS", "sato:482148214821482"),
  )
  with_first_start(["{setting}={value}"], since => {
    check_refused_for_short_token(since, setting, ["4821", "101", "sato"])
  })
}

test "tokens of exactly 16 bytes sign in" {
  with_first_start(["HOUSEHOLDS=101:0123456789abcdef", "ORGANIZERS=sato:fedcba9876543210"], _ => {
    expect show_token("0123456789abcdef") == `{'reply':'welcome','name':'101','role':'household'}`
    expect show_token("fedcba9876543210") == `{'reply':'welcome','name':'sato','role':'organizer'}`
  })
}

// A token is measured as it's sent, which is in bytes and without JSON's escapes.
table Filling | in_pair: Str | in_json: Str {
  letter      | "x"          | "x"
  colon       | ":"          | ":"
  kanji       | "鍵"         | "鍵"
  escape      | "y"          | `\u0079`
}

type TokenSize = Int where 13 <= it <= 20
type Key { size: TokenSize, filling: Filling, has_long_name: Bool }
type Keys = List<Key> where 1 <= it.size <= 3

// Returns a setting's value, and each name in it with its token.
fn write_tokens(initial: Str, keys: [Key], is_json: Bool) -> (Text, List<(Text, Text)>) {
  var entries = List<Text>(), owners = List<(Text, Text)>()
  for i, key in keys {
    name: Text = "{initial}-name-{i}{"n".repeat(if key.has_long_name { 16 } else { 0 })}"
    stem: Text = "{initial}{i}".pad_end(key.size - 3 * key.filling.in_pair.size, 'z')
    token = stem + key.filling.in_pair.repeat(3)
    owners.push((name, token))
    entries.push(
      if is_json {
        "\"{stem}{key.filling.in_json.repeat(3)}\": \"{name}\""
      } else {
        "{name}:{token}"
      }
    )
  }

  (if is_json { " \{{entries.join(", ")}}" } else { entries.join(",") }, owners)
}

test "however tokens are written, the server starts only if all have 16 bytes, and each signs in" (
  for_households: (Keys, Bool),
  for_organizers: (Keys, Bool),
) {
  set_time_limit(120s)
  (homes, residents) = write_tokens("h", for_households.0, for_households.1)
  (staff, organizers) = write_tokens("o", for_organizers.0, for_organizers.1)
  owners = residents + organizers
  with_first_start(["HOUSEHOLDS={homes}", "ORGANIZERS={staff}"], since => {
    if owners.any(owner => owner.1.size < 16) {
      setting = if residents.any(owner => owner.1.size < 16) { "HOUSEHOLDS" } else { "ORGANIZERS" }
      check_refused_for_short_token(since, setting, owners.flat_map(owner => [owner.0, owner.1]))
    } else {
      for (name, token) in owners { expect show_token(token).contains("'name':'{name}'") }
    }
  })
}
