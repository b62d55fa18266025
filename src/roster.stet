// Who may use the server. The operator gives each household's tablet and each organizer a token.
import json
import net
import settings
import server/auth
import server/auth_throttle
import server/config

// In bytes. A neighbor could guess a shorter token, since local addresses may try without limit.
const min_token_size = 16

pub type Role = household | organizer

// Someone who has shown their token. Only this module can make one.
pub type Caller { pub readonly name: Text, pub readonly role: Role }

// Tells a household from an organizer of the same name, for the limits that are kept by caller.
pub fn Caller.slot_key(self) -> Text { "{@role} {@name}" }

// A resident who is also an organizer has two tokens, so their hallway tablet can't post or excuse.
pub type Roster { households: config.Tokens, organizers: config.Tokens }

pub fn from_env() -> Roster {
  households = long_tokens("HOUSEHOLDS")
  organizers = long_tokens("ORGANIZERS")
  if households.overlaps(organizers) {
    fail settings.invalid("ORGANIZERS", "one of its tokens is also in HOUSEHOLDS")
  }

  Roster { households, organizers }
}

// The library only warns of a short token, and keeps just its hash, so the text is measured first.
fn long_tokens(setting: Literal) -> config.Tokens {
  if settings.secret(setting) is some(list) and has_short_token(list.expose()) {
    // A name isn't shown either, since it may have been swapped with its token.
    fail settings.invalid(setting, "each token must be at least {min_token_size} bytes long")
  }

  config.tokens_from_env(setting)
}

// A list is `name:token` pairs, or a JSON object from tokens to names. The library refuses others.
fn has_short_token(list: Str) -> Bool {
  if list.trim_start().starts_with("\{") {
    names = json.decode<Map<Text, Text>>(list) catch _ { return false }
    return names.any((token, _) => token.size < min_token_size)
  }

  list.split(',').any(pair => pair.cut(':').1 is some(token) and token.size < min_token_size)
}

pub fn Roster.household_names(self) -> List<Text> { @households.names() }

pub fn Roster.has_household(self, name: Str) -> Bool { @households.has(name) }

// Both lists are searched in one attempt, or an organizer's token would count as a wrong try.
pub fn Roster.sign_in(self, socket: net.Conn, token: Str) -> auth_throttle.Outcome<Caller> {
  // A token that's short enough to guess never signs in.
  claim if result is :valid(_) { token.size >= 16 }

  source = auth_throttle.from_conn(socket).unless_long_token_text(token)
  auth_throttle.attempt(source, () => @owner_of(token))
}

fn Roster.owner_of(self, token: Str) -> Caller? {
  if token.size < min_token_size { return none }
  if auth.verify_token_text(token, @households) is some(proof) {
    return Caller { name: proof.id, role: :household }
  }

  Caller { name: (try auth.verify_token_text(token, @organizers)).id, role: :organizer }
}
