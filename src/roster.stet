// Who may use the server. The operator gives each household's tablet and each organizer a token.
import net
import settings
import server/auth_throttle
import server/config

pub type Role = household | organizer

// Someone who has shown their token. Only this module can make one.
pub type Caller { pub readonly name: Text, pub readonly role: Role }

// A resident who is also an organizer has two tokens, so their hallway tablet can't post or excuse.
pub type Roster { households: config.Tokens, organizers: config.Tokens }

pub fn from_env() -> Roster {
  households = config.tokens_from_env("HOUSEHOLDS")
  organizers = config.tokens_from_env("ORGANIZERS")
  if households.overlaps(organizers) {
    fail settings.invalid("ORGANIZERS", "one of its tokens is also in HOUSEHOLDS")
  }

  Roster { households, organizers }
}

pub fn Roster.household_names(self) -> List<Text> { @households.names() }

pub fn Roster.has_household(self, name: Str) -> Bool { @households.has(name) }

pub fn Roster.sign_in(self, socket: net.Conn, token: Str) -> auth_throttle.Outcome<Caller> {
  match auth_throttle.verify_token_text(socket, token, @households) {
    :valid(name) => return :valid(Caller { name, role: :household })
    :try_later => return :try_later
    :invalid => {}
  }

  match auth_throttle.verify_token_text(socket, token, @organizers) {
    :valid(name) => :valid(Caller { name, role: :organizer })
    :try_later => :try_later
    :invalid => :invalid
  }
}
