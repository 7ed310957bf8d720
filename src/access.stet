// Who is calling, and what they may do.
import net
import server/auth_throttle
import server/config
import ./rejection { Rejection }

// An operator manages the campaigns. A player puts out a stream, and asks for its breaks.
pub type Caller = operator | player(name: Text)

pub type Keyring { operators: config.Tokens, players: config.Tokens }

pub fn read_keyring() -> Keyring {
  operators = config.tokens_from_env("OPERATORS")
  players = config.tokens_from_env("PLAYERS")
  if operators.overlaps(players) {
    fail config.exit_error(2, "OPERATORS and PLAYERS can't share a token")
  }

  Keyring { operators, players }
}

pub fn Keyring.identify(self, socket: net.Conn, token: Str) -> Caller? {
  if auth_throttle.verify_token_text(socket, token, @players) is :valid(name) {
    return :player(name)
  }

  if auth_throttle.verify_token_text(socket, token, @operators) is :valid(_) { return :operator }
  none
}

pub fn Caller.player_name(self) -> Text {
  :player(name) = self else fail Rejection.denied
  name
}

// An operator can find and end a break for a player that never came back.
pub fn Caller.may_manage(self, owner: Str) -> Bool {
  match self {
    :operator => true
    :player(name) => name == owner
  }
}

pub fn Caller.check_operator(self) {
  if self is not :operator { fail Rejection.denied }
}
