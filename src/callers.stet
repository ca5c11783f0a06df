// Who may sign in, and as what. It all comes from the operator's token file.
import net
import server/auth
import server/auth_throttle
import server/config
import server/credentials
import ./units { Station, parse_station }

const station_role = 1
const engineer_role = 2

pub type Caller = station(Station) | engineer(name: Text)

pub type Callers { tokens: config.Tokens, by_name: Map<Text, Caller> }
  claim every name, caller in @by_name { caller.is_named(name) }

// Whether this is who the token file means by `name`.
spec fn Caller.is_named(self, name: Str) -> Bool {
  match self {
    :station(station) => name.bytes == station.area.bytes + ['/'] + station.name.bytes
    :engineer(engineer) => name == engineer
  }
}

fn Caller.role(self) -> Int {
  match self {
    :station(_) => station_role
    :engineer(_) => engineer_role
  }
}

// Each line of the file is `AREA/STATION 1 TOKEN` or `ENGINEER 2 TOKEN`. A name may have several.
pub fn load(file: Path) -> Callers {
  tokens = config.tokens_from_file(file)
  var by_name = Map<Text, Caller>()
  for name in tokens.names_with(station_role) {
    station = parse_station(name) else fail config.invalid("--tokens", "{name} isn't AREA/STATION")
    by_name[name] = :station(station)
  }

  for name in tokens.names_with(engineer_role) {
    if by_name.get(name) is some(:station(_)) {
      fail config.invalid("--tokens", "{name} has two roles")
    }

    by_name[name] = :engineer(name)
  }

  for name in tokens.names() {
    if not by_name.has(name) { fail config.invalid("--tokens", "{name} needs role 1 or 2") }
  }

  Callers { tokens, by_name }
}

pub fn Callers.identify(self, socket: net.Conn, token: Str) -> auth_throttle.Outcome<Caller> {
  claim if result is :valid(caller) {
    any auth_throttle.verify_token_text(_, given, _) returned outcome {
      given == token and outcome is :valid(name) and caller.is_named(name)
    }
  }

  // No guess gets around the throttle.
  claim before credentials.any_from_text(given) {
    auth_throttle.verify_token_text(_, given, _) returned :valid(_)
  }

  match auth_throttle.verify_token_text(socket, token, @tokens) {
    :valid(name) => {
      caller = @by_name.get(name) else panic("`load` gave every name a role")
      if @role_of(token) == caller.role() { :valid(caller) } else { :invalid }
    }
    :invalid => :invalid
    :try_later => :try_later
  }
}

// A role belongs to a token, and `load` can't see one with an unknown role if its name has others.
// This doesn't slow down guessing, so it's only for a token that has passed the throttled check.
fn Callers.role_of(self, token: Str) -> Int? {
  :known(known) = auth.by_token(credentials.any_from_text(token), @tokens) else return none
  known.role
}
