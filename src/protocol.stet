// Parses a line into a request. README.md describes the protocol.
import ./refusal { Refusal }
import ./units { Factor, Rating, Sail }

pub type Role = officer | tracker | sighter

// A connection's first line.
pub data Hello { role: Role, token: Str }

pub type Request = ping | enter(Sail, Rating)

pub fn parse_hello(line: [u8]) -> Hello fails Refusal {
  text = line.utf8() else fail Refusal.unknown
  ["HELLO", role, token] = text.words().list() else fail Refusal.unknown
  Hello { role: Role.from_name(role) else fail Refusal.bad, token }
}

pub fn parse(line: [u8]) -> Request fails Refusal {
  text = line.utf8() else fail Refusal.unknown
  match text.words().list() {
    ["PING"] => :ping
    ["ENTER", sail, rating] => :enter(parse_sail(sail), parse_rating(rating))
    ["PING" | "ENTER", ..] => fail Refusal.bad
    else => fail Refusal.unknown
  }
}

fn parse_sail(word: Str) -> Sail { Sail.of(word.upper_ascii()) else fail Refusal.bad }

fn parse_rating(word: Str) -> Rating {
  factor = Factor.read(word) else fail Refusal.bad
  Rating.of(factor) else fail Refusal.bad
}
