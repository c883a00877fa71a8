// Parses a line into a request. README.md describes the protocol.
import ./refusal { Refusal }
import ./units { Factor, Rating, Sail }

pub type Request = enter(Sail, Rating)

pub fn parse(line: [u8]) -> Request fails Refusal {
  text = line.utf8() else fail Refusal.unknown
  match text.words().list() {
    ["ENTER", sail, rating] => :enter(parse_sail(sail), parse_rating(rating))
    ["ENTER", ..] => fail Refusal.bad
    else => fail Refusal.unknown
  }
}

fn parse_sail(word: Str) -> Sail { Sail.of(word.upper_ascii()) else fail Refusal.bad }

fn parse_rating(word: Str) -> Rating {
  factor = Factor.read(word) else fail Refusal.bad
  Rating.of(factor) else fail Refusal.bad
}
