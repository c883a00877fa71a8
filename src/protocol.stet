// Parses a line into a request. README.md describes the protocol.
import ./finish_line { FinishLine, Fix, Point }
import ./refusal { Refusal }
import ./units { main_class, BlipId, ClassName, Code, Coordinate, Factor, Rating, Sail, Time }

pub type Role = officer | tracker | sighter

// A connection's first line.
pub data Hello { role: Role, token: Str }

// Where a listing's class is optional, none means the whole fleet.
pub type Listing = blips | finishes(ClassName?) | results(ClassName) | boats(ClassName?) | classes

pub type Request =
  | ping
  | add_class(ClassName)
  | enter(Sail, Rating, ClassName?)
  | move_boat(Sail, ClassName)
  | set_start(Time, ClassName)
  | set_code(Sail, Code?)
  | set_line(FinishLine)
  | blip(BlipId, before: Fix, after: Fix)
  | retime(BlipId)
  | reported(through: Time)
  | next
  | release
  | confirm(BlipId, Sail)
  | reject(BlipId)
  | skip(BlipId)
  | reopen(BlipId)
  | list(Listing)

const commands: List<Text> = [
  "PING", "CLASS", "ENTER", "MOVE", "START", "CODE", "LINE", "BLIP", "RETIME", "REPORTED", "NEXT",
  "RELEASE", "CONFIRM", "REJECT", "SKIP", "REOPEN", "BLIPS", "FINISHES", "RESULTS", "BOATS",
  "CLASSES",
]

pub fn parse_hello(line: [u8]) -> Hello fails Refusal {
  text = line.utf8() else fail Refusal.unknown
  ["HELLO", role, token] = text.words().list() else fail Refusal.unknown
  Hello { role: Role.from_name(role) else fail Refusal.bad, token }
}

pub fn parse(line: [u8]) -> Request fails Refusal {
  text = line.utf8() else fail Refusal.unknown
  match text.words().list() {
    ["PING"] => :ping
    ["CLASS", name] => :add_class(parse_class(name))
    ["ENTER", sail, rating] => :enter(parse_sail(sail), parse_rating(rating), none)
    ["ENTER", sail, rating, class] => {
      :enter(parse_sail(sail), parse_rating(rating), parse_class(class))
    }
    ["MOVE", sail, class] => :move_boat(parse_sail(sail), parse_class(class))
    ["START", time] => :set_start(parse_time(time), main_class)
    ["START", time, class] => :set_start(parse_time(time), parse_class(class))
    ["CODE", sail, "CLEAR"] => :set_code(parse_sail(sail), none)
    ["CODE", sail, code] => :set_code(parse_sail(sail), parse_code(code))
    ["LINE", x1, y1, x2, y2] => :set_line(parse_line(x1, y1, x2, y2))
    ["BLIP", id, t1, x1, y1, t2, x2, y2] => {
      :blip(parse_id(id), parse_fix(t1, x1, y1), parse_fix(t2, x2, y2))
    }
    ["RETIME", id] => :retime(parse_id(id))
    ["REPORTED", time] => :reported(parse_time(time))
    ["NEXT"] => :next
    ["RELEASE"] => :release
    ["CONFIRM", id, sail] => :confirm(parse_id(id), parse_sail(sail))
    ["REJECT", id] => :reject(parse_id(id))
    ["SKIP", id] => :skip(parse_id(id))
    ["REOPEN", id] => :reopen(parse_id(id))
    ["BLIPS"] => :list(:blips)
    ["FINISHES"] => :list(:finishes(none))
    ["FINISHES", class] => :list(:finishes(parse_class(class)))
    ["RESULTS"] => :list(:results(main_class))
    ["RESULTS", class] => :list(:results(parse_class(class)))
    ["BOATS"] => :list(:boats(none))
    ["BOATS", class] => :list(:boats(parse_class(class)))
    ["CLASSES"] => :list(:classes)
    [command, ..] if commands.has(command) => fail Refusal.bad
    else => fail Refusal.unknown
  }
}

fn parse_sail(word: Str) -> Sail { Sail.of(word.upper_ascii()) else fail Refusal.bad }

fn parse_class(word: Str) -> ClassName { ClassName.of(word.upper_ascii()) else fail Refusal.bad }

fn parse_code(word: Str) -> Code {
  Code.all.first_where(code => code.word == word) else fail Refusal.bad
}

fn parse_rating(word: Str) -> Rating {
  factor = Factor.read(word) else fail Refusal.bad
  Rating.of(factor) else fail Refusal.bad
}

fn parse_digits(word: Str) -> Int { word.parse_digits(10) else fail Refusal.bad }

fn parse_id(word: Str) -> BlipId { BlipId(parse_digits(word)) }

fn parse_time(word: Str) -> Time { Time.of(parse_digits(word)) else fail Refusal.bad }

fn parse_coordinate(word: Str) -> Coordinate {
  number = word.to_int() else fail Refusal.bad
  Coordinate.of(number) else fail Refusal.bad
}

fn parse_point(x: Str, y: Str) -> Point { Point { x: parse_coordinate(x), y: parse_coordinate(y) } }

fn parse_fix(time: Str, x: Str, y: Str) -> Fix {
  Fix { time: parse_time(time), bow: parse_point(x, y) }
}

fn parse_line(x1: Str, y1: Str, x2: Str, y2: Str) -> FinishLine {
  port_end = parse_point(x1, y1)
  starboard_end = parse_point(x2, y2)
  if port_end == starboard_end { fail Refusal.bad }
  FinishLine { port_end, starboard_end }
}
