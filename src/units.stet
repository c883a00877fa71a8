// The values that come in from clients. Each range is part of its type, so it's checked once, where
// the value is read from a request or from the disk.

pub const max_time = 1_000_000_000_000_000
pub const max_coordinate = 10_000_000_000

// Milliseconds, on the clock that the tracker and the committee share.
pub type Time = Int where 0 <= it <= max_time

// Millimetres east (x) or north (y) on a flat grid.
pub type Coordinate = Int where -max_coordinate <= it <= max_coordinate

// The tracker numbers its own blips, so that it can safely send one again.
pub type BlipId = distinct Int

pub type Factor = Decimal(6)

// A time-on-time handicap, which multiplies a boat's elapsed time.
pub type Rating = Factor where 0 < it <= 1_000

pub type Sail = Text where is_name(it)

pub type ClassName = Text where is_name(it)

// This class always exists.
pub const main_class: ClassName = "MAIN"

// Sail numbers and classes' names are written alike.
fn is_name(text: Str) -> Bool {
  1 <= text.size <= 16 and text.bytes.all(c => c is 'A'..='Z' | '0'..='9' | '-')
}

// Why a boat isn't placed in the results.
pub table Code   | word: Str {
  did_not_start  | "DNS"
  on_course_side | "OCS"
  did_not_finish | "DNF"
  retired        | "RET"
  disqualified   | "DSQ"
}
