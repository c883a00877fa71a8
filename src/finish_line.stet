// Works out when a bow crossed the finish line. All of the arithmetic is exact.
must not panic

import ./units { Coordinate, Time }

pub data Point { x: Coordinate, y: Coordinate }

// Where a boat's bow was at one moment.
pub data Fix { time: Time, bow: Point }

// A finishing boat leaves one end to port and the other to starboard.
pub data FinishLine { port_end: Point, starboard_end: Point }

// How far past the line a point is, multiplied by the line's length. It's negative on the course
// side. Interpolation needs only a ratio of two of these, so the length is never divided out.
fn FinishLine.progress(self, point: Point) -> i128 {
  i128(@starboard_end.x - @port_end.x) * i128(point.y - @port_end.y)
    - i128(@starboard_end.y - @port_end.y) * i128(point.x - @port_end.x)
}

// One fix may be on the line, but not both.
fn FinishLine.is_crossed(self, before: Fix, after: Fix) -> Bool {
  from = @progress(before.bow)
  to = @progress(after.bow)
  before.time < after.time and from <= 0 <= to and from < to
}

// Positive if a point is past the line, and negative if it's on the course side. This is twice the
// signed area of the triangle that it makes with the line's ends, by the shoelace formula. It's
// kept apart from `progress`, which it checks.
spec fn FinishLine.side(self, point: Point) -> Int {
  (a, b) = (@port_end, @starboard_end)
  (a.x * b.y - b.x * a.y) + (b.x * point.y - point.x * b.y) + (point.x * a.y - a.x * point.y)
}

// Which side the bow is on at a time in half milliseconds. On a straight track at a steady speed,
// that's the average of the two fixes' sides, each weighted by how near in time it is.
spec fn FinishLine.side_at(self, before: Fix, after: Fix, half_ms: Int) -> Int {
  @side(before.bow) * (2 * after.time - half_ms) + @side(after.bow) * (half_ms - 2 * before.time)
}

// Assumes that the bow moved straight from one fix to the other at a steady speed. Returns none
// unless it crossed the line in the finishing direction.
pub fn FinishLine.crossing_time(self, before: Fix, after: Fix) -> Time? {
  claim (result is not none)
    == (before.time < after.time
      and @side(before.bow) <= 0 <= @side(after.bow)
      and @side(before.bow) != @side(after.bow))

  // **Crossing times.** A crossing time always lies between the times of its two fixes.
  claim if result is some(time) { before.time <= time <= after.time }

  // It's the nearest millisecond, and a half goes up: half a millisecond earlier the bow wasn't yet
  // past the line, and half a millisecond later it was.
  claim if result is some(time) {
    @side_at(before, after, 2 * time - 1) <= 0 < @side_at(before, after, 2 * time + 1)
  }

  if not @is_crossed(before, after) { return none }
  interpolate(before.time, after.time, -@progress(before.bow), @progress(after.bow))
}

type Distance = i128 where 0 <= it <= 800_000_000_000_000_000_000

// Returns the millisecond nearest to the crossing, for a bow that was `short` of the line at `from`
// and `past` it at `to`. An exact half goes to the later one.
fn interpolate(from: Time, to: Time, short: Distance, past: Distance) -> Time {
  require from <= to and short + past > 0

  claim from <= result <= to

  // The exact crossing is at `from + (to - from) * short / (short + past)`.
  claim -(short + past)
    < 2 * ((result - from) * (short + past) - (to - from) * short)
    <= short + past

  travel = short + past
  from + Int((2 * i128(to - from) * short + travel) / (2 * travel))
}
