import ./units { max_coordinate, max_time }

// Boats finish northward over this line.
const east_west = FinishLine {
  port_end: Point { x: 0, y: 0 },
  starboard_end: Point { x: 90, y: 0 },
}

fn fix(time: Time, x: Coordinate, y: Coordinate) -> Fix { Fix { time, bow: Point { x, y } } }

expect east_west.crossing_time(fix(1000, 5, -1), fix(2000, 8, 3)) == 1250

test "a crossing is rounded to the nearest millisecond, and a half goes up" {
  expect east_west.crossing_time(fix(0, 0, -1), fix(10, 0, 2)) == 3
  expect east_west.crossing_time(fix(0, 0, -2), fix(10, 0, 1)) == 7
  expect east_west.crossing_time(fix(0, 0, -1), fix(1, 0, 1)) == 1
}

test "a fix that's on the line gives its own time" {
  expect east_west.crossing_time(fix(10, 0, 0), fix(20, 0, 5)) == 10
  expect east_west.crossing_time(fix(10, 0, -5), fix(20, 0, 0)) == 20
}

test "there's no crossing the wrong way, on one side, along the line or in no time" {
  (before, after) = each(
    (fix(0, 0, 1), fix(9, 0, -1)),
    (fix(0, 0, -2), fix(9, 0, -1)),
    (fix(0, 0, 1), fix(9, 0, 2)),
    (fix(0, 0, 0), fix(9, 7, 0)),
    (fix(9, 0, -1), fix(9, 0, 1)),
    (fix(9, 0, -1), fix(0, 0, 1)),
  )
  expect east_west.crossing_time(before, after) is none
}

test "the largest line and the longest time don't overflow" {
  far = max_coordinate
  line = FinishLine {
    port_end: Point { x: -far, y: -far },
    starboard_end: Point { x: far, y: far },
  }

  expect line.crossing_time(fix(0, far, -far), fix(max_time, -far, far)) == max_time / 2
}

// The boat's track is built from a known crossing, so this shares no formula with the code.
test "a steady boat's crossing is recovered on a line at any angle" (
  along: (i8, i8),
  velocity: (i8, i8),
  early: u8,
  late: u8,
) {
  (line_x, line_y) = (Int(along.0), Int(along.1))
  (speed_x, speed_y) = (Int(velocity.0), Int(velocity.1))
  line = FinishLine {
    port_end: Point { x: 500 - line_x, y: 700 - line_y },
    starboard_end: Point { x: 500 + 2 * line_x, y: 700 + 2 * line_y },
  }

  before = fix(1000 - Int(early), 500 - speed_x * early, 700 - speed_y * early)
  after = fix(1001 + Int(late), 500 + speed_x * (Int(late) + 1), 700 + speed_y * (Int(late) + 1))

  // A heading turned a quarter clockwise points to starboard.
  is_finishing = speed_y * line_x - speed_x * line_y > 0
  expect line.crossing_time(before, after) == if is_finishing { 1000 } else { none }
}
