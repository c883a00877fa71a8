import ./units { max_time }

expect corrected_time(3_600_000, 1.025) == 3_690_000
expect corrected_time(0, 1.025) == 0
expect corrected_time(max_time, 1000) == 1000 * max_time

test "half a millisecond goes up, whether that's to an even number or an odd one" {
  expect corrected_time(1, 0.499999) == 0
  expect corrected_time(1, 0.5) == 1
  expect corrected_time(3, 0.5) == 2
  expect corrected_time(5, 0.5) == 3
}

fn places(scores: [(Sail, Int)]) -> List<(Sail, Int, Bool)> {
  placings = rank(scores.map(((sail, time)) => Score { sail, time }))
  placings.map(placing => (placing.score.sail, placing.place, placing.is_tie))
}

expect places([]) == []

test "tied boats share a place, and use up the next" {
  expect places([("D", 9), ("C", 5), ("B", 5), ("E", 4)])
    == [("E", 1, false), ("B", 2, true), ("C", 2, true), ("D", 4, false)]
}

test "the order in which boats were confirmed makes no difference" (times: List<u8>) {
  scores = List.filled_by(times.size, i => Score { sail: "GBR{i}", time: times[i] % 4 })
  expect rank(scores) == rank(scores.reversed())
}
