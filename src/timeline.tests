// Each blip's id is its position in `crossings`.
fn pending(crossings: [Time]) -> List<Mark> {
  List.filled_by(crossings.size, i => Mark {
    id: BlipId(i),
    crossing: crossings[i],
    is_pending: true,
  })
}

// The margin is 10 ms.
fn next_ids(marks: [Mark], reported_through: Time = 1000, held: [BlipId] = []) -> List<BlipId> {
  group = Timeline(marks, 10, reported_through).next_group(Set.of(held)) else return []
  group.map(mark => mark.id)
}

expect next_ids([]) == []

test "a gap of exactly the margin is within it" {
  expect next_ids(pending([100, 110])) == [0, 1]
  expect next_ids(pending([100, 111])) == [0]
}

test "a chain of close blips is one group, whatever order they came in" {
  expect next_ids(pending([116, 300, 100, 108, 108])) == [2, 3, 4, 0]
}

test "a group waits until the tracker has reported a margin past its last blip" {
  expect next_ids(pending([100, 105]), reported_through: 114) == []
  expect next_ids(pending([100, 105]), reported_through: 115) == [0, 1]
}

test "a group is passed over while any of it is held" {
  expect next_ids(pending([100, 105, 200]), held: [1]) == [2]
}

test "a blip with a verdict goes out again only beside a pending one" {
  var marks = pending([100, 200, 205])
  marks[0].is_pending = false
  marks[1].is_pending = false
  expect next_ids(marks) == [1, 2]
}

type Few<T> = List<T> where it.size <= 12

// The model grows each group from one blip, with no sorting.
test "the next group matches a slow model" (blips: Few<(u8, Bool)>, held: Few<u8>, through: u8) {
  marks = List.filled_by(blips.size, i => Mark {
    id: BlipId(i),
    crossing: blips[i].0,
    is_pending: blips[i].1,
  })

  held_ids = held.map(number => BlipId(Int(number)))

  var expected = List<Mark>()
  for seed in marks {
    var group: List<Mark> = [seed]
    while marks.first_where(other => not group.has(other) and is_close(group, other))
        is some(found) {
      group.push(found)
    }

    is_ready = seed.is_pending
      and group.all(mark => mark.crossing + 10 <= through and not held_ids.has(mark.id))
    if is_ready and expected.all(mark => seed.crossing < mark.crossing) { expected = group }
  }

  expect next_ids(marks, through, held_ids).sorted() == expected.map(mark => mark.id).sorted()
}

fn is_close(group: [Mark], other: Mark) -> Bool {
  group.any(member => (member.crossing - other.crossing).abs() <= 10)
}
