const ann: Session = 1
const bo: Session = 2
const cy: Session = 3

// Each blip's id is its crossing time, and the margin is 10 ms.
fn timeline_of(crossings: [Int]) -> Timeline {
  marks = crossings.map(crossing => Mark { id: BlipId(crossing), crossing, is_pending: true })
  Timeline(marks, 10, 1000)
}

fn Holds.take_ids(edit self, session: Session, crossings: [Int]) -> List<BlipId> {
  group = @hand_out(session, timeline_of(crossings)) else return []
  group.map(mark => mark.id)
}

test "each sighter gets a different group, and a released one goes out again" {
  var holds = Holds()
  crossings = [100, 105, 200]
  expect holds.take_ids(ann, crossings) == [100, 105]
  expect holds.take_ids(bo, crossings) == [200]
  expect holds.take_ids(cy, crossings) == []

  holds.release(ann)
  expect holds.holder(200) == bo
  expect holds.take_ids(cy, crossings) == [100, 105]
}

test "a late blip that joins two held groups waits for both to be released" {
  var holds = Holds()
  expect holds.take_ids(ann, [100, 120]) == [100]
  expect holds.take_ids(bo, [100, 120]) == [120]

  joined = [100, 120, 110]
  holds.release(ann)
  expect holds.take_ids(cy, joined) == []
  holds.release(bo)
  expect holds.take_ids(cy, joined) == [100, 110, 120]
}
