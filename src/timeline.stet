// Splits the blips into groups. A group is a run of blips in which each crossed within the tie
// margin of the one before, so a group as a whole can be longer than the margin.
must not panic

import ./units { BlipId, Time, max_time }

// All that grouping needs to know about a blip. A skipped blip isn't pending, so it can't send its
// group out.
pub data Mark { id: BlipId, crossing: Time, is_pending: Bool }

pub type Timeline {
  // Blips with a verdict are here too, so that a late one is handed out with its neighbours.
  pub readonly marks: List<Mark>,
  pub readonly margin: Time,

  // The tracker has reported every crossing up to this time.
  pub readonly reported_through: Time,
}
  claim every i in 0..@marks.size {
    every j in i..@marks.size { @marks[i].crossing <= @marks[j].crossing }
  }

pub fn Timeline.new(marks: [Mark], margin: Time, reported_through: Time) -> Timeline {
  claim is_permutation(result.marks, marks)
  claim result.margin == margin and result.reported_through == reported_through

  Timeline { marks: marks.sorted_by(mark => mark.crossing), margin, reported_through }
}

// Whether one group ends and another begins just before this position.
spec fn Timeline.is_break(self, at: Int) -> Bool {
  at <= 0 or at >= @marks.size or @marks[at].crossing - @marks[at - 1].crossing > @margin
}

spec fn Timeline.is_group(self, from: Int, to: Int) -> Bool {
  0 <= from < to <= @marks.size
    and @is_break(from)
    and @is_break(to)
    and every at in from + 1..to { not @is_break(at) }
}

// Whether the tracker has reported every crossing that could be within the margin of this one.
pub spec fn Timeline.is_reported_past(self, mark: Mark) -> Bool {
  mark.crossing + @margin <= @reported_through or @reported_through == max_time
}

// A group is ready when no more blips should join it, it needs a sighter, and nobody holds any of
// it.
spec fn Timeline.is_ready(self, from: Int, to: Int, held: Set<BlipId>) -> Bool {
  @is_group(from, to)
    and @is_reported_past(@marks[to - 1])
    and (any at in from..to { @marks[at].is_pending })
    and every at in from..to { not held.has(@marks[at].id) }
}

// Whether nobody holds any blip, and the tracker has reported past them all.
spec fn Timeline.is_settled(self, held: Set<BlipId>) -> Bool {
  every mark in @marks { not held.has(mark.id) and @is_reported_past(mark) }
}

fn Timeline.end_of_group(self, from: Size) -> Size {
  require from < @marks.size

  claim from < result <= @marks.size and @is_break(result)
  claim every at in from + 1..result { not @is_break(at) }

  var to = from + 1
  while to < @marks.size and @marks[to].crossing - @marks[to - 1].crossing <= @margin { to += 1 }
  to
}

fn Timeline.find_ready(self, held: Set<BlipId>) -> (Size, Size)? {
  claim if result is some((from, to)) { @is_ready(from, to, held) }

  // **No group is passed over.** If any group is ready, the earliest of them is found.
  claim every from in 0..@marks.size {
    every to in 0..=@marks.size {
      if @is_ready(from, to, held) { result is some((found, _)) and found <= from }
    }
  }

  claim if result is none and @is_settled(held) {
    every mark in @marks { not mark.is_pending }
  }

  var from: Size = 0
  while from < @marks.size {
    // The search moves a whole group at a time, and has passed none that was ready.
    invariant @is_break(from)
    invariant every earlier in 0..from {
      every end in 0..=@marks.size { not @is_ready(earlier, end, held) }
    }

    to = @end_of_group(from)
    group = @marks[from..to]
    is_complete = min(@marks[to - 1].crossing + @margin, max_time) <= @reported_through
    if is_complete
        and group.any(mark => mark.is_pending)
        and group.all(mark => not held.has(mark.id)) {
      return (from, to)
    }

    from = to
  }

  none
}

// Returns the earliest group that's ready for a sighter, in order of crossing.
pub fn Timeline.next_group(self, held: Set<BlipId>) -> List<Mark>? {
  claim match @find_ready(held) {
    some((from, to)) => result is some(group) and group == @marks[from..to]
    none => result is none
  }

  // **Close finishes.** A group has every blip that's within the tie margin of any of its own.
  claim if result is some(group) {
    every member in group {
      every other in @marks {
        if (member.crossing - other.crossing).abs() <= @margin { group.has(other) }
      }
    }
  }

  claim if result is some(group) {
    every member in group { not held.has(member.id) and @is_reported_past(member) }
  }

  (from, to) = try @find_ready(held)
  copy @marks[from..to]
}
