// Which sighter holds which blip. Only this module can change that.
must not panic

import ./timeline { Mark, Timeline }
import ./units { BlipId }

// One connection. A tablet that reconnects has a new one.
pub type Session = distinct Int

pub type Holds { holders: Map<BlipId, Session> = Map() }

pub fn Holds.new() -> Holds { Holds {} }

pub fn Holds.holder(self, id: BlipId) -> Session? { @holders.get(id) }

pub fn Holds.next_group(self, timeline: Timeline) -> List<Mark>? {
  timeline.next_group(Set.of(@holders.keys()))
}

// Gives the session the earliest group that's ready, if there is one.
pub fn Holds.hand_out(edit self, session: Session, timeline: Timeline) -> List<Mark>? {
  claim result == timeline.next_group(Set.of((old @holders).keys()))

  // **One holder.** A blip is handed out only if nobody holds it, and no other hold is disturbed.
  claim if result is some(group) {
    every mark in group {
      (old self).holder(mark.id) is none and @holder(mark.id) == session
    }
  }

  claim every id: BlipId {
    @holder(id) == (old self).holder(id)
      or (result is some(group) and group.any(mark => mark.id == id))
  }

  // **Close finishes.** The sighter also holds every blip within the margin of one that it's given.
  claim if result is some(group) {
    every member in group {
      every other in timeline.marks {
        if (member.crossing - other.crossing).abs() <= timeline.margin {
          @holder(other.id) == session
        }
      }
    }
  }

  spec is_settled = every mark in timeline.marks {
    (old self).holder(mark.id) is none and timeline.is_reported_past(mark)
  }

  claim if is_settled and result is none {
    every mark in timeline.marks { not mark.is_pending }
  }

  group = try @next_group(timeline)
  for mark in group { @holders[mark.id] = session }
  group
}

pub fn Holds.release(edit self, session: Session) {
  // A sighter gives up all of its own blips, and nobody else's.
  claim every id: BlipId {
    @holder(id) == if (old self).holder(id) == session { none } else { (old self).holder(id) }
  }

  @holders.retain((_, holder) => holder != session)
}
