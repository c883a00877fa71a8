// Decides which group goes to which sighter. Sighters wait here in line and hold their groups, and
// a blip can be paused to keep its group back. None of this is saved, because a hold ends with its
// connection, and a pause with its request.
//
// A panic in one of State's methods would end the whole server.
must only panic explicitly

import server/listener
import server/waiters
import ./holds { Holds, Session }
import ./race { database, Race }
import ./timeline { Mark, Timeline }
import ./units { max_time, BlipId }

const queue_name = "sighters"

// How long a sighter may hold a group without giving a verdict on another of its blips.
const verdict_timeout = 5m

pub shared port Desk = State {
  open_session,
  holder,
  hand_out,
  release,
  pause,
  resume,
  wake,
  answer_waiter,
}

pub type State {
  holds: Holds = Holds(),
  paused: Map<PauseId, BlipId> = Map(),
  waiting: waiters.Waiters = waiters.Waiters.new(),
  session_count: Int = 0,
  pause_count: Int = 0,
}
  claim every method except [hand_out, release] { identical(@holds, old @holds) }
  claim every method except [pause, resume] { identical(@paused, old @paused) }
  claim every method { @session_count >= old @session_count }
  claim every method { @pause_count >= old @pause_count }

pub fn new() -> State { State {} }

fn State.open_session(edit self) -> Session {
  // No two connections share a session, or both would hold the same blips.
  claim old @session_count < Int(result) <= @session_count

  @session_count += 1
  Session(@session_count)
}

fn State.holder(self, id: BlipId) -> Session? { @holds.holder(id) }

fn State.hand_out(edit self, session: Session, race: Race) -> List<Mark>? {
  spec earliest = (old @holds).next_group(race.timeline())
  spec has_to_wait = earliest is some(group) and any _, id in (old @paused) {
    any mark in group { mark.id == id }
  }

  claim result == if has_to_wait { none } else { earliest }

  // **Pauses.** Nobody is handed a blip while it's paused.
  claim if result is some(group) {
    every _, id in @paused { not group.any(mark => mark.id == id) }
  }

  // **Close finishes.** A sighter who is given a saved blip is given every other within the margin.
  claim if result is some(group) {
    every member in group {
      race.blips.row(member.id) is some(given) and every id: BlipId {
        if race.blips.row(id) is some(other)
            and (given.crossing - other.crossing).abs() <= race.margin() {
          group.any(mark => mark.id == id)
        }
      }
    }
  }

  // **Skipping.** A group goes out only for a pending blip, so never for a skipped one alone.
  claim if result is some(group) {
    any member in group { race.blips.row(member.id)?.verdict == :pending }
  }

  // **One holder.** The sighter now holds just what it held and what it's given, none of which had
  // a holder.
  claim every id: BlipId {
    if result is some(group) and group.any(mark => mark.id == id) {
      (old self).holder(id) is none and @holder(id) == session
    } else {
      @holder(id) == (old self).holder(id)
    }
  }

  // **No finish is stranded.** Once the tracker has reported past every blip and none is held or
  // paused, there's a group to hand out for as long as any blip is pending. Reporting the last
  // time that's allowed is always enough.
  spec is_settled = every id: BlipId {
    if race.blips.row(id) is some(blip) {
      (old self).holder(id) is none
        and (blip.crossing + race.margin() <= race.reported_through
          or race.reported_through == max_time)
    }
  }

  claim if is_settled and @paused.is_empty() and result is none {
    every id: BlipId { race.blips.row(id)?.verdict != :pending }
  }

  timeline = race.timeline()
  if @has_group_on_offer(timeline) { @holds.hand_out(session, timeline) } else { none }
}

fn State.release(edit self, session: Session, race: Race) {
  claim every id: BlipId {
    @holder(id) == if (old self).holder(id) == session { none } else { (old self).holder(id) }
  }

  @holds.release(session)
  @wake(race)
}

fn State.pause(edit self, id: BlipId) -> Pause {
  // No two pauses share an id, or the first to end would end both.
  claim old @pause_count < Int(result.id) <= @pause_count
  claim result.is_held == (@holder(id) is not none)
  claim every pause: PauseId {
    @paused.get(pause) == if pause == result.id { some(id) } else { (old @paused).get(pause) }
  }

  @pause_count += 1
  @paused[PauseId(@pause_count)] = id
  Pause { id: PauseId(@pause_count), is_held: @holder(id) is not none }
}

fn State.resume(edit self, ended: PauseId, race: Race) {
  claim every pause: PauseId {
    @paused.get(pause) == if pause == ended { none } else { (old @paused).get(pause) }
  }

  @paused.swap_remove(ended)
  @wake(race)
}

// Whether the earliest group that's ready can go out. If one of its blips is paused, the later
// groups wait too, so that they still go out in order.
fn State.has_group_on_offer(self, timeline: Timeline) -> Bool {
  group = @holds.next_group(timeline) else return false
  not @paused.any((_, id) => group.any(mark => mark.id == id))
}

// Offering one group at a time makes the sighter who has waited longest get the earliest one.
fn State.groups_on_offer(self, race: Race) -> Size {
  if @has_group_on_offer(race.timeline()) { 1 } else { 0 }
}

fn State.wake(edit self, race: Race) {
  if @waiting.count() > 0 { @waiting.wake(queue_name, @groups_on_offer(race)) }
}

fn State.answer_waiter(edit self, query: waiters.Query, race: Race) -> waiters.Reply {
  offered = @groups_on_offer(race)
  @waiting.answer(query, _ => offered)
}

// Call this after saving a change that could make a group ready.
pub fn wake_sighters() { Desk.wake(database.state()) }

// ## Pauses

pub type PauseId = distinct Int

// A blip isn't handed out until this is dropped, however its request ends. So if no sighter held it
// when the pause began, none does until then.
pub unique type Pause { id: PauseId, pub readonly is_held: Bool } cleanup resume(id)

fn resume(id: PauseId) { Desk.resume(id, database.state()) }

// ## Seats

// A connection's place at the desk. However the connection ends, its group goes back in the queue.
pub unique type Seat {
  session: Session,
  pub readonly group: List<BlipId> = [],

  // The blips that it has confirmed, rejected or skipped in this hold.
  pub readonly given_verdicts: Set<BlipId> = Set(),
  pub readonly verdict_due: MonotonicTime = MonotonicTime.distant_future(),
} cleanup release_session(session)
  // A seat keeps its session, and never acts for another.
  claim every method { @session == old @session }
  claim every method {
    before Desk.release(session, _) { session == old @session }
  }

fn release_session(session: Session) { Desk.release(session, database.state()) }

pub fn Seat.new() -> Seat {
  // Each seat has a session of its own.
  claim any Desk.open_session() returned opened { result.session == opened }

  Seat { session: Desk.open_session() }
}

// Only the seat's own task can end a hold, so the answer stays true while that task waits for a
// save.
pub fn Seat.is_holding(self, id: BlipId) -> Bool {
  claim any Desk.holder(asked) returned holder { asked == id and result == (holder == @session) }

  Desk.holder(id) == @session
}

// How much longer the seat may keep its group without giving a verdict on another blip.
pub fn Seat.time_left(self) -> Duration {
  if @group.is_empty() { forever } else { @verdict_due - Clock.monotonic() }
}

// Only the first verdict on each blip earns more time, or a tablet could keep its group for ever.
pub fn Seat.count_verdict(edit self, id: BlipId) {
  if @given_verdicts.add(id) { @renew() }
}

fn Seat.renew(edit self) {
  claim any Clock.monotonic() returned now { @verdict_due == now + 5m }

  @verdict_due = Clock.monotonic() + verdict_timeout
}

pub fn Seat.release(edit self) {
  release_session(@session)
  @group = []
  @given_verdicts = Set()
}

// Gives up any group that's held, and waits for the next.
pub fn Seat.wait_for_group(edit self, edit connection: listener.Connection) {
  // The seat's group is one that was handed to its own session.
  claim if succeeds {
    any Desk.hand_out(session, _) returned some(marks) {
      session == @session and @group == marks.map(mark => mark.id)
    }
  }

  @release()
  group = waiters.wait_in_queue(
    edit connection,
    [queue_name],
    forever,
    waiters.WaitOptions {},
    query => Desk.answer_waiter(query, database.state()),
    _ => Desk.hand_out(@session, database.state()),
  ) else fail listener.EndReason.draining

  @group = group.map(mark => mark.id)
  @renew()
}
