// The saved record of one race, and the ways to change it. Each change edits a draft, which is
// discarded if the change is refused.
part race_queries, race_rules

import server/rules
import server/saved_state
import server/store
import ./finish_line { FinishLine, Fix }
import ./refusal { Refusal }
import ./scoring { Score }
import ./timeline { Mark, Timeline }
import ./units { main_class, BlipId, ClassName, Code, Rating, Sail, Time }

const max_classes = 50
const max_boats = 5_000
const max_blips = 10_000
const default_margin: Time = 1_000

pub data Class { start: Time? = none }

pub data Boat { rating: Rating, class: ClassName = main_class, code: Code? = none }

// A boat that's out is still on the water, as far as the committee knows.
pub type Status = out | finished | coded(Code)

// A rejected blip wasn't a finish. It may have been a spectator, or a boat that missed the line. A
// skipped one has been set aside by a sighter who couldn't tell.
pub type Verdict = pending | confirmed(Sail) | rejected | skipped

pub data Blip { before: Fix, after: Fix, crossing: Time, verdict: Verdict = :pending }
  where before.time <= crossing <= after.time

// Returns the boat and its crossing time. This is the only way for a blip to reach the results.
pub fn Blip.finish(self) -> Score? {
  :confirmed(sail) = @verdict else return none
  Score { sail, time: @crossing }
}

// Whether it's still unknown if this was a finish, or whose.
pub fn Blip.is_undecided(self) -> Bool { @verdict is :pending | :skipped }

// A blip's crossing time before and after it was retimed, and whether that took back a verdict.
pub data Retiming { was: Time, now: Time, has_reopened: Bool }

// A start asked for a wider tie margin than the one that the race's blips have had.
pub data WiderMargin { kept: Time, asked: Time }

pub WiderMargin is Shown {
  fn text(self) -> LogLine {
    "this race has blips, so its tie margin of {@kept} ms can't be widened to {@asked} ms"
  }
}

pub data BlipIndexes { sail: store.Index<Sail> }

pub BlipIndexes is store.Indexes<BlipId, Blip> {
  // The key is unique, so the store refuses any change that would have a boat finish twice.
  fn add_keys(edit self, _id: BlipId, blip: Blip) {
    if blip.verdict is :confirmed(sail) { @sail.add_unique(sail) }
  }
}

pub type Race {
  // MAIN has no row, so that it exists in a new race and in one from before there were classes.
  // `class` hides the difference.
  pub readonly main_start: Time? = none,
  pub readonly other_classes: store.Table<ClassName, Class> =
    store.Table(max_rows: max_classes - 1),

  // A blip keeps its crossing time if the line is moved afterwards, until it's retimed.
  pub line: FinishLine? = none,

  // The tracker has reported every crossing up to this time. It may go back, so that one wrong time
  // far in the future can be corrected.
  pub reported_through: Time = 0,

  // It's none until a server first starts on this race. Read it through `margin`.
  tie_margin: Time? = none,

  pub readonly boats: store.Table<Sail, Boat> = store.Table(max_rows: max_boats),
  pub readonly blips: store.Table<BlipId, Blip, store.InMemory, BlipIndexes> =
    store.Table(max_rows: max_blips),
}

pub Race is store.Tables { main_start as "start" }

pub const database = saved_state.Database<Race>.new()

// Saves a change to anything but a verdict, a blip's time or an entered boat's class, and returns
// once it's on disk.
pub inline fn save<T: Copy + Owned, E: Copy + Owned>(change: pure fn(edit Race) -> T fails E) -> T {
  database.change(rules.no_caller(), (race, tx) => {
    before = copy race
    answer = change(edit race)
    guard_verdicts(edit tx, keeps_verdicts(before, race))
    guard_crossings(edit tx, keeps_crossings(before, race))
    guard_boats(edit tx, keeps_boats(before, race))
    answer
  })
}

// Apart from a retiming that reopens its blip, this is the only way to change a verdict. main.stet
// says who may call it.
pub fn save_verdict(id: BlipId, verdict: Verdict) {
  claim before Race.decide(_, decided, given) { decided == id and given == verdict }
  claim if succeeds {
    Race.decide returned _ and saved_state.Database.change returned _
  }

  database.change(rules.no_caller(), (race, tx) => {
    before = copy race
    race.decide(id, verdict)
    guard_crossings(edit tx, keeps_crossings(before, race))
    guard_boats(edit tx, keeps_boats(before, race))
  })
}

// This is the only way to change a blip's crossing time. main.stet says who may call it.
pub fn save_retiming(id: BlipId, is_held: Bool) -> Retiming {
  claim before Race.retime(_, retimed, held) { retimed == id and held == is_held }
  claim if succeeds {
    (any Race.retime(_, _, _) returned retiming { result == retiming })
      and saved_state.Database.change returned _
  }

  database.change(rules.no_caller(), (race, tx) => {
    before = copy race
    retiming = race.retime(id, is_held)
    guard_verdicts(edit tx, keeps_verdicts(before, race, reopened: id))
    guard_crossings(edit tx, keeps_crossings(before, race, retimed: id))
    guard_boats(edit tx, keeps_boats(before, race))
    retiming
  })
}

// This is the only way to change an entered boat's class. main.stet says who may call it.
pub fn save_move(sail: Sail, class: ClassName) {
  claim before Race.move_boat(_, moved, to) { moved == sail and to == class }
  claim if succeeds {
    Race.move_boat returned _ and saved_state.Database.change returned _
  }

  database.change(rules.no_caller(), (race, tx) => {
    before = copy race
    race.move_boat(sail, class)
    guard_verdicts(edit tx, keeps_verdicts(before, race))
    guard_crossings(edit tx, keeps_crossings(before, race))
    guard_boats(edit tx, keeps_boats(before, race, moved: sail))
  })
}

// Blips that cross this close together go to one sighter.
pub fn Race.margin(self) -> Time {
  claim result == (@tie_margin else 1_000)

  @tie_margin else default_margin
}

// Gives the race the margin that a start asked for, or keeps the one that it's using.
pub fn Race.settle_margin(edit self, asked: Time?) {
  spec was = old @tie_margin
  claim fails == (was is some(kept) and asked is some(ms) and ms > kept and @blips.size() > 0)
  claim if succeeds { @tie_margin == (asked else was else 1_000) }
  claim identical(self, Race { ..old self, tie_margin: @tie_margin })
  claim if fails { @tie_margin == was }

  margin = asked else @margin()
  if @tie_margin is some(kept) and margin > kept and @blips.size() > 0 {
    fail WiderMargin { kept, asked: margin }
  }

  @tie_margin = margin
}

pub fn Race.class(self, name: ClassName) -> Class? {
  if name == main_class { Class { start: @main_start } } else { @other_classes.get(name) }
}

pub fn Race.class_names(self) -> List<ClassName> {
  (@other_classes.all().keys() + [main_class]).sorted()
}

// It's none if the class has no start, or doesn't exist.
pub fn Race.start(self, class: ClassName) -> Time? { @class(class)?.start }

// Whether a boat of this class that crossed at this time would have finished before its start.
fn Race.is_before_start(self, crossing: Time, class: ClassName) -> Bool {
  @start(class) is some(start) and crossing < start
}

pub fn Race.check_class(self, name: ClassName) {
  if @class(name) is none { fail Refusal.no_class }
}

// Adding a class again changes nothing.
pub fn Race.add_class(edit self, name: ClassName) {
  claim fails == ((old self).class(name) is none and old @other_classes.size() + 1 >= 50)
  claim if succeeds { @class(name) is not none }
  claim every class: ClassName { @start(class) == (old self).start(class) }

  if @class(name) is not none { return }
  if @other_classes.size() >= max_classes - 1 { fail Refusal.full }
  @other_classes.insert(name, Class {})
}

// Enters a boat, or corrects its rating. A sail number names one boat in the whole fleet.
pub fn Race.enter(edit self, sail: Sail, rating: Rating, class: ClassName? = none) {
  spec was = (old @boats).row(sail)
  claim fails
    == ((was is none and old @boats.size() >= 5_000)
      or (class is some(name)
        and (@class(name) is none or (was is some(entered) and entered.class != name))))

  claim if succeeds {
    @boats.row(sail) is some(boat)
      and boat.rating == rating
      and boat.class == (was?.class else class else "MAIN")
      and boat.code == was?.code
      and @boats.differs_only_at(old @boats, sail)
  }

  boat = @boats.get(sail) else Boat { rating, class: class else main_class }
  if class is some(name) {
    @check_class(name)
    if name != boat.class { fail Refusal.exists }
  }

  if @boats.size() >= max_boats and not @boats.has(sail) { fail Refusal.full }
  @boats.put(sail, Boat { ..boat, rating })
}

// Moves a boat to a class, with its rating, finish and code.
fn Race.move_boat(edit self, sail: Sail, class: ClassName) {
  spec was = (old @boats).row(sail)
  claim fails
    == (@class(class) is none or was is none or any id: BlipId {
      @blips.row(id) is some(blip)
        and blip.verdict == :confirmed(sail)
        and blip.crossing < (@start(class) else 0)
    })

  claim if succeeds {
    was is some(boat) and @boats.row(sail) == Boat { ..boat, class }
  }

  claim @boats.differs_only_at(old @boats, sail)
  claim identical(self, Race { ..old self, boats: @boats })

  @check_class(class)
  boat = @boats.get(sail) else fail Refusal.no_boat
  if @blip_of(sail) is some(blip) and @is_before_start(blip.crossing, class) { fail Refusal.early }
  @boats.put(sail, Boat { ..boat, class })
}

// Sets a class's start time, or corrects it.
pub fn Race.set_start(edit self, start: Time, class: ClassName) {
  claim fails
    == ((old self).class(class) is none or any id: BlipId {
      @blips.row(id) is some(blip) and @is_finish_in(blip, class) and blip.crossing < start
    })

  claim if succeeds { @start(class) == start }
  claim every other: ClassName { other == class or @class(other) == (old self).class(other) }

  if @finishes_in(class).any(finish => finish.time < start) { fail Refusal.early }
  if class == main_class { @main_start = start } else { @other_classes.put(class, Class { start }) }
}

// Replaces or clears a boat's code.
pub fn Race.set_code(edit self, sail: Sail, code: Code?) {
  claim fails == ((old @boats).row(sail) is none)

  // Nothing else changes, so the boat's result is there to come back to.
  claim identical(self, Race { ..old self, boats: @boats })
  claim @boats.differs_only_at(old @boats, sail)
  claim if (old @boats).row(sail) is some(was) { @boats.row(sail) == Boat { ..was, code } }

  boat = @boats.get(sail) else fail Refusal.no_boat
  @boats.put(sail, Boat { ..boat, code })
}

// Returns the blip's crossing time. Sending the same blip again changes nothing.
pub fn Race.add_blip(edit self, id: BlipId, before: Fix, after: Fix) -> Time {
  claim if succeeds {
    @blips.row(id) is some(blip)
      and (blip.before, blip.after, blip.crossing) == (before, after, result)
  }

  // A new blip is timed against the line, and is kept if it crosses and there's room.
  claim if (old @blips).row(id) is none {
    if @line?.crossing_time(before, after) is some(crossing) and old @blips.size() < 10_000 {
      succeeds and result == crossing
    } else {
      fails
    }
  }

  if @blips.get(id) is some(known) {
    if known.before != before or known.after != after { fail Refusal.exists }
    return known.crossing
  }

  crossing = @time_against_line(before, after)
  if @blips.size() >= max_blips { fail Refusal.full }
  @blips.insert(id, Blip { before, after, crossing })
  crossing
}

spec fn Race.are_close(self, a: BlipId, b: BlipId) -> Bool {
  @blips.row(a) is some(one)
    and @blips.row(b) is some(other)
    and (one.crossing - other.crossing).abs() <= @margin()
}

// Whether a blip that moved from one time to the other would come within the margin of a blip that
// it wasn't.
fn Race.gains_a_neighbour(self, from: Time, to: Time) -> Bool {
  claim result == any id: BlipId {
    @blips.row(id) is some(other)
      and (other.crossing - to).abs() <= @margin()
      and (other.crossing - from).abs() > @margin()
  }

  margin = @margin()
  @blips.all().values().any(other => {
    (other.crossing - to).abs() <= margin < (other.crossing - from).abs()
  })
}

// Works out a blip's crossing time again, against the line as it now stands. If that brings it
// close to another, it's reopened so that they go out together.
fn Race.retime(edit self, id: BlipId, is_held: Bool) -> Retiming {
  // It's refused only if there's no such blip, it doesn't cross, it couldn't then be scored, or its
  // holder could decide it without seeing its new neighbour.
  claim succeeds
    == ((old @blips).row(id) is some(blip)
      and @line?.crossing_time(blip.before, blip.after) is some(crossing)
      and (blip.verdict is not :confirmed(sail)
        or @boats.row(sail) is not some(boat)
        or (@start(boat.class) else 0) <= crossing)
      and not (is_held and (old self).gains_a_neighbour(blip.crossing, crossing)))

  claim if succeeds {
    (old @blips).row(id) is some(blip)
      and result.was == blip.crossing
      and result.now == @line?.crossing_time(blip.before, blip.after)
      and result.has_reopened
        == (blip.verdict != :pending and (old self).gains_a_neighbour(result.was, result.now))
      and @blips.row(id) == Blip {
        ..blip,
        crossing: result.now,
        verdict: if result.has_reopened { :pending } else { blip.verdict },
      }
      and @blips.differs_only_at(old @blips, id)
  }

  // **Close finishes.** If it's now close to a blip that it wasn't, it has yet to go out.
  claim every other: BlipId {
    if @are_close(id, other) and not (old self).are_close(id, other) {
      @blips.row(id)?.verdict == :pending and not is_held
    }
  }

  claim identical(self, Race { ..old self, blips: @blips })
  claim if fails { identical(self, old self) }

  blip = @blips.get(id) else fail Refusal.no_blip
  var retimed = Blip { ..blip, crossing: @time_against_line(blip.before, blip.after) }
  if @is_early(retimed) { fail Refusal.early }
  if @gains_a_neighbour(blip.crossing, retimed.crossing) {
    if is_held { fail Refusal.held }
    retimed.verdict = :pending
  }

  @blips.put(id, retimed)
  Retiming {
    was: blip.crossing,
    now: retimed.crossing,
    has_reopened: retimed.verdict != blip.verdict,
  }
}

fn Race.time_against_line(self, before: Fix, after: Fix) -> Time {
  line = @line else fail Refusal.no_line
  line.crossing_time(before, after) else fail Refusal.no_crossing
}

// Replaces a blip's verdict, whatever it was.
fn Race.decide(edit self, id: BlipId, verdict: Verdict) {
  claim if succeeds {
    @blips.row(id)?.verdict == verdict and @blips.differs_only_at(old @blips, id)
  }

  claim identical(self, Race { ..old self, blips: @blips })

  // It's refused only if there's no such blip, or the race couldn't then be scored.
  claim if fails {
    @blips.row(id) is not some(blip)
      or (verdict is :confirmed(sail)
        and (@boats.row(sail) is not some(boat)
          or blip.crossing < (@start(boat.class) else 0)
          or any other: BlipId { other != id and @blips.row(other)?.verdict == verdict }))
  }

  var blip = @blips.get(id) else fail Refusal.no_blip
  if verdict is :confirmed(sail) {
    boat = @boats.get(sail) else fail Refusal.no_boat
    if @is_before_start(blip.crossing, boat.class) { fail Refusal.early }
    if @blips.find(it => it.sail, sail) is some((other, _)) and other != id {
      fail Refusal.finished
    }
  }

  blip.verdict = verdict
  @blips.put(id, blip)
}

// Blips are never removed, so an id that was handed out can always be looked up.
pub fn Race.blip(self, id: BlipId) -> Blip { @blips.get(id) else panic("a blip was removed") }

// The blip that a boat is confirmed on.
fn Race.blip_of(self, sail: Sail) -> Blip? { @blips.find(it => it.sail, sail)?.1 }

// The boat that's confirmed on a blip.
fn Race.finisher(self, blip: Blip) -> Boat? {
  :confirmed(sail) = blip.verdict else return none
  @boats.get(sail)
}
