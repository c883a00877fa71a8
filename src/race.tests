import server/saved_state { fake_tx, run_rules }
import ./finish_line { Point }

fn line_at(y: Int) -> FinishLine {
  FinishLine { port_end: Point { x: 0, y }, starboard_end: Point { x: 90, y } }
}

// Adds a blip whose bow is at y = 0 at that time.
fn Race.cross(edit self, id: BlipId, time: Time) -> Time {
  before = Fix { time: time - 5, bow: Point { x: 0, y: -5 } }
  @add_blip(id, before, Fix { time: time + 5, bow: Point { x: 0, y: 5 } })
}

fn breaks_a_rule(before: Race, after: Race) -> Bool {
  var tx = fake_tx("", Moment.epoch())
  run_rules(before, after, edit tx)
  tx.broken_rule is not none
}

test "a blip needs a line that its fixes cross" {
  var race = Race {}
  expect race.cross(1, 100) fails :no_line
  race.line = line_at(50)
  expect race.cross(1, 100) fails :no_crossing
}

test "a blip that's sent again keeps its time, even after the line has moved" {
  var race = Race { line: line_at(0) }
  expect race.cross(1, 100) == 100
  race.line = line_at(2)
  expect race.cross(1, 100) == 100
  expect race.cross(2, 100) == 102
  expect race.cross(1, 200) fails :exists
}

test "a full race refuses a new blip, but still answers a repeat" {
  var race = Race { line: line_at(0) }
  for number in 0..max_blips { _ = race.cross(BlipId(number), 100) }
  expect race.cross(BlipId(max_blips), 100) fails :full
  expect race.cross(7, 100) == 100
}

test "only an entered boat can be confirmed, and on just one blip" {
  var race = Race { line: line_at(0) }
  _ = race.cross(1, 100)
  _ = race.cross(2, 200)
  expect race.set_verdict(1, :confirmed("GBR1")) fails :no_boat

  race.enter("GBR1", 1)
  race.set_verdict(1, :confirmed("GBR1"))
  race.set_verdict(1, :confirmed("GBR1"))
  expect race.set_verdict(2, :confirmed("GBR1")) fails :finished
  expect race.set_verdict(3, :rejected) fails :no_blip

  race.set_verdict(1, :rejected)
  race.set_verdict(2, :confirmed("GBR1"))
}

test "no confirmed finish comes before the start, whichever is set first" {
  var race = Race { line: line_at(0) }
  race.enter("GBR1", 2)
  _ = race.cross(1, 100)
  race.set_start(101, "MAIN")
  expect race.set_verdict(1, :confirmed("GBR1")) fails :early

  race.set_start(100, "MAIN")
  race.set_verdict(1, :confirmed("GBR1"))
  expect race.set_start(101, "MAIN") fails :early

  race.set_start(40, "MAIN")
  expect race.corrected_scores("MAIN") == [Score { sail: "GBR1", time: 120 }]
}

test "the store refuses to lose a blip, or to move its fixes" {
  var before = Race { line: line_at(0) }
  _ = before.cross(1, 100)
  expect not breaks_a_rule(Race {}, before)

  var after = copy before
  after.blips.remove(1)
  expect breaks_a_rule(before, after)
  _ = after.cross(1, 101)
  expect breaks_a_rule(before, after)

  var moved = before.blip(1)
  moved.after.bow.x = 9
  after.blips.put(1, moved)
  expect breaks_a_rule(before, after)
}

// GBR1 is confirmed on blip 1, at 100. Blip 2, at 50, is pending.
fn race_with_a_finish() -> Race {
  var race = Race { line: line_at(0), main_start: 80 }
  for sail in ["GBR1", "IRL2"] { race.enter(sail, 1) }
  _ = race.cross(1, 100)
  _ = race.cross(2, 50)
  race.set_verdict(1, :confirmed("GBR1"))
  race
}

// Makes none of the checks that `set_verdict` makes.
fn Race.force_verdict(edit self, id: BlipId, verdict: Verdict) {
  @blips.put(id, Blip { ..@blip(id), verdict })
}

test "the store refuses a confirmed boat that isn't entered, whichever side changes" {
  before = race_with_a_finish()
  var after = copy before
  after.force_verdict(1, :confirmed(each("IRL2", "USA3")))
  expect breaks_a_rule(before, after) == (after.blip(1).verdict == :confirmed("USA3"))

  after = copy before
  after.boats.remove("IRL2")
  expect not breaks_a_rule(before, after)
  after.boats.remove("GBR1")
  expect breaks_a_rule(before, after)
}

test "the store refuses a finish before the start, whichever side changes" {
  before = race_with_a_finish()
  var after = copy before
  after.force_verdict(2, :rejected)
  expect not breaks_a_rule(before, after)
  after.force_verdict(2, :confirmed("IRL2"))
  expect breaks_a_rule(before, after)

  after = copy before
  after.main_start = 100
  expect not breaks_a_rule(before, after)
  after.main_start = 101
  expect breaks_a_rule(before, after)
}

test "a change to something else can't lose, alter or give a verdict" {
  before = race_with_a_finish()
  var after = copy before
  after.enter("GBR1", 2)
  after.set_start(40, "MAIN")
  _ = after.cross(3, 200)
  expect keeps_verdicts(before, after)

  after.force_verdict(each(1, 2, 3), each(:rejected, :skipped, :confirmed("IRL2")))
  expect not keeps_verdicts(before, after)

  after = copy before
  after.force_verdict(1, :pending)
  expect not keeps_verdicts(before, after)
}

test "a full race refuses a new boat, but still corrects a rating" {
  var race = Race {}
  for number in 0..max_boats { race.enter("GBR{number}", 1) }
  expect race.enter("USA1", 1) fails :full
  expect race.enter("USA1", 1, "SLOW") fails :no_class

  race.enter("GBR7", 0.95)
  expect race.boats.get("GBR7") == Boat { rating: 0.95 }
}

// ## Classes

test "a class has no start until it's given one, and keeps that if it's added again" {
  var race = Race {}
  expect race.set_start(40, "SLOW") fails :no_class
  race.add_class("SLOW")
  expect race.class("SLOW") == Class {}

  race.set_start(40, "SLOW")
  expect race.start("MAIN") is none
  race.set_start(10, "MAIN")
  race.add_class(each("MAIN", "SLOW"))
  expect race.start("MAIN") == 10 and race.start("SLOW") == 40
}

// As above, and there's a class SLOW that starts at this time, and has IRL2.
fn race_with_two_classes(slow_start: Time) -> Race {
  var race = race_with_a_finish()
  race.add_class("SLOW")
  race.set_start(slow_start, "SLOW")
  race.move_boat("IRL2", "SLOW")
  race
}

test "a boat is confirmed and timed by its own class's start alone" {
  var race = race_with_two_classes(101)
  expect race.set_verdict(2, :confirmed("IRL2")) fails :early
  expect race.set_verdict(2, :confirmed("USA3")) fails :no_boat

  race.set_start(50, "SLOW")
  race.set_verdict(2, :confirmed("IRL2"))
  expect race.set_start(51, "SLOW") fails :early
  race.set_start(90, "MAIN")
  expect race.corrected_scores("MAIN") == [Score { sail: "GBR1", time: 10 }]
  expect race.corrected_scores("SLOW") == [Score { sail: "IRL2", time: 0 }]
}

test "a boat takes its finish to another class, unless that started after it crossed" {
  var race = race_with_two_classes(101)
  expect race.move_boat("GBR1", "SLOW") fails :early
  expect race.boats.get("GBR1") == Boat { rating: 1, class: "MAIN" }

  race.set_start(100, "SLOW")
  race.move_boat("GBR1", "SLOW")
  race.enter("GBR1", 3)
  expect race.boats.get("GBR1") == Boat { rating: 3, class: "SLOW" }
  expect race.finishes_in("MAIN") == []
  expect race.finishes_in("SLOW") == [Score { sail: "GBR1", time: 100 }]
}

test "a class with no start takes any finish, and then can't start after it" {
  var race = race_with_a_finish()
  race.add_class("SLOW")
  for sail in ["GBR1", "IRL2"] { race.move_boat(sail, "SLOW") }
  race.set_verdict(2, :confirmed("IRL2"))
  expect race.corrected_scores("SLOW") fails :no_start
  expect race.set_start(51, "SLOW") fails :early
}

test "the store refuses a boat in a class that doesn't exist, whichever side changes" {
  before = race_with_two_classes(40)
  var after = copy before
  after.boats.put("USA3", Boat { rating: 1, class: "SLOW" })
  expect not breaks_a_rule(before, after)
  after.boats.put("USA3", Boat { rating: 1, class: "FAST" })
  expect breaks_a_rule(before, after)

  after = copy before
  after.other_classes.remove("SLOW")
  expect breaks_a_rule(before, after)
}

test "the store refuses a finish before its class's start, whichever of the three changes" {
  start = each(50, 51, 100, 101)
  var before = race_with_two_classes(start)
  var after = copy before
  after.force_verdict(2, :confirmed("IRL2"))
  expect breaks_a_rule(before, after) == (start > 50)

  after = copy before
  after.boats.put("GBR1", Boat { rating: 1, class: "SLOW" })
  expect breaks_a_rule(before, after) == (start > 100)

  before = race_with_two_classes(40)
  before.move_boat("GBR1", "SLOW")
  after = copy before
  after.other_classes.put("SLOW", Class { start })
  expect breaks_a_rule(before, after) == (start > 100)
}

test "a change to something else can't move a boat, and no change can remove one" {
  before = race_with_two_classes(40)
  var after = copy before
  after.enter("GBR1", 2, "MAIN")
  after.enter("USA3", 1, "SLOW")
  expect keeps_boats(before, after)

  after.move_boat("IRL2", "MAIN")
  expect keeps_boats(before, after, moved: "IRL2")
  expect not keeps_boats(before, after) and not keeps_boats(before, after, moved: "GBR1")
  after.boats.remove("IRL2")
  expect not keeps_boats(before, after, moved: "IRL2")
}

// ## Retiming

test "a retimed blip gets the time that a new one would, and nothing else changes" {
  var race = race_with_a_finish()
  race.line = line_at(each(-5..=5))
  now = race.cross(3, 100)
  before = copy race

  expect race.retime(1, is_held: false) == Retiming { was: 100, now, has_reopened: false }
  expect race.blip(1) == Blip { ..before.blip(1), crossing: now }
  expect race.blip(2) == before.blip(2) and race.blip(3) == before.blip(3)
  expect not breaks_a_rule(before, race)
  expect race.retime(1, is_held: false) == Retiming { was: now, now, has_reopened: false }
}

test "only a saved blip whose fixes cross the present line can be retimed" {
  expect Race {}.retime(1, is_held: false) fails :no_blip

  var race = race_with_a_finish()
  race.line = line_at(each(-6, 6))
  expect race.retime(3, is_held: false) fails :no_blip
  expect race.retime(1, is_held: false) fails :no_crossing
  expect race.blip(1).crossing == 100
}

test "a confirmed blip can be retimed to its own class's start, but not to before it" {
  var race = race_with_two_classes(48)
  race.set_verdict(2, :confirmed("IRL2"))
  race.set_code("IRL2", each(none, Code.disqualified))
  race.line = line_at(-2)
  expect race.retime(2, is_held: false).now == 48

  race.line = line_at(-3)
  expect race.retime(2, is_held: false) fails :early
  expect race.blip(2).crossing == 48

  race.set_verdict(2, each(:pending, :rejected, :skipped))
  expect race.retime(2, is_held: false).now == 47
}

test "a blip is reopened, or refused if it's held, just when it gains a neighbour" {
  var race = race_with_a_finish()
  race.settle_margin(47)
  verdict = each(Verdict.pending, :rejected, :skipped, :confirmed("GBR1"))
  race.set_verdict(1, verdict)
  race.line = line_at(-2)
  expect race.retime(1, is_held: true) == Retiming { was: 100, now: 98, has_reopened: false }

  race.line = line_at(-3)
  expect race.retime(1, is_held: true) fails :held
  expect race.blip(1).verdict == verdict
  expect race.retime(1, is_held: false).has_reopened == (verdict != :pending)
  expect race.blip(1).verdict == :pending

  // It's close to blip 2 already, and then it leaves.
  for y in [-5, 5] {
    race.set_verdict(1, verdict)
    race.line = line_at(y)
    _ = race.retime(1, is_held: true)
    expect race.blip(1).verdict == verdict
  }
}

test "a retiming that's too early is refused as that, even if it would have reopened its blip" {
  var race = race_with_a_finish()
  race.settle_margin(47)
  race.set_start(98, "MAIN")
  race.line = line_at(-3)
  expect race.retime(1, is_held: each(false, true)) fails :early
}

test "a retiming can take back its own blip's verdict, but not another's, and can't give one" {
  before = race_with_a_finish()
  var after = copy before
  after.set_verdict(1, :pending)
  expect keeps_verdicts(before, after, reopened: 1)
  expect not keeps_verdicts(before, after, reopened: 2)
  after.set_verdict(1, :rejected)
  expect not keeps_verdicts(before, after, reopened: 1)
}

test "the store refuses a new time that isn't the line's, or is before the boat's start" {
  (start, y, crossing) = (each(97, 98), each(-3, 0, 2, 50), each(95..=105))
  var before = race_with_a_finish()
  before.set_start(start, "MAIN")
  before.line = line_at(y)

  var after = copy before
  after.blips.put(1, Blip { ..before.blip(1), crossing })
  is_allowed = crossing == 100 or (crossing == 100 + y and crossing >= start)
  expect breaks_a_rule(before, after) == not is_allowed
}

test "a change to something else can't retime a blip, even against the line" {
  before = race_with_a_finish()
  var after = copy before
  after.line = line_at(2)
  after.set_verdict(2, :rejected)
  _ = after.cross(3, 200)
  expect keeps_crossings(before, after)

  _ = after.retime(1, is_held: false)
  expect keeps_crossings(before, after, retimed: 1)
  expect not keeps_crossings(before, after, retimed: each(none, BlipId(2)))
}

// ## The tie margin

test "a race with blips but no margin takes any, and then only one that's no wider" {
  var race = race_with_a_finish()
  (asked, kept) = each((none, 1000), (some(0), 0), (some(3000), 3000))
  race.settle_margin(asked)
  expect race.settle_margin(kept + 1) fails WiderMargin { kept, asked: kept + 1 }
  race.settle_margin(none)
  expect race.margin() == kept
}

test "the store refuses to lose a margin, or to widen one once there's a blip" {
  var before = each(Race {}, race_with_a_finish())
  before.settle_margin(500)
  var after = copy before
  after.tie_margin = each(499, 500)
  expect not breaks_a_rule(before, after)
  after.tie_margin = 501
  expect breaks_a_rule(before, after) == (before.blips.size() > 0)
  after.tie_margin = none
  expect breaks_a_rule(before, after)
}
