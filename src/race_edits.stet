// The ways to change a race. Each edits a draft, which race_saves.stet then saves, or discards if
// the change is refused.
//
// The claims here write out the race's limits and its default margin, so that they check the
// constants in race.stet too.
part of race

// ## The tie margin

// A start asked for a wider tie margin than the one that the race's blips have had.
pub data WiderMargin { kept: Time, asked: Time }

pub WiderMargin is Shown {
  fn text(self) -> LogLine {
    "this race has blips, so its tie margin of {@kept} ms can't be widened to {@asked} ms"
  }
}

// Gives the race the margin that a start asked for, or keeps the one that it's using.
pub fn Race.settle_margin(edit self, asked: Time?) {
  spec was = old @tie_margin
  claim fails == (was is some(kept) and asked is some(ms) and ms > kept and @blips.size() > 0)
  claim if succeeds { @tie_margin == (asked else was else 1_000) }
  claim identical(self, Race { ..old self, tie_margin: @tie_margin })
  claim if fails { @tie_margin == was }

  margin = asked else @margin()
  if @tie_margin is some(kept) and margin > kept and @blips.size() > 0 {
    fail WiderMargin { kept, asked: margin }
  }

  @tie_margin = margin
}

// ## Classes and boats

// Adding a class again changes nothing.
pub fn Race.add_class(edit self, name: ClassName) {
  claim fails == ((old self).class(name) is none and old @other_classes.size() + 1 >= 50)
  claim if succeeds { @class(name) is not none }
  claim every class: ClassName { @start(class) == (old self).start(class) }

  if @class(name) is not none { return }
  if @other_classes.size() >= max_classes - 1 { fail Refusal.full }
  @other_classes.insert(name, Class {})
}

// Sets a class's start time, or corrects it.
pub fn Race.set_start(edit self, start: Time, class: ClassName) {
  claim fails
    == ((old self).class(class) is none or any id: BlipId {
      @blips.row(id) is some(blip) and @is_finish_in(blip, class) and blip.crossing < start
    })

  claim if succeeds { @start(class) == start }
  claim every other: ClassName { other == class or @class(other) == (old self).class(other) }

  if @finishes_in(class).any(finish => finish.time < start) { fail Refusal.early }
  if class == main_class { @main_start = start } else { @other_classes.put(class, Class { start }) }
}

// Enters a boat, or corrects its rating. A sail number names one boat in the whole fleet.
pub fn Race.enter(edit self, sail: Sail, rating: Rating, class: ClassName? = none) {
  spec was = (old @boats).row(sail)
  claim fails
    == ((was is none and old @boats.size() >= 5_000)
      or (class is some(name)
        and (@class(name) is none or (was is some(entered) and entered.class != name))))

  claim if succeeds {
    @boats.row(sail) is some(boat)
      and boat.rating == rating
      and boat.class == (was?.class else class else "MAIN")
      and boat.code == was?.code
      and @boats.differs_only_at(old @boats, sail)
  }

  boat = @boats.get(sail) else Boat { rating, class: class else main_class }
  if class is some(name) {
    @check_class(name)
    if name != boat.class { fail Refusal.exists }
  }

  if @boats.size() >= max_boats and not @boats.has(sail) { fail Refusal.full }
  @boats.put(sail, Boat { ..boat, rating })
}

// Moves a boat to a class, with its rating, finish and code.
fn Race.move_boat(edit self, sail: Sail, class: ClassName) {
  spec was = (old @boats).row(sail)
  claim fails
    == (@class(class) is none or was is none or any id: BlipId {
      @blips.row(id) is some(blip)
        and blip.verdict == :confirmed(sail)
        and blip.crossing < (@start(class) else 0)
    })

  claim if succeeds {
    was is some(boat) and @boats.row(sail) == Boat { ..boat, class }
  }

  claim @boats.differs_only_at(old @boats, sail)
  claim identical(self, Race { ..old self, boats: @boats })

  @check_class(class)
  boat = @boats.get(sail) else fail Refusal.no_boat
  if @blip_of(sail) is some(blip) and @is_before_start(blip.crossing, class) { fail Refusal.early }
  @boats.put(sail, Boat { ..boat, class })
}

// Replaces or clears a boat's code.
pub fn Race.set_code(edit self, sail: Sail, code: Code?) {
  claim fails == ((old @boats).row(sail) is none)

  // Nothing else changes, so the boat's result is there to come back to.
  claim identical(self, Race { ..old self, boats: @boats })
  claim @boats.differs_only_at(old @boats, sail)
  claim if (old @boats).row(sail) is some(was) { @boats.row(sail) == Boat { ..was, code } }

  boat = @boats.get(sail) else fail Refusal.no_boat
  @boats.put(sail, Boat { ..boat, code })
}

// ## Blips and verdicts

// Returns the blip's crossing time. Sending the same blip again changes nothing.
pub fn Race.add_blip(edit self, id: BlipId, before: Fix, after: Fix) -> Time {
  claim if succeeds {
    @blips.row(id) is some(blip)
      and (blip.before, blip.after, blip.crossing) == (before, after, result)
  }

  // A new blip is timed against the line, and is kept if it crosses and there's room.
  claim if (old @blips).row(id) is none {
    if @line?.crossing_time(before, after) is some(crossing) and old @blips.size() < 10_000 {
      succeeds and result == crossing
    } else {
      fails
    }
  }

  if @blips.get(id) is some(known) {
    if known.before != before or known.after != after { fail Refusal.exists }
    return known.crossing
  }

  crossing = @time_against_line(before, after)
  if @blips.size() >= max_blips { fail Refusal.full }
  @blips.insert(id, Blip { before, after, crossing })
  crossing
}

fn Race.time_against_line(self, before: Fix, after: Fix) -> Time {
  line = @line else fail Refusal.no_line
  line.crossing_time(before, after) else fail Refusal.no_crossing
}

// Replaces a blip's verdict, whatever it was.
fn Race.set_verdict(edit self, id: BlipId, verdict: Verdict) {
  claim if succeeds {
    @blips.row(id)?.verdict == verdict and @blips.differs_only_at(old @blips, id)
  }

  claim identical(self, Race { ..old self, blips: @blips })

  // It's refused only if there's no such blip, or the race couldn't then be scored.
  claim if fails {
    @blips.row(id) is not some(blip)
      or (verdict is :confirmed(sail)
        and (@boats.row(sail) is not some(boat)
          or blip.crossing < (@start(boat.class) else 0)
          or any other: BlipId { other != id and @blips.row(other)?.verdict == verdict }))
  }

  var blip = @blips.get(id) else fail Refusal.no_blip
  if verdict is :confirmed(sail) {
    boat = @boats.get(sail) else fail Refusal.no_boat
    if @is_before_start(blip.crossing, boat.class) { fail Refusal.early }
    if @blips.find(it => it.sail, sail) is some((other, _)) and other != id {
      fail Refusal.finished
    }
  }

  blip.verdict = verdict
  @blips.put(id, blip)
}

// ## Retiming

// A blip's crossing time before and after it was retimed, and whether that took back a verdict.
pub data Retiming { was: Time, now: Time, has_reopened: Bool }

spec fn Race.are_close(self, a: BlipId, b: BlipId) -> Bool {
  @blips.row(a) is some(one)
    and @blips.row(b) is some(other)
    and (one.crossing - other.crossing).abs() <= @margin()
}

// Whether a blip that moved from one time to the other would come within the margin of a blip that
// it wasn't.
fn Race.gains_a_neighbour(self, from: Time, to: Time) -> Bool {
  claim result == any id: BlipId {
    @blips.row(id) is some(other)
      and (other.crossing - to).abs() <= @margin()
      and (other.crossing - from).abs() > @margin()
  }

  margin = @margin()
  @blips.all().values().any(other => {
    (other.crossing - to).abs() <= margin < (other.crossing - from).abs()
  })
}

// Works out a blip's crossing time again, against the line as it now stands. If that brings it
// close to another, it's reopened so that they go out together.
fn Race.retime(edit self, id: BlipId, is_held: Bool) -> Retiming {
  // It's refused only if there's no such blip, it doesn't cross, it couldn't then be scored, or its
  // holder could decide it without seeing its new neighbour.
  claim succeeds
    == ((old @blips).row(id) is some(blip)
      and @line?.crossing_time(blip.before, blip.after) is some(crossing)
      and (blip.verdict is not :confirmed(sail)
        or @boats.row(sail) is not some(boat)
        or (@start(boat.class) else 0) <= crossing)
      and not (is_held and (old self).gains_a_neighbour(blip.crossing, crossing)))

  claim if succeeds {
    (old @blips).row(id) is some(blip)
      and result.was == blip.crossing
      and result.now == @line?.crossing_time(blip.before, blip.after)
      and result.has_reopened
        == (blip.verdict != :pending and (old self).gains_a_neighbour(result.was, result.now))
      and @blips.row(id) == Blip {
        ..blip,
        crossing: result.now,
        verdict: if result.has_reopened { :pending } else { blip.verdict },
      }
      and @blips.differs_only_at(old @blips, id)
  }

  // **Close finishes.** If it's now close to a blip that it wasn't, it has yet to go out.
  claim every other: BlipId {
    if @are_close(id, other) and not (old self).are_close(id, other) {
      @blips.row(id)?.verdict == :pending and not is_held
    }
  }

  claim identical(self, Race { ..old self, blips: @blips })
  claim if fails { identical(self, old self) }

  blip = @blips.get(id) else fail Refusal.no_blip
  var retimed = Blip { ..blip, crossing: @time_against_line(blip.before, blip.after) }
  if @is_early(retimed) { fail Refusal.early }
  if @gains_a_neighbour(blip.crossing, retimed.crossing) {
    if is_held { fail Refusal.held }
    retimed.verdict = :pending
  }

  @blips.put(id, retimed)
  Retiming {
    was: blip.crossing,
    now: retimed.crossing,
    has_reopened: retimed.verdict != blip.verdict,
  }
}

// **I'm timed like anyone else.** Nothing calls this. It shows that my retimed blip has the
// time that a new one with my fixes would get, and that sending mine again gets that time too.
pub fn retimes_like_a_new_blip(edit race: Race, mine: BlipId, unused: BlipId) -> Bool {
  require not race.blips.has(unused) and race.blips.size() < 10_000

  claim succeeds and result

  sent = race.blips.get(mine) else return true
  _ = race.retime(mine, is_held: false) catch _ { return true }
  time = race.add_blip(unused, sent.before, sent.after)
  race.add_blip(mine, sent.before, sent.after) == time and race.blip(mine).crossing == time
}
