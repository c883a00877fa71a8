// What's worked out from the saved race: its timeline, its finishes and its scores.
part of race

pub fn Race.timeline(self) -> Timeline {
  // It has every saved blip, once, with its own crossing time, and has nothing else.
  claim result.marks.size == @blips.entries().size
  claim every id: BlipId {
    if @blips.row(id) is some(blip) {
      result.marks.has(Mark { id, crossing: blip.crossing, is_pending: blip.verdict is :pending })
    }
  }

  claim every mark in result.marks {
    @blips.row(mark.id) is some(blip)
      and mark.crossing == blip.crossing
      and mark.is_pending == (blip.verdict is :pending)
  }

  claim result.margin == @margin() and result.reported_through == @reported_through

  marks = @blips.all().map(row => Mark {
    id: row.key(),
    crossing: row.value().crossing,
    is_pending: row.value().verdict is :pending,
  })

  Timeline(marks, @margin(), @reported_through)
}

pub fn Race.undecided_count(self) -> Int {
  claim result == @blips.entries().count(((_, blip)) => blip.verdict is :pending | :skipped)

  @blips.all().values().count(blip => blip.is_undecided())
}

pub fn Race.status(self, sail: Sail, boat: Boat) -> Status {
  if boat.code is some(code) { return :coded(code) }
  if @blip_of(sail) is none { :out } else { :finished }
}

// ## Finishes

pub spec fn Race.confirmed_count(self) -> Int {
  @blips.entries().count(((_, blip)) => blip.verdict is :confirmed(_))
}

pub fn Race.finishes(self) -> List<Score> {
  // There's one for each confirmed blip, at that blip's crossing time, and there are no others.
  claim result.size == @confirmed_count()
  claim every finish in result {
    any id: BlipId {
      @blips.row(id) is some(blip)
        and blip.verdict == :confirmed(finish.sail)
        and finish.time == blip.crossing
    }
  }

  claim every id: BlipId {
    if @blips.row(id) is some(blip) and blip.verdict is :confirmed(sail) {
      result.has(Score { sail, time: blip.crossing })
    }
  }

  @blips.all().values().filter_map(blip => blip.finish())
}

// Whether the blip is confirmed as a boat of this class.
pub spec fn Race.is_finish_in(self, blip: Blip, class: ClassName) -> Bool {
  blip.verdict is :confirmed(sail) and @boats.row(sail)?.class == class
}

pub fn Race.finishes_in(self, class: ClassName) -> List<Score> {
  claim fails == (@class(class) is none)

  // There's one for each of the class's confirmed blips, at its crossing time, and no others.
  claim if succeeds {
    result.size == @blips.entries().count(((_, blip)) => @is_finish_in(blip, class))
  }

  claim if succeeds {
    every finish in result {
      any id: BlipId {
        @blips.row(id) is some(blip)
          and @is_finish_in(blip, class)
          and blip.verdict == :confirmed(finish.sail)
          and finish.time == blip.crossing
      }
    }
  }

  claim if succeeds {
    every id: BlipId {
      if @blips.row(id) is some(blip)
          and blip.verdict is :confirmed(sail)
          and @is_finish_in(blip, class) {
        result.has(Score { sail, time: blip.crossing })
      }
    }
  }

  @check_class(class)
  @blips.all()
    .values()
    .filter_map(blip => if @finisher(blip)?.class == class { blip.finish() } else { none })
}

// ## Results

// Whether the score is that of the boat that's confirmed on this blip: the time from its own
// class's start to the blip's crossing, multiplied by that boat's rating, and rounded half up.
pub spec fn Race.is_result_of(self, id: BlipId, score: Score) -> Bool {
  @blips.row(id) is some(blip)
    and blip.verdict == :confirmed(score.sail)
    and @boats.row(score.sail) is some(boat)
    and @start(boat.class) is some(start)
    and score.time * 1_000_000 - 500_000
      <= (blip.crossing - start) * boat.rating.units
      < score.time * 1_000_000 + 500_000
}

// Whether the blip is confirmed as a boat of this class that has no code.
pub spec fn Race.is_placed_in(self, blip: Blip, class: ClassName) -> Bool {
  blip.verdict is :confirmed(sail)
    and @boats.row(sail) is some(boat)
    and boat.class == class
    and boat.code is none
}

// Returns the boats that are placed in a class's results, and their corrected times. It's inline
// for `scoring_never_panics`.
pub inline fn Race.corrected_scores(self, class: ClassName) -> List<Score> {
  claim fails == (@start(class) is none)

  // **Results.** They have just the class's confirmed boats that have no code, each scored from its
  // own blip, rating and start.
  claim if succeeds {
    result.size == @blips.entries().count(((_, blip)) => @is_placed_in(blip, class))
  }

  claim if succeeds {
    every score in result {
      @boats.row(score.sail) is some(boat)
        and boat.class == class
        and boat.code is none
        and any id: BlipId { @is_result_of(id, score) }
    }
  }

  claim if succeeds {
    every id: BlipId {
      if @blips.row(id) is some(blip) and @is_placed_in(blip, class) {
        any score in result { @is_result_of(id, score) }
      }
    }
  }

  @check_class(class)
  start = @start(class) else fail Refusal.no_start
  @blips.all().values().filter_map(blip => @correct(blip, class, start))
}

// It's none unless the blip is that of a boat that's placed in this class.
fn Race.correct(self, blip: Blip, class: ClassName, start: Time) -> Score? {
  finish = try blip.finish()
  boat = @boats.get(finish.sail) else panic("a confirmed boat isn't entered")
  if boat.class != class or boat.code is not none { return none }
  elapsed = Time.of(finish.time - start) else panic("a boat was confirmed before its start")
  Score { sail: finish.sail, time: scoring.corrected_time(elapsed, boat.rating) }
}

// Nothing calls this. It shows that scoring a valid race reaches none of our panics. The two that
// are listed are the store's own checks on any walk over a table.
pub fn scoring_never_panics(race: Race, class: ClassName) -> List<Score> {
  proved require race.is_valid()
  claim never panics except [store.panic_too_many_rows, store.panic_missing_row]

  race.corrected_scores(class)
}

// Returns a class's boats that have a code, finished or not, by sail number.
pub fn Race.coded_boats(self, class: ClassName) -> List<(Sail, Code)> {
  claim result.size
    == @boats.entries().count(((_, boat)) => boat.class == class and boat.code is not none)
  claim every (sail, code) in result {
    @boats.row(sail) is some(boat) and boat.class == class and boat.code == code
  }

  claim every sail: Sail {
    if @boats.row(sail) is some(boat) and boat.class == class and boat.code is some(code) {
      result.has((sail, code))
    }
  }

  @boats.all().to_list().filter_map(((sail, boat)) => {
    if boat.class == class and boat.code is some(code) { (sail, code) } else { none }
  })
}
