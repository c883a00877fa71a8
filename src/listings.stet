// The replies that have several lines. Each begins with "OK" and the number of lines that follow.
import ./protocol { Listing }
import ./race { Race }
import ./scoring { Placing, Score }
import ./units { BlipId, ClassName, Code, Sail }

pub fn render(race: Race, listing: Listing) -> Text {
  claim fails == match listing {
    :finishes(some(class)) | :boats(some(class)) => race.class(class) is none
    :results(class) => race.start(class) is none
    else => false
  }

  claim if succeeds {
    match listing {
      :finishes(none) => result == standings(race, race.finishes(), [])
      :finishes(some(class)) => result == standings(race, race.finishes_in(class), [])
      :results(class) =>
        result == standings(race, race.corrected_scores(class), race.coded_boats(class))
      else => true
    }
  }

  match listing {
    :blips => blips(race, race.blips.all().keys())
    :finishes(none) => standings(race, race.finishes(), [])
    :finishes(some(class)) => standings(race, race.finishes_in(class), [])
    :results(class) => standings(race, race.corrected_scores(class), race.coded_boats(class))
    :boats(class) => boats(race, class)
    :classes => classes(race)
  }
}

// The places are provisional while any blip is pending or skipped, so the first line counts those.
fn standings(race: Race, scores: [Score], coded: [(Sail, Code)]) -> Text {
  claim result.bytes
    == "OK {scores.size + coded.size} pending={race.undecided_count()}".bytes
      + scoring.rank(scores).flat_map(placing => line_for(placing))
      + coded.flat_map(boat => coded_line_for(boat))

  var reply = "OK {scores.size + coded.size} pending={race.undecided_count()}"
  placings = scoring.rank(scores)
  spec heading = reply.bytes
  for at, placing in placings {
    invariant reply.bytes == heading + placings[..at].flat_map(earlier => line_for(earlier))

    reply.add("\n{placing.place} {placing.score.sail} {placing.score.time}")
    if placing.is_tie { reply.add(" tie") }
  }

  spec placed = reply.bytes
  for at, (sail, code) in coded {
    invariant reply.bytes == placed + coded[..at].flat_map(earlier => coded_line_for(earlier))

    reply.add("\n- {sail} {code.word}")
  }

  reply
}

spec fn line_for(placing: Placing) -> [u8] {
  Placing { place, score, is_tie } = placing
  if is_tie {
    "\n{place} {score.sail} {score.time} tie".bytes
  } else {
    "\n{place} {score.sail} {score.time}".bytes
  }
}

spec fn coded_line_for(boat: (Sail, Code)) -> [u8] { "\n- {boat.0} {boat.1.word}".bytes }

// **No finish is forgotten.** The count after `pending=` is never 0 while a blip is skipped.
pub proof fn a_skipped_blip_is_counted(race: Race, id: BlipId) {
  require race.blips.row(id)?.verdict == :skipped

  claim race.undecided_count() > 0
}

// **Results.** `RESULTS` places each of the class's confirmed boats that has no code, once, with
// its own corrected time, and places no others.
pub proof fn results_are_the_confirmed_boats(race: Race, class: ClassName, scores: [Score]) {
  require race.corrected_scores(class) returns found and found == scores

  spec placings = scoring.rank(scores)
  claim placings.size == race.blips.entries().count(((_, blip)) => race.is_placed_in(blip, class))
  claim every placing in placings {
    race.boats.row(placing.score.sail) is some(boat)
      and boat.class == class
      and boat.code is none
      and any id: BlipId { race.is_result_of(id, placing.score) }
  }

  claim every id: BlipId {
    if race.blips.row(id) is some(blip) and race.is_placed_in(blip, class) {
      any placing in placings { race.is_result_of(id, placing.score) }
    }
  }
}

// **My result is my own.** While I have a code I'm not placed, and without one I have the time that
// I had, whatever codes I've had meanwhile and whatever has happened to other boats and classes.
pub proof fn only_my_code_takes_my_result_away(
  earlier: Race,
  later: Race,
  class: ClassName,
  mine: Score,
) {
  require earlier.corrected_scores(class) returns scores and scores.has(mine)
  require identical(later.blips, earlier.blips) and later.start(class) == earlier.start(class)
  require later.boats.row(mine.sail) is some(boat)
    and boat.class == class
    and boat.rating == earlier.boats.row(mine.sail)?.rating

  claim if later.corrected_scores(class) returns scores {
    scores.has(mine) == (later.boats.row(mine.sail)?.code is none)
  }
}

// The position lets a sighter tell apart two boats that crossed at the same time.
pub fn blips(race: Race, ids: [BlipId]) -> Text {
  var reply = "OK {ids.size}"
  for id in ids {
    blip = race.blip(id)
    verdict = match blip.verdict {
      :pending => "pending"
      :confirmed(sail) => "confirmed {sail}"
      :rejected => "rejected"
      :skipped => "skipped"
    }

    reply.add("\n{id} {blip.crossing} {blip.after.bow.x} {blip.after.bow.y} {verdict}")
  }

  reply
}

fn boats(race: Race, class: ClassName?) -> Text {
  if class is some(name) { race.check_class(name) }
  listed = race.boats.all().to_list().filter(((_, boat)) => class is none or class == boat.class)

  var reply = "OK {listed.size}"
  for (sail, boat) in listed {
    status = match race.status(sail, boat) {
      :out => "out"
      :finished => "finished"
      :coded(code) => code.word
    }

    reply.add("\n{sail} {boat.class} {boat.rating} {status}")
  }

  reply
}

fn classes(race: Race) -> Text {
  var entered = Map<ClassName, Int>(), out = Map<ClassName, Int>()
  for (sail, boat) in race.boats.all().to_list() {
    entered.increment(boat.class)
    if race.status(sail, boat) is :out { out.increment(boat.class) }
  }

  names = race.class_names()
  var reply = "OK {names.size}"
  for name in names {
    start = if race.start(name) is some(time) { "{time}" } else { "-" }
    reply.add("\n{name} {start} {entered.get(name) else 0} {out.get(name) else 0}")
  }

  reply
}
