// The only ways to save a change. Each returns once the change is on disk.
part of race

// Saves a change to anything but a verdict, a blip's time or an entered boat's class, and returns
// once it's on disk.
pub inline fn save<T: Copy + Owned, E: Copy + Owned>(change: pure fn(edit Race) -> T fails E) -> T {
  database.change(rules.no_caller(), (race, tx) => {
    before = copy race
    answer = change(edit race)
    guard_verdicts(edit tx, keeps_verdicts(before, race))
    guard_crossings(edit tx, keeps_crossings(before, race))
    guard_boats(edit tx, keeps_boats(before, race))
    answer
  })
}

// Apart from a retiming that reopens its blip, this is the only way to change a verdict. main.stet
// says who may call it.
pub fn save_verdict(id: BlipId, verdict: Verdict) {
  claim before Race.decide(_, decided, given) { decided == id and given == verdict }
  claim if succeeds {
    Race.decide returned _ and saved_state.Database.change returned _
  }

  database.change(rules.no_caller(), (race, tx) => {
    before = copy race
    race.decide(id, verdict)
    guard_crossings(edit tx, keeps_crossings(before, race))
    guard_boats(edit tx, keeps_boats(before, race))
  })
}

// This is the only way to change a blip's crossing time. main.stet says who may call it.
pub fn save_retiming(id: BlipId, is_held: Bool) -> Retiming {
  claim before Race.retime(_, retimed, held) { retimed == id and held == is_held }
  claim if succeeds {
    (any Race.retime(_, _, _) returned retiming { result == retiming })
      and saved_state.Database.change returned _
  }

  database.change(rules.no_caller(), (race, tx) => {
    before = copy race
    retiming = race.retime(id, is_held)
    guard_verdicts(edit tx, keeps_verdicts(before, race, reopened: id))
    guard_crossings(edit tx, keeps_crossings(before, race, retimed: id))
    guard_boats(edit tx, keeps_boats(before, race))
    retiming
  })
}

// This is the only way to change an entered boat's class. main.stet says who may call it.
pub fn save_move(sail: Sail, class: ClassName) {
  claim before Race.move_boat(_, moved, to) { moved == sail and to == class }
  claim if succeeds {
    Race.move_boat returned _ and saved_state.Database.change returned _
  }

  database.change(rules.no_caller(), (race, tx) => {
    before = copy race
    race.move_boat(sail, class)
    guard_verdicts(edit tx, keeps_verdicts(before, race))
    guard_crossings(edit tx, keeps_crossings(before, race))
    guard_boats(edit tx, keeps_boats(before, race, moved: sail))
  })
}
