// The only ways to save a change. Each has a permit that says what it may change, and returns once
// the change is on disk. main.stet says who may call them.
part of race

// Saves a change to anything but a verdict, a blip's time or an entered boat's class.
pub inline fn save<T: Copy + Owned, E: Copy + Owned>(change: pure fn(edit Race) -> T fails E) -> T {
  database.change(rules.no_caller(), (race, tx) => { race.apply(edit tx, Permit {}, change) })
}

pub fn save_verdict(id: BlipId, verdict: Verdict) {
  claim before Race.set_verdict(_, blip, given) { blip == id and given == verdict }
  claim if succeeds {
    Race.set_verdict returned _ and saved_state.Database.change returned _
  }

  database.change(rules.no_caller(), (race, tx) => {
    race.apply(edit tx, Permit { may_set_verdict: true }, draft => draft.set_verdict(id, verdict))
  })
}

pub fn save_retiming(id: BlipId, is_held: Bool) -> Retiming {
  claim before Race.retime(_, retimed, held) { retimed == id and held == is_held }
  claim if succeeds {
    (any Race.retime(_, _, _) returned retiming { result == retiming })
      and saved_state.Database.change returned _
  }

  database.change(rules.no_caller(), (race, tx) => {
    race.apply(edit tx, Permit { may_retime: id }, draft => draft.retime(id, is_held))
  })
}

pub fn save_move(sail: Sail, class: ClassName) {
  claim before Race.move_boat(_, moved, to) { moved == sail and to == class }
  claim if succeeds {
    Race.move_boat returned _ and saved_state.Database.change returned _
  }

  database.change(rules.no_caller(), (race, tx) => {
    race.apply(edit tx, Permit { may_move: sail }, draft => draft.move_boat(sail, class))
  })
}

// Makes the change, and has it dropped if it goes beyond its permit. Each save builds that permit
// inside its own `database.change`, or the prover wouldn't know what it says.
inline fn Race.apply<T, E>(
  edit self,
  edit tx: saved_state.Tx,
  permit: Permit,
  change: pure fn(edit Race) -> T fails E,
) -> T {
  before = copy self
  answer = change(edit self)
  guard_permit(edit tx, permit, before, self)
  answer
}
