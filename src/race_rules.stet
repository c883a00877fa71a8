// The rules that every change to the saved race has to keep, whichever request makes it.
part of race

pub Race is saved_state.Stored {
  // This runs after every change, and nothing is saved if a rule is broken. Each `proved require`
  // says that no request can break one.
  fn rules(before: Race, after: Race, edit tx: saved_state.Tx) {
    kept_blips = tx.keeps_rule(
      "a blip is never removed, keeps its fixes, and is retimed only against the line",
      keeps_blips(before, after),
    )
    proved require kept_blips

    kept_entries = tx.keeps_rule("a confirmed boat is entered", keeps_entries(before, after))
    proved require kept_entries

    kept_classes = tx.keeps_rule("every boat's class exists", keeps_classes(before, after))
    proved require kept_classes

    kept_start = tx.keeps_rule(
      "no confirmed boat crossed before its class's start",
      keeps_start(before, after),
    )
    proved require kept_start

    kept_margin = tx.keeps_rule(
      "the tie margin is never lost or widened once there's a blip",
      keeps_margin(before, after),
    )
    proved require kept_margin

    if not tx.skips_proof {
      proved require if before.is_valid() { after.is_valid() }
    }
  }
}

fn keeps_blips(before: Race, after: Race) -> Bool {
  after.blips.all_changes(before.blips, (_, old_blip, new_blip) => {
    was = old_blip else return true
    now = new_blip else return false
    (now.before, now.after) == (was.before, was.after)
      and (now.crossing == was.crossing
        or now.crossing == after.line?.crossing_time(was.before, was.after))
  })
}

// A verdict could break this, and so could removing a boat.
fn keeps_entries(before: Race, after: Race) -> Bool {
  after.blips.all_new_values(
    before.blips,
    blip => blip.verdict,
    verdict => verdict is not :confirmed(sail) or after.boats.has(sail),
  )
    and after.boats.all_changes(before.boats, (sail, _, boat) => {
      boat is not none or after.blips.count_by(it => it.sail, sail) == 0
    })
}

// Entering or moving a boat could break this, and so could removing a class.
fn keeps_classes(before: Race, after: Race) -> Bool {
  after.boats.all_new_values(
    before.boats,
    boat => boat.class,
    name => after.class(name) is not none,
  ) and after.other_classes.all_changes(before.other_classes, (_, _, class) => class is not none)
}

// A verdict could break this, and so could retiming a blip, or moving a boat or a start.
fn keeps_start(before: Race, after: Race) -> Bool {
  after.blips.all_changes(
    before.blips,
    (_, _, blip) => blip is not some(row) or not after.is_early(row),
  )
    and after.boats.all_changes(before.boats, (sail, was, now) => {
      was is none
        or was?.class == now?.class
        or after.blip_of(sail) is not some(blip)
        or not after.is_early(blip)
    })
    and keeps_start_of(main_class, before, after)
    and after.other_classes.all_changes(
      before.other_classes,
      (class, _, _) => keeps_start_of(class, before, after),
    )
}

fn keeps_start_of(class: ClassName, before: Race, after: Race) -> Bool {
  start = after.start(class) else return true
  before.start(class) == start or not after.blips.all().values().any(blip => {
    blip.crossing < start and after.finisher(blip)?.class == class
  })
}

// Boats may have gone out apart that a wider margin would have sent together.
fn keeps_margin(before: Race, after: Race) -> Bool {
  kept = before.tie_margin else return true
  after.tie_margin is some(margin) and (margin <= kept or before.blips.size() == 0)
}

fn Race.is_early(self, blip: Blip) -> Bool {
  @finisher(blip) is some(boat) and @is_before_start(blip.crossing, boat.class)
}

// ## What only some saves may change

// What a save was asked to do, which `rules` can't tell from the race. With an empty permit, a save
// can't change a verdict, a blip's time or an entered boat's class.
data Permit {
  may_set_verdict: Bool = false,
  may_retime: BlipId? = none,  // This blip may be given a new time, and may be reopened.
  may_move: Sail? = none,      // This boat may be put in another class.
}

// Nothing is saved if the change went beyond its permit.
inline fn guard_permit(edit tx: saved_state.Tx, permit: Permit, before: Race, after: Race) {
  guard(
    edit tx,
    "a change to something else neither gives nor loses a verdict",
    permit.may_set_verdict or keeps_verdicts(before, after, reopened: permit.may_retime),
  )
  guard(
    edit tx,
    "no blip is retimed but the one that was asked for",
    keeps_crossings(before, after, retimed: permit.may_retime),
  )
  guard(
    edit tx,
    "no boat is removed, or leaves its class unless it was asked to move",
    keeps_boats(before, after, moved: permit.may_move),
  )
}

// The rule is proved of every save, and is also checked as each one runs.
fn guard(edit tx: saved_state.Tx, rule: Literal, is_kept: Bool) {
  proved require is_kept

  tx.guard_rule(rule, is_kept)
}

fn keeps_verdicts(before: Race, after: Race, reopened: BlipId? = none) -> Bool {
  after.blips.all_changes(before.blips, (id, old_blip, new_blip) => {
    new_blip?.verdict == (old_blip?.verdict else :pending)
      or (id == reopened and new_blip?.verdict == :pending)
  })
}

fn keeps_crossings(before: Race, after: Race, retimed: BlipId? = none) -> Bool {
  after.blips.all_changes(before.blips, (id, old_blip, new_blip) => {
    id == retimed or old_blip is none or new_blip?.crossing == old_blip?.crossing
  })
}

fn keeps_boats(before: Race, after: Race, moved: Sail? = none) -> Bool {
  after.boats.all_changes(before.boats, (sail, was, now) => {
    was is none or (now is some(boat) and (sail == moved or boat.class == was?.class))
  })
}

// ## A valid race

// **Every finish can be scored.** Each boat's class exists. A confirmed boat is entered, didn't
// cross before its class's start, and is confirmed on no other blip. A new race is valid and every
// change keeps it so.
pub spec fn Race.is_valid(self) -> Bool {
  (every sail: Sail {
    @boats.row(sail) is not some(boat) or @class(boat.class) is not none
  })
    and every id: BlipId {
      if @blips.row(id) is some(blip) and blip.verdict is :confirmed(sail) {
        @boats.row(sail) is some(boat)
          and (@start(boat.class) else 0) <= blip.crossing
          and every other: BlipId {
            other == id or @blips.row(other)?.verdict != :confirmed(sail)
          }
      }
    }
}

pub proof fn a_new_race_is_valid() { claim Race {}.is_valid() }
