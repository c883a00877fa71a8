// The rules that every change to the saved race has to keep, whichever request makes it.
part of race

pub Race is saved_state.Stored {
  // This runs after every change, and nothing is saved if a rule is broken. Each `proved require`
  // says that no request can break one.
  fn rules(before: Race, after: Race, edit tx: saved_state.Tx) {
    kept_blips = tx.keeps_rule(
      "a blip is never removed, and nothing but its verdict changes",
      keeps_blips(before, after),
    )
    proved require kept_blips

    kept_entries = tx.keeps_rule("a confirmed boat is entered", keeps_entries(before, after))
    proved require kept_entries

    kept_start =
      tx.keeps_rule("no confirmed boat crossed before the start", keeps_start(before, after))
    proved require kept_start

    if not tx.skips_proof {
      proved require if before.is_valid() { after.is_valid() }
    }
  }
}

fn keeps_blips(before: Race, after: Race) -> Bool {
  after.blips.all_changes(before.blips, (_, old_blip, new_blip) => {
    was = old_blip else return true
    new_blip is some(now) and now == Blip { ..was, verdict: now.verdict }
  })
}

// `save` adds this rule, since `rules` can't tell whether a change was meant to give a verdict.
fn guard_verdicts(edit tx: saved_state.Tx, are_kept: Bool) {
  proved require are_kept

  tx.guard_rule("a change to something else neither gives nor loses a verdict", are_kept)
}

fn keeps_verdicts(before: Race, after: Race) -> Bool {
  after.blips.all_changes(
    before.blips,
    (_, old_blip, new_blip) => new_blip?.verdict == (old_blip?.verdict else :pending),
  )
}

// A verdict could break this, and so could removing a boat.
fn keeps_entries(before: Race, after: Race) -> Bool {
  after.blips.all_new_values(
    before.blips,
    blip => blip.verdict,
    verdict => verdict is not :confirmed(sail) or after.boats.has(sail),
  )
    and after.boats.all_changes(before.boats, (sail, _, boat) => {
      boat is not none or after.blips.count_by(it => it.sail, sail) == 0
    })
}

// A verdict could break this, and so could moving the start.
fn keeps_start(before: Race, after: Race) -> Bool {
  start = after.main_start else return true
  after.blips.all_changes(
    before.blips,
    (_, _, blip) => blip is not some(row) or not row.is_confirmed_before(start),
  )
    and (before.main_start == start
      or not after.blips.all().values().any(blip => blip.is_confirmed_before(start)))
}

fn Blip.is_confirmed_before(self, time: Time) -> Bool {
  @verdict is :confirmed(_) and @crossing < time
}

// **Every finish can be scored.** A confirmed boat is entered, didn't cross before the start, and
// is confirmed on no other blip. A new race is valid and every change keeps it so.
pub spec fn Race.is_valid(self) -> Bool {
  every id: BlipId {
    if @blips.row(id) is some(blip) and blip.verdict is :confirmed(sail) {
      @boats.row(sail) is not none
        and (@main_start else 0) <= blip.crossing
        and every other: BlipId {
          other == id or @blips.row(other)?.verdict != :confirmed(sail)
        }
    }
  }
}

pub proof fn a_new_race_is_valid() { claim Race {}.is_valid() }

// Nothing calls this. It shows that scoring a valid race reaches none of our panics. The two that
// are listed are the store's own checks on any walk over a table.
pub fn scoring_never_panics(race: Race) -> List<Score> {
  proved require race.is_valid()
  claim never panics except [store.panic_too_many_rows, store.panic_missing_row]

  race.corrected_scores()
}
