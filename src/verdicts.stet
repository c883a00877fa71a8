// Saves each verdict on a blip, and then logs it.
import ./access { Member }
import ./desk { Seat }
import ./log
import ./race { database, Verdict }
import ./refusal { Refusal }
import ./units { BlipId }

// A sighter may change any verdict in its group for as long as it holds the group.
pub fn give(sighter: Member, edit seat: Seat, id: BlipId, verdict: Verdict) {
  // **Verdicts.** A sighter's verdict is saved only if that sighter holds the blip.
  claim before save(_, saved, _) { Seat.is_holding(old seat, saved) returned true }

  if not seat.is_holding(id) { fail Refusal.not_held }
  save(sighter, id, verdict)
  seat.count_verdict(id)
  log.close_finish(database.state(), seat.group)
}

// Takes a verdict back, so that the blip's group is sighted again.
pub fn reopen(officer: Member, id: BlipId) {
  save(officer, id, :pending)
  desk.wake_sighters()
}

fn save(member: Member, id: BlipId, verdict: Verdict) {
  race.save_verdict(id, verdict)
  log.verdict(member, id, database.state().blip(id).crossing, verdict)
}
