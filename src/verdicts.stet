// Saves each verdict on a blip, and then logs it.
import logging
import server/rules
import ./access { Member }
import ./desk { Seat }
import ./race { database, Verdict }
import ./refusal { Refusal }
import ./units { BlipId }

// A sighter may change any verdict in its group for as long as it holds the group.
pub fn give(sighter: Member, seat: Seat, id: BlipId, verdict: Verdict) {
  // **Verdicts.** A sighter's verdict is saved only if that sighter holds the blip.
  claim before save(_, saved, _) { Seat.is_holding(seat, saved) returned true }

  if not seat.is_holding(id) { fail Refusal.not_held }
  save(sighter, id, verdict)
}

// Takes a verdict back, so that the blip's group is sighted again.
pub fn reopen(officer: Member, id: BlipId) {
  save(officer, id, :pending)
  desk.wake_sighters()
}

fn save(member: Member, id: BlipId, verdict: Verdict) {
  database.change(rules.no_caller(), (race, _) => race.decide(id, verdict))

  fields: List<(LogLine, LogLine)> = [
    ("blip", "{id}"),
    ("crossing", "{database.state().blip(id).crossing}"),
    ("by", "{member.name}"),
  ]
  match verdict {
    :confirmed(sail) => logging.info("finish confirmed", fields + [("sail", "{sail}")])
    :rejected => logging.info("blip rejected", fields)
    :pending => logging.info("blip reopened", fields)
  }
}
