// Saves each verdict on a blip, and then logs it.
import logging
import ./access { Member }
import ./desk { Seat }
import ./race { database, Race, Verdict }
import ./refusal { Refusal }
import ./scoring
import ./units { BlipId }

// A sighter may change any verdict in its group for as long as it holds the group.
pub fn give(sighter: Member, edit seat: Seat, id: BlipId, verdict: Verdict) {
  // **Verdicts.** A sighter's verdict is saved only if that sighter holds the blip.
  claim before save(_, saved, _) { Seat.is_holding(old seat, saved) returned true }

  if not seat.is_holding(id) { fail Refusal.not_held }
  save(sighter, id, verdict)
  seat.count_verdict(id)
  log_order(database.state(), seat.group)
}

// Takes a verdict back, so that the blip's group is sighted again.
pub fn reopen(officer: Member, id: BlipId) {
  save(officer, id, :pending)
  desk.wake_sighters()
}

fn save(member: Member, id: BlipId, verdict: Verdict) {
  race.save_verdict(id, verdict)
  log(member, id, verdict)
}

// Call this once the verdict has been saved.
pub fn log(member: Member, id: BlipId, verdict: Verdict) {
  fields: List<(LogLine, LogLine)> = [
    ("blip", "{id}"),
    ("crossing", "{database.state().blip(id).crossing}"),
    ("by", "{member.name}"),
  ]
  match verdict {
    :confirmed(sail) => logging.info("finish confirmed", fields + [("sail", "{sail}")])
    :rejected => logging.info("blip rejected", fields)
    :skipped => logging.info("blip skipped", fields)
    :pending => logging.info("blip reopened", fields)
  }
}

// Once a whole group is decided, this logs the order in which its boats crossed, and does so again
// after each correction. A group is named by its first blip.
fn log_order(race: Race, group: [BlipId]) {
  if group.any(id => race.blip(id).is_undecided()) { return }
  finishes = group.filter_map(id => race.blip(id).finish())
  if finishes.size < 2 { return }

  for placing in scoring.rank(finishes) {
    logging.info("close finish ordered", [
      ("group", "{group[0]}"),
      ("place", "{placing.place}"),
      ("of", "{finishes.size}"),
      ("sail", "{placing.score.sail}"),
      ("crossing", "{placing.score.time}"),
      ("tie", "{placing.is_tie}"),
    ])
  }
}
