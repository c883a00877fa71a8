// Every line that this program's own code logs. A change is logged after it has been saved.
import error
import logging
import server/rate
import ./access { Member }
import ./finish_line { Fix }
import ./protocol { Role }
import ./race { Race, Retiming, Verdict }
import ./refusal { Refusal }
import ./scoring
import ./units { BlipId, Code, Sail, Time }

// ## The race

pub fn margin_in_use(margin: Time) { logging.info("tie margin in use", [("ms", "{margin}")]) }

pub fn verdict(member: Member, id: BlipId, crossing: Time, given: Verdict) {
  fields: List<(LogLine, LogLine)> = [
    ("blip", "{id}"),
    ("crossing", "{crossing}"),
    ("by", "{member.name}"),
  ]
  match given {
    :confirmed(sail) => logging.info("finish confirmed", fields + [("sail", "{sail}")])
    :rejected => logging.info("blip rejected", fields)
    :skipped => logging.info("blip skipped", fields)
    :pending => logging.info("blip reopened", fields)
  }
}

// Logs the order in which a group's boats crossed, if the whole group is decided and has two or
// more. A group is named by its first blip.
pub fn close_finish(race: Race, group: [BlipId]) {
  if group.any(id => race.blip(id).is_undecided()) { return }
  finishes = group.filter_map(id => race.blip(id).finish())
  if finishes.size < 2 { return }

  for placing in scoring.rank(finishes) {
    logging.info("close finish ordered", [
      ("group", "{group[0]}"),
      ("place", "{placing.place}"),
      ("of", "{finishes.size}"),
      ("sail", "{placing.score.sail}"),
      ("crossing", "{placing.score.time}"),
      ("tie", "{placing.is_tie}"),
    ])
  }
}

pub fn blip_retimed(officer: Member, id: BlipId, retiming: Retiming) {
  logging.info("blip retimed", [
    ("blip", "{id}"),
    ("old", "{retiming.was}"),
    ("new", "{retiming.now}"),
    ("by", "{officer.name}"),
  ])
}

pub fn boat_coded(officer: Member, sail: Sail, code: Code?) {
  logging.info("boat coded", [
    ("sail", "{sail}"),
    ("code", "{code?.word else "CLEAR"}"),
    ("by", "{officer.name}"),
  ])
}

// ## Refusals and failures

// It may have been a real finish, so this has all that's needed to send it again.
pub fn blip_refused(tracker: Member, id: BlipId, before: Fix, after: Fix, reason: Refusal) {
  logging.warn("blip refused", [
    ("blip", "{id}"),
    ("before", "{fix_words(before)}"),
    ("after", "{fix_words(after)}"),
    ("refusal", "{reason.name}"),
    ("by", "{tracker.name}"),
  ])
}

// The fix as a request gives it.
fn fix_words(fix: Fix) -> Text { "{fix.time} {fix.bow.x} {fix.bow.y}" }

// The log is the record of verdicts, so strangers mustn't be able to crowd them out of it.
const refusal_lines = rate.Rate { name: "refusal lines", n: 10, per: 1m }

pub fn sign_in_refused(role: Role) {
  if rate.spend(refusal_lines, "everyone", 1) {
    logging.warn("sign-in refused", [("role", "{role.name}")])
  }
}

pub fn save_failed(failure: error.Error) {
  logging.error("can't save a change", [("reason", "{failure}")])
}
