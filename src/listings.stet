// The replies that have several lines. Each begins with "OK" and the number of lines that follow.
import ./protocol { Listing }
import ./race { Race }
import ./scoring { Score }
import ./units { BlipId }

pub fn render(race: Race, listing: Listing) -> Text {
  match listing {
    :blips => blips(race, race.blips.all().keys())
    :finishes => standings(race, race.finishes())
    :results => standings(race, race.corrected_scores())
  }
}

// The places are provisional while any blip is pending, so the first line says how many are.
fn standings(race: Race, scores: [Score]) -> Text {
  var reply = "OK {scores.size} pending={race.pending_count()}"
  for placing in scoring.rank(scores) {
    reply.add("\n{placing.place} {placing.score.sail} {placing.score.time}")
    if placing.is_tie { reply.add(" tie") }
  }

  reply
}

// The position lets a sighter tell apart two boats that crossed at the same time.
pub fn blips(race: Race, ids: [BlipId]) -> Text {
  var reply = "OK {ids.size}"
  for id in ids {
    blip = race.blip(id)
    verdict = match blip.verdict {
      :pending => "pending"
      :confirmed(sail) => "confirmed {sail}"
      :rejected => "rejected"
    }

    reply.add("\n{id} {blip.crossing} {blip.after.bow.x} {blip.after.bow.y} {verdict}")
  }

  reply
}
