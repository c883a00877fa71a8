// The replies that have several lines. Each begins with "OK" and the number of lines that follow.
import ./race { Race }
import ./units { BlipId }

// The position lets a sighter tell apart two boats that crossed at the same time.
pub fn group(race: Race, ids: [BlipId]) -> Text {
  var reply = "OK {ids.size}"
  for id in ids {
    blip = race.blip(id)
    verdict = match blip.verdict {
      :pending => "pending"
      :confirmed(sail) => "confirmed {sail}"
      :rejected => "rejected"
    }

    reply.add("\n{id} {blip.crossing} {blip.after.bow.x} {blip.after.bow.y} {verdict}")
  }

  reply
}
