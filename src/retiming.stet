// Retimes a blip while the sighters go on working.
import ./desk { Desk }
import ./race { Retiming }
import ./units { BlipId }

// Groups are made from the race on disk, which has the old time until the save ends. A sighter who
// was handed the blip meanwhile could decide it without its new neighbour, so it's paused.
pub fn retime(id: BlipId) -> Retiming {
  claim before race.save_retiming(retimed, is_held) {
    retimed == id
      and (any Desk.pause(paused) returned pause { paused == id and pause.is_held == is_held })
      and Desk.resume never called
  }

  pause = Desk.pause(id)
  race.save_retiming(id, pause.is_held)
}
