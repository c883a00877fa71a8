// Carries out a request from a client that has signed in. A change gets its reply only once it's
// safely on disk.
import logging
import server/listener
import ./access { Member }
import ./desk { Seat }
import ./finish_line { Fix }
import ./listings
import ./log
import ./protocol { Listing, Request }
import ./race { database, Verdict }
import ./refusal { Refusal }
import ./retiming
import ./units { BlipId, Code, Sail, Time }

const listing_memory_per_row = 400

// Every request comes through here, so these claims also hold for any that's added later.
pub fn respond(
  edit connection: listener.Connection,
  member: Member,
  edit seat: Seat,
  request: Request,
) -> Text {
  // **Who changes what.** Each of these is done only as it was asked for, and for the right role.
  claim before race.save_verdict(id, verdict) { asks_for_verdict(member, request, id, verdict) }
  claim before race.save_retiming(id, _) { officer_asks(member, request, :retime(id)) }
  claim before race.save_move(sail, to) { officer_asks(member, request, :move_boat(sail, to)) }
  claim before race.Race.set_code(_, sail, code) {
    officer_asks(member, request, :set_code(sail, code))
  }

  // **What's reported.** A reply says what was done, and a refused blip leaves a warning.
  claim if succeeds { is_true_reply(request, result) }
  claim if request is :blip(_, _, _) and member.role is :tracker and fails Refusal(_) {
    logging.warn called
  }

  // **Holds.** A request goes by the asker's own seat, and can't end another's hold or spin out
  // its own.
  claim before Seat.is_holding(asked, _) { identical(asked, old seat) }
  claim never uses desk.release_session except [Seat.release]
  claim if succeeds { adds_only_earned_time(request, old seat, seat) }
  claim if fails { seat.verdict_due == old seat.verdict_due }
  claim request is :next | :release or seat.given_verdicts.has_all(old seat.given_verdicts)

  if not access.may_send(member.role, request) { fail Refusal.forbidden }
  match request {
    :ping => {}
    :add_class(name) => race.save(draft => draft.add_class(name))
    :enter(sail, rating, class) => race.save(draft => draft.enter(sail, rating, class))
    :move_boat(sail, class) => race.save_move(sail, class)
    :set_start(start, class) => race.save(draft => draft.set_start(start, class))
    :set_code(sail, code) => set_code(member, sail, code)
    :set_line(line) => race.save(draft => { draft.line = line })
    :blip(id, before, after) => return add_blip(member, id, before, after)
    :retime(id) => return retime(member, id)
    :reported(through) => set_reported(through)
    :next => return next_group(edit connection, edit seat)
    :release => seat.release()
    :confirm(id, sail) => give_verdict(member, edit seat, id, :confirmed(sail))
    :reject(id) => give_verdict(member, edit seat, id, :rejected)
    :skip(id) => give_verdict(member, edit seat, id, :skipped)
    :reopen(id) => reopen(member, id)
    :list(listing) => return list(edit connection, listing)
  }

  "OK"
}

// ## The requests that take more than one step

fn set_code(officer: Member, sail: Sail, code: Code?) {
  race.save(draft => draft.set_code(sail, code))
  log.boat_coded(officer, sail, code)
}

fn add_blip(tracker: Member, id: BlipId, before: Fix, after: Fix) -> Text {
  crossing = race.save(draft => draft.add_blip(id, before, after)) catch Refusal(reason) {
    log.blip_refused(tracker, id, before, after, reason)
    fail reason
  }

  desk.wake_sighters()
  "OK {crossing}"
}

fn retime(officer: Member, id: BlipId) -> Text {
  saved = retiming.retime(id)
  log.blip_retimed(officer, id, saved)
  if not saved.has_reopened { return "OK {saved.now}" }
  log_verdict(officer, id, :pending)
  "OK {saved.now} reopened"
}

fn set_reported(through: Time) {
  race.save(draft => { draft.reported_through = through })
  desk.wake_sighters()
}

fn next_group(edit connection: listener.Connection, edit seat: Seat) -> Text {
  seat.wait_for_group(edit connection)
  listings.blips(database.state(), seat.group)
}

// A sighter may change any verdict in its group for as long as it holds the group.
fn give_verdict(sighter: Member, edit seat: Seat, id: BlipId, verdict: Verdict) {
  // **Verdicts.** A sighter's verdict is saved only if that sighter holds the blip.
  claim before race.save_verdict(saved, _) { Seat.is_holding(old seat, saved) returned true }

  if not seat.is_holding(id) { fail Refusal.not_held }
  race.save_verdict(id, verdict)
  log_verdict(sighter, id, verdict)
  seat.count_verdict(id)
  log.close_finish(database.state(), seat.group)
}

// Takes a verdict back, so that the blip's group is sighted again.
fn reopen(officer: Member, id: BlipId) {
  race.save_verdict(id, :pending)
  log_verdict(officer, id, :pending)
  desk.wake_sighters()
}

fn log_verdict(member: Member, id: BlipId, verdict: Verdict) {
  log.verdict(member, id, database.state().blip(id).crossing, verdict)
}

fn list(edit connection: listener.Connection, listing: Listing) -> Text {
  rows = max(database.state().blips.size(), database.state().boats.size())
  connection.reserve_memory(listing_memory_per_row * rows)
  listings.render(database.state(), listing)
}

// ## The terms in `respond`'s claims

spec fn officer_asks(member: Member, request: Request, wanted: Request) -> Bool {
  request == wanted and member.role is :officer
}

// Only a sighter can give a verdict, and only an officer can take one back.
spec fn asks_for_verdict(member: Member, request: Request, id: BlipId, verdict: Verdict) -> Bool {
  match verdict {
    :confirmed(sail) => request == :confirm(id, sail) and member.role is :sighter
    :rejected => request == :reject(id) and member.role is :sighter
    :skipped => request == :skip(id) and member.role is :sighter
    :pending => request == :reopen(id) and member.role is :officer
  }
}

// A verdict, a move or a retiming gets OK only once it's saved, and a retiming's reply says what
// was saved. A listing is the one that was asked for, unaltered.
spec fn is_true_reply(request: Request, reply: Str) -> Bool {
  match request {
    :confirm(_, _) | :reject(_) | :skip(_) => race.save_verdict returned _
    :move_boat(_, _) => race.save_move returned _
    :retime(_) => any race.save_retiming(_, _) returned saved {
      if saved.has_reopened {
        reply == "OK {saved.now} reopened"
      } else {
        reply == "OK {saved.now}"
      }
    }
    :list(asked) => any listings.render(_, listing) returned text {
      listing == asked and reply == text
    }
    else => true
  }
}

// Only being handed a group, or the hold's first verdict on a blip, gives a holder more time.
spec fn adds_only_earned_time(request: Request, was: Seat, now: Seat) -> Bool {
  match request {
    :confirm(id, _) | :reject(id) | :skip(id) => now.given_verdicts.has(id)
      and (now.verdict_due == was.verdict_due or not was.given_verdicts.has(id))
    :next => true
    else => now.verdict_due == was.verdict_due
  }
}
