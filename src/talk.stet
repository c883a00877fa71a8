// Handles one connection. A change gets its reply only once it's safely on disk.
import error
import logging
import net
import tasks
import server/listener
import ./access { Keyring, Member }
import ./desk { Seat }
import ./listings
import ./log
import ./protocol { Request }
import ./race { database }
import ./refusal { Refusal }
import ./verdicts

const max_line_size = 1_024
const listing_memory_per_row = 400

// A tablet that drops off the network often can't close its connection, so one that holds a group
// and is silent for this long is disconnected.
const hold_timeout = 60s

pub const options: listener.Options = listener.Options {
  request_read_timeout: 30s,
  shutdown_timeout: 4s,
  files_per_connection: 0,
}

pub fn handle_connection(edit connection: listener.Connection, keyring: Keyring) {
  connection.mark_idle()
  line = connection.read_line(max_line_size)
  member = sign_in(connection.socket, line, keyring) catch reason {
    return connection.send("ERR {reason.name}\n")
  }

  last_words = serve_member(edit connection, member)
  connection.send(last_words)
}

fn sign_in(socket: net.Conn, line: [u8], keyring: Keyring) -> Member {
  hello = protocol.parse_hello(line)
  keyring.sign_in(socket, hello.role, hello.token)
}

// Returns what's left to send, so that the seat's group is free however slowly that's read.
fn serve_member(edit connection: listener.Connection, member: Member) -> Text {
  connection.idle_timeout = forever  // Hours can pass between the start and the first finish.
  var seat = Seat(), reply = "OK {member.name}"
  loop {
    // Requests that have already arrived are read without a wait, so no timeout would stop them.
    if seat.time_left() <= 0s { return "{reply}\nBYE idle\n" }

    line = reply_and_read(edit connection, seat, reply)
    reply = respond(edit connection, member, edit seat, protocol.parse(line)) catch e {
      match e {
        // The client may be speaking another protocol, so its later lines mustn't run as commands.
        Refusal(:unknown) => return "ERR unknown\n"
        Refusal(reason) => "ERR {reason.name}"
        listener.EndReason(reason) => fail reason
        error.Error(failure) => {
          log.save_failed(failure)
          return "ERR down\n"
        }
      }
    }
  }
}

// A holder has one deadline for both steps. The listener's own timeouts won't do, since they run on
// while a reply is undelivered, and a reply to a lost tablet always is.
fn reply_and_read(edit connection: listener.Connection, seat: Seat, reply: Str) -> List<u8> {
  limit = if seat.group.is_empty() { forever } else { min(hold_timeout, seat.time_left()) }
  tasks.limit_waits(limit, () => {
    connection.send("{reply}\n")
    connection.mark_idle()  // A shutdown doesn't wait for a connection that is between requests.
    connection.read_line(max_line_size)
  })
}

fn respond(
  edit connection: listener.Connection,
  member: Member,
  edit seat: Seat,
  request: Request,
) -> Text {
  // A verdict is saved only as it was asked for, and only an officer can take one back.
  claim before race.save_verdict(id, verdict) {
    match verdict {
      :confirmed(sail) => request == :confirm(id, sail) and member.role is :sighter
      :rejected => request == :reject(id) and member.role is :sighter
      :skipped => request == :skip(id) and member.role is :sighter
      :pending => request == :reopen(id) and member.role is :officer
    }
  }

  claim before Seat.is_holding(asked, _) { identical(asked, old seat) }

  // A code is given or cleared only as an officer asked.
  claim before race.Race.set_code(_, sail, code) {
    request == :set_code(sail, code) and member.role is :officer
  }

  // A boat is moved only as an officer asked, who is told OK only once that's saved.
  claim before race.save_move(sail, class) {
    request == :move_boat(sail, class) and member.role is :officer
  }

  claim if succeeds and request is :move_boat(_, _) { race.save_move returned _ }

  // A blip is retimed only as an officer asked, and the reply says what was then saved.
  claim before race.save_retiming(id, _) { request == :retime(id) and member.role is :officer }
  claim if succeeds and request is :retime(_) {
    any race.save_retiming(_, _) returned retiming {
      if retiming.has_reopened {
        result == "OK {retiming.now} reopened"
      } else {
        result == "OK {retiming.now}"
      }
    }
  }

  // **Refused blips.** Whatever the race refuses a tracker's blip for, there's a warning.
  claim if request is :blip(_, _, _) and member.role is :tracker and fails Refusal(_) {
    logging.warn called
  }

  // A request can end a hold only through a seat, which never acts for another.
  claim never uses desk.release_session except [Seat.release]

  // A sighter is told OK only once its verdict has been saved.
  claim if succeeds and request is :confirm(_, _) | :reject(_) | :skip(_) {
    race.save_verdict returned _
  }

  // **Long holds.** Only being handed a group, or the hold's first OK to a verdict on a blip, gives
  // a holder more time. No verdict is forgotten until the hold ends.
  claim match request {
    :confirm(id, _) | :reject(id) | :skip(id) if succeeds => seat.decided.has(id)
      and (seat.verdict_due == old seat.verdict_due or not (old seat.decided).has(id))
    :next if succeeds => true
    else => seat.verdict_due == old seat.verdict_due
  }

  claim request is :next | :release or seat.decided.has_all(old seat.decided)

  // A listing's reply is the one that was asked for, unaltered.
  claim if succeeds and request is :list(asked) {
    any listings.render(_, listing) returned text { listing == asked and result == text }
  }

  if not access.may_send(member.role, request) { fail Refusal.forbidden }
  match request {
    :ping => "OK"
    :add_class(name) => {
      race.save(draft => draft.add_class(name))
      "OK"
    }
    :enter(sail, rating, class) => {
      race.save(draft => draft.enter(sail, rating, class))
      "OK"
    }
    :move_boat(sail, class) => {
      race.save_move(sail, class)
      "OK"
    }
    :set_start(start, class) => {
      race.save(draft => draft.set_start(start, class))
      "OK"
    }
    :set_code(sail, code) => {
      race.save(draft => draft.set_code(sail, code))
      log.boat_coded(member, sail, code)
      "OK"
    }
    :set_line(line) => {
      race.save(draft => { draft.line = line })
      "OK"
    }
    :blip(id, before, after) => {
      crossing = race.save(draft => draft.add_blip(id, before, after)) catch Refusal(reason) {
        log.blip_refused(member, id, before, after, reason)
        fail reason
      }

      desk.wake_sighters()
      "OK {crossing}"
    }
    :retime(id) => {
      retiming = seat.retime(id)
      log.blip_retimed(member, id, retiming)
      if not retiming.has_reopened { return "OK {retiming.now}" }
      log.verdict(member, id, database.state().blip(id).crossing, :pending)
      "OK {retiming.now} reopened"
    }
    :reported(through) => {
      race.save(draft => { draft.reported_through = through })
      desk.wake_sighters()
      "OK"
    }
    :next => {
      seat.wait_for_group(edit connection)
      listings.blips(database.state(), seat.group)
    }
    :release => {
      seat.release()
      "OK"
    }
    :confirm(id, sail) => {
      verdicts.give(member, edit seat, id, :confirmed(sail))
      "OK"
    }
    :reject(id) => {
      verdicts.give(member, edit seat, id, :rejected)
      "OK"
    }
    :skip(id) => {
      verdicts.give(member, edit seat, id, :skipped)
      "OK"
    }
    :reopen(id) => {
      verdicts.reopen(member, id)
      "OK"
    }
    :list(listing) => {
      rows = max(database.state().blips.size(), database.state().boats.size())
      connection.reserve_memory(listing_memory_per_row * rows)
      listings.render(database.state(), listing)
    }
  }
}

pub fn send_goodbye(socket: net.Conn, reason: listener.EndReason) {
  match reason {
    :full => _ = Net.write(socket, "BYE busy\n")
    :idle => _ = Net.write(socket, "BYE idle\n")
    :too_long => _ = Net.write(socket, "BYE too_long\n")
    :draining | :stopped(_) | :closed | :aborted => {}
  }
}
