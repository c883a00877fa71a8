// Handles one connection: signs its client in, reads each request, and sends the reply in time.
import error
import net
import tasks
import server/listener
import ./access { Keyring, Member }
import ./desk { Seat }
import ./log
import ./protocol
import ./refusal { Refusal }
import ./requests

const max_line_size = 1_024

// A tablet that drops off the network often can't close its connection, so one that holds a group
// and is silent for this long is disconnected.
const hold_timeout = 60s

pub const options: listener.Options = listener.Options {
  request_read_timeout: 30s,
  shutdown_timeout: 4s,
  files_per_connection: 0,
}

pub fn handle_connection(edit connection: listener.Connection, keyring: Keyring) {
  connection.mark_idle()
  line = connection.read_line(max_line_size)
  member = sign_in(connection.socket, line, keyring) catch reason {
    return connection.send("ERR {reason.name}\n")
  }

  last_words = serve_member(edit connection, member)
  connection.send(last_words)
}

fn sign_in(socket: net.Conn, line: [u8], keyring: Keyring) -> Member {
  hello = protocol.parse_hello(line)
  keyring.sign_in(socket, hello.role, hello.token)
}

// Returns what's left to send, so that the seat's group is free however slowly that's read.
fn serve_member(edit connection: listener.Connection, member: Member) -> Text {
  connection.idle_timeout = forever  // Hours can pass between the start and the first finish.
  var seat = Seat(), reply = "OK {member.name}"
  loop {
    // Requests that have already arrived are read without a wait, so no timeout would stop them.
    if seat.time_left() <= 0s { return "{reply}\nBYE idle\n" }

    line = reply_and_read(edit connection, seat, reply)
    reply = requests.respond(edit connection, member, edit seat, protocol.parse(line)) catch e {
      match e {
        // The client may be speaking another protocol, so its later lines mustn't run as commands.
        Refusal(:unknown) => return "ERR unknown\n"
        Refusal(reason) => "ERR {reason.name}"
        listener.EndReason(reason) => fail reason
        error.Error(failure) => {
          log.save_failed(failure)
          return "ERR down\n"
        }
      }
    }
  }
}

// A holder has one deadline for both steps. The listener's own timeouts won't do, since they run on
// while a reply is undelivered, and a reply to a lost tablet always is.
fn reply_and_read(edit connection: listener.Connection, seat: Seat, reply: Str) -> List<u8> {
  limit = if seat.group.is_empty() { forever } else { min(hold_timeout, seat.time_left()) }
  tasks.limit_waits(limit, () => {
    connection.send("{reply}\n")
    connection.mark_idle()  // A shutdown doesn't wait for a connection that is between requests.
    connection.read_line(max_line_size)
  })
}

pub fn send_goodbye(socket: net.Conn, reason: listener.EndReason) {
  match reason {
    :full => _ = Net.write(socket, "BYE busy\n")
    :idle => _ = Net.write(socket, "BYE idle\n")
    :too_long => _ = Net.write(socket, "BYE too_long\n")
    :draining | :stopped(_) | :closed | :aborted => {}
  }
}
