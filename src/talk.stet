// Handles one connection. A change gets its reply only once it's safely on disk.
import error
import logging
import net
import server/listener
import server/rules
import ./access { Keyring, Member }
import ./protocol { Request }
import ./race { database }
import ./refusal { Refusal }

const max_line_size = 1_024

pub const options: listener.Options = listener.Options {
  request_read_timeout: 30s,
  shutdown_timeout: 4s,
  files_per_connection: 0,
}

pub fn handle_connection(edit connection: listener.Connection, keyring: Keyring) {
  connection.mark_idle()
  line = connection.read_line(max_line_size)
  member = sign_in(connection.socket, line, keyring) catch reason {
    return connection.send("ERR {reason.name}\n")
  }

  connection.send("OK {member.name}\n")
  connection.idle_timeout = forever  // Hours can pass between the start and the first finish.
  serve_member(edit connection, member)
}

fn sign_in(socket: net.Conn, line: [u8], keyring: Keyring) -> Member {
  hello = protocol.parse_hello(line)
  keyring.sign_in(socket, hello.role, hello.token)
}

fn serve_member(edit connection: listener.Connection, member: Member) {
  loop {
    connection.mark_idle()  // A shutdown doesn't wait for a connection that is between requests.
    line = connection.read_line(max_line_size)
    reply = respond(member, protocol.parse(line)) catch e {
      match e {
        // The client may be speaking another protocol, so its later lines mustn't run as commands.
        Refusal(:unknown) => return connection.send("ERR unknown\n")
        Refusal(reason) => "ERR {reason.name}"
        error.Error(failure) => {
          logging.error("can't save a change", [("reason", "{failure}")])
          return connection.send("ERR down\n")
        }
      }
    }

    connection.send("{reply}\n")
  }
}

fn respond(member: Member, request: Request) -> Text {
  if not access.may_send(member.role, request) { fail Refusal.forbidden }
  match request {
    :ping => "OK"
    :enter(sail, rating) => {
      database.change(rules.no_caller(), (race, _) => race.enter(sail, rating))
      "OK"
    }
    :set_line(line) => {
      database.change(rules.no_caller(), (race, _) => { race.line = line })
      "OK"
    }
    :blip(id, before, after) => {
      crossing = database.change(rules.no_caller(), (race, _) => race.add_blip(id, before, after))
      "OK {crossing}"
    }
  }
}

pub fn send_goodbye(socket: net.Conn, reason: listener.EndReason) {
  match reason {
    :full => _ = Net.write(socket, "BYE busy\n")
    :idle => _ = Net.write(socket, "BYE idle\n")
    :too_long => _ = Net.write(socket, "BYE too_long\n")
    :draining | :stopped(_) | :closed | :aborted => {}
  }
}
