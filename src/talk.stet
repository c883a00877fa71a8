// Handles one connection. A change gets its reply only once it's safely on disk.
import error
import logging
import net
import server/listener
import server/rules
import ./protocol { Request }
import ./race { database }
import ./refusal { Refusal }

const max_line_size = 1_024

pub const options: listener.Options = listener.Options {
  request_read_timeout: 30s,
  shutdown_timeout: 4s,
  files_per_connection: 0,
}

pub fn handle_connection(edit connection: listener.Connection) {
  loop {
    connection.mark_idle()  // A shutdown doesn't wait for a connection that is between requests.
    line = connection.read_line(max_line_size)
    reply = respond(protocol.parse(line)) catch e {
      match e {
        // The client may be speaking another protocol, so its later lines mustn't run as commands.
        Refusal(:unknown) => return connection.send("ERR unknown\n")
        Refusal(reason) => "ERR {reason.name}"
        error.Error(failure) => {
          logging.error("can't save a change", [("reason", "{failure}")])
          return connection.send("ERR down\n")
        }
      }
    }

    connection.send("{reply}\n")
  }
}

fn respond(request: Request) -> Text {
  match request {
    :enter(sail, rating) => {
      database.change(rules.no_caller(), (race, _) => race.enter(sail, rating))
      "OK"
    }
  }
}

pub fn send_goodbye(socket: net.Conn, reason: listener.EndReason) {
  match reason {
    :full => _ = Net.write(socket, "BYE busy\n")
    :idle => _ = Net.write(socket, "BYE idle\n")
    :too_long => _ = Net.write(socket, "BYE too_long\n")
    :draining | :stopped(_) | :closed | :aborted => {}
  }
}
