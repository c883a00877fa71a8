// What the tests of the whole server share.
import server/scenarios { write_bytes }

pub fn token(name: Str) -> Text { "token-of-{name}-0123456789" }

pub const server_settings: List<Text> = [
  "--listen",
  "127.0.0.1:8090",
  "OFFICER_TOKENS=officer:{token("officer")}",
  "TRACKER_TOKENS=tracker:{token("tracker")}",
  "SIGHTER_TOKENS=ann:{token("ann")},bo:{token("bo")},cy:{token("cy")}",
]

// Sends a request on the named connection, which stays open. Returns the reply, which is empty if
// there wasn't one.
pub fn send(connection: Str, request: Str) -> Text { exchange(connection, "{request}\n") }

pub fn receive(connection: Str) -> Text { exchange(connection, "") }

// This gives up well within a second, after which a waiter would find a group without being woken.
fn exchange(connection: Str, text: Str) -> Text {
  write_bytes(connection, text, 200ms).bytes().utf8_lossy().trim_end()
}

pub const set_line = "LINE 0 0 90000 0"

// A blip that crosses that line at this time.
pub fn blip(id: Int, crossing: Int) -> Text {
  "BLIP {id} {crossing - 100} 7 -10 {crossing + 300} 7 30"
}

// Signs each member in on a connection of the same name.
pub fn sign_in(names: [Str]) {
  for name in names {
    role = if name is "officer" | "tracker" { name } else { "sighter" }
    expect send(name, "HELLO {role} {token(name)}") == "OK {name}"
  }
}
