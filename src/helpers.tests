// What the tests of the whole server share.
import server/scenarios { write_bytes }

pub fn token(name: Str) -> Text { "token-of-{name}-0123456789" }

pub const server_settings: List<Text> = [
  "--listen",
  "127.0.0.1:8090",
  "OFFICER_TOKENS=officer:{token("officer")}",
  "TRACKER_TOKENS=tracker:{token("tracker")}",
  "SIGHTER_TOKENS=ann:{token("ann")},bo:{token("bo")},cy:{token("cy")}",
]

// Sends a request on the named connection, which stays open. Returns the reply, which is empty if
// there wasn't one.
pub fn send(connection: Str, request: Str) -> Text {
  write_bytes(connection, "{request}\n", 1s).bytes().utf8_lossy().trim_end()
}

// Signs each member in on a connection of the same name.
pub fn sign_in(names: [Str]) {
  for name in names {
    role = if name is "officer" | "tracker" { name } else { "sighter" }
    expect send(name, "HELLO {role} {token(name)}") == "OK {name}"
  }
}
