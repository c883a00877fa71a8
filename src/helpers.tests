// What the tests of the whole server share. They run the real main on a simulated network, disk and
// clock.
import tasks
import server/scenarios { checkpoint, close, start, wait, write_bytes, Checkpoint }
import ./main

// ## Starting the server

pub fn token(name: Str) -> Text { "token-of-{name}-0123456789" }

const server_settings: List<Text> = [
  "--listen",
  "127.0.0.1:8090",
  "OFFICER_TOKENS=officer:{token("officer")}",
  "TRACKER_TOKENS=tracker:{token("tracker")}",
  "SIGHTER_TOKENS=ann:{token("ann")},bo:{token("bo")},cy:{token("cy")}",
]

// Runs a race that's empty, with the officer and the tracker signed in.
pub fn with_server(scenario: fn()) {
  scenarios.run(main.main, settings: server_settings.map(setting => setting[..]), () => {
    sign_in(["officer", "tracker"])
    scenario()
  })
}

// Runs a race in which blips 1, 2 and so on have crossed at these times, and none is still to come.
pub fn with_blips(crossings: [Int], scenario: fn()) {
  with_server(() => {
    sign_in(["ann", "bo", "cy"])
    for request in [set_line, "ENTER GBR1 1", "ENTER IRL2 1", "ENTER USA3 1"] {
      expect send("officer", request) == "OK"
    }

    for i, crossing in crossings {
      expect send("tracker", short_blip(i + 1, crossing)) == "OK {crossing}"
    }

    expect send("tracker", "REPORTED 100000") == "OK"
    scenario()
  })
}

// Stops the server if it's running, and starts it with this margin, or with no such flag.
pub fn start_with_margin(margin: Int?) {
  var flags: List<Text> = ["--listen", "127.0.0.1:8090"]
  if margin is some(ms) { flags.extend(["--tie-margin-ms", "{ms}"]) }
  start(flags)
}

// A fault can leave a sync under way. This is long enough for it, and too short for a hold to end.
pub const slow_save = 10s

// ## Talking to it

// Signs each member in on a connection of the same name. One such as "officer 2" is that member's
// second connection.
pub fn sign_in(connections: [Str]) {
  for connection in connections {
    name = connection.cut(' ').0
    role = if name is "officer" | "tracker" { name } else { "sighter" }
    expect send(connection, "HELLO {role} {token(name)}") == "OK {name}"
  }
}

pub fn reconnect(names: [Str]) {
  for name in names { close(name) }
  sign_in(names)
}

// Sends a request on the named connection, which stays open. Returns the reply, which is empty if
// there wasn't one.
pub fn send(connection: Str, request: Str) -> Text { exchange(connection, "{request}\n") }

pub fn receive(connection: Str) -> Text { exchange(connection, "") }

// This gives up well within a second, after which a waiter would find a group without being woken.
fn exchange(connection: Str, text: Str) -> Text {
  write_bytes(connection, text, 200ms).bytes().utf8_lossy().trim_end()
}

// Sends each request in turn, and expects a plain OK to each.
pub fn send_all(connection: Str, requests: [Str]) {
  for request in requests { expect send(connection, request) == "OK" }
}

// Sends each request on its own connection, all at once, and returns the replies in the order
// given. The test is run many times, with the tasks in a different order each time.
pub fn send_at_once(requests: [(Text, Text)]) -> List<Text> {
  simulate(only: [], () => tasks.map(requests, ((name, request)) => send(name, request)))
}

// The ids in a reply to NEXT.
pub fn ids(reply: Str) -> List<Text> {
  reply.lines().filter(line => not line.starts_with("OK")).map(line => Text(line.cut(' ').0))
}

// ## The line and its blips

// The line runs from west to east, at y = 0 until it's moved.
pub const set_line = "LINE 0 0 90000 0"

pub fn move_line(y: Int) { expect send("officer", "LINE 0 {y} 90000 {y}") == "OK" }

// A blip whose bow is at y = 0 at this time, on a short track from y = -10 to 30. It crosses 10 ms
// later for each millimetre that the line is moved, and is listed at "7 30".
pub fn short_blip(id: Int, crossing: Int) -> Text {
  "BLIP {id} {crossing - 100} 7 -10 {crossing + 300} 7 30"
}

// Has the tracker send a blip on a long track, from y = -1000 to 1000, while the line is at y = 0.
// It crosses 1 ms later for every two millimetres that the line is moved, and is listed at
// "100 1000".
pub fn report_long_blip(id: Int, crossing: Int) {
  request = "BLIP {id} {crossing - 500} 100 -1000 {crossing + 500} 100 1000"
  expect send("tracker", request) == "OK {crossing}"
}

// ## Long holds

// Passes the time as tablets on a bench do, with a PING every 23 seconds.
pub fn ping_for(duration: Duration, names: [Str]) {
  end = checkpoint().at + duration.ms()
  while end - checkpoint().at > 24_000 {
    wait(23s)
    for name in names { expect send(name, "PING") == "OK" }
  }

  wait(Duration.from_ms(end - checkpoint().at))
}

// The holder keeps the other sighter waiting for a second or so more, and is then disconnected.
pub fn expect_to_run_out(holder: Str, waiter: Str) {
  expect receive(waiter) == ""
  goodbye = write_bytes(holder, "", 2s)
  expect goodbye.bytes() == "BYE idle\n"
  expect goodbye.is_closed()
}

// ## The log

// The fields of each line that gives a boat's place in a close finish.
pub fn orders_logged(since: Checkpoint) -> List<Text> {
  since.log_lines().filter_map(line => Text(try line.strip_prefix("info: close finish ordered ")))
}

// What the log should gain from a tracker's BLIP and the reply to it.
pub fn warnings_for(request: Str, reply: Str) -> List<Text> {
  refusal = reply.strip_prefix("ERR ") else return []
  words = request.words().list()
  fixes = "before=\"{words[2..5].join(" ")}\" after=\"{words[5..].join(" ")}\""
  ["warn: blip refused blip={words[1]} {fixes} refusal=\"{refusal}\" by=\"tracker\""]
}
