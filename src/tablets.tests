// Scripted tablets confirm, drop out and reconnect, over a simulated network.
import fake_net
import net { Signal }
import system { FakeDisk, FakeEnv, FakeLog }
import tasks
import test_peers { Client, PeerEvent, Step, send, with_peers }
import server/listener
import server/saved_state
import ./access { Keyring }
import ./desk { Desk }
import ./helpers { set_line, short_blip, token }
import ./race { database }
import ./talk

const margin = 1_000
const sighters: List<Text> = ["ann", "bo", "cy"]

fn environment() -> FakeEnv {
  FakeEnv {
    vars: Map.of_pairs([
      ("OFFICER_TOKENS", "officer:{token("officer")}"),
      ("TRACKER_TOKENS", "tracker:{token("tracker")}"),
      ("SIGHTER_TOKENS", sighters.map(name => "{name}:{token(name)}").join(",")),
    ]),
  }
}

// The usual fake sends SIGTERM after 100 s, which is too soon for a few holds to time out.
data NoSignal {}

NoSignal is Signal {
  fn wait_for_term(self) -> Signal.wait_for_term {
    _ = tasks.sleep(forever)
    :canceled
  }
}

with fake_net, Signal = NoSignal {}, Env = environment(), Log = FakeLog.new()
with Fs, Disk, FileInfo, FileControl = FakeDisk.new()

fn serve() { serve_with(talk.options) }

fn serve_with(options: listener.Options) {
  run_server(options) catch _ { panic("the server didn't start") }
}

fn run_server(options: listener.Options) {
  keyring = Keyring.from_env()
  with saved_state.Store = database.open_in("data", saved_state.Options {}), Desk = desk.new() {
    _ = listener.serve(
      "127.0.0.1",
      8090,
      options,
      _ => {},
      connection => talk.handle_connection(edit connection, keyring),
      talk.send_goodbye,
    )
  }
}

fn connect(after_ms: Int, role: Str, name: Str) -> List<Step> {
  [Step { after_ms, action: :dial(8090) }, send(0, "HELLO {role} {token(name)}\n")]
}

// Boat GBRn makes blip n. The tracker sends a blip a second, and each comes after it has said that
// there are no more, which is the hardest case for grouping.
fn committee(crossings: [Int]) -> List<Client> {
  var officer = connect(100, "officer", "officer"), tracker = connect(500, "tracker", "tracker")
  officer.push(send(0, "START 0\n{set_line}\nREPORTED 999999\n"))
  for id, crossing in crossings {
    officer.push(send(0, "ENTER GBR{id} 1\n"))
    tracker.push(send(1000, "{short_blip(id, crossing)}\n"))
  }

  [Client { name: "officer", steps: officer }, Client { name: "tracker", steps: tracker }]
}

fn take_lines(edit received: List<u8>) -> List<Text> {
  var lines = List<Text>()
  while test_peers.read_line(edit received) is some(line) { lines.push(line.utf8_lossy()) }
  lines
}

test "a tablet that drops out keeps its confirmations, and comes back without its group" {
  ann = connect(3000, "sighter", "ann")
    + [send(100, "NEXT\nCONFIRM 0 GBR0\n"), Step { after_ms: 2000, action: each(:reset, :close) }]
    + connect(1000, "sighter", "ann")
    + [send(100, "CONFIRM 1 GBR1\n"), send(5000, "RESULTS\n")]
  bo = connect(4000, "sighter", "bo") + [send(100, "NEXT\n"), send(4000, "CONFIRM 1 GBR1\n")]
  clients =
    committee([5000, 5400]) + [Client { name: "ann", steps: ann }, Client { name: "bo", steps: bo }]

  var heard = Map<Text, List<Text>>()
  outcome = with_peers(20s, [], clients, (event, received) => {
    heard.get_or_insert(event.peer, []).append(take_lines(edit received))
    []
  }, serve)

  expect outcome.unfinished_steps.is_empty()
  expect heard["ann"].join("; ")
    == "OK ann; OK 2; 0 5000 7 30 pending; 1 5400 7 30 pending; OK; "
      + "OK ann; ERR not_held; OK 2 pending=0; 1 GBR0 5000; 2 GBR1 5400"
  expect heard["bo"].join("; ")
    == "OK bo; OK 2; 0 5000 7 30 confirmed GBR0; 1 5400 7 30 pending; OK"
}

// Whether the network has delivered only part of a reply to NEXT so far.
fn ends_inside_group(received: [u8]) -> Bool {
  var missing = 0
  for line in received.utf8_lossy().lines() {
    missing = line.strip_prefix("OK ")?.to_int() else max(missing - 1, 0)
  }

  missing > 0 or not received.ends_with("\n")
}

// What a tablet does with a group. Once the list of these runs out, every tablet confirms.
type Habit = confirms | gives_it_back | resets | confirms_one_and_closes | falls_silent
type Few<T> = List<T> where it.size <= 8

// What the tablets can see for themselves, without asking the server who holds what.
data Watch {
  crossings: List<Int>,
  habits: List<Habit>,
  saved_at: List<Int> = [],             // when the tracker had the reply to each blip
  shown: Map<Text, List<Int>> = Map(),  // the group on each tablet's screen
  results: List<Text> = [],
}

fn Watch.hear(edit self, event: PeerEvent, edit received: List<u8>) -> List<Step> {
  if event.kind is :bytes and sighters.has(event.peer) and ends_inside_group(received) { return [] }
  lines = take_lines(edit received)
  expect not lines.any(line => line.starts_with("ERR"))
  match event.peer {
    "officer" => {
      @results.extend(lines.filter(line => not line.starts_with("OK")))
      []
    }
    "tracker" => {
      for line in lines {
        if line != "OK tracker" { @saved_at.push(event.at_ms) }
      }

      []
    }
    name if event.kind is :timer => {
      @shown.swap_remove(name)
      []
    }
    name => {
      group = lines.filter_map(line => line.cut(' ').0.to_int())
      if group.is_empty() { [] } else { @show(name, group, event.at_ms) }
    }
  }
}

fn Watch.show(edit self, name: Str, group: [Int], now: Int) -> List<Step> {
  for _, theirs in @shown { expect not theirs.any(id => group.has(id)) }

  // A blip that came while the group was on its way to the tablet can't be in it.
  for id in 0..@saved_at.count(time => time < now - 10) {
    is_close = group.any(member => (@crossings[member] - @crossings[id]).abs() <= margin)
    expect group.has(id) or not is_close
  }

  @shown[name] = copy group

  // The wake clears the screen just before the tablet lets go.
  sight = Step { after_ms: 1300, action: :wake }
  ask = send(0, "NEXT\n")
  confirmations = group.map(id => send(0, "CONFIRM {id} GBR{id}\n"))
  come_back = connect(700, "sighter", name) + [ask]
  match @habits.pop() else :confirms {
    :confirms => confirmations + [sight, ask]
    :gives_it_back => [sight, ask]
    :resets => [sight, Step { action: :reset }] + come_back
    :confirms_one_and_closes => [confirmations[0], sight, Step { action: :close }] + come_back
    :falls_silent => [Step { after_ms: 59_990, action: :wake }] + come_back
  }
}

test "whatever the tablets do, groups stay whole, no blip is on two screens, and all boats finish" (
  offsets: Few<u8>,
  habits: Few<Habit>,
) {
  crossings = offsets.map(offset => 1000 + 250 * (Int(offset) % 32))
  var clients = committee(crossings)
  clients[0].steps.push(send(530_000, "FINISHES\n"))
  for name in sighters {
    clients.push(Client { name, steps: connect(200, "sighter", name) + [send(0, "NEXT\n")] })
  }

  var watch = Watch { crossings, habits }
  outcome =
    with_peers(9m, [], clients, (event, received) => watch.hear(event, edit received), serve)

  expect outcome.unfinished_steps.is_empty()
  expect watch.results.size == crossings.size
  for id, crossing in crossings {
    expect watch.results.any(line => line.contains(" GBR{id} {crossing}"))
  }
}

// ## Tablets on a failing network

// How many bytes reach a tablet in each ten seconds.
type Trickle = u8 where it <= 16

// These have replies of different lengths.
type Request = ping | finishes | blips

test "however slowly a holder's reply arrives, its group is free after a silent minute" (
  trickle: Trickle,
  stalls_after: u8,
  request: Request,
) {
  // The network holds so little that a reply has to wait for the tablet, as a long one would.
  Network.set_faults(fake_net.Faults { buffer_bytes: 32 })

  // Ann is handed six blips at 8 s, and sends her last request at 10 s.
  ann = connect(8000, "sighter", "ann") + [
    send(0, "NEXT\n"),
    Step { after_ms: 2000, action: :limit_reads(trickle, 10_000) },
    send(0, "{request.name.upper_ascii()}\n"),
    Step { after_ms: 1000 * Int(stalls_after), action: :limit_reads(0, 10_000) },
  ]
  bo = connect(9000, "sighter", "bo") + [send(0, "NEXT\n")]
  clients = committee([5000, 5001, 5002, 5003, 5004, 5005])
    + [Client { name: "ann", steps: ann }, Client { name: "bo", steps: bo }]

  var handed_at = List<Int>()
  _ = with_peers(75s, [], clients, (event, received) => {
    if event.peer == "bo" and take_lines(edit received).has("OK 6") { handed_at.push(event.at_ms) }
    []
  }, serve)

  expect handed_at is [time] and 70_000 <= time < 70_500
}

// What a tablet might send that's no verdict, or is one that's refused.
const chatter: List<Text> = [
  "PING\n", "BLIPS\n", "RESULTS\n", "CONFIRM 0 USA9\n", "SKIP 9\n", "REOPEN 0\n", "NEXT\n",
  "RELEASE\nNEXT\n", "HOIST\n", "PI",
]

data Burst { after_seconds: u8, request: u8, repeats: u8 }

test "whatever a holder sends and however slowly it reads, it can't keep a group with no verdict" (
  bursts: Few<Burst>,
  trickle: Trickle?,
) {
  Network.set_faults(fake_net.Faults { buffer_bytes: 32 })

  // Ann is handed two blips at 4 s, and pings for four minutes before her bursts.
  var ann = connect(4000, "sighter", "ann") + [send(0, "NEXT\n")]
  ann.extend(List.filled(8, send(30_000, "PING\n")))
  if trickle is some(bytes) { ann.push(Step { action: :limit_reads(bytes, 1000) }) }
  for burst in bursts {
    requests = chatter[burst.request % chatter.size].repeat(burst.repeats)
    ann.push(send(1000 * (Int(burst.after_seconds) % 60), requests))
  }

  expect when_bo_gets_the_group(ann) is [time] and time < 304_500
}

test "a holder that's slow to read its last reply doesn't keep its group meanwhile" {
  Network.set_faults(fake_net.Faults { buffer_bytes: 32 })
  ann = connect(4000, "sighter", "ann") + [
    send(0, "NEXT\n"),
    Step { after_ms: 2000, action: :limit_reads(1, 10_000) },
    send(0, "BLIPS\nBLIPS\nBLIPS\nHOIST\n"),
  ]
  expect when_bo_gets_the_group(ann) is [time] and time < 6500
}

// Bo asks at 5 s for a group of two blips.
fn when_bo_gets_the_group(ann: [Step]) -> List<Int> {
  bo = connect(5000, "sighter", "bo") + [send(0, "NEXT\n")]
  clients =
    committee([5000, 5001]) + [Client { name: "ann", steps: ann }, Client { name: "bo", steps: bo }]

  var handed_at = List<Int>()
  _ = with_peers(310s, [], clients, (event, received) => {
    if event.peer == "bo" and take_lines(edit received).has("OK 2") { handed_at.push(event.at_ms) }
    []
  }, serve)

  handed_at
}

// ## Clients that are turned away

// Runs the clients for a few seconds, and returns every line that any of them was sent.
fn lines_heard(clients: [Client], options: listener.Options) -> List<Text> {
  var heard = List<Text>()
  _ = with_peers(
    5s,
    [],
    clients,
    (_, received) => {
      heard.append(take_lines(edit received))
      []
    },
    () => serve_with(options),
  )

  heard
}

test "only short guesses from a public address are slowed, and a real token still signs in" {
  (address, guess, slowed) = each(
    ("203.0.114.7", "guess", 2),
    ("203.0.114.7", "a-guess-of-16-bytes-or-more", 0),
    ("192.168.1.7", "guess", 0),
  )
  var steps: List<Step> = [Step { after_ms: 100, action: :set_source(address) }]
  for _ in 0..32 {
    steps.extend([Step { after_ms: 20, action: :dial(8090) }, send(0, "HELLO officer {guess}\n")])
  }

  steps.extend(connect(20, "sighter", "ann"))
  expect lines_heard([Client { name: "stranger", steps }], talk.options).join("; ")
    == "ERR denied; ".repeat(32 - slowed) + "ERR try_later; ".repeat(slowed) + "OK ann"
}

test "a full server tells a newcomer that it's busy, and keeps the sighters that it has" {
  clients = [
    Client { name: "ann", steps: connect(100, "sighter", "ann") + [send(3000, "PING\n")] },
    Client { name: "bo", steps: connect(200, "sighter", "bo") + [send(3000, "PING\n")] },
    Client { name: "cy", steps: connect(1000, "sighter", "cy") },
  ]
  expect lines_heard(clients, listener.Options { ..talk.options, max_connections: 2 })
    == ["OK ann", "OK bo", "BYE busy", "OK", "OK"]
}
