// These tests run the real main on a simulated network, disk and clock.
import server/scenarios { checkpoint, send_sigterm, set_disk_fault, write_bytes }

with scenarios

fn with_server(scenario: fn()) {
  scenarios.run(main, settings: ["--listen", "127.0.0.1:8090"], scenario)
}

// Sends a request on the named connection, which stays open. Returns the reply, which is empty if
// there wasn't one.
fn send(connection: Str, request: Str) -> Text {
  write_bytes(connection, "{request}\n", 1s).bytes().utf8_lossy().trim_end()
}

test "a bad argument is refused, and a line that isn't a command closes the connection" {
  with_server(() => {
    expect send("officer", "ENTER GBR1 0") == "ERR bad"
    expect send("officer", "ENTER GBR1 1.025") == "OK"

    reply = write_bytes("officer", "HOIST\nENTER GBR2 1\n", 1s)
    expect reply.bytes() == "ERR unknown\n"
    expect reply.is_closed()
  })
}

test "a change that can't be saved isn't acknowledged" {
  with_server(() => {
    set_disk_fault(:full)
    expect send("officer", "ENTER GBR1 1") == "ERR down"
  })
}

test "a shutdown doesn't wait for an idle client" {
  with_server(() => {
    expect send("officer", "ENTER GBR1 1") == "OK"
    since = checkpoint()
    send_sigterm()
    expect since.exit_codes() == [0]
    expect checkpoint().at - since.at < 1000
  })
}
