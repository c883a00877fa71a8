// These tests run the real main on a simulated network, disk and clock.
import server/scenarios {
  checkpoint, close, power_loss, send_sigterm, set_disk_fault, start, write_bytes,
}
import ./helpers { send, server_settings, sign_in, token }

with scenarios

fn with_server(scenario: fn()) {
  scenarios.run(main, settings: server_settings.map(setting => setting[..]), () => {
    sign_in(["officer", "tracker"])
    scenario()
  })
}

test "nothing runs before a sign-in with a token of that role" {
  with_server(() => {
    (hello, refusal) = each(
      ("ENTER GBR1 1", "ERR unknown\n"),
      ("HELLO officer guess", "ERR denied\n"),
      ("HELLO officer {token("ann")}", "ERR denied\n"),
    )
    reply = write_bytes("stranger", "{hello}\nPING\n", 1s)
    expect reply.bytes() == refusal
    expect reply.is_closed()
  })
}

test "a role can't send another's commands" {
  with_server(() => {
    sign_in(["ann"])
    for member in ["tracker", "ann"] { expect send(member, "ENTER GBR1 1") == "ERR forbidden" }
    expect send("ann", "PING") == "OK"
  })
}

test "a bad argument is refused, and a line that isn't a command closes the connection" {
  with_server(() => {
    expect send("officer", "ENTER GBR1 0") == "ERR bad"
    expect send("officer", "ENTER GBR1 1.025") == "OK"

    reply = write_bytes("officer", "HOIST\nENTER GBR2 1\n", 1s)
    expect reply.bytes() == "ERR unknown\n"
    expect reply.is_closed()
  })
}

test "a blip is timed against the line, and survives a power failure" {
  with_server(() => {
    expect send("officer", "LINE 0 0 90000 0") == "OK"
    expect send("tracker", "BLIP 1 60000 500 -1000 61000 900 3000") == "OK 60250"

    power_loss()
    start([])
    close("tracker")
    sign_in(["tracker"])
    expect send("tracker", "BLIP 1 70000 500 -1000 71000 900 3000") == "ERR exists"
  })
}

test "a change that can't be saved isn't acknowledged" {
  with_server(() => {
    set_disk_fault(:full)
    expect send("officer", "ENTER GBR1 1") == "ERR down"
  })
}

test "a shutdown doesn't wait for an idle client" {
  with_server(() => {
    expect send("officer", "ENTER GBR1 1") == "OK"
    since = checkpoint()
    send_sigterm()
    expect since.exit_codes() == [0]
    expect checkpoint().at - since.at < 1000
  })
}
