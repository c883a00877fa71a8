// The tracker's blips: the ones that are kept, and the ones that are refused.
import server/scenarios { checkpoint, power_loss, start, wait }
import ../helpers {
  move_line, reconnect, send, set_line, short_blip, warnings_for, with_blips, with_server,
}

with scenarios

test "a blip is timed against the line, and survives a power failure" {
  with_server(() => {
    expect send("officer", "LINE 0 0 90000 0") == "OK"
    expect send("tracker", "BLIP 1 60000 500 -1000 61000 900 3000") == "OK 60250"

    power_loss()
    start([])
    reconnect(["tracker"])
    expect send("tracker", "BLIP 1 70000 500 -1000 71000 900 3000") == "ERR exists"
  })
}

test "a blip that misses a mistyped line is logged, with all that's needed to send it again" {
  with_blips([], () => {
    move_line(900)
    since = checkpoint()
    expect send("tracker", "BLIP 1 10000 100 -2500 11000 100 500") == "ERR no_crossing"
    expect since.log_lines() == [
      `warn: blip refused blip=1 before="10000 100 -2500" after="11000 100 500" `
        + `refusal="no_crossing" by="tracker"`,
    ]
  })
}

test "each blip that the race refuses is logged, however often, and no other request is" {
  with_server(() => {
    wait(2s)  // The store logs that it's new a second after it opens.
    since = checkpoint()
    for _ in 0..20 { expect send("tracker", short_blip(1, 1000)) == "ERR no_line" }
    expect send("officer", set_line) == "OK"
    for _ in 0..2 { expect send("tracker", short_blip(1, 1000)) == "OK 1000" }
    expect send("tracker", short_blip(1, 2000)) == "ERR exists"
    expect send("tracker", "BLIP 2") == "ERR bad"
    expect send("officer", short_blip(2, 2000)) == "ERR forbidden"

    no_line = warnings_for(short_blip(1, 1000), "ERR no_line")[0]
    expect since.log_lines()
      == List.filled(20, no_line) + warnings_for(short_blip(1, 2000), "ERR exists")
  })
}
