// Starting and stopping the server. The tests of its requests are in scenes/.
import server/scenarios { checkpoint, power_loss, send_sigterm, set_disk_fault }
import ./helpers {
  ids, reconnect, report_long_blip, send, sign_in, start_with_margin, with_blips, with_server,
}

with scenarios

test "a shutdown doesn't wait for an idle client or a waiting sighter" {
  with_server(() => {
    sign_in(["ann"])
    expect send("ann", "NEXT") == ""
    since = checkpoint()
    send_sigterm()
    expect since.exit_codes() == [0]
    expect checkpoint().at - since.at < 1000
  })
}

// ## The tie margin

test "the tie margin can be set" {
  with_blips([], () => {
    start_with_margin(3000)
    reconnect(["tracker", "ann"])
    for i, crossing in [1000, 4000, 7001] { report_long_blip(i + 1, crossing) }
    expect ids(send("ann", "NEXT")) == ["1", "2"]
  })
}

test "a restart without the flag keeps the race's tie margin" {
  with_blips([], () => {
    start_with_margin(3000)
    reconnect(["tracker"])
    report_long_blip(1, 10_000)
    report_long_blip(2, 12_000)

    power_loss()
    start_with_margin(none)
    reconnect(["ann"])
    expect ids(send("ann", "NEXT")) == ["1", "2"]
  })
}

test "each start logs the margin in use, and any margin will do until there's a blip" {
  with_server(() => {
    starts: List<(Int?, Int)> = [(none, 1000), (0, 0), (none, 0), (3000, 3000), (none, 3000)]
    for (asked, used) in starts {
      since = checkpoint()
      start_with_margin(asked)
      expect since.log_lines().has("info: tie margin in use ms={used}")
    }
  })
}

test "a race with a blip won't start with a wider margin, and keeps its own" {
  with_blips([1000, 2001], () => {
    send_sigterm()
    since = checkpoint()
    start_with_margin(1001)
    expect since.exit_codes() == [1]
    expect since.was_logged("its tie margin of 1000 ms can't be widened to 1001 ms")

    start_with_margin(each(none, 1000))
    reconnect(["ann"])
    expect ids(send("ann", "NEXT")) == ["1"]
  })
}

test "a start that leaves the margin as it is has nothing to save" {
  with_blips([1000], () => {
    send_sigterm()
    set_disk_fault(:full)
    start_with_margin(each(none, 1000))
    reconnect(["ann"])
    expect send("ann", "BLIPS") == "OK 1\n1 1000 7 30 pending"
  })
}
