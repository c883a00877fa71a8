// Crashes, power failures, and disks that are full or slow.
import server/scenarios { checkpoint, close, power_loss, set_disk_fault, start, wait }
import ../helpers {
  move_line, receive, reconnect, send, send_all, short_blip, slow_save, with_blips, with_server,
}

with scenarios

test "a change that can't be saved isn't acknowledged" {
  with_server(() => {
    set_disk_fault(:full)
    expect send("officer", "ENTER GBR1 1") == "ERR down"
  })
}

test "after a power failure, verdicts are kept and an unfinished group goes out again" {
  with_blips([1000, 1500], () => {
    _ = send("ann", "NEXT")
    expect send("ann", "CONFIRM 1 GBR1") == "OK"

    power_loss()
    start([])
    reconnect(["bo"])
    expect send("bo", "NEXT") == "OK 2\n1 1000 7 30 confirmed GBR1\n2 1500 7 30 pending"
  })
}

test "a confirmation that can't be saved isn't logged, and its group goes to another sighter" {
  with_blips([1000], () => {
    _ = send("ann", "NEXT")
    expect send("bo", "NEXT") == ""

    since = checkpoint()
    set_disk_fault(:full)
    expect send("ann", "CONFIRM 1 GBR1") == "ERR down"
    expect receive("bo") == "OK 1\n1 1000 7 30 pending"
    expect not since.was_logged("finish confirmed")

    set_disk_fault(:ok)
    expect send("bo", "CONFIRM 1 GBR1") == "OK"
  })
}

// This runs many times, each with a different fault inside `simulate`: a crash, a power loss, a
// full disk or a failed sync, at each write and sync in turn.
test "whatever fails, a blip is either confirmed or sighted again, and an OK is kept" {
  with_blips([1000], () => {
    _ = send("ann", "NEXT")
    reply = simulate(() => send("ann", "CONFIRM 1 GBR1"))

    wait(slow_save)
    reconnect(["ann", "bo", "officer"])
    outcome = (send("officer", "FINISHES"), send("bo", "NEXT"))
    was_saved = outcome == ("OK 1 pending=0\n1 GBR1 1000", "")
    was_dropped = outcome == ("OK 0 pending=1", "OK 1\n1 1000 7 30 pending")
    expect was_saved or (was_dropped and reply != "OK")
  })
}

test "whatever fails, a blip is either skipped or sighted again, and an OK is kept" {
  with_blips([1000], () => {
    _ = send("ann", "NEXT")
    reply = simulate(() => send("ann", "SKIP 1"))

    wait(slow_save)
    reconnect(["ann", "bo", "officer"])
    pending = "OK 1\n1 1000 7 30 pending"
    outcome = (send("officer", "BLIPS"), send("bo", "NEXT"))
    expect outcome == ("OK 1\n1 1000 7 30 skipped", "")
      or (outcome == (pending, pending) and reply != "OK")
  })
}

test "whatever fails, a blip that was acknowledged is kept, and can be sent again" {
  with_blips([], () => {
    reply = simulate(() => send("tracker", short_blip(1, 1000)))

    wait(slow_save)
    reconnect(["tracker", "ann"])
    pending = "OK 1\n1 1000 7 30 pending"
    listed = send("ann", "BLIPS")
    expect listed == pending or (listed == "OK 0" and reply != "OK 1000")

    expect send("tracker", short_blip(1, 1000)) == "OK 1000"
    expect send("ann", "NEXT") == pending
  })
}

test "whatever fails, a code is either saved or not, and an OK is kept" {
  with_blips([], () => {
    expect send("officer", "START 0") == "OK"
    reply = simulate(() => send("officer", "CODE GBR1 DNS"))

    wait(slow_save)
    reconnect(["officer"])
    listed = send("officer", "RESULTS")
    expect listed == "OK 1 pending=0\n- GBR1 DNS" or (listed == "OK 0 pending=0" and reply != "OK")
  })
}

test "whatever fails, a boat is in its old class or its new one, and can be moved again" {
  with_server(() => {
    send_all("officer", ["CLASS SLOW", "ENTER GBR1 2", "CODE GBR1 DNS"])
    reply = simulate(() => send("officer", "MOVE GBR1 SLOW"))

    wait(slow_save)
    reconnect(["officer"])
    moved = "OK 1\nGBR1 SLOW 2.000000 DNS"
    listed = send("officer", "BOATS")
    expect listed == moved or (listed == "OK 1\nGBR1 MAIN 2.000000 DNS" and reply != "OK")
    expect send("officer", "MOVE GBR1 SLOW\nBOATS") == "OK\n{moved}"
  })
}

test "whatever fails, a blip has its old time or its new one, and can be retimed again" {
  with_blips([1000], () => {
    _ = send("ann", "NEXT")
    expect send("ann", "CONFIRM 1 GBR1") == "OK"
    move_line(20)
    reply = simulate(() => send("officer", "RETIME 1"))

    wait(slow_save)
    reconnect(["officer"])
    retimed = "OK 1\n1 1200 7 30 confirmed GBR1"
    listed = send("officer", "BLIPS")
    expect listed == retimed
      or (listed == "OK 1\n1 1000 7 30 confirmed GBR1" and reply != "OK 1200")
    expect send("officer", "RETIME 1\nBLIPS") == "OK 1200\n{retimed}"
  })
}

test "whatever fails, a blip is retimed and reopened together, or neither" {
  with_blips([1000, 2100], () => {
    _ = send("ann", "NEXT")
    send_all("ann", ["CONFIRM 1 GBR1", "RELEASE"])
    move_line(10)
    reply = simulate(() => send("officer", "RETIME 1"))

    wait(slow_save)
    reconnect(["bo"])
    outcome = (send("bo", "FINISHES"), send("bo", "NEXT"))
    was_saved = outcome == ("OK 0 pending=2", "OK 2\n1 1100 7 30 pending\n2 2100 7 30 pending")
    was_dropped = outcome == ("OK 1 pending=1\n1 GBR1 1000", "OK 1\n2 2100 7 30 pending")
    expect was_saved or (was_dropped and not reply.starts_with("OK"))
  })
}

test "a slow save keeps the group with its sighter until the verdict is in" {
  with_blips([1000], () => {
    _ = send("ann", "NEXT")
    expect send("bo", "NEXT") == ""
    set_disk_fault(:slow(each(700ms, 50s, 200s)))
    expect send("ann", "CONFIRM 1 GBR1") == ""
    close("ann")
    expect send("officer", "FINISHES") == "OK 0 pending=1"

    wait(5m)
    expect receive("bo") == ""
    expect send("officer", "FINISHES") == "OK 1 pending=0\n1 GBR1 1000"
  })
}
