// Confirming, rejecting, skipping and reopening a blip.
import server/scenarios { checkpoint, close, write_bytes }
import ../helpers {
  ids, orders_logged, receive, send, send_all, send_at_once, short_blip, with_blips,
}

with scenarios

test "only the sighter who holds a blip can decide it, and each verdict is logged" {
  with_blips([1000, 1500, 9000], () => {
    expect send("ann", "CONFIRM 1 GBR1") == "ERR not_held"
    expect ids(send("ann", "NEXT")) == ["1", "2"]
    expect ids(send("bo", "NEXT")) == ["3"]

    since = checkpoint()
    expect send("bo", "CONFIRM 1 USA3") == "ERR not_held"
    expect send("bo", "REJECT 1") == "ERR not_held"
    expect send("ann", "CONFIRM 1 gbr1") == "OK"
    expect send("ann", "REJECT 2") == "OK"
    expect since.log_lines() == [
      `info: finish confirmed blip=1 crossing=1000 by="ann" sail="GBR1"`,
      `info: blip rejected blip=2 crossing=1500 by="ann"`,
    ]

    expect send("ann", "NEXT") == ""
  })
}

test "a sighter who has let go of a group can't decide it" {
  with_blips([1000], () => {
    expect ids(send("ann", "NEXT")) == ["1"]
    expect send("ann", "RELEASE") == "OK"
    expect send("ann", "CONFIRM 1 GBR1") == "ERR not_held"
  })
}

test "a confirmation that's cut off can't confirm a boat with a shorter sail number" {
  with_blips([1000], () => {
    expect send("officer", "ENTER GBR12 1") == "OK"
    _ = send("ann", "NEXT")
    _ = write_bytes("ann", "CONFIRM 1 GBR1", 1s)
    close("ann")
    expect send("bo", "NEXT") == "OK 1\n1 1000 7 30 pending"
  })
}

test "when the start is moved past a finish as it's confirmed, just one of them is saved" {
  with_blips([1000], () => {
    expect send("officer", "START 0") == "OK"
    _ = send("ann", "NEXT")
    replies = send_at_once([("officer", "START 1001"), ("ann", "CONFIRM 1 GBR1")])

    outcome = (replies[0], replies[1], send("bo", "RESULTS"))
    expect outcome == ("OK", "ERR early", "OK 0 pending=1")
      or outcome == ("ERR early", "OK", "OK 1 pending=0\n1 GBR1 1000")
  })
}

test "a verdict survives the other changes that are saved at the same time" {
  with_blips([1000], () => {
    _ = send("ann", "NEXT")
    replies = send_at_once([
      ("ann", "CONFIRM 1 GBR1"),
      ("tracker", short_blip(1, 1000)),
      ("officer", "ENTER GBR1 2\nSTART 0"),
    ])
    expect replies == ["OK", "OK 1000", "OK\nOK"]
    expect send("bo", "RESULTS") == "OK 1 pending=0\n1 GBR1 2000"
  })
}

test "when two sighters confirm the same boat at once, it finishes once" {
  with_blips([1000, 9000], () => {
    for sighter in ["ann", "bo"] { _ = send(sighter, "NEXT") }
    replies = send_at_once([("ann", "CONFIRM 1 GBR1"), ("bo", "CONFIRM 2 GBR1")])
    expect replies.sorted() == ["ERR finished", "OK"]
  })
}

test "an officer can send a decided blip back to the sighters" {
  with_blips([1000], () => {
    expect ids(send("ann", "NEXT")) == ["1"]
    expect send("ann", "CONFIRM 1 GBR1") == "OK"
    expect send("ann", "NEXT") == ""
    expect send("officer", "REOPEN 2") == "ERR no_blip"
    expect send("officer", "REOPEN 1") == "OK"
    expect receive("ann") == "OK 1\n1 1000 7 30 pending"
  })
}

// ## Skipping

test "only the holder can skip a blip, which is logged, and it keeps its group" {
  with_blips([1000, 9000], () => {
    for sighter in ["ann", "bo"] { _ = send(sighter, "NEXT") }
    since = checkpoint()
    for sighter in ["bo", "cy"] { expect send(sighter, "SKIP 1") == "ERR not_held" }
    send_all("ann", ["SKIP 1", "REJECT 1"])
    expect since.log_lines() == [
      `info: blip skipped blip=1 crossing=1000 by="ann"`,
      `info: blip rejected blip=1 crossing=1000 by="ann"`,
    ]
  })
}

test "a skipped blip goes to no sighter, and counts as pending, until it's reopened" {
  with_blips([1000], () => {
    expect send("officer", "START 0") == "OK"
    _ = send("ann", "NEXT")
    expect send("bo", "NEXT") == ""
    expect send("ann", "SKIP 1\nNEXT") == "OK"
    expect receive("bo") == ""
    expect send("officer", "BLIPS\nFINISHES\nRESULTS")
      == "OK 1\n1 1000 7 30 skipped\nOK 0 pending=1\nOK 0 pending=1"

    expect send("officer", "REOPEN 1") == "OK"
    expect receive("bo") == "OK 1\n1 1000 7 30 pending"
  })
}

test "skipping a confirmed blip takes away its result, and frees its sail number" {
  with_blips([1000, 9000], () => {
    for sighter in ["ann", "bo"] { _ = send(sighter, "NEXT") }
    expect send("ann", "CONFIRM 1 GBR1") == "OK"
    expect send("bo", "CONFIRM 2 GBR1") == "ERR finished"
    expect send("ann", "SKIP 1") == "OK"
    expect send("bo", "CONFIRM 2 GBR1") == "OK"
    expect send("bo", "FINISHES") == "OK 1 pending=1\n1 GBR1 9000"
  })
}

test "when a blip is skipped as it's reopened, it goes out again only if it's left pending" {
  with_blips([1000], () => {
    _ = send("ann", "NEXT")
    expect send("bo", "NEXT") == ""
    replies = send_at_once([("ann", "SKIP 1\nRELEASE"), ("officer", "REOPEN 1")])
    expect replies == ["OK\nOK", "OK"]

    pending = "OK 1\n1 1000 7 30 pending"
    outcome = (send("officer", "BLIPS"), receive("bo"))
    expect outcome == (pending, pending) or outcome == ("OK 1\n1 1000 7 30 skipped", "")
  })
}

// ## The order of a close finish

test "the order of a close finish is logged once it's decided, and again after a correction" {
  with_blips([1200, 1000, 1200], () => {
    _ = send("ann", "NEXT")
    since = checkpoint()
    send_all("ann", ["CONFIRM 1 USA3", "CONFIRM 2 IRL2", "CONFIRM 3 GBR1", "REJECT 3", "REJECT 1"])
    expect orders_logged(since) == [
      `group=2 place=1 of=3 sail="IRL2" crossing=1000 tie=false`,
      `group=2 place=2 of=3 sail="GBR1" crossing=1200 tie=true`,
      `group=2 place=2 of=3 sail="USA3" crossing=1200 tie=true`,
      `group=2 place=1 of=2 sail="IRL2" crossing=1000 tie=false`,
      `group=2 place=2 of=2 sail="USA3" crossing=1200 tie=false`,
    ]
  })
}

test "the order of a close finish isn't logged while any of its blips is skipped" {
  with_blips([1000, 1100, 1200], () => {
    _ = send("ann", "NEXT")
    since = checkpoint()
    send_all("ann", ["SKIP 1", "CONFIRM 2 IRL2", "CONFIRM 3 USA3", "SKIP 1"])
    expect not since.was_logged("close finish ordered")

    expect send("ann", "REJECT 1") == "OK"
    expect since.was_logged("close finish ordered")
  })
}
