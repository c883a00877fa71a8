// Working out a blip's time again, after the line has been corrected.
import tasks
import server/scenarios { checkpoint, set_disk_fault, wait, write_bytes, DiskFault }
import ../helpers {
  move_line, receive, send, send_all, send_at_once, short_blip, sign_in, with_blips,
}

with scenarios

test "each retiming that's accepted is logged with both times, and no order is logged again" {
  with_blips([1000, 1100], () => {
    _ = send("ann", "NEXT")
    send_all("ann", ["CONFIRM 1 GBR1", "CONFIRM 2 IRL2"])
    since = checkpoint()
    move_line(31)
    expect send("officer", "RETIME 1\nRETIME 3") == "ERR no_crossing\nERR no_blip"
    move_line(20)
    expect send("officer", "RETIME 1\nRETIME 1") == "OK 1200\nOK 1200"
    expect send("ann", "RETIME 2") == "ERR forbidden"
    expect since.log_lines() == [
      `info: blip retimed blip=1 old=1000 new=1200 by="officer"`,
      `info: blip retimed blip=1 old=1200 new=1200 by="officer"`,
    ]

    set_disk_fault(:full)
    expect send("officer", "RETIME 2") == "ERR down"
    expect not since.was_logged("blip=2")
  })
}

test "a confirmed boat isn't retimed to before its start, until that's corrected or it's reopened" {
  with_blips([1000], () => {
    expect send("officer", "START 950") == "OK"
    _ = send("ann", "NEXT")
    expect send("ann", "CONFIRM 1 GBR1") == "OK"
    move_line(-10)
    expect send("officer", "RETIME 1\nRESULTS") == "ERR early\nOK 1 pending=0\n1 GBR1 50"

    (remedy, reply) = each(("START 900", "OK"), ("REOPEN 1", "ERR early"))
    expect send("officer", "{remedy}\nRETIME 1") == "OK\nOK 900"
    expect send("ann", "CONFIRM 1 GBR1") == reply
  })
}

test "a blip that's retimed away from a held group goes to a waiting sighter" {
  with_blips([1000], () => {
    for sighter in ["ann", "bo"] { _ = send(sighter, "NEXT") }
    expect send("tracker", short_blip(2, 2000)) == "OK 2000"
    move_line(1)
    expect receive("bo") == ""
    expect send("officer", "RETIME 2") == "OK 2010"
    expect receive("bo") == "OK 1\n2 2010 7 30 pending"
  })
}

test "a held blip isn't retimed to near another, but that one can be retimed to near it" {
  with_blips([1000, 2100], () => {
    for sighter in ["ann", "bo", "cy"] { _ = send(sighter, "NEXT") }
    send_all("bo", ["CONFIRM 2 IRL2", "RELEASE"])
    since = checkpoint()
    move_line(10)
    expect send("officer", "RETIME 1") == "ERR held"
    move_line(-10)
    expect send("officer", "RETIME 2") == "OK 2000 reopened"
    expect since.log_lines() == [
      `info: blip retimed blip=2 old=2100 new=2000 by="officer"`,
      `info: blip reopened blip=2 crossing=2000 by="officer"`,
    ]

    expect send("ann", "CONFIRM 1 GBR1") == "OK"
    expect receive("cy") == ""
    expect send("ann", "RELEASE") == "OK"
    expect receive("cy") == "OK 2\n1 1000 7 30 confirmed GBR1\n2 2000 7 30 pending"
  })
}

test "a blip isn't handed out while it's being retimed, and is once that's saved or has failed" {
  with_blips([1000, 2100, 9000], () => {
    _ = send("ann", "NEXT")
    send_all("ann", ["CONFIRM 1 GBR1", "RELEASE"])
    move_line(-10)
    (fault, reply, group) = each(
      (DiskFault.slow(5s), "OK 2000\n", "OK 2\n1 1000 7 30 confirmed GBR1\n2 2000 7 30 pending"),
      (DiskFault.full, "ERR down\n", "OK 1\n2 2100 7 30 pending"),
    )
    set_disk_fault(fault)
    replies = tasks.all(
      () => write_bytes("officer", "RETIME 2\n", 1m).bytes(),
      () => {
        wait(1s)
        write_bytes("bo", "NEXT\n", 1m).bytes()
      },
    )
    expect replies.0 == reply and replies.1 == "{group}\n"
  })
}

test "when two officers retime a blip as it's asked for, it goes out either before or after both" {
  with_blips([1000, 2100], () => {
    sign_in(["officer 2"])
    move_line(10)
    replies = send_at_once([("officer", "RETIME 1"), ("officer 2", "RETIME 1"), ("ann", "NEXT")])
    expect replies == ["ERR held", "ERR held", "OK 1\n1 1000 7 30 pending"]
      or replies == ["OK 1100", "OK 1100", "OK 2\n1 1100 7 30 pending\n2 2100 7 30 pending"]
  })
}

test "boats that went out apart are sighted again together once a retiming makes them close" {
  with_blips([1000, 2100], () => {
    for sighter in ["ann", "bo"] { _ = send(sighter, "NEXT") }
    send_all("ann", ["CONFIRM 1 GBR1", "RELEASE"])
    send_all("bo", ["CONFIRM 2 IRL2", "RELEASE"])
    move_line(10)
    reply = send("officer", "RETIME 1")
    expect send("cy", "NEXT") == "OK 2\n1 1100 7 30 pending\n2 2100 7 30 confirmed IRL2"
    expect reply == "OK 1100 reopened"
  })
}

test "when a blip is retimed to before the start as it's confirmed, just one of them is saved" {
  with_blips([1000], () => {
    expect send("officer", "START 1000") == "OK"
    _ = send("ann", "NEXT")
    move_line(-1)
    replies = send_at_once([("officer", "RETIME 1"), ("ann", "CONFIRM 1 GBR1")])

    outcome = (replies[0], replies[1], send("bo", "BLIPS"))
    expect outcome == ("OK 990", "ERR early", "OK 1\n1 990 7 30 pending")
      or outcome == ("ERR early", "OK", "OK 1\n1 1000 7 30 confirmed GBR1")
  })
}

test "when two officers retime a blip as it's confirmed, all is kept, and the log's times join up" {
  with_blips([1000], () => {
    sign_in(["officer 2"])
    _ = send("ann", "NEXT")
    move_line(20)
    since = checkpoint()
    replies =
      send_at_once([("officer", "RETIME 1"), ("officer 2", "RETIME 1"), ("ann", "CONFIRM 1 GBR1")])
    expect replies == ["OK 1200", "OK 1200", "OK"]
    expect send("bo", "BLIPS") == "OK 1\n1 1200 7 30 confirmed GBR1"
    expect since.was_logged("old=1000 new=1200") and since.was_logged("old=1200 new=1200")
  })
}
