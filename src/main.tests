// These tests run the real main on a simulated network, disk and clock.
import tasks
import server/scenarios {
  checkpoint, power_loss, send_sigterm, set_disk_fault, start, wait, write_bytes, DiskFault,
}
import ./helpers {
  ids, move_line, receive, reconnect, report_long_blip, send, send_all, send_at_once, short_blip,
  sign_in, start_with_margin, with_blips, with_server,
}

with scenarios

test "a shutdown doesn't wait for an idle client or a waiting sighter" {
  with_server(() => {
    sign_in(["ann"])
    expect send("ann", "NEXT") == ""
    since = checkpoint()
    send_sigterm()
    expect since.exit_codes() == [0]
    expect checkpoint().at - since.at < 1000
  })
}

// ## Results

test "a boat has a result only while it's confirmed" {
  with_blips([61_000, 61_500, 61_900], () => {
    expect send("officer", "RESULTS") == "ERR no_start"
    expect send("officer", "START 1000") == "OK"
    _ = send("ann", "NEXT")
    expect send("officer", "RESULTS") == "OK 0 pending=3"

    send_all("ann", ["CONFIRM 2 IRL2", "REJECT 1"])
    expect send("officer", "RESULTS") == "OK 1 pending=1\n1 IRL2 60500"
    expect send("officer", "BLIPS")
      == "OK 3\n1 61000 7 30 rejected\n2 61500 7 30 confirmed IRL2\n3 61900 7 30 pending"

    expect send("officer", "REOPEN 2") == "OK"
    expect send("officer", "RESULTS") == "OK 0 pending=2"
  })
}

test "finishes are ordered by crossing, and results by corrected time" {
  with_blips([10_001, 10_000, 10_500], () => {
    send_all("officer", ["START 0", "ENTER USA3 0.5"])
    _ = send("ann", "NEXT")
    send_all("ann", ["CONFIRM 1 GBR1", "CONFIRM 2 IRL2", "CONFIRM 3 USA3"])
    expect send("ann", "FINISHES") == "OK 3 pending=0\n1 IRL2 10000\n2 GBR1 10001\n3 USA3 10500"
    expect send("ann", "RESULTS") == "OK 3 pending=0\n1 USA3 5250\n2 IRL2 10000\n3 GBR1 10001"
  })
}

test "equal corrected times are a tie, even though one boat crossed first" {
  with_blips([10_001, 10_000, 10_500], () => {
    // GBR1's 5000.5 ms rounds up to IRL2's 5001.
    send_all("officer", ["START 0", "ENTER GBR1 0.5", "ENTER IRL2 0.5001"])
    _ = send("ann", "NEXT")
    send_all("ann", ["CONFIRM 2 IRL2", "CONFIRM 1 GBR1", "CONFIRM 3 USA3"])
    expect send("ann", "RESULTS")
      == "OK 3 pending=0\n1 GBR1 5001 tie\n1 IRL2 5001 tie\n3 USA3 10500"
  })
}

// ## Classes

test "there's room for 50 classes, counting MAIN, and they survive a power failure" {
  with_server(() => {
    for number in 1..50 { expect send("officer", "CLASS C{number}") == "OK" }
    power_loss()
    start([])
    reconnect(["officer"])

    expect send("officer", "CLASS C50") == "ERR full"
    expect send("officer", "START 0 C50") == "ERR no_class"
    send_all("officer", ["CLASS main", "CLASS c49", "START 0 C49"])
  })
}

test "an unknown class is refused, but only after a bad argument or the wrong role" {
  with_server(() => {
    for request in [
      "ENTER A 1 SLOW", "MOVE A SLOW", "START 0 SLOW", "FINISHES SLOW", "RESULTS SLOW",
      "BOATS SLOW",
    ] {
      expect send("officer", request) == "ERR no_class"
    }

    expect send("officer", "ENTER A 0 SLOW") == "ERR bad"
    expect send("tracker", "ENTER A 1 SLOW") == "ERR forbidden"
  })
}

test "a second boat with one sail number is refused, and the first stays as it was" {
  with_server(() => {
    send_all("officer", ["CLASS SLOW", "ENTER 42 1 MAIN"])
    expect send("officer", "ENTER 42 0.5 SLOW") == "ERR exists"
    expect send("officer", "BOATS") == "OK 1\n42 MAIN 1.000000 out"
  })
}

test "when two officers enter one sail number in two classes at once, just one boat is entered" {
  with_server(() => {
    sign_in(["officer 2"])
    expect send("officer", "CLASS SLOW") == "OK"
    replies = send_at_once([("officer", "ENTER 42 1 MAIN"), ("officer 2", "ENTER 42 2 SLOW")])

    outcome = (replies[0], replies[1], send("tracker", "BOATS"))
    expect outcome == ("OK", "ERR exists", "OK 1\n42 MAIN 1.000000 out")
      or outcome == ("ERR exists", "OK", "OK 1\n42 SLOW 2.000000 out")
  })
}

test "classes finish in one group, but are timed, placed and tied apart" {
  with_blips([310_000, 310_500, 311_000], () => {
    send_all("officer", ["CLASS SLOW", "START 0", "START 300000 SLOW", "REPORTED 400000"])
    send_all("officer", [
      "MOVE IRL2 SLOW",
      "MOVE USA3 SLOW",
      "ENTER USA3 0.95",
      "ENTER GBR1 0.033871",
    ])
    expect ids(send("ann", "NEXT")) == ["1", "2", "3"]
    send_all("ann", ["CONFIRM 1 GBR1", "CONFIRM 2 IRL2", "CONFIRM 3 USA3"])
    expect send("ann", "RESULTS") == "OK 1 pending=0\n1 GBR1 10500"
    expect send("ann", "RESULTS SLOW") == "OK 2 pending=0\n1 USA3 10450\n2 IRL2 10500"
    expect send("ann", "FINISHES MAIN") == "OK 1 pending=0\n1 GBR1 310000"
    expect send("ann", "FINISHES SLOW") == "OK 2 pending=0\n1 IRL2 310500\n2 USA3 311000"
  })
}

test "when a boat is moved, confirmed and has its new start put back at once, one is refused" {
  with_blips([1000], () => {
    sign_in(["officer 2"])
    send_all("officer", ["CLASS SLOW", "START 0", "START 500 SLOW"])
    _ = send("ann", "NEXT")
    replies = send_at_once([
      ("officer", "MOVE GBR1 SLOW"),
      ("officer 2", "START 1001 SLOW"),
      ("ann", "CONFIRM 1 GBR1"),
    ])

    outcome = (replies.join(", "), send("bo", "RESULTS\nRESULTS SLOW"))
    expect outcome == ("ERR early, OK, OK", "OK 1 pending=0\n1 GBR1 1000\nOK 0 pending=0")
      or outcome == ("OK, ERR early, OK", "OK 0 pending=0\nOK 1 pending=0\n1 GBR1 500")
      or outcome == ("OK, OK, ERR early", "OK 0 pending=1\nOK 0 pending=1")
  })
}

// ## Codes

test "a code takes a boat out of the places, and clearing it gives the result back" {
  with_blips([1000, 1000, 1500], () => {
    expect send("officer", "START 0") == "OK"
    _ = send("ann", "NEXT")
    send_all("ann", ["CONFIRM 1 GBR1", "CONFIRM 2 IRL2", "CONFIRM 3 USA3"])
    sighted = send("bo", "BLIPS\nFINISHES")

    for code in ["DNS", "OCS", "DNF", "RET", "DSQ"] {
      expect send("officer", "CODE GBR1 {code}") == "OK"
      expect send("bo", "RESULTS") == "OK 3 pending=0\n1 IRL2 1000\n2 USA3 1500\n- GBR1 {code}"
      expect send("bo", "BLIPS\nFINISHES") == sighted
    }

    expect send("officer", "CODE GBR1 CLEAR") == "OK"
    expect send("bo", "RESULTS") == "OK 3 pending=0\n1 GBR1 1000 tie\n1 IRL2 1000 tie\n3 USA3 1500"
  })
}

test "boats with a code are listed by sail number, and keep it when they're moved or rated again" {
  with_server(() => {
    send_all("officer", ["CLASS SLOW", "START 0", "ENTER A2 1", "ENTER A10 1", "ENTER A1 1"])
    send_all("officer", ["CODE A2 DNS", "CODE A10 RET", "CODE A1 DNF", "ENTER A1 2"])
    expect send("officer", "RESULTS") == "OK 3 pending=0\n- A1 DNF\n- A10 RET\n- A2 DNS"

    expect send("officer", "MOVE A10 SLOW\nRESULTS SLOW") == "OK\nERR no_start"
    expect send("officer", "START 0 SLOW\nRESULTS SLOW") == "OK\nOK 1 pending=0\n- A10 RET"
    expect send("officer", "RESULTS") == "OK 2 pending=0\n- A1 DNF\n- A2 DNS"
  })
}

test "a code changes no refusal, and doesn't hide a boat from a close finish's order" {
  with_blips([1000, 1500], () => {
    send_all("officer", ["CLASS SLOW", "START 1001 SLOW", "CODE GBR1 OCS"])
    _ = send("ann", "NEXT")
    since = checkpoint()
    expect send("ann", "CONFIRM 1 GBR1") == "OK"
    expect send("ann", "CONFIRM 2 GBR1") == "ERR finished"
    expect send("officer", "START 1001\nMOVE GBR1 SLOW") == "ERR early\nERR early"

    expect send("ann", "CONFIRM 2 IRL2") == "OK"
    expect since.was_logged(`place=1 of=2 sail="GBR1"`)
  })
}

test "each code that's accepted is logged with the officer's name, and no other is" {
  with_blips([], () => {
    wait(2s)  // The store logs that it's new a second after it opens.
    since = checkpoint()
    send_all("officer", ["CODE gbr1 DSQ", "CODE IRL2 CLEAR"])
    expect send("officer", "CODE Z DSQ\nCODE Z CLEAR") == "ERR no_boat\nERR no_boat"
    expect send("ann", "CODE GBR1 CLEAR") == "ERR forbidden"
    expect since.log_lines() == [
      `info: boat coded sail="GBR1" code="DSQ" by="officer"`,
      `info: boat coded sail="IRL2" code="CLEAR" by="officer"`,
    ]

    set_disk_fault(:full)
    expect send("officer", "CODE USA3 DNF") == "ERR down"
    expect not since.was_logged("USA3")
  })
}

test "a code survives a move and a confirmation that are saved at the same time" {
  with_blips([1000], () => {
    sign_in(["officer 2"])
    send_all("officer", ["CLASS SLOW", "START 500 SLOW"])
    _ = send("ann", "NEXT")
    replies = send_at_once([
      ("officer", "CODE GBR1 DSQ"),
      ("officer 2", "MOVE GBR1 SLOW\nENTER GBR1 2"),
      ("ann", "CONFIRM 1 GBR1"),
    ])
    expect replies == ["OK", "OK\nOK", "OK"]
    expect send("bo", "RESULTS SLOW") == "OK 1 pending=0\n- GBR1 DSQ"
    expect send("officer", "CODE GBR1 CLEAR\nRESULTS SLOW") == "OK\nOK 1 pending=0\n1 GBR1 1000"
  })
}

// ## Who's still on the water

test "classes are listed by name, with MAIN among them, even if they're empty" {
  with_server(() => {
    expect send("tracker", "CLASSES\nBOATS\nBOATS MAIN") == "OK 1\nMAIN - 0 0\nOK 0\nOK 0"
    send_all("officer", ["CLASS SLOW", "CLASS J24", "CLASS 470", "START 0 J24", "ENTER A 1 470"])
    expect send("tracker", "CLASSES") == "OK 4\n470 - 1 1\nJ24 0 0 0\nMAIN - 0 0\nSLOW - 0 0"
  })
}

test "boats are listed by sail number, with six decimal places in each rating" {
  with_server(() => {
    send_all("officer", ["CLASS SLOW", "ENTER B 1000", "ENTER A2 0.000001 SLOW", "ENTER A10 1.5"])
    expect send("tracker", "BOATS")
      == "OK 3\nA10 MAIN 1.500000 out\nA2 SLOW 0.000001 out\nB MAIN 1000.000000 out"
    expect send("tracker", "BOATS slow") == "OK 1\nA2 SLOW 0.000001 out"
  })
}

test "a boat is out whenever it has neither a finish nor a code" {
  with_blips([1000], () => {
    _ = send("ann", "NEXT")
    steps: List<(Text, Text, Text)> = [
      ("ann", "CONFIRM 1 GBR1", "finished"),
      ("officer", "CODE GBR1 DSQ", "DSQ"),
      ("officer", "CODE GBR1 CLEAR", "finished"),
      ("officer", "REOPEN 1", "out"),
      ("officer", "CODE GBR1 RET", "RET"),
      ("ann", "CONFIRM 1 GBR1", "RET"),
      ("ann", "SKIP 1", "RET"),
      ("officer", "CODE GBR1 CLEAR", "out"),
    ]
    for (sender, request, status) in steps {
      expect send(sender, request) == "OK"
      expect send("bo", "BOATS").lines()[1] == "GBR1 MAIN 1.000000 {status}"
      expect send("bo", "CLASSES") == "OK 1\nMAIN - 3 {if status == "out" { 3 } else { 2 }}"
    }
  })
}

// ## Retiming

test "each retiming that's accepted is logged with both times, and no order is logged again" {
  with_blips([1000, 1100], () => {
    _ = send("ann", "NEXT")
    send_all("ann", ["CONFIRM 1 GBR1", "CONFIRM 2 IRL2"])
    since = checkpoint()
    move_line(31)
    expect send("officer", "RETIME 1\nRETIME 3") == "ERR no_crossing\nERR no_blip"
    move_line(20)
    expect send("officer", "RETIME 1\nRETIME 1") == "OK 1200\nOK 1200"
    expect send("ann", "RETIME 2") == "ERR forbidden"
    expect since.log_lines() == [
      `info: blip retimed blip=1 old=1000 new=1200 by="officer"`,
      `info: blip retimed blip=1 old=1200 new=1200 by="officer"`,
    ]

    set_disk_fault(:full)
    expect send("officer", "RETIME 2") == "ERR down"
    expect not since.was_logged("blip=2")
  })
}

test "a confirmed boat isn't retimed to before its start, until that's corrected or it's reopened" {
  with_blips([1000], () => {
    expect send("officer", "START 950") == "OK"
    _ = send("ann", "NEXT")
    expect send("ann", "CONFIRM 1 GBR1") == "OK"
    move_line(-10)
    expect send("officer", "RETIME 1\nRESULTS") == "ERR early\nOK 1 pending=0\n1 GBR1 50"

    (remedy, reply) = each(("START 900", "OK"), ("REOPEN 1", "ERR early"))
    expect send("officer", "{remedy}\nRETIME 1") == "OK\nOK 900"
    expect send("ann", "CONFIRM 1 GBR1") == reply
  })
}

test "a blip that's retimed away from a held group goes to a waiting sighter" {
  with_blips([1000], () => {
    for sighter in ["ann", "bo"] { _ = send(sighter, "NEXT") }
    expect send("tracker", short_blip(2, 2000)) == "OK 2000"
    move_line(1)
    expect receive("bo") == ""
    expect send("officer", "RETIME 2") == "OK 2010"
    expect receive("bo") == "OK 1\n2 2010 7 30 pending"
  })
}

test "a held blip isn't retimed to near another, but that one can be retimed to near it" {
  with_blips([1000, 2100], () => {
    for sighter in ["ann", "bo", "cy"] { _ = send(sighter, "NEXT") }
    send_all("bo", ["CONFIRM 2 IRL2", "RELEASE"])
    since = checkpoint()
    move_line(10)
    expect send("officer", "RETIME 1") == "ERR held"
    move_line(-10)
    expect send("officer", "RETIME 2") == "OK 2000 reopened"
    expect since.log_lines() == [
      `info: blip retimed blip=2 old=2100 new=2000 by="officer"`,
      `info: blip reopened blip=2 crossing=2000 by="officer"`,
    ]

    expect send("ann", "CONFIRM 1 GBR1") == "OK"
    expect receive("cy") == ""
    expect send("ann", "RELEASE") == "OK"
    expect receive("cy") == "OK 2\n1 1000 7 30 confirmed GBR1\n2 2000 7 30 pending"
  })
}

test "a blip isn't handed out while it's being retimed, and is once that's saved or has failed" {
  with_blips([1000, 2100, 9000], () => {
    _ = send("ann", "NEXT")
    send_all("ann", ["CONFIRM 1 GBR1", "RELEASE"])
    move_line(-10)
    (fault, reply, group) = each(
      (DiskFault.slow(5s), "OK 2000\n", "OK 2\n1 1000 7 30 confirmed GBR1\n2 2000 7 30 pending"),
      (DiskFault.full, "ERR down\n", "OK 1\n2 2100 7 30 pending"),
    )
    set_disk_fault(fault)
    replies = tasks.all(
      () => write_bytes("officer", "RETIME 2\n", 1m).bytes(),
      () => {
        wait(1s)
        write_bytes("bo", "NEXT\n", 1m).bytes()
      },
    )
    expect replies.0 == reply and replies.1 == "{group}\n"
  })
}

test "when two officers retime a blip as it's asked for, it goes out either before or after both" {
  with_blips([1000, 2100], () => {
    sign_in(["officer 2"])
    move_line(10)
    replies = send_at_once([("officer", "RETIME 1"), ("officer 2", "RETIME 1"), ("ann", "NEXT")])
    expect replies == ["ERR held", "ERR held", "OK 1\n1 1000 7 30 pending"]
      or replies == ["OK 1100", "OK 1100", "OK 2\n1 1100 7 30 pending\n2 2100 7 30 pending"]
  })
}

test "boats that went out apart are sighted again together once a retiming makes them close" {
  with_blips([1000, 2100], () => {
    for sighter in ["ann", "bo"] { _ = send(sighter, "NEXT") }
    send_all("ann", ["CONFIRM 1 GBR1", "RELEASE"])
    send_all("bo", ["CONFIRM 2 IRL2", "RELEASE"])
    move_line(10)
    reply = send("officer", "RETIME 1")
    expect send("cy", "NEXT") == "OK 2\n1 1100 7 30 pending\n2 2100 7 30 confirmed IRL2"
    expect reply == "OK 1100 reopened"
  })
}

test "when a blip is retimed to before the start as it's confirmed, just one of them is saved" {
  with_blips([1000], () => {
    expect send("officer", "START 1000") == "OK"
    _ = send("ann", "NEXT")
    move_line(-1)
    replies = send_at_once([("officer", "RETIME 1"), ("ann", "CONFIRM 1 GBR1")])

    outcome = (replies[0], replies[1], send("bo", "BLIPS"))
    expect outcome == ("OK 990", "ERR early", "OK 1\n1 990 7 30 pending")
      or outcome == ("ERR early", "OK", "OK 1\n1 1000 7 30 confirmed GBR1")
  })
}

test "when two officers retime a blip as it's confirmed, all is kept, and the log's times join up" {
  with_blips([1000], () => {
    sign_in(["officer 2"])
    _ = send("ann", "NEXT")
    move_line(20)
    since = checkpoint()
    replies =
      send_at_once([("officer", "RETIME 1"), ("officer 2", "RETIME 1"), ("ann", "CONFIRM 1 GBR1")])
    expect replies == ["OK 1200", "OK 1200", "OK"]
    expect send("bo", "BLIPS") == "OK 1\n1 1200 7 30 confirmed GBR1"
    expect since.was_logged("old=1000 new=1200") and since.was_logged("old=1200 new=1200")
  })
}

// ## The tie margin

test "the tie margin can be set" {
  with_blips([], () => {
    start_with_margin(3000)
    reconnect(["tracker", "ann"])
    for i, crossing in [1000, 4000, 7001] { report_long_blip(i + 1, crossing) }
    expect ids(send("ann", "NEXT")) == ["1", "2"]
  })
}

test "a restart without the flag keeps the race's tie margin" {
  with_blips([], () => {
    start_with_margin(3000)
    reconnect(["tracker"])
    report_long_blip(1, 10_000)
    report_long_blip(2, 12_000)

    power_loss()
    start_with_margin(none)
    reconnect(["ann"])
    expect ids(send("ann", "NEXT")) == ["1", "2"]
  })
}

test "each start logs the margin in use, and any margin will do until there's a blip" {
  with_server(() => {
    starts: List<(Int?, Int)> = [(none, 1000), (0, 0), (none, 0), (3000, 3000), (none, 3000)]
    for (asked, used) in starts {
      since = checkpoint()
      start_with_margin(asked)
      expect since.log_lines().has("info: tie margin in use ms={used}")
    }
  })
}

test "a race with a blip won't start with a wider margin, and keeps its own" {
  with_blips([1000, 2001], () => {
    send_sigterm()
    since = checkpoint()
    start_with_margin(1001)
    expect since.exit_codes() == [1]
    expect since.was_logged("its tie margin of 1000 ms can't be widened to 1001 ms")

    start_with_margin(each(none, 1000))
    reconnect(["ann"])
    expect ids(send("ann", "NEXT")) == ["1"]
  })
}

test "a start that leaves the margin as it is has nothing to save" {
  with_blips([1000], () => {
    send_sigterm()
    set_disk_fault(:full)
    start_with_margin(each(none, 1000))
    reconnect(["ann"])
    expect send("ann", "BLIPS") == "OK 1\n1 1000 7 30 pending"
  })
}
