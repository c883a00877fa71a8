// The listings of finishes, results and boats, and the codes that change them.
import server/scenarios { checkpoint, set_disk_fault, wait }
import ../helpers { send, send_all, send_at_once, sign_in, with_blips, with_server }

with scenarios

test "a boat has a result only while it's confirmed" {
  with_blips([61_000, 61_500, 61_900], () => {
    expect send("officer", "RESULTS") == "ERR no_start"
    expect send("officer", "START 1000") == "OK"
    _ = send("ann", "NEXT")
    expect send("officer", "RESULTS") == "OK 0 pending=3"

    send_all("ann", ["CONFIRM 2 IRL2", "REJECT 1"])
    expect send("officer", "RESULTS") == "OK 1 pending=1\n1 IRL2 60500"
    expect send("officer", "BLIPS")
      == "OK 3\n1 61000 7 30 rejected\n2 61500 7 30 confirmed IRL2\n3 61900 7 30 pending"

    expect send("officer", "REOPEN 2") == "OK"
    expect send("officer", "RESULTS") == "OK 0 pending=2"
  })
}

test "finishes are ordered by crossing, and results by corrected time" {
  with_blips([10_001, 10_000, 10_500], () => {
    send_all("officer", ["START 0", "ENTER USA3 0.5"])
    _ = send("ann", "NEXT")
    send_all("ann", ["CONFIRM 1 GBR1", "CONFIRM 2 IRL2", "CONFIRM 3 USA3"])
    expect send("ann", "FINISHES") == "OK 3 pending=0\n1 IRL2 10000\n2 GBR1 10001\n3 USA3 10500"
    expect send("ann", "RESULTS") == "OK 3 pending=0\n1 USA3 5250\n2 IRL2 10000\n3 GBR1 10001"
  })
}

test "equal corrected times are a tie, even though one boat crossed first" {
  with_blips([10_001, 10_000, 10_500], () => {
    // GBR1's 5000.5 ms rounds up to IRL2's 5001.
    send_all("officer", ["START 0", "ENTER GBR1 0.5", "ENTER IRL2 0.5001"])
    _ = send("ann", "NEXT")
    send_all("ann", ["CONFIRM 2 IRL2", "CONFIRM 1 GBR1", "CONFIRM 3 USA3"])
    expect send("ann", "RESULTS")
      == "OK 3 pending=0\n1 GBR1 5001 tie\n1 IRL2 5001 tie\n3 USA3 10500"
  })
}

// ## Codes

test "a code takes a boat out of the places, and clearing it gives the result back" {
  with_blips([1000, 1000, 1500], () => {
    expect send("officer", "START 0") == "OK"
    _ = send("ann", "NEXT")
    send_all("ann", ["CONFIRM 1 GBR1", "CONFIRM 2 IRL2", "CONFIRM 3 USA3"])
    sighted = send("bo", "BLIPS\nFINISHES")

    for code in ["DNS", "OCS", "DNF", "RET", "DSQ"] {
      expect send("officer", "CODE GBR1 {code}") == "OK"
      expect send("bo", "RESULTS") == "OK 3 pending=0\n1 IRL2 1000\n2 USA3 1500\n- GBR1 {code}"
      expect send("bo", "BLIPS\nFINISHES") == sighted
    }

    expect send("officer", "CODE GBR1 CLEAR") == "OK"
    expect send("bo", "RESULTS") == "OK 3 pending=0\n1 GBR1 1000 tie\n1 IRL2 1000 tie\n3 USA3 1500"
  })
}

test "boats with a code are listed by sail number, and keep it when they're moved or rated again" {
  with_server(() => {
    send_all("officer", ["CLASS SLOW", "START 0", "ENTER A2 1", "ENTER A10 1", "ENTER A1 1"])
    send_all("officer", ["CODE A2 DNS", "CODE A10 RET", "CODE A1 DNF", "ENTER A1 2"])
    expect send("officer", "RESULTS") == "OK 3 pending=0\n- A1 DNF\n- A10 RET\n- A2 DNS"

    expect send("officer", "MOVE A10 SLOW\nRESULTS SLOW") == "OK\nERR no_start"
    expect send("officer", "START 0 SLOW\nRESULTS SLOW") == "OK\nOK 1 pending=0\n- A10 RET"
    expect send("officer", "RESULTS") == "OK 2 pending=0\n- A1 DNF\n- A2 DNS"
  })
}

test "a code changes no refusal, and doesn't hide a boat from a close finish's order" {
  with_blips([1000, 1500], () => {
    send_all("officer", ["CLASS SLOW", "START 1001 SLOW", "CODE GBR1 OCS"])
    _ = send("ann", "NEXT")
    since = checkpoint()
    expect send("ann", "CONFIRM 1 GBR1") == "OK"
    expect send("ann", "CONFIRM 2 GBR1") == "ERR finished"
    expect send("officer", "START 1001\nMOVE GBR1 SLOW") == "ERR early\nERR early"

    expect send("ann", "CONFIRM 2 IRL2") == "OK"
    expect since.was_logged(`place=1 of=2 sail="GBR1"`)
  })
}

test "each code that's accepted is logged with the officer's name, and no other is" {
  with_blips([], () => {
    wait(2s)  // The store logs that it's new a second after it opens.
    since = checkpoint()
    send_all("officer", ["CODE gbr1 DSQ", "CODE IRL2 CLEAR"])
    expect send("officer", "CODE Z DSQ\nCODE Z CLEAR") == "ERR no_boat\nERR no_boat"
    expect send("ann", "CODE GBR1 CLEAR") == "ERR forbidden"
    expect since.log_lines() == [
      `info: boat coded sail="GBR1" code="DSQ" by="officer"`,
      `info: boat coded sail="IRL2" code="CLEAR" by="officer"`,
    ]

    set_disk_fault(:full)
    expect send("officer", "CODE USA3 DNF") == "ERR down"
    expect not since.was_logged("USA3")
  })
}

test "a code survives a move and a confirmation that are saved at the same time" {
  with_blips([1000], () => {
    sign_in(["officer 2"])
    send_all("officer", ["CLASS SLOW", "START 500 SLOW"])
    _ = send("ann", "NEXT")
    replies = send_at_once([
      ("officer", "CODE GBR1 DSQ"),
      ("officer 2", "MOVE GBR1 SLOW\nENTER GBR1 2"),
      ("ann", "CONFIRM 1 GBR1"),
    ])
    expect replies == ["OK", "OK\nOK", "OK"]
    expect send("bo", "RESULTS SLOW") == "OK 1 pending=0\n- GBR1 DSQ"
    expect send("officer", "CODE GBR1 CLEAR\nRESULTS SLOW") == "OK\nOK 1 pending=0\n1 GBR1 1000"
  })
}

// ## Who's still on the water

test "classes are listed by name, with MAIN among them, even if they're empty" {
  with_server(() => {
    expect send("tracker", "CLASSES\nBOATS\nBOATS MAIN") == "OK 1\nMAIN - 0 0\nOK 0\nOK 0"
    send_all("officer", ["CLASS SLOW", "CLASS J24", "CLASS 470", "START 0 J24", "ENTER A 1 470"])
    expect send("tracker", "CLASSES") == "OK 4\n470 - 1 1\nJ24 0 0 0\nMAIN - 0 0\nSLOW - 0 0"
  })
}

test "boats are listed by sail number, with six decimal places in each rating" {
  with_server(() => {
    send_all("officer", ["CLASS SLOW", "ENTER B 1000", "ENTER A2 0.000001 SLOW", "ENTER A10 1.5"])
    expect send("tracker", "BOATS")
      == "OK 3\nA10 MAIN 1.500000 out\nA2 SLOW 0.000001 out\nB MAIN 1000.000000 out"
    expect send("tracker", "BOATS slow") == "OK 1\nA2 SLOW 0.000001 out"
  })
}

test "a boat is out whenever it has neither a finish nor a code" {
  with_blips([1000], () => {
    _ = send("ann", "NEXT")
    steps: List<(Text, Text, Text)> = [
      ("ann", "CONFIRM 1 GBR1", "finished"),
      ("officer", "CODE GBR1 DSQ", "DSQ"),
      ("officer", "CODE GBR1 CLEAR", "finished"),
      ("officer", "REOPEN 1", "out"),
      ("officer", "CODE GBR1 RET", "RET"),
      ("ann", "CONFIRM 1 GBR1", "RET"),
      ("ann", "SKIP 1", "RET"),
      ("officer", "CODE GBR1 CLEAR", "out"),
    ]
    for (sender, request, status) in steps {
      expect send(sender, request) == "OK"
      expect send("bo", "BOATS").lines()[1] == "GBR1 MAIN 1.000000 {status}"
      expect send("bo", "CLASSES") == "OK 1\nMAIN - 3 {if status == "out" { 3 } else { 2 }}"
    }
  })
}
