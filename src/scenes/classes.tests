// Adding classes, and entering and moving their boats.
import server/scenarios { power_loss, start }
import ../helpers { ids, reconnect, send, send_all, send_at_once, sign_in, with_blips, with_server }

with scenarios

test "there's room for 50 classes, counting MAIN, and they survive a power failure" {
  with_server(() => {
    for number in 1..50 { expect send("officer", "CLASS C{number}") == "OK" }
    power_loss()
    start([])
    reconnect(["officer"])

    expect send("officer", "CLASS C50") == "ERR full"
    expect send("officer", "START 0 C50") == "ERR no_class"
    send_all("officer", ["CLASS main", "CLASS c49", "START 0 C49"])
  })
}

test "an unknown class is refused, but only after a bad argument or the wrong role" {
  with_server(() => {
    for request in [
      "ENTER A 1 SLOW", "MOVE A SLOW", "START 0 SLOW", "FINISHES SLOW", "RESULTS SLOW",
      "BOATS SLOW",
    ] {
      expect send("officer", request) == "ERR no_class"
    }

    expect send("officer", "ENTER A 0 SLOW") == "ERR bad"
    expect send("tracker", "ENTER A 1 SLOW") == "ERR forbidden"
  })
}

test "a second boat with one sail number is refused, and the first stays as it was" {
  with_server(() => {
    send_all("officer", ["CLASS SLOW", "ENTER 42 1 MAIN"])
    expect send("officer", "ENTER 42 0.5 SLOW") == "ERR exists"
    expect send("officer", "BOATS") == "OK 1\n42 MAIN 1.000000 out"
  })
}

test "when two officers enter one sail number in two classes at once, just one boat is entered" {
  with_server(() => {
    sign_in(["officer 2"])
    expect send("officer", "CLASS SLOW") == "OK"
    replies = send_at_once([("officer", "ENTER 42 1 MAIN"), ("officer 2", "ENTER 42 2 SLOW")])

    outcome = (replies[0], replies[1], send("tracker", "BOATS"))
    expect outcome == ("OK", "ERR exists", "OK 1\n42 MAIN 1.000000 out")
      or outcome == ("ERR exists", "OK", "OK 1\n42 SLOW 2.000000 out")
  })
}

test "classes finish in one group, but are timed, placed and tied apart" {
  with_blips([310_000, 310_500, 311_000], () => {
    send_all("officer", ["CLASS SLOW", "START 0", "START 300000 SLOW", "REPORTED 400000"])
    send_all("officer", [
      "MOVE IRL2 SLOW",
      "MOVE USA3 SLOW",
      "ENTER USA3 0.95",
      "ENTER GBR1 0.033871",
    ])
    expect ids(send("ann", "NEXT")) == ["1", "2", "3"]
    send_all("ann", ["CONFIRM 1 GBR1", "CONFIRM 2 IRL2", "CONFIRM 3 USA3"])
    expect send("ann", "RESULTS") == "OK 1 pending=0\n1 GBR1 10500"
    expect send("ann", "RESULTS SLOW") == "OK 2 pending=0\n1 USA3 10450\n2 IRL2 10500"
    expect send("ann", "FINISHES MAIN") == "OK 1 pending=0\n1 GBR1 310000"
    expect send("ann", "FINISHES SLOW") == "OK 2 pending=0\n1 IRL2 310500\n2 USA3 311000"
  })
}

test "when a boat is moved, confirmed and has its new start put back at once, one is refused" {
  with_blips([1000], () => {
    sign_in(["officer 2"])
    send_all("officer", ["CLASS SLOW", "START 0", "START 500 SLOW"])
    _ = send("ann", "NEXT")
    replies = send_at_once([
      ("officer", "MOVE GBR1 SLOW"),
      ("officer 2", "START 1001 SLOW"),
      ("ann", "CONFIRM 1 GBR1"),
    ])

    outcome = (replies.join(", "), send("bo", "RESULTS\nRESULTS SLOW"))
    expect outcome == ("ERR early, OK, OK", "OK 1 pending=0\n1 GBR1 1000\nOK 0 pending=0")
      or outcome == ("OK, ERR early, OK", "OK 0 pending=0\nOK 1 pending=0\n1 GBR1 500")
      or outcome == ("OK, OK, ERR early", "OK 0 pending=1\nOK 0 pending=1")
  })
}
