// How long a sighter can keep a group.
import server/scenarios { checkpoint, set_disk_fault, wait, write_bytes }
import ../helpers { expect_to_run_out, ids, ping_for, receive, send, short_blip, with_blips }

with scenarios

// ## A minute of silence

test "a holder has a minute from each request, however long it waited for its group" {
  with_blips([], () => {
    for sighter in ["ann", "bo"] { expect send(sighter, "NEXT") == "" }
    wait(5m)
    expect send("tracker", short_blip(1, 1000)) == "OK 1000"
    expect ids(receive("ann")) == ["1"]

    wait(55s)
    expect send("ann", "PING") == "OK"
    wait(55s)
    expect receive("bo") == ""
    wait(10s)
    expect receive("ann") == "BYE idle"
    expect ids(receive("bo")) == ["1"]
  })
}

test "a sighter who has finished one group can wait any time for the next" {
  with_blips([1000], () => {
    expect ids(send("ann", "NEXT")) == ["1"]
    expect send("ann", "REJECT 1\nNEXT") == "OK"
    wait(5m)
    expect send("tracker", short_blip(2, 9000)) == "OK 9000"
    expect ids(receive("ann")) == ["2"]
  })
}

// ## Five minutes without a new verdict

fn expect_ann_to_run_out(group: [Text]) {
  expect_to_run_out("ann", "bo")
  expect ids(receive("bo")) == group
}

test "a holder has five minutes from getting its group, and only an OK to a verdict adds to them" {
  with_blips([], () => {
    expect send("officer", "START 0") == "OK"
    for sighter in ["ann", "bo"] { expect send(sighter, "NEXT") == "" }
    wait(6m)
    expect send("tracker", short_blip(1, 1000)) == "OK 1000"
    expect ids(receive("ann")) == ["1"]

    ping_for(4m, ["ann"])
    (sender, request, reply) = each(
      ("ann", "PING", "OK"),
      ("ann", "RESULTS", "OK 0 pending=1"),
      ("ann", "CONFIRM 1 NZL4", "ERR no_boat"),
      ("ann", "REJECT 2", "ERR not_held"),
      ("ann", "SKIP", "ERR bad"),
      ("officer", "REOPEN 1", "OK"),
      ("officer", "RETIME 1", "OK 1000"),
      ("tracker", short_blip(1, 1000), "OK 1000"),
    )
    expect send(sender, request) == reply
    ping_for(59s, ["ann"])
    expect_ann_to_run_out(["1"])
  })
}

test "each kind of verdict starts the five minutes again" {
  with_blips([1000, 1500, 2000], () => {
    for sighter in ["ann", "bo"] { _ = send(sighter, "NEXT") }
    verdicts = each("CONFIRM 1 GBR1\nCONFIRM 2 IRL2", "REJECT 1\nREJECT 2", "SKIP 1\nSKIP 2")
    for verdict in verdicts.lines() {
      ping_for(4m, ["ann"])
      expect send("ann", verdict) == "OK"
    }

    ping_for(299s, ["ann"])
    expect_ann_to_run_out(["1", "2", "3"])
  })
}

test "a tablet that repeats a verdict loses its group five minutes after the first" {
  with_blips([1000, 1500], () => {
    for sighter in ["ann", "bo"] { _ = send(sighter, "NEXT") }
    expect send("ann", "SKIP 1") == "OK"
    ping_for(4m, ["ann"])
    expect send("ann", "SKIP 1") == "OK"
    ping_for(59s, ["ann"])
    expect_ann_to_run_out(["1", "2"])
  })
}

test "a verdict is the first on its blip even after a refused one, or one in an earlier hold" {
  with_blips([1000, 1500], () => {
    _ = send("ann", "NEXT")
    expect send("ann", "SKIP 1") == "OK"
    for sighter in ["ann", "bo"] { _ = send(sighter, "NEXT") }
    expect send("ann", "CONFIRM 1 NZL4") == "ERR no_boat"
    ping_for(4m, ["ann"])
    expect send("ann", "SKIP 1") == "OK"
    ping_for(299s, ["ann"])
    expect_ann_to_run_out(["1", "2"])
  })
}

type VerdictKind = confirm | reject | skip
data TimedVerdict { after_seconds: u8, kind: VerdictKind, is_on_first: Bool }
type TimedVerdicts = List<TimedVerdict> where it.size <= 6

test "whatever verdicts a holder gives, it has five minutes from its latest first one on a blip" (
  verdicts: TimedVerdicts,
) {
  with_blips([1000, 1500], () => {
    for sighter in ["ann", "bo"] { _ = send(sighter, "NEXT") }
    var due = checkpoint().at + 300_000, given_verdicts = Set<Int>()
    for verdict in verdicts {
      pause = Duration.from_seconds(verdict.after_seconds)
      if checkpoint().at + pause.ms() > due - 2000 { break }
      ping_for(pause, ["ann"])

      (id, sail) = if verdict.is_on_first { (1, "GBR1") } else { (2, "IRL2") }
      request = match verdict.kind {
        :confirm => "CONFIRM {id} {sail}"
        :reject => "REJECT {id}"
        :skip => "SKIP {id}"
      }

      expect send("ann", request) == "OK"
      if given_verdicts.add(id) { due = checkpoint().at + 300_000 }
    }

    // Reopening a blip leaves one for bo, and gives ann no more time.
    expect send("officer", "REOPEN 1") == "OK"
    ping_for(Duration.from_ms(due - 1000 - checkpoint().at), ["ann"])
    expect_ann_to_run_out(["1", "2"])
  })
}

test "one sighter's verdicts don't add to another's five minutes" {
  with_blips([1000, 9000], () => {
    for sighter in ["cy", "ann", "bo"] { _ = send(sighter, "NEXT") }
    ping_for(4m, ["ann", "cy"])
    expect send("cy", "REJECT 1") == "OK"
    ping_for(59s, ["ann", "cy"])
    expect_ann_to_run_out(["2"])
  })
}

test "a sighter who has given up its group has no limit, and its next has five minutes" {
  with_blips([1000], () => {
    _ = send("ann", "NEXT")
    expect send("ann", "RELEASE") == "OK"
    wait(10m)
    expect send("ann", "PING") == "OK"

    for sighter in ["ann", "bo"] { _ = send(sighter, "NEXT") }
    ping_for(299s, ["ann"])
    expect_ann_to_run_out(["1"])
  })
}

test "a verdict that's being saved as the five minutes run out finishes, and starts them again" {
  with_blips([1000, 1500], () => {
    for sighter in ["ann", "bo"] { _ = send(sighter, "NEXT") }
    ping_for(298s, ["ann"])
    set_disk_fault(:slow(5s))
    expect write_bytes("ann", "SKIP 1\n", 20s).bytes() == "OK\n"
    ping_for(299s, ["ann"])
    expect_ann_to_run_out(["1", "2"])
  })
}

test "a refusal that outlasts the five minutes is sent, but the requests behind it aren't begun" {
  with_blips([1000], () => {
    for sighter in ["ann", "bo"] { _ = send(sighter, "NEXT") }
    ping_for(298s, ["ann"])

    // The refusal has to wait for the officer's change to be saved.
    set_disk_fault(:slow(5s))
    expect send("officer", "START 1001") == ""
    reply = write_bytes("ann", "CONFIRM 1 GBR1\nREJECT 1\n", 20s)
    expect reply.bytes() == "ERR early\nBYE idle\n"
    expect reply.is_closed()
    expect receive("bo") == "OK 1\n1 1000 7 30 pending"
  })
}
