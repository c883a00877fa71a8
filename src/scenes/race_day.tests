// One race, played from start to end on one server. Each part goes on from where the last one left
// the race, so add a new part at the end.
import server/scenarios { checkpoint, kill, send_sigterm, start, write_bytes }
import ../helpers {
  expect_to_run_out, ids, move_line, orders_logged, ping_for, receive, reconnect, report_long_blip,
  send, send_all, set_line, sign_in, start_with_margin, warnings_for, with_server,
}

with scenarios

const everyone: List<Text> = ["officer", "tracker", "ann", "bo", "cy"]

test "a whole race day gets the answers that the committee expects" {
  with_server(() => {
    sign_in(["ann", "bo", "cy"])
    get_past_stuck_groups()
    score_a_second_class()
    mend_a_mistyped_line()
    catch_five_slips()
    finish_on_the_edges()
  })
}

fn crash_and_restart() {
  kill()
  start([])
  reconnect(everyone)
}

fn expect_blips(lines: [Str]) {
  listed = send("officer", "BLIPS")
  for line in lines { expect listed.lines().has(line) }
}

// Unreadable sails are set aside and come back, and a tablet on a bench loses its group.
fn get_past_stuck_groups() {
  send_all("officer", ["START 0", set_line, "REPORTED 99000"])
  send_all("officer", ["ENTER A 1", "ENTER B 1", "ENTER C 1", "ENTER D 1"])

  // A lone sighter gets past a blip.
  report_long_blip(1, 10_000)
  report_long_blip(2, 20_000)
  expect send("ann", "NEXT") == "OK 1\n1 10000 100 1000 pending"
  expect send("ann", "SKIP 1") == "OK"
  expect send("ann", "NEXT") == "OK 1\n2 20000 100 1000 pending"
  expect send("ann", "CONFIRM 2 B") == "OK"
  expect send("ann", "RESULTS") == "OK 1 pending=1\n1 B 20000"

  // Only a holder can skip a blip.
  for request in ["SKIP 1", "SKIP 99"] { expect send("ann", request) == "ERR not_held" }
  expect send("ann", "SKIP") == "ERR bad"
  expect send("officer", "SKIP 2") == "ERR forbidden"

  // The skip survives a crash, and an officer takes it back.
  crash_and_restart()
  expect send("ann", "BLIPS") == "OK 2\n1 10000 100 1000 skipped\n2 20000 100 1000 confirmed B"
  expect send("ann", "NEXT") == ""
  expect send("officer", "REOPEN 1") == "OK"
  expect receive("ann") == "OK 1\n1 10000 100 1000 pending"

  // A late neighbour brings a skipped blip out again.
  send_all("ann", ["CONFIRM 1 A", "SKIP 1"])
  expect send("ann", "FINISHES") == "OK 1 pending=1\n1 B 20000"
  expect send("ann", "NEXT") == ""
  report_long_blip(3, 10_600)
  expect receive("ann") == "OK 2\n1 10000 100 1000 skipped\n3 10600 100 1000 pending"
  since = checkpoint()
  send_all("ann", ["CONFIRM 3 A", "CONFIRM 1 C"])
  expect orders_logged(since) == [
    `group=1 place=1 of=2 sail="C" crossing=10000 tie=false`,
    `group=1 place=2 of=2 sail="A" crossing=10600 tie=false`,
  ]
  expect send("ann", "RESULTS") == "OK 3 pending=0\n1 C 10000\n2 A 10600\n3 B 20000"

  // A neighbour that's left pending brings one out too.
  report_long_blip(4, 30_000)
  report_long_blip(5, 30_400)
  expect send("ann", "NEXT") == "OK 2\n4 30000 100 1000 pending\n5 30400 100 1000 pending"
  send_all("ann", ["SKIP 4", "RELEASE"])
  expect send("ann", "RESULTS").starts_with("OK 3 pending=2\n")
  group = "OK 2\n4 30000 100 1000 skipped\n5 30400 100 1000 pending"
  expect send("bo", "NEXT") == group

  // Pings and a refusal don't keep the group.
  expect send("ann", "NEXT") == ""
  ping_for(4m, ["bo"])
  expect send("bo", "CONFIRM 5 Z") == "ERR no_boat"
  ping_for(59s, ["bo"])
  expect_to_run_out("bo", "ann")
  expect receive("ann") == group

  // A verdict does keep it.
  ping_for(4m, ["ann"])
  expect send("ann", "REJECT 5") == "OK"
  ping_for(4m, ["ann"])
  expect send("ann", "CONFIRM 4 D") == "OK"
  expect send("ann", "RESULTS") == "OK 4 pending=0\n1 C 10000\n2 A 10600\n3 B 20000\n4 D 30000"
}

// A later class is scored by itself, and boats are struck out and reinstated.
fn score_a_second_class() {
  // A new class has its own start.
  send_all("officer", ["CLASS slow", "ENTER S1 0.9 SLOW", "ENTER S2 1 slow"])
  send_all("officer", ["ENTER S3 0.95 SLOW", "ENTER E 1"])
  expect send("officer", "ENTER S4 1 SLOE") == "ERR no_class"
  expect send("officer", "RESULTS SLOW") == "ERR no_start"
  expect send("officer", "CLASSES") == "OK 2\nMAIN 0 5 1\nSLOW - 3 3"
  expect send("officer", "START 40000") == "ERR early"
  expect send("officer", "START 40000 SLOW") == "OK"

  // A blip is early by the boat's own class.
  report_long_blip(6, 35_000)
  expect send("ann", "NEXT") == "OK 1\n6 35000 100 1000 pending"
  expect send("ann", "CONFIRM 6 S1") == "ERR early"
  expect send("ann", "CONFIRM 6 Z") == "ERR no_boat"
  expect send("ann", "SKIP 6") == "OK"
  expect send("officer", "RESULTS SLOW") == "OK 0 pending=1"

  // Two classes share a close finish.
  for i, crossing in [85_000, 85_400, 90_000] { report_long_blip(i + 7, crossing) }
  expect ids(send("ann", "NEXT")) == ["7", "8"]
  since = checkpoint()
  send_all("ann", ["CONFIRM 7 S2", "CONFIRM 8 E"])
  expect orders_logged(since) == [
    `group=7 place=1 of=2 sail="S2" crossing=85000 tie=false`,
    `group=7 place=2 of=2 sail="E" crossing=85400 tie=false`,
  ]
  expect ids(send("ann", "NEXT")) == ["9"]
  expect send("ann", "CONFIRM 9 S1") == "OK"
  expect send("officer", "RESULTS SLOW") == "OK 2 pending=1\n1 S1 45000 tie\n1 S2 45000 tie"
  slow_finishes = "OK 2 pending=1\n1 S2 85000\n2 S1 90000"
  expect send("officer", "FINISHES SLOW") == slow_finishes
  first_four = "1 C 10000\n2 A 10600\n3 B 20000\n4 D 30000"
  expect send("officer", "FINISHES")
    == "OK 7 pending=1\n{first_four}\n5 S2 85000\n6 E 85400\n7 S1 90000"

  // A code takes a boat out of the results, but not out of the finishes.
  send_all("officer", ["CODE S3 RET", "CODE S1 DSQ"])
  expect send("officer", "RESULTS SLOW") == "OK 3 pending=1\n1 S2 45000\n- S1 DSQ\n- S3 RET"
  expect send("officer", "FINISHES SLOW") == slow_finishes
  expect send("officer", "CODE Z DSQ") == "ERR no_boat"
  expect send("officer", "CODE S2 XYZ") == "ERR bad"
  for request in ["CODE S2 DSQ", "CLASS X"] { expect send("ann", request) == "ERR forbidden" }

  // A boat moves, and another is rated again.
  expect send("officer", "ENTER D 2 SLOW\nENTER E 0.5 SLOW") == "ERR exists\nERR exists"
  expect send("officer", "MOVE D SLOW") == "ERR early"
  send_all("officer", ["MOVE E SLOW", "ENTER E 0.5", "ENTER S2 1.1"])
  expect send("officer", "RESULTS SLOW")
    == "OK 4 pending=1\n1 E 22700\n2 S2 49500\n- S1 DSQ\n- S3 RET"
  expect send("officer", "RESULTS") == "OK 4 pending=1\n{first_four}"

  // It all survives a crash.
  send_all("officer", ["CLASS SLOW", "CODE S3 CLEAR"])
  crash_and_restart()
  expect send("officer", "BOATS SLOW")
    == "OK 4\nE SLOW 0.500000 finished\nS1 SLOW 0.900000 DSQ\n"
      + "S2 SLOW 1.100000 finished\nS3 SLOW 0.950000 out"
  expect send("officer", "CLASSES") == "OK 2\nMAIN 0 4 0\nSLOW 40000 4 1"

  // A start is corrected, and a boat is reinstated.
  expect send("officer", "START 85001 SLOW") == "ERR early"
  send_all("officer", ["START 41000 SLOW", "CODE S1 CLEAR"])
  expect send("officer", "RESULTS SLOW") == "OK 3 pending=1\n1 E 22200\n2 S1 44100\n3 S2 48400"
  expect send("officer", "RESULTS") == "OK 4 pending=1\n{first_four}"

  // A code outlasts a new sighting.
  send_all("officer", ["CODE A OCS", "REOPEN 3"])
  expect send("ann", "NEXT") == "OK 2\n1 10000 100 1000 confirmed C\n3 10600 100 1000 pending"
  expect send("ann", "CONFIRM 3 A") == "OK"
  expect send("officer", "RESULTS main")
    == "OK 4 pending=1\n1 C 10000\n2 B 20000\n3 D 30000\n- A OCS"
}

// Blips are retimed one by one after a mistyped line, and no boat is confirmed twice.
fn mend_a_mistyped_line() {
  // Against the same line a blip keeps its time, and only an officer can ask.
  expect send("ann", "RELEASE") == "OK"
  expect send("officer", "RETIME 2") == "OK 20000"
  expect send("officer", "RETIME 99") == "ERR no_blip"
  for request in ["RETIME", "RETIME x", "RETIME 2 20000"] {
    expect send("officer", request) == "ERR bad"
  }

  for member in ["ann", "tracker"] { expect send(member, "RETIME 2") == "ERR forbidden" }

  // Only RETIME moves a blip, and its new time is used everywhere.
  move_line(400)
  expect_blips(["2 20000 100 1000 confirmed B"])
  since = checkpoint()
  expect send("officer", "RETIME 2") == "OK 20200"
  expect since.log_lines() == [`info: blip retimed blip=2 old=20000 new=20200 by="officer"`]
  expect send("officer", "RETIME 2") == "OK 20200"
  expect send("tracker", "BLIP 2 19500 100 -1000 20500 100 1000") == "OK 20200"
  expect send("officer", "RESULTS") == "OK 4 pending=1\n1 C 10000\n2 B 20200\n3 D 30000\n- A OCS"

  // Each verdict is kept.
  expect send("officer", "RETIME 5\nRETIME 6\nRETIME 9") == "OK 30600\nOK 35200\nOK 90200"
  expect_blips([
    "4 30000 100 1000 confirmed D",
    "5 30600 100 1000 rejected",
    "6 35200 100 1000 skipped",
  ])
  expect send("officer", "RESULTS SLOW") == "OK 3 pending=1\n1 E 22200\n2 S1 44280\n3 S2 48400"

  // Two close boats change places.
  send_all("officer", ["ENTER F 1", "ENTER G 1", "LINE 0 0 90000 900"])
  expect send("tracker", "BLIP 10 94500 10000 -1000 95500 10000 1000") == "OK 95050"
  expect send("tracker", "BLIP 11 94300 80000 -1000 95300 80000 1000") == "OK 95200"
  expect ids(send("ann", "NEXT")) == ["10", "11"]
  send_all("ann", ["CONFIRM 10 F", "CONFIRM 11 G", "RELEASE"])
  move_line(0)
  expect send("officer", "RETIME 10\nRETIME 11") == "OK 95000\nOK 94800"
  expect send("officer", "FINISHES MAIN")
    == "OK 6 pending=1\n1 C 10000\n2 A 10600\n3 B 20200\n4 D 30000\n5 G 94800\n6 F 95000"

  // The fixes have to cross the present line.
  for line in ["LINE 0 1001 90000 1001", "LINE 90000 0 0 0"] {
    expect send("officer", "{line}\nRETIME 2") == "OK\nERR no_crossing"
  }

  expect_blips(["2 20200 100 1000 confirmed B"])
  move_line(1000)
  expect send("officer", "RETIME 2") == "OK 20500"

  // A new tie survives a crash.
  move_line(400)
  expect send("officer", "RETIME 11") == "OK 95000"
  crash_and_restart()
  expect send("officer", "RESULTS")
    == "OK 6 pending=1\n1 C 10000\n2 B 20500\n3 D 30000\n" + "4 F 95000 tie\n4 G 95000 tie\n- A OCS"

  // An earlier time lets a group out.
  expect send("tracker", "BLIP 12 97500 100 -1000 98500 100 1000") == "OK 98200"
  expect send("bo", "NEXT") == ""
  move_line(0)
  expect send("officer", "RETIME 12") == "OK 98000"
  expect receive("bo") == "OK 1\n12 98000 100 1000 pending"
}

// Close boats go out together, no boat or blip vanishes, the margin is kept, and a repeated verdict
// buys no time.
fn catch_five_slips() {
  // A held blip isn't retimed to near another.
  send_all("bo", ["REJECT 12", "RELEASE"])
  send_all("officer", ["ENTER H 1", "ENTER J 1", "REPORTED 200000", "LINE 0 0 90000 9000"])
  expect send("tracker", "BLIP 13 98000 10000 -4000 102000 10000 4000") == "OK 100500"
  expect send("tracker", "BLIP 14 98300 35000 -4000 102300 35000 4000") == "OK 102050"
  expect ids(send("ann", "NEXT")) == ["13"]
  expect ids(send("bo", "NEXT")) == ["14"]
  move_line(0)
  expect send("officer", "RETIME 13\nRETIME 14") == "OK 100000\nERR held"
  expect send("bo", "CONFIRM 14 J") == "OK"
  expect send("officer", "RETIME 14") == "ERR held"
  expect_blips(["14 102050 35000 4000 confirmed J"])

  // Once it's free, it's reopened, and goes out with its neighbour.
  expect send("bo", "NEXT") == ""
  var since = checkpoint()
  expect send("officer", "RETIME 14") == "OK 100300 reopened"
  expect since.log_lines() == [
    `info: blip retimed blip=14 old=102050 new=100300 by="officer"`,
    `info: blip reopened blip=14 crossing=100300 by="officer"`,
  ]
  expect send("officer", "RETIME 14") == "OK 100300"
  expect send("officer", "RESULTS")
    == "OK 6 pending=3\n1 C 10000\n2 B 20500\n3 D 30000\n" + "4 F 95000 tie\n4 G 95000 tie\n- A OCS"
  expect send("ann", "CONFIRM 13 H") == "OK"
  expect receive("bo") == ""
  expect send("ann", "RELEASE") == "OK"
  expect receive("bo") == "OK 2\n13 100000 10000 4000 confirmed H\n14 100300 35000 4000 pending"
  expect send("bo", "CONFIRM 14 J") == "OK"
  expect since.was_logged(`place=1 of=2 sail="H"`) and since.was_logged(`place=2 of=2 sail="J"`)
  expect send("officer", "RETIME 14") == "OK 100300"
  expect send("bo", "RELEASE") == "OK"

  // Exactly the margin is close, and the reopening survives a crash.
  report_long_blip(15, 110_000)
  report_long_blip(16, 111_200)
  for (id, verdict) in [("15", "REJECT"), ("16", "SKIP")] {
    expect ids(send("ann", "NEXT")) == [id]
    expect send("ann", "{verdict} {id}") == "OK"
  }

  expect send("ann", "RELEASE") == "OK"
  move_line(398)
  expect send("officer", "RETIME 15") == "OK 110199"
  move_line(400)
  expect send("officer", "RETIME 15") == "OK 110200 reopened"
  crash_and_restart()
  expect send("ann", "NEXT") == "OK 2\n15 110200 100 1000 pending\n16 111200 100 1000 skipped"
  send_all("ann", ["REJECT 15", "REJECT 16", "RELEASE"])

  // Only MOVE changes a boat's class.
  expect send("officer", "ENTER S3 1 MAIN\nENTER S3 1 NONE") == "ERR exists\nERR no_class"
  expect send("officer", "BOATS SLOW").lines().has("S3 SLOW 0.950000 out")
  expect send("officer", "ENTER S3 0.96 slow") == "OK"
  expect send("officer", "MOVE D SLOW\nMOVE Z NONE") == "ERR early\nERR no_class"
  expect send("officer", "MOVE Z SLOW\nMOVE H") == "ERR no_boat\nERR bad"
  send_all("officer", ["MOVE H slow", "MOVE H SLOW"])
  expect send("ann", "MOVE H MAIN") == "ERR forbidden"
  expect send("officer", "RESULTS SLOW")
    == "OK 4 pending=1\n1 E 22200\n2 S1 44280\n3 S2 48400\n4 H 59000"

  // Refused blips are logged, and can be sent again.
  move_line(900)
  since = checkpoint()
  missed = "BLIP 17 120000 100 -2500 121000 100 500"
  reused = "BLIP 1 129500 100 -1000 130500 100 1000"
  expect send("tracker", "{missed}\n{reused}") == "ERR no_crossing\nERR exists"
  report_long_blip(1, 10_000)
  expect since.log_lines()
    == warnings_for(missed, "ERR no_crossing") + warnings_for(reused, "ERR exists")
  move_line(0)
  expect send("tracker", missed) == "OK 120833"
  expect ids(send("ann", "NEXT")) == ["17"]
  expect send("ann", "CONFIRM 17 S3") == "OK"

  // The margin can be narrowed but not widened, and stays with the race.
  send_sigterm()
  since = checkpoint()
  start_with_margin(3000)
  expect since.exit_codes() == [1] and since.was_logged("1000 ms can't be widened to 3000 ms")
  start_with_margin(500)
  kill()
  since = checkpoint()
  start_with_margin(none)
  expect since.was_logged("tie margin in use ms=500")
  reconnect(everyone)
  for i, crossing in [140_000, 140_500, 141_100] { report_long_blip(i + 18, crossing) }
  expect send("ann", "NEXT") == "OK 2\n18 140000 100 1000 pending\n19 140500 100 1000 pending"
  expect send("bo", "NEXT") == "OK 1\n20 141100 100 1000 pending"

  // Only the first verdict on a blip adds time.
  expect send("bo", "REJECT 20\nNEXT") == "OK"
  for (pause, verdict) in [(1m, "SKIP 18"), (2m, "SKIP 18"), (2m, "REJECT 18")] {
    ping_for(pause, ["ann"])
    expect send("ann", verdict) == "OK"
  }

  ping_for(59s, ["ann"])
  expect_to_run_out("ann", "bo")
  expect receive("bo") == "OK 2\n18 140000 100 1000 rejected\n19 140500 100 1000 pending"
}

// Times, ratings and tracks that only just count are taken, and those just past them are refused.
fn finish_on_the_edges() {
  reconnect(["ann"])

  // REPORTED can go back, and a group then waits until it's a whole margin past.
  send_all("bo", ["REJECT 19", "RELEASE"])
  expect send("officer", "REPORTED 151499") == "OK"
  for i, crossing in [151_000, 150_000, 150_500] { report_long_blip(i + 21, crossing) }
  expect send("ann", "NEXT") == ""
  expect send("officer", "REPORTED 151500") == "OK"
  expect receive("ann")
    == "OK 3\n22 150000 100 1000 pending\n23 150500 100 1000 pending\n21 151000 100 1000 pending"

  // A rating counts at its exact value, and boats can finish before their class is given a start.
  expect send("officer", "CLASS KEEL\nENTER K 0.5000001 KEEL") == "OK\nERR bad"
  send_all("officer", ["ENTER K 0.5000000 KEEL", "ENTER L 0.49506 KEEL"])
  send_all("officer", ["ENTER M 0.4 KEEL", "ENTER N 1e0 KEEL"])
  send_all("ann", ["CONFIRM 22 K", "CONFIRM 23 L", "CONFIRM 21 M"])
  expect send("officer", "START 150001 KEEL\nSTART 99999 KEEL") == "ERR early\nOK"
  first_three = "1 M 20400\n2 K 25001 tie\n2 L 25001 tie"
  expect send("officer", "RESULTS KEEL") == "OK 3 pending=1\n{first_three}"

  // A track can't run along the line or back in time. It can pass outside an end, or begin on it.
  expect send("officer", "REPORTED 200000") == "OK"
  expect send("tracker", "BLIP 24 160000 100 0 161000 200 0") == "ERR no_crossing"
  expect send("tracker", "BLIP 24 161000 100 -1000 160000 100 1000") == "ERR no_crossing"
  expect send("tracker", "BLIP 24 160000 -5000 -1 160001 -5000 1") == "OK 160001"
  expect send("tracker", "BLIP 25 170000 100 0 171000 100 1000") == "OK 170000"

  // A boat that crosses twice gets the blip that's confirmed first, until that one is reopened.
  expect ids(send("ann", "NEXT")) == ["24"]
  expect ids(send("bo", "NEXT")) == ["25"]
  expect send("bo", "CONFIRM 25 N") == "OK"
  expect send("ann", "CONFIRM 24 N") == "ERR finished"
  expect send("officer", "REOPEN 25") == "OK"
  expect send("ann", "CONFIRM 24 N") == "OK"
  expect send("bo", "REJECT 25") == "OK"
  expect send("officer", "RESULTS KEEL") == "OK 4 pending=1\n{first_three}\n4 N 60002"

  // When a holder is disconnected, its group goes to the sighter who has waited longest.
  for sighter in ["cy", "bo"] { expect send(sighter, "NEXT") == "" }
  report_long_blip(26, 160_400)
  for sighter in ["cy", "bo"] { expect receive(sighter) == "" }
  refusal = write_bytes("ann", "HOIST\n", 200ms)
  expect refusal.bytes() == "ERR unknown\n" and refusal.is_closed()
  expect receive("cy") == "OK 2\n24 160001 -5000 1 confirmed N\n26 160400 100 1000 pending"
  expect receive("bo") == ""
  send_all("cy", ["REJECT 26", "RELEASE"])

  // A pending blip that's retimed to near another has no verdict to take back.
  report_long_blip(27, 210_000)
  report_long_blip(28, 210_600)
  move_line(200)
  var since = checkpoint()
  expect send("officer", "RETIME 27") == "OK 210100"
  expect since.log_lines() == [`info: blip retimed blip=27 old=210000 new=210100 by="officer"`]
  expect send("officer", "REPORTED 1000000000000000") == "OK"
  expect receive("bo") == "OK 2\n27 210100 100 1000 pending\n28 210600 100 1000 pending"

  // A code and a move survive a crash, and the margin can't be widened by even a millisecond.
  send_all("officer", ["CODE K DSQ", "MOVE K MAIN"])
  kill()
  since = checkpoint()
  start_with_margin(501)
  expect since.exit_codes() == [1]
  start_with_margin(500)
  reconnect(everyone)
  expect send("officer", "CLASSES") == "OK 3\nKEEL 99999 3 0\nMAIN 0 8 0\nSLOW 41000 5 0"
  expect send("officer", "RESULTS KEEL") == "OK 3 pending=3\n1 M 20400\n2 L 25001\n3 N 60002"
  expect send("officer", "BOATS MAIN").lines().has("K MAIN 0.500000 DSQ")
  expect send("officer", "CODE K CLEAR") == "OK"
  expect send("officer", "RESULTS")
    == "OK 8 pending=3\n1 C 10000\n2 B 20500\n3 D 30000\n4 K 75000\n"
      + "5 F 95000 tie\n5 G 95000 tie\n7 J 100300\n- A OCS"
}
