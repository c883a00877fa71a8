# Reviews

The owner has since decided cases 1, 3, 4, 7, 9 and 10, and README.md has what the server now does in each.

## 2027-01-07, after `RETIME` (e485a2f)
**No bug found.** All of this was tried on the real build, over TCP:
- Odd numbers, names and lines, each role's commands, strangers, requests sent behind `NEXT` or cut short, and README.md's example.
- About 6,000 blips on random slanted lines, up to the largest coordinates and times, with 1,120 accepted retimings and resent blips. All matched exact fractions.
- Eight sighters that dropped out at random, among late blips and retimings, with twelve kills. No blip had two holders, and no `OK` was lost.
- The largest race as one group, with 200 sighters waiting. The slowest change was `RETIME`, at about 2 ms, and the slowest listing `BLIPS`, at about 20 ms.
- The 60-second and five-minute limits in real time, a slow or failing disk, two servers on one folder, and a folder that was linked, moved, replaced, cut short or damaged. Nothing was lost without a warning.

### For the owner to decide
Each of these was seen. They follow the ticket or NOTES.md, but could hurt someone. The margin is the default, the start is 0, and "blip n at t" is as in TICKET.md.

1. **A mistyped line can leave a finish out, with `pending=0`.** After `LINE 0 900 90000 900`, `BLIP 1 10000 100 -2500 11000 100 500` gets `ERR no_crossing`, though it crosses the real line, `LINE 0 0 90000 0`. It's neither saved nor logged, so `RETIME` can't bring it back, and only the tracker knows. Should the officer be told?
2. **`RETIME` can't mend every blip after a mistyped line.** Against that same wrong line, `BLIP 1 10000 100 500 11000 100 3500` gets 10133. Both fixes are past the real line, so `RETIME 1` gets `ERR no_crossing`, and the boat stays in `RESULTS` at 10133, unmarked, though it had crossed before 10000. It needs a new blip and a second sighting. `ERR early` leaves the old time in the results too (NOTES.md's first question).
3. **Retiming one blip at a time can split a close pair** (NOTES.md's second question). Send blips 1 at 10000 and 2 at 10700, `REPORTED 99000`, `LINE 0 -900 90000 -900` and `RETIME 1`, which gets 9550. Now ann's `NEXT` gets only blip 1, and bo's only blip 2. `RETIME 2` gets 10250. The boats are 700 ms apart by either line, but two sighters confirm them, and no order is logged. Should sighting pause while an officer retimes?
4. **A tablet that repeats a verdict keeps its group.** ann held blips 1 and 2, and sent `SKIP 1` every 30 seconds. bo was still waiting for blip 2 after six and a half minutes, and the officer's `REOPEN` didn't free it. Should a verdict that changes nothing start the five minutes again?
5. **Each dead connection in the line delays a group by a minute.** With three connections that had sent `NEXT` and gone silent ahead of it, ann's fourth got the group after 180 seconds. A tablet that keeps dropping off the network would leave those behind. Should a sighter's new `NEXT` replace its older ones?
6. **A blip's old time can vanish.** A kill during the save of `RETIME 1` left the new time, 10200, saved and nothing logged. Sending it again logged `old=10200 new=10200`, so no log line or listing has the old 10000. Neither the old time nor its line is kept with a blip, and `RETIME` also accepts a blip from before the line really moved. Should a blip keep its first time?

## 2027-01-07, a second look (a274a08)
**No bug found.** This looked where the review above didn't, again on the real build, over TCP:
- 90,000 random steps against a model written for the review: classes, codes, ties, awkward names such as `-` and `CLEAR`, and four sighters in line, with 604 restarts by four signals and changes of margin. Every reply matched, including all 7,289 groups and who got each.
- Sixteen sighters trading sail numbers among blips of the largest race, for two million requests and 25 kills or stops. No `OK` was lost, and the folder stayed at 2 MB.
- Folders passed to and from the servers from before `SKIP`, classes and `RETIME`. Each gave the same listings, or was refused as README.md says and left unharmed. A takeover by a new process kept its verdict.
- Hundreds of the largest listings sent at once, half-closed connections, waiters that drop just as a group is ready, and half a request left behind `NEXT` for a minute.
- Strangers filling every slot, 16 MB of memory, a disk that fails and then recovers, a log that's closed, full or stalled, and odd tokens and flags.

Two small things aren't quite as written. The ratings `1.0000000` and `1e2` are accepted, at their exact values. And if the log's disk is full or its reader has gone, verdicts still get `OK` and aren't logged, which README.md's list of gaps leaves out.

### For the owner to decide
These go on from the six above, on the same terms. The line is `LINE 0 0 90000 0`, and `REPORTED` is past every blip.

7. **Two boats with one sail number become one, without warning.** Classes often number their boats separately. `ENTER 42 1 MAIN` and `ENTER 42 0.5 SLOW` each get `OK`, and only the second boat is left. The `MAIN` boat's finish at 10000 is then confirmed as 42, and wins `SLOW` with 5000. The `SLOW` boat's own finish gets `ERR finished`. Should moving a boat need a command of its own?
8. **A slip in `START` changes the winner and leaves no trace.** A, rated 1, crossed at 600000, and B, rated 0.9, at 650000, so B won. `START 300000`, with its class left off, gets `OK`, replaces `MAIN`'s start, and puts A first. `START`, `ENTER` and `LINE` aren't logged, so no log line or listing has the old value, or says who changed it. Should they be logged, as `CODE` is?
9. **A restart forgets the tie margin.** With `--tie-margin-ms 3000`, blips at 10000 and 12000 went out together. After a restart on that folder without the flag, ann got one and bo the other. No reply or log line gives the margin in use. Should it be saved with the race?
10. **A tracker that numbers its blips from 1 again loses finishes, with `pending=0`.** With blip 1 confirmed at 10000, a new blip 1 at 40000 gets `ERR exists`. As in case 1, it's neither saved nor logged, and only the tracker knows.
11. **A boat that crosses twice gets the time of whichever blip is confirmed first.** ann held A's crossing at 10000, and bo its second at 40000. bo confirmed first, so ann got `ERR finished`, which names no blip and isn't logged. She rejected hers, and `RESULTS` had A at 40000 with `pending=0`. Should the officer be told of two claims to one boat?
12. **`NEXT` can show two close boats on each other's sides.** `BLIP 1 10000 10000 -1000 15000 20000 9000` crosses at x=11000, and `BLIP 2 10000 22000 -1500 15000 12000 8500` at x=20500, 250 ms later. `NEXT` lists them at x=20000 and x=12000, since it gives the fix after the line. A sighter who goes by that would swap their sail numbers. Should it give the point of crossing?
13. **A mistyped entry can't be removed.** After `ENTER GRB1 1`, `CLASSES` counts a boat as still on the water. A code stops that, but then `RESULTS` lists a boat that doesn't exist, as `- GRB1 DNS`.
