# Reviews

## 2027-01-07, after `RETIME` (e485a2f)
**No bug found.** All of this was tried on the real build, over TCP:
- Odd numbers, names and lines, each role's commands, strangers, requests sent behind `NEXT` or cut short, and README.md's example.
- About 6,000 blips on random slanted lines, up to the largest coordinates and times, with 1,120 accepted retimings and resent blips. All matched exact fractions.
- Eight sighters that dropped out at random, among late blips and retimings, with twelve kills. No blip had two holders, and no `OK` was lost.
- The largest race as one group, with 200 sighters waiting. The slowest change was `RETIME`, at about 2 ms, and the slowest listing `BLIPS`, at about 20 ms.
- The 60-second and five-minute limits in real time, a slow or failing disk, two servers on one folder, and a folder that was linked, moved, replaced, cut short or damaged. Nothing was lost without a warning.

### For the owner to decide
Each of these was seen. They follow the ticket or NOTES.md, but could hurt someone. The margin is the default, the start is 0, and "blip n at t" is as in TICKET.md.

1. **A mistyped line can leave a finish out, with `pending=0`.** After `LINE 0 900 90000 900`, `BLIP 1 10000 100 -2500 11000 100 500` gets `ERR no_crossing`, though it crosses the real line, `LINE 0 0 90000 0`. It's neither saved nor logged, so `RETIME` can't bring it back, and only the tracker knows. Should the officer be told?
2. **`RETIME` can't mend every blip after a mistyped line.** Against that same wrong line, `BLIP 1 10000 100 500 11000 100 3500` gets 10133. Both fixes are past the real line, so `RETIME 1` gets `ERR no_crossing`, and the boat stays in `RESULTS` at 10133, unmarked, though it had crossed before 10000. It needs a new blip and a second sighting. `ERR early` leaves the old time in the results too (NOTES.md's first question).
3. **Retiming one blip at a time can split a close pair** (NOTES.md's second question). Send blips 1 at 10000 and 2 at 10700, `REPORTED 99000`, `LINE 0 -900 90000 -900` and `RETIME 1`, which gets 9550. Now ann's `NEXT` gets only blip 1, and bo's only blip 2. `RETIME 2` gets 10250. The boats are 700 ms apart by either line, but two sighters confirm them, and no order is logged. Should sighting pause while an officer retimes?
4. **A tablet that repeats a verdict keeps its group.** ann held blips 1 and 2, and sent `SKIP 1` every 30 seconds. bo was still waiting for blip 2 after six and a half minutes, and the officer's `REOPEN` didn't free it. Should a verdict that changes nothing start the five minutes again?
5. **Each dead connection in the line delays a group by a minute.** With three connections that had sent `NEXT` and gone silent ahead of it, ann's fourth got the group after 180 seconds. A tablet that keeps dropping off the network would leave those behind. Should a sighter's new `NEXT` replace its older ones?
6. **A blip's old time can vanish.** A kill during the save of `RETIME 1` left the new time, 10200, saved and nothing logged. Sending it again logged `old=10200 new=10200`, so no log line or listing has the old 10000. Neither the old time nor its line is kept with a blip, and `RETIME` also accepts a blip from before the line really moved. Should a blip keep its first time?
