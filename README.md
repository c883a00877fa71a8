# Finish Line Sighting Queue

A race committee's server. A tracker sends it a blip for each boat that crosses the finish line, and it interpolates when the bow crossed. Sighters' tablets wait in line for the next group of close blips, and confirm each boat's sail number. The server then orders the finishes and works out corrected times. Classes share the finish line, but each has its own start and results.

## Running it
Build it with `stet build`. Each role has its own `name:token` pairs, separated by commas. Make real tokens from 16 random bytes, and keep the server on the committee's own network, since nothing is encrypted.

    export OFFICER_TOKENS=pat:demo-officer-token TRACKER_TOKENS=gps:demo-tracker-token
    export SIGHTER_TOKENS=ann:demo-sighter-token,bo:demo-sighter-token-2
    tmp/main --listen 127.0.0.1:9000 --data data/race-1 --tie-margin-ms 1000

A data folder holds one race, and its tie margin. A start with `--tie-margin-ms` replaces the margin. One without it uses the race's, or one second if it has none yet. **Once a race has a margin and a blip, the margin can't be widened,** since boats may already have gone out apart. The server then names both margins, and exits with a failure.

The log, on standard error, has the margin in use at each start, each verdict, each code, each retiming and the order of each close finish. It's written after the save, so **the log may miss a verdict, a code or a retiming** after a crash, a stop during a slow save or a failed save (`ERR down`). It may miss any line if its disk is full, or its reader has gone or has stalled and fallen 1 MB behind. The results are still right, but only the log says who gave one, and what a blip's time used to be.

A `BLIP` that gets `no_line`, `no_crossing`, `exists` or `full` isn't saved, so **`pending=` doesn't count it,** though it may have been a real finish. Look in the log for a warning like this, which has the numbers to send again. After `exists`, use a new id.

    warn: blip refused blip=17 before="120000 100 -2500" after="121000 100 500" refusal="no_crossing" by="gps"

A folder from an older server opens as it is, with no margin yet. Its first start may give any, so give the one that the race had. Close boats that an older server's `RETIME` left apart aren't looked for, and `REOPEN` sends them out together. If the folder is from before classes, its boats and start are in the class `MAIN`. Once this server has started on a folder, older ones refuse it, because of the saved margin.

In another bash, this plays all three roles:

    talk() { exec 3<>/dev/tcp/127.0.0.1/9000; printf '%s\n' "$@" >&3; timeout 1 cat <&3; exec 3<&-; }
    talk 'HELLO officer demo-officer-token' 'START 0' 'LINE 0 0 90000 0' 'ENTER GBR1 1.025' 'ENTER IRL2 0.998'
    talk 'HELLO tracker demo-tracker-token' 'BLIP 1 3600000 20000 -1000 3601000 20000 3000' \
      'BLIP 2 3600000 60000 -3000 3601000 60000 1000' 'REPORTED 3605000'
    talk 'HELLO sighter demo-sighter-token' NEXT 'CONFIRM 1 GBR1' 'CONFIRM 2 IRL2' RESULTS

The sighter sees:

    OK ann
    OK 2
    1 3600250 20000 3000 pending
    2 3600750 60000 1000 pending
    OK
    OK
    OK 2 pending=0
    1 IRL2 3593549
    2 GBR1 3690256

## The protocol
A request is one line of words, over TCP. The first is `HELLO role token`. A reply is `OK …` or `ERR word`, and src/refusal.stet explains the words. A listing is `OK n`, followed by n lines.

Times are whole milliseconds on a clock that the tracker and the committee share. Positions are whole millimetres on a flat grid, with x to the east and y to the north.

**A sail number names one boat in the whole fleet,** so two classes can't each have a 42. Every boat is in one class, and `MAIN` always exists. A `[class]` may be left out, and one that's unknown gets `ERR no_class`.

| Role | Request | What it does |
|-|-|-|
| officer | `CLASS name` | Adds a class, with no start yet. It's safe to send again. |
| officer | `ENTER sail rating [class]` | Enters a boat, or corrects its rating. With no class named, a new boat goes in `MAIN`. It gets `ERR exists` if that sail number is entered in a class other than the one named. |
| officer | `MOVE sail class` | Moves a boat to that class, with its rating, finish and code. Its refusals are `no_class`, `no_boat`, and `early` if it finished before that class's start, in that order. It's safe to send again. |
| officer | `START time [class]` | Sets or corrects that class's start, or `MAIN`'s. |
| officer | `CODE sail code` | Gives a boat `DNS`, `OCS`, `DNF`, `RET` or `DSQ`, in place of any earlier code, so that it isn't placed in the results. `CLEAR` removes the code. |
| officer | `LINE x y x y` | Sets the finish line: first the end that finishers leave to port, and then the other. Earlier blips keep their times. |
| officer | `RETIME id` | Works out that blip's crossing time again, from its fixes and the line as it now stands, and gets `OK crossing`. It gets `ERR no_crossing` if the fixes don't cross that line, and `ERR early` if a confirmed boat would then have crossed before its class's start. The blip keeps its verdict, unless it comes close to another, as below. It's safe to send again. |
| officer | `REOPEN id` | Takes back a blip's verdict, so that its group is sighted again. |
| tracker | `BLIP id time x y time x y` | Gives the bow's fixes before and after the line, and gets `OK crossing`. It's safe to send again. |
| tracker, officer | `REPORTED time` | Says that every crossing up to this time has been sent. **A group isn't handed out until this is a tie margin past its last blip,** so send it every second or so. |
| sighter | `NEXT` | Gives up the group that's held, waits in line, and lists the next group as `id crossing x y verdict`. The position is the fix after the line. |
| sighter | `CONFIRM id sail`, `REJECT id` | Decides a held blip, or changes its verdict. Reject one that wasn't a finish. |
| sighter | `SKIP id` | Sets a held blip aside, as `skipped`. It goes out again only if it's reopened, or another blip in its group is pending. |
| sighter | `RELEASE` | Gives up the group. If any of it is pending, it goes back in the queue. |
| anyone | `FINISHES [class]` | Lists the confirmed boats of that class, or of the whole fleet, by crossing time, as `place sail time`. Boats with equal times share a place, and their lines end with `tie`. The first line's `pending=` counts all the saved blips that are pending or skipped, since nobody knows their class yet. It doesn't count refused ones. |
| anyone | `RESULTS [class]` | Lists that class, or `MAIN`, in the same form, by corrected time from its own start. Its boats that have a code aren't placed. They come last, finished or not, by sail number, as `- sail code`. |
| anyone | `BOATS [class]` | Lists the boats of that class, or of the whole fleet, by sail number, as `sail class rating status`. The status is the boat's code, or else `finished` or `out`. |
| anyone | `CLASSES` | Lists the classes by name, as `name start boats out`. The last two count its boats, and those that are `out`. A missing start is `-`. |
| anyone | `BLIPS` | Lists every blip, in the form that `NEXT` uses. |
| anyone | `PING` | Shows that a holder is still there. It adds nothing to the five minutes below. |

**Close boats always go out together, by their times as they now stand.** So if a `RETIME` brings its blip within the tie margin of one that it wasn't just before, it also reopens that blip, and its whole group goes out. If that takes back a verdict, it's logged as `REOPEN` is, and the reply is `OK crossing reopened`. While a sighter holds the retimed blip, such a `RETIME` gets `ERR held` and changes nothing. The other refusals come first.

A hold ends with its connection. A holder gets `BYE idle` and is disconnected if it's silent for 60 seconds, or if five minutes pass since it was handed its group or last got its first `OK` to a verdict on one of those blips. Later verdicts on that blip are accepted, but add no time. A tablet that reconnects signs in and sends `NEXT` again.

An `OK` to a change means that it's on disk. After `ERR down` or no reply, it may or may not have been saved, and can be sent again. The server closes the connection after `ERR down`, a refused `HELLO`, or a line that isn't a command.

## What's proved
**Crossing times**
- Two fixes give a crossing time exactly when they're in time order and cross the line in the finishing direction. It lies between their times, and is the millisecond nearest to when a straight, steady track meets the line, with a half going up.
- A new blip is timed against the line as it then stands, and is accepted if it crosses and there's room.
- Whenever the race refuses a tracker's blip, a warning is logged. What it says is only tested.
- Retiming a blip gives it the time that a new blip with its fixes would get just then. It reopens that blip exactly when this brings it within the tie margin of one that it wasn't, and changes nothing else in the race. The reply to `RETIME` has that time and says whether a verdict was taken back, and the blip keeps the time if the tracker sends it again.
- Retiming is refused only if there's no such blip, its fixes don't cross the present line, its confirmed boat would then have crossed before its class's start, or it's held and would come close to another. Nothing changes then.

**Handing out groups**
- A sighter who is handed a blip is also handed every saved blip within the tie margin of it.
- If a retiming makes two blips close, it leaves the retimed one pending and with no holder, so it has yet to go out with the other. No blip is handed out while its retiming is being saved.
- A group goes out only when it's ready: one of its blips is pending (a skipped one doesn't count), nobody holds any of them, and `REPORTED` is a tie margin past them all, or is the last allowed time.
- If any group is ready, the earliest is chosen, and it waits only if one of its blips is being retimed. So once `REPORTED` is that far past every blip and none is held or being retimed, there's a group to hand out for as long as a blip is pending.
- No blip is held by two sighters, and no request takes a blip from another sighter.
- Only a holder's own `NEXT`, or its first verdict on a blip in that hold to get `OK`, can start its five minutes again. That they do, and that the hold ends when the time runs out, is only tested.

**The saved race,** for every request, including any that's added later
- A blip is never removed, and its fixes never change. Its time changes only on an officer's `RETIME` of that blip.
- A blip is confirmed, rejected or skipped only as the sighter who holds it asked, and only an officer's `REOPEN` or `RETIME` of that blip makes it pending again. No other request gives, alters or loses a verdict.
- Every boat is in a class that exists. It's never removed, and its class changes only on an officer's `MOVE` of that boat.
- A confirmed boat is entered, didn't cross before its class's start, and is confirmed on just one blip.

**The tie margin**
- A start gives the race the margin that it asks for, or else keeps the race's, or else gives it one second. That changes nothing else in the race. It's refused only if it's wider, and the race has both a margin and a blip.
- No change to the saved race loses its margin, or widens it once there's a blip.

**Verdicts**
- Giving or taking back a verdict changes just that blip.
- A holder's verdict is refused only if there's no such blip, or it confirms a boat that isn't entered, crossed before its class's start or is confirmed on another blip.
- `CONFIRM`, `REJECT`, `SKIP`, `RETIME` and `MOVE` get `OK` only after a save has succeeded.

**Classes and codes**
- Adding a class changes no start, and is refused only if it's new and there are 50 already.
- Setting a class's start changes no other's. It's refused only if the class is unknown, or one of its confirmed boats crossed before that time.
- Entering a boat changes no other boat, and an entered one keeps its code and class. It's refused exactly when the class is unknown, it's new and there are 5,000 already, or it's entered in a class other than the one named.
- Moving a boat changes its class and nothing else in the race. It's refused exactly when the class is unknown, the boat isn't entered, or it finished before that class's start.
- A code is given or cleared only as an officer asked. That changes nothing else in the race, and is refused only for a boat that isn't entered. That `CLASS`, `START` and `BLIP` leave codes alone is only tested.

**Results**
- `RESULTS` places each confirmed boat of the class that has no code, once, and no others. Its time is from its own class's start to its blip's crossing, multiplied by its rating, and rounded half up to a millisecond. Then come just the class's boats that have a code.
- Once a boat's code is cleared, it's placed with the time that it had, if the blips and its own class, start and rating are as they were.
- `FINISHES` has each confirmed boat of the class or the fleet, with or without a code, and its crossing time.
- A boat's place is one more than the number of faster boats that are placed in that listing, and it's marked as tied exactly when another of them has the same time.
- The text of both listings has those places, times, ties and codes, and the number of blips that are pending or skipped. So neither says `pending=0` while a blip is skipped.

### Where the proofs stop
- They start from a parsed request and a client that has signed in. They trust Stet's libraries, including the store that keeps the race on disk.
- What a change does, such as a verdict, a retiming or a code, is proved of the edit that it makes to the race. **That this edit, and nothing more, is what gets saved is only tested.** So is that `CLASS`, `ENTER`, `START`, `LINE`, `BLIP` and `REPORTED` pass on the values that were sent.
- "Accepted" and "refused only if" are about the race's own checks. A request can also be refused for its role, for a blip that the sighter doesn't hold, or by a failed save. That a rightful request gets through is only tested, and so is which `ERR` a refusal gets.
- The text of a reply is proved only for `RESULTS`, `FINISHES` and `RETIME`. The others are only tested, including the time in the reply to `BLIP`, the lines of `NEXT`, and who is `out`. So are the codes' spelling, and the order of the boats that have one.
- That groups and listings are made from the latest race is only tested. So is that a start passes on the margin from its command line, and stops if that's refused.
- That close boats always go out together is proved a step at a time: for handing out, retiming and the margin. That those steps add up to it over a whole race is only tested.
- The rules on the saved race don't cover a data folder that something else has edited.

### What's checked as it runs
Every change is also checked before it's saved, and is dropped if it would:
- remove a blip or alter its fixes
- retime a blip that wasn't asked for, or to a time that the line doesn't give
- alter a verdict, unless it's a `CONFIRM`, `REJECT`, `SKIP` or `REOPEN`, or a `RETIME` that reopens its own blip
- remove a boat, move one that wasn't asked for, or leave one in a class that doesn't exist
- leave a confirmed boat unentered, before its class's start or on two blips
- lose the tie margin, or widen it once there's a blip

### What's only tested
Parsing, sign-in, who may send anything but a verdict, `REOPEN`, `CODE`, `RETIME` or `MOVE`, and that no token is sent back or logged. The order in which sighters are served, waking them, letting a blip out again once its retiming has ended, and freeing the group of a tablet that's dropped, is silent or gives no new verdicts. The log, including that strangers can't flood it, and surviving a crash or a failing disk.

The whole server is compared with a plain model (src/scenes/model.tests) on generated runs. test/full_race.py runs the largest race through the real build, and test/old_folder.py opens a folder from before classes. Two scripts are run by hand: slow/lost_tablet.py checks that a tablet that drops off the network loses its group after a minute, and slow/busy_tablet.py that one which floods the server with `PING` loses it after five.
