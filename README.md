# Finish Line Sighting Queue

This is a server that helps a race committee record who finished a sailing race, and when.

A tracker reports each boat that crosses the finish line. Its report is called a *blip*, and has two *fixes*, which say where the bow was just before and just after the line. From those, the server works out when the bow crossed.

A blip counts only once a *sighter*, who watches the line with a tablet, confirms the boat's sail number. Boats that cross within the *tie margin* of each other go to one sighter as a group, so that one person tells them apart.

The server then multiplies each boat's elapsed time by its handicap rating, and lists the results. A race *officer* sets the line and the start, enters the boats and corrects mistakes. Several classes can share the line, each with its own start and results.

## Try it
Build the server and start it. Each role has its own `name:token` pairs, separated by commas.

    stet build
    export OFFICER_TOKENS=pat:demo-officer-token TRACKER_TOKENS=gps:demo-tracker-token
    export SIGHTER_TOKENS=ann:demo-sighter-token,bo:demo-sighter-token-2
    tmp/main --listen 127.0.0.1:9000 --data data/race-1 --tie-margin-ms 1000

In another bash, play all three roles. The officer enters two boats, the tracker reports two close finishes, and a sighter confirms them.

    talk() { exec 3<>/dev/tcp/127.0.0.1/9000; printf '%s\n' "$@" >&3; timeout 1 cat <&3; exec 3<&-; }
    talk 'HELLO officer demo-officer-token' 'START 0' 'LINE 0 0 90000 0' 'ENTER GBR1 1.025' 'ENTER IRL2 0.998'
    talk 'HELLO tracker demo-tracker-token' 'BLIP 1 3600000 20000 -1000 3601000 20000 3000' \
      'BLIP 2 3600000 60000 -3000 3601000 60000 1000' 'REPORTED 3605000'
    talk 'HELLO sighter demo-sighter-token' NEXT 'CONFIRM 1 GBR1' 'CONFIRM 2 IRL2' RESULTS

The last command prints what the sighter sees. GBR1 crossed half a second earlier, but IRL2 wins on corrected time.

    OK ann
    OK 2
    1 3600250 20000 3000 pending
    2 3600750 60000 1000 pending
    OK
    OK
    OK 2 pending=0
    1 IRL2 3593549
    2 GBR1 3690256

Stop the server with Ctrl-C. The race stays in data/race-1, so remove that folder before you try the example again.

## Running a real race
Make each token from 16 random bytes, and keep the server on the committee's own network, since nothing is encrypted. Give each race its own data folder.

### The tie margin
The margin is saved with the race. A start with `--tie-margin-ms` replaces it. A start without that flag uses the race's margin, or one second if it has none yet. **Once a race has a margin and a blip, the margin can't be widened,** since boats may already have gone out apart. The server then names both margins, and exits with a failure.

### Sighting
Sighters are served in the order that they asked, and each gets the earliest group that's ready. A group is ready when one of its blips is pending, nobody holds any of them, and the tracker has reported a margin past them all. The sighter then gives each blip a *verdict*, by confirming, rejecting or skipping it.

A hold ends with its connection, and a tablet that reconnects signs in and sends `NEXT` again. A holder gets `BYE idle` and is disconnected if it's silent for 60 seconds. The same happens five minutes after it was handed its group, but its first accepted verdict on each blip starts those five minutes again.

### Correcting the line
Blips keep their times when the line is set again, since it may really have moved. If it was mistyped, the officer sends `LINE` and then `RETIME` for each blip that was timed against the wrong one.

Close boats always go out together, by their times as they now stand. So if a `RETIME` brings its blip within the margin of one that it wasn't just before, it also reopens that blip, and its whole group goes out. If that takes back a verdict, it's logged as `REOPEN` is, and the reply is `OK crossing reopened`. While a sighter holds the blip, such a `RETIME` gets `ERR held` and changes nothing, unless another refusal comes first.

### The log
The log goes to standard error. It has the margin in use at each start, each verdict, reopening, code and retiming, and the order of each close finish. It also has refused blips, refused sign-ins and failed saves.

A change is logged after it's saved, so **the log may miss one** after a crash, a stop during a slow save or a failed save. It may miss any line if its disk is full, or its reader has gone or has stalled and fallen 1 MB behind. The results are still right, but only the log says who gave a verdict, and what a blip's time used to be.

A `BLIP` that gets `no_line`, `no_crossing`, `exists` or `full` isn't saved, so **the results don't count it as pending,** though it may have been a real finish. Look in the log for a warning like this, which has the numbers to send again. After `exists`, use a new id.

    warn: blip refused blip=17 before="120000 100 -2500" after="121000 100 500" refusal="no_crossing" by="gps"

### Limits to know about
- A blip whose fixes miss the corrected line can't be retimed. It keeps its old time, so the boat needs a new blip, and the old one has to be reopened and rejected.
- Each dead connection that's waiting in `NEXT` delays a group by a minute.
- `START`, `ENTER`, `MOVE` and `LINE` aren't logged, so a slip in one leaves no record of the old value or of who sent it.
- A boat that crosses twice gets whichever blip is confirmed first. To use the other, reopen the one that it has.
- An entry can't be removed. A mistyped one counts as still on the water until it's given a code, and then it's listed in the results with that code.

### A folder from an older server
It opens as it is. If it has no tie margin yet, its first start may give any, so **give the margin that the race had.** With a wider one, boats that went out apart aren't sighted again. Servers from before the margin was saved refuse the folder after that start.

If the folder is from before there were classes, its boats and start are in the class `MAIN`. If an older server's `RETIME` left two close boats apart, this one doesn't look for them, but `REOPEN` sends them out together.

## The protocol
A request is one line of words, over TCP. The first is `HELLO role token`. A reply is `OK …` or `ERR word`, and src/refusal.stet explains the words. A listing is `OK n`, followed by n lines. NOTES.md has the finer rules.

An `OK` to a change means that it's on disk. After `ERR down` or no reply, it may or may not have been saved, and can be sent again. The server closes the connection after `ERR down`, a refused `HELLO`, or a line that isn't a command.

Times are whole milliseconds on a clock that the tracker and the committee share. Positions are whole millimetres on a flat grid, with x to the east and y to the north.

**A sail number names one boat in the whole fleet,** so two classes can't each have a 42. Every boat is in one class, and `MAIN` always exists. A `[class]` may be left out, and one that's unknown gets `ERR no_class`.

| Role | Request | What it does |
|-|-|-|
| officer | `CLASS name` | Adds a class, with no start yet. It's safe to send again. |
| officer | `ENTER sail rating [class]` | Enters a boat, or corrects its rating. With no class named, a new boat goes in `MAIN`. It gets `ERR exists` if that sail number is entered in a class other than the one named. |
| officer | `MOVE sail class` | Moves a boat to that class, with its rating, finish and code. Its refusals are `no_class`, `no_boat`, and `early` if it finished before that class's start, in that order. It's safe to send again. |
| officer | `START time [class]` | Sets or corrects that class's start, or `MAIN`'s. |
| officer | `CODE sail code` | Gives a boat `DNS`, `OCS`, `DNF`, `RET` or `DSQ`, in place of any earlier code, so that it isn't placed in the results. `CLEAR` removes the code. |
| officer | `LINE x y x y` | Sets the finish line: first the end that finishers leave to port, and then the other. Earlier blips keep their times. |
| officer | `RETIME id` | Works out that blip's crossing time again, from its fixes and the line as it now stands, and gets `OK crossing`. It gets `ERR no_crossing` if the fixes don't cross that line, and `ERR early` if a confirmed boat would then have crossed before its class's start. The blip keeps its verdict, unless it comes close to another, as above. It's safe to send again. |
| officer | `REOPEN id` | Takes back a blip's verdict, so that its group is sighted again. |
| tracker | `BLIP id time x y time x y` | Gives the bow's fixes before and after the line, and gets `OK crossing`. It's safe to send again. |
| tracker, officer | `REPORTED time` | Says that every crossing up to this time has been sent. **A group isn't handed out until this is a tie margin past its last blip,** so send it every second or so. |
| sighter | `NEXT` | Gives up the group that's held, waits in line, and lists the next group as `id crossing x y verdict`. The position is the fix after the line. |
| sighter | `CONFIRM id sail`, `REJECT id` | Decides a held blip, or changes its verdict. Reject one that wasn't a finish. |
| sighter | `SKIP id` | Sets a held blip aside, as `skipped`. It goes out again only if it's reopened, or another blip in its group is pending. |
| sighter | `RELEASE` | Gives up the group. If any of it is pending, it goes back in the queue. |
| anyone | `FINISHES [class]` | Lists the confirmed boats of that class, or of the whole fleet, by crossing time, as `place sail time`. Boats with equal times share a place, and their lines end with `tie`. The first line's `pending=` counts all the saved blips that are pending or skipped, since nobody knows their class yet. It doesn't count refused ones. |
| anyone | `RESULTS [class]` | Lists that class, or `MAIN`, in the same form, by corrected time from its own start. Its boats that have a code aren't placed. They come last, finished or not, by sail number, as `- sail code`. |
| anyone | `BOATS [class]` | Lists the boats of that class, or of the whole fleet, by sail number, as `sail class rating status`. The status is the boat's code, or else `finished` or `out`. |
| anyone | `CLASSES` | Lists the classes by name, as `name start boats out`. The last two count its boats, and those that are `out`. A missing start is `-`. |
| anyone | `BLIPS` | Lists every blip, in the form that `NEXT` uses. |
| anyone | `PING` | Shows that a holder is still there. It adds nothing to its five minutes. |

## What's proved and what's only tested
A proof covers every possible case, and a test covers only the cases that it tries. These things are proved:
- **Crossing times are right.** Each lies between the times of its two fixes. It's the millisecond nearest to when a straight, steady track meets the line, with a half going up. It changes only when an officer retimes that blip, and is then the time that a new blip would get.
- **Close boats go out together.** A sighter who is handed a blip is also handed every saved blip within the margin of it. A retiming that makes two blips close leaves its blip pending, and a margin that's saved is never widened once there's a blip. That these steps add up over a whole race is only tested.
- **No blip has two sighters.** Only the sighter who holds it can give its verdict, and only an officer can reopen it. Repeating a verdict earns no more time.
- **No saved blip is lost or passed over.** None is ever removed, the earliest group that's ready is the next to go out, and `pending=` counts each blip that's pending or skipped.
- **Every confirmed boat can be scored.** It's entered, is confirmed on just one blip, and didn't cross before its class's start. Only an officer changes its class, and `CODE` works only for an officer.
- **The results are right.** They place each confirmed boat of the class that has no code, once, and no others. Its time is from its own class's start, multiplied by its rating and rounded half up. Equal times share a place, and are marked as a tie.

The proofs begin once a client has signed in and its request has been read. They trust Stet's libraries, including the store on disk, and don't cover a folder that something else has edited. The main rules on the saved race are also checked before each save. Programmers can see every claim, including the smaller ones, with `stet prove --list-claims`.

These things are only tested:
- Requests are read correctly, tokens are checked and kept secret, and each command is kept to its role where that isn't proved above. A rightful request gets through, and a refused one gets the right `ERR`.
- What's saved is just the change that was asked for, and it survives a crash or a failing disk. Groups and listings are made from the latest saved race, with the margin that the start asked for.
- Sighters are woken and served in order, a retimed blip is let out again, and a tablet that drops out or runs out of time loses its group.
- The log says the right things, and so do the replies other than `RESULTS`, `FINISHES` and `RETIME`. Codes are spelled and ordered correctly, and `CLASS`, `START` and `BLIP` leave them alone.

`stet prove --thorough` checks the proofs, and `stet test --thorough --scripts` runs the tests. They compare the whole server with a plain model, play a race day, open an old folder, and run the largest race through the real build. The two scripts in slow/ try the one-minute and five-minute limits in real time, and are run by hand.
