# Finish Line Sighting Queue

A race committee's server. A tracker sends it a blip for each boat that crosses the finish line, and it interpolates when the bow crossed. Sighters' tablets wait in line for the next group of close blips, and confirm each boat's sail number. The server then orders the finishes and works out corrected times.

## Running it
Build it with `stet build`. Each role has its own `name:token` pairs, separated by commas. Make real tokens from 16 random bytes, and keep the server on the committee's own network, since nothing is encrypted.

    export OFFICER_TOKENS=pat:demo-officer-token TRACKER_TOKENS=gps:demo-tracker-token
    export SIGHTER_TOKENS=ann:demo-sighter-token,bo:demo-sighter-token-2
    tmp/main --listen 127.0.0.1:9000 --data data/race-1 --tie-margin-ms 1000

A data folder holds one race. The log, on standard error, has each verdict and the order of each close finish.

In another bash, this plays all three roles:

    talk() { exec 3<>/dev/tcp/127.0.0.1/9000; printf '%s\n' "$@" >&3; timeout 1 cat <&3; exec 3<&-; }
    talk 'HELLO officer demo-officer-token' 'START 0' 'LINE 0 0 90000 0' 'ENTER GBR1 1.025' 'ENTER IRL2 0.998'
    talk 'HELLO tracker demo-tracker-token' 'BLIP 1 3600000 20000 -1000 3601000 20000 3000' \
      'BLIP 2 3600000 60000 -3000 3601000 60000 1000' 'REPORTED 3605000'
    talk 'HELLO sighter demo-sighter-token' NEXT 'CONFIRM 1 GBR1' 'CONFIRM 2 IRL2' RESULTS

The sighter sees:

    OK ann
    OK 2
    1 3600250 20000 3000 pending
    2 3600750 60000 1000 pending
    OK
    OK
    OK 2 pending=0
    1 IRL2 3593549
    2 GBR1 3690256

## The protocol
A request is one line of words, over TCP. The first is `HELLO role token`. A reply is `OK …` or `ERR word`, and src/refusal.stet explains the words. A listing is `OK n`, followed by n lines.

Times are whole milliseconds on a clock that the tracker and the committee share. Positions are whole millimetres on a flat grid, with x to the east and y to the north.

| Role | Request | What it does |
|-|-|-|
| officer | `ENTER sail rating` | Enters a boat, or corrects its rating. |
| officer | `START time` | Sets or corrects the start time. |
| officer | `LINE x y x y` | Sets the finish line: first the end that finishers leave to port, and then the other. |
| officer | `REOPEN id` | Takes back a blip's verdict, so that its group is sighted again. |
| tracker | `BLIP id time x y time x y` | Gives the bow's fixes before and after the line, and gets `OK crossing`. It's safe to send again. |
| tracker, officer | `REPORTED time` | Says that every crossing up to this time has been sent. **A group isn't handed out until this is a tie margin past its last blip,** so send it every second or so. |
| sighter | `NEXT` | Gives up the group that's held, waits in line, and lists the next group as `id crossing x y verdict`. The position is the fix after the line. |
| sighter | `CONFIRM id sail`, `REJECT id` | Decides a held blip, or changes its verdict. Reject one that wasn't a finish. |
| sighter | `RELEASE` | Gives up the group. If any of it is pending, it goes back in the queue. |
| anyone | `FINISHES`, `RESULTS` | Lists confirmed boats as `place sail time`, by crossing time or by corrected time. Boats with equal times share a place, and their lines end with `tie`. The first line also counts the pending blips. |
| anyone | `BLIPS` | Lists every blip, in the form that `NEXT` uses. |
| anyone | `PING` | Keeps a hold alive. |

A hold ends with its connection, and a holder that's silent for 60 seconds gets `BYE idle` and is disconnected. A tablet that reconnects signs in and sends `NEXT` again.

An `OK` to a change means that it's on disk. After `ERR down` or no reply, it may or may not have been saved, and can be sent again. The server closes the connection after `ERR down`, a refused `HELLO`, or a line that isn't a command.

## What's proved
- An interpolated crossing time lies between the times of its two fixes.
- A sighter who is handed a blip is also handed every blip that's within the tie margin of it, of those that the server has. The group is the earliest that's ready, and one is found whenever any is ready.
- A blip is handed out only if nobody holds it, and handing out or releasing a group never takes a blip from another sighter.
- `CONFIRM` and `REJECT` save nothing until the check that the sighter holds that blip has passed.
- A corrected time is the elapsed time multiplied by the rating, rounded half up to a millisecond.
- Ranking lists each boat once. Its place is one more than the number of faster boats, and it's marked as tied exactly when another boat has the same time.

Two more rules are checked on every save: no boat is confirmed on two blips, and no blip is removed or retimed.

The rest is only tested. That includes which side of the line a fix is on, passing the saved blips, times and ratings to the proved functions, and the text of the replies. It also includes sign-in and roles, the order in which sighters are served, freeing a dropped tablet's group, that only confirmed boats have results, the log, and surviving a crash.
