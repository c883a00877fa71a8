# Notes

## Rules that must always hold
1. My crossing time is never before the fix ahead of the line, nor after the fix past it.
2. My fixes never change, and my crossing time changes only when an officer retimes my blip. It's then the time that a new blip with my fixes would have got at that moment.
3. If our times are within the tie margin, we've gone to one sighter together or are still to, whatever was retimed or restarted. So once a race has a margin and a blip, no restart forgets that margin or widens it.
4. No blip is ever held by two sighters.
5. Only the sighter who holds my blip can confirm, reject or skip it. Only an officer can reopen it, with `REOPEN` or with a `RETIME` that brings it close to another. I get a result only once my sail number is confirmed, and I get just one.
6. A tablet that gives no verdicts, or only repeats or changes those that it gave, can't keep my blip for much over five minutes.
7. My finish is never lost, even if a tablet drops out or the server restarts, and the results never say `pending=0` while my blip is skipped.
8. If I'm confirmed, I can be scored: I'm entered in a class that exists, and I didn't cross before its start.
9. Once I'm entered, my class changes only when an officer moves me.
10. My corrected time is my elapsed time from my own class's start, multiplied by my rating, in whole milliseconds rounded half up.
11. I'm placed in the results only against my own class. If our corrected times there are equal, we're reported as tied, and neither of us is placed ahead.
12. I'm never placed in the results while I have a code, and clearing it gives me my result back.

## Other rules

### Crossing times
- One of a blip's fixes may be exactly on the line. The second has to be later than the first.
- A blip that's sent again with the same fixes gets the time that it now has, even if the line has moved or it has been retimed.
- A boat that passes outside an end of the line is timed as if the line went on, and is left to the sighter to confirm or reject.
- A blip can be retimed whatever its verdict. If that's allowed while it's held, its holder keeps the same group and the same five minutes, and isn't told.
- A `RETIME` gets `ERR early` even if it would have reopened the blip. The officer has to correct the start or reopen the blip first.
- A retimed blip's new neighbour counts whatever its verdict, and even if the two are in one group already or went out together before.

### Groups
- A gap of exactly the tie margin is within it. Closeness chains, so if A is close to B and B to C, all three are one group, whatever their classes.
- The margin is saved before the server listens, even if it's the default. So a narrower one can't be taken back once there's a blip, even if that start then fails.
- The latest `REPORTED` counts, even if it's earlier than the one before. One of 10^15, the last allowed time, is late enough for every group.
- A blip that comes after `REPORTED` has passed it is kept, and sends its whole group out again, once nobody holds any of it.
- While a `RETIME` is being saved, its blip's group isn't handed out. If that's the next group, the later ones wait too.
- `NEXT` waits for as long as it takes, and requests sent meanwhile are answered after it.

### Holds and verdicts
- Every verdict, including `SKIP`, replaces any earlier one on that blip, and keeps the hold.
- A boat can be confirmed only if it's entered, didn't cross before its class's start, and hasn't finished already. The refusals come in that order. To move a sail number, first reject, skip or reopen the blip that has it.
- A holder's 60 seconds begin when its reply is ready, and cover both receiving that and sending a whole request.
- A holder's five minutes begin each time that it's handed a group, even the one that it has just given up. Its first verdict on a blip in that hold starts them again even if the blip already had that verdict, and a later one doesn't even if the blip has since been reopened. A sighter who holds nothing has no limit.
- When the five minutes run out, a request that's being carried out may finish, but those sent after it aren't begun. A holder that's still receiving a reply then is cut off, and may not see its `BYE idle`.

### Classes, codes and results
- A class can't be removed or renamed. Its start can be corrected, but not taken away or moved to after one of its confirmed finishes. A class with no start takes any boat.
- An unknown class gets `ERR no_class`, ahead of every refusal but `forbidden` and `bad`.
- A boat that has a code still counts as any other does, except in `RESULTS`, `BOATS` and `CLASSES`. So it can be confirmed, is listed in `FINISHES`, and can't have finished before its start. It keeps the code until an officer's `CODE` replaces or clears it.
- Tied boats use up the places after theirs, as in 1, 2, 2, 4, and are listed by sail number.

### The log
- A close finish's order is logged when every blip in the held group is confirmed or rejected and at least two are confirmed, and again after each later verdict from that sighter that leaves it so. It takes in every class.
- Every `CODE` and `RETIME` that gets `OK` is logged with the officer's name, even one that changes nothing.
- A refused blip is logged each time that it's sent, with no limit on how often. One that gets `bad` or `forbidden` isn't logged, and `ERR down` is logged without the blip.
- At most ten refused sign-ins are logged in a minute, from all clients together.

### Words and limits
- Wrong tokens are slowed down only if they're under 16 bytes and from a public address. Otherwise only a token's randomness stops guessing.
- Codes and `CLEAR` have to be in upper case, as commands do, so `CODE A dsq` gets `ERR bad`.
- A sail number or a class's name is 1 to 16 letters, digits or hyphens, and is turned to upper case. They're sorted a character at a time, so A10 comes before A2.
- A rating is above 0 and at most 1,000, and is never rounded. Its value has to be a whole number of millionths, however it's written. So `0.5000000` and `1e0` are taken, and `0.5000001` is refused.
- A race has room for 50 classes, counting `MAIN`, 5,000 boats and 10,000 blips, and a request for 1,024 bytes. A time is from 0 to 10^15, and a coordinate is within 10^10 of 0.
