# Notes

## Open questions
- Should a folder that has blips but no margin, as one from an older server does, refuse a margin over one second? For now its first start may give any, as the ticket says, since the margin that its blips had is unknown. If that start gives a wider one than before, boats that went out apart aren't sighted again.

## Rules that must always hold
1. My crossing time is never before the fix ahead of the line, nor after the fix past it.
2. If our times are within the tie margin, we've gone to one sighter together or are still to, whatever was retimed or restarted.
3. No blip is ever held by two sighters.
4. I get a result only once a sighter who holds my blip has confirmed my sail number, and I get just one.
5. My corrected time is my elapsed time multiplied by my rating, in whole milliseconds rounded half up.
6. If we're placed in one class and our corrected times are equal, we're reported as tied, and neither of us is placed ahead.
7. My finish is never lost, even if a tablet drops out or the server restarts.
8. My blip's verdict is changed only by the sighter who holds it, or by an officer who reopens it, with `REOPEN` or with a `RETIME` that brings it close to another.
9. If I'm confirmed, I can be scored: I'm entered in a class that exists, and I didn't cross before its start.
10. The results never say `pending=0` while my blip is skipped.
11. Only the sighter who holds my blip can skip it.
12. A tablet that gives no verdicts can't keep my blip for much over five minutes.
13. I'm timed only from my own class's start, and placed in the results only against my own class.
14. I'm never placed in the results while I have a code, and clearing it gives me my result back.
15. My crossing time changes only when an officer retimes my blip, and my fixes never change.
16. Once my blip is retimed, its time is the one that a new blip with my fixes would have got at that moment.
17. Once a race has a tie margin and a blip, no restart forgets that margin or widens it.
18. Once I'm entered, my class changes only when an officer moves me.
19. A tablet can't keep my blip longer by repeating or changing its verdicts.

## Other rules
- A gap of exactly the tie margin is within it.
- The margin is saved before the server listens, even if it's the default. So a narrower one can't be taken back once there's a blip, even if that start then fails.
- Closeness chains, so if A is close to B and B to C, all three are one group.
- A group waits until `REPORTED` is a tie margin past it. A blip that still comes late is kept, and sends its whole group out again, once nobody holds any of it.
- A boat that passes outside an end of the line is timed as if the line went on, and is left to the sighter to confirm or reject.
- `LINE` doesn't retime earlier blips, since the line may really have moved. After a mistyped one, an officer sends `RETIME` for each of those blips.
- A blip can be retimed whatever its verdict. If that's allowed while it's held, its holder keeps the same group and the same five minutes, and isn't told.
- A `RETIME` gets `ERR early` even if it would have reopened the blip. The officer has to correct the start or reopen the blip first.
- A new neighbour counts whatever its verdict, and even if the two are in one group already or went out together before.
- While a `RETIME` is being saved, its blip's group isn't handed out. If that's the next group, the later ones wait too.
- Close boats that an older server's `RETIME` left apart aren't looked for. `REOPEN` sends them out together.
- Every `RETIME` that gets `OK` is logged, even one that changes nothing.
- A crossing time is rounded to the nearest millisecond, with a half going up, and the elapsed time is measured to that.
- One of a blip's fixes may be exactly on the line. The second has to be later than the first.
- Tied boats use up the places after theirs, as in 1, 2, 2, 4, and are listed by sail number.
- A boat can be confirmed only if it's entered, didn't cross before its class's start, and hasn't finished already. The refusals come in that order. To move a sail number, first reject, skip or reopen the blip that has it.
- `SKIP` is refused, saved and logged as `REJECT` is. It keeps the hold, and replaces any earlier verdict.
- A skipped blip never sends its group out by itself, but goes out with it if another blip there is pending. Whoever holds it may then confirm or reject it, and `REOPEN` makes it pending again.
- A class's start can't be moved to after a confirmed finish in that class, and a confirmed boat can't be moved to a class that started after it crossed. A class with no start takes any boat.
- An unknown class gets `ERR no_class`, ahead of every refusal but `forbidden` and `bad`.
- A class can't be removed or renamed, and its start can be corrected but not taken away.
- Groups, the log of a close finish's order and `pending=` take in every class together.
- A code changes no blip, verdict or refusal. So a boat that has one can still be confirmed, keeps its line in `FINISHES` and in the log of a close finish, and still stops its class's start from being moved past its finish, or its finish from being retimed to before that start.
- A boat keeps its code until an officer's `CODE` replaces or clears it, even if it's entered again, moved to another class or has its blip reopened.
- Codes and `CLEAR` have to be in upper case, as commands do, so `CODE A dsq` gets `ERR bad`.
- Every `CODE` that gets `OK` is logged with the officer's name, even one that changes nothing.
- The latest `REPORTED` counts, even if it's earlier than the one before. One of 10^15, the last allowed time, is late enough for every group.
- `NEXT` waits for as long as it takes, and requests sent meanwhile are answered after it.
- A holder's 60 seconds begin when its reply is ready, and cover both receiving that and sending a whole request.
- A holder's five minutes begin each time that it's handed a group, even the one that it has just given up. In each hold, the first `OK` to a `CONFIRM`, `REJECT` or `SKIP` of each blip starts them again, even if the blip already had that verdict. Nothing else does, not even a verdict on a blip that has since been reopened. A sighter who holds nothing has no limit.
- When the five minutes run out, a request that's being carried out may finish, but those sent after it aren't begun. A holder that's still receiving a reply then is cut off, and may not see its `BYE idle`.
- A close finish's order is logged when every blip in the held group is confirmed or rejected and at least two are confirmed, and again after each later verdict from that sighter that leaves it so.
- The log doesn't have to be complete. README.md says when it may miss a line.
- A refused blip is logged each time that it's sent, with no limit on how often. One that gets `bad` or `forbidden` isn't logged, and `ERR down` is logged without the blip.
- Wrong tokens are slowed down only if they're under 16 bytes and from a public address. Otherwise only a token's randomness stops guessing.
- At most ten refused sign-ins are logged in a minute, from all clients together.
- A sail number or a class's name is 1 to 16 letters, digits or hyphens, and is turned to upper case. They're sorted a character at a time, so A10 comes before A2.
- A rating is above 0 and at most 1,000. One with more than six decimal places is refused, and never rounded.
- A race has room for 50 classes, counting `MAIN`, 5,000 boats and 10,000 blips, and a request for 1,024 bytes. A time is from 0 to 10^15, and a coordinate is within 10^10 of 0.
