# Notes

## Open questions
- **What if a blip arrives after its neighbour was handed out?** The spec says that close blips are always handed out together, but the server can't hand out one that it hasn't heard of. So a group waits until the tracker says that it has reported everything up to a tie margin past it. If a blip still comes late, it's kept, and the whole group is handed out again with it, once nobody holds any of that group.
- **How wide is the tie margin?** The spec doesn't say. It's one second unless the server is told otherwise, and a gap of exactly the margin is within it.
- **Does a boat that passes outside an end of the line finish?** The server times it as if the line went on, and leaves the sighter to reject it, so that a position error beside the pin can't lose a real finish.

## Rules that must always hold
1. My crossing time is never before the fix ahead of the line, nor after the fix past it.
2. Boats that cross within the tie margin of each other go to one sighter together.
3. No blip is ever held by two sighters.
4. I get a result only once a sighter who holds my blip has confirmed my sail number, and I get just one.
5. My corrected time is my elapsed time multiplied by my rating, in whole milliseconds rounded half up.
6. If our corrected times are equal, we're reported as tied, and neither of us is placed ahead.
7. My finish is never lost, even if a tablet drops out or the server restarts.
8. My blip's verdict is changed only by the sighter who holds it, or by an officer who reopens it.
9. If I'm confirmed, I can be scored: I'm entered, and I didn't cross before the start.

## Other rules
- Closeness chains, so if A is close to B and B to C, all three are one group.
- A crossing time is rounded to the nearest millisecond, with a half going up, and the elapsed time is measured to that.
- One of a blip's fixes may be exactly on the line. The second has to be later than the first.
- Tied boats use up the places after theirs, as in 1, 2, 2, 4, and are listed by sail number.
- A boat can be confirmed only if it's entered, hasn't finished already, and didn't cross before the start. To move a sail number, first reject or reopen the blip that has it.
- The start can't be moved to after a confirmed finish.
- Moving the line doesn't retime the blips that have already come.
- The latest `REPORTED` counts, even if it's earlier than the one before. One of 10^15, the last allowed time, is late enough for every group.
- `NEXT` waits for as long as it takes, and requests sent meanwhile are answered after it.
- A holder's 60 seconds begin when its reply is ready, and cover both receiving that and sending a whole request.
- A close finish's order is logged when every blip in the held group has a verdict, and again after each later verdict from that sighter.
- The log is written after the save, so a crash or `ERR down` can leave a saved verdict out of it.
- Wrong tokens are slowed down only from public addresses, so `ERR try_later` is never sent on the committee's own network.
- At most ten refused sign-ins are logged in a minute, from all clients together.
- A sail number is 1 to 16 letters, digits or hyphens, and is turned to upper case.
- A rating is above 0 and at most 1,000. One with more than six decimal places is refused, and never rounded.
- A race has room for 5,000 boats and 10,000 blips, and a request for 1,024 bytes. A time is from 0 to 10^15, and a coordinate is within 10^10 of 0.
