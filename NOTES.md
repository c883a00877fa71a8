# Notes

## Open questions
- **What if a blip arrives after its neighbour was handed out?** The spec says that close blips are always handed out together, but the server can't hand out one that it hasn't heard of. So a group waits until the tracker says that it has reported everything up to a tie margin past it. If a blip still comes late, it's kept, and the whole group is handed out again with it, once nobody holds any of that group.
- **How wide is the tie margin?** The spec doesn't say. It's one second unless the server is told otherwise, and a gap of exactly the margin is within it.
- **Does a boat that passes outside an end of the line finish?** The server times it as if the line went on, and leaves the sighter to reject it, so that a position error beside the pin can't lose a real finish. So a boat that's far outside gets a result if its sighter confirms it. The server could flag or refuse such a blip instead.
- **Should correcting the line retime blips?** It doesn't, since the line may really have moved. So after a mistyped `LINE`, the wrong times stay, and can put boats in the wrong order. The tracker has to send those blips again under new ids, and a sighter has to reject the old ones. An officer could have a command to retime them instead.
- **Should a group that's stuck be set aside?** `NEXT` always gives the earliest group, so a lone sighter who can't identify a boat can't reach later ones without rejecting it. And a tablet that keeps sending `PING` keeps its group for good. Sighters could be allowed to skip a group, and an officer to take one back.
- **Does the log have to be complete?** It's written after the save. So a crash, a shutdown during a slow save or `ERR down` can leave out a saved verdict and the order of its close finish, and so can a reader of the log that falls 1 MB behind. The results are still right, but who confirmed a boat is only in the log. That could be saved with the verdict instead.

## Rules that must always hold
1. My crossing time is never before the fix ahead of the line, nor after the fix past it.
2. Boats that cross within the tie margin of each other go to one sighter together.
3. No blip is ever held by two sighters.
4. I get a result only once a sighter who holds my blip has confirmed my sail number, and I get just one.
5. My corrected time is my elapsed time multiplied by my rating, in whole milliseconds rounded half up.
6. If our corrected times are equal, we're reported as tied, and neither of us is placed ahead.
7. My finish is never lost, even if a tablet drops out or the server restarts.
8. My blip's verdict is changed only by the sighter who holds it, or by an officer who reopens it.
9. If I'm confirmed, I can be scored: I'm entered, and I didn't cross before the start.

## Other rules
- Closeness chains, so if A is close to B and B to C, all three are one group.
- A crossing time is rounded to the nearest millisecond, with a half going up, and the elapsed time is measured to that.
- One of a blip's fixes may be exactly on the line. The second has to be later than the first.
- Tied boats use up the places after theirs, as in 1, 2, 2, 4, and are listed by sail number.
- A boat can be confirmed only if it's entered, hasn't finished already, and didn't cross before the start. To move a sail number, first reject or reopen the blip that has it.
- The start can't be moved to after a confirmed finish.
- The latest `REPORTED` counts, even if it's earlier than the one before. One of 10^15, the last allowed time, is late enough for every group.
- `NEXT` waits for as long as it takes, and requests sent meanwhile are answered after it.
- A holder's 60 seconds begin when its reply is ready, and cover both receiving that and sending a whole request.
- A close finish's order is logged when every blip in the held group has a verdict and at least two are confirmed, and again after each later verdict from that sighter.
- Wrong tokens are slowed down only if they're under 16 bytes and from a public address. Otherwise only a token's randomness stops guessing.
- At most ten refused sign-ins are logged in a minute, from all clients together.
- A sail number is 1 to 16 letters, digits or hyphens, and is turned to upper case.
- A rating is above 0 and at most 1,000. One with more than six decimal places is refused, and never rounded.
- A race has room for 5,000 boats and 10,000 blips, and a request for 1,024 bytes. A time is from 0 to 10^15, and a coordinate is within 10^10 of 0.
