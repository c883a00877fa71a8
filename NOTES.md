# Notes

## Open questions
- **What if a blip arrives after its neighbour was handed out?** The spec says that close blips are always handed out together, but the server can't hand out one that it hasn't heard of. So a group waits until the tracker says that it has reported everything up to a tie margin past it. If a blip still comes late, it's kept, and the whole group is handed out again with it, once nobody holds any of that group.
- **How wide is the tie margin?** The spec doesn't say. It's one second unless the server is told otherwise, and a gap of exactly the margin is within it.
- **Does a boat that passes outside an end of the line finish?** The server times it as if the line went on, and leaves the sighter to reject it, so that a position error beside the pin can't lose a real finish.

## Rules that must always hold
1. My crossing time is never before the fix ahead of the line, nor after the fix past it.
2. Boats that cross within the tie margin of each other go to one sighter together.
3. No blip is ever held by two sighters.
4. I get a result only once a sighter who holds my blip has confirmed my sail number, and I get just one.
5. My corrected time is my elapsed time multiplied by my rating, in whole milliseconds rounded half up.
6. If our corrected times are equal, we're reported as tied, and neither of us is placed ahead.
7. My finish is never lost, even if a tablet drops out or the server restarts.
