# Notes

## Open questions
SPEC.md is a brief, so these were decided without its owner.

- **How do a player's scores combine?** They are added up. A player's score is the sum of the points from the last period, and not the best single result.
- **Is a score part of a row?** The spec sends only rows that "entered, left or changed rank", so a row is a rank and a name, and points that move nobody send nothing. A view that wants scores too asks with `watch-scores`, and then a new score counts as a changed row.
- **Must a viewer see every step?** No. Changes within one tick (50 ms by default) are sent as one update, so a slow viewer skips ahead and doesn't hold up the rest.
- **Should scores survive a restart?** The spec doesn't ask for it, so nothing is saved.
- **Who may post a score?** Only a caller with a token, or any player who can watch could cheat. Anyone who can reach the server may watch.
- **How many connections may viewers take?** Nine tenths, so that a game can still get in. Games and viewers share one port, so a flood of new connections can still compete with a game's. Ruling that out would take a port for games alone.
- **How many viewers should fit, at what risk?** Connections are given half of the memory. If nearly all of them stall at once while the table takes a quarter or more, the server can still reach its limit and cut any connection, against rule 7. A larger `memory_per_connection` would close that, and let in fewer viewers. Keeping the connections' memory from scores would too, and leave a smaller table.
- **How long may viewers delay a score?** A game waits for a whole round of updates, and only memory limits how many views a round has. With 38,400 of the largest, a score took a second or more, against rule 7. The alternative is to limit each round's work, so that viewers lag instead.

## Rules that must always hold
1. **My view is right.** It equals the same slice of a freshly sorted table, even while it follows a player up and down.
2. **Ties are fair and steady.** Tied players share a rank, and always appear in the same order.
3. **I miss nothing.** When my view changes, I'm sent exactly the rows that entered, left or changed rank.
4. **I'm not bothered.** If my rows and ranks haven't changed, I get no update.
5. **My points count for the whole period, and no longer.** Each score counts once, for the player who earned it.
6. **Nobody can cheat.** A caller without a token can't change the table.
7. **A slow viewer hurts nobody else.**

## Other rules
- Each posting of points expires by itself, one period after it arrived. A player leaves the table when their last one does, even if it was for 0 points.
- A score has no id, so a game that sends one again after losing its connection may have it counted twice.
- A view never grows to take in a whole tie. The top ten has at most ten rows.
- A view around a player is cut short at either end of the table. It's empty while that player isn't in the table, and fills when they return.
- Friends who aren't in the table have no row until they score.
- Each update is right at the moment that it's worked out, so two views on one connection may briefly show different moments.
- Views are numbered from 1 on each connection, and end with it. A number isn't used twice.
- A connection that's neither watching nor signed in is closed after 60 s of silence. Any connection is closed if it stops for 60 s partway through a line, or reads nothing for 60 s while output is waiting.
- One connection fits for each 256 KB of the memory limit, up to three quarters of the limit on open files, and a tenth of those are kept for games. Once callers without a token have the rest, another gets `bye full` at its first command, unless that's `auth`. So a game should sign in before anything else. If every connection is taken, a new caller may take the place of one that hasn't finished its first line.
- As memory runs out, new views are refused before scores are. Room is kept for every open view to fill up, on top of what it holds now, and not even scores may take that.
