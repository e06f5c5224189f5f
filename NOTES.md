# Notes

## Open questions
None.

## Rules that must always hold
1. **My view is right.** It equals the same slice of a freshly sorted table, even while it follows a player up and down.
2. **Ties are fair and steady.** Tied players share a rank, and always appear in the same order.
3. **I miss nothing.** When my view changes, I'm sent exactly the rows that entered, left or changed rank.
4. **I'm not bothered.** If my rows and ranks haven't changed, I get no update.
5. **My points count for the whole period, and no longer.** Each score counts once, for the player who earned it.
6. **Nobody can cheat.** A caller without a token can't change the table.
7. **A slow viewer hurts nobody else.** Whatever viewers watch, send or leave unread, a signed-in game keeps its connection and gets a prompt answer to each score, and a viewer that reads keeps its connection too.
8. **I get my turn.** However busy the server is, a viewer that reads is never passed over for good, and its views end up right without its asking.

## Other rules
- A player's score is the sum of their points from the last period, and not their best result.
- A row is a rank and a name, so points that move nobody send nothing. Only under `watch-scores` is the score part of the row.
- A viewer may skip steps. Changes within a tick are sent as one update, and when the viewer is slow or the server is busy, so are those of many ticks. `watch` and `sync` answer with the table as it is then.
- Nothing is saved.
- Only posting a score needs a token. Anyone who can reach the server may watch.
- Viewers get nine tenths of the connections, on the same port as games.
- Each posting of points expires by itself, one period after it arrived. A player leaves the table when their last one does, even if it was for 0 points.
- A score has no id, so a game that sends one again after losing its connection may have it counted twice.
- A view never grows to take in a whole tie. The top ten has at most ten rows.
- A view around a player is cut short at either end of the table. It's empty while that player isn't in the table, and fills when they return.
- Friends who aren't in the table have no row until they score.
- Each update is right at the moment that it's worked out, so two views on one connection may briefly show different moments.
- Views are numbered from 1 on each connection, and end with it. A number isn't used twice.
- A connection that's neither watching nor signed in is closed after 60 s of silence. Any connection is closed if it stops for 60 s partway through a line, or reads nothing for 60 s while output is waiting.
- One connection fits for each 256 KB of the memory limit, up to three quarters of the limit on open files, and a tenth of those are kept for games. Once callers without a token have the rest, another gets `bye full` at its first command, unless that's `auth`. So a game should sign in before anything else. If every connection is taken, a new caller may take the place of one that hasn't finished its first line.
- As memory runs out, new views and new viewers are refused before scores are, though a few viewers always get in. Room is kept for every open view to fill up, on top of what it holds now, and for every viewer and game to stop reading. Not even scores may take that.
- Callers without a token take turns, first come first served, for each command and each batch of updates. So on a busy server their replies lag too. A connection that has signed in doesn't wait for them, even if it has views.
