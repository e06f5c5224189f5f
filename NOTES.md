# Notes

## Open questions
There are none.

## Rules that must always hold
1. **My view is right.** It equals the same slice of a freshly sorted table, even while it follows a player up and down.
2. **Ties are fair and steady.** Tied players share a rank, and always appear in the same order.
3. **I hear what changed, and nothing else.** I'm sent exactly the rows that entered, left or changed rank, and no update if there are none.
4. **I get my turn.** However busy the server is, a viewer that reads is never passed over for good, and its views end up right without its asking.
5. **My points count for the whole period, and no longer,** even while the server catches up. With `--data`, that holds for every score that got `ok`, however often the server stops, and however it stops. Only a game's `remove` of me ends them early.
6. **A score counts once,** for the player who earned it, however often a game sends it again with its id during its period.
7. **No means no.** A score that was refused never counts, even after a restart.
8. **A removal is for good, and takes nothing else.** Once `remove` has answered `ok`, the points that it took away never count again, even if their scores are sent again with their ids, or the server restarts. It takes nothing from any other player, and nothing from the points that this player earns afterward.
9. **Nobody can cheat.** A caller without a token can't change the table.
10. **Nobody else's load hurts me.** Whatever viewers watch, send or leave unread, and whatever expires or is removed, a signed-in game keeps its connection and gets prompt answers, and a viewer that reads keeps its connection too. README.md lists the known limits.
11. **A start that fails costs me no score.** The next start finds what it would have found without it.

## Other rules
**Scores and removals**
- Each score expires by itself, one period after it arrived. A player leaves the table when their last one does, even if it was for 0 points.
- A used id gets `ok` or `error id-used`, even when a new score would get `error full` or `error score-too-large`.

**Views**
- A view never grows to take in a whole tie. The top ten has at most ten rows.
- A view around a player is cut short at either end of the table. It's empty while that player isn't in the table, and fills when they return. A removal closes no view.
- Friends who aren't in the table have no row until they score.
- Views are numbered from 1 on each connection, and end with it. A number isn't used twice.
- A viewer may skip steps. Changes within a tick are sent as one update, and when the viewer is slow or the server is busy, so are those of many ticks. `watch` and `sync` answer with the table as it is then.
- Each update is right at the moment that it's worked out, so two views on one connection may briefly show different moments.
- An update's lines come as `leave`, `enter` and then `change`, though clients mustn't rely on that.
- On a connection that has no views, `sync` doesn't wait for expiry.

**Connections and memory**
- A connection that's neither watching nor signed in is closed after 60 s of silence. Any connection is closed if it stops for 60 s partway through a line, or reads nothing for 60 s while output is waiting.
- Once callers without a token have all of their places, another gets `bye full` at its first command, unless that's `auth`. If every connection is taken, a new caller may take the place of one that hasn't finished its first line.
- As memory runs out, new views and new viewers are refused before scores are, though a few viewers always get in. Not even scores may take the room that's kept for clients, or for every open view to fill up on top of what it holds now.
- Callers without a token take turns, first come first served, for each command and each write of updates. So on a busy server their replies lag too. A connection that has signed in doesn't wait for them, even if it has views.

**With `--data`**
- A score's period begins, and the total in its reply is worked out, when its turn comes to be written.
- Until the disk works, a score that may have been saved gets `bye not-saved` each time that it's sent again with its id. If a removal may have been saved, so does each `remove` of that player.
- A score or a removal that's still waiting for the disk about 2 s into a shutdown gets `bye not-saved`.
- Points count by the old `--period` until the restart, so a longer one doesn't bring back those that ran out while the server was stopped.
- While the folder isn't as the server left it, `error not-saved` takes the place of `no-such-player`, `full` and `score-too-large`. Files with other kinds of name than the server's don't matter.
- If the disk fails so that a start may or may not have been saved, the server runs, with its period, as on a failing disk.
- A table always fits under the memory limit that it was saved under.
