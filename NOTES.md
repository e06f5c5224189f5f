# Notes

## Open questions
- While the folder's files are gone or replaced, should a repeat of a saved score still get `ok`? The ticket refuses only new scores, so it does, as on a failing disk, though a restart won't find that score.

## Rules that must always hold
1. **My view is right.** It equals the same slice of a freshly sorted table, even while it follows a player up and down.
2. **Ties are fair and steady.** Tied players share a rank, and always appear in the same order.
3. **I miss nothing.** When my view changes, I'm sent exactly the rows that entered, left or changed rank.
4. **I'm not bothered.** If my rows and ranks haven't changed, I get no update.
5. **My points count for the whole period, and no longer,** even while the server catches up. Each score counts once, for the player who earned it. Only a game's `remove` of me ends it early.
6. **Nobody can cheat.** A caller without a token can't change the table.
7. **A slow viewer hurts nobody else.** Whatever viewers watch, send or leave unread, a signed-in game keeps its connection and gets a prompt answer to each score, and a viewer that reads keeps its connection too.
8. **I get my turn.** However busy the server is, a viewer that reads is never passed over for good, and its views end up right without its asking.
9. **An `ok` is for keeps.** With `--data`, a score that got `ok` counts for its whole period and no longer, unless its player is removed, however often the server stops, and however it stops.
10. **Sending again is safe.** However often a game sends a score again with its id during its period, it counts once.
11. **No means no.** A score that was refused never counts, even after a restart.
12. **Removed is removed.** Once `remove` has answered `ok`, the points that it took away never count again, even if their scores are sent again with their ids, or the server restarts.
13. **A removal takes nothing else.** It takes nothing from any other player, and nothing from the points that this player earns afterward.
14. **Expiry and removals hurt nobody.** Whatever expires or is removed, a game keeps its connection and gets prompt answers, and a viewer that keeps up stays connected.
15. **A start that fails costs me no score.** The next start finds what it would have found without it.

## Other rules
- A player's score is the sum of their points from the last period, and not their best result.
- A row is a rank and a name, so points that move nobody send nothing. Only under `watch-scores` is the score part of the row.
- A viewer may skip steps. Changes within a tick are sent as one update, and when the viewer is slow or the server is busy, so are those of many ticks. `watch` and `sync` answer with the table as it is then.
- An update's lines come as `leave`, `enter` and then `change`, though clients mustn't rely on that.
- While the server catches up with many expired scores, no view is read. So updates stop until it has, and `watch` waits, as does `sync` on a connection that has views. Later commands on that connection wait behind them.
- Only posting a score and removing a player need a token. Anyone who can reach the server may watch.
- Viewers get nine tenths of the connections, on the same port as games.
- Each posting of points expires by itself, one period after it arrived. A player leaves the table when their last one does, even if it was for 0 points.
- An id belongs to the game's name in `TOKENS`, and is remembered for exactly its score's period, even if the player is removed. A refused score doesn't use it up. A score with no id counts every time.
- A repeat gets `ok` with the player's present total, and doesn't extend the period. Neither it nor `error id-used` gives way to `full` or `score-too-large`. A repeat of a removed score doesn't put the player back, and gets `ok 0` if they're still out.
- Any game may remove any player who's in the table, even with 0 points, and even when memory is full. It isn't a ban, closes no view, and takes no id.
- A connection's scores and removals take effect in the order in which it sent them.
- A removed player's scores keep their memory and disk space until their period ends.
- A view never grows to take in a whole tie. The top ten has at most ten rows.
- A view around a player is cut short at either end of the table. It's empty while that player isn't in the table, and fills when they return.
- Friends who aren't in the table have no row until they score.
- Each update is right at the moment that it's worked out, so two views on one connection may briefly show different moments.
- Views are numbered from 1 on each connection, and end with it. A number isn't used twice.
- A connection that's neither watching nor signed in is closed after 60 s of silence. Any connection is closed if it stops for 60 s partway through a line, or reads nothing for 60 s while output is waiting.
- One connection fits for each 256 KB of the memory limit, up to three quarters of the limit on open files, and a tenth of those are kept for games. Once callers without a token have the rest, another gets `bye full` at its first command, unless that's `auth`. So a game should sign in before anything else. If every connection is taken, a new caller may take the place of one that hasn't finished its first line.
- As memory runs out, new views and new viewers are refused before scores are, though a few viewers always get in. A game or a viewer that's in, and has no view, can always open one of up to 11 rows. Room is kept for every open view to fill up, on top of what it holds now, and for every viewer and game to stop reading. Not even scores may take that.
- Callers without a token take turns, first come first served, for each command and each batch of updates. So on a busy server their replies lag too. A connection that has signed in doesn't wait for them, even if it has views.
- With `--data`, a score gets `ok` only once it would survive a power cut. If it can't be saved it gets `error not-saved`, and if the server can't tell, `bye not-saved`. Viewers are served meanwhile.
- A score that may have been saved gets `bye not-saved` each time that it's sent again with its id, until the disk works. So does one that has waited 20 s for the disk, or about 2 s into a shutdown. A repeat of a score that's known to be saved gets `ok` even on a full or failing disk.
- With `--data`, a removal is saved as a score is, before its `ok` and before viewers see it. So a full or failing disk gives it `error not-saved` or `bye not-saved`. If it may have been saved, each `remove` of that player gets `bye not-saved` until the disk works.
- With `--data`, a score's period begins, and the total in its reply is worked out, when its turn comes to be written.
- Time spent stopped counts toward the period, by the machine's date, and counts as nothing if the date went back. Changing the date while the server runs moves no expiry, even after a later restart.
- A changed `--period` applies to the points that still count, from when they arrived. Until the restart they count by the old period, so a longer one doesn't bring back those that ran out while the server was stopped.
- While the folder isn't as the server left it, every new score and removal gets `error not-saved`, even one that would otherwise get `no-such-player`, `full` or `score-too-large`. Saving goes on if the same files come back. Files with other kinds of name don't matter.
- Expired scores give their disk space back while the server runs.
- A last write that was cut short is dropped. A folder that's otherwise damaged, is in use, can't be opened or doesn't fit in memory stops the server before it lets anyone in, with exit code 1 and nothing lost. A full disk only stops it if `--period` has changed, since a restart would forget that. If the disk fails so that the start may or may not have been saved, the server runs, with its period, as on a failing disk. A table always fits under the memory limit that it was saved under.
