# Moving leaderboard windows

A TCP server that keeps thousands of small views of one ranking current. Games post points, which count for a rolling period. Viewers watch the top of the table, a circle of friends or the rows around one player, and are sent only the rows that enter, leave or change rank.

    stet build
    TOKENS=arena:replace-this-with-a-secret tmp/main --listen 127.0.0.1:7000 --data data

| Setting | Meaning |
|-|-|
| `TOKENS` | The games that may post scores and remove players, as `name:token` pairs with commas between them |
| `STET_MEMORY` | The memory limit, such as `3G` (see [How many fit](#how-many-fit)). By default it's the container's or the machine's |
| `--listen HOST:PORT` | Where clients connect |
| `--data FOLDER` | Where the table is kept (see [Saving](#saving)). Without it, a restart empties the table |
| `--period 1h` | How long each score counts for |
| `--tick 50ms` | How long changes are gathered before viewers are told |

There's no TLS, so tokens need a private network or a proxy that adds it.

## The protocol
Commands and replies are lines of words. In this session, the client's lines are marked with `>`.

    > auth replace-this-with-a-secret
    ok
    > score ann 90
    ok 90
    > score bob 70
    ok 70
    > watch around bob 1
    view 1 2
    enter 1 ann
    enter 2 bob
    > score cy 80
    ok 80
    update 1 3
    leave ann
    enter 2 cy
    change 3 bob

| Command | What it does | Reply |
|-|-|-|
| `auth TOKEN` | Lets this connection post scores and remove players | `ok` |
| `score NAME POINTS` | Adds 0 to 1,000,000,000 points | `ok SCORE`, with the player's new total |
| `score NAME POINTS ID` | The same, but only once, however often it's sent | The same |
| `remove NAME` | Takes away all of a player's points, whichever games posted them | `ok SCORE`, with the total that they had |
| `watch top COUNT` | Watches the first 1 to 101 rows | `view NUMBER N`, and N `enter` lines |
| `watch around NAME RADIUS` | Follows a player, with 0 to 50 rows on each side | The same |
| `watch friends NAME…` | Watches 1 to 101 players, with their ranks in the whole table | The same |
| `watch-scores …` | Like `watch`, but each row ends with its score, and a new score is a change | The same |
| `unwatch NUMBER` | Closes a view | `ok` |
| `sync` | Sends any updates now, without waiting for the tick | Those, and then `ok` |

- **Updates** can arrive before any reply, but never inside one. Each is `update NUMBER N`, and then N lines of `leave NAME`, `enter RANK NAME` or `change RANK NAME`. Apply all N, in whatever order they come, and show the rows in order of rank and then name.
- **When many scores expire at once,** scores and removals are still answered promptly, and count no expired points. Views stand still until the server has caught up, and `watch` and `sync` wait for that. A game that can't have its scores wait behind those should send them on another connection.
- **Ties** share a rank, as in 1, 2, 2, 4, and are in the byte order of their names. A name is 1 to 64 visible ASCII characters, and case matters.
- **An id** is 1 to 64 visible ASCII characters, and case matters. It belongs to the game's name in `TOKENS`, and is remembered for its score's whole period. The same id, name and points again gets `ok` with the player's present total, even when memory is full, and changes nothing.
- **A removal** works even for a player with 0 points, and when memory is full. Viewers are told just as when a player's last points expire. It isn't a ban: the player's next new score starts them from nothing. A removed score that's sent again with its id is still a repeat, so it gets `ok 0` if the player is still out, and doesn't bring them back. A connection's scores and removals take effect in the order that it sent them.
- **A refusal** changes nothing. It's `error` and one of `denied`, `id-used` (with another name or other points), `no-such-player` (not in the table), `not-saved`, `score-too-large` (over 2^53 − 1), `too-many-views` (over 64 on a connection), `no-such-view` or `full` (out of memory).
- **When the server hangs up,** it says why if it can, with `bye` and one of `bad-command`, `line-too-long` (over 8,192 bytes), `bad-token`, `try-later`, `idle`, `full`, `not-saved` or `stopping`. A number, a name or an id that's out of range makes a bad command.

### When a game loses its connection
1. Give every score an id of its own, such as a UUID, and keep the score until it has a reply. Replies come in order.
2. If the connection ends, with or without a `bye`, each score that had no reply may or may not count. Connect, sign in, and send those again with the same ids, names and points.
3. After `error not-saved` or `error full`, the score doesn't count. Pause, and send it again if you like.

Don't send a score again once a period has passed since you first sent it, since its id may be free and it would count anew. A score with no id counts each time that it's sent. Without `--data`, a restart forgets the ids along with the table.

A `remove` that had no reply may or may not have happened too. Send it again, and expect `ok` or `error no-such-player`. It has no id, so it also takes whatever the player has earned since, and sending those scores again won't restore them. To keep a player's new scores safe, wait for the removal's reply before you send them.

## Saving
With `--data`, a score gets `ok`, and viewers see it, only once it would survive a power cut. Scores that arrive together share a write, so send many without waiting for each reply. A removal is saved in the same way, and gets the same answers if it can't be.

- **Time.** Time spent stopped counts toward the period, by the machine's date. If the date went back, the server goes on from its last write. A change of date while it runs moves no expiry, and is saved within about a second, so only a crash in that second, or before a failing disk recovers, takes it for time spent stopped.
- **A new `--period`** applies to the points that still count, from when they arrived. It never brings back expired ones.
- **A full or failing disk.** Scores get `error not-saved` until it works again, and viewers are served as usual. A score gets `bye not-saved` if the server can't tell whether it was saved, or if the disk hasn't answered in 20 s.
- **A folder that's changed while the server runs.** If its files are gone or aren't the ones that the server left, or the folder has been moved, new scores and removals get `error not-saved`. The log says which file, the server changes nothing there, and viewers are served as usual. Put the same files back, or restart it to use the new ones.
- **A repeat of a saved score** still gets `ok` on a full or failing disk, and while the folder is changed.
- **Space.** A score takes about 110 bytes with the longest name and a 36-character id. Scores are kept in files of about 1 MB, and each file goes a second or two after its last score expires. A removal is kept for a period too, and the scores that it took away keep their space until they expire.
- **Starting.** A last write that was cut short is dropped. If the folder is otherwise damaged, is in use, can't be opened or synced, or doesn't fit in memory, or the port is taken, the server says why and exits with 1. The scores are then left as they were, whatever its `--period`. It does start on a full disk, but only with the period that it last had.
- **Backups.** Stop the server, and copy the whole folder, including the empty file named `keep-…`. Stop it to restore one, too.
- **Upgrading.** A folder from before there was `remove` still opens. Once this build has started on it, an earlier one refuses it.

**Damage that can't be detected**
- Any damage to the last write, which looks like a crash. That write has no scores or removals after a clean stop, or once the server has had none for a second.
- After a crash, the loss of the writes from its last second or two, off the end of the newest file or with that whole file.
- A folder that was emptied, removed or replaced with an older copy while the server was stopped, or a mistyped `--data`.
- A change that keeps the checksum right, whether on purpose or by a chance of one in four billion.

The files' contents are only checked at the start, and the disk is trusted to keep what it says it has synced.

**Changes that a running server can't notice**
- One that keeps a file's inode, size and time of modification.
- One that's made during a write, or in the 5 ms before it if the newest file is left alone. That write's scores may get `ok`, and if it starts a file, that may land among the new ones.
- An older file that's overwritten, until its turn comes. While scores arrive, four are looked at every tenth of a second.
- Any change while it has nothing to write. It finds that at the next score or removal, and can't save again the ones that it had confirmed.

## How many fit
There's one connection for each 256 KB of the memory limit, up to three quarters of the limit on open files, and viewers may take nine tenths of those. Any of them may stop reading, so 104 KB is kept for each viewer or game that's connected, and the table is smaller while there are many. When the table is already large, viewers get `bye full` sooner.

| `STET_MEMORY` | Viewers | Players beside them, with the longest names |
|-|-:|-:|
| `100M` | About 45 however full the table is, each with a view of up to 11 rows | About 190,000 |
| `100M` | 360, the most that it takes | About 85,000 |
| `3G` | 10,000, with ten rows each | 1,000,000 |

A game or a viewer that's in can always open one view of up to 11 rows. Larger or further ones get `error full` as the table nears its limit.

Removing a player takes no memory, and gives back only part of theirs until their scores' period ends. An id takes about 300 bytes for that period. With 64-character ids, `100M` holds about 90,000 players. With 36-character ids and one score each, `3G` still holds the million and lets the 10,000 in, but from about 1,100,000 it lets in fewer.

## How it's built
| In src/ | Has |
|-|-|
| tree, ranking | The counted tree, and the table's order and ranks |
| awards, ledger, standings | What points add up to, each player's in the order that they expire, and their expiry and removal |
| queries, updates | Each kind of view's rows, and the difference between two sets of them |
| triggers, index | Which moves can disturb a view, and how to find those views |
| postings, receipts | A score or a removal as it's posted, and the ids from the last period |
| board | The table and its views together, with no waiting and no clock |
| guests, memory | How many connections may go without a token, and whether a score, a view or a guest fits |
| turns | The line in which guests wait for the core, so that scores don't |
| bursts, saves, batch, keeper | Gathering a game's scores and removals, their line, judging them, and the task that saves them and then changes the table |
| timeline, records, journal | The time across restarts, one write's bytes, and reading and adding writes |
| folder, inventory, launch | The folder's files, whether they're as they were left, and saving a start once it has its port |
| block_queue, shelves, trimmer | A queue and a map that grow in small steps, and giving back a map's spare room |
| hub, talk, protocol, main | The shared state and its tick, each connection, the text, and the settings |

A move can only disturb rows whose scores lie between the player's old score and the new one. So views are indexed by the scores that they show, and only those that a move reaches are read again. That's done in steps of a few milliseconds, with scores taken in between, so under load it's the viewers that lag.

Expiry goes in such steps too. A score or a removal first brings its own player up to date, which takes a few steps however many of their scores have expired.

It runs on one core. These were measured on loopback, with a million players (about 220 MB) and one view of about ten rows on each connection. The scores went to random players, and disturbed nearly every view that wasn't at the top.

| Viewers | Scores a second | From a score to its update (median) |
|-:|-:|-:|
| 1,000 | 5,000 | 35 ms |
| 10,000 | 5,000 | 320 ms |
| 10,000 | 15,000 | 330 ms |
| 10,000 | 40,000, the most that it took | 520 ms |

With 38,400 views of the top 101, all disturbed by every score, a score was answered in 2 ms (median), and 6 ms at most. With 10,000 viewers sending commands as fast as they could, it took up to 130 ms.

These were measured with a million players in `3G`, 64-character names and 36-character ids, on a disk that syncs in about a millisecond. A game sent 1,000 scores at a time, and waited for their replies.

| | Measured |
|-|-:|
| Scores a second with `--data` and ids, and no viewers | 150,000 |
| With ids alone | 210,000 to 250,000 |
| With neither, which is the same as before there were any | 240,000 to 310,000 |
| Memory, and disk | 670 MB, and 108 MB |
| A restart after a kill | 2.7 s |
| A single score's wait beside 10,000 viewers | 3 ms (median), 5 ms at most |
| The longest, while those flood the server with commands | 66 ms |
| The longest, while the million expire and their space is given back | 71 ms |

Each 1,000 scores cost one sync, or two if they start a file. With every sync slowed to 200 ms, they took 205 ms (median) and 407 ms at most, and a viewer's reply took 10 ms at most.

Removing that million, 1,000 at a time, went at 140,000 a second, or 100,000 with `--data`, and each 1,000 took 34 ms at most. That was on a slower machine, which took 100,000 scores a second with `--data` and ids.

On a machine like that, bursts were posted as fast as they were answered, with two scores for each player, and then left to expire. Expiring a player takes longer than adding one to a small table, so the views stood still for a time.

| Players | A single score's longest wait | A `sync`'s longest wait |
|-|-:|-:|
| 1,000,000, with `--data` | 78 ms | 13 s |
| 3,000,000 | 16 ms | 40 s |

## What's proved
The proofs cover the steps below, one at a time. That they add up to the promises from end to end (an `ok` lasts, a repeat counts once, a refused score never counts, a removal holds through a restart, and an update reaches its viewer) is only tested.

**The table**
- Whenever it has caught up with expiry, it has exactly the players with points from the last period that haven't been removed, each with the sum of those points. A total in a reply is that sum even while it's behind. It's in order of score and then name, and a rank is one more than the number of higher scores. Its tree stays balanced.
- Apart from its id, memory and saving, a score is refused only if the total would be too large.
- While the server runs, only a removal takes points away before their period is over.
- A removal takes all of that player's points, and nobody else's. While the server runs, those points don't count again, and their expiry takes nothing from the player's later ones.

**Ids**
- A repeat gets the player's total and adds nothing, even when memory is full or the total is at its limit. A used id with another name or other points is refused.
- An id is remembered for exactly its score's period, even after a removal. A refusal or a repeat doesn't use it up or make it last longer.

With `--data`, the first rule is proved, given which ids are remembered, and the second is only tested. Telling one game's ids from another's is only tested, with or without it.

**Saving**
- The changes that are gathered for one write are just the new scores and the removals that were accepted, with no id twice. Each total allows for the changes ahead of it, and a removal is refused exactly if the player wouldn't be there by then.
- A write's changes reach the table once each and in order, and only after its bytes have been handed to a file and synced. That a game's `ok` waits for such a write is only tested.
- No record is added before the keeper has been told that the port is open. That a failed start then leaves the same scores is only tested.
- Time spent stopped counts by the date, and as nothing if the date went back. While the server runs, the date has no say.
- A saved score counts after a restart exactly if it did at the last write, and neither the old period nor the new one has run out. Only the working out of that cutoff is proved. Loading the right scores by it, each with the rest of its period, is only tested.

**Views and updates**
- When a view is opened or refreshed, its rows and ranks are that slice of the table at that moment. That's only done once the table has been found to have no expired points, and for `watch` and `sync`, after their command was read. That no other task runs in between is only tested.
- A connection's only view is never refused for memory if it has up to 11 rows. If there's memory, a view is refused exactly when its connection has 64. Otherwise it's the view that was asked for, and the reply has each of its rows entering, and nothing else.
- A refresh gives an update exactly when the view looks different. It has the rows that left, entered or changed, and no others, and names no player twice. A client that applies it to the rows that it had gets the new ones.
- An update's lines are as described above. A score is only accepted for a name that's one word, and such a name can't break a line.

**Getting updates to viewers**
- A tick's search finds every viewer that has a wrong view, and ends whatever happens between its steps. Each of those stays on the list to be woken until it has been, or has closed its views.
- When a viewer catches up, each of its views that's wrong is refreshed, unless the table falls behind and the viewer hadn't asked. Unless the connection fails, each update is handed to it once and in order, with nothing else in between.

That ticks happen and get to take their steps, that a woken viewer then catches up, and that the bytes reach the socket are only tested. Nothing is proved about how soon.

**Commands and limits**
- Only a connection whose token was accepted can post a score or remove a player.
- A `watch`, and without `--data` a `score` or a `remove`, acts on just what the parser read. Its reply is the total, the rows or the refusal that really came of it.
- A caller without a token gets past its first line only if it's given a viewer's place. Those are at most nine tenths of the connections.
- Apart from a connection's one small view, a view is only opened, and without `--data` a new score is only added, after a check of memory. The check asks for room for every open view to fill up, and for every viewer and game to stop reading, less a twentieth of the limit that's taken to be spare. The sizes of a row and of a connection are measured, so it isn't proved that this room is enough.

**Checked at run time:** the clock never goes back, only an open view is refreshed, a saved score doesn't make a total too large, what's left of a total after an expiry is in range, and counters don't overflow. A failure of one would stop the server.

**Only tested**
- The rest of the parser, that each command runs once and for its own connection, the other replies, and that a view's number isn't used again.
- That far-off views are left unread, the timeouts, the limit on wrong tokens, and when a viewer's place is refused or given back.
- That a score is answered within 250 ms, and that viewers get their turns meanwhile. The built server is timed past 38,400 of the largest views, and past crowds that flood it with commands or hang up at once.
- That nobody is cut off, and that a new viewer is turned away when memory is short. The built server meets crowds that take every connection, fill the memory, open views that grow later, stop reading or leave lines unfinished.
- With `--data`: gathering a burst, the check of memory, which reply each score or removal gets, the files and reading them back, finding damage, and giving space back. The real `main` runs on a simulated disk that fills, fails, hangs and loses power at each write. The built server is killed during a burst and with its memory full, and is timed with a million players and 10,000 viewers.
- That a removal is prompt in a table of a million, and that a full table can be cleared in any order, with nobody cut off and no more memory.
- That each call does little work however much has expired, and that views then come right. The built server is timed while a million players expire, and in slow/, three million.
- Noticing that the folder has been changed, and leaving it alone.
- Putting together a line that arrives in pieces.
- That expired scores, their ids and closed views give their memory back.
- The one-line methods in src/hub.stet that only pass a call on, such as `unwatch`.
- The whole: the table and its views are compared with a model that sorts the table afresh, and the built server with another, over 5,000 views.

The gate doesn't run the scripts in slow/, which take minutes. Build one with `stet build slow/NAME.stet -o FILE`, and run it in an empty folder, with the server's path in `PROGRAM` and a free port in `PORT`.

**Neither proved nor tested:** games and viewers share a port and a core. So a flood of new connections or of packets can still slow a game, turn a new one away or hold up every view for a time, and one caller on the local network can take every viewer's place. A caller with a token is trusted: its commands don't wait in line, and it's let in however little memory is left. So a crowd with tokens could still hold up or cut off another game.
