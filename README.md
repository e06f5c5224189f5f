# Moving leaderboard windows

This is a TCP server for live game rankings. Games post points, and a player's score is the sum of their points from the last hour, or another period that you choose. Viewers watch the top of the table, a circle of friends or the rows around one player. The server keeps thousands of those views current, and sends each viewer only the rows that enter, leave or change rank.

## Try it
Build the server and start it. It prints `listening on 127.0.0.1:7000`, and Ctrl-C stops it.

    stet build
    TOKENS=arena:replace-this-with-a-secret tmp/main --listen 127.0.0.1:7000

In another terminal, use bash to connect a game as file 4. It signs in and posts two scores.

    exec 4<>/dev/tcp/127.0.0.1/7000
    printf 'auth replace-this-with-a-secret\nscore ann 90\nscore bob 70\n' >&4
    head -n 3 <&4

That prints `ok`, `ok 90` and `ok 70`. Now a viewer connects as file 3 and follows bob, with one row on each side. Then cy passes him.

    exec 3<>/dev/tcp/127.0.0.1/7000
    echo 'watch around bob 1' >&3
    head -n 3 <&3
    echo 'score cy 80' >&4
    head -n 4 <&3

The viewer gets its view, and then an update that it didn't ask for.

    view 1 2
    enter 1 ann
    enter 2 bob
    update 1 3
    leave ann
    enter 2 cy
    change 3 bob

## Settings
| Setting | Meaning |
|-|-|
| `TOKENS` | The games that may change the table, as `name:token` pairs with commas between them |
| `STET_MEMORY` | The memory limit, such as `3G`. By default it's the container's or the machine's |
| `--listen HOST:PORT` | Where clients connect |
| `--data FOLDER` | Where the table is saved. Without it, a restart forgets every score and id |
| `--period 1h` | How long each score counts for |
| `--tick 50ms` | How long changes are gathered before viewers are told |

If a setting is bad or missing, the server says why and exits with 2.

## The protocol
Commands and replies are lines of words. Anyone may watch, but only a game with a token may post scores or remove players. A game should sign in before it sends anything else.

| Command | What it does | Reply |
|-|-|-|
| `auth TOKEN` | Signs in as a game | `ok` |
| `score NAME POINTS` | Adds 0 to 1,000,000,000 points | `ok SCORE`, with the player's new total |
| `score NAME POINTS ID` | Adds them only once, however often it's sent | The same |
| `remove NAME` | Takes away all of a player's points, whichever games posted them | `ok SCORE`, with the total that they had |
| `watch top COUNT` | Watches the first 1 to 101 rows | `view NUMBER N`, and N `enter` lines |
| `watch around NAME RADIUS` | Follows a player, with 0 to 50 rows on each side | The same |
| `watch friends NAME…` | Watches 1 to 101 players, with their ranks in the whole table | The same |
| `watch-scores …` | Watches in any of those ways, but each row ends with its score, and a new score is a change | The same |
| `unwatch NUMBER` | Closes a view | `ok` |
| `sync` | Sends any updates now, without waiting for the tick | Those, and then `ok` |

- **Updates** can arrive before any reply, but never inside one. Each is `update NUMBER N`, and then N lines of `leave NAME`, `enter RANK NAME` or `change RANK NAME`. Apply all N, in whatever order they come, and show the rows in order of rank and then name.
- **Ties** share a rank, as in 1, 2, 2, 4, and are in the byte order of their names.
- **Names and ids** have 1 to 64 visible ASCII characters, and case matters.
- **An id** belongs to the game's name in `TOKENS`, and is remembered for exactly its score's period. A repeat, with the same id, name and points, changes nothing. It gets `ok` with the player's present total, even when memory is full.
- **A removal** works even for a player with 0 points, and when memory is full. It isn't a ban, so the player's next new score starts them from nothing. A repeat of a removed score doesn't bring them back, and gets `ok 0` if they're still out. A connection's scores and removals take effect in the order that it sent them.
- **A refusal** changes nothing. It's `error` and one of `denied`, `id-used` (with another name or other points), `no-such-player`, `not-saved`, `score-too-large` (over 2^53 − 1), `too-many-views` (over 64 on a connection), `no-such-view` or `full` (out of memory).
- **When the server hangs up,** it says why if it can, with `bye` and one of `bad-command`, `line-too-long` (over 8,192 bytes), `bad-token`, `try-later`, `idle`, `full`, `not-saved` or `stopping`. A number, a name or an id that's out of range makes a bad command.

[NOTES.md](NOTES.md) has the finer rules, such as the timeouts.

### When a game loses its connection
Give every score an id of its own, such as a UUID, and keep the score until it has a reply. Replies come in order. If the connection ends, a score that had no reply may or may not count, so sign in again and repeat it. Don't repeat one after a whole period, since it would count anew. After `error not-saved` or `error full`, the score doesn't count, and you can try it again later.

A `remove` that had no reply may or may not have happened too. Send it again, and expect `ok` or `error no-such-player`. It has no id, so it also takes whatever the player has earned since. To keep their new scores safe, wait for its reply before you send them.

## Saving
With `--data`, a score or a removal gets `ok`, and viewers see it, only once it would survive a power cut. Those that arrive together share a write, so send many without waiting for each reply.

- **Time spent stopped** counts toward the period, by the machine's date, or as nothing if the date went back. A change of date while the server runs moves no expiry. It's taken for time spent stopped only after a crash within about a second, or before a failing disk recovers.
- **A new `--period`** applies to the points that still count, from when they arrived. It never brings back expired ones.
- **On a full or failing disk,** scores and removals get `error not-saved` until it works again. They get `bye not-saved` if the server can't tell whether they were saved, or if the disk hasn't answered in 20 s.
- **If the folder is moved or changed** while the server runs, they get `error not-saved` too. The log says which file, and the server changes nothing there. Put the same files back, or restart it to use the new ones.
- **In both cases,** viewers are served as usual, and a repeat of a saved score still gets `ok`.
- **At the start,** a last write that was cut short is dropped. If the folder is otherwise damaged, is in use, can't be opened or synced, or doesn't fit in memory, or if the port is taken, the server says why and exits with 1. The scores are left as they were. It starts on a full disk only with the period that it last had.
- **To make or restore a backup,** stop the server and copy the whole folder, including the empty file named `keep-…`. Folders from older builds open, but a build that has no `remove` can't open them afterward.

The files' contents are only checked at the start, and the disk is trusted to keep what it has synced. A start can't detect these kinds of damage:
- Damage to the last write looks like a crash. That write has no scores or removals after a clean stop, or after a quiet second.
- After a crash, the writes from its last second or two could go missing unnoticed.
- A folder that was emptied, removed or replaced with an older copy while the server was stopped looks sound, and so does a mistyped `--data`.
- A change can keep the checksum right, on purpose or by a chance of one in four billion.

A running server only notices a changed folder when it has something to write, and can't save again the scores that it had confirmed. It misses a change that keeps a file's inode, size and time of modification. It can confirm a write that's made during a change or within 5 ms after it, and that write may start a file among the new ones. It looks at four older files every tenth of a second, so it may be slow to find one that was overwritten.

## Sizing a server
**Scores fill memory too, so size by the scores in a period,** and not only by the players. An id takes about 300 bytes for that period. A removed player's scores keep their memory and their disk space until they expire.

There's one connection for each 256 KB of the memory limit, up to three quarters of the limit on open files. Viewers may take nine tenths of those. Any client may stop reading, so 104 KB is kept for each, and the table is smaller while there are many. As the table nears its limit, new viewers get `bye full` and views get `error full`, but a client that's in can always have one view of up to 11 rows.

| `STET_MEMORY` | Viewers | What fits beside them |
|-|-|-|
| `100M` | About 45, which get in however full the table is | About 190,000 players, or 90,000 with 64-character ids |
| `100M` | 360, the most that it takes | About 85,000 players, but as few as 58,000 if the viewers have stopped reading |
| `1G` | | With 100,000 players, about 2 million scores with 36-character ids, or 14 million without ids |
| `3G` | 10,000, with ten rows each | 1,000,000 players, with 36-character ids |

Except in the `1G` row, each player has one score and a 64-character name. On the disk, such a score takes about 110 bytes with a 36-character id. Scores are kept in files of about 1 MB, and each file goes a second or two after its last score or removal expires.

The server runs on one core, and under load it's the viewers that lag. These speeds were all measured on one virtual machine, over loopback, with a million such players. Its disk syncs in under a millisecond.

| Job | Measured |
|-|-:|
| Posting 1,000 scores at a time, with no viewers | 210,000 a second |
| The same, with ids and `--data` | 120,000 a second |
| Restarting after a kill | 3 s |
| From a score to its update, at 5,000 scores a second, with 1,000 viewers who each follow a player | 60 ms (median) |
| The same, with 10,000 viewers | 660 ms (median) |

## Limits
- There's no TLS, so tokens need a private network or a proxy that adds it.
- When many scores expire at once, views stand still until the server has caught up, which can take tens of seconds for millions of players. Scores and removals are still answered promptly, and count no expired points. But `watch` and `sync` wait, and so do the commands behind them, so a game should watch on another connection.
- A viewer that reads only about 1 KB a second of a very busy view can be cut off after a minute.
- With `--data`, a limit of 128 open files lets a crowd cause `error not-saved`. At 256 it didn't.
- On a failing disk, `remove` can say `error no-such-player` of a player whose score got `bye not-saved`, and a restart can then bring that player back.
- Thousands of new callers a second, beside games that post flat out, can hold up views for seconds.
- Games and viewers share a port and a core. So a flood of connections or packets can slow a game or turn a new one away, and one caller on the local network can take every viewer's place.
- A caller with a token is trusted. Its commands don't wait in line, and it's let in however little memory is left, so a crowd with tokens could hold up or cut off another game.

## What's proved
`stet prove` checks the rules below for every input, one step at a time. It's only tested that the steps add up from end to end, so that an `ok` lasts, a repeat counts once, a refused score never counts, a removal holds through a restart, and an update reaches its viewer.

**The table**
- Whenever it has caught up with expiry, it has exactly the players with points from the last period that haven't been removed, each with the sum of those points. A total in a reply is that sum even while it's behind.
- It's in order of score and then name, a rank is one more than the number of higher scores, and its tree stays balanced.
- Apart from its id, memory and saving, a score is refused only if the total would be too large.
- While the server runs, only a removal takes points away early. It takes all of that player's points and nobody else's. They don't count again, and their expiry takes nothing from the player's later ones.

**Ids**
- A repeat gets the player's total and adds nothing, even when memory is full or the total is at its limit. A used id with another name or other points is refused. With `--data`, this is proved given which ids are remembered.
- Without `--data`, an id is remembered for exactly its score's period, even after a removal. A refusal or a repeat doesn't use it up or make it last longer.

**Saving**
- One write gathers just the new scores and the removals that were accepted, with no id twice. Each total allows for the changes ahead of it, and a removal is refused exactly if the player wouldn't be there by then.
- A write's changes reach the table once each and in order, and only after its bytes have been handed to a file and synced. That a game's `ok` waits for this is only tested.
- No write is added before the saving task has been told that the port is open. That a failed start then leaves the same scores is only tested.
- Time spent stopped counts by the date, and as nothing if the date went back. While the server runs, the date has no say.
- A restart works out the right cutoff, by which a score counts exactly if it did at the last write, and neither the old period nor the new one has run out. Loading the scores by that cutoff is only tested.

**Views and updates**
- When a view is opened or refreshed, its rows and ranks are that slice of the table. The table has first been found to have no expired points, and for `watch` and `sync`, that's after the command was read. That no other task runs in between is only tested.
- A connection's only view is never refused for memory if it has up to 11 rows. If there's memory, a view is refused exactly when its connection has 64. Otherwise the reply has just the rows that were asked for.
- A refresh gives an update exactly when the view looks different. It has just the rows that left, entered or changed, and a client that applies it gets the new rows. Its lines are as described above, and no player's name can break one.
- A tick's search ends, and finds every viewer that has a wrong view. Each stays on the list until it has been woken or has closed its views.
- When a viewer catches up, each of its wrong views is refreshed, unless the table falls behind and the viewer hadn't asked. Unless the connection fails, each update is handed to it once and in order, with nothing else in between.

**Commands and limits**
- Only a connection whose token was accepted can post a score or remove a player.
- A `watch`, and without `--data` a `score` or a `remove`, acts on just what the parser read, and its reply says what really came of it.
- A caller without a token gets past its first line only if it's given a viewer's place. Those are at most nine tenths of the connections.
- Any view but that small one, and without `--data` any new score, first passes a check of memory. The check asks for room for every open view to fill up and for every client to stop reading, less a twentieth of the limit. The sizes that it goes by are measured, so it isn't proved that this room is enough.

A few things are checked as the server runs, and it stops if one fails. The clock must never go back, only an open view may be refreshed, and totals and counters must stay in range.

## What's only tested
`stet test --scripts` runs the real `main` on a simulated network and disk, and the built server on real sockets. It covers these:
- The table and 5,000 views are compared with a model that sorts the table afresh. That shows that ticks happen, that a woken viewer catches up, and that the bytes reach the socket.
- Tests cover the rest of the parser and the replies, and that each command runs once and for its own connection. They also cover lines that arrive in pieces, the numbers of views, the timeouts, the limit on wrong tokens, when a viewer's place is refused, closing a view, and telling one game's ids from another's.
- Nothing is proved about speed. Scripts check that a score is answered within 250 ms beside 38,400 large views, beside crowds that flood the server, and while a million players expire. Tests check that viewers get their turns, that far-off views are left unread, and that a removal is prompt.
- Crowds take every connection, fill the memory, stop reading and leave lines unfinished, and nobody may be cut off. A full table is cleared in several orders. Expired scores, their ids and closed views have to give their memory back, and viewers their places.
- With `--data`, tests cover each reply, how long ids last, the check of memory, reading the files back, finding damage, noticing a changed folder, and giving space back. The simulated disk fills, fails, hangs and loses power at each write. The built server is killed during a burst and with its memory full.

[AGENTS.md](AGENTS.md) has a map of the code and the tests.
