# Moving leaderboard windows

A TCP server that keeps thousands of small views of one ranking current. Games post points, which count for a rolling period. Viewers watch the top of the table, a circle of friends or the rows around one player, and are sent only the rows that enter, leave or change rank.

    stet build
    TOKENS=arena:replace-this-with-a-secret tmp/main --listen 127.0.0.1:7000

| Setting | Meaning |
|-|-|
| `TOKENS` | The games that may post scores, as `name:token` pairs with commas between them |
| `STET_MEMORY` | The memory limit, such as `3G`, which is enough for 10,000 viewers. By default it's the container's or the machine's |
| `--listen HOST:PORT` | Where clients connect |
| `--period 1h` | How long each score counts for |
| `--tick 50ms` | How long changes are gathered before viewers are told |

Nothing is saved, so a restart empties the table. There's no TLS, so tokens need a private network or a proxy that adds it.

## The protocol
Commands and replies are lines of words. In this session, the client's lines are marked with `>`.

    > auth replace-this-with-a-secret
    ok
    > score ann 90
    ok 90
    > score bob 70
    ok 70
    > watch around bob 1
    view 1 2
    enter 1 ann
    enter 2 bob
    > score cy 80
    ok 80
    update 1 3
    leave ann
    enter 2 cy
    change 3 bob

| Command | What it does | Reply |
|-|-|-|
| `auth TOKEN` | Lets this connection post scores | `ok` |
| `score NAME POINTS` | Adds 0 to 1,000,000,000 points | `ok SCORE`, with the player's new total |
| `watch top COUNT` | Watches the first 1 to 101 rows | `view NUMBER N`, and N `enter` lines |
| `watch around NAME RADIUS` | Follows a player, with 0 to 50 rows on each side | The same |
| `watch friends NAME…` | Watches 1 to 101 players, with their ranks in the whole table | The same |
| `watch-scores …` | Like `watch`, but each row ends with its score, and a new score is a change | The same |
| `unwatch NUMBER` | Closes a view | `ok` |
| `sync` | Sends any updates now, without waiting for the tick | Those, and then `ok` |

- **Updates** can arrive before any reply, but never inside one. Each is `update NUMBER N`, and then N lines of `leave NAME`, `enter RANK NAME` or `change RANK NAME`. Apply all N, and show the rows in order of rank and then name.
- **Ties** share a rank, as in 1, 2, 2, 4, and are in the byte order of their names. A name is 1 to 64 visible ASCII characters, and case matters.
- **A refusal** changes nothing. It's `error` and one of `denied`, `score-too-large` (over 2^53 − 1), `too-many-views` (over 64 on a connection), `no-such-view` or `full` (out of memory).
- **When the server hangs up,** it says why if it can, with `bye` and one of `bad-command`, `line-too-long` (over 8,192 bytes), `bad-token`, `try-later`, `idle`, `full` or `stopping`. A number or a name that's out of range makes a bad command.

## How it's built
| In src/ | Has |
|-|-|
| tree, ranking | The counted tree, and the table's order and ranks |
| standings | The points that still count, and their expiry |
| queries, updates | Each kind of view's rows, and the difference between two sets of them |
| triggers, index | Which moves can disturb a view, and how to find those views |
| board | All of that together, with no waiting and no clock |
| guests, memory | How many connections may go without a token, and whether a score or a view fits |
| block_queue, trimmer | A queue that grows in small steps, and giving back a map's spare room |
| hub, talk, protocol, main | The shared state and its tick, each connection, the text, and the settings |

A move can only disturb rows whose scores lie between the player's old score and the new one. So views are indexed by the scores that they show, and only those that a move reaches are read again.

It runs on one core. These were measured on loopback, with a million players (about 220 MB) and one view of about ten rows on each connection. The scores went to random players, and disturbed nearly every view that wasn't at the top.

| Viewers | Scores a second | From a score to its update (median) |
|-:|-:|-:|
| 1,000 | 5,000 | 60 ms |
| 10,000 | 5,000 | 280 ms |
| 10,000 | 15,000, the most that it took | 330 ms |

## What's proved
**The table**
- It has exactly the players with points from the last period, each with the sum of those points. It's in order of score and then name, and a rank is one more than the number of higher scores. The board refuses a score only if the total would be too large. The tree stays balanced.
- Nothing that the hub does takes points away before a whole period has passed on the clock.

**Views and updates**
- When a view is opened or refreshed, its rows and ranks are that slice of the table at that moment.
- The board refuses a view exactly when its viewer has 64. Otherwise it opens the view that was asked for, and the first notice has each of its rows entering, and nothing else.
- A refresh gives an update exactly when the view looks different. It has the rows that left, entered or changed, and no others, and names no player twice. A client that applies it to the rows that it had gets the new ones.
- No view has more rows than the room that's counted for it. Each check of memory, for a score or a view, asks to leave room for the rows that open views have yet to get.

**The way to the viewer**
- After each tick, every view is right or its viewer is due, and nobody becomes due without being woken.
- When a viewer catches up, each of its views that's wrong is refreshed. Unless the connection fails, the text of each update is handed to it once and in order, with nothing else in between.
- That text is a first line with the view's number and the count, and then one line for each row, as described above. If each name is one word, none can break a line, and the parser accepts a score only for such a name.

These stop at the runtime and the listener. That a tick happens, that a woken connection then catches up, and that the bytes reach the socket are only tested.

**Commands**
- A score gets to the table only from a connection whose token the library has accepted.
- A `score` or a `watch` gives the board what the parser returned, and only if the library says that there's memory. Its reply is the total, the rows or the refusal that really came of it.
- A connection without a token gets to a second line only if it was given a guest's place. Those are at most nine tenths of the connections, and a guest is refused only when all are taken.

**Checked at run time:** the clock never goes back, only an open view is refreshed, and counters don't overflow. A failure of one would stop the server.

**Only tested**
- The rest of the parser, that each command runs once and for its own connection, the other replies, and that a view's number isn't used again.
- That far-off views are left unread, the timeouts, the limit on wrong tokens, and when a guest's place is given back.
- That scores keep flowing past viewers, though each waits for any round of updates that's under way. The built server takes scores past 6,400 of the largest views, and past crowds that take every connection, fill the memory, open views that grow later, or stop reading. The memory for a row and for a connection are measured figures, and not proved bounds.
- That expired scores and closed views give their memory back.
- The hub's one-line methods that pass on a guest's admission, `unwatch`, settling, and whether a viewer is watching or due.
- The whole: the board is compared with a model that sorts the table afresh, and the built server with another, over 5,000 views.

**Neither:** games and viewers share a port and a core. So a flood of new connections or commands can still slow a game or turn it away for a time, and one caller on the local network can take every guest's place. Connections may hold up to half of the memory, besides the table and the views. With the table at a quarter of the limit, a full crowd that sent bursts and read nothing still reached the limit in one run of three, and there any connection may be cut.
