# Reviews

## 2027-01-07, of 382e39e
One bug, and three things for the owner to decide. All were seen in the built server.

### Bug: removing many players with memory full gets the game cut off, and sometimes the viewers
**Input.** Start with `STET_MEMORY=42M`, with or without `--data`. Sign in, and give new players with 16-character names 0 to 99,999 random points each, until the reply is `error full` (about 131,000 players). Then `remove` them all in random order, 1,000 at a time, reading each 1,000 replies before sending more.

**Right answer.** Each gets `ok SCORE`, and nobody loses their connection. The ticket and README.md say that `remove` works when memory is full, and NOTES.md's rule 7 keeps a reading viewer connected.

**What it did.** After about 60,000 removals, the game's connection was reset with no `bye`, and up to 1,000 removals had no reply. The log had `task stopped: Memory: a shared value can't grow, because the process is near its memory limit`. That happened in 8 of 12 runs. A game that reconnected and went on was often cut again, over a dozen times in two runs. In one of those, all eight viewers of the top 10 or top 101 were reset too, though they were reading. The server stayed up, and restarted under the same limit.

It also happened at `100M` with `--tick 5s` and 8-character names (2 of 3 runs, after about 110,000 removals), and at `16M` with `--data` and 64-character names (1 of 2). At `100M` with the default tick nobody was cut, but these removals took the process from 79 MB to 91 MB. Removing players in order of name took much less.

### For the owner to decide
1. **Should new viewers be able to freeze every view while games are busy?** With `3G`, four connections each posted 1,000 scores at a time, as fast as they were answered (about 180,000 a second). Meanwhile 1,000 callers a second sent `watch top 10`, and hung up once answered. An open view then heard nothing for up to 10 s at a time, callers waited up to 11 s, and 2,152 of 40,000 got `bye full`. With either load alone, or 700 callers a second, no update took over 0.1 s. It happens with `--data` too (5 s, with 16 connections posting). README.md says that viewers lag under load, but its worst figure is about half a second.
2. **Should a start that fails still apply a shorter `--period`?** Save `score ann 90` under `--period 7d`, stop, and wait 2 s. Start with `--period 1s` on a port that's in use, which exits with 1 and "can't listen". Start with `7d` again, and the table is empty. Leaving `--period` out means `1h`, so by README.md's rule one such slip loses most of a week's table for good.
3. **Should the server go on saying `ok` after its folder is emptied or replaced while it runs?** Delete the folder's files, or put an older copy in its place. One score gets `error not-saved`, and later ones get `ok`. The next start refuses the folder as damaged, so those scores can't be had either. If the folder is moved away, a second server can start on the old path, and then both write there: a restart showed a mix of their later scores. README.md names an emptied or replaced folder as damage that can't be detected.

### Tried, and found right
- Random scores, repeats and removals from two games, with many ties, against a model that sorts afresh. That covered 160 views of every kind, pushed and by `sync`, with and without `--data`, and through kills.
- 25 kills and shutdowns during bursts, resending by id: 959,000 scores each counted once. Expiry times after a removal and a kill.
- A saved file cut short or with a bit flipped at every third byte, a folder reached through a link, a second server, and a limit on file size.
- Lines at and over 8,192 bytes, CRLF, tabs, odd numbers and names, a half-closed connection, and a bad line or a new `auth` within a burst. Periods from 1 ms to 200,000 days.
- The idle timeouts, a game signing in when viewers have all their places, and filling, removing and restarting under limits from `16M` to `512M`, apart from the bug above.

Power cuts, failing syncs and changes of date weren't tried.

## 2027-01-07, second review, of 4277144
The code is as above, so those findings stand, and weren't tried again. This review found one more bug, and four things for the owner to decide. All were seen in the built server.

### Bug: the server freezes as a large burst of scores expires, and can cut off a game or a viewer
**Input.** Start with `STET_MEMORY=3G` and `--period 25s`, with or without `--data`. Give a million new players with random 16-character names 0 to 99,999 random points each, 1,000 at a time, as fast as they're answered (3 to 4 s). Give each a second score, in random order (7 to 9 s). From then on the only load is one game that sends `score probe 1`, and one viewer of `watch friends nobody` that sends `sync`, each ten times a second. Wait for the first scores to expire.

**Right answer.** Both go on getting prompt answers, and keep their connections. README.md says that a score is answered within 250 ms, and gives 71 ms as the longest wait while a million expire. NOTES.md's rule 7 keeps the game and a reading viewer connected.

**What it did.** One period after the burst, it stopped answering both, in all 13 of these runs:

| Players | Scores each | `--period` | The game's longest wait | Reset, with no `bye` |
|-:|-:|-:|-|-|
| 1,000,000 | 1 | `25s` | 1.9 to 2.5 s (3 runs) | Nobody |
| 1,000,000 | 2 | `25s` | 4.4 to 6.8 s (4 runs), and 8.1 s with 64-character names | Nobody |
| 3,000,000 | 2 | `70s` | 26 to 39 s (3 runs) | The game twice, and the viewer once |
| 3,000,000, with `--data` | 2 | `80s` | 17 s | Nobody |
| 6,000,000 | 2 | `150s` | 112 s | Both |

At each reset, the log had `task stopped: it used its 10000 ms of processor time without waiting or yielding`. The server stayed up, and never used over 1.8 GB. When a million first scores were paced at 100,000 a second, no wait was over 0.11 s.

### For the owner to decide
1. **Should a nearly full table be one that nobody new can see?** With `100M`, 64-character names and no viewers, `watch top 1` gets `error full` from about 160,000 players, while scores are taken up to about 188,000. By then 48 of 60 callers were let in, and not one could open a view. A restart with `--data` is the same, so then nobody at all sees the table until scores expire. NOTES.md does refuse views before scores, but README.md's table offers "about 45" viewers "however full the table is", beside about 190,000 players.
2. **Should a viewer that reads slowly, but never stops, be cut off?** Open `watch-scores top 101` on 64-character names whose scores all change in every tick, and read 100 or 200 bytes ten times a second. All four such viewers were reset with no `bye`, after 68 or 136 s, as having read nothing for 60 s. (In a shorter run, one of four such slow readers was.) At 4 KB a second they were kept, but after four minutes were about 100 s behind. It's the server library's timeout, but rule 7 says that a viewer that reads keeps its connection.
3. **Should `remove` say `error no-such-player` of a player whom a restart brings back?** On a disk whose syncs keep failing, a new player's score gets `bye not-saved`. Reconnect, and `remove` of that player gets `error no-such-player`. Stop the server before another write succeeds, and it can start with the player in the table. README.md does say that such a score may count, but whoever removed the cheater has been told that they aren't there.
4. **Should there be a least limit on open files?** With `--data` and `ulimit -n` at 128 or less, a crowd of callers that send `watch top 1` uses up the files, and most of a signed-in game's scores get `error not-saved` meanwhile, against rule 7. At 256 and 1,024, none did.

### Tried, and found right
- Syncs, writes, renames and deletions that fail at random (by `strace`), over 1,440 starts, with kills and shutdowns among scores, repeats and removals. No `ok` was lost, and nothing that was refused took effect.
- Changes of date, from 57 years back to 95 ahead while running, and up to an hour either way while stopped, followed by a kill or a shutdown. Each score expired when README.md says.
- Filling and restarting under 39 limits from `16M` to `190M`, and 40 times over under three of them. Expiry with memory full, with long ticks, across a pause of the process, and with a few players left behind: the memory could be used again.
- Up to four games that stream scores without waiting for replies, beside 2,000 viewers. Every score was answered.
- One data folder inside another, other files in the folder (one with a name that isn't UTF-8), and periods that are tiny or too large.

Real power cuts, a disk that's really full or hung, and callers from other machines weren't tried.
