# Reviews

## 2027-01-07, of 382e39e
One bug, and three things for the owner to decide. All were seen in the built server.

### Bug: removing many players with memory full gets the game cut off, and sometimes the viewers
**Input.** Start with `STET_MEMORY=42M`, with or without `--data`. Sign in, and give new players with 16-character names 0 to 99,999 random points each, until the reply is `error full` (about 131,000 players). Then `remove` them all in random order, 1,000 at a time, reading each 1,000 replies before sending more.

**Right answer.** Each gets `ok SCORE`, and nobody loses their connection. The ticket and README.md say that `remove` works when memory is full, and NOTES.md's rule 7 keeps a reading viewer connected.

**What it did.** After about 60,000 removals, the game's connection was reset with no `bye`, and up to 1,000 removals had no reply. The log had `task stopped: Memory: a shared value can't grow, because the process is near its memory limit`. That happened in 8 of 12 runs. A game that reconnected and went on was often cut again, over a dozen times in two runs. In one of those, all eight viewers of the top 10 or top 101 were reset too, though they were reading. The server stayed up, and restarted under the same limit.

It also happened at `100M` with `--tick 5s` and 8-character names (2 of 3 runs, after about 110,000 removals), and at `16M` with `--data` and 64-character names (1 of 2). At `100M` with the default tick nobody was cut, but these removals took the process from 79 MB to 91 MB. Removing players in order of name took much less.

### For the owner to decide
1. **Should new viewers be able to freeze every view while games are busy?** With `3G`, four connections each posted 1,000 scores at a time, as fast as they were answered (about 180,000 a second). Meanwhile 1,000 callers a second sent `watch top 10`, and hung up once answered. An open view then heard nothing for up to 10 s at a time, callers waited up to 11 s, and 2,152 of 40,000 got `bye full`. With either load alone, or 700 callers a second, no update took over 0.1 s. It happens with `--data` too (5 s, with 16 connections posting). README.md says that viewers lag under load, but its worst figure is about half a second.
2. **Should a start that fails still apply a shorter `--period`?** Save `score ann 90` under `--period 7d`, stop, and wait 2 s. Start with `--period 1s` on a port that's in use, which exits with 1 and "can't listen". Start with `7d` again, and the table is empty. Leaving `--period` out means `1h`, so by README.md's rule one such slip loses most of a week's table for good.
3. **Should the server go on saying `ok` after its folder is emptied or replaced while it runs?** Delete the folder's files, or put an older copy in its place. One score gets `error not-saved`, and later ones get `ok`. The next start refuses the folder as damaged, so those scores can't be had either. If the folder is moved away, a second server can start on the old path, and then both write there: a restart showed a mix of their later scores. README.md names an emptied or replaced folder as damage that can't be detected.

### Tried, and found right
- Random scores, repeats and removals from two games, with many ties, against a model that sorts afresh. That covered 160 views of every kind, pushed and by `sync`, with and without `--data`, and through kills.
- 25 kills and shutdowns during bursts, resending by id: 959,000 scores each counted once. Expiry times after a removal and a kill.
- A saved file cut short or with a bit flipped at every third byte, a folder reached through a link, a second server, and a limit on file size.
- Lines at and over 8,192 bytes, CRLF, tabs, odd numbers and names, a half-closed connection, and a bad line or a new `auth` within a burst. Periods from 1 ms to 200,000 days.
- The idle timeouts, a game signing in when viewers have all their places, and filling, removing and restarting under limits from `16M` to `512M`, apart from the bug above.

Power cuts, failing syncs and changes of date weren't tried.
