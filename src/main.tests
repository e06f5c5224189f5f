// These tests run the real main on a simulated network and clock.
import io
import tasks
import server/scenarios { checkpoint, close, send_sigterm, wait, write_bytes }
import ./scenes { receive, send, wait_until }
import /test/support/client { Cell, Client }

with scenarios

const token = "a-token-for-the-tests"
const tokens_setting = "TOKENS=game:{token}"

// Starts the server, and signs in the connection named "game".
fn with_server(scenario: fn()) { with_tick("50ms", scenario) }

fn with_tick(tick: Str, scenario: fn()) {
  scenarios.run(main, settings: settings_with(tick), () => {
    sign_in("game")
    scenario()
  })
}

fn settings_with(tick: Str, period: Str = "1m") -> List<Str> {
  [tokens_setting, "--listen", "127.0.0.1:8090", "--period", period, "--tick", tick]
}

fn sign_in(connection: Str) { expect send(connection, "auth {token}\n") == "ok\n" }

test "a player's points add up, whichever game posts them" {
  with_server(() => {
    expect send("game", "score ann 2\nscore bob 1\nscore ann 3\n") == "ok 2\nok 1\nok 5\n"
    sign_in("other game")
    expect send("other game", "score ann 1\r\n") == "ok 6\n"
  })
}

test "a burst of scores keeps its place among other commands" {
  with_server(() => {
    burst =
      "score ann 1\r\nscore ann 1\r\nwatch-scores top 1\nscore ann 1\nsync\nscore ann 1\nscore an"
    expect send("game", burst)
      == "ok 1\nok 2\nview 1 1\nenter 1 ann 2\nok 3\nupdate 1 1\nchange 1 ann 3\nok\nok 4\nupdate 1 1\nchange 1 ann 4\n"
    expect send("game", "n 1\nscore ann\nscore ann 1\n") == "ok 5\nbye bad-command\n"
  })
}

test "a score with an id counts once for its game, on any connection" {
  games = "TOKENS=arena:{token},kart:kart-{token}"
  scenarios.run(main, settings: [games, "--listen", "127.0.0.1:8090"], () => {
    for name in ["arena", "arena again"] { sign_in(name) }
    expect send("arena", "score ann 5 m1\nscore ann 2\n") == "ok 5\nok 7\n"
    expect send("fan", "watch-scores top 2\n") == "view 1 1\nenter 1 ann 7\n"
    expect send("arena again", "score ann 5 m1\nscore ann 6 m1\nscore bob 5 m1\n")
      == "ok 7\nerror id-used\nerror id-used\n"
    expect receive("fan") == ""

    expect send("arena", "score ann 5 M1\n") == "ok 12\n"
    expect send("kart", "score ann 5 m1\nauth kart-{token}\nscore ann 5 m1\n")
      == "error denied\nok\nok 17\n"
    expect send("arena", "score ann 5 {"x".repeat(65)}\n") == "bye bad-command\n"
  })
}

test "a score that's sent on several connections at once counts once" {
  with_server(() => {
    for i in 0..3 { sign_in("game-{i}") }
    replies =
      simulate(only: [], () => tasks.map_index(3, i => send("game-{i}", "score ann 1 m1\n")))
    expect replies == ["ok 1\n", "ok 1\n", "ok 1\n"]
  })
}

test "points stop counting after the period" {
  with_server(() => {
    expect send("game", "score ann 100\n") == "ok 100\n"
    wait(58s)
    expect send("game", "score ann 10\n") == "ok 110\n"
    wait(2s)
    expect send("game", "score ann 1\n") == "ok 11\n"
  })
}

// Gives ann 5 points that count for 3 s. The scenario gets the time just before that, in ms.
fn with_brief_points(scenario: fn(Int)) {
  scenarios.run(main, settings: settings_with("50ms", period: "3s"), () => {
    sign_in("game")
    start = checkpoint().at
    expect send("game", "score ann 5\n") == "ok 5\n"
    scenario(start)
  })
}

// The next thing that the fan hears is that ann has left, and that's just after this time.
fn expect_ann_to_leave_at(ms: Int) {
  expect write_bytes("fan", "", 5s).bytes() == "update 1 1\nleave ann\n"
  heard_at = checkpoint().at - 100  // A scene waits that long for more of a reply.
  expect ms <= heard_at < ms + 100
}

test "a viewer hears nothing until the points have had their whole period" {
  with_brief_points(start => {
    expect send("fan", "watch top 2\n") == "view 1 1\nenter 1 ann\n"
    expect_ann_to_leave_at(start + 3000)
  })
}

test "a view that's opened late in the period still has the points" {
  with_brief_points(start => {
    wait_until(start, 2500ms)
    expect send("fan", "watch top 2\n") == "view 1 1\nenter 1 ann\n"
    expect_ann_to_leave_at(start + 3000)
  })
}

test "an update late in the period still has the points" {
  with_brief_points(start => {
    expect send("fan", "watch top 2\n") == "view 1 1\nenter 1 ann\n"
    wait_until(start, 2500ms)
    expect send("game", "score bob 9\n") == "ok 9\n"
    expect receive("fan") == "update 1 2\nenter 1 bob\nchange 2 ann\n"
    expect_ann_to_leave_at(start + 3000)
  })
}

test "a view starts with its rows, and sync sends what has changed without waiting for a tick" {
  with_tick("1h", () => {
    _ = send("game", "score ann 9\nscore bob 5\n")
    expect send("fan", "watch top 2\n") == "view 1 2\nenter 1 ann\nenter 2 bob\n"
    expect send("fan", "sync\n") == "ok\n"
    _ = send("game", "score cy 10\n")
    expect send("fan", "sync\n") == "update 1 3\nleave bob\nenter 1 cy\nchange 2 ann\nok\n"
  })
}

test "a view follows its player up the table, and down again as the points expire" {
  with_server(() => {
    expect send("fan", "watch around dee 1\n") == "view 1 0\n"
    _ = send("game", "score dee 100\n")
    expect receive("fan") == "update 1 1\nenter 1 dee\n"

    wait(30s)
    _ = send("game", "score ann 9\nscore bob 7\nscore cy 5\nscore dee 5\n")
    expect receive("fan") == "update 1 1\nenter 2 ann\n"

    wait(30s)
    expect receive("fan") == "update 1 3\nleave ann\nenter 3 cy\nchange 3 dee\n"
    wait(30s)
    expect receive("fan") == "update 1 2\nleave cy\nleave dee\n"
  })
}

test "a viewer whose rows and ranks haven't changed hears nothing" {
  with_server(() => {
    _ = send("game", "score ann 9\nscore bob 7\nscore cy 5\nscore dee 1\n")
    _ = send("top", "watch top 2\n")
    _ = send("middle", "watch friends cy\n")
    _ = send("bottom", "watch around dee 0\n")

    _ = send("game", "score bob 2\n")
    expect receive("top") == "update 1 1\nchange 1 bob\n"
    expect receive("middle") == "" and receive("bottom") == ""

    _ = send("game", "score eve 5\n")
    expect receive("bottom") == "update 1 1\nchange 5 dee\n"
    expect receive("top") == "" and receive("middle") == ""
  })
}

test "a change that's undone within a tick sends nothing" {
  with_tick("1h", () => {
    _ = send("game", "score ann 2\nscore bob 1\n")
    _ = send("fan", "watch top 2\n")
    _ = send("game", "score bob 5\nscore ann 5\n")
    expect send("fan", "sync\n") == "ok\n"
  })
}

test "updates go on while a command is half sent" {
  with_server(() => {
    expect send("fan", "watch top 1\nsy") == "view 1 0\n"
    _ = send("game", "score ann 1\n")
    expect receive("fan") == "update 1 1\nenter 1 ann\n"
    expect send("fan", "nc\n") == "ok\n"
  })
}

test "a line may have 8,192 bytes and no more, wherever it's split" {
  with_server(() => {
    _ = send("fan", "watch top 1\n")
    name = each("fan", "game")
    (size, expected) = each((8192, "ok\n"), (8193, "bye line-too-long\n"))
    line = "sync".pad_end(size) + each("\n", "\r\n")
    at = each(0, 2, line.size - 1)
    early = send(name, line[..at])
    expect (if early.is_empty() { send(name, line[at..]) } else { early }) == expected
  })
}

test "a line that never ends is refused once it's too long" {
  with_server(() => {
    expect send("game", "x".repeat(5000)) == ""
    expect send("game", "x".repeat(5000)) == "bye line-too-long\n"
  })
}

test "the minute for the rest of a line starts again with input, and not with an update" {
  with_tick("1s", () => {
    _ = send("fan", "watch top 1\ns")
    wait(40s)
    expect send("fan", "y") == ""
    wait(40s)
    _ = send("game", "score ann 1\n")
    wait(15s)
    expect receive("fan") == "update 1 1\nenter 1 ann\n"
    wait(5s)
    expect receive("fan") == "bye idle\n"
  })
}

test "a silent connection is kept only if it's watching or signed in" {
  with_tick("1s", () => {
    _ = send("fan", "watch top 1\n")
    _ = send("former fan", "watch top 1\nunwatch 1\n")
    wait(5m)
    expect receive("former fan") == "bye idle\n"
    expect send("game", "score ann 1\n") == "ok 1\n"
    wait(1s)
    expect receive("fan") == "update 1 1\nenter 1 ann\n"
  })
}

test "a connection may be silent for a minute between lines, and no longer" {
  with_tick("1s", () => {
    expect send("visitor", "sync\n") == "ok\n"
    wait(58s)
    expect receive("visitor") == ""
    wait(1s)
    expect receive("visitor") == "bye idle\n"
  })
}

test "even a viewer or a game may stop for only a minute partway through a line" {
  with_tick("1s", () => {
    sign_in("other game")
    _ = send("fan", "watch friends nobody\n")
    name = each("fan", "other game")
    expect send(name, "sy") == ""
    wait(57s)
    expect receive(name) == ""
    wait(1s)
    expect receive(name) == "bye idle\n"
  })
}

test "a viewer may leave its updates unread for a minute, and no longer" {
  with_tick("1s", () => {
    _ = send("slow", "watch top 101\n".repeat(64))
    _ = send("game", List.filled_by(30, i => "score {i.zero_pad(64)} 1\n").join(""))
    (pause, is_dropped) = each((57s, false), (63s, true))
    wait(pause)
    expect write_bytes("slow", "", 1s).is_closed() == is_dropped
  })
}

test "a viewer that has caught up isn't woken again until something changes" {
  with_server(() => {
    _ = send("fan", "watch top 1\n")
    _ = send("game", "score ann 1\n")
    expect receive("fan") == "update 1 1\nenter 1 ann\n"
    wait(5s)
    expect Hub.stale_views.calls.size == 1
  })
}

test "points that move nobody are sent only to a view with scores" {
  with_server(() => {
    _ = send("game", "score ann 9\n")
    expect send("fan", "watch top 1\n") == "view 1 1\nenter 1 ann\n"
    expect send("fan", "watch-scores top 1\n") == "view 2 1\nenter 1 ann 9\n"
    _ = send("game", "score ann 1\n")
    expect receive("fan") == "update 2 1\nchange 1 ann 10\n"
  })
}

test "a view that's closed gets nothing more, and only its owner can close it" {
  with_server(() => {
    expect send("fan", "watch top 1\nwatch friends ann\n") == "view 1 0\nview 2 0\n"
    expect send("stranger", "unwatch 2\n") == "error no-such-view\n"
    expect send("fan", "unwatch 1\nunwatch 1\n") == "ok\nerror no-such-view\n"
    _ = send("game", "score ann 1\n")
    expect receive("fan") == "update 2 1\nenter 1 ann\n"
  })
}

test "a connection can have 64 views at a time" {
  with_server(() => {
    expect send("fan", "watch top 1\n".repeat(65)).ends_with("view 64 0\nerror too-many-views\n")
    expect send("fan", "unwatch 7\nwatch top 1\n") == "ok\nview 65 0\n"
  })
}

test "games that post at once each get a different total" {
  with_server(() => {
    for i in 0..3 { sign_in("game-{i}") }
    replies = simulate(only: [], () => tasks.map_index(3, i => send("game-{i}", "score ann 1\n")))
    expect replies.sorted() == ["ok 1\n", "ok 2\n", "ok 3\n"]
  })
}

test "viewers that arrive while games are posting end up with the same view" {
  with_server(() => {
    sign_in("other game")
    commands = [
      ("game", "score ann 3\nscore bob 1\n"),
      ("early fan", "watch top 2\n"),
      ("other game", "score bob 2\nscore cy 2\n"),
      ("late fan", "watch around ann 1\nsync\n"),
    ]

    replies = simulate(only: [], () => tasks.map(commands, ((name, text)) => send(name, text)))
    for fan in [1, 3] {
      var client = Client()
      client.receive(replies[fan] + receive(commands[fan].0))
      expect client.views[1] == Map.of_pairs([("ann", Cell { rank: 1 }), ("bob", Cell { rank: 1 })])
    }
  })
}

test "a viewer that stops reading holds nobody up, and later skips ahead" {
  with_server(() => {
    var slow = Client()
    slow.receive(send("slow", "watch-scores top 101\n".repeat(64)))
    _ = send("fan", "watch-scores top 1\n")

    // Each round has far more for the slow viewer than its socket can hold.
    names = List.filled_by(30, i => i.zero_pad(64))
    for round in 1..=8 {
      expect send("game", names.map(name => "score {name} 1\n").join(""))
        == "ok {round}\n".repeat(30)
      expect receive("fan").ends_with(" 1 {names[0]} {round}\n")
    }

    slow.receive(send("slow", "sync\n"))
    expect slow.replies == ["ok"]

    // Half of the first round's updates fit in the socket. Then each view gets one for all the
    // rest.
    expect slow.update_count == 32 + 64
    for _, view in slow.views {
      expect view == Map.of(names, name => (name, Cell { rank: 1, score: 8 }))
    }
  })
}

test "a round that takes many steps reaches every viewer" {
  with_server(() => {
    for i in 0..5 { _ = send("fan-{i}", "watch top 1\n".repeat(64)) }
    _ = send("game", "score ann 1\n")
    updates = List.filled_by(64, i => "update {i + 1} 1\nenter 1 ann\n").join("")
    for i in 0..5 { expect receive("fan-{i}") == updates }
  })
}

test "a viewer that hangs up doesn't affect the others" {
  with_server(() => {
    for name in ["gone", "fan"] { _ = send(name, "watch top 1\nwatch around bob 1\n") }
    close("gone")
    _ = send("game", "score ann 1\n")
    expect receive("fan") == "update 1 1\nenter 1 ann\n"
    expect send("gone", "sync\nwatch friends bob\n") == "ok\nview 1 0\n"
  })
}

// Starts a server that has room for ten connections, and takes all nine places for guests.
fn with_nine_guests(first_line: Str, scenario: fn()) {
  scenarios.run(serve_ten, settings: settings_with("1s"), () => {
    for i in 0..9 {
      expect not write_bytes("guest-{i}", first_line, 1s).is_closed()
    }

    scenario()
  })
}

fn serve_ten() -> u8 {
  serve(listener.Options { ..talk.options, max_connections: 10 }) catch _ { return 1 }
  0
}

test "callers without a token can't take the connections that are kept for games" {
  line = each("watch friends nobody\n", "sync\n", "unwatch 1\n", "score ann 1\n")
  with_nine_guests(line, () => {
    reply = write_bytes("late", line, 1s)
    expect reply.bytes() == "bye full\n" and reply.is_closed()

    sign_in("game")
    expect send("game", "score ann 1\nwatch top 1\n") == "ok 1\nview 1 1\nenter 1 ann\n"
    for i in 0..9 { expect send("guest-{i}", "sync\n") == "ok\n" }
  })
}

test "a caller that hasn't finished its first line gives way to a game" {
  with_nine_guests("watch friends nobody\n", () => {
    piece = each("", "w")
    for _ in 0..6 { expect send("lurker", piece) == "" }
    sign_in("game")
  })
}

test "a guest's place is free again once it hangs up or signs in" {
  with_nine_guests("watch friends nobody\n", () => {
    if each(true, false) { close("guest-0") } else { sign_in("guest-0") }
    expect send("late", "watch top 1\n") == "view 1 0\n"
  })
}

test "guests that arrive at once can't share the last place" {
  with_nine_guests("watch friends nobody\n", () => {
    close("guest-0")
    wait(1s)
    replies = simulate(only: [], () => tasks.map_index(3, i => send("late-{i}", "sync\n")))
    expect replies.sorted() == ["bye full\n", "bye full\n", "ok\n"]
  })
}

test "memory is kept for each guest and game, from when it's let in until it hangs up" {
  with_server(() => {
    _ = send("fan", "sync\nsync\n")
    _ = send("other game", "sync\nauth {token}\nauth {token}\n")
    _ = send("lurker", "sy")
    _ = send("game", "score ann 1\n")
    expect last Hub.client_count() returned 3

    for name in ["fan", "other game"] { close(name) }
    wait(1s)
    _ = send("game", "score ann 1\n")
    expect last Hub.client_count() returned 1
  })
}

test "a caller without a token can't post a score" {
  with_server(() => {
    expect send("cheat", "score ann 100\n") == "error denied\n"
    reply = write_bytes("cheat", "auth a-guess\nscore ann 100\n", 1s)
    expect reply.bytes() == "bye bad-token\n" and reply.is_closed()
    expect send("game", "score ann 1\n") == "ok 1\n"
  })
}

// Wrong tokens are only limited for a public address, and a scene has none of those. So once the
// listener has let this caller in, its address is said to be public.
fn send_from_the_internet(connection: Str, text: Str) -> scenarios.Reply {
  expect send(connection, "sync\n") == "ok\n"
  Net.peer_key.answer_next(net.PeerKey { network: 1, subnet: 1, is_public: true })
  write_bytes(connection, text, 1s)
}

test "an address that keeps guessing has to wait, and still can't post a score" {
  with_tick("1s", () => {
    replies =
      List.filled_by(40, i => send_from_the_internet("cheat-{i}", "auth a-guess\nscore ann 9\n"))
    expect replies.all(reply => reply.is_closed())
    expect replies[..30].all(reply => reply.bytes() == "bye bad-token\n")
    expect replies[30..].any(reply => reply.bytes() == "bye try-later\n")

    // A game at the same address isn't locked out.
    expect send_from_the_internet("other game", "auth {token}\nscore ann 1\n").bytes()
      == "ok\nok 1\n"
  })
}

test "a line that isn't a command closes the connection" {
  with_server(() => {
    reply = write_bytes("a", "hello\nscore ann 1\n", 1s)
    expect reply.bytes() == "bye bad-command\n" and reply.is_closed()

    long_reply = write_bytes("b", "x".repeat(9000), 1s)
    expect long_reply.bytes() == "bye line-too-long\n" and long_reply.is_closed()
  })
}

test "a shutdown doesn't wait for an idle client" {
  with_server(() => {
    expect send("game", "score ann 1\n") == "ok 1\n"
    since = checkpoint()
    send_sigterm()
    expect since.exit_codes() == [0]
    expect checkpoint().at - since.at < 1000
    expect receive("game") == "bye stopping\n"
  })
}

test "a bad setting exits with 2 and says why, before the data folder is made" {
  (settings, options, culprit) = each(
    (tokens_setting, "--period 0s", "--period"),
    (tokens_setting, "--tick 0s", "--tick"),
    ("", "", "TOKENS"),
  )
  scenarios.run(main, autostart: false, scene: () => {
    attempt = scenarios.run_command("{settings} --listen 127.0.0.1:8090 --data scores {options}")
    expect attempt.exit_code == 2 and attempt.stderr.contains(culprit) and attempt.stdout == ""
    expect not scenarios.main_host().run_function(() => io.exists("scores"))
  })
}
