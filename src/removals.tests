// These tests run the real main on a simulated network, clock and disk, with and without --data.
import tasks
import server/scenarios { checkpoint }
import ./scenes { arena_token, receive, send, wait_until, with_each_server }

with scenarios

test "a removed player's row leaves, and those below move up" {
  with_each_server(() => {
    _ = send(
      "arena",
      "score mal 1000000000\nscore ann 90\nscore bob 70\nscore cy 70\nscore dee 10\n",
    )
    expect send("fan", "watch top 3\n") == "view 1 3\nenter 1 mal\nenter 2 ann\nenter 3 bob\n"
    expect send("arena", "remove mal\n") == "ok 1000000000\n"
    expect receive("fan") == "update 1 4\nleave mal\nenter 2 cy\nchange 1 ann\nchange 2 bob\n"
  })
}

test "views of a removed player stay open, and fill when they return" {
  with_each_server(() => {
    _ = send("arena", "score ann 90\nscore mal 80\nscore bob 70\n")
    _ = send("around", "watch around mal 1\n")
    _ = send("friends", "watch friends mal bob\n")
    _ = send("top", "watch top 1\n")

    expect send("arena", "remove mal\n") == "ok 80\n"
    expect receive("around") == "update 1 3\nleave ann\nleave mal\nleave bob\n"
    expect receive("friends") == "update 1 2\nleave mal\nchange 2 bob\n"

    expect send("arena", "score mal 5\n") == "ok 5\n"
    expect receive("around") == "update 1 2\nenter 2 bob\nenter 3 mal\n"
    expect receive("friends") == "update 1 1\nenter 3 mal\n"
    expect receive("top") == ""
  })
}

test "any game removes every game's points, from just the player with that name" {
  with_each_server(() => {
    expect send("arena", "score mal 5\n") == "ok 5\n"
    expect send("kart", "score mal 7\n") == "ok 12\n"
    expect send("arena", "score Mal 3\nscore zed 0\n") == "ok 3\nok 0\n"
    expect send("kart", "remove mal\n") == "ok 12\n"
    expect send("arena", "remove mal\n") == "error no-such-player\n"
    expect send("arena", "remove zed\n") == "ok 0\n"
    expect send("arena", "watch-scores top 10\n") == "view 1 1\nenter 1 Mal 3\n"
  })
}

test "a removal needs a token and a proper name" {
  with_each_server(() => {
    _ = send("arena", "score ann 90\n")
    expect send("cheat", "remove ann\nremove nobody\n") == "error denied\nerror denied\n"
    expect send("cheat", "watch-scores top 1\n") == "view 1 1\nenter 1 ann 90\n"
    expect send("arena", "remove\n") == "bye bad-command\n"
    expect send("kart", "remove {"x".repeat(65)}\n") == "bye bad-command\n"
  })
}

test "scores and removals take effect in the order that they were sent" {
  with_each_server(() => {
    burst = "score mal 5\nscore mal 6\nremove mal\nremove mal\nscore mal 2\nwatch-scores top 1\n"
    expect send("arena", burst)
      == "ok 5\nok 11\nok 11\nerror no-such-player\nok 2\nview 1 1\nenter 1 mal 2\n"
  })
}

test "points earned after a removal last for a whole period" {
  with_each_server(period: "6s", scenario: () => {
    zero = checkpoint().at
    expect send("arena", "score mal 100\n") == "ok 100\n"
    wait_until(zero, 1s)
    expect send("arena", "remove mal\n") == "ok 100\n"
    wait_until(zero, 3s)
    expect send("arena", "score mal 4\n") == "ok 4\n"
    expect send("fan", "watch-scores top 1\n") == "view 1 1\nenter 1 mal 4\n"

    expect send("fan", "", 10s) == "update 1 1\nleave mal\n"
    heard_at = checkpoint().at - zero - 100  // A scene waits that long for more of a reply.
    expect 9000 <= heard_at < 9100
  })
}

test "a removed score that's sent again doesn't come back" {
  with_each_server(() => {
    expect send("arena", "score mal 100 m1\nremove mal\nscore mal 100 m1\n")
      == "ok 100\nok 100\nok 0\n"
    expect send("arena", "score mal 100 m1\nscore mal 9 m1\n") == "ok 0\nerror id-used\n"
    expect send("fan", "watch top 1\n") == "view 1 0\n"
    expect send("arena", "score mal 4 m2\nscore mal 100 m1\n") == "ok 4\nok 4\n"
  })
}

test "when games score and remove at once, each point is either taken once or kept" {
  with_each_server(() => {
    _ = send("arena", "score mal 100\n")
    _ = send("third", "auth {arena_token}\n")
    commands = [("arena", "remove mal\n"), ("kart", "remove mal\n"), ("third", "score mal 1\n")]
    replies = simulate(only: [], () => tasks.map(commands, ((name, text)) => send(name, text)))
    expect replies[2] is "ok 1\n" | "ok 101\n"

    removals = replies[..2] + [send("arena", "remove mal\n")]
    taken = removals.filter(reply => reply != "error no-such-player\n").sorted()
    expect taken == if replies[2] == "ok 1\n" { ["ok 1\n", "ok 100\n"] } else { ["ok 101\n"] }
  })
}
