// These tests run the real main with and without --data, while no tick takes expired points away.
import server/scenarios { checkpoint, wait }
import ./scenes { send, wait_until, with_each_server }

with scenarios

test "an id is free again as soon as its score has expired" {
  with_each_server(period: "4s", tick: "1h", scenario: () => {
    zero = checkpoint().at
    expect send("arena", "score ann 5 m1\n") == "ok 5\n"
    expect send("fan", "watch-scores top 1\n") == "view 1 1\nenter 1 ann 5\n"
    wait_until(zero, 2s)
    expect send("arena", "score ann 2 m2\n") == "ok 7\n"
    wait_until(zero, 5s)
    expect send("arena", "score ann 2 m2\n") == "ok 2\n"
    expect send("arena", "score ann 3 m1\n") == "ok 5\n"
    expect send("fan", "sync\n") == "ok\n"
  })
}

// Gives ann and 3,000 others points, and lets those expire with no tick to take them away.
fn with_backlog(scenario: fn()) {
  with_each_server(period: "20s", tick: "1h", scenario: () => {
    for first in 0..3000 by 1000 {
      _ = send("arena", List.filled_by(1000, i => "score p{first + i} 9\n").join(""))
    }

    expect send("arena", "score ann 7\nscore mal 7\n") == "ok 7\nok 7\n"
    expect send("fan", "watch-scores friends ann\n") == "view 1 1\nenter 3001 ann 7\n"
    wait(10s)
    expect send("arena", "score ann 2\n") == "ok 9\n"
    wait(11s)
    scenario()
  })
}

test "no reply counts points that have expired, however many others are ahead of them" {
  with_backlog(() => {
    (name, command, expected) = each(
      ("arena", "score ann 0\nremove ann\nremove mal\n", "ok 2\nok 2\nerror no-such-player\n"),
      ("arena", "score mal 1\nwatch top 3\n", "ok 1\nview 1 2\nenter 1 ann\nenter 2 mal\n"),
      ("other fan", "watch-scores top 3\n", "view 1 1\nenter 1 ann 2\n"),
      ("fan", "sync\n", "update 1 1\nchange 1 ann 2\nok\n"),
    )
    expect send(name, command) == expected
  })
}
