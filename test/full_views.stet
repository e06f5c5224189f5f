// Runs the built server, fills its memory with players, and then has viewers open small views.
import net
import settings
import system
import ./support/harness {
  ask, ask_and_sync, kill, read_lines, read_some, sign_in, start_server, stop, with_server,
}
import ./support/tally { fill_table }

fn enter_lines(names: [Text], ending: Str = "") -> Text {
  names.map(name => "enter 1 {name}{ending}\n").join("")
}

fn expect_view(socket: net.Conn, command: Str, expected: Str) {
  if ask_and_sync(socket, "{command}\n") != "{expected}ok\n" { panic("a view wasn't opened") }
}

// Returns forty viewers, of which the first twenty watch the top ten.
fn gather_viewers(port: net.Port, game: net.Conn, players: [Text]) -> List<net.Conn> {
  viewers = List.filled_by(40, _ => net.connect("127.0.0.1", port))
  for viewer in viewers[..20] {
    expect_view(viewer, "watch top 10", "view 1 10\n{enter_lines(players[..10])}")
  }

  for viewer in viewers[20..] {
    rows = enter_lines(players[94..105], " 1")
    expect_view(viewer, "watch-scores around {players[99]} 5", "view 1 11\n{rows}")
  }

  expect_view(game, "watch top 1", "view 1 1\n{enter_lines(players[..1])}")
  viewers
}

fn check_forty_viewers(port: net.Port) {
  arguments: List<Text> = ["--data", "forty"]
  first_run = start_server(port, "100M", arguments)
  first_game = sign_in(port)
  players = fill_table(first_game, 64).players()
  _first_viewers = gather_viewers(port, first_game, players)
  kill(first_run)

  server = start_server(port, "100M", arguments)
  game = sign_in(port)
  viewers = gather_viewers(port, game, players)
  if ask(game, ["remove {players[0]}\n"])[0] != "ok 1" { panic("a removal got the wrong reply") }
  for viewer in viewers[..20] {
    if read_some(viewer) != "update 1 2\nleave {players[0]}\nenter 1 {players[10]}\n" {
      panic("a viewer wasn't told")
    }
  }

  stop(server)
}

// Whoever gets in, before the table fills or after, can open a small view of any kind.
fn check_everyone(port: net.Port, memory: system.Setting, name_size: Size, early_count: Size) {
  with_server(port, "1h", memory, game => {
    var crowd = List.filled_by(early_count, _ => net.connect("127.0.0.1", port))
    for viewer in crowd { _ = ask_and_sync(viewer, "") }
    players = fill_table(game, name_size).players()
    loop {
      viewer = net.connect("127.0.0.1", port)
      if ask(viewer, ["sync\n"]) == ["bye full"] { break }
      crowd.push(viewer)
    }

    queries = ["top 11", "around {players[5]} 5", "friends {players[..11].join(" ")}"]
    crowd.push(sign_in(port))
    for i, viewer in crowd {
      expect_view(viewer, "watch {queries[i % 3]}", "view 1 11\n{enter_lines(players[..11])}")
    }
  })
}

// The room that's kept for a client is for one view at a time, of up to 11 rows.
fn check_one_small_view(port: net.Port, game: net.Conn) {
  players = fill_table(game, 64).players()
  viewer = net.connect("127.0.0.1", port)
  for (command, expected) in [
    ("watch top 12", "error full\n"),
    ("watch top 11", "view 1 11\n{enter_lines(players[..11])}"),
    ("watch top 1", "error full\n"),
    ("unwatch 1\nwatch top 1", "ok\nview 2 1\n{enter_lines(players[..1])}"),
  ] {
    viewer.add("{command}\n")
    if read_lines(viewer, expected.count("\n")) != expected.lines().map(line => Text(line)) {
      panic("a viewer got the wrong reply")
    }
  }
}

fn main() {
  port = settings.port("PORT") else panic("PORT isn't set")
  check_forty_viewers(port)
  with_server(port, "1h", "100M", game => check_one_small_view(port, game))
  with_server(port, "1h", "100M", game => check_one_small_view(port, game), data: "small")
  for name_size in [8, 64] {
    for early_count in [0, 30] {
      check_everyone(port, "16M", name_size, early_count)
      check_everyone(port, "42M", name_size, early_count)
    }
  }
}
