// Runs the built server, fills its memory with players, and then has viewers open small views.
import net
import settings
import ./harness { ask, ask_and_sync, kill, read_some, sign_in, start_server, stop }
import ./removals { fill_table }

fn enter_lines(names: [Text], ending: Str = "") -> Text {
  names.map(name => "enter 1 {name}{ending}\n").join("")
}

fn expect_view(socket: net.Conn, command: Str, expected: Str) {
  if ask_and_sync(socket, "{command}\n") != "{expected}ok\n" { panic("a view wasn't opened") }
}

// Returns forty viewers, of which the first twenty watch the top ten.
fn gather_viewers(port: net.Port, game: net.Conn, players: [Text]) -> List<net.Conn> {
  viewers = List.filled_by(40, _ => net.connect("127.0.0.1", port))
  for viewer in viewers[..20] {
    expect_view(viewer, "watch top 10", "view 1 10\n{enter_lines(players[..10])}")
  }

  for viewer in viewers[20..] {
    rows = enter_lines(players[94..105], " 1")
    expect_view(viewer, "watch-scores around {players[99]} 5", "view 1 11\n{rows}")
  }

  expect_view(game, "watch top 1", "view 1 1\n{enter_lines(players[..1])}")
  viewers
}

fn check_forty_viewers(port: net.Port) {
  arguments: List<Text> = ["--data", "forty"]
  first_run = start_server(port, "100M", arguments)
  first_game = sign_in(port)
  players = fill_table(first_game, 64)
  _first_viewers = gather_viewers(port, first_game, players)
  kill(first_run)

  server = start_server(port, "100M", arguments)
  game = sign_in(port)
  viewers = gather_viewers(port, game, players)
  if ask(game, ["remove {players[0]}\n"])[0] != "ok 1" { panic("a removal got the wrong reply") }
  for viewer in viewers[..20] {
    if read_some(viewer) != "update 1 2\nleave {players[0]}\nenter 1 {players[10]}\n" {
      panic("a viewer wasn't told")
    }
  }

  stop(server)
}

fn main() {
  port = settings.port("PORT") else panic("PORT isn't set")
  check_forty_viewers(port)
}
