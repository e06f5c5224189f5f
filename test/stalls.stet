// Runs the built server in 100 MB, with a crowd of viewers that stop reading, and a game that fills
// the table. At its memory limit, the runtime would cut off whichever connection allocated next.
import net
import settings
import tasks
import ./client { Cell, Client }
import ./harness { ask_and_sync, read_some, take_every_connection, with_server }

fn name(number: Int) -> Text { number.zero_pad(64) }

// Gives a point to each of 1,000 new players. Returns false if any was refused.
fn post_batch(game: net.Conn, edit posted: Int) -> Bool {
  game.add(List.filled_by(1000, i => "score {name(posted + i)} 1\n").join(""))
  posted += 1000
  var replies = ""
  while replies.count("\n") < 1000 { replies.add(read_some(game)) }
  if replies.lines().any(reply => reply != "ok 1" and reply != "error full") {
    panic("a score got the wrong reply")
  }

  not replies.contains("error full")
}

fn overfill_table(game: net.Conn, edit posted: Int) {
  for _ in 0..30 {
    while post_batch(game, edit posted) {}
  }
}

fn large_replies() -> Text {
  "watch top 101\n".repeat(2)
    + List.filled_by(3000, i => "watch top 101\nunwatch {i + 4}\n").join("")
}

fn check_top_ten(heard: Str) {
  var client = Client()
  client.receive(heard)
  if client.views[1] != Map.of_pairs(List.filled_by(10, i => (name(i), Cell { rank: 1 }))) {
    panic("the viewer that reads has the wrong rows")
  }
}

// With no pause, the game may fill the table before the crowd's sockets are full.
fn check_burst_after(port: net.Port, game: net.Conn, player_count: Int, pause: Duration) {
  fan = net.connect("127.0.0.1", port)
  heard = ask_and_sync(fan, "watch top 10\n")
  crowd = take_every_connection(port)
  var posted = 0
  while posted < player_count {
    if not post_batch(game, edit posted) { panic("scores were refused too soon") }
  }

  burst = large_replies()
  for socket in crowd { _ = Net.write_some(socket, burst) }
  _ = tasks.sleep(pause)
  overfill_table(game, edit posted)
  check_top_ten(heard + ask_and_sync(fan, ""))
}

fn main() {
  port = settings.port("PORT") else panic("PORT isn't set")
  for (player_count, pause) in [(1000, 0s), (1000, 3s), (80_000, 3s)] {
    with_server(port, "1h", "100M", game => check_burst_after(port, game, player_count, pause))
  }
}
