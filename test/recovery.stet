// Runs the built server, and checks that expired scores and closed views give their memory back.
import net
import settings
import tasks
import ./support/harness { ask_and_sync, hang_up, with_server }
import ./support/tally { fill_table }

// Whatever filled the table, it has room for as many others once those scores have expired.
fn check_recovery(port: net.Port) {
  var fresh = 0
  with_server(port, "1h", "20M", game => { fresh = fill_table(game, players: 1000).room() })

  for (players, name_size) in [(1000, 4), (30_000, 20), (1_000_000, 6)] {
    with_server(port, "8s", "20M", game => {
      _ = fill_table(game, name_size, players)
      _ = tasks.sleep(8s)
      _ = ask_and_sync(game, "watch friends nobody\n")  // This waits for the last to expire.
      if fill_table(game, players: 1000).room() < fresh * 9 / 10 {
        panic("expired scores kept their memory")
      }
    })
  }
}

// One viewer opens views of every kind, and keeps them. For each, a crowd opens copies and leaves.
// Returns how many scores then fit.
fn room_after_crowds(port: net.Port, copies: Size) -> Int {
  common = ["watch top 1\n", "watch top 101\n", "watch around ann 0\n"]
  var score_count = 0
  with_server(port, "1h", "100M", game => {
    keeper = net.connect("127.0.0.1", port)
    for round in 0..20 {
      command = common.get(round) else circle_of_friends(round)
      _ = ask_and_sync(keeper, command)
      crowd_size = if round < common.size { 350 } else { 50 }
      crowd = List.filled_by(crowd_size, _ => net.connect("127.0.0.1", port))
      for socket in crowd { _ = ask_and_sync(socket, "") }  // They get in while there's room.
      for socket in crowd { _ = ask_and_sync(socket, command.repeat(copies)) }
      for socket in crowd { hang_up(socket) }
    }

    score_count = fill_table(game, players: 1000).room()
  })

  score_count
}

fn circle_of_friends(round: Int) -> Text {
  "watch friends {List.filled_by(20, i => "{round}-{i}").join(" ")}\n"
}

// The runtime keeps some memory for connections that have gone, so both servers get the crowds.
fn check_closed_views(port: net.Port) {
  if room_after_crowds(port, 64) < room_after_crowds(port, 0) * 95 / 100 {
    panic("closed views kept their memory")
  }
}

fn main() {
  port = settings.port("PORT") else panic("PORT isn't set")
  check_recovery(port)
  check_closed_views(port)
}
