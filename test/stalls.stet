// Runs the built server in 100 MB, with a crowd of viewers that stop reading, and a game that fills
// the table.
import settings
import ./support/crowds { Stall }
import ./support/harness { with_server }
import ./support/stall_trials { Crowd, check_burst_after, check_stall, check_unfinished_lines }

fn main() {
  port = settings.port("PORT") else panic("PORT isn't set")
  for (player_count, pause) in [(1000, 0s), (1000, 3s), (80_000, 3s)] {
    with_server(port, "1h", "100M", game => check_burst_after(port, game, player_count, pause))
  }

  with_server(port, "1h", "100M", game => check_unfinished_lines(port, game))
  for who in Crowd.all {
    for kind in Stall.all {
      with_server(port, "1h", "100M", game => check_stall(port, game, who, kind))
    }
  }
}
