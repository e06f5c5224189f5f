// Some of the crowds in stalls.stet, beside a server that saves its scores.
import settings
import ./support/harness { with_server }
import ./support/stall_trials { Crowd, check_stall, check_unfinished_lines }

fn main() {
  port = settings.port("PORT") else panic("PORT isn't set")
  with_server(port, "1h", "100M", game => check_unfinished_lines(port, game), data: "unfinished")
  for who in Crowd.all {
    with_server(port, "1h", "100M", game => check_stall(port, game, who, :updates), data: who.name)
  }
}
