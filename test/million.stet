// Runs the built server in 3 GB, saving a million players with ids, beside 10,000 viewers. It times
// the scores and a restart, and then single scores while all of those expire.
import io
import net
import runtime
import settings
import tasks
import ./support/harness { ask, ask_and_sync, kill, longest_wait, sign_in, start_server, stop }
import ./support/tally { long_name }

const player_count = 1_000_000
const viewer_count = 10_000

fn points(number: Int) -> Int { number * 7919 % 100_003 }

fn score(number: Int) -> Text {
  "score {long_name(number)} {points(number)} {number.zero_pad(36)}\n"
}

fn post(game: net.Conn, numbers: [Int]) {
  if ask(game, numbers.map(score)) != numbers.map(number => "ok {points(number)}") {
    panic("a total is wrong")
  }
}

fn gather_viewers(port: net.Port) -> List<net.Conn> {
  tasks.map_index(viewer_count, max_tasks: 100, i => {
    socket = net.connect("127.0.0.1", port)
    friends = List.filled_by(10, k => long_name(100 * i + k))
    if not ask_and_sync(socket, "watch friends {friends.join(" ")}\n").starts_with("view 1 10\n") {
      panic("a viewer didn't get its rows")
    }

    socket
  })
}

fn folder_size() -> Int { io.list("data").sum(entry => entry.stat.size) }

// Returns the longest that the disk takes to sync a small write, until the task is canceled.
fn slowest_sync() -> Duration {
  var slowest = 0s
  {
    file = io.open_to_write("probe")
    while tasks.sleep(5ms) is :woke {
      start = Clock.monotonic()
      file.add("x")
      file.sync()
      slowest = max(slowest, Clock.monotonic() - start)
    }
  } catch _ {
    if not tasks.is_canceled() { panic("the probe failed") }
  }

  slowest
}

// Returns the longest that a score waits, until nearly all of the disk's space has been given back.
fn slowest_score(game: net.Conn, deadline: MonotonicTime) -> Duration {
  var slowest = 0s, count = 0
  while folder_size() > 3 << 20 {
    start = Clock.monotonic()
    if start > deadline { panic("expired scores kept their space") }
    count += 1
    if ask(game, ["score late-{count} 1 late-{count}\n"]) != ["ok 1"] { panic("a total is wrong") }
    slowest = max(slowest, Clock.monotonic() - start)
    _ = tasks.sleep(10ms)
  }

  slowest
}

fn main() {
  if (runtime.read(:handles) else 0) < 16_000 {
    return io.save(
      settings.path("SKIP_FILE") else panic("too few files"),
      "it needs 16,000 open files",
    )
  }

  port = settings.port("PORT") else panic("PORT isn't set")
  first_run = start_server(port, "3G", ["--data", "data"])
  first_game = sign_in(port)
  began = Clock.monotonic()
  for first in 0..player_count by 1000 { post(first_game, List.filled_by(1000, i => first + i)) }
  posting_time = Clock.monotonic() - began
  if posting_time > 1s * (player_count / 20_000) { panic("the scores took {posting_time}") }
  kill(first_run)

  stopped = Clock.monotonic()
  second_run = start_server(port, "3G", ["--data", "data"])
  restart_time = Clock.monotonic() - stopped
  if restart_time > 30s { panic("the restart took {restart_time}") }
  first_crowd = gather_viewers(port)
  post(sign_in(port), [0, player_count - 1, player_count])
  kill(second_run)
  _ = take first_crowd

  // The first scores expire once the viewers have had time to return, and the rest as fast as they
  // came.
  now = Clock.monotonic()
  period = (now - began) + (now - stopped) * 2 + 3s
  server = start_server(port, "3G", ["--data", "data", "--period", "{period.ms()}ms"])
  game = sign_in(port)
  _viewers = gather_viewers(port)
  (waited, disk_delay) = tasks.race(
    () => slowest_score(game, stopped + period + 10s) catch _ { panic("a score got no answer") },
    slowest_sync,
  )

  // A score may be behind another write, and either may have to sync a new file's name too.
  if waited > longest_wait + disk_delay * 4 { panic("a score waited {waited}") }
  Log.line("scores {posting_time}, restart {restart_time}, wait {waited}, disk {disk_delay}")
  stop(server)
}
