// Runs the built server with --data, kills it, and checks what it has when it starts again.
import exec
import net
import settings
import system
import tasks
import ./support/client { Cell, Client }
import ./support/harness {
  ask, ask_and_sync, kill, launch, read_lines, read_some, sign_in, start_server, stop,
}

fn expect_refusal(port: net.Port, memory: system.Setting, arguments: [Text]) {
  server = launch(port, memory, arguments)
  if Exec.stream(server, :output)?.next() is not none { panic("the server listened") }
  if exec.wait_for_end(server) is not :exited(1) { panic("the server didn't exit with 1") }
}

fn top_rows(port: net.Port) -> Map<Text, Cell> {
  var client = Client()
  client.receive(ask_and_sync(net.connect("127.0.0.1", port), "watch-scores top 101\n"))
  client.views[1]
}

fn check_second_server(port: net.Port) {
  arguments: List<Text> = ["--data", "second"]
  server = start_server(port, "1G", arguments)
  game = sign_in(port)
  _ = ask(game, ["score ann 90\n"])
  expect_refusal(port + 1, "1G", arguments)
  if ask(game, ["score ann 1\n"]) != ["ok 91"] { panic("the first server was disturbed") }
  stop(server)
}

// A game may close its side as soon as it has sent its scores, even partway through a line.
fn check_half_closed(port: net.Port) {
  server = start_server(port, "1G", ["--data", "half-closed"])
  for name, ending in ["", "score an"] {
    game = sign_in(port)
    game.add("score {name} 1\n".repeat(3000) + ending)
    _ = Net.shutdown(game)
    if read_lines(game, 3000).last() != "ok 3000" { panic("a total is wrong") }
  }

  stop(server)
}

// The server is killed partway through a burst, which is then sent again twice at once.
fn check_resent_burst(port: net.Port, replies_before_kill: Size) {
  arguments: List<Text> = ["--data", "burst-{replies_before_kill}"]
  burst = List.filled_by(50_000, i => "score p{i % 100} 1 i{i}\n")
  first_run = start_server(port, "1G", arguments)
  game = sign_in(port)
  replies = tasks.cancel_when(
    () => read_lines(game, replies_before_kill),
    () => {
      _ = Net.write(game, burst.join(""))
      _ = tasks.sleep(forever)
    },
  )
  kill(first_run)

  server = start_server(port, "1G", arguments)
  rows = top_rows(port)
  for i, reply in replies {
    total = i / 100 + 1
    if reply != "ok {total}" { panic("a total is wrong") }
    if (rows.get("p{i % 100}")?.score else 0) < total { panic("a score that got ok was lost") }
  }

  for again in tasks.map_index(2, _ => ask(sign_in(port), burst)) {
    if not again.all(reply => reply.starts_with("ok ")) { panic("a repeat was refused") }
  }

  expected = Map.of_pairs(List.filled_by(100, i => ("p{i}", Cell { rank: 1, score: 500 })))
  if top_rows(port) != expected { panic("a score didn't count once") }
  stop(server)
}

fn long_score(number: Int) -> Text { "score {number.zero_pad(64)} 1 {number.zero_pad(64)}\n" }

fn check_full_memory(port: net.Port) {
  arguments: List<Text> = ["--data", "full"]
  first_run = start_server(port, "100M", arguments)
  game = sign_in(port)
  var taken = List<Int>(), refused = List<Int>()
  while refused.size < 5000 {
    first = taken.size + refused.size
    for i, reply in ask(game, List.filled_by(1000, i => long_score(first + i))) {
      match reply {
        "ok 1" => taken.push(first + i)
        "error full" => refused.push(first + i)
        else => panic("a score got the wrong reply")
      }
    }
  }

  if taken.size < 80_000 { panic("scores were refused too soon") }
  if ask(game, [long_score(0)]) != ["ok 1"] { panic("a repeat was refused") }
  kill(first_run)

  check_players(port, "100M", arguments, taken)
  expect_refusal(port, "40M", arguments)

  // Views need more memory than a full table leaves.
  check_players(port, "1G", arguments, taken, missing: refused)
  check_players(port, "100M", arguments, taken)
}

fn check_players(
  port: net.Port,
  memory: system.Setting,
  arguments: [Text],
  taken: [Int],
  missing: [Int] = [],
) {
  server = start_server(port, memory, arguments)
  game = sign_in(port)

  // A lost score would be taken again as a repeat, but not with other points.
  others = taken.map(number => "score other 1 {number.zero_pad(64)}\n")
  if not ask(game, others).all(reply => reply == "error id-used") { panic("a score was lost") }
  if not ask(game, taken.map(long_score)).all(reply => reply == "ok 1") {
    panic("a total is wrong")
  }

  for i, numbers in missing.chunks(100).list() {
    game.add("watch friends {numbers.map(number => number.zero_pad(64)).join(" ")}\n")
    if read_some(game) != "view {i + 1} 0\n" { panic("a refused score counts") }
  }

  kill(server)
}

fn main() {
  port = settings.port("PORT") else panic("PORT isn't set")
  check_second_server(port)
  check_half_closed(port)
  for count in [1, 20_000] { check_resent_burst(port, count) }
  check_full_memory(port)
}
