// Runs the built server on real sockets, with thousands of views of a large table, and compares
// every view with a freshly sorted one. The program's path is in PROGRAM, and a free port in PORT.
import net
import random
import settings
import ./support/harness { ask, ask_and_sync, read_some, with_server }
import ./support/model { Query, any_name, new_viewer, post, sorted_table }

const viewer_count = 500
const views_per_viewer = 10

fn any_query(edit rng: random.Rng, size: Int) -> Query {
  match rng.below(3) {
    0 => :top(size)
    1 => :around(any_name(edit rng), size / 2)
    else => :friends(List.filled_by(size, _ => any_name(edit rng)))
  }
}

// Removes the leaders, and players from all over the table, and checks each reply.
fn remove_some(game: net.Conn, edit scores: Map<Text, Int>, edit rng: random.Rng) {
  leaders = sorted_table(scores).rows.first_items(5).map(row => copy row.0)
  names = leaders + List.filled_by(5000, _ => any_name(edit rng))
  expected = names.map(name => match scores.swap_remove(name) {
    some(score) => "ok {score}"
    none => "error no-such-player"
  })

  if ask(game, names.map(name => "remove {name}\n")) != expected { panic("a removal is wrong") }
}

fn check_many_views(port: net.Port, game: net.Conn) {
  var rng = random.new(1), scores = Map<Text, Int>()
  var viewers = List.filled_by(
    viewer_count,
    _ => new_viewer(port, List.filled_by(views_per_viewer, _ => any_query(edit rng, 10))),
  )

  // This one has as many views as it may, and each is as large as it may be.
  viewers.push(new_viewer(port, List.filled_by(64, _ => any_query(edit rng, 101))))

  for count in [1000, 200_000, 1000, 1000, 20_000] {
    post(game, edit scores, edit rng, count)
    table = sorted_table(scores)
    for edit viewer in viewers { viewer.wait_for(table) }
  }

  for count in [0, 20_000] {
    remove_some(game, edit scores, edit rng)
    post(game, edit scores, edit rng, count)
    table = sorted_table(scores)
    for edit viewer in viewers { viewer.wait_for(table) }
  }
}

// Each score disturbs 6,400 of the largest views, which take several ticks to read again. A game
// that waits for each reply still has to get many scores in between two rounds of updates. That's
// counted in rounds, and not in seconds, so that it holds on a slow machine too.
fn check_busy_crowd(port: net.Port, game: net.Conn) {
  var rng = random.new(6), scores = Map<Text, Int>()
  post(game, edit scores, edit rng, 1000)
  first_table = sorted_table(scores)
  leader = first_table.rows[0].0

  // The crowd sees only ranks, which won't change, so no full socket ever spares the server.
  crowd = List.filled_by(100, _ => net.connect("127.0.0.1", port))
  for socket in crowd {
    replies = ask_and_sync(socket, "watch top 101\n".repeat(64))
    if replies.count("view ") != 64 { panic("a view was refused") }
  }

  // This one sees the leader's score, so it gets one update in each round.
  var probe = new_viewer(port, [:top(1)])
  probe.wait_for(first_table)

  for posted in 1..=2000 {
    scores.increment(leader)
    game.add("score {leader} 1\n")
    if read_some(game) != "ok {scores[leader]}\n" { panic("a total is wrong") }
    while Net.peek(probe.socket) is :has_input { probe.client.receive(read_some(probe.socket)) }
    if probe.client.update_count > 10 + posted / 25 { panic("the viewers held up the scores") }
  }

  probe.wait_for(sorted_table(scores))
  for socket in crowd {
    if ask_and_sync(socket, "") != "ok\n" { panic("a viewer was bothered for nothing") }
  }
}

fn check_expiry(port: net.Port, game: net.Conn) {
  var rng = random.new(2), scores = Map<Text, Int>()
  var viewer = new_viewer(port, [:top(10)])
  viewer.wait_for(sorted_table(scores))
  post(game, edit scores, edit rng, 1000)
  viewer.wait_for(sorted_table(scores))
  viewer.wait_for(sorted_table(Map()))
}

fn main() {
  port = settings.port("PORT") else panic("PORT isn't set")
  with_server(port, "1h", "1G", game => check_many_views(port, game))
  with_server(port, "1h", "1G", game => check_busy_crowd(port, game))
  with_server(port, "3s", "1G", game => check_expiry(port, game))
}
