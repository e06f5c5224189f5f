// Runs the built server on real sockets, with thousands of views of a large table, and compares
// every view with a freshly sorted one. The program's path is in PROGRAM, and a free port in PORT.
import net
import random
import settings
import tasks
import ./support/client { Cell, Client }
import ./support/crowds { large_replies, take_every_connection }
import ./support/harness { ask, ask_and_sync, hang_up, read_some, sign_in, with_server }
import ./support/tally { fill_table }

const player_count = 100_000
const viewer_count = 500
const views_per_viewer = 10

type Query = top(Int) | around(Text, Int) | friends(List<Text>)
type Viewer { socket: net.Conn, queries: List<Query>, client: Client = Client() }

// The table, with each player's position in it.
type Table { rows: List<(Text, Cell)>, positions: Map<Text, Int> }

fn sorted_table(scores: Map<Text, Int>) -> Table {
  var rows = List<(Text, Cell)>(), positions = Map<Text, Int>(), rank = 1
  sorted = scores.entry_list().sorted_by(entry => (-entry.value, entry.key[..]))
  for at, entry in sorted {
    if at > 0 and entry.value != sorted[at - 1].value { rank = at + 1 }
    rows.push((entry.key, Cell { rank, score: entry.value }))
    positions[entry.key] = at
  }

  Table { rows, positions }
}

fn Table.view(self, query: Query) -> Map<Text, Cell> {
  match query {
    :top(count) => Map.of_pairs(@rows.first_items(count))
    :around(name, radius) => {
      at = @positions.get(name) else return Map()
      Map.of_pairs(@rows[max(at - radius, 0)..min(at + radius + 1, @rows.size)])
    }
    :friends(names) => Map.of_pairs(names.filter_map(name => copy @rows[try @positions.get(name)]))
  }
}

// Names are as long as they may be.
fn any_name(edit rng: random.Rng) -> Text { rng.below(player_count).zero_pad(64) }

fn any_query(edit rng: random.Rng, size: Int) -> Query {
  match rng.below(3) {
    0 => :top(size)
    1 => :around(any_name(edit rng), size / 2)
    else => :friends(List.filled_by(size, _ => any_name(edit rng)))
  }
}

fn new_viewer(port: net.Port, take queries: List<Query>) -> Viewer {
  socket = net.connect("127.0.0.1", port)
  commands = queries.map(query => match query {
    :top(count) => "watch-scores top {count}\n"
    :around(name, radius) => "watch-scores around {name} {radius}\n"
    :friends(names) => "watch-scores friends {names.join(" ")}\n"
  })

  socket.add(commands.join(""))
  Viewer { socket, queries }
}

// The viewer asks for nothing, so this times out unless every change is pushed.
fn Viewer.wait_for(edit self, table: Table) {
  expected = Map.of(List.filled_by(@queries.size, i => i), i => (i + 1, table.view(@queries[i])))
  while @client.views != expected { @client.receive(read_some(@socket)) }
}

// Posts the scores, and checks each total that comes back.
fn post(game: net.Conn, edit scores: Map<Text, Int>, edit rng: random.Rng, count: Int) {
  for _ in 0..count by 1000 {
    var commands = "", expected = "", replies = ""
    for _ in 0..1000 {
      (name, points) = (any_name(edit rng), rng.below(1000))
      scores.get_or_insert(name, 0) += points
      commands.add("score {name} {points}\n")
      expected.add("ok {scores[name]}\n")
    }

    game.add(commands)
    while replies.size < expected.size { replies.add(read_some(game)) }
    if replies != expected { panic("a total is wrong") }
  }
}

// Removes the leaders, and players from all over the table, and checks each reply.
fn remove_some(game: net.Conn, edit scores: Map<Text, Int>, edit rng: random.Rng) {
  leaders = sorted_table(scores).rows.first_items(5).map(row => copy row.0)
  names = leaders + List.filled_by(5000, _ => any_name(edit rng))
  expected = names.map(name => match scores.swap_remove(name) {
    some(score) => "ok {score}"
    none => "error no-such-player"
  })

  if ask(game, names.map(name => "remove {name}\n")) != expected { panic("a removal is wrong") }
}

fn check_many_views(port: net.Port, game: net.Conn) {
  var rng = random.new(1), scores = Map<Text, Int>()
  var viewers = List.filled_by(
    viewer_count,
    _ => new_viewer(port, List.filled_by(views_per_viewer, _ => any_query(edit rng, 10))),
  )

  // This one has as many views as it may, and each is as large as it may be.
  viewers.push(new_viewer(port, List.filled_by(64, _ => any_query(edit rng, 101))))

  for count in [1000, 200_000, 1000, 1000, 20_000] {
    post(game, edit scores, edit rng, count)
    table = sorted_table(scores)
    for edit viewer in viewers { viewer.wait_for(table) }
  }

  for count in [0, 20_000] {
    remove_some(game, edit scores, edit rng)
    post(game, edit scores, edit rng, count)
    table = sorted_table(scores)
    for edit viewer in viewers { viewer.wait_for(table) }
  }
}

// Each score disturbs 6,400 of the largest views, which take several ticks to read again. A game
// that waits for each reply still has to get many scores in between two rounds of updates. That's
// counted in rounds, and not in seconds, so that it holds on a slow machine too.
fn check_busy_crowd(port: net.Port, game: net.Conn) {
  var rng = random.new(6), scores = Map<Text, Int>()
  post(game, edit scores, edit rng, 1000)
  first_table = sorted_table(scores)
  leader = first_table.rows[0].0

  // The crowd sees only ranks, which won't change, so no full socket ever spares the server.
  crowd = List.filled_by(100, _ => net.connect("127.0.0.1", port))
  for socket in crowd {
    replies = ask_and_sync(socket, "watch top 101\n".repeat(64))
    if replies.count("view ") != 64 { panic("a view was refused") }
  }

  // This one sees the leader's score, so it gets one update in each round.
  var probe = new_viewer(port, [:top(1)])
  probe.wait_for(first_table)

  for posted in 1..=2000 {
    scores.increment(leader)
    game.add("score {leader} 1\n")
    if read_some(game) != "ok {scores[leader]}\n" { panic("a total is wrong") }
    while Net.peek(probe.socket) is :has_input { probe.client.receive(read_some(probe.socket)) }
    if probe.client.update_count > 10 + posted / 25 { panic("the viewers held up the scores") }
  }

  probe.wait_for(sorted_table(scores))
  for socket in crowd {
    if ask_and_sync(socket, "") != "ok\n" { panic("a viewer was bothered for nothing") }
  }
}

fn check_expiry(port: net.Port, game: net.Conn) {
  var rng = random.new(2), scores = Map<Text, Int>()
  var viewer = new_viewer(port, [:top(10)])
  viewer.wait_for(sorted_table(scores))
  post(game, edit scores, edit rng, 1000)
  viewer.wait_for(sorted_table(scores))
  viewer.wait_for(sorted_table(Map()))
}

// Returns false if the server had no room for the view.
fn try_to_watch(socket: net.Conn) -> Bool {
  socket.add("watch top 101\nsync\n")
  var client = Client()
  while not client.replies.has("ok") { client.receive(read_some(socket)) }
  not client.replies.has("error full")
}

// Opens views until the server has no room for more, and returns their connections.
fn crowd_in(port: net.Port) -> List<net.Conn> {
  var crowd = List<net.Conn>()
  while crowd.size < 200 {
    socket = net.connect("127.0.0.1", port)
    for _ in 0..64 {
      if not try_to_watch(socket) { return crowd }
    }

    crowd.push(socket)
  }

  panic("the views were never refused")
}

// Viewers that take all the memory they can don't stop the scores, and give it back as they leave.
fn check_full_memory(port: net.Port, game: net.Conn) {
  var rng = random.new(3), scores = Map<Text, Int>()
  post(game, edit scores, edit rng, 1000)
  crowd = crowd_in(port)
  post(game, edit scores, edit rng, 1000)

  for socket in crowd { hang_up(socket) }
  if crowd_in(port).size <= crowd.size / 2 { panic("the views of those who left were kept") }
}

fn check_full_table(game: net.Conn) {
  if fill_table(game).room() < 100_000 { panic("scores were refused too soon") }
}

// Here it's the scores that take the memory, and not the players.
fn check_busy_players(game: net.Conn) {
  if fill_table(game, name_size: 4, players: 1000).room() < 400_000 {
    panic("scores were refused too soon")
  }
}

// Whatever filled the table, it has room for as many others once those scores have expired.
fn check_recovery(port: net.Port) {
  var fresh = 0
  with_server(port, "1h", "20M", game => { fresh = fill_table(game, players: 1000).room() })

  for (players, name_size) in [(1000, 4), (30_000, 20), (1_000_000, 6)] {
    with_server(port, "8s", "20M", game => {
      _ = fill_table(game, name_size, players)
      _ = tasks.sleep(8s)
      _ = ask_and_sync(game, "watch friends nobody\n")  // This waits for the last to expire.
      if fill_table(game, players: 1000).room() < fresh * 9 / 10 {
        panic("expired scores kept their memory")
      }
    })
  }
}

// One viewer opens views of every kind, and keeps them. For each, a crowd opens copies and leaves.
// Returns how many scores then fit.
fn room_after_crowds(port: net.Port, copies: Size) -> Int {
  common = ["watch top 1\n", "watch top 101\n", "watch around ann 0\n"]
  var score_count = 0
  with_server(port, "1h", "100M", game => {
    keeper = net.connect("127.0.0.1", port)
    for round in 0..20 {
      command = common.get(round) else circle_of_friends(round)
      _ = ask_and_sync(keeper, command)
      crowd_size = if round < common.size { 350 } else { 50 }
      crowd = List.filled_by(crowd_size, _ => net.connect("127.0.0.1", port))
      for socket in crowd { _ = ask_and_sync(socket, "") }  // They get in while there's room.
      for socket in crowd { _ = ask_and_sync(socket, command.repeat(copies)) }
      for socket in crowd { hang_up(socket) }
    }

    score_count = fill_table(game, players: 1000).room()
  })

  score_count
}

fn circle_of_friends(round: Int) -> Text {
  "watch friends {List.filled_by(20, i => "{round}-{i}").join(" ")}\n"
}

// The runtime keeps some memory for connections that have gone, so both servers get the crowds.
fn check_closed_views(port: net.Port) {
  if room_after_crowds(port, 64) < room_after_crowds(port, 0) * 95 / 100 {
    panic("closed views kept their memory")
  }
}

// Views of an empty table are small, so many fit. They mustn't stop the scores once they fill up.
fn check_growing_views(port: net.Port, game: net.Conn) {
  var rng = random.new(4), scores = Map<Text, Int>()
  crowd = crowd_in(port)
  if crowd.size < 10 { panic("too few views were let in") }
  post(game, edit scores, edit rng, 1000)

  for socket in crowd {
    if not ask_and_sync(socket, "").contains("update 64 ") { panic("a view didn't fill up") }
  }

  post(game, edit scores, edit rng, 10_000)
}

// Without a tick, these views fill only when they ask, after the table has taken all that it may.
fn check_late_views(port: net.Port, game: net.Conn) {
  crowd = crowd_in(port)
  if fill_table(game).room() < 50_000 { panic("the views left too little for the table") }
  for socket in crowd {
    if ask_and_sync(socket, "").count("enter ") != 64 * 101 { panic("a view didn't fill up") }
  }

  if ask_and_sync(game, "") != "ok\n" { panic("the game got the wrong reply") }
}

// Viewers take all the connections that they can, and silent callers take the rest.
fn check_full_listener(port: net.Port) {
  crowd = take_every_connection(port)
  if crowd.size < 350 { panic("too few viewers got in") }
  _lurkers = List.filled_by(100, _ => net.connect("127.0.0.1", port))

  game = sign_in(port)
  game.add("score nobody 1\n")
  if read_some(game) != "ok 1\n" { panic("the score was refused") }
  for socket in crowd {
    if read_some(socket) != "update 1 1\nenter 1 nobody\n" { panic("a viewer lost its place") }
  }
}

// Viewers take every connection that they can, ask for far more than their sockets hold, and read
// none of it. What the server holds for them mustn't cost the game its connection or its scores.
fn check_stalled_crowd(port: net.Port, game: net.Conn) {
  var rng = random.new(5), scores = Map<Text, Int>()
  post(game, edit scores, edit rng, 1000)
  var fan = new_viewer(port, [:top(101)])
  fan.wait_for(sorted_table(scores))

  crowd = take_every_connection(port)
  burst = large_replies()
  for socket in crowd { _ = Net.write_some(socket, burst) }

  for _ in 0..20 {
    post(game, edit scores, edit rng, 1000)
    fan.wait_for(sorted_table(scores))
    _ = tasks.sleep(100ms)
  }

  // At the memory limit, whichever connection allocates next is cut off, and any could be a game.
  for socket in crowd {
    if Net.write_some(socket, "\n") is :closed { panic("the server ran out of memory") }
  }
}

fn main() {
  port = settings.port("PORT") else panic("PORT isn't set")
  with_server(port, "1h", "1G", game => check_many_views(port, game))
  with_server(port, "1h", "1G", game => check_busy_crowd(port, game))
  with_server(port, "3s", "1G", game => check_expiry(port, game))
  with_server(port, "1h", "100M", game => check_full_memory(port, game))
  with_server(port, "1h", "100M", check_full_table)
  with_server(port, "1h", "50M", check_busy_players)
  check_recovery(port)
  check_closed_views(port)
  with_server(port, "1h", "100M", game => check_growing_views(port, game))
  with_server(port, "1h", "100M", game => check_late_views(port, game), tick: "1h")
  with_server(port, "1h", "100M", _ => check_full_listener(port))
  with_server(port, "1h", "100M", game => check_stalled_crowd(port, game))
}
