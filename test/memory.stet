// Runs the built server, and has views, scores and connections take all the memory that they can.
// Each has to be refused in words, with nobody cut off.
import net
import random
import settings
import tasks
import ./support/client { Client }
import ./support/crowds { large_replies, take_every_connection }
import ./support/harness { ask_and_sync, hang_up, read_some, sign_in, with_server }
import ./support/model { new_viewer, post, sorted_table }
import ./support/tally { fill_table }

// Returns false if the server had no room for the view.
fn try_to_watch(socket: net.Conn) -> Bool {
  socket.add("watch top 101\nsync\n")
  var client = Client()
  while not client.replies.has("ok") { client.receive(read_some(socket)) }
  not client.replies.has("error full")
}

// Opens views until the server has no room for more, and returns their connections.
fn crowd_in(port: net.Port) -> List<net.Conn> {
  var crowd = List<net.Conn>()
  while crowd.size < 200 {
    socket = net.connect("127.0.0.1", port)
    for _ in 0..64 {
      if not try_to_watch(socket) { return crowd }
    }

    crowd.push(socket)
  }

  panic("the views were never refused")
}

// Viewers that take all the memory they can don't stop the scores, and give it back as they leave.
fn check_full_memory(port: net.Port, game: net.Conn) {
  var rng = random.new(3), scores = Map<Text, Int>()
  post(game, edit scores, edit rng, 1000)
  crowd = crowd_in(port)
  post(game, edit scores, edit rng, 1000)

  for socket in crowd { hang_up(socket) }
  if crowd_in(port).size <= crowd.size / 2 { panic("the views of those who left were kept") }
}

fn check_full_table(game: net.Conn) {
  if fill_table(game).room() < 100_000 { panic("scores were refused too soon") }
}

// Here it's the scores that take the memory, and not the players.
fn check_busy_players(game: net.Conn) {
  if fill_table(game, name_size: 4, players: 1000).room() < 400_000 {
    panic("scores were refused too soon")
  }
}

// Views of an empty table are small, so many fit. They mustn't stop the scores once they fill up.
fn check_growing_views(port: net.Port, game: net.Conn) {
  var rng = random.new(4), scores = Map<Text, Int>()
  crowd = crowd_in(port)
  if crowd.size < 10 { panic("too few views were let in") }
  post(game, edit scores, edit rng, 1000)

  for socket in crowd {
    if not ask_and_sync(socket, "").contains("update 64 ") { panic("a view didn't fill up") }
  }

  post(game, edit scores, edit rng, 10_000)
}

// Without a tick, these views fill only when they ask, after the table has taken all that it may.
fn check_late_views(port: net.Port, game: net.Conn) {
  crowd = crowd_in(port)
  if fill_table(game).room() < 50_000 { panic("the views left too little for the table") }
  for socket in crowd {
    if ask_and_sync(socket, "").count("enter ") != 64 * 101 { panic("a view didn't fill up") }
  }

  if ask_and_sync(game, "") != "ok\n" { panic("the game got the wrong reply") }
}

// Viewers take all the connections that they can, and silent callers take the rest.
fn check_full_listener(port: net.Port) {
  crowd = take_every_connection(port)
  if crowd.size < 350 { panic("too few viewers got in") }
  _lurkers = List.filled_by(100, _ => net.connect("127.0.0.1", port))

  game = sign_in(port)
  game.add("score nobody 1\n")
  if read_some(game) != "ok 1\n" { panic("the score was refused") }
  for socket in crowd {
    if read_some(socket) != "update 1 1\nenter 1 nobody\n" { panic("a viewer lost its place") }
  }
}

// Viewers take every connection that they can, ask for far more than their sockets hold, and read
// none of it. What the server holds for them mustn't cost the game its connection or its scores.
fn check_stalled_crowd(port: net.Port, game: net.Conn) {
  var rng = random.new(5), scores = Map<Text, Int>()
  post(game, edit scores, edit rng, 1000)
  var fan = new_viewer(port, [:top(101)])
  fan.wait_for(sorted_table(scores))

  crowd = take_every_connection(port)
  burst = large_replies()
  for socket in crowd { _ = Net.write_some(socket, burst) }

  for _ in 0..20 {
    post(game, edit scores, edit rng, 1000)
    fan.wait_for(sorted_table(scores))
    _ = tasks.sleep(100ms)
  }

  // At the memory limit, whichever connection allocates next is cut off, and any could be a game.
  for socket in crowd {
    if Net.write_some(socket, "\n") is :closed { panic("the server ran out of memory") }
  }
}

fn main() {
  port = settings.port("PORT") else panic("PORT isn't set")
  with_server(port, "1h", "100M", game => check_full_memory(port, game))
  with_server(port, "1h", "100M", check_full_table)
  with_server(port, "1h", "50M", check_busy_players)
  with_server(port, "1h", "100M", game => check_growing_views(port, game))
  with_server(port, "1h", "100M", game => check_late_views(port, game), tick: "1h")
  with_server(port, "1h", "100M", _ => check_full_listener(port))
  with_server(port, "1h", "100M", game => check_stalled_crowd(port, game))
}
