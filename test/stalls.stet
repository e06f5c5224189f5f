// Runs the built server in 100 MB, with a crowd of viewers that stop reading, and a game that fills
// the table. At its memory limit, the runtime would cut off whichever connection allocated next.
import net
import settings
import tasks
import ./support/client { Cell, Client }
import ./support/harness { ask_and_sync, read_some, sign_in, take_every_connection, with_server }
import ./support/tally { Tally, numbered_round }

fn name(number: Int) -> Text { number.zero_pad(64) }

// A refusal may only be for the moment, so this goes on until thirty rounds have had one.
fn keep_full(game: net.Conn, edit tally: Tally) {
  for _ in 0..30 { tally.fill(game, first => numbered_round(first)) }
}

fn large_replies() -> Text {
  "watch top 101\n".repeat(2)
    + List.filled_by(3000, i => "watch top 101\nunwatch {i + 4}\n").join("")
}

fn check_top_ten(heard: Str) {
  var client = Client()
  client.receive(heard)
  if client.views[1] != Map.of_pairs(List.filled_by(10, i => (name(i), Cell { rank: 1 }))) {
    panic("the viewer that reads has the wrong rows")
  }
}

// With no pause, the game may fill the table before the crowd's sockets are full.
fn check_burst_after(port: net.Port, game: net.Conn, player_count: Int, pause: Duration) {
  fan = net.connect("127.0.0.1", port)
  heard = ask_and_sync(fan, "watch top 10\n")
  crowd = take_every_connection(port)
  var tally = Tally()
  while tally.sent < player_count {
    if not tally.post(game, numbered_round(tally.sent)) { panic("scores were refused too soon") }
  }

  burst = large_replies()
  for socket in crowd { _ = Net.write_some(socket, burst) }
  _ = tasks.sleep(pause)
  keep_full(game, edit tally)
  check_top_ten(heard + ask_and_sync(fan, ""))
}

// What a crowd leaves the server holding for it, along with input that it has yet to read.
pub type Stall = large_replies | small_replies | long_lines | updates
pub type Crowd = early_guests | late_guests | signed_in

// A refused view doesn't stop more from coming.
pub fn gather(port: net.Port, is_signed_in: Bool) -> List<net.Conn> {
  var crowd = List<net.Conn>()
  while crowd.size < 350 {
    socket = if is_signed_in { sign_in(port) } else { net.connect("127.0.0.1", port) }
    socket.add("watch-scores top 101\n")
    if read_some(socket) == "bye full\n" { break }
    crowd.push(socket)
  }

  crowd
}

pub fn stall(crowd: [net.Conn], game: net.Conn, kind: Stall) {
  if kind is :updates {
    for _ in 0..30 {
      _ = ask_and_sync(game, List.filled_by(101, i => "score {name(i)} 1\n").join(""))
      _ = tasks.sleep(50ms)
    }
  }

  friends = "watch-scores friends {List.filled_by(101, name).join(" ")}".pad_end(8192)
  burst = match kind {
    :large_replies | :updates => large_replies().repeat(2)
    :small_replies => "unwatch 0\n".repeat(30_000)
    :long_lines => List.filled_by(80, i => "{friends}\nunwatch {i + 2}\n").join("")
  }

  tasks.limit_waits(2s, () => {
    tasks.each_index(crowd.size, i => { _ = Net.write(crowd[i], burst) })
    _ = tasks.sleep(forever)
  })
}

// Connects callers that begin the longest line, and never finish it.
pub fn lurk(port: net.Port, count: Size) -> List<net.Conn> {
  lurkers = List.filled_by(count, _ => net.connect("127.0.0.1", port))
  for socket in lurkers { socket.add("w".repeat(8192)) }
  lurkers
}

// However the crowd stalls, and whether it comes before the table fills or after, nobody is cut.
pub fn check_stall(port: net.Port, game: net.Conn, who: Crowd, kind: Stall) {
  var tally = Tally()
  _ = tally.post(game, numbered_round(tally.sent))
  fan = net.connect("127.0.0.1", port)
  heard = ask_and_sync(fan, "watch top 10\n")
  if who is :late_guests { keep_full(game, edit tally) }
  crowd = gather(port, who is :signed_in)
  if crowd.size < 40 { panic("too few viewers got in") }
  stall(crowd, game, kind)
  keep_full(game, edit tally)

  _lurkers = lurk(port, 390 - crowd.size)  // That's nearly all the connections that are left.
  keep_full(game, edit tally)

  check_top_ten(heard + ask_and_sync(fan, ""))
  if crowd.any(socket => Net.peek(socket) is :broken) { panic("the server ran out of memory") }
}

// When memory is short, the listener hangs up on whoever it finds partway through a line.
pub fn check_unfinished_lines(port: net.Port, game: net.Conn) {
  others = List.filled_by(4, _ => net.connect("127.0.0.1", port))
  for i, socket in others {
    _ = ask_and_sync(socket, if i < 2 { "watch friends nobody\n" } else { "" })
  }

  var tally = Tally()
  keep_full(game, edit tally)
  game.add("score an")
  for i, socket in others {
    socket.add("sync".pad_end(if i % 2 == 0 { 4 } else { 8192 }))
  }

  _ = tasks.sleep(2s)
  _lurkers = lurk(port, 380)
  _ = tasks.sleep(1s)

  for socket in others {
    socket.add("\n")
    if read_some(socket) != "ok\n" { panic("a guest was cut off") }
  }

  game.add("n 1\n")
  if read_some(game) is not "ok 1\n" | "error full\n" { panic("the game was cut off") }
}

fn main() {
  port = settings.port("PORT") else panic("PORT isn't set")
  for (player_count, pause) in [(1000, 0s), (1000, 3s), (80_000, 3s)] {
    with_server(port, "1h", "100M", game => check_burst_after(port, game, player_count, pause))
  }

  with_server(port, "1h", "100M", game => check_unfinished_lines(port, game))
  for who in Crowd.all {
    for kind in Stall.all {
      with_server(port, "1h", "100M", game => check_stall(port, game, who, kind))
    }
  }
}
