// Trials in which callers stall while a game fills the table. At its memory limit, the runtime
// would cut off whichever connection allocated next.
import net
import tasks
import ./client { Cell, Client }
import ./crowds { Stall, gather, large_replies, lurk, stall, take_every_connection }
import ./harness { ask_and_sync, read_some }
import ./tally { Tally, long_name, numbered_round }

pub type Crowd = early_guests | late_guests | signed_in

// A refusal may only be for the moment, so this goes on until thirty rounds have had one.
fn keep_full(game: net.Conn, edit tally: Tally) {
  for _ in 0..30 { tally.fill(game, first => numbered_round(first)) }
}

fn check_top_ten(heard: Str) {
  var client = Client()
  client.receive(heard)
  if client.views[1] != Map.of_pairs(List.filled_by(10, i => (long_name(i), Cell { rank: 1 }))) {
    panic("the viewer that reads has the wrong rows")
  }
}

// With no pause, the game may fill the table before the crowd's sockets are full.
pub fn check_burst_after(port: net.Port, game: net.Conn, player_count: Int, pause: Duration) {
  fan = net.connect("127.0.0.1", port)
  heard = ask_and_sync(fan, "watch top 10\n")
  crowd = take_every_connection(port)
  var tally = Tally()
  while tally.sent < player_count {
    if not tally.post(game, numbered_round(tally.sent)) { panic("scores were refused too soon") }
  }

  burst = large_replies()
  for socket in crowd { _ = Net.write_some(socket, burst) }
  _ = tasks.sleep(pause)
  keep_full(game, edit tally)
  check_top_ten(heard + ask_and_sync(fan, ""))
}

// However the crowd stalls, and whether it comes before the table fills or after, nobody is cut.
pub fn check_stall(port: net.Port, game: net.Conn, who: Crowd, kind: Stall) {
  var tally = Tally()
  _ = tally.post(game, numbered_round(tally.sent))
  fan = net.connect("127.0.0.1", port)
  heard = ask_and_sync(fan, "watch top 10\n")
  if who is :late_guests { keep_full(game, edit tally) }
  crowd = gather(port, who is :signed_in)
  if crowd.size < 40 { panic("too few viewers got in") }
  stall(crowd, game, kind)
  keep_full(game, edit tally)

  _lurkers = lurk(port, 390 - crowd.size)  // That's nearly all the connections that are left.
  keep_full(game, edit tally)

  check_top_ten(heard + ask_and_sync(fan, ""))
  if crowd.any(socket => Net.peek(socket) is :broken) { panic("the server ran out of memory") }
}

// When memory is short, the listener hangs up on whoever it finds partway through a line.
pub fn check_unfinished_lines(port: net.Port, game: net.Conn) {
  others = List.filled_by(4, _ => net.connect("127.0.0.1", port))
  for i, socket in others {
    _ = ask_and_sync(socket, if i < 2 { "watch friends nobody\n" } else { "" })
  }

  var tally = Tally()
  keep_full(game, edit tally)
  game.add("score an")
  for i, socket in others {
    socket.add("sync".pad_end(if i % 2 == 0 { 4 } else { 8192 }))
  }

  _ = tasks.sleep(2s)
  _lurkers = lurk(port, 380)
  _ = tasks.sleep(1s)

  for socket in others {
    socket.add("\n")
    if read_some(socket) != "ok\n" { panic("a guest was cut off") }
  }

  game.add("n 1\n")
  if read_some(game) is not "ok 1\n" | "error full\n" { panic("the game was cut off") }
}
