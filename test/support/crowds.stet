// Crowds of callers that take the server's connections or its memory.
import net
import tasks
import ./harness { ask_and_sync, read_some, sign_in }
import ./tally { long_name }

// Connects viewers until one is turned away, and returns those that got in.
pub fn take_every_connection(port: net.Port) -> List<net.Conn> {
  var crowd = List<net.Conn>()
  while crowd.size < 1000 {
    socket = net.connect("127.0.0.1", port)
    socket.add("watch friends nobody\n")
    reply = read_some(socket)
    if reply == "bye full\n" { return crowd }
    if reply != "view 1 0\n" { panic("a viewer got the wrong reply") }
    crowd.push(socket)
  }

  panic("the viewers were never turned away")
}

// What a crowd leaves the server holding for it, along with input that it has yet to read.
pub type Stall = large_replies | small_replies | long_lines | updates

// A refused view doesn't stop more from coming.
pub fn gather(port: net.Port, is_signed_in: Bool) -> List<net.Conn> {
  var crowd = List<net.Conn>()
  while crowd.size < 350 {
    socket = if is_signed_in { sign_in(port) } else { net.connect("127.0.0.1", port) }
    socket.add("watch-scores top 101\n")
    if read_some(socket) == "bye full\n" { break }
    crowd.push(socket)
  }

  crowd
}

pub fn stall(crowd: [net.Conn], game: net.Conn, kind: Stall) {
  if kind is :updates {
    for _ in 0..30 {
      _ = ask_and_sync(game, List.filled_by(101, i => "score {long_name(i)} 1\n").join(""))
      _ = tasks.sleep(50ms)
    }
  }

  friends = "watch-scores friends {List.filled_by(101, long_name).join(" ")}".pad_end(8192)
  burst = match kind {
    :large_replies | :updates => large_replies().repeat(2)
    :small_replies => "unwatch 0\n".repeat(30_000)
    :long_lines => List.filled_by(80, i => "{friends}\nunwatch {i + 2}\n").join("")
  }

  tasks.limit_waits(2s, () => {
    tasks.each_index(crowd.size, i => { _ = Net.write(crowd[i], burst) })
    _ = tasks.sleep(forever)
  })
}

// Connects callers that begin the longest line, and never finish it.
pub fn lurk(port: net.Port, count: Size) -> List<net.Conn> {
  lurkers = List.filled_by(count, _ => net.connect("127.0.0.1", port))
  for socket in lurkers { socket.add("w".repeat(8192)) }
  lurkers
}

// Commands whose replies are far more than a socket holds, for a viewer that has one view.
pub fn large_replies() -> Text {
  "watch top 101\n".repeat(2)
    + List.filled_by(3000, i => "watch top 101\nunwatch {i + 4}\n").join("")
}
