// Runs the built server with a large crowd of viewers, and times the answer to each score.
import net
import settings
import tasks
import ./support/client { Cell, Client }
import ./support/harness { ask_and_sync, longest_wait, read_some, sign_in, with_server }

const crowd_size = 600

// Gives each of the players p1 to p1000 that many points.
fn post_ladder(game: net.Conn) {
  _ = ask_and_sync(game, List.filled_by(1000, i => "score p{i + 1} {i + 1}\n").join(""))
}

// Opens as many views as a connection may have, each as large as it may be.
fn open_views(socket: net.Conn) -> Text {
  replies = ask_and_sync(socket, "watch top 101\n".repeat(64))
  if replies.count("view ") != 64 { panic("a view was refused") }
  replies
}

fn post_promptly(game: net.Conn, commands: Str, expected: Str) {
  start = Clock.monotonic()
  game.add(commands)
  var replies = ""
  while replies.size < expected.size { replies.add(read_some(game)) }
  waited = Clock.monotonic() - start
  if replies != expected { panic("a total is wrong") }
  if waited > longest_wait { panic("a score waited {waited}") }
  _ = tasks.sleep(100ms)
}

// These scores disturb every view of the top, and change none.
fn add_to_the_lead(game: net.Conn, edit total: Int, count: Size) {
  replies = List.filled_by(count, i => "ok {total + i + 1}\n")
  post_promptly(game, "score p1000 1\n".repeat(count), replies.join(""))
  total += count
}

fn post_new_leaders(game: net.Conn) {
  for i in 1..=30 {
    post_promptly(game, "score n{i} {2000 + i}\n", "ok {2000 + i}\n")
  }
}

// The viewer asks for nothing, so this times out unless each view is pushed the new leaders.
fn wait_for_new_leaders(socket: net.Conn, heard: Str, row_count: Size) {
  names = List.filled_by(row_count, i => if i < 30 { "n{30 - i}" } else { "p{1030 - i}" })
  expected = Map.of_pairs(List.filled_by(row_count, i => (names[i], Cell { rank: i + 1 })))
  var client = Client()
  client.receive(heard)
  while not client.views.all((_, view) => view == expected) { client.receive(read_some(socket)) }
}

fn check_unchanged_views(port: net.Port, game: net.Conn) {
  post_ladder(game)
  crowd = List.filled_by(crowd_size, _ => net.connect("127.0.0.1", port))
  for socket in crowd { _ = open_views(socket) }
  fan = net.connect("127.0.0.1", port)
  _ = ask_and_sync(fan, "watch top 10\n")

  var total = 1000
  for _ in 0..30 { add_to_the_lead(game, edit total, 1) }

  if ask_and_sync(fan, "") != "ok\n" or crowd.any(socket => ask_and_sync(socket, "") != "ok\n") {
    panic("a viewer was bothered for nothing")
  }
}

// Returns all that arrives until the task is canceled.
fn listen(socket: net.Conn) -> Text {
  var bytes = List<u8>()
  while Net.read(socket, edit bytes, 64 << 10) is :ok(_) {}
  bytes.utf8_lossy()
}

fn check_changing_views(port: net.Port, game: net.Conn, is_reading: Bool) {
  post_ladder(game)
  crowd = List.filled_by(crowd_size, _ => net.connect("127.0.0.1", port))
  var heard = crowd.map(open_views)
  fan = net.connect("127.0.0.1", port)
  top_ten = ask_and_sync(fan, "watch top 10\n")

  if is_reading {
    tasks.cancel_when_with(
      edit heard,
      () => post_new_leaders(game),
      texts => tasks.each(edit texts, (i, text) => text.add(listen(crowd[i]))),
    )
    for i, socket in crowd { wait_for_new_leaders(socket, heard[i], 101) }
  } else {
    post_new_leaders(game)
  }

  wait_for_new_leaders(fan, top_ten, 10)
}

// What a crowd does once it has its views.
type Behavior = listen | listen_signed_in | repeat(commands: Text) | hang_up

// Goes on until the task is canceled.
fn behave(socket: net.Conn, behavior: Behavior) {
  _ = tasks.all(
    () => listen(socket),
    () => match behavior {
      :listen | :listen_signed_in => {}
      :repeat(commands) => {
        while Net.write(socket, commands.repeat(100)) is :sent and tasks.sleep(100ms) is :woke {}
      }
      :hang_up => _ = Net.shutdown(socket)
    },
  )
}

// Whatever the crowd does, single scores and bursts are answered promptly, even for a game that has
// a view of its own. The scores don't stop until the last viewer to arrive has had two updates.
fn check_behavior(port: net.Port, game: net.Conn, behavior: Behavior) {
  post_ladder(game)
  crowd = List.filled_by(200, _ => if behavior is :listen_signed_in {
    sign_in(port)
  } else {
    net.connect("127.0.0.1", port)
  })

  for socket in crowd { _ = open_views(socket) }
  watching_game = sign_in(port)
  _ = ask_and_sync(watching_game, "watch top 10\n")
  fan = net.connect("127.0.0.1", port)
  var client = Client()
  client.receive(ask_and_sync(fan, "watch-scores top 1\n"))

  tasks.cancel_when(
    () => {
      var total = 1000
      while client.update_count < 2 {
        if total > 20_000 { panic("a viewer was passed over") }
        add_to_the_lead(game, edit total, 1)
        add_to_the_lead(watching_game, edit total, 100)
        while Net.peek(fan) is :has_input { client.receive(read_some(fan)) }
      }
    },
    () => {
      tasks.each_index(crowd.size, i => behave(crowd[i], behavior))
      _ = tasks.sleep(forever)
    },
  )
}

fn main() {
  port = settings.port("PORT") else panic("PORT isn't set")
  with_server(port, "1h", "3G", game => check_unchanged_views(port, game))
  for is_reading in [true, false] {
    with_server(port, "1h", "3G", game => check_changing_views(port, game, is_reading))
  }

  behaviors: List<Behavior> = [
    :listen,
    :listen_signed_in,
    :repeat("sync\n"),
    :repeat("watch top 101\nscore ann 1\n"),
    :repeat(List.filled_by(64, i => "unwatch {i + 1}\nwatch top 101\n").join("")),
    :hang_up,
  ]
  for behavior in behaviors {
    with_server(port, "1h", "3G", game => check_behavior(port, game, behavior))
  }
}
