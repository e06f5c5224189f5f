// A trial that posts a large burst, and times a game's answers while all of it expires.
import net
import random
import tasks
import ./client { Cell, Client }
import ./harness { ask, ask_and_sync, longest_wait, random_name, read_some, sign_in, with_server }

// `lag` is how long a view may take to come right, once the last of the burst has expired.
pub data Burst { players: Size, period: Duration, lag: Duration, data: Text? = none }

pub const million = Burst { players: 1_000_000, period: 25s, lag: 20s }

fn score_each(game: net.Conn, names: [Text], edit rng: random.Rng) {
  for some_names in names.chunks(1000) {
    replies = ask(game, some_names.map(name => "score {name} {rng.below(100_000)}\n"))
    if not replies.all(reply => reply.starts_with("ok ")) { panic("a score was refused") }
  }
}

fn ask_promptly(game: net.Conn, command: Str) -> Text {
  start = Clock.monotonic()
  reply = ask(game, ["{command}\n"])[0]
  waited = Clock.monotonic() - start
  if waited > longest_wait { panic("a game waited {waited}") }
  reply
}

fn check_points_gone(game: net.Conn, time: MonotonicTime) {
  _ = tasks.sleep(time - Clock.monotonic())
  for command in ["score ann 0", "remove ann"] {
    if ask_promptly(game, command) != "ok 0" { panic("expired points were counted") }
  }
}

// The viewer asks for nothing more, and the probe scores until its view is right.
fn check_view(port: net.Port, probe: net.Conn, deadline: MonotonicTime) {
  viewer = net.connect("127.0.0.1", port)
  viewer.add("watch top 10\n")
  var client = Client()
  while client.views.get(1) != Map.of_pairs([("probe", Cell { rank: 1 })]) {
    if Clock.monotonic() > deadline { panic("a view didn't come right") }
    if not ask_promptly(probe, "score probe 1").starts_with("ok ") { panic("a score was refused") }
    _ = tasks.sleep(100ms)
    while Net.peek(viewer) is :has_input { client.receive(read_some(viewer)) }
  }
}

fn keep_syncing(port: net.Port, end: MonotonicTime) {
  viewer = net.connect("127.0.0.1", port)
  _ = ask_and_sync(viewer, "watch friends nobody\n")
  while Clock.monotonic() < end {
    if ask_and_sync(viewer, "") != "ok\n" { panic("a viewer got the wrong reply") }
    _ = tasks.sleep(100ms)
  }
}

pub fn check_burst(port: net.Port, burst: Burst) {
  var rng = random.new(1)
  var names = List.filled_by(burst.players, _ => random_name(edit rng, 16))
  with_server(port, "{burst.period.ms()}ms", "3G", data: burst.data, check: game => {
    score_each(game, names, edit rng)
    if ask(game, ["score ann 7\n"]) != ["ok 7"] { panic("a total is wrong") }
    ann_expires = Clock.monotonic() + burst.period
    rng.shuffle(edit names)
    score_each(game, names, edit rng)
    all_expire = Clock.monotonic() + burst.period
    _ = tasks.all(
      () => check_view(port, game, all_expire + burst.lag),
      () => check_points_gone(sign_in(port), ann_expires + 100ms),
      () => keep_syncing(port, all_expire),
    )
  })
}
