// Runs the built server, fills its memory with players, and removes them all while viewers read.
import io
import net
import random
import settings
import system
import tasks
import ./client { Client }
import ./harness { ask, ask_and_sync, random_name, read_some, with_server }

pub data Trial {
  memory: system.Setting,
  name_size: Size = 16,
  tick: Text = "50ms",
  is_saving: Bool = false,
}

// These once got the game cut off.
pub const known_trials: List<Trial> = [
  Trial { memory: "42M" },
  Trial { memory: "42M", is_saving: true },
  Trial { memory: "100M", name_size: 8, tick: "5s" },
  Trial { memory: "16M", name_size: 64, is_saving: true },
]

// Scores new players until one is refused, and returns the totals of those that got in.
fn fill_table(game: net.Conn, trial: Trial, edit rng: random.Rng) -> Map<Text, Int> {
  var totals = Map<Text, Int>()
  loop {
    scores = List.filled_by(1000, _ => (random_name(edit rng, trial.name_size), rng.below(100_000)))
    replies = ask(game, scores.map(((name, points)) => "score {name} {points}\n"))
    for i, (name, points) in scores {
      if replies[i] == "error full" { continue }
      totals.get_or_insert(name, 0) += points
      if replies[i] != "ok {totals[name]}" { panic("a total is wrong") }
    }

    if replies.has("error full") { return totals }
  }
}

fn remove_all(game: net.Conn, totals: Map<Text, Int>, edit rng: random.Rng) {
  var names = totals.keys()
  rng.shuffle(edit names)
  for some_names in names.chunks(1000) {
    replies = ask(game, some_names.map(name => "remove {name}\n"))
    if replies != some_names.map(name => "ok {totals[name]}") { panic("a removal is wrong") }
  }
}

// Reads until the task is canceled.
fn keep_reading(socket: net.Conn, edit client: Client) {
  var bytes = List<u8>()
  while Net.read(socket, edit bytes, 64 << 10) is :ok(_) {}
  client.receive(bytes.utf8_lossy())
  if not tasks.is_canceled() { panic("a viewer was cut off") }
}

pub fn check_clearing(port: net.Port, trial: Trial, seed: Int) {
  Log.line("clearing a table, with seed {seed}")
  var rng = random.new(seed)
  data: Str? = if trial.is_saving { "cleared" } else { none }
  with_server(port, "1h", trial.memory, tick: trial.tick, data: data, check: game => {
    viewers = List.filled_by(8, _ => net.connect("127.0.0.1", port))
    var clients = List.filled(8, Client())
    for i, viewer in viewers {
      clients[i].receive(ask_and_sync(viewer, "watch top {if i < 4 { 10 } else { 101 }}\n"))
    }

    tasks.cancel_when_with(
      edit clients,
      () => remove_all(game, fill_table(game, trial, edit rng), edit rng),
      all => tasks.each(edit all, (i, client) => keep_reading(viewers[i], edit client)),
    )

    // They ask for nothing, so this times out unless the last updates are pushed.
    for i, viewer in viewers {
      while not clients[i].views[1].is_empty() { clients[i].receive(read_some(viewer)) }
    }
  })

  if trial.is_saving { io.remove_tree("cleared") }
}

fn main() {
  port = settings.port("PORT") else panic("PORT isn't set")
  for seed, trial in known_trials { check_clearing(port, trial, seed) }
}
