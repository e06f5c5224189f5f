// Trials that fill the server's memory with players, and remove them all while viewers read.
import exec
import io
import net
import random
import system
import tasks
import unix
import ./client { Client }
import ./harness { ask, ask_and_sync, random_name, read_some, sign_in, start_server, stop }
import ./tally { Posting, Tally, round_size }

pub type Order = shuffled | oldest_first | newest_first | by_name | by_score

pub data Trial {
  memory: system.Setting,
  name_size: Size = 16,
  tick: Text = "50ms",
  is_saving: Bool = false,
  has_ids: Bool = false,
  scores_each: Size = 1,
  order: Order = :shuffled,
}

// These once got the game cut off.
pub const known_trials: List<Trial> = [
  Trial { memory: "42M" },
  Trial { memory: "42M", is_saving: true },
  Trial { memory: "100M", name_size: 8, tick: "5s" },
  Trial { memory: "16M", name_size: 64, is_saving: true },
]

const limits: List<system.Setting> = ["16M", "17M", "19M", "22M", "24M", "27M", "33M", "42M", "44M"]

pub fn any_trial(seed: Int) -> Trial {
  var rng = random.new(seed)
  Trial {
    memory: rng.choice(limits) else never,
    name_size: rng.choice([6, 16, 17, 40, 64]) else never,
    tick: rng.choice(["1ms", "50ms", "1s"]) else never,
    is_saving: rng.chance(0.5),
    has_ids: rng.chance(0.2),
    scores_each: rng.choice([1, 1, 2, 5]) else never,
    order: if rng.chance(0.5) { :shuffled } else { rng.choice(Order.all) else never },
  }
}

// Scores for new players, who each get as many as the trial says.
fn random_round(trial: Trial, edit rng: random.Rng) -> List<Posting> {
  names =
    List.filled_by(round_size / trial.scores_each, _ => random_name(edit rng, trial.name_size))
  var scores = List.filled_by(round_size, i => Posting {
    name: names[i % names.size],
    points: rng.below(100_000),
  })

  if trial.has_ids {
    for edit score in scores { score.id = random_name(edit rng, 36) }
  }

  scores
}

fn remove_all(game: net.Conn, totals: Map<Text, Int>, order: Order, edit rng: random.Rng) {
  var names = totals.keys()
  match order {
    :shuffled => rng.shuffle(edit names)
    :oldest_first => {}
    :newest_first => names.reverse()
    :by_name => names.sort()
    :by_score => names.sort_by(name => -totals[name])
  }

  for some_names in names.chunks(1000) {
    replies = ask(game, some_names.map(name => "remove {name}\n"))
    if replies != some_names.map(name => "ok {totals[name]}") { panic("a removal is wrong") }
  }
}

// Reads until the task is canceled.
fn keep_reading(socket: net.Conn, edit client: Client) {
  var bytes = List<u8>()
  while Net.read(socket, edit bytes, 64 << 10) is :ok(_) {}
  client.receive(bytes.utf8_lossy())
  if not tasks.is_canceled() { panic("a viewer was cut off") }
}

// The most memory that the server has had, in KB, on a system that says.
fn peak_memory(server: exec.Child) -> Int? {
  if Process.system() is not :linux { return none }
  status = io.read_text("/proc/{Exec.pid(server)}/status")
  (try status.cut_text("VmHWM:").1).words().first()?.to_int()
}

// Being cut off takes bad luck too. So this also fails if the removals took any memory to speak of.
fn fill_and_clear(server: exec.Child, game: net.Conn, trial: Trial, seed: Int) {
  var rng = random.new(seed), tally = Tally()
  tally.fill(game, _ => random_round(trial, edit rng))
  when_full = peak_memory(server)
  remove_all(game, tally.totals, trial.order, edit rng)
  if when_full is some(before)
      and peak_memory(server) is some(after)
      and after > before * 105 / 100 {
    panic("removals took the server from {before} KB to {after} KB")
  }
}

pub fn check_clearing(port: net.Port, trial: Trial, seed: Int) {
  Log.line("clearing a table, with seed {seed}")
  var arguments: List<Text> = ["--tick", trial.tick]
  if trial.is_saving { arguments.extend(["--data", "cleared"]) }
  server = start_server(port, trial.memory, arguments)
  game = sign_in(port)
  viewers = List.filled_by(8, _ => net.connect("127.0.0.1", port))
  var clients = List.filled(8, Client())
  for i, viewer in viewers {
    clients[i].receive(ask_and_sync(viewer, "watch top {if i < 4 { 10 } else { 101 }}\n"))
  }

  tasks.cancel_when_with(
    edit clients,
    () => fill_and_clear(server, game, trial, seed),
    all => tasks.each(edit all, (i, client) => keep_reading(viewers[i], edit client)),
  )

  // They ask for nothing, so this times out unless the last updates are pushed.
  for i, viewer in viewers {
    while not clients[i].views[1].is_empty() { clients[i].receive(read_some(viewer)) }
  }

  stop(server)
  if trial.is_saving { io.remove_tree("cleared") }
}
