import runtime
import sim
import ./players { Points }
import ./postings { score_id }

with Hub = new(1h, 100), turns.Turns = turns.new()

fn post(name: Str, points: Points, id: Str? = none, has_room: Bool = true) -> Outcome {
  Hub.add_score(Posting { name, points, id: id.map(word => score_id("arena", word)) }, has_room)
}

type Step =
  | tick
  | expire_some
  | add_score
  | watch
  | stale_views
  | refresh
  | look_up
  | apply_saved
  | remove
  | total_of

test "whichever call comes in between, points count until the last millisecond, and no longer" {
  sim.set_max_delay(0ms)
  fan = Hub.join()
  _ = Hub.watch(fan.viewer, :top(2), :ranks)
  _ = post("ann", 5)
  (age, points) = each((1h - 1ms, 5), (1h, 0))
  _ = tasks.sleep(age)
  match each(Step.all) {
    :tick => _ = Hub.tick()
    :expire_some => _ = Hub.expire_some()
    :add_score => _ = post("bob", 1)
    :watch => _ = Hub.watch(fan.viewer, :top(1), :ranks)
    :stale_views => _ = Hub.stale_views(fan.viewer)
    :refresh => _ = Hub.refresh(ViewId { viewer: fan.viewer, number: 1 })
    :look_up => _ = Hub.look_up(Posting { name: "bob", points: 1 })
    :apply_saved => Hub.apply_saved(:score(Posting { name: "bob", points: 1 }), Clock.monotonic())
    :total_of => _ = Hub.total_of("bob")
    :remove => _ = Hub.remove("bob")
  }

  expect post("ann", 0) is :counts(total) and total == points
}

test "an id is remembered until the last millisecond of its score, which a repeat doesn't extend" {
  sim.set_max_delay(0ms)
  expect post("ann", 5, "m1") == :counts(5)
  _ = tasks.sleep(1h - 1ms)
  expect post("ann", 5, "m1") == :counts(5) and post("ann", 7, "m1") == :id_used
  _ = tasks.sleep(1ms)
  expect post("ann", 7, "m1") == :counts(7)
}

test "a repeat needs no room, and a refused score doesn't use up its id" {
  expect post("ann", 5, "m1") == :counts(5)
  expect post("ann", 5, "m1", has_room: false) == :counts(5)
  expect post("bob", 5, "m1", has_room: false) == :id_used
  expect post("bob", 1, "m2", has_room: false) == :full
  expect post("bob", 2, "m2") == :counts(2)
}

test "a removed score's id is remembered for its whole period, and doesn't bring the player back" {
  sim.set_max_delay(0ms)
  expect post("mal", 5, "m1") == :counts(5) and Hub.remove("mal") == 5
  _ = tasks.sleep(1h - 1ms)
  expect post("mal", 5, "m1") == :counts(0) and post("mal", 7, "m1") == :id_used
  expect Hub.remove("mal") is none
  expect post("mal", 2, "m2") == :counts(2) and post("mal", 5, "m1") == :counts(2)
  _ = tasks.sleep(1ms)
  expect post("mal", 7, "m1") == :counts(9)
}

test "a removal doesn't count points that have expired" {
  sim.set_max_delay(0ms)
  _ = post("mal", 5)
  (age, total) = each<(Duration, Score?)>((1h - 1ms, 5), (1h, none))
  _ = tasks.sleep(age)
  expect Hub.remove("mal") == total
}

test "a saved score and its id last for a period from when it arrived" {
  sim.set_max_delay(0ms)
  posting = Posting { name: "ann", points: 5, id: score_id("arena", "m1") }
  Hub.apply_saved(:score(posting), Clock.monotonic() - 59m)
  _ = tasks.sleep(1m - 1ms)
  expect Hub.look_up(posting) == Lookup { total: 5, id_use: :same_score }
  _ = tasks.sleep(1ms)
  expect Hub.look_up(posting) == Lookup { total: 0, id_use: :unused }
}

// Stands for work that keeps the core busy, which otherwise takes no time in a test.
port Core {
  keep_busy(ms: Int)
}

shared type SlowCore {}

SlowCore is Core {
  fn keep_busy(self, ms: Int) { Sim.delay(ms) }
}

test "however long a round of updates takes, a whole tick is left for scores before the next"
    with Core = SlowCore {} {
  fan = Hub.join()
  _ = Hub.watch(fan.viewer, :top(1), :ranks_and_scores)
  tasks.cancel_when(
    () => {
      var rested_since = MonotonicTime.distant_past()
      for _ in 0..3 {
        _ = post("ann", 1)
        expect became_due(fan.viewer).wait_until(1s, () => Hub.is_due(fan.viewer))
        expect Clock.monotonic() - rested_since >= 50ms

        for id in Hub.stale_views(fan.viewer) { _ = Hub.refresh(id) }
        started = Clock.monotonic()
        Core.keep_busy(200)
        rested_since = Clock.monotonic()
        expect rested_since - started >= 200ms
      }
    },
    () => tick_every(50ms),
  )
}

// ## Much expiring at once

type Call =
  | add_score
  | repeat_score
  | look_up
  | total_of
  | remove
  | apply_saved
  | expire_some
  | tick

// Counts the passes of loops and the calls that `f` makes.
fn steps_of(f: fn()) -> Int {
  before = runtime.read(:test_steps) else panic("this is a test")
  f()
  (runtime.read(:test_steps) else panic("this is a test")) - before
}

test "however much has expired, and whoever's it is, a call does little work and counts none of it" {
  set_time_limit(120s)
  sim.set_max_delay(0ms)
  (player_count, are_removed) = (each(1, 30, 10_000), each(false, true))
  score_cost = steps_of(() => {
    for i in 0..10_000 { _ = post("p{i % player_count}", 1, "m{i}") }
  }) / 10_000

  if are_removed {
    for i in 0..player_count { _ = Hub.remove("p{i}") }
  }

  _ = tasks.sleep(1s)
  last = "p{player_count - 1}"
  _ = post(last, 5, "late")
  _ = tasks.sleep(1h - 1s)

  call = each(Call.all)
  posting = Posting { name: last, points: 2, id: score_id("arena", "m9999") }
  cost = steps_of(() => match call {
    :add_score => expect Hub.add_score(posting, true) == :counts(7)
    :repeat_score => expect post(last, 5, "late") == :counts(5)
    :look_up => expect Hub.look_up(posting) == Lookup { total: 5, id_use: :unused }
    :total_of => expect Hub.total_of(last) == 5
    :remove => expect Hub.remove(last) == 5
    :apply_saved => Hub.apply_saved(:score(posting), Clock.monotonic())
    :expire_some => _ = Hub.expire_some()
    :tick => _ = Hub.tick()
  })

  expect cost
    <= score_cost * match call {
      :tick => 2000
      :expire_some => 200
      else => 20
    }
}
