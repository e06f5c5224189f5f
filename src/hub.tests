import sim

with Hub = new(1h, 100), turns.Turns = turns.new()

type Step = tick | add_score | watch | stale_views | refresh

test "whichever step reads the clock, points count until the last millisecond, and no longer" {
  sim.set_max_delay(0ms)
  fan = Hub.join()
  _ = Hub.watch(fan.viewer, :top(2), :ranks)
  _ = Hub.add_score("ann", 5)
  (age, points) = each((1h - 1ms, 5), (1h, 0))
  _ = tasks.sleep(age)
  match each(Step.all) {
    :tick => _ = Hub.tick()
    :add_score => _ = Hub.add_score("bob", 1)
    :watch => _ = Hub.watch(fan.viewer, :top(1), :ranks)
    :stale_views => _ = Hub.stale_views(fan.viewer)
    :refresh => _ = Hub.refresh(ViewId { viewer: fan.viewer, number: 1 })
  }

  expect Hub.add_score("ann", 0) == points
}

// Stands for work that keeps the core busy, which otherwise takes no time in a test.
port Core {
  keep_busy(ms: Int)
}

shared type SlowCore {}

SlowCore is Core {
  fn keep_busy(self, ms: Int) { Sim.delay(ms) }
}

test "however long a round of updates takes, a whole tick is left for scores before the next"
    with Core = SlowCore {} {
  fan = Hub.join()
  _ = Hub.watch(fan.viewer, :top(1), :ranks_and_scores)
  tasks.cancel_when(
    () => {
      var rested_since = MonotonicTime.distant_past()
      for _ in 0..3 {
        _ = Hub.add_score("ann", 1)
        expect became_due(fan.viewer).wait_until(1s, () => Hub.is_due(fan.viewer))
        expect Clock.monotonic() - rested_since >= 50ms

        for id in Hub.stale_views(fan.viewer) { _ = Hub.refresh(id) }
        started = Clock.monotonic()
        Core.keep_busy(200)
        rested_since = Clock.monotonic()
        expect rested_since - started >= 200ms
      }
    },
    () => tick_every(50ms),
  )
}
