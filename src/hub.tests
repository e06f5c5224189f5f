import sim

with Hub = new(1h, 100)

// Stands for work that keeps the core busy, which otherwise takes no time in a test.
port Core {
  keep_busy(ms: Int)
}

shared type SlowCore {}

SlowCore is Core {
  fn keep_busy(self, ms: Int) { Sim.delay(ms) }
}

test "however long a round of updates takes, a whole tick is left for scores before the next"
    with Core = SlowCore {} {
  fan = Hub.join()
  _ = Hub.watch(fan.viewer, :top(1), :ranks_and_scores)
  tasks.cancel_when(
    () => {
      var rested_since = MonotonicTime.distant_past()
      for _ in 0..3 {
        _ = Hub.add_score("ann", 1)
        expect became_due(fan.viewer).wait_until(1s, () => Hub.is_due(fan.viewer))
        expect Clock.monotonic() - rested_since >= 50ms

        for id in Hub.stale_views(fan.viewer) { _ = Hub.refresh(id) }
        started = Clock.monotonic()
        Core.keep_busy(200)
        rested_since = Clock.monotonic()
        expect rested_since - started >= 200ms
      }
    },
    () => tick_every(50ms),
  )
}
