import sim

with Turns = new(), Core = SlowCore {}

// Stands for work that keeps the core busy, which otherwise takes no time in a test.
port Core {
  work(name: Str, ms: Int)
}

shared type SlowCore { order: Text = "" }

SlowCore is Core {
  fn work(edit self, name: Str, ms: Int) {
    @order.add(name)
    Sim.delay(ms)
  }
}

fn take_long_turns(name: Str) {
  for _ in 0..3 {
    expect wait_in_line()
    Core.work(name, 10)
  }
}

test "a guest that wants another turn waits for the others to have theirs" {
  sim.set_max_delay(0ms)
  _ = tasks.map(["a", "b", "c"], take_long_turns)
  expect Core.order == "abcabcabc"
}

test "work that skips the line neither waits for all of it nor shuts it out" {
  sim.set_max_delay(0ms)
  _ = tasks.all(
    () => {
      for _ in 0..9 {
        expect wait_at_front()
        Core.work("-", 10)
      }
    },
    () => tasks.map(["a", "b", "c"], take_long_turns),
  )
  expect Core.order == "-a-b-c-a-b-c-a-b-c"
}
