fn clock(time: Duration) -> MonotonicTime { MonotonicTime.distant_past() + 100h + time }

fn date(time: Duration) -> Moment { Moment.epoch() + 1000h + time }

// The last mark of a run of 5 s, with a period of 10 s.
fn first_run(last_date: Moment = date(5s)) -> Mark {
  Timeline(none, 10s, date(0s), clock(50s)).mark(clock(55s), last_date)
}

test "time spent stopped counts, unless the date went back" {
  (restart, age) = each((7s, 7s), (5s, 5s), (-1h, 5s))
  timeline = Timeline(first_run(), 10s, date(restart), clock(0s))
  expect timeline.clock_at(0s) == clock(-age)
  expect timeline.mark(clock(10s - age - 1us), date(0s)).counts(0s)
  expect not timeline.mark(clock(10s - age), date(0s)).counts(0s)
}

test "a date that changed while the server ran moves no expiry" {
  change = each(1h, -1h)
  last = first_run(date(5s + change))
  expect last.date_change_since(first_run()) == change
  expect Timeline(last, 10s, date(7s + change), clock(0s)).clock_at(0s) == clock(-7s)
}

test "a new period applies to the scores that still count, and brings none back" {
  longer = Timeline(first_run(), 1m, date(12s), clock(0s))
  expect not longer.start.counts(2s) and longer.mark(clock(50s), date(62s)).counts(3s)

  shorter = Timeline(longer.start, 5s, date(13s), clock(0s))
  expect not shorter.start.counts(8s) and shorter.start.counts(9s)
  expect not Timeline(shorter.start, 1m, date(each(0s, 14s)), clock(0s)).start.counts(8s)
}
