// The time that saved scores go by. It follows the monotonic clock while the server runs, and the
// date while it's stopped. So a date that changes while the server runs moves no expiry.
must only panic explicitly

// How things stood at one time. Every write has one, and a restart goes on from the last.
pub data Mark {
  time: Duration,
  date: Moment,
  period: Duration,
  cutoff: Duration,  // The scores that arrived by this time have expired, for good.
}

pub fn Mark.counts(self, arrived: Duration) -> Bool { arrived > @cutoff }

fn Mark.later(self, elapsed: Duration, date: Moment) -> Mark {
  time = @time + elapsed
  Mark { time, date, period: @period, cutoff: max(@cutoff, time - @period) }
}

// Returns how far the date has been moved since the earlier mark.
pub fn Mark.date_change_since(self, earlier: Mark) -> Duration {
  (@date - earlier.date) - (@time - earlier.time)
}

pub type Timeline { pub readonly start: Mark, pub readonly started: MonotonicTime }

// `last` is the last mark that was saved, if any was.
pub fn Timeline.new(last: Mark?, period: Duration, date: Moment, now: MonotonicTime) -> Timeline {
  claim result.started == now and result.start.period == period and result.start.date == date
  claim if last is some(mark) {
    start = result.start

    // Time spent stopped counts, and a date that was set back makes no score any younger.
    start.time == mark.time + max(date - mark.date, 0s)
      and start.time >= mark.time
      // A score counts if it did then, and neither the old period nor the new one has run out.
      and every arrived: Duration {
        start.counts(arrived)
          == (mark.counts(arrived)
            and arrived > start.time - mark.period
            and arrived > start.time - period)
      }
  }

  saved = last else Mark { time: 0s, date, period, cutoff: -period }

  // The old period holds until the restart.
  restart = saved.later(max(date - saved.date, 0s), date)
  Timeline { start: Mark { ..restart, period }.later(0s, date), started: now }
}

pub fn Timeline.mark(self, now: MonotonicTime, date: Moment) -> Mark {
  // While the server runs, the date has no say in the time, or in what has expired.
  claim result.time == @start.time + (now - @started) and result.period == @start.period
  claim every arrived: Duration {
    result.counts(arrived) == (@start.counts(arrived) and arrived > result.time - @start.period)
  }

  @start.later(now - @started, date)
}

// Returns what this run's monotonic clock would have read at that time.
pub fn Timeline.clock_at(self, time: Duration) -> MonotonicTime {
  // So no saved score counts for more than a period from the restart.
  claim if time <= @start.time { result <= @started }

  @started + (time - @start.time)
}
