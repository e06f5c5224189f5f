// The state that all connections share. It's edited in place, where a panic would end the process,
// so the guards here and in the modules below it are proved.
must only panic explicitly

import tasks
import ./players { Points, Score }
import ./standings { Standings }

pub shared port Hub = State { add_score, expire }

pub type State { standings: Standings }

pub fn new(period: Duration) -> State { State { standings: Standings(period) } }

// Returns the player's new score, or none if it would be too large.
pub fn State.add_score(edit self, name: Str, points: Points) -> Score? {
  _ = @expire()
  @standings.add(name, points, Clock.monotonic())?.to
}

// Takes away the points that have expired, and returns how long it will be until any more do.
pub fn State.expire(edit self) -> Duration {
  now = Clock.monotonic()
  while @standings.expire_one(now) is not none {}
  (@standings.next_expiry() else now + @standings.period) - now
}

// Runs until the server stops.
pub fn expire_scores() {
  while tasks.sleep(Hub.expire()) is :woke {}
}
