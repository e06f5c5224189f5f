// The board that all connections share, with the clock. It's edited in place, where a panic would
// end the process, so the guards here and in the modules below it are proved.
must only panic explicitly

import tasks
import ./board { Board, Notice }
import ./index { ViewId, ViewerId }
import ./players { Points, Score }
import ./queries { Query }
import ./updates { Detail }

pub shared port Hub = State { add_score, expire, join, leave, watch, unwatch, catch_up }

pub type State { board: Board }

pub fn new(period: Duration) -> State { State { board: Board(period) } }

pub fn State.add_score(edit self, name: Str, points: Points) -> Score? {
  @board.add_score(name, points, Clock.monotonic())
}

// Takes away the points that have expired, and returns how long it will be until any more do.
pub fn State.expire(edit self) -> Duration {
  now = Clock.monotonic()
  @board.expire(now)
  (@board.standings.next_expiry() else now + @board.standings.period) - now
}

// However a connection ends, even in a panic, its Membership is dropped, which closes its views.
pub unique type Membership { pub readonly viewer: ViewerId } cleanup Hub.leave(viewer)

pub fn State.join(edit self) -> Membership { Membership { viewer: @board.join() } }

pub fn State.leave(edit self, viewer: ViewerId) { @board.leave(viewer) }

pub fn State.watch(edit self, viewer: ViewerId, take query: Query, detail: Detail) -> Notice? {
  @board.watch(viewer, query, detail, Clock.monotonic())
}

pub fn State.unwatch(edit self, id: ViewId) -> Bool { @board.unwatch(id) }

pub fn State.catch_up(edit self, viewer: ViewerId) -> List<Notice> {
  @board.catch_up(viewer, Clock.monotonic())
}

// Runs until the server stops.
pub fn expire_scores() {
  while tasks.sleep(Hub.expire()) is :woke {}
}
