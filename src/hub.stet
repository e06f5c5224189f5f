// The board that all connections share, with the clock. It's edited in place, where a panic would
// end the process, so the guards here and in the modules below it are proved.
must only panic explicitly

import tasks
import ./board { Board, Notice }
import ./guests { Guests }
import ./index { ViewId, ViewerId }
import ./players { Points, Score }
import ./queries { Query }
import ./updates { Detail }

const viewer_woken = tasks.Notify.new()

pub shared port Hub = State {
  add_score,
  join,
  leave,
  admit_guest,
  release_guest,
  watch,
  unwatch,
  stale_views,
  refresh,
  settle,
  is_watching,
  row_capacity,
  tick,
  is_due,
}

pub type State {
  board: Board,
  guests: Guests,
  due: Set<ViewerId> = Set(),  // The viewers that have been woken, and have yet to catch up.
}

pub fn new(period: Duration, max_connections: Size) -> State {
  State { board: Board(period), guests: Guests(max_connections) }
}

pub fn State.add_score(edit self, name: Str, points: Points) -> Score? {
  @board.add_score(name, points, Clock.monotonic())
}

// However a connection ends, even in a panic, its Membership is dropped, which closes its views.
pub unique type Membership { pub readonly viewer: ViewerId } cleanup Hub.leave(viewer)

pub fn State.join(edit self) -> Membership { Membership { viewer: @board.join() } }

pub fn State.leave(edit self, viewer: ViewerId) {
  @due.swap_remove(viewer)
  @guests.release(viewer)
  @board.leave(viewer)
}

pub fn State.admit_guest(edit self, viewer: ViewerId) -> Bool { @guests.admit(viewer) }

pub fn State.release_guest(edit self, viewer: ViewerId) { @guests.release(viewer) }

pub fn State.watch(edit self, viewer: ViewerId, take query: Query, detail: Detail) -> Notice? {
  @board.watch(viewer, query, detail, Clock.monotonic())
}

pub fn State.unwatch(edit self, id: ViewId) -> Bool { @board.unwatch(id) }

pub fn State.is_watching(self, viewer: ViewerId) -> Bool { @board.is_watching(viewer) }

pub fn State.row_capacity(self) -> Int { @board.row_capacity }

pub fn State.stale_views(edit self, viewer: ViewerId) -> List<ViewId> {
  @due.swap_remove(viewer)
  @board.stale_views(viewer, Clock.monotonic())
}

pub fn State.refresh(edit self, id: ViewId) -> Notice? { @board.refresh(id, Clock.monotonic()) }

pub fn State.settle(edit self, viewer: ViewerId) { @board.settle(viewer) }

// ## Pushing updates

// Disturbed viewers are woken once in a tick, and not at each score. Otherwise one score could cost
// thousands of writes before the next was read, and the table would fall behind.
pub fn tick_every(interval: Duration) {
  loop {
    Hub.tick()

    // The viewers that were woken get a turn before the interval starts.
    if tasks.sleep(0s) is not :woke or tasks.sleep(interval) is not :woke { return }
  }
}

pub fn State.tick(edit self) {
  @board.find_disturbed(Clock.monotonic())
  for viewer in @board.disturbed {
    if @due.add(viewer) { became_due(viewer).wake_all() }
  }
}

pub fn State.is_due(self, viewer: ViewerId) -> Bool { @due.has(viewer) }

pub fn became_due(viewer: ViewerId) -> tasks.Notify { viewer_woken.derive(Int(viewer)) }
