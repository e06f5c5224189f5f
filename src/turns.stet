// Views share one core with the scores. So guests wait in line before any work on their views, and
// the line stops every so often to let the games run.
import semaphore { Request, Response, Semaphore }
import tasks

// How long turns go on being given before the line stops.
const time_slice = 2ms

// This can't be 0, or the line would start again ahead of sockets that have input waiting.
const pause = 100us

// How much longer the line may stay stopped for a check of the data folder.
const longest_way = 3ms

pub shared port Turns = State {
  ask_line,
  ask_front,
  note_arrival,
  take_arrivals,
  is_slice_over,
  start_slice,
  make_way,
  is_making_way,
}

pub type State {
  line: Semaphore,
  front: Semaphore,  // The first in line shares this with those who skip the line.
  has_arrivals: Bool = false,
  slice_end: MonotonicTime = MonotonicTime.distant_past(),
  way_end: MonotonicTime = MonotonicTime.distant_past(),
}

pub fn new() -> State { State { line: Semaphore(1), front: Semaphore(1) } }

// Returns once those who came earlier have had their turns, or false if the task is canceled. A
// turn ends at the task's next wait, so one that waits for its socket holds nobody up.
pub fn wait_in_line() -> Bool {
  Turns.note_arrival()
  semaphore.with_permit_from(request => Turns.ask_line(request), wait_at_front) catch _ { false }
}

// The same, for work that can't wait for the whole line. It gets every other turn.
pub fn wait_at_front() -> Bool {
  semaphore.with_permit_from(request => Turns.ask_front(request), wait_for_slice) catch _ { false }
}

fn wait_for_slice() -> Bool {
  if not Turns.is_slice_over() { return true }

  // When a whole crowd sends at once, a score is behind all of their input. So the line stays
  // stopped until they've joined it, which each can only do once.
  _ = Turns.take_arrivals()
  stopped = Clock.monotonic()
  loop {
    if tasks.sleep(pause) is not :woke { return false }
    if not Turns.take_arrivals() and not Turns.is_making_way(stopped) { break }
  }

  Turns.start_slice()
  true
}

pub fn State.ask_line(edit self, request: Request) -> Response { @line.handle(request) }

pub fn State.ask_front(edit self, request: Request) -> Response { @front.handle(request) }

pub fn State.note_arrival(edit self) { @has_arrivals = true }

// Returns whether anyone has joined the line since the last call.
pub fn State.take_arrivals(edit self) -> Bool { replace(edit @has_arrivals, false) }

pub fn State.is_slice_over(self) -> Bool { Clock.monotonic() >= @slice_end }

pub fn State.start_slice(edit self) { @slice_end = Clock.monotonic() + time_slice }

// For a series of calls on files that a score is waiting for. Each would otherwise wait for a
// slice.
pub fn State.make_way(edit self) { @way_end = Clock.monotonic() + longest_way }

pub fn State.is_making_way(self, stopped: MonotonicTime) -> Bool {
  Clock.monotonic() < min(@way_end, stopped + longest_way)
}
