// Deletes the files whose scores have all expired. That's a task of its own, so that no score waits
// for a file to be deleted.
import cores
import tasks
import ./folder { Place, Span }

// The keeper asks for a sweep once it has checked the folder, and again each second until it's
// done.
pub shared port Sweeper = State { ask, take_next, note_done, last_done }

const asked = tasks.Notify.new()

pub type State { next: Place? = none, done: Span? = none }

pub fn new() -> State { State {} }

pub fn State.ask(edit self, place: Place) {
  @next = place
  asked.wake_all()
}

pub fn State.take_next(edit self) -> Place? { @next.take() }

pub fn State.note_done(edit self, span: Span) { @done = span }

pub fn State.last_done(self) -> Span? { @done }

// Sweeps whenever it's asked to, until it's canceled.
pub fn run() {
  while asked.wait_for_item(() => Sweeper.take_next()) is :ok(place) {
    if sweep(place) { Sweeper.note_done(place.span) }
  }
}

// Returns false if it failed, which leaves the folder valid.
pub fn sweep(place: Place) -> Bool {
  cores.without_blocking(() => place.sweep()) catch _ { return false }
  true
}
