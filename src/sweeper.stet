// Deletes the files whose scores have all expired. That's a task of its own, so that no score waits
// for a file to be deleted.
must only panic explicitly

import cores
import io
import tasks
import ./folder { Span, segment_path, span_path }
import ./inventory { Place }

// The keeper asks for a sweep once it has checked the folder, and again each second until it's
// done.
pub shared port Sweeper = State { ask, take_next, note_done, last_done }

const asked = tasks.Notify.new()

pub type State { next: Place? = none, done: Span? = none }

pub fn new() -> State { State {} }

pub fn State.ask(edit self, place: Place) {
  @next = place
  asked.wake_all()
}

pub fn State.take_next(edit self) -> Place? { @next.take() }

pub fn State.note_done(edit self, span: Span) { @done = span }

pub fn State.last_done(self) -> Span? { @done }

// Sweeps whenever it's asked to, until it's canceled.
pub fn run() {
  while asked.wait_for_item(() => Sweeper.take_next()) is :ok(place) {
    if sweep(place) { Sweeper.note_done(place.span) }
  }
}

// Returns false if it failed, which leaves the folder valid.
pub fn sweep(place: Place) -> Bool {
  cores.without_blocking(() => delete_old_files(place)) catch _ { return false }
  true
}

// Deletes the earlier spans, and the segments before the place's span.
pub fn delete_old_files(place: Place) {
  // There may be many, so it looks again before each.
  claim before io.remove(_, _) { Place.check.calls.size > io.remove.calls.size }

  listing = folder.list(place.path)
  spans =
    listing.spans.filter(span => (span.first, span.last) < (place.span.first, place.span.last))
  segments = listing.segments.filter(first => first < place.span.first)

  // Otherwise a power cut could leave no span, or the old one without its segments.
  io.sync(place.path)
  for file in spans.map(span => span_path(place.path, span))
      + segments.map(first => segment_path(place.path, first)) {
    place.check()
    io.remove(file, durable: false)
  }

  if not segments.is_empty() { io.sync(place.path) }
}
