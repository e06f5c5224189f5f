// The files that the server has left in its folder, so that it can tell when they're gone or others
// have taken their place. A file is known by its identity, its size and when it was last written.
must only panic explicitly

import cores
import io
import ./folder { Place, Span, segment_path, span_path }

// Every check looks at the folder, its span and its newest segment. Looking at all of a large
// folder would slow the scores, so that waits for this long, and a little more for each segment.
const survey_interval = 10ms
const survey_interval_per_segment = 100us

// A change of the server's own, which may have failed at any point. The next check sees what came
// of it.
type Attempt = segment(first: Size, least_size: Int) | span(Span)

pub type Inventory {
  pub readonly place: Place,
  segments: Map<Size, io.Stat>,  // Those in the span, oldest first.
  attempt: Attempt? = none,
  next_survey: MonotonicTime = MonotonicTime.distant_past(),
}

pub fn Inventory.new(path: Path, span: Span, firsts: [Size]) -> Inventory {
  Inventory {
    place: Place { path, identity: stat(path), span },
    segments: Map.of(firsts, first => (first, stat(segment_path(path, first)))),
  }
}

fn stat(path: Path) -> io.Stat { io.stat(path) else fail io.error(path, :changed) }

// Fails with :changed if the folder isn't as the server left it. Other tasks run meanwhile.
pub fn Inventory.check(edit self) fails io.Error {
  now = Clock.monotonic()
  is_survey = now >= @next_survey
  findings = cores.without_blocking(() => @look(is_survey)) catch failure {
    @next_survey = now
    match failure {
      io.Error(cause) => fail cause
      cores.Interrupted(_) => fail io.error(@place.path, :canceled)
    }
  }

  if is_survey {
    @next_survey = now + survey_interval + survey_interval_per_segment * @segments.size
  }

  @attempt = none
  @set_span(findings.span)
  if findings.written is some((first, written)) { @segments[first] = written }
}

// What came of the attempt.
data Findings { span: Span, written: (Size, io.Stat)? }

fn Inventory.look(self, is_survey: Bool) -> Findings {
  path = @place.path
  span = match @attempt {
    some(:span(next)) if io.exists(span_path(path, next)) => next
    else => @place.span
  }

  Place { ..@place, span }.check()
  attempted = if @attempt is some(:segment(first, _)) { first } else { none }
  for at in (if is_survey { 0 } else { max(@segments.size - 1, 0) })..@segments.size {
    first = @segments.key_at(at)
    if first < span.first or first == attempted { continue }
    file = segment_path(path, first)
    if stat(file) != @segments.value_at(at) { fail io.error(file, :changed) }
  }

  if is_survey {
    listing = folder.list(path)
    if listing.spans.last() is some(last) and last != span {
      fail io.error(span_path(path, last), :changed)
    }

    for first in listing.segments {
      if first >= span.first and first != attempted and not @segments.has(first) {
        fail io.error(segment_path(path, first), :changed)
      }
    }
  }

  Findings { span, written: @look_at_attempt() }
}

fn Inventory.look_at_attempt(self) -> (Size, io.Stat)? {
  some(:segment(first, least_size)) = @attempt else return none
  file = segment_path(@place.path, first)
  match io.stat(file) {
    some(written) if written.size >= least_size => (first, written)
    none if least_size == 0 and not @segments.has(first) => none
    else => fail io.error(file, :changed)
  }
}

// Call this after a check, and before writing to the segment.
pub fn Inventory.expect_segment(edit self, first: Size, least_size: Int) {
  @attempt = :segment(first, least_size)
}

// Notes the span in the folder, if it's new. What it leaves out is then no longer looked at.
pub fn Inventory.note_span(edit self, span: Span) fails io.Error {
  claim before Place.note(_, _) { Inventory.check returned _ }

  @check()
  if span == @place.span { return }
  @attempt = :span(span)
  cores.without_blocking(() => @place.note(span)) catch cores.Interrupted(_) {
    fail io.error(@place.path, :canceled)
  }

  @attempt = none
  @set_span(span)
}

fn Inventory.set_span(edit self, span: Span) {
  if span.first != @place.span.first { @segments.retain((first, _) => first >= span.first) }
  @place.span = span
}
