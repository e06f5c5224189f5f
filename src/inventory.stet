// Tells whether the data folder is still as this server left it. A file is known by its identity,
// its size and when it was last written. Once the folder is open, nothing in it is changed without
// one of three checks, each of which fails with :changed.
//
// - `Inventory.check` looks at the whole folder. It comes before any file is started, and every so
//   often before a write.
// - `open_as_left` looks at the one file that a write is for, so every write can afford it.
// - `Place.check` looks at the folder and its span's file, before each file is deleted. That's done
//   by the sweeper's task, which has only a copy of the Place.
must only panic explicitly

import io
import ./folder { Span, segment_path, span_path }
import ./turns { Turns }

// Each call on a file takes a trip to another thread, so a write can't afford a whole check. One is
// made this often, and when a glance shows that a name in the folder has changed.
const check_interval = 100ms
const glance_interval = 5ms

// A check sees every name, but looks at only the newest segment and the next few others.
const older_segments_per_check = 4

// A folder as the server last left it. Its path may come to lead to another, or to none.
pub data Place { path: Path, identity: io.Stat, span: Span }

// A change of the server's own, which may have failed at any point. The next check sees what came
// of it.
type Attempt = segment(first: Size, least_size: Int) | span(Span)

pub type Inventory {
  lock: io.Lock,
  pub readonly place: Place,
  pub readonly segments: Map<Size, io.Stat>,  // Those in the span, oldest first.
  attempt: Attempt? = none,
  // It's none if that failed, or the server has made an attempt since.
  last_check: Checked? = none,
  last_glance: MonotonicTime = MonotonicTime.distant_past(),
  next_older: Size = 0,
}

data Checked { time: MonotonicTime, folder: io.Stat }

pub fn Inventory.new(take lock: io.Lock, path: Path, span: Span, firsts: [Size]) -> Inventory {
  Inventory {
    lock,
    place: Place { path, identity: stat(path), span },
    segments: Map.of(firsts, first => (first, stat(segment_path(path, first)))),
  }
}

// ## The whole folder

// This is enough before adding to the newest segment, which is compared as it's opened.
pub fn Inventory.check_if_due(edit self) fails io.Error {
  now = Clock.monotonic()
  if copy @last_check is some(last) and now - last.time < check_interval {
    if now - @last_glance < glance_interval { return }
    @last_glance = now
    glance = folder.without_blocking(@place.path, () => Disk.stat_file(@lock.file))
    if glance is :ok(found) and found == last.folder { return }
  }

  @check()
}

// Fails with :changed if the folder isn't as the server left it. Other tasks run meanwhile.
pub fn Inventory.check(edit self) fails io.Error {
  Turns.make_way()
  time = Clock.monotonic()
  @last_check = none
  findings = folder.without_blocking(@place.path, () => @look())
  (@attempt, @last_check) = (none, Checked { time, folder: findings.folder })
  @set_span(findings.span)
  if findings.written is some((first, written)) { @segments[first] = written }
  has_more = @next_older < @segments.size - 1 - older_segments_per_check
  @next_older = if has_more { @next_older + older_segments_per_check } else { 0 }
}

// How the folder stood, and what came of the attempt.
data Findings { folder: io.Stat, span: Span, written: (Size, io.Stat)? }

fn Inventory.look(self) -> Findings {
  path = @place.path
  found = @place.stat_same_folder()
  listing = folder.list(path)
  span = listing.spans.last() else @place.span
  is_ours = span == @place.span or (@attempt is some(:span(next)) and span == next)
  if listing.spans.is_empty() or not is_ours { fail io.error(span_path(path, span), :changed) }

  attempted = if @attempt is some(:segment(first, _)) { first } else { none }
  listed = Set.of(listing.segments)
  for first in listing.segments + @segments.keys() {
    if first >= span.first and first != attempted and listed.has(first) != @segments.has(first) {
      fail io.error(segment_path(path, first), :changed)
    }
  }

  for at in 0..@segments.size {
    first = @segments.key_at(at)
    has_turn = at == @segments.size - 1 or 0 <= at - @next_older < older_segments_per_check
    if not has_turn or first < span.first or first == attempted { continue }
    file = segment_path(path, first)
    if stat(file) != @segments.value_at(at) { fail io.error(file, :changed) }
  }

  Findings { folder: found, span, written: @look_at_attempt() }
}

fn Inventory.look_at_attempt(self) -> (Size, io.Stat)? {
  some(:segment(first, least_size)) = @attempt else return none
  file = segment_path(@place.path, first)
  match io.stat(file) {
    some(written) if written.size >= least_size => (first, written)
    none if least_size == 0 and not @segments.has(first) => none
    else => fail io.error(file, :changed)
  }
}

// ## One write, and one deletion

// `left` is how the file was left, or none if it's new.
pub fn open_as_left(path: Path, left: io.Stat?) -> io.File {
  file = io.open_to_write(path, create: left is none) catch io.Error { reason: :missing, .. } {
    fail io.error(path, :changed)
  }

  found = file.stat()
  if not (if left is some(known) { found == known } else { found.size == 0 }) {
    fail file.error(:changed)
  }

  file
}

pub fn Place.check(self) {
  _ = @stat_same_folder()
  marker = span_path(@path, @span)
  if not io.exists(marker) { fail io.error(marker, :changed) }
}

// Fails unless the path still leads to the folder that the server opened.
fn Place.stat_same_folder(self) -> io.Stat {
  found = stat(@path)
  if not found.is_same_file(@identity) { fail io.error(@path, :changed) }
  found
}

fn stat(path: Path) -> io.Stat { io.stat(path) else fail io.error(path, :changed) }

// ## The server's own changes

pub fn Inventory.note_written(edit self, first: Size, written: io.Stat) {
  @segments[first] = written
}

// The next check takes the segment as it finds it, if it has at least that size.
pub fn Inventory.note_attempt(edit self, first: Size, least_size: Int) {
  (@attempt, @last_check) = (:segment(first, least_size), none)
}

// Notes in the folder which records it still has to hold, and returns the place to sweep. What the
// span leaves out is then no longer looked at.
pub fn Inventory.note_span(edit self, span: Span) -> Place fails io.Error {
  claim before Place.note(_, _) { Inventory.check returned _ }

  @check()
  if span == @place.span { return @place }
  (@attempt, @last_check) = (:span(span), none)
  folder.without_blocking(@place.path, () => @place.note(span))
  @attempt = none
  @set_span(span)
  @place
}

// Adds the file for a later span. A sweep makes it last.
pub fn Place.note(self, span: Span) {
  // A rename can hold up the core even from another thread, so it's only for a disk with no room.
  _ = io.open_to_write(
    span_path(@path, span),
    durable: false,
  ) catch io.Error { reason: :full, .. } {
    io.rename(span_path(@path, @span), span_path(@path, span), durable: false)
  }
}

fn Inventory.set_span(edit self, span: Span) {
  if span.first != @place.span.first { @segments.retain((first, _) => first >= span.first) }
  @place.span = span
}
