// The files in the data folder.
//
// Records are kept in segments, each named for its first one, as in 000000000041.scores. An empty
// file such as keep-000000000041-000000000097 has the span of records that have to be there, so a
// missing file shows. That's in its name so that it can change on a full disk. If a crash
// leaves several, the last one holds.
must only panic explicitly

import io

// `first` is the oldest segment that's needed, and `last` is a record that's known to be saved.
pub data Span { first: Size, last: Size }

pub data Listing { segments: List<Size>, spans: List<Span> }

const digits = 12

pub fn segment_path(folder: Path, first: Size) -> Path {
  "{folder}/{first.zero_pad(digits)}.scores"
}

pub fn span_path(folder: Path, span: Span) -> Path {
  "{folder}/keep-{span.first.zero_pad(digits)}-{span.last.zero_pad(digits)}"
}

// Each list is in order. Any other files are left out, and left alone.
pub fn list(folder: Path) -> Listing {
  names = io.list_names(folder)
  Listing {
    segments: names.filter_map(name => parse_number(try name.strip_suffix(".scores"))),
    spans: names.filter_map(name => parse_span(try name.strip_prefix("keep-"))),
  }
}

fn parse_span(text: Str) -> Span? {
  (first, last) = text.cut('-')
  Span { first: try parse_number(first), last: try parse_number(try last) }
}

fn parse_number(text: Str) -> Size? {
  if text.size == digits { Size.of(try text.parse_digits(10)) } else { none }
}

// A folder as the server last left it. Its path may come to lead to another, or to none.
pub data Place { path: Path, identity: io.Stat, span: Span }

// Fails with :changed unless the path still leads to that folder, and the span's file is there.
fn Place.check(self) {
  if not (io.stat(@path) is some(stat) and stat.is_same_file(@identity)) {
    fail io.error(@path, :changed)
  }

  marker = span_path(@path, @span)
  if not io.exists(marker) { fail io.error(marker, :changed) }
}

// Adds the file for a later span. A sweep makes it last.
pub fn Place.note(self, span: Span) {
  // A rename can hold up the core even from another thread, so it's only for a disk with no room.
  _ = io.open_to_write(
    span_path(@path, span),
    durable: false,
  ) catch io.Error { reason: :full, .. } {
    io.rename(span_path(@path, @span), span_path(@path, span), durable: false)
  }
}

// Deletes the earlier spans, and the segments before this one.
pub fn Place.sweep(self) {
  // There may be many, so it looks again before each.
  claim before io.remove(_, _) { Place.check.calls.size > io.remove.calls.size }

  listing = list(@path)
  spans = listing.spans.filter(span => (span.first, span.last) < (@span.first, @span.last))
  segments = listing.segments.filter(first => first < @span.first)

  // Otherwise a power cut could leave no span, or the old one without its segments.
  io.sync(@path)
  for file in spans.map(span => span_path(@path, span))
      + segments.map(first => segment_path(@path, first)) {
    @check()
    io.remove(file, durable: false)
  }

  if not segments.is_empty() { io.sync(@path) }
}
