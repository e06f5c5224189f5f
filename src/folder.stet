// The files in the data folder.
//
// Records are kept in segments, each named for its first one, as in 000000000041.scores. An empty
// file such as keep-000000000041-000000000097 has the span of records that have to be there, so a
// missing file shows. That's in its name so that it can change on a full disk. If a crash
// leaves several, the last one holds.
must only panic explicitly

import cores
import io

// `first` is the oldest segment that's needed, and `last` is a record that's known to be saved.
pub data Span { first: Size, last: Size }

pub data Listing { segments: List<Size>, spans: List<Span> }

const digits = 12

pub fn segment_path(folder: Path, first: Size) -> Path {
  "{folder}/{first.zero_pad(digits)}.scores"
}

pub fn span_path(folder: Path, span: Span) -> Path {
  "{folder}/keep-{span.first.zero_pad(digits)}-{span.last.zero_pad(digits)}"
}

// Each list is in order. Any other files are left out, and left alone.
pub fn list(folder: Path) -> Listing {
  names = io.list_names(folder)
  Listing {
    segments: names.filter_map(name => parse_number(try name.strip_suffix(".scores"))),
    spans: names.filter_map(name => parse_span(try name.strip_prefix("keep-"))),
  }
}

fn parse_span(text: Str) -> Span? {
  (first, last) = text.cut('-')
  Span { first: try parse_number(first), last: try parse_number(try last) }
}

fn parse_number(text: Str) -> Size? {
  if text.size == digits { Size.of(try text.parse_digits(10)) } else { none }
}

// Runs `f`, while other tasks go on during its calls on files. If the task is interrupted, this
// fails as a call on `path` that was canceled, though `f` may have changed the file.
pub fn without_blocking<R: Owned, E>(path: Path, f: concurrent fn() -> R fails E) -> R {
  cores.without_blocking(f) catch cores.Interrupted(_) { fail io.error(path, :canceled) }
}
