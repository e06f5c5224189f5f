// The saved records: reading them back, and adding one at a time.
//
// No saved byte is ever changed. A segment ends where the next one begins, whatever else is in its
// file. So a write that went wrong is undone by starting a segment with its number.
must only panic explicitly

import file_changes
import io
import ./folder { Span, segment_path, span_path }
import ./inventory { Inventory }
import ./postings { Change, ScoreId }
import ./records { Record }
import ./timeline { Mark }

// Space is given back a segment at a time.
const segment_size = 1 << 20

// A server that has just been killed may hold its lock a little longer.
const lock_wait = 1s

// `last_arrival` is that of the latest score or removal in this segment or an earlier one.
data Segment { first: Size, last_arrival: Duration? }

// What has to be done before another record is added.
type Repair =
  | start_segment
  | move_to_segment(last: Record)  // Its write may have failed to sync, and would still read back.

// The scores and removals of a write that may or may not outlast a power cut.
data Doubts { ids: Set<ScoreId> = Set(), removed: Set<Text> = Set() }

pub type Journal {
  pub readonly path: Path,
  pub inventory: Inventory,
  segments: List<Segment> = [],
  last_number: Size,
  pub readonly last_mark: Mark? = none,
  size: Size = 0,                   // of the newest segment
  first_arrival: Duration? = none,  // in the newest segment
  repair: Repair? = none,
  doubts: Doubts = Doubts {},  // They last until the repair.
}

pub type OpenError = in_use | damaged(path: Text, problem: Literal)

OpenError is Shown {
  fn text(self) -> LogLine {
    match self {
      :in_use => "the data folder is in use by another server"
      :damaged(path, problem) => "the data folder is damaged: {path} {problem}"
    }
  }
}

// ## Reading

// Locks the folder, and checks all of it. No record is changed or deleted.
pub fn open(path: Path) -> Journal {
  io.make_folders(path)
  lock = io.lock(path, lock_wait) catch io.Error { reason: :busy, .. } { fail OpenError.in_use }
  _ = file_changes.remove_temps(path)
  if is_new(path) {
    io.save(segment_path(path, 1), [])
    io.save(span_path(path, Span { first: 1, last: 0 }), [])
  }

  io.sync(path)  // The last server may have left a name that isn't saved.
  listing = folder.list(path)
  span = listing.spans.last() else fail OpenError.damaged("{path}", "has no file named keep-…")
  firsts = listing.segments.filter(first => first >= span.first)
  last_number = Size.of(span.first - 1) else fail damage(path, span.first, "is misnamed")
  if firsts.first() != span.first { fail damage(path, span.first, "is missing") }

  found = Inventory(lock, path, span, firsts)
  var journal = Journal { path, inventory: found, last_number, repair: :start_segment }
  var is_cut_short = false
  for at, first in firsts {
    journal.note_segment(first)
    is_cut_short = read_segment(path, first, firsts.get(at + 1), record => {
      journal.note_record(record)
      if at == firsts.size - 1 and record.number > span.last {
        journal.repair = :move_to_segment(record)
      }
    })
  }

  // The last write may have been cut short, but no other, and its file has to be there.
  has_begun_next = is_cut_short or journal.newest() == journal.next_number()
  if journal.last_number + Int(has_begun_next) < span.last {
    fail OpenError.damaged("{path}", "has lost its last records")
  }

  if journal.repair is some(:move_to_segment(record)) {
    journal.doubts = doubts_of((copy record).changes())
  }

  journal
}

// A folder is also new if a crash cut its making short.
fn is_new(path: Path) -> Bool {
  listing = folder.list(path)
  listing.spans.is_empty()
    and (listing.segments.is_empty()
      or (listing.segments == [1] and io.stat(segment_path(path, 1))?.size == 0))
}

fn damage(path: Path, first: Size, problem: Literal) -> OpenError {
  :damaged("{segment_path(path, first)}", problem)
}

// `end` is the next segment's first record, if there's a next. Returns whether there's anything
// else in the file.
fn read_segment<E>(path: Path, first: Size, end: Size?, visit: fn(take Record) fails E) -> Bool {
  data = io.read(segment_path(path, first))
  var rest = data[..], number = first
  while number != end {
    match records.decode(rest) {
      :whole(record, size) if record.number == number => {
        visit(record)
        rest = rest[size..]
        number += 1
      }
      :unknown => fail damage(path, first, "has a record that this build can't read")
      :broken if end is none and not records.has_later_record(rest, number) => break
      :broken if rest.is_empty() =>
        fail damage(path, first, "is cut short, or the next file is missing")
      :broken | :whole(_, _) => fail damage(path, first, "has a bad record")
    }
  }

  not rest.is_empty()
}

// Calls `visit` with each record whose scores still count, oldest first. A removal is no older than
// the scores that it took away, so it's never left out while they're not.
pub fn Journal.replay<E>(self, now: Mark, visit: fn(take Record) fails E) {
  for at, segment in @segments {
    if not segment.has_live_scores(now) { continue }
    _ = read_segment(@path, segment.first, @segments.get(at + 1)?.first, record => {
      if now.counts(record.mark.time) { visit(record) }
    })
  }
}

fn Segment.has_live_scores(self, now: Mark) -> Bool {
  @last_arrival is some(arrived) and now.counts(arrived)
}

fn Journal.note_segment(edit self, first: Size) {
  if @segments.last()?.first != first {
    @segments.push(Segment { first, last_arrival: @segments.last()?.last_arrival })
  }

  (@size, @first_arrival) = (0, none)
}

fn Journal.note_record(edit self, record: Record) {
  (@last_number, @last_mark) = (record.number, record.mark)
  if record.is_empty() { return }
  edit newest = @segments.last() else panic("a record is in a segment")
  newest.last_arrival = record.mark.time
  @first_arrival = @first_arrival else record.mark.time
}

fn doubts_of(changes: [Change]) -> Doubts {
  var doubts = Doubts {}
  for change in changes {
    match change {
      :score(posting) => if posting.id is some(id) { doubts.ids.add(id) }
      :removal(name) => doubts.removed.add(name)
    }
  }

  doubts
}

// ## Writing

// Unless `is_certain`, a restart may find the record all the same.
pub data NotSaved { cause: io.Error, is_certain: Bool }

pub fn NotSaved.is_folder_changed(self) -> Bool { @cause.reason is :changed }

// Returns once the record would survive a power cut. Other tasks run meanwhile.
pub fn Journal.append(edit self, mark: Mark, changes: [Change], memory_limit: Int) fails NotSaved {
  // A record of just these was written, and then synced.
  claim if succeeds {
    last records.encode(saved) returned bytes
      and saved.mark == mark
      and saved.changes() == changes
      and last write(_, _, written, _) returned _
      and written == bytes
  }

  @prepare(mark) catch cause { fail NotSaved { cause, is_certain: true } }

  record = Record(@next_number(), mark, changes, memory_limit)
  data = records.encode(record)
  is_new = @is_segment_done(mark)
  (first, at) = if is_new { (record.number, 0) } else { (@newest(), @size) }
  path = segment_path(@path, first)
  written = write(path, at, data, @inventory.segments.get(first)) catch failure {
    fail @recover(failure, first, at, changes)
  }

  @inventory.note_written(first, written)
  if is_new { @note_segment(first) }
  @note_record(record)
  @size += data.size
}

// Deals with a write of these changes that failed, at that place in the segment `first`. Returns
// the failure as it then stands, which is certain if the write has been undone.
fn Journal.recover(
  edit self,
  take failure: NotSaved,
  first: Size,
  at: Size,
  changes: [Change],
) -> NotSaved {
  // The file wasn't the server's, so nothing was written.
  if failure.is_certain and failure.is_folder_changed() { return failure }

  @repair = :start_segment
  @inventory.note_attempt(first, least_size: at)
  @inventory.check() catch _ {}  // This sees what's left of the write.
  if failure.is_certain { return failure }

  // The whole record may be there, and counts until another segment starts with its number.
  @doubts = doubts_of(changes)
  @mend() catch _ { return failure }
  NotSaved { ..failure, is_certain: true }
}

// No file is started until the whole folder has been checked.
fn Journal.prepare(edit self, mark: Mark) fails io.Error {
  @mend()
  if @is_segment_done(mark) { @inventory.check() } else { @inventory.check_if_due() }
}

fn Journal.next_number(self) -> Size { Size.of(@last_number + 1) else panic("the count fits") }

fn Journal.newest(self) -> Size {
  @segments.last()?.first else panic("there's always a segment")
}

// The newest segment is never deleted, so another is started once it has expired scores.
pub fn Journal.is_segment_done(self, now: Mark) -> Bool {
  @size >= segment_size or (@first_arrival is some(arrived) and not now.counts(arrived))
}

// The file is opened each time, so that nothing is added to one that has been deleted or replaced.
// `left` is how it was left, or none if it's new. Returns how it's left now.
fn write(path: Path, at: Size, data: [u8], left: io.Stat?) -> io.Stat fails NotSaved {
  claim if succeeds { io.File.sync returned _ }
  claim before io.File.sync(_) { io.File.write_at(at: at, data: data) returned _ }

  folder.without_blocking(path, () => {
    file = inventory.open_as_left(path, left) catch cause {
      fail NotSaved { cause, is_certain: true }
    }

    file.write_at(at, data) catch cause {
      // Part of a record never counts.
      fail NotSaved { cause, is_certain: (file.size() < at + data.size) catch _ { false } }
    }

    {
      file.sync()
      file.stat()
    } catch cause {
      fail NotSaved { cause, is_certain: false }
    }
  }) catch io.Error(interruption) {
    fail NotSaved { cause: interruption, is_certain: false }
  }
}

// Fails, and changes nothing, if the folder isn't as this server left it.
fn Journal.mend(edit self) fails io.Error {
  repair = copy @repair else return
  @inventory.check()
  (first, data) = match repair {
    :start_segment => (@next_number(), List<u8>())
    :move_to_segment(last) => (last.number, records.encode(last))
  }

  path = segment_path(@path, first)
  @inventory.note_attempt(first, least_size: 0)
  folder.without_blocking(path, () => io.save(path, data))
  @inventory.check()
  @note_segment(first)
  if repair is :move_to_segment(last) { @note_record(last) }
  (@size, @repair, @doubts) = (data.size, none, Doubts {})
}

// Whether a score with the same id, or a removal of the same player, may or may not be saved.
pub fn Journal.is_in_doubt(self, change: Change) -> Bool {
  match change {
    :score(posting) => posting.id is some(id) and @doubts.ids.has(id)
    :removal(name) => @doubts.removed.has(name)
  }
}

// Forgets the segments whose scores have all expired, and returns the span that's left.
pub fn Journal.expire(edit self, now: Mark) -> Span {
  while @segments.size > 1 and not @segments[0].has_live_scores(now) { _ = @segments.remove(0) }
  oldest = @segments.first() else panic("there's always a segment")
  last = Size.of(@last_number - Int(@repair is some(:move_to_segment(_))))
    else panic("records are numbered from 1")
  Span { first: oldest.first, last }
}
