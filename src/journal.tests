import system { FakeDisk }
import ./postings { Posting, score_id }
import ./sweeper
import ./turns { Turns }

with Fs, Disk, FileInfo, FileControl = FakeDisk.new(), Turns = turns.new()

// Scores count for 10 s.
fn mark(seconds: Int) -> Mark {
  Mark { time: 1s * seconds, date: Moment.epoch(), period: 10s, cutoff: 1s * (seconds - 10) }
}

// A name that begins with "-" stands for that player's removal.
fn change_for(name: Str) -> Change {
  if name.strip_prefix("-") is some(removed) { return :removal(removed) }
  :score(Posting { name, points: 1, id: score_id("arena", name) })
}

fn name_for(change: Change) -> Text {
  match change {
    :score(posting) => posting.name
    :removal(name) => "-{name}"
  }
}

fn Journal.add(edit self, name: Str, seconds: Int = 0) {
  @append(mark(seconds), [change_for(name)], memory_limit: 100 << 20)
}

fn Journal.sweep(edit self, seconds: Int) {
  span = @expire(mark(seconds))
  sweeper.delete_old_files(@inventory.note_span(span))
}

// Each run gets a segment of its own.
fn save_runs(runs: [List<Text>]) {
  for names in runs {
    var journal = open("data")
    for name in names { journal.add(name) }
    journal.sweep(0)
  }
}

fn saved_names(seconds: Int = 0) -> List<Text> {
  var names = List<Text>()
  open("data").replay(mark(seconds), record => names.extend(record.changes().map(name_for)))
  names
}

fn file_of(first: Size) -> Text { "data/{first.zero_pad(12)}.scores" }

test "records read back in order, after any number of runs" {
  save_runs([["a", "b"], [], ["c"], ["d"]])
  Disk.restart(each(0..5))
  expect saved_names() == ["a", "b", "c", "d"]
}

test "only one server has the folder at a time" {
  _journal = open("data")
  expect open("data") fails OpenError.in_use
}

test "a last write that was cut short is dropped, and the next takes its place" {
  save_runs([["a", "b"]])
  (lost, zeros) = (each(1, 20, 60), each(0, 4096))
  data = io.read(segment_path("data", 1))
  io.save(segment_path("data", 1), data[..data.size - lost] + List.filled(zeros, u8(0)))
  save_runs([["c"]])
  expect saved_names() == ["a", "c"]
}

test "a changed byte is found anywhere before the last write" {
  var journal = open("data")
  for name in ["a", "b"] { journal.add(name) }
  size = journal.size
  journal.add("c")
  _ = take journal
  for at in 0..size {
    Fs.files[file_of(1)][at] ^= 1
    expect open("data") fails OpenError.damaged(_, _)
    Fs.files[file_of(1)][at] ^= 1
  }

  expect saved_names() == ["a", "b", "c"]
}

test "a file that's missing, emptied or swapped is found" {
  save_runs([["a", "b"], ["c", "d"], ["e", "f"]])
  file = file_of(each(1, 3, 5))
  match each(0..4) {
    0 => io.remove("data/{file.trim_prefix("data/")}")
    1 => Fs.files[file] = []
    2 => Fs.files[file] = copy Fs.files[if file == file_of(1) { file_of(3) } else { file_of(1) }]
    else => io.remove(span_path("data", Span { first: 1, last: 6 }))
  }

  before = copy Fs.files
  expect open("data") fails OpenError.damaged(_, _)
  expect Fs.files == before
}

test "the newest file is missed even if it had just one record" {
  save_runs([["a"], ["b"]])
  io.remove(segment_path("data", 2))
  expect open("data") fails OpenError.damaged(_, _)
}

test "a record that failed is never found, unless it was in doubt" {
  var journal = open("data")
  journal.add("a")
  (fullness, failing_syncs, is_certain) = each<(system.FakeDiskFullness, Int, Bool)>(
    (:filling, 0, true),
    (:not_full, 1, true),
    (:not_full, 9, false),
  )
  Fs.fullness = fullness
  Fs.failing_syncs = failing_syncs
  expect journal.add("b") fails NotSaved(failure) and failure.is_certain == is_certain
  expect journal.is_in_doubt(change_for("b")) == not is_certain

  Fs.fullness = :not_full
  Fs.failing_syncs = 0
  goes_on = each(true, false)
  if goes_on { journal.add("c") }
  _ = take journal
  Disk.restart(each(0..5))
  names = saved_names()
  if goes_on {
    expect names == ["a", "c"]
  } else {
    expect names == ["a"] or (not is_certain and names == ["a", "b"])
  }
}

test "a record that reads back after a failed sync is in doubt until it's saved again" {
  var first_run = open("data")
  first_run.add("a")
  Fs.failing_syncs = 9
  expect first_run.add("b") fails NotSaved { is_certain: false, .. }
  _ = take first_run
  Fs.failing_syncs = 0

  var second_run = open("data")
  expect second_run.is_in_doubt(change_for("b"))
  second_run.add("c")
  expect not second_run.is_in_doubt(change_for("b"))
  _ = take second_run
  Disk.restart(each(0..5))
  expect saved_names() == ["a", "b", "c"]
}

test "a segment goes once its last score has expired" {
  var journal = open("data")
  for seconds in [0, 9, 10, 19, 20] { journal.add("{seconds}", seconds) }
  expect journal.expire(mark(18)) == Span { first: 1, last: 5 }
  journal.sweep(20)
  _ = take journal
  expect folder.list("data").segments == [3, 5] and saved_names(20) == ["19", "20"]
}

test "a removal is kept for a period, and so outlasts the scores that it took away" {
  save_runs([["a"]])
  var journal = open("data")
  journal.add("-a", 5)
  journal.add("a", 5)
  journal.add("-a", 6)
  _ = take journal
  expect saved_names(9) == ["a", "-a", "a", "-a"] and saved_names(15) == ["-a"]
  expect saved_names(16) == []
}

test "a removal whose sync failed is in doubt, even after a restart, until it's saved again" {
  var first_run = open("data")
  first_run.add("a")
  Fs.failing_syncs = 9
  expect first_run.add("-a") fails NotSaved { is_certain: false, .. }
  expect first_run.is_in_doubt(:removal("a")) and not first_run.is_in_doubt(:removal("b"))
  _ = take first_run
  Fs.failing_syncs = 0

  var second_run = open("data")
  expect second_run.is_in_doubt(:removal("a"))
  second_run.add("c")
  expect not second_run.is_in_doubt(:removal("a"))
  _ = take second_run
  Disk.restart(each(0..5))
  expect saved_names() == ["a", "-a", "c"]
}

test "in a large folder, an older file that's overwritten is found within a few checks" {
  save_runs(List.filled_by(20, i => ["{i}"]))
  var journal = open("data")
  journal.add("a")
  Fs.write_file(file_of(each(1, 10, 20)), "x")
  for _ in 0..6 {
    journal.inventory.check() catch _ {}
  }

  expect journal.add("b") fails NotSaved { is_certain: true, .. }
}
