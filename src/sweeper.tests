import system { FakeDisk }
import ./folder { Listing }

with Fs, Disk, FileInfo, FileControl = FakeDisk.new()

test "a sweep deletes the segments before the span, and nothing else, even on a full disk" {
  io.make_folders("data")
  for first in [1, 9, 10] { io.save(segment_path("data", first), "x") }
  io.save(span_path("data", Span { first: 1, last: 0 }), [])
  for name in ["1.scores", "keep-out"] { io.save("data/{name}", "x") }

  Fs.fullness = :full
  if each(true, false) { Disk.open.answer_next(:failed(:full)) }
  span = Span { first: 9, last: 12 }
  place = Place {
    path: "data",
    identity: io.stat("data") else never,
    span: Span { first: 1, last: 0 },
  }

  place.note(span)
  delete_old_files(Place { ..place, span })
  expect folder.list("data") == Listing { segments: [9, 10], spans: [span] }
  expect io.list_names("data").size == 5
}

test "a sweep leaves alone the files that have taken the place of the server's" {
  io.make_folders("data")
  io.save(segment_path("data", 1), "x")
  io.save(span_path("data", Span { first: 1, last: 3 }), [])
  place = Place {
    path: "data",
    identity: io.stat("data") else never,
    span: Span { first: 9, last: 12 },
  }

  expect delete_old_files(place) fails io.Error { reason: :changed, .. }
  expect io.list_names("data").size == 2
}
