import ./postings { score_id }

fn at(time: Duration) -> MonotonicTime { MonotonicTime.distant_past() + time }

fn posting(name: Str, points: Points, game: Str = "arena", id: Str = "m1") -> Posting {
  Posting { name, points, id: score_id(game, id) }
}

test "an id stands for one game's score, until that expires" {
  var receipts = Receipts()
  receipts.add(posting("ann", 5), at(10s))
  late = at(10s - 1us)
  receipts.expire(late, 1)
  expect receipts.use_of(posting("ann", 5), late) == :same_score
  expect receipts.use_of(posting("ann", 6), late) == :other_score
  expect receipts.use_of(posting("bob", 5), late) == :other_score
  expect receipts.use_of(posting("ann", 5, game: "kart"), late) == :unused
  expect receipts.use_of(posting("ann", 5, id: "M1"), late) == :unused
  expect receipts.use_of(Posting { name: "ann", points: 5 }, late) == :unused
  expect receipts.use_of(posting("ann", 5), at(10s)) == :unused
}

test "an id that's used again outlasts its first use" {
  var receipts = Receipts()
  receipts.add(posting("ann", 5), at(10s))
  receipts.add(posting("bob", 1), at(20s))
  receipts.expire(at(15s), 2)
  expect receipts.use_of(posting("bob", 1), at(15s)) == :same_score
}

test "nothing is kept of ids that have expired" {
  var receipts = Receipts()
  for i in 0..3000 { receipts.add(posting("ann", 1, id: "{i}"), at(1s * i)) }
  receipts.expire(at(3000s), 3000)
  expect receipts.oldest_first.size == 0 and receipts.by_id.is_empty()
}

expect score_id("b c", "a") != score_id("c", "ab") and score_id("ab", "c") != score_id("b", "ca")
