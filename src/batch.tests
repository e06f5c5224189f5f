import ./players { Points }
import ./postings { score_id }

const fresh = Lookup { total: 0, id_use: :unused }

fn posting(name: Str, points: Points, id: Str) -> Posting {
  Posting { name, points, id: score_id("arena", id) }
}

test "an id is saved once, whether its score is in the table or earlier in the batch" {
  var batch = Batch()
  expect batch.judge(posting("ann", 5, "m1"), fresh, true) == :counts(5)
  has_room = each(true, false)
  expect batch.judge(posting("ann", 5, "m1"), fresh, has_room) == :counts(5)
  expect batch.judge(posting("ann", 6, "m1"), fresh, has_room) == :id_used
  expect batch.judge(posting("bob", 5, "m1"), fresh, has_room) == :id_used

  other = posting("cy", 1, "m2")
  expect batch.judge(other, Lookup { total: max_score, id_use: :same_score }, has_room)
    == :counts(max_score)
  expect batch.judge(other, Lookup { total: 0, id_use: :other_score }, has_room) == :id_used
  expect batch.changes == [Change.score(posting("ann", 5, "m1"))]
}

test "a score with no id is saved every time" {
  var batch = Batch()
  for total in 1..=2 {
    expect batch.judge(Posting { name: "ann", points: 1 }, fresh, true) == :counts(total)
  }
}

test "the batch counts toward a player's limit, and a refused score doesn't use up its id" {
  var batch = Batch()
  high = Lookup { total: max_score - 10, id_use: :unused }
  expect batch.judge(posting("ann", 6, "m1"), high, true) == :counts(max_score - 4)
  expect batch.judge(posting("ann", 5, "m2"), high, true) == :too_large
  expect batch.judge(posting("ann", 3, "m2"), high, false) == :full
  expect batch.judge(posting("ann", 4, "m2"), high, true) == :counts(max_score)
}

test "a removal takes what's in the table and earlier in the batch, and leaves the ids" {
  var batch = Batch()
  high = Lookup { total: max_score - 5, id_use: :unused }
  expect batch.judge(posting("mal", 5, "m1"), high, true) == :counts(max_score)
  expect batch.judge_removal("mal", high.total) == :removed(max_score)
  expect batch.judge_removal("mal", high.total) == :no_such_player
  expect batch.judge(posting("mal", 5, "m1"), high, true) == :counts(0)
  expect batch.judge(posting("mal", 1, "m0"), Lookup { ..high, id_use: :same_score }, true)
    == :counts(0)
  expect batch.judge_removal("mal", high.total) == :no_such_player
  expect batch.judge(posting("mal", 9, "m2"), high, true) == :counts(9)
  expect batch.changes
    == [Change.score(posting("mal", 5, "m1")), :removal("mal"), :score(posting("mal", 9, "m2"))]
}

test "a player with 0 points can be removed, but not one whose only score was refused" {
  var batch = Batch()
  expect batch.judge_removal("ann", 0) == :removed(0)
  expect batch.judge(posting("zed", 0, "m1"), fresh, false) == :full
  expect batch.judge_removal("zed", none) == :no_such_player
  expect batch.judge(posting("zed", 0, "m1"), fresh, true) == :counts(0)
  expect batch.judge_removal("zed", none) == :removed(0)
}
