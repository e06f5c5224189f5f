import ./players { Points }
import ./postings { score_id }

const fresh = Standing { total: 0, id_use: :unused }

fn posting(name: Str, points: Points, id: Str) -> Posting {
  Posting { name, points, id: score_id("arena", id) }
}

test "an id is saved once, whether its score is in the table or earlier in the batch" {
  var batch = Batch()
  expect batch.judge(posting("ann", 5, "m1"), fresh, true) == :counts(5)
  has_room = each(true, false)
  expect batch.judge(posting("ann", 5, "m1"), fresh, has_room) == :counts(5)
  expect batch.judge(posting("ann", 6, "m1"), fresh, has_room) == :id_used
  expect batch.judge(posting("bob", 5, "m1"), fresh, has_room) == :id_used

  other = posting("cy", 1, "m2")
  expect batch.judge(other, Standing { total: max_score, id_use: :same_score }, has_room)
    == :counts(max_score)
  expect batch.judge(other, Standing { total: 0, id_use: :other_score }, has_room) == :id_used
  expect batch.postings == [posting("ann", 5, "m1")]
}

test "a score with no id is saved every time" {
  var batch = Batch()
  for total in 1..=2 {
    expect batch.judge(Posting { name: "ann", points: 1 }, fresh, true) == :counts(total)
  }
}

test "the batch counts toward a player's limit, and a refused score doesn't use up its id" {
  var batch = Batch()
  high = Standing { total: max_score - 10, id_use: :unused }
  expect batch.judge(posting("ann", 6, "m1"), high, true) == :counts(max_score - 4)
  expect batch.judge(posting("ann", 5, "m2"), high, true) == :too_large
  expect batch.judge(posting("ann", 3, "m2"), high, false) == :full
  expect batch.judge(posting("ann", 4, "m2"), high, true) == :counts(max_score)
}
