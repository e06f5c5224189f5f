import ./postings { score_id }

const fresh = Standing { total: 0, id_use: :unused }

fn posting(name: Str, points: players.Points, id: Str) -> Posting {
  Posting { name, points, id: score_id("arena", id) }
}

test "an id is saved once, whether its score is in the table or earlier in the batch" {
  var batch = Batch()
  expect batch.judge(posting("ann", 5, "m1"), fresh, true) == :save
  has_room = each(true, false)
  expect batch.judge(posting("ann", 5, "m1"), fresh, has_room) == :repeat
  expect batch.judge(posting("ann", 6, "m1"), fresh, has_room) == :refuse(:id_used)
  expect batch.judge(posting("bob", 5, "m1"), fresh, has_room) == :refuse(:id_used)

  other = posting("cy", 1, "m2")
  expect batch.judge(other, Standing { total: players.max_score, id_use: :same_score }, has_room)
    == :repeat
  expect batch.judge(other, Standing { total: 0, id_use: :other_score }, has_room)
    == :refuse(:id_used)
  expect batch.postings == [posting("ann", 5, "m1")]
}

test "a score with no id is saved every time" {
  var batch = Batch()
  for _ in 0..2 {
    expect batch.judge(Posting { name: "ann", points: 1 }, fresh, true) == :save
  }
}

test "the batch counts toward a player's limit, and a refused score doesn't use up its id" {
  var batch = Batch()
  high = Standing { total: players.max_score - 10, id_use: :unused }
  expect batch.judge(posting("ann", 6, "m1"), high, true) == :save
  expect batch.judge(posting("ann", 5, "m2"), high, true) == :refuse(:too_large)
  expect batch.judge(posting("ann", 3, "m2"), high, false) == :refuse(:full)
  expect batch.judge(posting("ann", 4, "m2"), high, true) == :save
}
