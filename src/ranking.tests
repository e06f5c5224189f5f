fn ranking_of(scores: [(Str, Score)]) -> Ranking {
  require Set.of(scores.map(((name, _)) => Text(name))).size == scores.size

  var ranking = Ranking()
  for (name, score) in scores { ranking.add(Player { name, score }) }
  ranking
}

fn Ranking.show(self, start: Size, end: Size) -> Text {
  @rows(start, end).map(row => "{row.rank} {row.name}").join(", ")
}

test "tied players share a rank, and are in the same order however they arrived" {
  var scores: List<(Str, Score)> = [("dee", 1), ("cy", 5), ("bob", 5), ("ann", 0), ("eve", 9)]
  scores.swap(each(0..5), each(0..5))
  expect ranking_of(scores).show(0, 5) == "1 eve, 2 bob, 2 cy, 4 dee, 5 ann"
}

test "a slice that starts inside a tie has the tie's rank" {
  ranking = ranking_of([("ann", 9), ("bob", 5), ("cy", 5), ("dee", 5), ("eve", 1)])
  expect ranking.show(2, 5) == "2 cy, 2 dee, 5 eve"
  expect ranking.show(5, 5) == ""
}

test "removing one of a tie leaves the others" {
  var ranking = ranking_of([("ann", 5), ("bob", 5), ("cy", 5), ("dee", 1)])
  ranking.remove(Player { name: "bob", score: 5 })
  expect ranking.show(0, 3) == "1 ann, 1 cy, 3 dee"
}
