fn rows(ranks: [(Int, Str)]) -> List<Row> {
  ranks.map(((rank, name)) => Row { rank, name, score: 0 })
}

test "an update has only the rows that left, entered or changed rank" {
  detail = each(Detail.all)
  shown = rows([(1, "ann"), (2, "bob"), (3, "cy")])
  expect between(shown, shown, detail) is none
  expect between(shown, rows([(1, "ann"), (2, "dee"), (3, "bob")]), detail)
    == Update { left: ["cy"], entered: rows([(2, "dee")]), changed: rows([(3, "bob")]) }
}

test "a view can fill and empty" {
  detail = each(Detail.all)
  shown = rows([(1, "ann")])
  expect between([], [], detail) is none
  expect between([], shown, detail) == Update { left: [], entered: shown, changed: [] }
  expect between(shown, [], detail) == Update { left: ["ann"], entered: [], changed: [] }
}

test "a new score at the same rank is news only to a view with scores" {
  before = Row { rank: 1, name: "ann", score: 5 }
  after = Row { ..before, score: 6 }
  expect between([before], [after], :ranks) is none
  expect between([before], [after], :ranks_and_scores)
    == Update { left: [], entered: [], changed: [after] }
}
