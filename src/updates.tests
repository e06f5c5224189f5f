fn lines(rows: [(Int, Str)]) -> List<Line> { rows.map(((rank, name)) => Line { rank, name }) }

test "an update has only the rows that left, entered or changed rank" {
  shown = lines([(1, "ann"), (2, "bob"), (3, "cy")])
  expect between(shown, shown) is none
  expect between(shown, lines([(1, "ann"), (2, "dee"), (3, "bob")]))
    == Update { left: ["cy"], entered: lines([(2, "dee")]), changed: lines([(3, "bob")]) }
}

test "a view can fill and empty" {
  shown = lines([(1, "ann")])
  expect between([], []) is none
  expect between([], shown) == Update { left: [], entered: shown, changed: [] }
  expect between(shown, []) == Update { left: ["ann"], entered: [], changed: [] }
}
