fn at(time: Duration) -> MonotonicTime { MonotonicTime.distant_past() + time }

// Returns the moves that bring the table up to this time.
fn Standings.moves_by(edit self, time: Duration) -> List<Move> {
  @advance(at(time))
  var moves = List<Move>()
  while @is_behind() { moves.push(@expire_oldest() else continue) }
  moves
}

test "each award counts for exactly one period" {
  var standings = Standings(10s)
  expect standings.add("ann", 5, at(0s)) == Move { name: "ann", from: none, to: 5 }
  expect standings.add("ann", 2, at(3s)) == Move { name: "ann", from: 5, to: 7 }

  expect standings.moves_by(10s - 1us) == []
  expect standings.moves_by(10s) == [Move { name: "ann", from: 7, to: 2 }]
  expect standings.moves_by(13s) == [Move { name: "ann", from: 2, to: none }]
  expect standings.ranking.size() == 0 and standings.chains.is_empty()
}

test "a player with no points is in the table until their last award expires" {
  var standings = Standings(10s)
  _ = standings.add("ann", 5, at(0s))
  _ = standings.add("ann", 0, at(1s))
  expect standings.moves_by(10s) == [Move { name: "ann", from: 5, to: 0 }]
  expect standings.ranking.size() == 1
}

test "points that expire ahead of the others aren't taken again" {
  var standings = Standings(10s)
  for name in ["bob", "ann"] { _ = standings.add(name, 5, at(0s)) }
  _ = standings.add("ann", 2, at(3s))
  standings.advance(at(10s))
  expect standings.expire_player("ann") == Move { name: "ann", from: 7, to: 2 }
  expect standings.moves_by(10s) == [Move { name: "bob", from: 5, to: none }]
  expect standings.moves_by(13s) == [Move { name: "ann", from: 2, to: none }]
}

test "removed awards take nothing as they expire, even from those that came at the same time" {
  var standings = Standings(10s)
  for points in [5, 6] {
    _ = standings.add("mal", points, at(0s))
    expect standings.remove("mal") == Move { name: "mal", from: points, to: none }
    expect standings.remove("mal") is none
  }

  expect standings.add("mal", 2, at(0s)) == Move { name: "mal", from: none, to: 2 }
  _ = standings.add("mal", 1, at(3s))
  expect standings.moves_by(10s) == [Move { name: "mal", from: 3, to: 1 }]
}

test "nothing is kept of a removed player once their period has passed" {
  var standings = Standings(10s)
  for _ in 0..3 { _ = standings.add("mal", 5, at(0s)) }
  _ = standings.remove("mal")
  expect standings.ranking.size() == 0 and standings.chains.is_empty()
  expect standings.moves_by(10s) == [] and standings.ledger.size() == 0
}
