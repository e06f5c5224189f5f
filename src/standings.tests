fn at(time: Duration) -> MonotonicTime { MonotonicTime.distant_past() + time }

test "each award counts for exactly one period" {
  var standings = Standings(10s)
  expect standings.add("ann", 5, at(0s)) == Move { name: "ann", from: none, to: 5 }
  expect standings.add("ann", 2, at(3s)) == Move { name: "ann", from: 5, to: 7 }

  expect standings.expire_one(at(10s - 1us)) is none
  expect standings.expire_one(at(10s)) == Move { name: "ann", from: 7, to: 2 }
  expect standings.expire_one(at(10s)) is none
  expect standings.expire_one(at(13s)) == Move { name: "ann", from: 2, to: none }
  expect standings.ranking.size() == 0 and standings.tallies.is_empty()
}

test "a player with no points is in the table until their last award expires" {
  var standings = Standings(10s)
  _ = standings.add("ann", 5, at(0s))
  _ = standings.add("ann", 0, at(1s))
  expect standings.expire_one(at(10s)) == Move { name: "ann", from: 5, to: 0 }
  expect standings.ranking.size() == 1
}
