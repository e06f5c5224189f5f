import ./players { Score, below_the_table }

fn view(number: Size) -> ViewId { ViewId { viewer: ViewerId(1), number } }

// Views 0 to 9 each show a row with ten times that score, 10 has room, and 11 waits for cy.
fn sample() -> Index {
  var index = Index()
  for number in 0..10 {
    index.arm(view(number), Triggers { scores: [10 * number], names: [] })
  }

  index.arm(view(10), Triggers { scores: [below_the_table], names: [] })
  index.arm(view(11), Triggers { scores: [], names: ["cy"] })
  index
}

fn Index.numbers_tripped(edit self, name: Str, from: Score?, to: Score?) -> List<Size> {
  var numbers = List<Size>()
  while @trip_one(Move { name, from, to }) is some(id) { numbers.push(id.number) }
  numbers.sorted()
}

test "a move trips only the views in its reach, and only once" {
  var index = sample()
  expect index.numbers_tripped("ann", 31, 39) == []
  expect index.numbers_tripped("ann", 30, 50) == [3, 4, 5]
  expect index.numbers_tripped("ann", 65, 25) == [6]
}

test "a player who joins or leaves trips the views below, and those that wait for them" {
  var index = sample()
  expect index.numbers_tripped("ann", 5, none) == [0, 10]
  expect index.numbers_tripped("cy", none, 10) == [1, 11]
}

test "a view that's disarmed leaves nothing behind" {
  var index = sample()
  for number in 0..12 { index.disarm(view(number)) }
  expect index.armed.is_empty() and index.by_score.is_empty() and index.by_name.is_empty()
}
