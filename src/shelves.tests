test "each key has the value that it was last given, until it's removed" {
  var shelves = Shelves.new<Int>(each(1, 256))
  for value in 0..2000 { shelves.put("{value % 1000}", value) }
  for key in 0..1000 {
    expect not shelves.is_empty() and shelves.get("{key}") == key + 1000
    expect shelves.remove("{key}") == key + 1000 and shelves.get("{key}") is none
  }

  expect shelves.remove("0") is none and shelves.is_empty()
}
