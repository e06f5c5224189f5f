import ./players { Points }

// Shows the query's rows from a table of five, with a tie in the middle.
fn show(query: Query) -> Text {
  var standings = Standings(1h)
  scores: List<(Str, Points)> = [("eve", 1), ("dee", 5), ("ann", 9), ("cy", 5), ("bob", 7)]
  for (name, points) in scores {
    _ = standings.add(name, points, MonotonicTime.distant_past())
  }

  query.rows(standings).map(row => "{row.rank} {row.name}").join(", ")
}

// The top has no more rows than were asked for, even if that splits a tie.
expect show(:top(3)) == "1 ann, 2 bob, 3 cy"
expect show(:top(10)) == "1 ann, 2 bob, 3 cy, 3 dee, 5 eve"

// A view around a player is cut short at either end of the table.
expect show(:around("dee", 1)) == "3 cy, 3 dee, 5 eve"
expect show(:around("dee", 0)) == "3 dee"
expect show(:around("ann", 1)) == "1 ann, 2 bob"
expect show(:around("eve", 2)) == "3 cy, 3 dee, 5 eve"
expect show(:around("nobody", 2)) == ""

// Friends keep their ranks in the whole table.
expect show(:friends(Set.of(["eve", "nobody", "dee", "bob", "cy"]))) == "2 bob, 3 cy, 3 dee, 5 eve"
expect show(:friends(Set.of(["nobody"]))) == ""
