const ann = Row { rank: 3, name: "ann", score: 9 }
const bob = Row { rank: 4, name: "bob", score: 5 }

// A view that's full only needs to hear about the scores of its rows.
expect for_view(:top(2), [ann, bob]) == Triggers { scores: [9, 5], names: [] }
expect for_view(:around("ann", 0), [ann]) == Triggers { scores: [9], names: [] }

// One with room to spare also hears about anyone who joins the table.
expect for_view(:top(2), [ann]).scores == [9, below_the_table]
expect for_view(:around("bob", 1), [ann, bob]).scores == [9, 5, below_the_table]

// A player who isn't in the table is waited for by name.
expect for_view(:around("cy", 1), []) == Triggers { scores: [], names: ["cy"] }
expect for_view(:friends(Set.of(["bob", "cy"])), [bob]) == Triggers { scores: [5], names: ["cy"] }
