// The three kinds of view, and which rows of the table each one shows.
must only panic explicitly

import ./players { Player }
import ./ranking { Row, has_no_repeats, is_row_of, is_slice }
import ./standings { Standings }

pub const max_rows = 101

pub type TopCount = Int where 1 <= it <= max_rows
pub type Radius = Int where 0 <= it <= max_rows / 2
pub type Friends = Set<Text> where 1 <= it.size <= max_rows

pub type Query = top(count: TopCount) | around(name: Text, radius: Radius) | friends(names: Friends)

// These rows are the query's slice of the table.
pub spec fn shows(table: [Player], query: Query, rows: [Row]) -> Bool {
  match query {
    :top(count) => is_slice(table, rows, 0, min(count, table.size))
    :around(name, radius) => shows_around(table, name, radius, rows)
    :friends(names) => shows_friends(table, names, rows)
  }
}

pub spec fn shows_around(table: [Player], name: Text, radius: Int, rows: [Row]) -> Bool {
  (rows.size == 0 or any player in table { player.name == name }) and every at, player in table {
    if player.name == name {
      is_slice(table, rows, max(at - radius, 0), min(at + radius + 1, table.size))
    }
  }
}

pub spec fn shows_friends(table: [Player], names: Set<Text>, rows: [Row]) -> Bool {
  every row in rows {
    names.has(row.name) and any player in table { is_row_of(table, row, player) }
  }
    and every player in table {
      if names.has(player.name) {
        any row in rows { row.name == player.name }
      }
    }
    and every i in 1..rows.size {
      rows[i - 1].score > rows[i].score
        or (rows[i - 1].score == rows[i].score and rows[i - 1].name < rows[i].name)
    }
}

// The most rows that a view can come to have.
pub fn Query.capacity(self) -> Int {
  claim 1 <= result <= max_rows

  match self {
    :top(count) => count
    :around(_, radius) => 2 * radius + 1
    :friends(names) => names.size
  }
}

pub fn Query.rows(self, standings: Standings) -> List<Row> {
  claim shows(standings.ranking.table(), self, result)
  claim result.size <= @capacity() and has_no_repeats(result)

  match self {
    :top(count) => standings.ranking.rows(0, min(count, standings.ranking.size()))
    :around(name, radius) => rows_around(standings, name, radius)
    :friends(names) => rows_of_friends(standings, names)
  }
}

fn rows_around(standings: Standings, name: Text, radius: Radius) -> List<Row> {
  claim shows_around(standings.ranking.table(), name, radius, result)

  score = standings.score_of(name) else return []
  at = standings.ranking.position(Player { name, score })
  spec table = standings.ranking.table()
  prove table.has(Player { name, score })
  prove every player in table {
    if player.name == name { player.score == score }
  }

  prove every i, player in table {
    if player.name == name { i == at }
  }

  standings.ranking.rows(max(at - radius, 0), min(at + radius + 1, standings.ranking.size()))
}

fn rows_of_friends(standings: Standings, names: Set<Text>) -> List<Row> {
  claim shows_friends(standings.ranking.table(), names, result) and has_no_repeats(result)

  var friends = names.filter_map(name => Player { name, score: try standings.score_of(name) })
  prove every i in 0..friends.size {
    every j in i + 1..friends.size { friends[i].name != friends[j].name }
  }

  prove every player in standings.ranking.table() {
    if names.has(player.name) { friends.has(player) }
  }

  friends.sort_with((a, b) => a.is_ahead_of(b))
  prove every i in 0..friends.size {
    every j in i + 1..friends.size { friends[i].name != friends[j].name }
  }

  prove every i in 1..friends.size { friends[i - 1].is_ahead_of(friends[i]) }
  rows = friends.map(player => standings.ranking.row(player))
  prove every friend in friends {
    any row in rows { row.name == friend.name }
  }

  rows
}
