// The table: every player in order, with their ranks.
must only panic explicitly

import ./players { Player, Score }
import ./tree { Tree, items }

pub data Row { rank: Int, name: Text, score: Score }

pub type Ranking { tree: Tree = :empty }
  claim is_in_order(items(@tree))

// Higher scores come first, and equal ones are in the order of their names.
pub spec fn is_in_order(table: [Player]) -> Bool {
  every i in 0..table.size {
    every j in i + 1..table.size {
      table[i].score > table[j].score
        or (table[i].score == table[j].score and table[i].name < table[j].name)
    }
  }
}

// Tied players share a rank, and use up the ranks below it, as in 1, 2, 2, 4.
pub spec fn rank_in(table: [Player], score: Int) -> Int {
  1 + table.count(player => player.score > score)
}

pub spec fn is_row_of(table: [Player], row: Row, player: Player) -> Bool {
  row.name == player.name and row.score == player.score and row.rank == rank_in(table, player.score)
}

// The rows are those of the table from position `start` up to `end`.
pub spec fn is_slice(table: [Player], rows: [Row], start: Int, end: Int) -> Bool {
  0 <= start <= end <= table.size
    and rows.size == end - start
    and every i, row in rows { is_row_of(table, row, table[start + i]) }
}

pub spec fn Ranking.table(self) -> [Player] { items(@tree) }

pub fn Ranking.new() -> Ranking {
  claim result.table().size == 0

  Ranking {}
}

pub fn Ranking.size(self) -> Size {
  claim result == @table().size

  @tree.size()
}

// Returns where the player is in the table, or else where they would go.
pub fn Ranking.position(self, player: Player) -> Size {
  claim result <= @table().size
  claim every i, other in @table() { (i < result) == other.is_ahead_of(player) }

  count_ahead(@tree, player)
}

fn count_ahead(tree: Tree, player: Player) -> Size {
  proved require is_in_order(items(tree))
  claim result <= items(tree).size
  claim every i, other in items(tree) { (i < result) == other.is_ahead_of(player) }

  :node(node) = tree else return 0
  if not node.player.is_ahead_of(player) { return count_ahead(node.left, player) }
  node.left.size() + 1 + count_ahead(node.right, player)
}

pub fn Ranking.rank(self, score: Score) -> Int {
  claim result == rank_in(@table(), score)

  // No name comes before the empty one.
  1 + @position(Player { name: "", score })
}

// Returns the rows from position `start` up to `end`.
pub fn Ranking.rows(self, start: Size, end: Size) -> List<Row> {
  proved require start <= end <= @table().size
  claim is_slice(@table(), result, start, end)

  @tree.slice(start, end).map(player => @row(player))
}

pub fn Ranking.row(self, player: Player) -> Row {
  claim is_row_of(@table(), result, player)

  Row { rank: @rank(player.score), name: player.name, score: player.score }
}

pub fn Ranking.add(edit self, take player: Player) {
  proved require not @table().has(player)
  claim every other: Player {
    @table().has(other) == (other == player or (old self).table().has(other))
  }

  at = @position(player)
  @tree = tree.inserted(replace(edit @tree, :empty), at, player)
}

pub fn Ranking.remove(edit self, player: Player) {
  proved require @table().has(player)
  claim every other: Player {
    @table().has(other) == (other != player and (old self).table().has(other))
  }

  at = @position(player)
  @tree = tree.removed(replace(edit @tree, :empty), at).0
}
