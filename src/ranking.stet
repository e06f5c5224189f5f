// The table: every player in order, with their ranks.
must only panic explicitly

import ./players { Move, Player, Score }
import ./tree { Tree, items }

pub data Row { rank: Int, name: Text, score: Score }

pub type Ranking { tree: Tree = :empty }
  claim is_in_order(items(@tree))

// Higher scores come first, and equal ones are in the order of their names.
pub spec fn is_in_order(table: [Player]) -> Bool {
  every i in 0..table.size {
    every j in i + 1..table.size {
      table[i].score > table[j].score
        or (table[i].score == table[j].score and table[i].name < table[j].name)
    }
  }
}

// Tied players share a rank, and use up the ranks below it, as in 1, 2, 2, 4.
pub spec fn rank_in(table: [Player], score: Int) -> Int {
  1 + table.count(player => player.score > score)
}

pub spec fn is_row_of(table: [Player], row: Row, player: Player) -> Bool {
  row.name == player.name and row.score == player.score and row.rank == rank_in(table, player.score)
}

// The rows are those of the table from position `start` up to `end`.
pub spec fn is_slice(table: [Player], rows: [Row], start: Int, end: Int) -> Bool {
  0 <= start <= end <= table.size
    and rows.size == end - start
    and every i, row in rows { is_row_of(table, row, table[start + i]) }
}

pub spec fn has_no_repeats(rows: [Row]) -> Bool {
  every i in 0..rows.size {
    every j in i + 1..rows.size { rows[i].name != rows[j].name }
  }
}

// `after` differs from `before` by that move, and nothing else.
pub spec fn is_move(before: [Player], after: [Player], move: Move) -> Bool {
  changes_only_mover(before, after, move) and keeps_rows_out_of_reach(before, after, move)
}

spec fn changes_only_mover(before: [Player], after: [Player], move: Move) -> Bool {
  every player: Player {
    if player.name == move.name {
      before.has(player) == (move.from == player.score)
        and after.has(player) == (move.to == player.score)
    } else {
      before.has(player) == after.has(player)
    }
  }
}

spec fn keeps_rows_out_of_reach(before: [Player], after: [Player], move: Move) -> Bool {
  (move.low() == players.below_the_table or after.size == before.size)
    and every at, player in before {
      if player.score < move.low() or player.score > move.high() {
        at < after.size
          and after[at] == player
          and rank_in(after, player.score) == rank_in(before, player.score)
      }
    }
}

pub spec fn Ranking.table(self) -> [Player] { items(@tree) }

pub fn Ranking.new() -> Ranking {
  claim result.table().size == 0

  Ranking {}
}

pub fn Ranking.size(self) -> Size {
  claim result == @table().size

  @tree.size()
}

// Returns where the player is in the table, or else where they would go.
pub fn Ranking.position(self, player: Player) -> Size {
  claim result <= @table().size
  claim every i, other in @table() { (i < result) == other.is_ahead_of(player) }

  count_ahead(@tree, player)
}

fn count_ahead(tree: Tree, player: Player) -> Size {
  proved require is_in_order(items(tree))
  claim result <= items(tree).size
  claim every i, other in items(tree) { (i < result) == other.is_ahead_of(player) }

  :node(node) = tree else return 0
  if not node.player.is_ahead_of(player) { return count_ahead(node.left, player) }
  node.left.size() + 1 + count_ahead(node.right, player)
}

pub fn Ranking.rank(self, score: Score) -> Int {
  claim result == rank_in(@table(), score)

  // No name comes before the empty one.
  1 + @position(Player { name: "", score })
}

// Returns the rows from position `start` up to `end`.
pub fn Ranking.rows(self, start: Size, end: Size) -> List<Row> {
  proved require start <= end <= @table().size
  claim is_slice(@table(), result, start, end)

  @tree.slice(start, end).map(player => @row(player))
}

pub fn Ranking.row(self, player: Player) -> Row {
  claim is_row_of(@table(), result, player)

  Row { rank: @rank(player.score), name: player.name, score: player.score }
}

pub fn Ranking.apply(edit self, move: Move) {
  proved require every player: Player {
    if player.name == move.name { @table().has(player) == (move.from == player.score) }
  }

  claim is_move((old self).table(), @table(), move)

  if move.from is some(score) { @remove(Player { name: move.name, score }) }
  if move.to is some(score) { @add(Player { name: move.name, score }) }
}

// `longer` is `shorter` with the player added in the right place.
spec fn is_insertion(shorter: [Player], longer: [Player], player: Player) -> Bool {
  longer.size == shorter.size + 1
    and every other: Player { longer.has(other) == (other == player or shorter.has(other)) }
    and every at, other in shorter {
      longer[if other.is_ahead_of(player) { at } else { at + 1 }] == other
    }
    and every at, other in longer {
      if other.is_ahead_of(player) {
        at < shorter.size and shorter[at] == other
      } else if other != player {
        at > 0 and shorter[at - 1] == other
      }
    }
    and every score: Score {
      rank_in(longer, score) == rank_in(shorter, score) + Int(player.score > score)
    }
}

fn Ranking.add(edit self, take player: Player) {
  proved require not @table().has(player)
  claim is_insertion((old self).table(), @table(), player)

  at = @position(player)
  @tree = tree.inserted(replace(edit @tree, :empty), at, player)
}

fn Ranking.remove(edit self, player: Player) {
  proved require @table().has(player)
  claim is_insertion(@table(), (old self).table(), player) and not @table().has(player)

  at = @position(player)
  @tree = tree.removed(replace(edit @tree, :empty), at).0
}
