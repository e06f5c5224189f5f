// Which moves can disturb a view. A move can only change the position or the rank of a row whose
// score is in its reach, so a view needs to hear about few moves: those that reach the score of one
// of its rows, and those that could fill a place that it has empty.
must only panic explicitly

import ./players { Move, Player, below_the_table }
import ./queries { Query, shows }
import ./ranking { Row, is_in_order, is_move }

pub data Triggers { scores: List<Int>, names: List<Text> }

pub spec fn is_tripped(triggers: Triggers, move: Move) -> Bool {
  triggers.names.has(move.name)
    or any score in triggers.scores { move.low() <= score <= move.high() }
}

pub spec fn covers(triggers: Triggers, query: Query, rows: [Row]) -> Bool {
  every row in rows { triggers.scores.has(row.score) } and match query {
    :top(count) => rows.size == count or triggers.scores.has(below_the_table)
    :around(name, _) if rows.size == 0 => triggers.names.has(name)
    :around(_, radius) => rows.size == 2 * radius + 1 or triggers.scores.has(below_the_table)
    :friends(names) => every name in names {
      triggers.names.has(name) or any row in rows { row.name == name }
    }
  }
}

pub fn for_view(query: Query, rows: [Row]) -> Triggers {
  claim covers(result, query, rows)

  var triggers = Triggers { scores: rows.map(row => Int(row.score)), names: [] }
  match query {
    :top(count) => if rows.size != count { triggers.scores.push(below_the_table) }
    :around(name, _) if rows.is_empty() => triggers.names.push(name)
    :around(_, radius) => if rows.size != 2 * radius + 1 { triggers.scores.push(below_the_table) }
    :friends(names) =>
      triggers.names = names.keys().filter(name => not rows.any(row => row.name == name))
  }

  triggers
}

// A view that was right before a move is still right after it, unless the move trips a trigger.
pub proof fn untripped_view_stays_right(
  before: [Player],
  after: [Player],
  move: Move,
  query: Query,
  rows: [Row],
  triggers: Triggers,
) {
  require is_in_order(before), is_in_order(after), is_move(before, after, move)
  require shows(before, query, rows), covers(triggers, query, rows), not is_tripped(triggers, move)
  claim shows(after, query, rows)

  prove every row in rows { row.score < move.low() or row.score > move.high() }
}
