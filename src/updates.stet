// What a viewer has to be told, to get from the rows that it has to the current ones.
must only panic explicitly

import ./ranking { Row }

// A row as a viewer sees it.
pub data Line { rank: Int, name: Text }

pub data Update { left: List<Text>, entered: List<Line>, changed: List<Line> }

pub fn lines_of(take rows: List<Row>) -> List<Line> {
  claim result.size == rows.size
  claim every i, line in result { line.rank == rows[i].rank and line.name == rows[i].name }

  rows.map(row => Line { rank: row.rank, name: row.name })
}

// Returns none if there's nothing to tell.
pub fn between(shown: [Line], current: [Line]) -> Update? {
  // A viewer whose rows and ranks haven't changed gets no update, and any other viewer gets one.
  claim (result is none)
    == (every line in current { shown.has(line) }
      and every line in shown { mentions(current, line.name) })

  // An update has every row that left, entered or changed, and no others.
  claim if result is some(update) {
    every name: Text {
      update.left.has(name) == (mentions(shown, name) and not mentions(current, name))
    }
      and every line: Line {
        update.entered.has(line) == (current.has(line) and not mentions(shown, line.name))
          and update.changed.has(line)
            == (current.has(line) and mentions(shown, line.name) and not shown.has(line))
      }
  }

  left = shown.filter(line => not has_name(current, line.name)).map(line => copy line.name)
  news = current.filter(line => not shown.has(line))
  if left.is_empty() and news.is_empty() { return none }
  Update {
    left,
    entered: news.filter(line => not has_name(shown, line.name)),
    changed: news.filter(line => has_name(shown, line.name)),
  }
}

spec fn mentions(lines: [Line], name: Text) -> Bool {
  any line in lines { line.name == name }
}

fn has_name(lines: [Line], name: Str) -> Bool { lines.any(line => line.name == name) }
