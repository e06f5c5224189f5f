// What a viewer has to be told, to get from the rows that it has to the current ones.
must only panic explicitly

import ./ranking { Row, has_no_repeats }

// What a viewer sees of each row, besides the name.
pub type Detail = ranks | ranks_and_scores

pub data Update { left: List<Text>, entered: List<Row>, changed: List<Row> }

// The viewer couldn't tell `current` from what it's been shown.
pub spec fn looks_unchanged(shown: [Row], current: [Row], detail: Detail) -> Bool {
  every row in current { is_known(shown, row, detail) }
    and every row in shown { mentions(current, row.name) }
}

// The update has every row that left, entered or changed, and no others.
pub spec fn is_difference(update: Update, shown: [Row], current: [Row], detail: Detail) -> Bool {
  every name: Text {
    update.left.has(name) == (mentions(shown, name) and not mentions(current, name))
  }
    and every row: Row {
      update.entered.has(row) == (current.has(row) and not mentions(shown, row.name))
        and update.changed.has(row)
          == (current.has(row) and mentions(shown, row.name) and not is_known(shown, row, detail))
    }
}

// No player is in the update twice, whether in one of its lists or in two.
pub spec fn names_each_once(update: Update) -> Bool {
  every i in 0..update.left.size {
    every j in i + 1..update.left.size { update.left[i] != update.left[j] }
  }
    and has_no_repeats(update.entered)
    and has_no_repeats(update.changed)
    and every name in update.left {
      not mentions(update.entered, name) and not mentions(update.changed, name)
    }
    and every row in update.entered { not mentions(update.changed, row.name) }
}

// A client that has `shown`, and applies the update as README.md says, ends up seeing `current`.
pub spec fn leads_to(update: Update, shown: [Row], current: [Row], detail: Detail) -> Bool {
  every name: Text {
    applied = if update.left.has(name) {
      none
    } else {
      sight_of(update.entered, name, detail)
        else sight_of(update.changed, name, detail)
        else sight_of(shown, name, detail)
    }

    applied == sight_of(current, name, detail)
  }
}

// The rank that a viewer sees beside this name, and the score if it sees those.
spec fn sight_of(rows: [Row], name: Text, detail: Detail) -> (Int, Int?)? {
  row = rows[try rows.find_where(row => row.name == name)]
  (row.rank, if detail is :ranks { none } else { row.score })
}

spec fn mentions(rows: [Row], name: Text) -> Bool {
  any row in rows { row.name == name }
}

spec fn is_known(shown: [Row], row: Row, detail: Detail) -> Bool {
  any seen in shown {
    seen.name == row.name
      and seen.rank == row.rank
      and (detail is :ranks or seen.score == row.score)
  }
}

// Returns none if there's nothing to tell. Views are small, so this searches their lists.
pub fn between(shown: [Row], current: [Row], detail: Detail) -> Update? {
  proved require has_no_repeats(shown) and has_no_repeats(current)
  claim (result is none) == looks_unchanged(shown, current, detail)
  claim if result is some(update) { is_difference(update, shown, current, detail) }
  claim if result is some(update) { names_each_once(update) }
  claim if result is some(update) { leads_to(update, shown, current, detail) }

  left = shown.filter(row => not has_name(current, row.name)).map(row => copy row.name)
  news = current.filter(row => not shown.any(seen => looks_alike(seen, row, detail)))
  if left.is_empty() and news.is_empty() { return none }
  Update {
    left,
    entered: news.filter(row => not has_name(shown, row.name)),
    changed: news.filter(row => has_name(shown, row.name)),
  }
}

fn has_name(rows: [Row], name: Str) -> Bool { rows.any(row => row.name == name) }

fn looks_alike(a: Row, b: Row, detail: Detail) -> Bool {
  match detail {
    :ranks => a.rank == b.rank and a.name == b.name
    :ranks_and_scores => a == b
  }
}
