// The new scores and removals that one write will save. They only reach the table afterward, so
// each is judged here as if those before it were there already.
must only panic explicitly

import ./players { Score, max_score }
import ./postings { Change, IdUse, Outcome, Posting, ScoreId, Lookup }

// What the batch does to one player. `points` are those since any removal, or none if no score is.
data Effect { is_removed: Bool = false, points: Score? = none }

pub type Batch {
  pub readonly changes: List<Change> = [],
  positions: Map<ScoreId, Size> = Map(),
  effects: Map<Text, Effect> = Map(),
}
  // No id is saved twice in one write.
  claim every at, change in @changes {
    if id_of(change) is some(id) { @positions.get(id) == at }
  }
  claim every id, at in @positions { at < @changes.size and id_of(@changes[at]) == id }
  claim every name: Text {
    every start: Score? {
      total_after(@changes, name, start) == (@effects.get(name) else Effect {}).on(start)
    }
  }

// The player's total after these changes, one by one. None means that they aren't in the table.
spec fn total_after(changes: [Change], name: Text, start: Int?) -> Int? {
  last = changes.last() else return start
  before = total_after(changes[..changes.size - 1], name, start)
  match last {
    :score(posting) if posting.name == name => (before else 0) + posting.points
    :removal(removed) if removed == name => none
    else => before
  }
}

spec fn id_of(change: Change) -> ScoreId? {
  if change is :score(posting) { posting.id } else { none }
}

// Returns the total of a player who has `start` in the table.
fn Effect.on(self, start: Score?) -> Int? {
  kept = if @is_removed { none } else { start }
  if @points is some(points) { (kept else 0) + points } else { kept }
}

pub fn Batch.new() -> Batch { Batch {} }

// Adds the posting if it's a new score that fits. The outcome holds once the batch is saved.
pub fn Batch.judge(edit self, posting: Posting, lookup: Lookup, has_room: Bool) -> Outcome {
  // A score is saved exactly if it's accepted and its id is free. So a refused one never is.
  claim @changes
    == if result is :counts(_) and is_free(posting, lookup, old @changes) {
      old @changes + [Change.score(posting)]
    } else {
      old @changes
    }

  claim if result is :counts(total) {
    total == (total_after(@changes, posting.name, lookup.total) else 0)
  }

  // A repeat is never refused, and nothing else with a used id is accepted.
  claim if is_free(posting, lookup, old @changes) {
    total = (total_after(old @changes, posting.name, lookup.total) else 0) + posting.points
    if not has_room {
      result is :full
    } else if total > max_score {
      result is :too_large
    } else {
      result is :counts(_)
    }
  } else if is_repeat(posting, lookup, old @changes) {
    result is :counts(_)
  } else {
    result is :id_used
  }

  effect = @effects.get(posting.name) else Effect {}
  before = effect.on(lookup.total) else 0
  match @use_of(posting) else lookup.id_use {
    :same_score => return :counts(fitted(before))
    :other_score => return :id_used
    :unused => {}
  }

  if not has_room { return :full }
  total = Score.of(before + posting.points) else return :too_large

  @effects[posting.name] = Effect { ..effect, points: (effect.points else 0) + posting.points }
  if posting.id is some(id) { @positions[id] = @changes.size }
  @changes.push(:score(posting))
  :counts(total)
}

// Adds the removal if the player would be in the table by then. `in_table` is their total there
// now.
pub fn Batch.judge_removal(edit self, name: Text, in_table: Score?) -> Outcome {
  claim if total_after(old @changes, name, in_table) is some(total) {
    result is :removed(taken)
      and taken == total
      and @changes == old @changes + [Change.removal(name)]
  } else {
    result is :no_such_player and @changes == old @changes
  }

  total = (@effects.get(name) else Effect {}).on(in_table) else return :no_such_player
  @effects[name] = Effect { is_removed: true }
  @changes.push(:removal(name))
  :removed(fitted(total))
}

fn fitted(total: Int) -> Score {
  Score.of(total) else panic("a total only falls between look-ups")
}

spec fn has_id_of(changes: [Change], posting: Posting) -> Bool {
  posting.id is not none and any change in changes { id_of(change) == posting.id }
}

spec fn is_free(posting: Posting, lookup: Lookup, earlier: [Change]) -> Bool {
  lookup.id_use is :unused and not has_id_of(earlier, posting)
}

spec fn is_repeat(posting: Posting, lookup: Lookup, earlier: [Change]) -> Bool {
  if has_id_of(earlier, posting) {
    earlier.has(:score(posting))
  } else {
    lookup.id_use is :same_score
  }
}

// Returns none unless the posting's id is in the batch.
fn Batch.use_of(self, posting: Posting) -> IdUse? {
  at = try @positions.get(try posting.id)
  if @changes[at] is :score(first) and first == posting { :same_score } else { :other_score }
}
