// The new scores that one write will save. They only reach the table afterward, so each is judged
// here as if those before it were there already.
must only panic explicitly

import ./players { Score, max_score }
import ./postings { IdUse, Outcome, Posting, ScoreId, Standing }

pub type Batch {
  pub readonly postings: List<Posting> = [],
  positions: Map<ScoreId, Size> = Map(),
  points: Map<Text, Score> = Map(),  // What each player has in the batch.
}
  // No id is saved twice in one write.
  claim every at, posting in @postings {
    if posting.id is some(id) { @positions.get(id) == at }
  }
  claim every id, at in @positions { at < @postings.size and @postings[at].id == id }
  claim every name: Text { (@points.get(name) else 0) == points_in(@postings, name) }

spec fn points_in(postings: [Posting], name: Text) -> Int {
  postings.sum(posting => if posting.name == name { posting.points } else { 0 })
}

pub fn Batch.new() -> Batch { Batch {} }

// Adds the posting if it's a new score that fits. The outcome holds once the batch is saved.
pub fn Batch.judge(edit self, posting: Posting, standing: Standing, has_room: Bool) -> Outcome {
  // A score is saved exactly if it's accepted and its id is free. So a refused one never is.
  claim @postings
    == if result is :counts(_) and is_free(posting, standing, old @postings) {
      old @postings + [posting]
    } else {
      old @postings
    }

  claim if result is :counts(total) { total == standing.total + points_in(@postings, posting.name) }

  // A repeat is never refused, and nothing else with a used id is accepted.
  claim if is_free(posting, standing, old @postings) {
    total = standing.total + points_in(old @postings, posting.name) + posting.points
    if not has_room {
      result is :full
    } else if total > max_score {
      result is :too_large
    } else {
      result is :counts(_)
    }
  } else if is_repeat(posting, standing, old @postings) {
    result is :counts(_)
  } else {
    result is :id_used
  }

  points_before = @points.get(posting.name) else 0
  match @use_of(posting) else standing.id_use {
    :same_score => return :counts(
      Score.of(standing.total + points_before) else panic("a total only falls between look-ups")
    )
    :other_score => return :id_used
    :unused => {}
  }

  if not has_room { return :full }
  points = points_before + posting.points
  total = Score.of(standing.total + points) else return :too_large

  @points[posting.name] = points
  if posting.id is some(id) { @positions[id] = @postings.size }
  @postings.push(posting)
  :counts(total)
}

spec fn has_id_of(postings: [Posting], posting: Posting) -> Bool {
  posting.id is not none and any other in postings { other.id == posting.id }
}

spec fn is_free(posting: Posting, standing: Standing, earlier: [Posting]) -> Bool {
  standing.id_use is :unused and not has_id_of(earlier, posting)
}

spec fn is_repeat(posting: Posting, standing: Standing, earlier: [Posting]) -> Bool {
  if has_id_of(earlier, posting) { earlier.has(posting) } else { standing.id_use is :same_score }
}

// Returns none unless the posting's id is in the batch.
fn Batch.use_of(self, posting: Posting) -> IdUse? {
  at = try @positions.get(try posting.id)
  if @postings[at] == posting { :same_score } else { :other_score }
}
