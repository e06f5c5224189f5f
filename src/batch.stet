// The new scores that one write will save. They only reach the table afterward, so each is judged
// here as if those before it were there already.
must only panic explicitly

import ./players { Score }
import ./postings { IdUse, Outcome, Posting, ScoreId, Standing }

pub type Batch {
  pub readonly postings: List<Posting> = [],
  positions: Map<ScoreId, Size> = Map(),
  points: Map<Text, Score> = Map(),  // What each player has in the batch.
}

pub fn Batch.new() -> Batch { Batch {} }

// Adds the posting if it's a new score that fits. The outcome holds once the batch is saved.
pub fn Batch.judge(edit self, posting: Posting, standing: Standing, has_room: Bool) -> Outcome {
  points_before = @points.get(posting.name) else 0
  match @use_of(posting) else standing.id_use {
    :same_score => return :counts(
      Score.of(standing.total + points_before) else panic("a total only falls between look-ups")
    )
    :other_score => return :id_used
    :unused => {}
  }

  if not has_room { return :full }
  points = points_before + posting.points
  total = Score.of(standing.total + points) else return :too_large

  @points[posting.name] = points
  if posting.id is some(id) { @positions[id] = @postings.size }
  @postings.push(posting)
  :counts(total)
}

// Returns none unless the posting's id is in the batch.
fn Batch.use_of(self, posting: Posting) -> IdUse? {
  at = try @positions.get(try posting.id)
  earlier = @postings.get(at) else panic("a position is that of a posting")
  if earlier == posting { :same_score } else { :other_score }
}
