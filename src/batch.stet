// The new scores that one write will save. They only reach the table afterward, so each is judged
// here as if those before it were there already.
must only panic explicitly

import ./players
import ./postings { IdUse, Outcome, Posting, ScoreId, Standing }

pub type Verdict = save | repeat | refuse(Outcome)

pub type Batch {
  pub readonly postings: List<Posting> = [],
  positions: Map<ScoreId, Size> = Map(),
  points: Map<Text, players.Score> = Map(),  // What each player has in the batch.
}

pub fn Batch.new() -> Batch { Batch {} }

// Adds the posting if it's to be saved.
pub fn Batch.judge(edit self, posting: Posting, standing: Standing, has_room: Bool) -> Verdict {
  match @use_of(posting) else standing.id_use {
    :same_score => return :repeat
    :other_score => return :refuse(:id_used)
    :unused => {}
  }

  if not has_room { return :refuse(:full) }
  points = (@points.get(posting.name) else 0) + posting.points
  if standing.total + points > players.max_score { return :refuse(:too_large) }

  @points[posting.name] = points
  if posting.id is some(id) { @positions[id] = @postings.size }
  @postings.push(posting)
  :save
}

// Returns none unless the posting's id is in the batch.
fn Batch.use_of(self, posting: Posting) -> IdUse? {
  at = try @positions.get(try posting.id)
  earlier = @postings.get(at) else panic("a position is that of a posting")
  if earlier == posting { :same_score } else { :other_score }
}
