// The state that all connections share. It's edited in place, where a panic would end the process,
// so the guards here and in the modules below it are proved.
must only panic explicitly

import ./players { Points, Score }

pub shared port Hub = State { add_score }

pub type State { scores: Map<Text, Score> = Map() }

pub fn new() -> State { State {} }

// Returns the player's new score, or none if it would be too large.
pub fn State.add_score(edit self, name: Str, points: Points) -> Score? {
  score = try Score.of((@scores.get(name) else 0) + points)
  @scores[name] = score
  score
}
