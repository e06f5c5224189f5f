// A score or a removal as a game posts it, and what can become of it.
must only panic explicitly

import ./players { Points, Score }

// A game's id for a score, together with the game's name.
pub type ScoreId = distinct Text

// An id has no spaces, so no other game and id make the same text.
pub fn score_id(game: Str, id: Str) -> ScoreId { ScoreId("{id} {game}") }

pub data Posting { name: Text, points: Points, id: ScoreId? = none }

pub fn of_game(game: Str, name: Str, points: Points, id: Str?) -> Posting {
  Posting { name, points, id: id.map(word => score_id(game, word)) }
}

pub type Change = score(posting: Posting) | removal(name: Text)

// What a posting's id already stands for.
pub type IdUse = unused | same_score | other_score

// What the table has for a posting's player and id.
pub data Lookup { total: Score, id_use: IdUse }

pub type Outcome =
  | counts(total: Score)
  | removed(total: Score)
  | no_such_player
  | id_used
  | full
  | too_large
  | not_saved
  | in_doubt  // It may or may not have been saved.
