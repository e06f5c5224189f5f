// What the rest of the program knows about a player.

pub const max_points = 1_000_000_000

// A client that keeps its numbers in floats can still hold any score exactly.
pub const max_score = (1 << 53) - 1

// What one result is worth.
pub type Points = Int where 0 <= it <= max_points

// The sum of a player's points.
pub type Score = Int where 0 <= it <= max_score

pub data Player { name: Text, score: Score }

// The order of the table. Ties go by name, so their order doesn't depend on who scored first.
pub fn Player.is_ahead_of(self, other: Player) -> Bool {
  @score > other.score or (@score == other.score and @name < other.name)
}

// One change to the table. A score of none means that the player isn't in it.
pub data Move { name: Text, from: Score?, to: Score? }

// In the reach of a move, a player who isn't in the table counts as having this score.
pub const below_the_table = -1

// A move's reach is the scores from `low` to `high`. It can't disturb a row outside of that.
pub fn Move.low(self) -> Int { min(@from else below_the_table, @to else below_the_table) }

pub fn Move.high(self) -> Int { max(@from else below_the_table, @to else below_the_table) }
