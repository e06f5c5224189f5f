// Posts scores until the server's memory is full, and checks every reply on the way.
import net
import ./harness { ask }

// How many scores are sent before their replies are read.
pub const round_size = 1000

pub data Posting { name: Text, points: Int = 1, id: Text = "" }

// What one table has been sent, and the totals that it should have. None of its points may expire.
pub type Tally { pub readonly sent: Size = 0, pub readonly totals: Map<Text, Int> = Map() }

pub fn Tally.new() -> Tally { Tally {} }

// The name of a numbered player, when names are as long as they may be.
pub fn long_name(number: Int) -> Text { number.zero_pad(64) }

// Gives a point to each of this many players in turn, from the score with the number `first` on.
pub fn numbered_round(
  first: Size,
  name_size: Size = 64,
  players: Size = 2_000_000,
) -> List<Posting> {
  List.filled_by(round_size, i => Posting { name: ((first + i) % players).zero_pad(name_size) })
}

// Returns false if any was refused. That has to be in words, with the game still connected.
pub fn Tally.post(edit self, game: net.Conn, scores: [Posting]) -> Bool {
  replies = ask(game, scores.map(score => "score {score.name} {score.points} {score.id}\n"))
  if replies.size != scores.size { panic("a score got two replies") }
  @sent += scores.size
  for i, score in scores {
    if replies[i] == "error full" { continue }
    @totals.get_or_insert(score.name, 0) += score.points
    if replies[i] != "ok {@totals[score.name]}" { panic("a score got the wrong reply") }
  }

  not replies.has("error full")
}

// Posts rounds until a score is refused. `round` is told how many scores have been sent.
pub fn Tally.fill(edit self, game: net.Conn, round: fn(Size) -> List<Posting>) {
  while @sent < 2_000_000 {
    if not @post(game, round(@sent)) { return }
  }

  panic("the scores were never refused")
}

// Fills an empty table with numbered players.
pub fn fill_table(game: net.Conn, name_size: Size = 64, players: Size = 2_000_000) -> Tally {
  var tally = Tally()
  tally.fill(game, first => numbered_round(first, name_size, players))
  tally
}

// Those who got in, in the order that they did.
pub fn Tally.players(self) -> List<Text> { @totals.keys() }

// How many scores were sent before the round that filled the table.
pub fn Tally.room(self) -> Int { @sent - round_size }
