// The rolling period: which points still count, and the table that they add up to.
must only panic explicitly

import ./block_queue { BlockQueue }
import ./players { Move, Player, Points, Score }
import ./ranking { Ranking, is_move }
import ./trimmer { Trimmer }

// Points that a player has earned. They stop counting at `expires`.
pub data Award { name: Text, points: Points, expires: MonotonicTime }

data Tally { score: Score, award_count: Size }

pub type Standings {
  pub readonly period: Duration,
  pub readonly awards: BlockQueue<Award> = BlockQueue(),
  pub readonly ranking: Ranking = Ranking(),
  tallies: Map<Text, Tally> = Map(),
  trimmer: Trimmer = Trimmer(),
}
  // The table has everyone who has an award, with the sum of their points, and nobody else.
  claim every player: Player {
    @ranking.table().has(player) == (@tallies.get(player.name)?.score == player.score)
  }
  claim every name: Text {
    if @tallies.get(name) is some(tally) {
      tally.score == points_of(@awards.items(), name)
        and tally.award_count == count_of(@awards.items(), name)
        and tally.award_count > 0
    } else {
      count_of(@awards.items(), name) == 0
    }
  }
  claim is_oldest_first(@awards.items())

spec fn is_oldest_first(awards: [Award]) -> Bool {
  every i in 0..awards.size {
    every j in i..awards.size { awards[i].expires <= awards[j].expires }
  }
}

pub spec fn points_of(awards: [Award], name: Text) -> Int {
  awards.sum(award => if award.name == name { award.points } else { 0 })
}

pub spec fn count_of(awards: [Award], name: Text) -> Int {
  awards.count(award => award.name == name)
}

pub fn Standings.new(period: Duration) -> Standings {
  claim result.period == period and result.awards.items().size == 0

  Standings { period }
}

pub fn Standings.score_of(self, name: Str) -> Score? { @tallies.get(name)?.score }

pub fn Standings.next_expiry(self) -> MonotonicTime? { @awards.first()?.expires }

// Returns none, and changes nothing, if the player's score would be too large.
pub fn Standings.add(edit self, name: Str, points: Points, now: MonotonicTime) -> Move? {
  claim (result is none) == (points_of((old @awards).items(), name) + points > players.max_score)
  claim if result is some(move) {
    @awards.items() == (old @awards).items() + [Award { name, points, expires: now + @period }]
      and is_move((old @ranking).table(), @ranking.table(), move)
  } else {
    identical(self, old self)
  }

  expires = now + @period
  if @awards.last() is some(last) and last.expires > expires { panic("the clock never goes back") }

  before = @tallies.get(name) else Tally { score: 0, award_count: 0 }
  score = try Score.of(before.score + points)
  move = Move { name, from: @score_of(name), to: score }
  @awards.push_back(Award { name, points, expires })
  @tallies[name] = Tally { score, award_count: before.award_count + 1 }
  @ranking.apply(move)
  move
}

// Takes away the oldest award if it has expired. Returns none if none has.
pub fn Standings.expire_one(edit self, now: MonotonicTime) -> Move? {
  claim if result is some(move) {
    (old @awards).items()[0].expires <= now
      and @awards.items() == (old @awards).items()[1..]
      and is_move((old @ranking).table(), @ranking.table(), move)
  } else {
    identical(self, old self) and every award in @awards.items() { now < award.expires }
  }

  if now < try @next_expiry() { return none }
  spec before = @awards.items()
  award = @awards.pop_front() else never
  prove before == [award] + @awards.items()
  prove is_oldest_first(@awards.items())
  prove count_of(before, award.name) == 1 + count_of(@awards.items(), award.name)
  prove points_of(before, award.name) == award.points + points_of(@awards.items(), award.name)
  edit tally = @tallies.get(award.name) else never
  from = tally.score
  tally.score -= award.points
  tally.award_count -= 1
  to = if tally.award_count > 0 { tally.score } else { none }
  if to is none { @tallies.swap_remove(award.name) }
  @trimmer.trim(edit @tallies)

  move = Move { name: award.name, from, to }
  @ranking.apply(move)
  move
}
