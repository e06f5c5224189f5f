// The rolling period: which points still count, and the table that they add up to.
//
// Any number of awards may expire at once, so the table catches up with the time in steps, and one
// player can be brought up to date ahead of the rest. A removal only lets go of the player's chain.
// Their awards stay in the ledger until they expire, so it needs neither a search nor memory.
must only panic explicitly

import ./awards { Award, agree_from, is_total, without }
import ./ledger { Chain, Ledger }
import ./players { Move, Player, Points, Score }
import ./ranking { Ranking, is_move }
import ./shelves { Shelves }

// A small Map wastes more room than a large one, so a shelf has up to about a million players.
const memory_per_shelf = 256 << 20

pub type Standings {
  pub readonly period: Duration,
  pub readonly time: MonotonicTime = MonotonicTime.distant_past(),
  pub readonly ledger: Ledger = Ledger(),
  pub readonly ranking: Ranking = Ranking(),
  chains: Shelves<Chain>,

  // Every award that hasn't been removed, however old. Expiry never changes this.
  pub readonly awards: ProofOnly<List<Award>> = proof_only([]),
}
  // The table has everyone who has a chain, with the sum of its points, and nobody else.
  claim every player: Player {
    @ranking.table().has(player) == (@chains.get(player.name)?.points == player.score)
  }
  claim every name: Text {
    if @chains.get(name) is some(chain) { @ledger.has_chain(name, chain) }
  }
  // A chain has no points that were removed, and lacks only those that have expired.
  claim every name: Text {
    agree_from(@awards, @ledger.awards_from(@chains.get(name)), name, @time)
  }
  claim every method { @period == old @period }
  claim every method except [advance] { @time == old @time }
  claim every method except [add, remove] { @awards == old @awards }

// The player's score in the table is the sum of their points that still count.
pub spec fn Standings.is_current_for(self, name: Text) -> Bool {
  is_total(@score_of(name), @awards, name, @time)
}

pub spec fn Standings.is_current(self) -> Bool {
  every name: Text { @is_current_for(name) }
}

// The table has changed by just that move, if there is one.
pub spec fn has_moved(before: Standings, after: Standings, move: Move?) -> Bool {
  if move is some(made) {
    is_move(before.ranking.table(), after.ranking.table(), made)
  } else {
    identical(after.ranking, before.ranking)
  }
}

pub fn Standings.new(period: Duration, memory_limit: Size = 0) -> Standings {
  claim result.period == period and result.awards.size == 0

  Standings { period, chains: Shelves(1 + memory_limit / memory_per_shelf) }
}

pub fn Standings.score_of(self, name: Str) -> Score? { @chains.get(name)?.points }

// The table stays as it is, and so may be behind.
pub fn Standings.advance(edit self, now: MonotonicTime) {
  claim @time == now and now >= old @time and identical(@ranking, old @ranking)

  if now < @time { panic("the clock never goes back") }
  @time = now
}

pub fn Standings.is_behind(self) -> Bool {
  claim result or @is_current()

  @ledger.has_expired_award(@time)
}

// Returns none, and changes nothing, if the player's score would be too large.
pub fn Standings.add(edit self, name: Str, points: Points, arrived: MonotonicTime) -> Move? {
  claim (result is none) == (((old self).score_of(name) else 0) + points > players.max_score)
  claim if result is some(move) {
    @awards == old @awards + [Award { name, points, expires: arrived + @period }]
      and move.to == ((old self).score_of(name) else 0) + points
      and has_moved(old self, self, move)
  } else {
    identical(self, old self)
  }

  before = copy @chains.get(name)
  if (before?.points else 0) + points > players.max_score { return none }
  expires = arrived + @period
  chain = @ledger.add(name, points, expires, before)
  @awards = proof_only(@awards + [Award { name, points, expires }])
  @chains.put(name, chain)
  move = Move { name, from: before?.points, to: chain.points }
  @ranking.apply(move)
  move
}

// Takes away all of the player's awards. Returns none if they weren't in the table.
pub fn Standings.remove(edit self, name: Str) -> Move? {
  claim @awards == without(old @awards, name) and has_moved(old self, self, result)
  claim (if result is some(move) { move.from } else { none }) == (old self).score_of(name)

  // The player has no row left, and nobody else loses a point or their row.
  claim every player: Player {
    @ranking.table().has(player) == (player.name != name and (old @ranking).table().has(player))
  }

  @awards = proof_only(without(@awards, name))
  chain = try @chains.remove(name)
  move = Move { name, from: chain.points, to: none }
  @ranking.apply(move)
  move
}

// Takes away the player's awards that have expired. Returns none if that moves nobody.
pub fn Standings.expire_player(edit self, name: Str) -> Move? {
  claim @is_current_for(name) and has_moved(old self, self, result)
  claim @ledger.start == (old @ledger).start and @ledger.all == (old @ledger).all
  claim if @chains.get(name) is some(chain) { @time < @ledger.all[@ledger.oldest(chain)].expires }

  before = copy try @chains.get(name)
  rest = @ledger.shorten(name, before, @time)
  if rest == before { return none }
  match rest {
    some(chain) => @chains.put(name, chain)
    none => _ = @chains.remove(name)
  }

  move = Move { name, from: before.points, to: rest?.points }
  @ranking.apply(move)
  move
}

// Lets go of the oldest award, which has expired. Returns none if that moves nobody.
pub fn Standings.expire_oldest(edit self) -> Move? {
  proved require @is_behind()
  claim @ledger.size() == (old @ledger).size() - 1 and has_moved(old self, self, result)

  move = if @ledger.first_name() is some(name) { @expire_player(name) } else { none }
  @ledger.drop_first()
  move
}
