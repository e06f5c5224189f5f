// The rolling period: which points still count, and the table that they add up to.
//
// Finding a removed player's awards would mean reading the whole queue. So they stay in it, and
// count for nothing, until they expire.
must only panic explicitly

import sorted { SortedMap }
import ./block_queue { BlockQueue }
import ./players { Move, Player, Points, Score }
import ./ranking { Ranking, is_move }
import ./shelves { Shelves }

// Points that a player has earned. They stop counting at `expires`.
pub data Award { name: Text, points: Points, expires: MonotonicTime }

data Tally { score: Score, award_count: Size }

// How many of each player's oldest awards in the queue have been removed. An entry takes about the
// room that its removal frees, and unlike a Map this never doubles, so it can grow when memory is
// full.
type Removed = SortedMap<Text, Size>

pub type Standings {
  pub readonly period: Duration,
  pub readonly queue: BlockQueue<Award> = BlockQueue(),
  pub readonly ranking: Ranking = Ranking(),
  tallies: Shelves<Tally> = Shelves(),
  removed: Removed = SortedMap(),
}
  // The table has everyone who has an award, with the sum of their points, and nobody else.
  claim every player: Player {
    @ranking.table().has(player) == (@tallies.get(player.name)?.score == player.score)
  }
  claim every name: Text {
    if @tallies.get(name) is some(tally) {
      tally.score == points_of(@awards(), name)
        and tally.award_count == count_of(@awards(), name)
        and tally.award_count > 0
    } else {
      count_of(@awards(), name) == 0
    }
  }
  claim @removed.is_valid() and every name: Text {
    if @removed.get(name) is some(count) { 0 < count <= count_of(@queue.items(), name) }
  }
  claim is_oldest_first(@queue.items())

// The awards that count: all that are in the queue, but for those that have been removed.
pub spec fn Standings.awards(self) -> [Award] { unremoved(@queue.items(), @removed) }

spec fn unremoved(queue: [Award], removed: Removed) -> [Award] {
  claim result.size <= queue.size
  claim every award in result { queue.has(award) }
  claim if is_oldest_first(queue) { is_oldest_first(result) }
  claim every name: Text {
    count_of(result, name) == max(count_of(queue, name) - removed_count(removed, name), 0)
  }

  last = queue.last() else return []
  earlier = queue[..queue.size - 1]
  is_removed = count_of(earlier, last.name) < removed_count(removed, last.name)
  unremoved(earlier, removed) + if is_removed { [] } else { [last] }
}

spec fn removed_count(removed: Removed, name: Text) -> Int { removed.get(name) else 0 }

spec fn differs_only_for(before: Removed, after: Removed, name: Text) -> Bool {
  every other: Text {
    other == name or removed_count(after, other) == removed_count(before, other)
  }
}

proof fn removing_leaves_the_others(queue: [Award], before: Removed, after: Removed, name: Text) {
  require differs_only_for(before, after, name), removed_count(after, name) >= count_of(queue, name)
  claim unremoved(queue, after) == without(unremoved(queue, before), name)

  if queue.size > 0 {
    removing_leaves_the_others(queue[..queue.size - 1], before, after, name)
  }
}

proof fn dropping_leaves_the_rest(first: Award, rest: [Award], before: Removed, after: Removed) {
  require differs_only_for(before, after, first.name)
  require removed_count(after, first.name) == max(removed_count(before, first.name) - 1, 0)
  claim unremoved([first] + rest, before)
    == (if removed_count(before, first.name) > 0 { [] } else { [first] }) + unremoved(rest, after)

  if rest.size > 0 {
    earlier = rest[..rest.size - 1]
    dropping_leaves_the_rest(first, earlier, before, after)
    prove ([first] + rest)[..rest.size] == [first] + earlier
  }
}

spec fn is_oldest_first(awards: [Award]) -> Bool {
  every i in 0..awards.size {
    every j in i..awards.size { awards[i].expires <= awards[j].expires }
  }
}

pub spec fn points_of(awards: [Award], name: Text) -> Int {
  awards.sum(award => if award.name == name { award.points } else { 0 })
}

pub spec fn count_of(awards: [Award], name: Text) -> Int {
  awards.count(award => award.name == name)
}

// It's the sum of the player's points, or none if they have no award.
pub spec fn is_total(total: Score?, awards: [Award], name: Text) -> Bool {
  (total is none) == (count_of(awards, name) == 0) and (total else 0) == points_of(awards, name)
}

pub spec fn without(awards: [Award], name: Text) -> [Award] {
  awards.filter(award => award.name != name)
}

pub fn Standings.new(period: Duration) -> Standings {
  claim result.period == period and result.awards().size == 0

  Standings { period }
}

pub fn Standings.score_of(self, name: Str) -> Score? { @tallies.get(name)?.score }

pub fn Standings.next_expiry(self) -> MonotonicTime? { @queue.first()?.expires }

// Returns none, and changes nothing, if the player's score would be too large.
pub fn Standings.add(edit self, name: Str, points: Points, now: MonotonicTime) -> Move? {
  claim (result is none) == (points_of((old self).awards(), name) + points > players.max_score)
  claim if result is some(move) {
    @awards() == (old self).awards() + [Award { name, points, expires: now + @period }]
      and is_move((old @ranking).table(), @ranking.table(), move)
  } else {
    identical(self, old self)
  }

  expires = now + @period
  if @queue.last() is some(last) and last.expires > expires { panic("the clock never goes back") }

  before = @tallies.get(name) else Tally { score: 0, award_count: 0 }
  score = try Score.of(before.score + points)
  move = Move { name, from: @score_of(name), to: score }
  @queue.push_back(Award { name, points, expires })
  @tallies.put(name, Tally { score, award_count: before.award_count + 1 })
  @ranking.apply(move)
  move
}

// Takes away all of the player's awards. Returns none, and changes nothing, if there are none.
pub fn Standings.remove(edit self, name: Str) -> Move? {
  claim @awards() == without((old self).awards(), name)
  claim if result is some(move) {
    is_total(move.from, (old self).awards(), name)
      and move.from is not none
      and is_move((old @ranking).table(), @ranking.table(), move)
  } else {
    identical(self, old self) and count_of(@awards(), name) == 0
  }

  // The player has no row left, and nobody else loses a point or their row.
  claim every player: Player {
    @ranking.table().has(player) == (player.name != name and (old @ranking).table().has(player))
  }

  tally = try @tallies.remove(name)
  _ = @removed.put(name, (@removed.get(name) else 0) + tally.award_count)
  proof removing_leaves_the_others(@queue.items(), old @removed, @removed, name)

  move = Move { name, from: tally.score, to: none }
  @ranking.apply(move)
  move
}

// Takes away the oldest award that counts, if it has expired. Returns none if it hasn't.
pub fn Standings.expire_one(edit self, now: MonotonicTime) -> Move? {
  claim if result is some(move) {
    (old self).awards()[0].expires <= now
      and @awards() == (old self).awards()[1..]
      and is_move((old @ranking).table(), @ranking.table(), move)
  } else {
    @awards() == (old self).awards()
      and identical(@ranking, old @ranking)
      and every award in @awards() { now < award.expires }
  }

  loop {
    if now < try @next_expiry() { return none }
    if @drop_oldest() is some(move) { return move }
  }
}

// Returns none if that award had been removed.
fn Standings.drop_oldest(edit self) -> Move? {
  proved require @queue.size > 0
  claim @queue.items() == (old @queue).items()[1..] and @period == old @period
  claim if result is some(move) {
    (old self).awards() == [(old @queue).items()[0]] + @awards()
      and is_move((old @ranking).table(), @ranking.table(), move)
  } else {
    @awards() == (old self).awards() and identical(@ranking, old @ranking)
  }

  spec before = @awards()
  award = @queue.pop_front() else never
  prove (old @queue).items() == [award] + @queue.items()
  prove is_oldest_first(@queue.items())
  if edit @removed.get(award.name) is some(count) {
    count -= 1
    if count == 0 { _ = @removed.remove(award.name) }
    proof dropping_leaves_the_rest(award, @queue.items(), old @removed, @removed)
    prove unremoved(@queue.items(), @removed) == before
    return none
  }

  proof dropping_leaves_the_rest(award, @queue.items(), @removed, @removed)
  spec after = unremoved(@queue.items(), @removed)
  prove before == [award] + after
  prove every name: Text {
    count_of(before, name) == Int(name == award.name) + count_of(after, name)
      and points_of(before, name)
        == (if name == award.name { award.points } else { 0 }) + points_of(after, name)
  }

  var tally = copy @tallies.get(award.name) else never
  from = tally.score
  tally.score -= award.points
  tally.award_count -= 1
  to = if tally.award_count > 0 { tally.score } else { none }
  if to is none { _ = @tallies.remove(award.name) } else { @tallies.put(award.name, tally) }

  prove every name: Text {
    name == award.name or @tallies.get(name) == (old @tallies).get(name)
  }

  move = Move { name: award.name, from, to }
  @ranking.apply(move)
  move
}
