// The awards in the order that they expire, with each player's linked in a chain. So what's left of
// one player's points can be found in a few steps, however many awards have expired.
//
// Only the first award in a chain has the player's name, and the later ones have links in its
// place. An award keeps its position for good.
must only panic explicitly

import ./awards { Award, agree_from, is_total, points_of }
import ./block_queue { BlockQueue }
import ./players { Points, Score }

// Nearly always, few of a chain's awards have expired. Past this many, its shortcuts are quicker.
const max_steps_onward = 16

// `previous` is the player's award before this one. `shortcut` is that or an earlier one of theirs,
// and `gained` is all that they've earned since the shortcut, up to and with this award.
data Links { previous: Size, shortcut: Size, gained: Score }

// With the points in each case, and in 32 bits, an entry takes 40 bytes and not 48.
type Entry =
  | first(name: Text, points: u32, expires: MonotonicTime)
  | later(links: Links, points: u32, expires: MonotonicTime)

fn Entry.points(self) -> Int {
  match self {
    :first(_, points, _) | :later(_, points, _) => points
  }
}

fn Entry.expires(self) -> MonotonicTime {
  match self {
    :first(_, _, expires) | :later(_, _, expires) => expires
  }
}

pub type Ledger {
  pub readonly start: Size = 0,  // The position of the oldest award that's kept.
  pub readonly all: ProofOnly<List<Award>> = proof_only([]),  // Every award there has been.
  entries: BlockQueue<Entry> = BlockQueue(),

  // For each entry, the next in its chain. The newest leads back to the oldest.
  onward: BlockQueue<Size> = BlockQueue(),
}
  claim @start + @entries.items().size == @all.size and @onward.size == @entries.size
  claim every at in @start..@all.size { describes(@entry(at), @all, at) }
  claim every i in @start..@all.size {
    every j in i..@all.size { @all[i].expires <= @all[j].expires }
  }

spec fn Ledger.entry(self, at: Int) -> Entry { @entries.items()[at - @start] }

spec fn Ledger.next(self, at: Int) -> Int { @onward.items()[at - @start] }

spec fn describes(entry: Entry, all: [Award], at: Int) -> Bool {
  entry.points() == all[at].points and entry.expires() == all[at].expires and match entry {
    :first(name, _, _) => name == all[at].name
    :later(links, _, _) => are_links_of(links, all, at)
  }
}

spec fn are_links_of(links: Links, all: [Award], at: Int) -> Bool {
  links.shortcut <= links.previous
    and are_neighbors(all, links.previous, at)
    and all[links.shortcut].name == all[at].name
    and links.gained == points_of(all[links.shortcut + 1..at + 1], all[at].name)
}

// They're one player's awards, and that player has none between them.
spec fn are_neighbors(all: [Award], earlier: Int, later: Int) -> Bool {
  0 <= earlier < later < all.size
    and all[earlier].name == all[later].name
    and every between in earlier + 1..later { all[between].name != all[later].name }
}

// A player's newest award, and the sum of the points in their chain.
pub data Chain { newest: Size, points: Score }

pub spec fn Ledger.oldest(self, chain: Chain) -> Int {
  if @start <= chain.newest < @all.size { @next(chain.newest) } else { 0 }
}

// These have all of the chain's awards, among other players'.
pub spec fn Ledger.awards_from(self, chain: Chain?) -> [Award] {
  if chain is some(held) and @oldest(held) <= @all.size { @all[@oldest(held)..] } else { [] }
}

// The chain has all of the player's awards from its oldest on.
pub spec fn Ledger.has_chain(self, name: Text, chain: Chain) -> Bool {
  oldest = @oldest(chain)
  @start <= oldest <= chain.newest < @all.size
    and @all[oldest].name == name
    and @all[chain.newest].name == name
    and chain.points == points_of(@all[oldest..], name)
    and every at in oldest..@all.size {
      if @all[at].name == name {
        at <= chain.newest
          and (@entry(at) is :first(_, _, _)) == (at == oldest)
          and (at == chain.newest or are_neighbors(@all, at, @next(at)))
      }
    }
}

// The other players' chains are as they were.
pub spec fn keeps_other_chains(before: Ledger, after: Ledger, name: Text) -> Bool {
  every other: Text {
    every chain: Chain {
      if other != name and before.has_chain(other, chain) {
        after.has_chain(other, chain) and after.oldest(chain) == before.oldest(chain)
      }
    }
  }
}

pub fn Ledger.new() -> Ledger {
  claim result.all.size == 0

  Ledger {}
}

pub fn Ledger.size(self) -> Size {
  claim result == @all.size - @start

  @entries.size
}

fn Ledger.end(self) -> Size {
  claim result == @all.size

  Size.of(@start + @entries.size) else panic("the count fits")
}

// Returns none for an award that has been dropped.
fn Ledger.get(self, at: Size) -> read Entry? {
  proved require at < @all.size
  claim result == if at < @start { none } else { some(@entry(at)) }

  @entries.get(try Size.of(at - @start))
}

fn Ledger.counts(self, at: Size, time: MonotonicTime) -> Bool {
  proved require at < @all.size
  claim result == (at >= @start and time < @all[at].expires)

  @get(at) is some(entry) and time < entry.expires()
}

// ## Adding

// Adds an award to the player's chain, or starts one.
pub fn Ledger.add(
  edit self,
  name: Str,
  points: Points,
  expires: MonotonicTime,
  chain: Chain?,
) -> Chain {
  proved require if chain is some(held) { @has_chain(name, held) }
  proved require (chain?.points else 0) + points <= players.max_score
  claim @all == old @all + [Award { name, points, expires }] and @start == old @start
  claim @has_chain(name, result) and keeps_other_chains(old self, self, name)
  claim result.points == (chain?.points else 0) + points
  claim @oldest(result)
    == if chain is some(held) { (old self).oldest(held) } else { (old @all).size }

  if @entries.last() is some(last) and last.expires() > expires {
    panic("the clock never goes back")
  }

  at = @end()
  if chain is some(held) {
    @entries.push_back(:later(@links_after(name, points, held), u32(points), expires))
    oldest = @onward.get(held.newest - @start)
    @onward.set(held.newest - @start, at)
    @onward.push_back(oldest)
  } else {
    @entries.push_back(:first(name, u32(points), expires))
    @onward.push_back(at)
  }

  @all = proof_only(@all + [Award { name, points, expires }])
  Chain { newest: at, points: (chain?.points else 0) + points }
}

// A new shortcut takes in those behind it until the next is twice as long. So their lengths double
// along a chain, and few are needed to get anywhere.
fn Ledger.links_after(self, name: Str, points: Points, chain: Chain) -> Links {
  proved require @has_chain(name, chain)
  claim every expires: MonotonicTime {
    are_links_of(result, @all + [Award { name, points, expires }], @all.size)
  }

  end = @end()
  var shortcut = chain.newest, gained = Score(points)
  while @get(shortcut) is some(:later(behind, _, _))
      and shortcut - behind.shortcut < 2 * (end - shortcut) {
    invariant shortcut <= chain.newest and @all[shortcut].name == name
    invariant gained == points_of(@all[shortcut + 1..], name) + points

    gained = Score.of(gained + behind.gained) else break
    shortcut = behind.shortcut
  }

  Links { previous: chain.newest, shortcut, gained }
}

// ## Expiring

// Takes the awards that have expired off the player's chain. Returns none if that's all of them.
pub fn Ledger.shorten(edit self, name: Str, chain: Chain, time: MonotonicTime) -> Chain? {
  proved require @has_chain(name, chain)
  claim @all == old @all and @start == old @start and keeps_other_chains(old self, self, name)
  claim agree_from((old self).awards_from(chain), @awards_from(result), name, time)
  claim is_total(result?.points, @awards_from(result), name, time)
  claim if result is some(shorter) {
    @has_chain(name, shorter) and time < @all[@oldest(shorter)].expires
  }

  rest = try @rest_of(name, chain, time)
  if @get(rest.oldest) is some(:later(_, points, expires)) {
    @entries.set(rest.oldest - @start, :first(name, points, expires))
    @onward.set(chain.newest - @start, rest.oldest)
  }

  Chain { newest: chain.newest, points: rest.points }
}

// The part of a chain that still counts, from the award at `oldest`.
data Rest { oldest: Size, points: Score }

spec fn Ledger.is_rest(self, rest: Rest?, name: Text, chain: Chain, time: MonotonicTime) -> Bool {
  (if rest is some(part) {
    @oldest(chain) <= part.oldest <= chain.newest
      and @all[part.oldest].name == name
      and time < @all[part.oldest].expires
      and part.points == points_of(@all[part.oldest..], name)
  })
    and every at in @oldest(chain)..(rest?.oldest else @all.size) {
      @all[at].name != name or @all[at].expires <= time
    }
}

fn Ledger.rest_of(self, name: Str, chain: Chain, time: MonotonicTime) -> Rest? {
  proved require @has_chain(name, chain)
  claim @is_rest(result, name, chain, time)

  var at = @onward.get(chain.newest - @start), points = chain.points
  for _ in 0..max_steps_onward {
    invariant @oldest(chain) <= at <= chain.newest and @all[at].name == name
    invariant points == points_of(@all[at..], name)
    invariant every passed in @oldest(chain)..at {
      @all[passed].name != name or @all[passed].expires <= time
    }

    entry = @get(at) else never
    if time < entry.expires() { return Rest { oldest: at, points } }
    if at == chain.newest { return none }
    next = @onward.get(at - @start)
    proof awards.has_none_of(@all[at + 1..next], name)
    proof awards.adds_up(@all, at + 1, next, @all.size, name)
    (at, points) = (next, fitted(points - entry.points()))
  }

  @search_back(name, chain, time)
}

fn Ledger.search_back(self, name: Str, chain: Chain, time: MonotonicTime) -> Rest? {
  proved require @has_chain(name, chain) and @all[@oldest(chain)].expires <= time
  claim @is_rest(result, name, chain, time)

  if not @counts(chain.newest, time) { return none }
  var at = chain.newest, points_after = Score(0)
  loop {
    invariant @oldest(chain) < at <= chain.newest and @all[at].name == name
    invariant time < @all[at].expires and points_after == points_of(@all[at + 1..], name)

    some(:later(links, points, _)) = @get(at) else never
    if @counts(links.shortcut, time) {
      proof awards.adds_up(@all, links.shortcut + 1, at + 1, @all.size, name)
      (at, points_after) = (links.shortcut, fitted(points_after + links.gained))
    } else if @counts(links.previous, time) {
      proof awards.has_none_of(@all[links.previous + 1..at], name)
      (at, points_after) = (links.previous, fitted(points_after + points))
    } else {
      return Rest { oldest: at, points: fitted(points_after + points) }
    }
  }
}

fn fitted(points: Int) -> Score { Score.of(points) else panic("a part of a total fits") }

pub fn Ledger.has_expired_award(self, time: MonotonicTime) -> Bool {
  claim result == any at in @start..@all.size { @all[at].expires <= time }

  @entries.first() is some(entry) and entry.expires() <= time
}

// Returns the player whose chain may begin with the oldest award.
pub fn Ledger.first_name(self) -> Text? {
  claim every name: Text {
    every chain: Chain {
      if @has_chain(name, chain) and @oldest(chain) == @start { result == name }
    }
  }

  :first(name, _, _) = try @entries.first() else return none
  name
}

pub fn Ledger.drop_first(edit self) {
  proved require @start < @all.size
  claim @all == old @all and @start == old @start + 1
  claim every name: Text {
    every chain: Chain {
      if (old self).has_chain(name, chain) and (old self).oldest(chain) >= @start {
        @has_chain(name, chain) and @oldest(chain) == (old self).oldest(chain)
      }
    }
  }

  _ = @entries.pop_front()
  _ = @onward.pop_front()
  @start = Size.of(@start + 1) else panic("the count fits")
}
