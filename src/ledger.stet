// The awards in the order that they expire, with each player's linked in a chain. So what's left of
// one player's points can be found in a few steps, however many awards have expired.
//
// Only the first award in a chain has the player's name, and the later ones have links in its
// place. An award keeps its position for good.
must only panic explicitly

import ./awards { Award, agree_from, is_total, points_of }
import ./block_queue { BlockQueue }
import ./players { Points, Score }

// `previous` is the player's award before this one. `shortcut` is that or an earlier one of theirs,
// and `gained` is all that they've earned since the shortcut, up to and with this award.
data Links { previous: Size, shortcut: Size, gained: Score }

// With the points in each case, and in 32 bits, an entry takes 40 bytes and not 48.
type Entry =
  | first(name: Text, points: u32, expires: MonotonicTime)
  | later(links: Links, points: u32, expires: MonotonicTime)

fn Entry.points(self) -> Int {
  match self {
    :first(_, points, _) | :later(_, points, _) => points
  }
}

fn Entry.expires(self) -> MonotonicTime {
  match self {
    :first(_, _, expires) | :later(_, _, expires) => expires
  }
}

pub type Ledger {
  pub readonly start: Size = 0,  // The position of the oldest award that's kept.
  pub readonly all: ProofOnly<List<Award>> = proof_only([]),  // Every award there has been.
  entries: BlockQueue<Entry> = BlockQueue(),
}
  claim @start + @entries.items().size == @all.size
  claim every at in @start..@all.size { describes(@entry(at), @all, at) }
  claim every i in @start..@all.size {
    every j in i..@all.size { @all[i].expires <= @all[j].expires }
  }

spec fn Ledger.entry(self, at: Int) -> Entry { @entries.items()[at - @start] }

spec fn describes(entry: Entry, all: [Award], at: Int) -> Bool {
  entry.points() == all[at].points and entry.expires() == all[at].expires and match entry {
    :first(name, _, _) => name == all[at].name
    :later(links, _, _) => are_links_of(links, all, at)
  }
}

spec fn are_links_of(links: Links, all: [Award], at: Int) -> Bool {
  name = all[at].name
  links.shortcut <= links.previous < at
    and all[links.previous].name == name
    and all[links.shortcut].name == name
    and every between in links.previous + 1..at { all[between].name != name }
    and links.gained == points_of(all[links.shortcut + 1..at + 1], name)
}

// Where a player's awards begin and end.
pub data Chain { oldest: ProofOnly<Size>, newest: Size }

// The chain has all of the player's awards from its oldest on. A shortcut only leads out of it to
// an award that had expired by `time`.
pub spec fn Ledger.has_chain(self, name: Text, chain: Chain, time: MonotonicTime) -> Bool {
  @start <= chain.oldest <= chain.newest < @all.size
    and @all[chain.oldest].name == name
    and @all[chain.newest].name == name
    and @entry(chain.oldest) is :first(_, _, _)
    and every at in chain.oldest + 1..@all.size {
      if @all[at].name == name {
        at <= chain.newest
          and @entry(at) is :later(links, _, _)
          and (links.shortcut >= chain.oldest or @all[links.shortcut].expires <= time)
      }
    }
}

// These have all of the chain's awards, among other players'.
pub spec fn Ledger.awards_from(self, chain: Chain?) -> [Award] {
  if chain is some(held) and held.oldest <= @all.size { @all[held.oldest..] } else { [] }
}

// The other players' chains are as they were.
pub spec fn keeps_other_chains(before: Ledger, after: Ledger, name: Text) -> Bool {
  every other: Text {
    every chain: Chain {
      every time: MonotonicTime {
        if other != name and before.has_chain(other, chain, time) {
          after.has_chain(other, chain, time)
        }
      }
    }
  }
}

pub fn Ledger.new() -> Ledger {
  claim result.all.size == 0

  Ledger {}
}

pub fn Ledger.size(self) -> Size {
  claim result == @all.size - @start

  @entries.size
}

fn Ledger.end(self) -> Size {
  claim result == @all.size

  Size.of(@start + @entries.size) else panic("the count fits")
}

// Returns none for an award that has been dropped.
fn Ledger.get(self, at: Size) -> read Entry? {
  proved require at < @all.size
  claim result == if at < @start { none } else { some(@entry(at)) }

  @entries.get(try Size.of(at - @start))
}

pub fn Ledger.has_expired_award(self, time: MonotonicTime) -> Bool {
  claim result == any at in @start..@all.size { @all[at].expires <= time }

  @entries.first() is some(entry) and entry.expires() <= time
}

// Adds the award to the player's chain, or starts one.
pub fn Ledger.add(
  edit self,
  name: Str,
  points: Points,
  expires: MonotonicTime,
  chain: Chain?,
  time: MonotonicTime,
) -> Chain {
  proved require if chain is some(held) { @has_chain(name, held, time) }
  claim @all == old @all + [Award { name, points, expires }] and @start == old @start
  claim @has_chain(name, result, time) and keeps_other_chains(old self, self, name)
  claim result.oldest == if chain is some(held) { held.oldest } else { (old @all).size }

  if @entries.last() is some(last) and last.expires() > expires {
    panic("the clock never goes back")
  }

  at = @end()
  entry: Entry = match chain {
    some(held) => :later(@links_after(name, points, held, time), u32(points), expires)
    none => :first(name, u32(points), expires)
  }

  @entries.push_back(entry)
  @all = proof_only(@all + [Award { name, points, expires }])
  Chain { oldest: chain?.oldest else proof_only(at), newest: at }
}

// A new shortcut takes in those behind it until the next is twice as long. So their lengths double
// along a chain, and few are needed to get anywhere.
fn Ledger.links_after(self, name: Str, points: Points, chain: Chain, time: MonotonicTime) -> Links {
  proved require @has_chain(name, chain, time)
  claim every expires: MonotonicTime {
    are_links_of(result, @all + [Award { name, points, expires }], @all.size)
  }

  claim result.shortcut >= chain.oldest or @all[result.shortcut].expires <= time

  end = @end()
  var shortcut = chain.newest, gained = Score(points)
  proof awards.has_none_of(@all[shortcut + 1..], name)
  while @get(shortcut) is some(:later(next, _, expires))
      and time < expires
      and shortcut - next.shortcut < 2 * (end - shortcut) {
    invariant shortcut <= chain.newest and @all[shortcut].name == name
    invariant shortcut >= chain.oldest or @all[shortcut].expires <= time
    invariant gained == points_of(@all[shortcut + 1..], name) + points

    proof awards.adds_up(@all, next.shortcut + 1, shortcut + 1, @all.size, name)
    gained = Score.of(gained + next.gained) else break
    shortcut = next.shortcut
  }

  Links { previous: chain.newest, shortcut, gained }
}

// The part of a chain that still counts, from the award at `oldest`.
data Rest { oldest: Size, points: Score }

fn Ledger.counts(self, at: Size, time: MonotonicTime) -> Bool {
  proved require at < @all.size
  claim result == (at >= @start and time < @all[at].expires)

  @get(at) is some(entry) and time < entry.expires()
}

// Returns none if the whole chain has expired.
fn Ledger.rest_of(self, name: Str, chain: Chain, time: MonotonicTime) -> Rest? {
  proved require @has_chain(name, chain, time)
  claim if result is some(rest) {
    chain.oldest <= rest.oldest <= chain.newest
      and @all[rest.oldest].name == name
      and time < @all[rest.oldest].expires
      and rest.points == points_of(@all[rest.oldest..], name)
  }

  claim every at in chain.oldest..(result?.oldest else @all.size) {
    @all[at].name != name or @all[at].expires <= time
  }

  if not @counts(chain.newest, time) { return none }
  var at = chain.newest, points_after = Score(0)
  proof awards.has_none_of(@all[at + 1..], name)
  loop {
    invariant chain.oldest <= at <= chain.newest and @all[at].name == name
    invariant time < @all[at].expires and points_after == points_of(@all[at + 1..], name)

    entry = @get(at) else never
    :later(links, points, _) = entry else break
    if @counts(links.shortcut, time) {
      proof awards.adds_up(@all, links.shortcut + 1, at + 1, @all.size, name)
      (at, points_after) = (links.shortcut, fitted(points_after + links.gained))
    } else if @counts(links.previous, time) {
      proof awards.has_none_of(@all[links.previous + 1..at], name)
      proof awards.adds_up(@all, links.previous + 1, at, @all.size, name)
      (at, points_after) = (links.previous, fitted(points_after + points))
    } else {
      break
    }
  }

  Rest { oldest: at, points: fitted(points_after + (@get(at) else never).points()) }
}

fn fitted(points: Int) -> Score { Score.of(points) else panic("a part of a total fits") }

// Takes the awards that have expired off the player's chain. Returns what's left and its points, or
// none if nothing is.
pub fn Ledger.shorten(edit self, name: Str, chain: Chain, time: MonotonicTime) -> (Chain, Score)? {
  proved require @has_chain(name, chain, time)
  claim @all == old @all and @start == old @start and keeps_other_chains(old self, self, name)
  claim agree_from(@all[chain.oldest..], @awards_from(result?.0), name, time)
  claim is_total(result?.1, @awards_from(result?.0), name, time)
  claim if result is some((shorter, points)) {
    @has_chain(name, shorter, time)
      and time < @all[shorter.oldest].expires
      and points == points_of(@all[shorter.oldest..], name)
  }

  rest = try @rest_of(name, chain, time)
  if @get(rest.oldest) is some(:later(_, points, expires)) {
    @entries.set(rest.oldest - @start, :first(name, points, expires))
  }

  (Chain { oldest: proof_only(rest.oldest), newest: chain.newest }, rest.points)
}

// Returns the player whose chain may begin with the oldest award.
pub fn Ledger.first_name(self) -> Text? {
  claim every name: Text {
    every chain: Chain {
      every time: MonotonicTime {
        if @has_chain(name, chain, time) and chain.oldest == @start { result == name }
      }
    }
  }

  :first(name, _, _) = try @entries.first() else return none
  name
}

pub fn Ledger.drop_first(edit self) {
  proved require @start < @all.size
  claim @all == old @all and @start == old @start + 1
  claim every name: Text {
    every chain: Chain {
      every time: MonotonicTime {
        if (old self).has_chain(name, chain, time) and chain.oldest >= @start {
          @has_chain(name, chain, time)
        }
      }
    }
  }

  _ = @entries.pop_front()
  @start = Size.of(@start + 1) else panic("the count fits")
}
