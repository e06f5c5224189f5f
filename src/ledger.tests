type Small = Int where 0 <= it <= 3

fn at(seconds: Int) -> MonotonicTime { MonotonicTime.distant_past() + 1s * seconds }

test "a chain keeps just its player's points that haven't expired, however it's shortened" (
  rounds: List<(Small, Small, Small, Bool)>,
) {
  var ledger = Ledger(), chain: Chain? = none, earned = List<Award>()
  for second, (own_count, other_count, points, is_shortened) in rounds {
    for i in 0..own_count * own_count {
      award = Award { name: "ann", points: points + i, expires: at(second + 8) }
      earned.push(award)
      chain = ledger.add(award.name, award.points, award.expires, chain)
    }

    for _ in 0..other_count * other_count { _ = ledger.add("bob", 1, at(second + 8), none) }

    if is_shortened and chain is some(held) {
      rest = ledger.shorten("ann", held, at(second))
      earned.retain(award => at(second) < award.expires)
      expect (rest is none) == earned.is_empty()
      expect (rest?.points else 0) == earned.sum(award => award.points)
      chain = rest
      while ledger.has_expired_award(at(second)) { ledger.drop_first() }
    }
  }
}

test "a long chain is cut at any point" {
  var ledger = Ledger(), chain: Chain? = none
  for second in 1..=3000 { chain = ledger.add("ann", 1, at(second), chain) }

  for second in 0..=3000 by each(1, 15, 20, 500) {
    rest = ledger.shorten("ann", chain else never, at(second))
    expect rest?.points == if second < 3000 { 3000 - second } else { none }
    chain = rest
  }
}
