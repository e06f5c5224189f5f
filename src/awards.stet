// Points that a player has earned, and what lists of those add up to.
must only panic explicitly

import ./players { Points, Score }

// The points stop counting at `expires`.
pub data Award { name: Text, points: Points, expires: MonotonicTime }

pub spec fn points_of(awards: [Award], name: Text) -> Int {
  awards.sum(award => if award.name == name { award.points } else { 0 })
}

// The player's points that still count at this time.
pub spec fn points_at(awards: [Award], name: Text, time: MonotonicTime) -> Int {
  awards.sum(award => if award.name == name and time < award.expires { award.points } else { 0 })
}

pub spec fn count_at(awards: [Award], name: Text, time: MonotonicTime) -> Int {
  awards.count(award => award.name == name and time < award.expires)
}

// It's the sum of the player's points that still count, or none if no award of theirs does.
pub spec fn is_total(total: Score?, awards: [Award], name: Text, time: MonotonicTime) -> Bool {
  (total is none) == (count_at(awards, name, time) == 0)
    and (total else 0) == points_at(awards, name, time)
}

pub spec fn without(awards: [Award], name: Text) -> [Award] {
  awards.filter(award => award.name != name)
}

// From `time` on, the two lists give this player the same total.
pub spec fn agree_from(first: [Award], second: [Award], name: Text, time: MonotonicTime) -> Bool {
  every later: MonotonicTime {
    if later >= time {
      points_at(first, name, later) == points_at(second, name, later)
        and count_at(first, name, later) == count_at(second, name, later)
    }
  }
}

pub proof fn has_none_of(awards: [Award], name: Text) {
  require every award in awards { award.name != name }
  claim points_of(awards, name) == 0
}

pub proof fn adds_up(awards: [Award], start: Int, middle: Int, end: Int, name: Text) {
  require 0 <= start <= middle <= end <= awards.size
  claim points_of(awards[start..end], name)
    == points_of(awards[start..middle], name) + points_of(awards[middle..end], name)
}
