// Finds the views that a move may have disturbed, without looking at the others.
//
// A view's triggers work once. It stays out of the index until it has been read again, so a burst
// of scores costs each view one visit, however long the burst is.
must only panic explicitly

import sorted { SortedMap }
import ./players { Move }
import ./triggers { Triggers, is_tripped }
import ./trimmer { Trimmer }

pub type ViewerId = distinct Int where Int(it) >= 0

pub data ViewId { viewer: ViewerId, number: Size }
pub ViewId is Ordered

const first_id = ViewId { viewer: ViewerId(0), number: 0 }
const last_id = ViewId { viewer: ViewerId(Int.max_value()), number: 1 << 56 }

pub type Index {
  pub readonly armed: Map<ViewId, Triggers> = Map(),
  by_score: SortedMap<(Int, ViewId), ()> = SortedMap(),
  by_name: SortedMap<(Text, ViewId), ()> = SortedMap(),
  trimmer: Trimmer = Trimmer(),
}
  claim @by_score.is_valid() and @by_name.is_valid()
  claim every id, triggers in @armed {
    every score in triggers.scores { @by_score.has((score, id)) }
      and every name in triggers.names { @by_name.has((name, id)) }
  }
  // Nothing is left behind for a view that's disarmed, so it can't be found again.
  claim every entry in @by_score.entries() {
    @armed.get(entry.key.1) is some(triggers) and triggers.scores.has(entry.key.0)
  }
  claim every entry in @by_name.entries() {
    @armed.get(entry.key.1) is some(triggers) and triggers.names.has(entry.key.0)
  }

pub fn Index.new() -> Index {
  claim result.armed.is_empty()

  Index {}
}

pub fn Index.arm(edit self, id: ViewId, take triggers: Triggers) {
  claim @armed.get(id) == triggers
  claim every other: ViewId { other == id or @armed.get(other) == (old @armed).get(other) }

  @disarm(id)
  spec start = self
  for at, score in triggers.scores {
    invariant every done in triggers.scores[..at] { @by_score.has((done, id)) }
    invariant every entry in @by_score.entries() {
      start.by_score.entries().has(entry)
        or (entry.key.1 == id and triggers.scores.has(entry.key.0))
    }

    _ = @by_score.put((score, id), ())
  }

  for at, name in triggers.names {
    invariant every done in triggers.names[..at] { @by_name.has((done, id)) }
    invariant every entry in @by_name.entries() {
      start.by_name.entries().has(entry) or (entry.key.1 == id and triggers.names.has(entry.key.0))
    }

    _ = @by_name.put((name, id), ())
  }

  @armed[id] = triggers
}

pub fn Index.disarm(edit self, id: ViewId) {
  claim not @armed.has(id)
  claim every other: ViewId { other == id or @armed.get(other) == (old @armed).get(other) }

  triggers = @armed.swap_remove(id) else return
  @trimmer.trim(edit @armed)
  for at, score in triggers.scores {
    invariant every entry in @by_score.entries() {
      (old @by_score).entries().has(entry)
        and not (entry.key.1 == id and triggers.scores[..at].has(entry.key.0))
    }

    _ = @by_score.remove((score, id))
  }

  for at, name in triggers.names {
    invariant every entry in @by_name.entries() {
      (old @by_name).entries().has(entry)
        and not (entry.key.1 == id and triggers.names[..at].has(entry.key.0))
    }

    _ = @by_name.remove((name, id))
  }
}

// Disarms one of the views that have a trigger for this move, and returns it.
pub fn Index.trip_one(edit self, move: Move) -> ViewId? {
  claim if result is some(id) {
    (old @armed).get(id) is some(triggers)
      and is_tripped(triggers, move)
      and not @armed.has(id)
      and @armed.size == (old @armed).size - 1
      and every other: ViewId { other == id or @armed.get(other) == (old @armed).get(other) }
  } else {
    identical(self, old self) and every _, triggers in @armed { not is_tripped(triggers, move) }
  }

  id = try @find(move)
  @disarm(id)
  id
}

fn Index.find(self, move: Move) -> ViewId? {
  claim if result is some(id) {
    @armed.get(id) is some(triggers) and is_tripped(triggers, move)
  } else {
    every _, triggers in @armed { not is_tripped(triggers, move) }
  }

  reached = @by_score.iter().at_least((move.low(), first_id)).less_than((move.high() + 1, first_id))
  prove every entry in reached.entries() {
    @by_score.entries().has(entry) and move.low() <= entry.key.0 <= move.high()
  }

  if reached.first() is some(entry) { return entry.key.1 }

  named = @by_name.iter().at_least((move.name, first_id)).at_most((move.name, last_id))
  prove every entry in named.entries() {
    @by_name.entries().has(entry) and entry.key.0 == move.name
  }

  (try named.first()).key.1
}
