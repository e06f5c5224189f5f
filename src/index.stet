// Finds the views that a move may have disturbed, without looking at the others.
//
// A view's triggers work once. It stays out of the index until it has been read again, so a burst
// of scores costs each view one visit, however long the burst is.
must only panic explicitly

import sorted { SortedMap }
import ./players { Move }
import ./triggers { Triggers, is_tripped }
import ./trimmer { Trimmer }

pub type ViewerId = distinct Int where Int(it) >= 0

pub data ViewId { viewer: ViewerId, number: Size }
pub ViewId is Ordered

const first_id = ViewId { viewer: ViewerId(0), number: 0 }
const last_id = ViewId { viewer: ViewerId(Int.max_value()), number: 1 << 56 }

pub type Index {
  pub readonly armed: Map<ViewId, Triggers> = Map(),
  by_score: SortedMap<(Int, ViewId), ()> = SortedMap(),
  by_name: SortedMap<(Text, ViewId), ()> = SortedMap(),
  trimmer: Trimmer = Trimmer(),
}
  claim @by_score.is_valid() and @by_name.is_valid()
  claim every id, triggers in @armed {
    every score in triggers.scores { @by_score.has((score, id)) }
      and every name in triggers.names { @by_name.has((name, id)) }
  }

pub fn Index.new() -> Index {
  claim result.armed.is_empty()

  Index {}
}

pub fn Index.arm(edit self, id: ViewId, take triggers: Triggers) {
  claim @armed.get(id) == triggers
  claim every other: ViewId { other == id or @armed.get(other) == (old @armed).get(other) }

  for at, score in triggers.scores {
    invariant every done in triggers.scores[..at] { @by_score.has((done, id)) }

    _ = @by_score.put((score, id), ())
  }

  for at, name in triggers.names {
    invariant every done in triggers.names[..at] { @by_name.has((done, id)) }

    _ = @by_name.put((name, id), ())
  }

  @armed[id] = triggers
}

pub fn Index.disarm(edit self, id: ViewId) {
  claim not @armed.has(id)
  claim every other: ViewId { other == id or @armed.get(other) == (old @armed).get(other) }

  triggers = @armed.swap_remove(id) else return
  @trimmer.trim(edit @armed)
  for score in triggers.scores { _ = @by_score.remove((score, id)) }
  for name in triggers.names { _ = @by_name.remove((name, id)) }
}

// Disarms the views that have a trigger for this move, and returns them, some more than once.
pub fn Index.trip(edit self, move: Move) -> List<ViewId> {
  claim every id, triggers in @armed {
    (old @armed).get(id) == triggers and not is_tripped(triggers, move)
  }

  claim every id, _ in old @armed { @armed.has(id) or result.has(id) }

  tripped = @find(move)
  for id in tripped { @disarm(id) }
  tripped
}

fn Index.find(self, move: Move) -> List<ViewId> {
  claim every id, triggers in @armed {
    if is_tripped(triggers, move) { result.has(id) }
  }

  span = @by_score.iter().at_least((move.low(), first_id)).less_than((move.high() + 1, first_id))
  in_span = span.map((key, _) => key.1)
  prove every entry in span.entries() { in_span.has(entry.key.1) }
  prove every entry in @by_score.entries() {
    if move.low() <= entry.key.0 <= move.high() { in_span.has(entry.key.1) }
  }

  named = @by_name.iter().at_least((move.name, first_id)).at_most((move.name, last_id))
  waiting = named.map((key, _) => key.1)
  prove every entry in named.entries() { waiting.has(entry.key.1) }
  prove every entry in @by_name.entries() {
    if entry.key.0 == move.name { waiting.has(entry.key.1) }
  }

  in_span + waiting
}
