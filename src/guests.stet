// A guest is a connection that sends commands without a token. Anyone can be one, and may stay for
// ever, so guests get only some of the listener's connections, and the rest are kept for games.
must only panic explicitly

import ./index { ViewerId }

pub type Guests { pub readonly limit: Size, pub readonly admitted: Set<ViewerId> = Set() }
  claim @admitted.size <= @limit
  claim every method { @limit == old @limit }

pub fn Guests.new(max_connections: Size) -> Guests {
  // A tenth of the connections, rounded up, are kept for games.
  claim max_connections <= 10 * (max_connections - result.limit) < max_connections + 10
  claim result.admitted.is_empty()

  Guests { limit: max_connections * 9 / 10 }
}

// Returns false if there's no room. A guest that's already in keeps its place.
pub fn Guests.admit(edit self, viewer: ViewerId) -> Bool {
  claim result == ((old @admitted).has(viewer) or (old @admitted).size < @limit)
  claim every id: ViewerId {
    @admitted.has(id) == if id == viewer { result } else { (old @admitted).has(id) }
  }

  if @admitted.size < @limit { @admitted.add(viewer) }
  @admitted.has(viewer)
}

pub fn Guests.release(edit self, viewer: ViewerId) {
  claim every id: ViewerId {
    @admitted.has(id) == (id != viewer and (old @admitted).has(id))
  }

  @admitted.swap_remove(viewer)
}
