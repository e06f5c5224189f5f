// Whether there's memory for another score, view or guest.
import runtime
import server/config
import ./hub { Hub, RowCounts }

// A row with the longest name was measured at 163 bytes, with its trigger.
pub const per_row = 256

// A row that's already there can still grow, as when a longer name takes its place.
const growth_per_row = 128

// A client that stops reading holds a buffer of input and one write of updates, and was measured at
// up to 121 KB. This covers that, less the 22 KB that a caller can hold before it's let in.
pub const per_client = 104 << 10

// That leaves room for one view of this many rows, which needs no check of its own.
pub const rows_per_client = 11

// A new player with the longest name and id was measured at about 800 bytes.
const per_score = 1024

// What a game's connection holds for a change with the longest name and id, until it's answered.
const per_change = 384

// `waiting` is how many scores have been given room, and have yet to take it.
pub fn has_room_for_score(waiting: Size = 0) -> Bool {
  config.has_memory_for_growth(
    kept_for_views(Hub.row_counts()) + kept_for_clients(Hub.client_count()) + per_score * waiting
  )
}

// The runtime stops a connection that holds over an eighth of what's left below 7/8 of the limit.
// Under a small limit, a burst can pass that while the table still has room for it.
pub fn has_room_for_burst(change_count: Size) -> Bool {
  has_room_for_score(waiting: change_count)
    and (limit() == 0
      or per_change * change_count <= (limit() / 8 * 7 - (runtime.read(:memory) else 0)) / 8)
}

// A score that fit under this limit once is always loaded again. A check could refuse it, since the
// table may have grown a little past the last one.
pub fn has_room_to_load(limit_when_saved: Int) -> Bool {
  limit() >= limit_when_saved or has_room_for_score()
}

pub fn has_room_for_view() -> Bool { leaves_room_for_scores(Hub.client_count()) }

// A few guests always fit, however full the table is.
pub fn has_room_for_guest() -> Bool {
  client_count = Hub.client_count() + 1
  kept_for_clients(client_count) == 0 or leaves_room_for_scores(client_count)
}

// Anyone may watch, so views and guests are refused while there's still memory for scores: a tenth
// of the limit, and more as the views take more.
fn leaves_room_for_scores(client_count: Size) -> Bool {
  rows = Hub.row_counts()
  kept_for_scores = Size(limit() / 10 + per_row / 2 * (rows.empty + rows.filled))
  config.has_memory_for_growth(
    kept_for_views(rows) + kept_for_clients(client_count) + kept_for_scores
  )
}

pub fn limit() -> Int { runtime.read(:memory_limit) else 0 }

// Any client may stop reading, so what it would then hold is kept for it. The library stops growth
// at 70% of the limit, and the runtime may cut connections from 84%. Of the room in between, new
// callers can take 9%, which leaves a twentieth for the first clients.
fn kept_for_clients(count: Size) -> Int { max(per_client * count - limit() / 20, 0) }

// An update can't be refused, so what the open views may yet take is kept for them.
fn kept_for_views(rows: RowCounts) -> Int {
  per_row * rows.empty + growth_per_row * Size(rows.filled)
}
