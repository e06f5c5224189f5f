// Whether there's memory for another score or another view.
import runtime
import server/config
import ./hub { Hub, RowCounts }

// A row with the longest name was measured at 163 bytes, with its trigger.
pub const per_row = 256

// A row that's already there can still grow, as when a longer name takes its place.
const growth_per_row = 128

pub fn has_room_for_score() -> Bool {
  config.has_memory_for_growth(kept_for_views(Hub.row_counts()))
}

// Anyone may watch, so views are refused while there's still memory for scores: a tenth of the
// limit, and more as the views take more.
pub fn has_room_for_view() -> Bool {
  rows = Hub.row_counts()
  tenth = if runtime.read(:memory_limit) is some(limit) { limit / 10 } else { 0 }
  kept_for_scores = Size(tenth + per_row / 2 * (rows.empty + rows.filled))
  config.has_memory_for_growth(kept_for_views(rows) + kept_for_scores)
}

// An update can't be refused, so what the open views may yet take is kept for them.
fn kept_for_views(rows: RowCounts) -> Int {
  per_row * rows.empty + growth_per_row * Size(rows.filled)
}
