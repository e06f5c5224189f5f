// The table, and everyone's views of it. Nothing here waits or reads the clock.
must only panic explicitly

import ./players { Points, Score }
import ./queries { Query }
import ./ranking { Row }
import ./standings { Standings }
import ./updates { Detail, Update }

const max_views_per_viewer = 64

pub type ViewerId = distinct Int

// An update for the viewer's view that has this number.
pub data Notice { number: Int, detail: Detail, update: Update }

// `rows` is what the viewer was last told.
data View { query: Query, detail: Detail, rows: List<Row> }
data Viewer { views: Map<Int, View> = Map(), views_opened: Int = 0 }

pub type Board {
  pub readonly standings: Standings,
  viewers: Map<ViewerId, Viewer> = Map(),
  viewers_joined: Int = 0,
}

pub fn Board.new(period: Duration) -> Board { Board { standings: Standings(period) } }

// ## Scores

// Returns the player's new score, or none if it would be too large.
pub fn Board.add_score(edit self, name: Str, points: Points, now: MonotonicTime) -> Score? {
  @expire(now)
  @standings.add(name, points, now)?.to
}

pub fn Board.expire(edit self, now: MonotonicTime) {
  while @standings.expire_one(now) is not none {}
}

// ## Viewers

pub fn Board.join(edit self) -> ViewerId {
  @viewers_joined += 1
  ViewerId(@viewers_joined)
}

pub fn Board.leave(edit self, viewer: ViewerId) { @viewers.swap_remove(viewer) }

// Opens a view, and returns an update in which all of its rows enter. Returns none if the viewer
// has too many.
pub fn Board.watch(
  edit self,
  viewer: ViewerId,
  take query: Query,
  detail: Detail,
  now: MonotonicTime,
) -> Notice? {
  @expire(now)
  edit owner = @viewers.get_or_insert(viewer, Viewer {})
  if owner.views.size >= max_views_per_viewer { return none }

  rows = query.rows(@standings)
  update = Update { left: [], entered: rows, changed: [] }
  owner.views_opened += 1
  owner.views[owner.views_opened] = View { query, detail, rows }
  Notice { number: owner.views_opened, detail, update }
}

// Returns false if the viewer has no such view.
pub fn Board.unwatch(edit self, viewer: ViewerId, number: Int) -> Bool {
  edit owner = @viewers.get(viewer) else return false
  owner.views.swap_remove(number) is not none
}

// Brings the viewer's views up to date, and returns an update for each one that has changed.
pub fn Board.catch_up(edit self, viewer: ViewerId, now: MonotonicTime) -> List<Notice> {
  @expire(now)
  edit owner = @viewers.get(viewer) else return []
  var notices = List<Notice>()
  for number, edit view in owner.views {
    before = replace(edit view.rows, view.query.rows(@standings))
    if updates.between(before, view.rows, view.detail) is some(update) {
      notices.push(Notice { number, detail: view.detail, update })
    }
  }

  notices
}
