// The table, and everyone's views of it. Nothing here waits or reads the clock.
//
// A change to the table only records its move. `find_disturbed` later looks those up in the index,
// and a view's update is worked out when its viewer catches up. So a score costs the same however
// many are watching, and nothing piles up for a viewer that's slow. No call works on more than a
// few dozen views, so that scores can be taken in between.
must only panic explicitly

import ./awards { Award, is_total, points_at, without }
import ./index { Index, ViewId, ViewerId }
import ./players { Move, Player, Points, Score }
import ./queries { Query, shows }
import ./ranking { Row, has_no_repeats, is_in_order, is_move }
import ./standings { Standings }
import ./triggers { covers, is_tripped }
import ./trimmer { Trimmer }
import ./updates { Detail, Update, is_difference, leads_to, looks_unchanged, names_each_once }

const max_views_per_viewer = 64
const max_trips_per_call = 64

// An update for the viewer's view that has this number.
pub data Notice { number: Size, detail: Detail, update: Update }

// `rows` is how the view stood when its viewer last caught up.
pub data View { query: Query, detail: Detail, rows: List<Row> }

data Viewer { numbers: List<Size> = [], views_opened: Size = 0 }

pub type Board {
  pub readonly standings: Standings,
  pub readonly views: Map<ViewId, View> = Map(),
  pub readonly disturbed: Set<ViewerId> = Set(),  // The viewers that need to catch up.
  pub readonly row_capacity: Int = 0,  // The most rows that all the views can come to have.
  pub readonly empty_rows: Int = 0,  // How many of those they don't have now.
  is_searching: Bool = false,  // `search` has begun, and has yet to finish.
  moves: Moves = :listed([]),
  index: Index = Index(),
  viewers: Map<ViewerId, Viewer> = Map(),
  viewers_joined: Size = 0,
  trimmer: Trimmer = Trimmer(),
}
  // No change goes unnoticed. A view is right, or it will be tripped, or else its viewer is listed
  // as disturbed.
  claim is_tracking(@views, @index, @moves, @standings.ranking.table())
  claim every id, _ in @views { @index.armed.has(id) or @disturbed.has(id.viewer) }
  claim every id, _ in @views {
    @viewers.get(id.viewer) is some(owner)
      and owner.numbers.has(id.number)
      and id.number <= owner.views_opened
  }
  claim every viewer, owner in @viewers {
    owner.numbers.size == view_count(@views, viewer) and every number in owner.numbers {
      @views.has(ViewId { viewer, number }) and owner.numbers.count_of(number) == 1
    }
  }
  claim every _, view in @views {
    has_no_repeats(view.rows) and view.rows.size <= view.query.capacity()
  }
  claim @row_capacity == @views.values().sum(view => view.query.capacity())
  claim @empty_rows == @views.values().sum(view => view.query.capacity() - view.rows.size)
  claim every method {
    @standings.period == (old @standings).period and @viewers_joined >= old @viewers_joined
  }
  claim every method except [advance] { @standings.time == (old @standings).time }
  claim every method except [add_score, remove, change_table] {
    @standings.awards == (old @standings).awards
  }
  // Moves don't pile up, however many come between two ticks.
  claim every method {
    @moves.kept_count() <= max((old @moves).kept_count(), 64 + old @row_capacity / 8)
  }
  // A search finishes, since each of its steps disarms a view, and none is armed meanwhile.
  claim every method {
    not old @is_searching or @index.armed.size <= (old @index).armed.size
  }
  claim every method except [search] { @is_searching == old @is_searching }

spec fn is_tracking(views: Map<ViewId, View>, index: Index, moves: Moves, table: [Player]) -> Bool {
  if moves is :listed(kept) { armed_views_are_tracked(views, index, kept, table) }
}

spec fn armed_views_are_tracked(
  views: Map<ViewId, View>,
  index: Index,
  moves: [Move],
  table: [Player],
) -> Bool {
  every id, view in views {
    if index.armed.get(id) is some(triggers) {
      covers(triggers, view.query, view.rows)
        and (shows(table, view.query, view.rows)
          or any move in moves { is_tripped(triggers, move) })
    }
  }
}

pub spec fn view_count(views: Map<ViewId, View>, viewer: ViewerId) -> Int {
  views.keys().count(id => id.viewer == viewer)
}

pub fn Board.new(period: Duration, memory_limit: Size = 0) -> Board {
  claim result.standings.period == period and result.standings.awards.size == 0

  Board { standings: Standings(period, memory_limit) }
}

// ## Scores
// These go by the time that the board has been advanced to, even while the table is behind it.

pub fn Board.advance(edit self, now: MonotonicTime) {
  claim @standings.time == now and now >= (old @standings).time and identical(@views, old @views)
  claim identical(@standings.ledger, (old @standings).ledger)

  @standings.advance(now)
}

// Returns the player's new score, or none if it would be too large.
pub fn Board.add_score(edit self, name: Str, points: Points, arrived: MonotonicTime) -> Score? {
  claim {
    before = (old @standings).awards
    total = points_at(before, name, @standings.time) + points
    if result is some(score) {
      score == total
        and @standings.awards
          == before + [Award { name, points, expires: arrived + @standings.period }]
    } else {
      total > players.max_score and @standings.awards == before
    }
  }

  claim identical(@views, old @views)

  @expire_player(name)
  (try @change_table(:add(name, points, arrived))).to
}

// Returns the player's score, or none if they aren't in the table.
pub fn Board.total_of(edit self, name: Str) -> Score? {
  claim is_total(result, @standings.awards, name, @standings.time)
  claim identical(@views, old @views)

  @expire_player(name)
  @standings.score_of(name)
}

// Takes away all of the player's points. Returns the score that they had, or none if they weren't
// in the table.
pub fn Board.remove(edit self, name: Str) -> Score? {
  claim @standings.awards == without((old @standings).awards, name)
  claim is_total(result, (old @standings).awards, name, @standings.time)
  claim identical(@views, old @views)

  @expire_player(name)
  (try @change_table(:remove(name))).from
}

fn Board.expire_player(edit self, name: Str) {
  claim @standings.is_current_for(name) and identical(@views, old @views)

  if @standings.is_behind() { _ = @change_table(:expire_player(name)) }
}

// Lets go of at most that many expired awards. Returns true if the table is then current.
pub fn Board.expire(edit self, limit: Size) -> Bool {
  claim if result {
    @standings.is_current()
  } else {
    @standings.ledger.size() == (old @standings).ledger.size() - limit
  }

  claim identical(@views, old @views)

  for _ in 0..limit {
    if not @standings.is_behind() { return true }
    _ = @change_table(:expire_oldest)
  }

  not @standings.is_behind()
}

// ## Recording moves

type TableChange =
  | add(name: Str, points: Points, arrived: MonotonicTime)
  | remove(name: Str)
  | expire_player(name: Str)
  | expire_oldest

// Every change to the table comes through here, so that its move is recorded. Returns none if it
// moved nobody.
inline fn Board.change_table(edit self, change: TableChange) -> Move? {
  proved require change is not :expire_oldest or @standings.is_behind()
  claim change is :add(_, _, _) | :remove(_) or @standings.awards == (old @standings).awards

  spec before = @standings.ranking.table()
  move = try match change {
    :add(name, points, arrived) => @standings.add(name, points, arrived)
    :remove(name) => @standings.remove(name)
    :expire_player(name) => @standings.expire_player(name)
    :expire_oldest => @standings.expire_oldest()
  }

  proof recording_keeps_track(@views, @index, @moves, before, @standings.ranking.table(), move)
  @moves.record(move, @row_capacity)
  move
}

// The moves that have yet to be looked up. Once there are too many to keep, any view may be wrong.
type Moves = listed(List<Move>) | too_many

// The moves that are kept have to fit in the memory that's kept for the views. With more than that,
// reading every view again costs little beside the moves themselves.
const min_moves_kept = 64
const rows_per_move_kept = 8

fn Moves.is_empty(self) -> Bool { self is :listed(kept) and kept.is_empty() }

spec fn Moves.kept_count(self) -> Int {
  if self is :listed(kept) { kept.size } else { 0 }
}

fn Moves.record(edit self, move: Move, row_capacity: Int) {
  :listed(kept) = edit self else return
  if kept.size < min_moves_kept + row_capacity / rows_per_move_kept {
    kept.push(move)
  } else {
    self = :too_many
  }
}

proof fn recording_keeps_track(
  views: Map<ViewId, View>,
  index: Index,
  moves: Moves,
  before: [Player],
  after: [Player],
  move: Move,
) {
  require is_in_order(before), is_in_order(after), is_move(before, after, move)
  require is_tracking(views, index, moves, before)
  claim if moves is :listed(kept) { armed_views_are_tracked(views, index, kept + [move], after) }

  prove every id, view in views {
    if moves is :listed(_)
        and index.armed.get(id) is some(armed)
        and shows(before, view.query, view.rows)
        and not is_tripped(armed, move) {
      shows(after, view.query, view.rows)
    }
  } by {
    triggers.untripped_view_stays_right(before, after, move, view.query, view.rows, index.armed[id])
  }
}

// ## Finding the views that are wrong

// Takes a step toward listing everyone whose view is wrong, and returns true once they all are.
pub fn Board.search(edit self) -> Bool {
  claim identical(@standings, old @standings) and identical(@views, old @views)
  claim if result {
    every id, view in @views {
      @disturbed.has(id.viewer) or shows(@standings.ranking.table(), view.query, view.rows)
    }
  } else {
    @index.armed.size < (old @index).armed.size
  }

  claim @is_searching == not result

  @find_disturbed()
  @is_searching = not @moves.is_empty()
  not @is_searching
}

// Looks up the recorded moves, but leaves the rest for later once they've tripped enough views.
fn Board.find_disturbed(edit self) {
  claim identical(@standings, old @standings) and identical(@views, old @views)
  claim 0 <= (old @index).armed.size - @index.armed.size <= 64
  claim @moves.is_empty() or @index.armed.size < (old @index).armed.size

  var trip_count = 0
  while trip_count < max_trips_per_call and not @moves.is_empty() {
    invariant @index.armed.size == (old @index).armed.size - trip_count

    @disturbed.add((trip_next(edit @index, edit @moves) else continue).viewer)
    trip_count += 1
  }

  if @moves.is_empty() { @moves = :listed([]) }  // This frees the list's room.
}

// Disarms a view that the moves may have disturbed, or else forgets a move that has none left.
fn trip_next(edit index: Index, edit moves: Moves) -> ViewId? {
  claim index.armed.size == (old index).armed.size - Int(result is not none)
  claim every id: ViewId {
    index.armed.get(id) == if result == id { none } else { (old index).armed.get(id) }
  }

  // A move is only forgotten once it would trip nothing.
  claim moves.kept_count() <= (old moves).kept_count()
  claim if moves is :listed(kept) {
    every _, triggers in index.armed {
      old moves is :listed(before)
        and every move in before { kept.has(move) or not is_tripped(triggers, move) }
    }
  }

  match edit moves {
    :listed(kept) => {
      id = index.trip_one(try kept.last())
      if id is none { _ = kept.pop() }
      id
    }
    :too_many if index.armed.is_empty() => {
      moves = :listed([])
      none
    }
    :too_many => {
      id = copy index.armed.key_at(index.armed.size - 1)
      index.disarm(id)
      id
    }
  }
}

// If views could be armed as fast as a search trips them, it might never finish. So one that's read
// during a search is left disturbed, to be read again afterward.
fn track(
  edit index: Index,
  edit disturbed: Set<ViewerId>,
  id: ViewId,
  view: View,
  is_searching: Bool,
) {
  if is_searching {
    index.disarm(id)
    disturbed.add(id.viewer)
  } else {
    index.arm(id, triggers.for_view(view.query, view.rows))
  }
}

// ## Viewers
// A view is read from the table as it stands. So call `expire` first, until it returns true.

pub fn Board.join(edit self) -> ViewerId {
  claim identical(@standings, old @standings) and identical(@views, old @views)

  // No two connections get the same id, since `viewers_joined` never goes down.
  claim old @viewers_joined < Int(result) <= @viewers_joined

  @viewers_joined += 1
  ViewerId(@viewers_joined)
}

pub fn Board.leave(edit self, viewer: ViewerId) {
  claim identical(@standings, old @standings)
  claim every id, _ in @views { id.viewer != viewer }
  claim every id: ViewId {
    id.viewer == viewer or identical(@views.get(id), (old @views).get(id))
  }

  numbers = @numbers_of(viewer)
  for at, number in numbers {
    invariant every id, _ in @views { id.viewer != viewer or numbers[at..].has(id.number) }

    _ = @unwatch(ViewId { viewer, number })
  }

  @viewers.swap_remove(viewer)
  @disturbed.swap_remove(viewer)
}

pub fn Board.is_watching(self, viewer: ViewerId) -> Bool {
  claim result == (view_count(@views, viewer) > 0)

  @viewers.get(viewer) is some(owner) and not owner.numbers.is_empty()
}

pub fn Board.numbers_of(self, viewer: ViewerId) -> List<Size> {
  @viewers.get(viewer)?.numbers else []
}

// Opens a view, and returns an update in which all of its rows enter. Returns none if the viewer
// has too many.
pub fn Board.watch(edit self, viewer: ViewerId, take query: Query, detail: Detail) -> Notice? {
  claim identical(@standings, old @standings)
  claim (result is none) == (view_count(old @views, viewer) >= 64)
  claim if result is some(notice) {
    is_opened(notice, viewer, query, detail, old @views, @views)
      and shows(@standings.ranking.table(), query, notice.update.entered)
  } else {
    identical(@views, old @views)
  }

  edit owner = @viewers.get_or_insert(viewer, Viewer {})
  if owner.numbers.size >= max_views_per_viewer { return none }
  owner.views_opened += 1
  number = owner.views_opened
  owner.numbers.push(number)

  id = ViewId { viewer, number }
  rows = query.rows(@standings)
  @row_capacity += query.capacity()
  @empty_rows += query.capacity() - rows.size
  view = View { query, detail, rows }
  track(edit @index, edit @disturbed, id, view, @is_searching)
  @views[id] = view
  Notice { number, detail, update: Update { left: [], entered: rows, changed: [] } }
}

// There's one new view, as it was asked for, and the notice has all of its rows entering.
pub spec fn is_opened(
  notice: Notice,
  viewer: ViewerId,
  query: Query,
  detail: Detail,
  before: Map<ViewId, View>,
  after: Map<ViewId, View>,
) -> Bool {
  id = ViewId { viewer, number: notice.number }
  not before.has(id)
    and after.get(id) == View { query, detail, rows: notice.update.entered }
    and every other: ViewId {
      other == id or identical(after.get(other), before.get(other))
    }
    and notice.detail == detail
    and notice.update.left.is_empty()
    and notice.update.changed.is_empty()
    and has_no_repeats(notice.update.entered)
}

// Returns false if there's no such view.
pub fn Board.unwatch(edit self, id: ViewId) -> Bool {
  claim identical(@standings, old @standings)
  claim result == (old @views).has(id) and not @views.has(id)
  claim every other: ViewId {
    other == id or identical(@views.get(other), (old @views).get(other))
  }

  view = @views.swap_remove(id) else return false
  @trimmer.trim(edit @views)
  @row_capacity -= view.query.capacity()
  @empty_rows -= view.query.capacity() - view.rows.size
  @index.disarm(id)
  edit owner = @viewers.get(id.viewer) else never
  spec numbers = owner.numbers
  owner.numbers.retain(number => number != id.number)
  prove owner.numbers.size == numbers.size - numbers.count_of(id.number)
  prove every viewer: ViewerId {
    view_count(@views, viewer) == view_count(old @views, viewer) - Int(viewer == id.viewer)
  }

  true
}

// ## Catching up
// A viewer calls `stale_views`, then `refresh` for each of those, and then `settle`. It can send
// each update before it asks for the next, so it never holds all of them at once.

// Returns those of the viewer's views that may have changed. That's all of them if there are more
// moves than one call can look up.
pub fn Board.stale_views(edit self, viewer: ViewerId) -> List<ViewId> {
  claim identical(@standings, old @standings) and identical(@views, old @views)
  claim every id in result { id.viewer == viewer and @views.has(id) }
  claim every id, view in @views {
    if id.viewer == viewer and not result.has(id) {
      shows(@standings.ranking.table(), view.query, view.rows)
    }
  }

  @find_disturbed()
  @numbers_of(viewer)
    .map(number => ViewId { viewer, number })
    .filter(id => not @moves.is_empty() or not @index.armed.has(id))
}

// Brings an open view up to date, and returns an update if it looks any different.
pub fn Board.refresh(edit self, id: ViewId) -> Notice? {
  // The view is then the right slice of the table as it stands now.
  claim identical(@standings, old @standings)
  claim @views.get(id) is some(view) and shows(@standings.ranking.table(), view.query, view.rows)

  claim (old @views).get(id) is some(before) and is_reported(result, id, before, @views[id])
  claim every other: ViewId {
    other == id or identical(@views.get(other), (old @views).get(other))
  }

  edit view = @views.get(id) else panic("only an open view is refreshed")
  before = replace(edit view.rows, view.query.rows(@standings))
  @empty_rows += before.size - view.rows.size
  track(edit @index, edit @disturbed, id, view, @is_searching)
  update = try updates.between(before, view.rows, view.detail)
  Notice { number: id.number, detail: view.detail, update }
}

// There's a notice exactly if the view looks different, and it says just how.
pub spec fn is_reported(outcome: Notice?, id: ViewId, before: View, after: View) -> Bool {
  identical(after.query, before.query)
    and after.detail == before.detail
    and (outcome is none) == looks_unchanged(before.rows, after.rows, before.detail)
    and if outcome is some(notice) {
      notice.number == id.number
        and notice.detail == before.detail
        and is_difference(notice.update, before.rows, after.rows, before.detail)
        and names_each_once(notice.update)
        and leads_to(notice.update, before.rows, after.rows, before.detail)
    }
}

// Stops listing the viewer as disturbed, unless one of its views has been tripped again.
pub fn Board.settle(edit self, viewer: ViewerId) {
  claim identical(@standings, old @standings) and identical(@views, old @views)
  claim @disturbed.has(viewer)
    == any id, _ in @views { id.viewer == viewer and not @index.armed.has(id) }

  if @numbers_of(viewer).all(number => @index.armed.has(ViewId { viewer, number })) {
    @disturbed.swap_remove(viewer)
  }
}
