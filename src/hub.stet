// The board that all connections share, with the clock. It's edited in place, where a panic would
// end the process, so the guards here and in the modules below it are proved.
must only panic explicitly

import tasks
import ./awards { Award, is_total, points_at, without }
import ./board { Board, Notice, is_opened, is_reported, view_count }
import ./guests { Guests }
import ./index { ViewId, ViewerId }
import ./postings { Change, Outcome, Posting, ScoreId, Lookup }
import ./queries { Query, shows }
import ./receipts { Receipt, Receipts }
import ./turns
import ./updates { Detail }
import ./players { Score }

const views_per_wake = 64

// How many expired awards one call lets go of. A game's one keeps expiry up with the scores however
// fast they come, and a tick's take a few milliseconds.
const expiries_per_change = 1
const expiries_per_turn = 64
const expiries_per_tick_step = 256

const viewer_woken = tasks.Notify.new()

pub shared port Hub = State {
  add_score,
  remove,
  look_up,
  total_of,
  apply_saved,
  score_count,
  join,
  leave,
  admit_guest,
  sign_in,
  client_count,
  expire_some,
  watch,
  unwatch,
  stale_views,
  refresh,
  settle,
  is_watching,
  row_counts,
  tick,
  wake_some,
  is_due,
}

pub type State {
  board: Board,
  guests: Guests,
  receipts: Receipts = Receipts(),
  games: Set<ViewerId> = Set(),  // The connections that have signed in.
  round: Set<ViewerId> = Set(),  // The viewers that this tick has yet to wake.
  due: Set<ViewerId> = Set(),    // The viewers that have been woken, and have yet to catch up.
}
  // Nobody becomes due without being woken.
  claim every method {
    every viewer in @due { (old @due).has(viewer) or was_woken(viewer) }
  }
  // Nobody is passed over. A viewer with a view only gets out of a round by becoming due.
  claim every method {
    every viewer in old @round {
      @round.has(viewer) or @due.has(viewer) or view_count(@board.views, viewer) == 0
    }
  }
  // Points count for their whole period, unless their player is removed. Nothing else takes an
  // award away, and the table's time is never ahead of the clock.
  claim every method { @board.standings.period == (old @board).standings.period }
  claim every method except [add_score, apply_saved, remove] { @awards() == (old self).awards() }
  claim every method { @time() == (old self).time() or @is_on_time() }
  // Reading a view leaves the table as `expire_some` found it.
  claim every method except [
    add_score,
    remove,
    look_up,
    total_of,
    apply_saved,
    expire_some,
    tick,
    expire,
  ] { identical(@board.standings, (old @board).standings) }
  // An id is remembered for its score's period, even after a removal. The keeper only saves one
  // that's free.
  claim every method except [apply_saved] {
    every id: ScoreId {
      if (old @receipts).get(id) is some(receipt) {
        @receipts.get(id) == receipt
          or (last Clock.monotonic() returned now and receipt.expires <= now)
      }
    }
  }

spec fn State.awards(self) -> [Award] { @board.standings.awards }

spec fn State.time(self) -> MonotonicTime { @board.standings.time }

// The board's time is the clock's latest reading.
spec fn State.is_on_time(self) -> Bool { last Clock.monotonic() returned now and @time() == now }

spec fn was_woken(viewer: ViewerId) -> Bool {
  any tasks.Tasks.wake(key, _) returned _ { key == became_due(viewer).to_int() }
}

spec fn State.is_right(self, id: ViewId) -> Bool {
  @board.views.get(id) is some(view)
    and shows(@board.standings.ranking.table(), view.query, view.rows)
}

// The clock has just been read, and the table has no points that had expired by then.
spec fn State.is_current(self) -> Bool { @is_on_time() and @board.standings.is_current() }

pub fn new(period: Duration, max_connections: Size, memory_limit: Size = 0) -> State {
  claim result.board.standings.period == period

  State { board: Board(period, memory_limit), guests: Guests(max_connections) }
}

// Moves the time on, and takes a step after it. Returns true if the table is then current.
fn State.expire(edit self, limit: Size) -> Bool {
  claim @is_on_time() and if result { @is_current() }

  now = Clock.monotonic()
  @board.advance(now)
  @receipts.expire(now, limit)
  @board.expire(limit)
}

// `has_room` says whether there's memory for a new score. A repeat needs none.
pub fn State.add_score(edit self, posting: Posting, has_room: Bool) -> Outcome {
  claim last Clock.monotonic() returned now and {
    before = (old self).awards()
    total = points_at(before, posting.name, now)
    match (old @receipts).use_of(posting, now) {
      :same_score => result is :counts(score) and score == total and @awards() == before
      :other_score => result is :id_used and @awards() == before
      :unused => match result {
        :counts(score) =>
          has_room and score == total + posting.points and @has_added(before, posting, now)
        :too_large =>
          has_room and @awards() == before and total + posting.points > players.max_score
        :full => not has_room and @awards() == before
        :removed(_) | :no_such_player | :id_used | :not_saved | :in_doubt => false
      }
    }
  }

  // A refusal or a repeat doesn't use up an id, or make one last longer.
  claim if result is not :counts(_)
      or (last Clock.monotonic() returned now
        and (old @receipts).use_of(posting, now) is not :unused) {
    every id: ScoreId {
      @receipts.get(id) is none or @receipts.get(id) == (old @receipts).get(id)
    }
  }

  _ = @expire(expiries_per_change)
  now = @board.standings.time
  match @receipts.use_of(posting, now) {
    :same_score => :counts(@board.total_of(posting.name) else 0)
    :other_score => :id_used
    :unused if not has_room => :full
    :unused => {
      total = @board.add_score(posting.name, posting.points, now) else return :too_large
      @receipts.add(posting, now + @board.standings.period)
      :counts(total)
    }
  }
}

// The ids of the player's scores are kept, or sending one again would bring its points back.
pub fn State.remove(edit self, name: Str) -> Score? {
  claim @awards() == without((old self).awards(), name)
  claim last Clock.monotonic() returned now and is_total(result, (old self).awards(), name, now)

  _ = @expire(expiries_per_change)
  @board.remove(name)
}

pub fn State.look_up(edit self, posting: Posting) -> Lookup {
  claim last Clock.monotonic() returned now
    and result.total == points_at(@awards(), posting.name, now)
    and result.id_use == (old @receipts).use_of(posting, now)

  total = @total_of(posting.name) else 0
  Lookup { total, id_use: @receipts.use_of(posting, @board.standings.time) }
}

// Returns none if the player isn't in the table.
pub fn State.total_of(edit self, name: Str) -> Score? {
  claim last Clock.monotonic() returned now and is_total(result, @awards(), name, now)

  _ = @expire(expiries_per_change)
  @board.total_of(name)
}

// Makes a change that was accepted when it arrived, and has been saved.
pub fn State.apply_saved(edit self, change: Change, arrived: MonotonicTime) {
  claim last Clock.monotonic() returned now and arrived <= now
  claim match change {
    :score(posting) => @has_added((old self).awards(), posting, arrived)
    :removal(name) =>
      @awards() == without((old self).awards(), name) and identical(@receipts, old @receipts)
  }

  if arrived > Clock.monotonic() { panic("the clock never goes back") }
  match change {
    :score(posting) => {
      _ = @board.add_score(posting.name, posting.points, arrived)
        else panic("a score is only saved if it fits")
      @receipts.add(posting, arrived + @board.standings.period)
    }
    :removal(name) => _ = @board.remove(name)
  }
}

// This has the removed scores too, until they expire.
pub fn State.score_count(self) -> Size { @board.standings.ledger.size() }

// The posting's points have been added once, and they and its id last for a period from `arrived`.
spec fn State.has_added(self, before: [Award], posting: Posting, arrived: MonotonicTime) -> Bool {
  expires = arrived + @board.standings.period
  @awards() == before + [Award { name: posting.name, points: posting.points, expires }]
    and if posting.id is some(id) {
      @receipts.get(id) == Receipt { name: posting.name, points: posting.points, expires }
    }
}

// However a connection ends, even in a panic, its Membership is dropped, which closes its views.
pub unique type Membership { pub readonly viewer: ViewerId } cleanup leave_in_turn(viewer)

// Closing views is work too, and a whole crowd may hang up at once.
fn leave_in_turn(viewer: ViewerId) {
  if Hub.is_watching(viewer) { _ = turns.wait_in_line() }
  Hub.leave(viewer)
}

pub fn State.join(edit self) -> Membership { Membership { viewer: @board.join() } }

pub fn State.leave(edit self, viewer: ViewerId) {
  claim view_count(@board.views, viewer) == 0
    and not @due.has(viewer)
    and not @guests.admitted.has(viewer)
    and not @games.has(viewer)

  @round.swap_remove(viewer)
  @due.swap_remove(viewer)
  @guests.release(viewer)
  @games.swap_remove(viewer)
  @board.leave(viewer)
}

pub fn State.admit_guest(edit self, viewer: ViewerId) -> Bool { @guests.admit(viewer) }

pub fn State.sign_in(edit self, viewer: ViewerId) {
  claim @games.has(viewer) and not @guests.admitted.has(viewer)

  @guests.release(viewer)
  @games.add(viewer)
}

// A client is a connection that has been let in, as a guest or a game.
pub fn State.client_count(self) -> Size {
  claim result == @guests.admitted.size + @games.size

  @guests.admitted.size + @games.size
}

// Returns true if views may be read, since the table has no points that have expired.
pub fn State.expire_some(edit self) -> Bool {
  claim if result { @is_current() }

  @expire(expiries_per_turn)
}

pub fn State.watch(edit self, viewer: ViewerId, take query: Query, detail: Detail) -> Notice? {
  claim (result is none) == (view_count((old @board).views, viewer) >= 64)
  claim if result is some(notice) {
    is_opened(notice, viewer, query, detail, (old @board).views, @board.views)
      and @is_right(ViewId { viewer, number: notice.number })
  }

  @board.watch(viewer, query, detail)
}

pub fn State.unwatch(edit self, id: ViewId) -> Bool { @board.unwatch(id) }

pub fn State.is_watching(self, viewer: ViewerId) -> Bool { @board.is_watching(viewer) }

// The rows that the open views have, and those that they may yet get.
pub data RowCounts { filled: Int, empty: Int }

pub fn State.row_counts(self) -> RowCounts {
  claim result.filled == @board.views.values().sum(view => view.rows.size)
  claim result.filled + result.empty == @board.views.values().sum(view => view.query.capacity())
  claim result.filled >= 0 and result.empty >= 0

  RowCounts { filled: @board.row_capacity - @board.empty_rows, empty: @board.empty_rows }
}

pub fn State.stale_views(edit self, viewer: ViewerId) -> List<ViewId> {
  // A viewer stops being due only as it's given every view of its own that's wrong.
  claim every other: ViewerId {
    @due.has(other) == (other != viewer and (old @due).has(other))
  }

  claim every id, _ in @board.views { id.viewer != viewer or result.has(id) or @is_right(id) }

  @due.swap_remove(viewer)
  @board.stale_views(viewer)
}

pub fn State.refresh(edit self, id: ViewId) -> Notice? {
  claim @is_right(id)
  claim (old @board).views.get(id) is some(before)
    and is_reported(result, id, before, @board.views[id])

  @board.refresh(id)
}

pub fn State.settle(edit self, viewer: ViewerId) { @board.settle(viewer) }

// ## Pushing updates

// Disturbed viewers are woken once in a tick, and not at each score. Otherwise one score could cost
// thousands of writes before the next was read, and the table would fall behind. A tick goes in
// small steps, which take turns with the guests, and wakes nobody until all that's due has expired.
pub fn tick_every(interval: Duration) {
  loop {
    while not Hub.tick() {
      if not wait_for_next_step() { return }
    }

    while Hub.wake_some() {
      if not wait_for_next_step() { return }
    }

    if tasks.sleep(interval) is not :woke { return }
  }
}

// Any viewers that were just woken run first. Returns false if the task is canceled.
fn wait_for_next_step() -> Bool { tasks.sleep(0s) is :woke and turns.wait_at_front() }

// Takes a step toward starting a round of updates, and returns true once it has started.
pub fn State.tick(edit self) -> Bool {
  // The owner of every view that's wrong is in the round.
  claim if result {
    @is_current() and every id, _ in @board.views { @is_right(id) or @round.has(id.viewer) }
  }

  is_current = @expire(expiries_per_tick_step)
  if not @board.search() or not is_current { return false }
  @round.add_all(@board.disturbed)
  true
}

// Wakes the next few viewers of the round. Returns false if there were none left.
pub fn State.wake_some(edit self) -> Bool {
  claim result == ((old @round).size > 0)
  claim if result { @round.size < (old @round).size }

  if @round.is_empty() { return false }
  var views_woken = 0
  while views_woken < views_per_wake and not @round.is_empty() {
    viewer = @round.key_at(@round.size - 1)
    @round.swap_remove(viewer)
    if @due.add(viewer) {
      became_due(viewer).wake_all()
      views_woken += @board.numbers_of(viewer).size
    }
  }

  true
}

pub fn State.is_due(self, viewer: ViewerId) -> Bool { @due.has(viewer) }

pub fn became_due(viewer: ViewerId) -> tasks.Notify { viewer_woken.derive(Int(viewer)) }
