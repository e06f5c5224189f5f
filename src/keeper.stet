// Keeps the table on the disk. One task saves every game's scores and removals, many to a write,
// and each only reaches the table once it's saved. So a write that fails leaves nothing to undo.
import tasks
import ./batch { Batch }
import ./folder { Span }
import ./hub { Hub }
import ./inventory { Place }
import ./journal { Journal, NotSaved }
import ./memory
import ./postings { Change, Outcome }
import ./refusals
import ./saves { Burst, Saves }
import ./sweeper { Sweeper }
import ./timeline { Mark, Timeline }
import ./trouble { TroubleLog }

// How often an idle keeper looks at the date, and the least time from a write to a mark by itself.
const check_interval = 100ms
const mark_interval = 1s
const sweep_interval = 1s

// Two clocks can't be read at once, so a smaller change of date than this isn't noted.
const date_tolerance = 20ms

pub type Keeper {
  pub readonly journal: Journal,
  pub readonly timeline: Timeline,
  last_write: MonotonicTime,
  marked_count: Size? = none,  // The scores in the table, if the last write was a mark by itself.
  last_span_note: MonotonicTime,
  troubles: TroubleLog = TroubleLog(),
}

pub fn Keeper.new(take journal: Journal, timeline: Timeline) -> Keeper {
  Keeper { journal, timeline, last_write: timeline.started, last_span_note: timeline.started }
}

// Saves scores, and gives back the space of those that expire, until it's canceled.
pub fn Keeper.run(edit self) {
  with Sweeper = sweeper.new() { tasks.cancel_when(() => @keep_saving(), sweeper.run) }

  as_cleanup(() => {
    _ = @save_mark()
    @sweep_now()
  })
}

// A write that has begun gets time to finish.
fn Keeper.keep_saving(edit self) {
  while not tasks.is_canceled() {
    if saves.burst_submitted.wait_until(check_interval, () => Saves.has_bursts()) {
      as_cleanup(() => @save(Saves.take_bursts()))
    }

    if Clock.monotonic() - @last_write >= mark_interval { @save_mark_if_due() }
    if Clock.monotonic() - @last_span_note >= sweep_interval
        and @span() != Sweeper.last_done()
        and as_cleanup(() => @note_span()) is some(place) {
      Sweeper.ask(place)
    }
  }
}

// A mark by itself keeps a change of date, and keeps expired scores from coming back if the date is
// set back later. It also shows that the scores before it weren't the last write, so damage to them
// can't pass for a crash.
fn Keeper.save_mark_if_due(edit self) {
  now = @mark_now()
  is_date_moved =
    @journal.last_mark is some(last) and now.date_change_since(last).abs() > date_tolerance
  if is_date_moved or @marked_count != Hub.score_count() or @journal.is_segment_done(now) {
    _ = as_cleanup(() => @save_mark())
  }
}

fn Keeper.mark_now(self) -> Mark { @timeline.mark(Clock.monotonic(), Clock.now()) }

fn Keeper.save(edit self, bursts: [Burst]) {
  // No game is answered before the write has ended.
  claim before Keeper.commit(_, _) { Saves.answer never called }

  var batch = Batch()
  outcomes = bursts.map(burst => burst.changes.map(change => match change {
    :score(posting) => {
      has_room = memory.has_room_for_score(waiting: batch.changes.size)
      batch.judge(posting, Hub.look_up(posting), has_room)
    }
    :removal(name) => batch.judge_removal(name, Hub.total_of(name))
  }))

  failure = match @need_of(bursts, batch, outcomes) {
    :write => @commit(batch.changes)
    :same_folder => @check_folder()
    :nothing => none
  }

  for at, burst in bursts {
    Saves.answer(burst.sender, match failure {
      none => outcomes[at]
      some(not_saved) => List.filled_by(
        burst.changes.size,
        i => refusals.turn_down(@journal, burst.changes[i], outcomes[at][i], not_saved),
      )
    })
  }
}

// What it takes for the outcomes that were judged to be true.
type Need = write | same_folder | nothing

// A repeat needs no write, unless it's of a change that may not be saved.
fn Keeper.need_of(self, bursts: [Burst], batch: Batch, outcomes: [List<Outcome>]) -> Need {
  if not batch.changes.is_empty()
      or bursts.any(burst => burst.changes.any(change => @journal.is_in_doubt(change))) {
    :write
  } else if outcomes.any(list => list.any(refusals.needs_same_folder)) {
    :same_folder
  } else {
    :nothing
  }
}

// Returns a failure if the folder has been changed. With nothing to write, no other one matters.
fn Keeper.check_folder(edit self) -> NotSaved? {
  @journal.inventory.check() catch cause {
    failure = NotSaved { cause, is_certain: true }
    if not failure.is_folder_changed() { return none }
    @troubles.note_failure(failure)
    return failure
  }

  none
}

// Saves the changes, and then makes them. Returns the failure, if there is one.
fn Keeper.commit(edit self, changes: [Change]) -> NotSaved? {
  // Every change is made once and in order if the write succeeds, and none before then or
  // otherwise.
  claim before Hub.apply_saved(_, _) { Journal.append(changes: changes) returned _ }
  claim (result is none) == (Journal.append returned _)
  claim if result is none {
    Hub.apply_saved.calls.map(call => call.args.change) == changes
  }

  // This comes after the look-ups, so an id that they found free is free at the time that's saved.
  arrived = Clock.monotonic()
  if @write(arrived, changes) is some(failure) { return failure }
  for change in changes { Hub.apply_saved(change, arrived) }
  none
}

// Saves the time, with no changes. Returns the failure, if there is one.
pub fn Keeper.save_mark(edit self) -> NotSaved? { @write(Clock.monotonic(), []) }

// Returns the failure, if there is one.
fn Keeper.write(edit self, now: MonotonicTime, changes: [Change]) -> NotSaved? {
  count = Hub.score_count()
  (@last_write, @marked_count) = (now, none)
  @journal.append(@timeline.mark(now, Clock.now()), changes, memory.limit()) catch failure {
    @troubles.note_failure(failure)
    return failure
  }

  @troubles.note_success()
  if changes.is_empty() { @marked_count = count }
  @last_write = Clock.monotonic()
  none
}

// ## Giving space back

fn Keeper.span(edit self) -> Span { @journal.expire(@mark_now()) }

// Returns none if it failed, which leaves the folder valid. The runtime logs a disk's failure.
fn Keeper.note_span(edit self) -> Place? {
  @last_span_note = Clock.monotonic()
  span = @span()
  @journal.inventory.note_span(span) catch _ { none }
}

// Gives the space back in this task, for when no score can be waiting.
pub fn Keeper.sweep_now(edit self) {
  if @note_span() is some(place) { _ = sweeper.sweep(place) }
}
