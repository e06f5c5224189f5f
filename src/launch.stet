// Starts a server that has a data folder. It loads the saved scores, and saves the start only once
// the port is open. The listener lets nobody in until it has.
import tasks
import ./hub { Hub }
import ./inventory { Inventory }
import ./journal { Journal, NotSaved }
import ./keeper { Keeper }
import ./memory
import ./timeline { Timeline }

pub data TooLarge {}

TooLarge is Shown {
  fn text(self) -> LogLine {
    "the data folder holds more than fits in memory, so raise STET_MEMORY"
  }
}

// Puts the saved scores that still count in the table.
pub fn load(path: Path, period: Duration) -> Keeper {
  // The start may yet fail, so it saves nothing and gives back no space.
  claim Journal.append never called and Inventory.note_span never called

  var saved = journal.open(path)
  timeline = Timeline(saved.last_mark, period, Clock.now(), Clock.monotonic())
  saved.replay(timeline.start, record => {
    arrived = timeline.clock_at(record.mark.time)
    memory_limit = record.memory_limit
    for change in record.changes() {
      if change is :score(_) and not memory.has_room_to_load(memory_limit) { fail TooLarge {} }
      Hub.apply_saved(change, arrived)
    }

    _ = Hub.tick()  // Some of them may expire while the rest are read.
  })

  Keeper(saved, timeline)
}

// Saves the start, and then runs the keeper until it's canceled.
pub fn run(edit table_keeper: Keeper) {
  // A server that never gets its port leaves the saved scores as they were.
  claim before Journal.append(_, _, _, _) { wait_for_port() returned true }

  if not wait_for_port() { return }
  as_cleanup(() => save_start(edit table_keeper)) catch cause {
    Log.line("error: {cause}")
    tasks.quit(1)
  }

  Launch.note_saved()
  table_keeper.run()
}

// Saves the start's time and period, which expires for good whatever they leave out.
fn save_start(edit table_keeper: Keeper) {
  is_new_period = table_keeper.journal.last_mark is some(last)
    and last.period != table_keeper.timeline.start.period
  if table_keeper.save_mark() is some(failure) and must_give_up(failure, is_new_period) {
    fail failure.cause
  }

  // After a long stop, there may be a great many files to delete.
  table_keeper.sweep_now()
}

// Viewers can be served from a full disk, but not by a period that a restart would forget. If a
// restart might find the write, it's too late to give up.
fn must_give_up(failure: NotSaved, is_new_period: Bool) -> Bool {
  failure.is_certain and (is_new_period or failure.cause.reason is not :full | :too_large)
}

// ## Taking turns with the listener

const changed = tasks.Notify.new()

pub shared port Launch = State { note_port_open, is_port_open, note_saved, is_saved }

pub type State { has_port: Bool = false, has_saved: Bool = false }

pub fn new() -> State { State {} }

// For the listener, once it has the port.
pub fn wait_until_saved() {
  Launch.note_port_open()
  _ = changed.wait_until(forever, () => Launch.is_saved())
}

// Returns false if the listener has given up.
fn wait_for_port() -> Bool { changed.wait_until(forever, () => Launch.is_port_open()) }

pub fn State.note_port_open(edit self) {
  @has_port = true
  changed.wake_all()
}

pub fn State.is_port_open(self) -> Bool { @has_port }

pub fn State.note_saved(edit self) {
  @has_saved = true
  changed.wake_all()
}

pub fn State.is_saved(self) -> Bool { @has_saved }
