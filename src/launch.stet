// Has the listener and the keeper take turns at the start. The keeper saves the start only once the
// port is open, and the listener lets nobody in until it has.
import tasks

const changed = tasks.Notify.new()

pub shared port Launch = State { note_port_open, is_port_open, note_saved, is_saved }

pub type State { has_port: Bool = false, has_saved: Bool = false }

pub fn new() -> State { State {} }

// For the listener, once it has the port.
pub fn wait_until_saved() {
  Launch.note_port_open()
  _ = changed.wait_until(forever, () => Launch.is_saved())
}

// For the keeper. Returns false if the listener has given up.
pub fn wait_for_port() -> Bool { changed.wait_until(forever, () => Launch.is_port_open()) }

pub fn State.note_port_open(edit self) {
  @has_port = true
  changed.wake_all()
}

pub fn State.is_port_open(self) -> Bool { @has_port }

pub fn State.note_saved(edit self) {
  @has_saved = true
  changed.wake_all()
}

pub fn State.is_saved(self) -> Bool { @has_saved }
