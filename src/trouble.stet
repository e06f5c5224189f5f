// Logs when saving stops working, and when it works again.
import ./journal { NotSaved }

type Trouble = failing_disk | changed_folder

pub type TroubleLog { current: Trouble? = none }

pub fn TroubleLog.new() -> TroubleLog { TroubleLog {} }

// Only the first of a series is logged.
pub fn TroubleLog.note_failure(edit self, failure: NotSaved) {
  trouble: Trouble = if failure.is_folder_changed() { :changed_folder } else { :failing_disk }
  if replace(edit @current, trouble) == trouble { return }
  cause = failure.cause
  match trouble {
    :failing_disk => Log.line("can't save: {cause}")
    :changed_folder => Log.line(
      "can't save: the data folder isn't as this server left it: {cause.path} is gone, changed or new"
    )
  }
}

pub fn TroubleLog.note_success(edit self) {
  if @current.take() is not none { Log.line("saving works again") }
}
