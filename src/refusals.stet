// What a game is told when its changes can't be saved.
import ./hub { Hub }
import ./journal { Journal, NotSaved }
import ./postings { Change, Outcome, Posting }

// While the folder isn't this server's, only an id that was saved earlier still gets its usual
// answer. No other refusal would be true of that folder, so it gives way to `not_saved`.
pub fn needs_same_folder(judged: Outcome) -> Bool {
  match judged {
    :no_such_player | :full | :too_large => true
    :counts(_) | :removed(_) | :id_used | :not_saved | :in_doubt => false
  }
}

// What was judged may have rested on the rest of the batch, so the answer goes by the table alone.
// A change that a restart might find is never refused, even when it's sent again.
pub fn turn_down(journal: Journal, change: Change, judged: Outcome, failure: NotSaved) -> Outcome {
  if journal.is_in_doubt(change) or is_in_doubt_without_id(change, judged, failure) {
    return :in_doubt
  }

  match change {
    :score(posting) => turn_down_score(posting)
    :removal(name) => if is_known_absent(name, failure) { :no_such_player } else { :not_saved }
  }
}

// The journal knows a score by its id. One that has none is only in doubt if it was in this write.
fn is_in_doubt_without_id(change: Change, judged: Outcome, failure: NotSaved) -> Bool {
  change is :score(posting)
    and posting.id is none
    and judged is :counts(_)
    and not failure.is_certain
}

fn turn_down_score(posting: Posting) -> Outcome {
  lookup = Hub.look_up(posting)
  match lookup.id_use {
    :same_score => :counts(lookup.total)
    :other_score => :id_used
    :unused => :not_saved
  }
}

// A folder that has taken this server's place may have a player whom the table hasn't.
fn is_known_absent(name: Str, failure: NotSaved) -> Bool {
  not failure.is_folder_changed() and Hub.total_of(name) is none
}
