// What each command does, and its reply. talk.stet has decided that the caller may send it.
import tasks
import server/config
import server/listener
import ./bursts
import ./callers { Caller }
import ./hub { Hub }
import ./index { ViewId }
import ./memory
import ./output
import ./postings { Change, Outcome, Posting }
import ./protocol { spelled }
import ./queries { Query }
import ./saves { Saves }
import ./updates { Detail }

// A disk that has hung may never answer, so after this long a game is told that nobody knows.
const save_timeout = 20s
const save_timeout_at_shutdown = 2s

// Makes the change at once, and returns its reply.
pub fn make_change(take change: Change) -> Text {
  match take change {
    :score(posting) => add_score(posting)
    :removal(name) => remove(name)
  }
}

fn add_score(posting: Posting) -> Text {
  // The score is posted once, and the hub is told whether there's memory for it.
  claim Hub.add_score.calls.size == 1
  claim before Hub.add_score(posted, has_room) {
    posted == posting and last config.has_memory_for_growth returned answer and has_room == answer
  }

  // The reply says what became of it.
  claim every Hub.add_score(_, _) returned outcome {
    match outcome {
      :counts(total) => result == "ok {total}\n"
      :id_used => result == "error id-used\n"
      :full => result == "error full\n"
      :too_large => result == "error score-too-large\n"
      :removed(_) | :no_such_player | :not_saved | :in_doubt => true  // The hub never gives these.
    }
  }

  protocol.outcome_reply(Hub.add_score(posting, memory.has_room_for_score()))
}

fn remove(name: Text) -> Text {
  // The player is removed once, however little memory there is, and the reply says what they had.
  claim Hub.remove.calls.size == 1
  claim every Hub.remove(removed) returned outcome {
    removed == name
      and if outcome is some(total) {
        result == "ok {total}\n"
      } else {
        result == "error no-such-player\n"
      }
  }

  protocol.outcome_reply(
    if Hub.remove(name) is some(total) { :removed(total) } else { :no_such_player }
  )
}

pub data BurstReply { text: Text, is_goodbye: Bool }

// Has the keeper save this change, and those that have arrived right behind it.
pub fn save_burst(
  edit connection: listener.Connection,
  caller: Caller,
  game: Str,
  take first: Change,
) -> BurstReply {
  burst = bursts.gather(edit connection, game, first)
  outcomes = save_changes(edit connection, caller, burst)
  BurstReply { text: protocol.burst_reply(outcomes), is_goodbye: outcomes.has(:in_doubt) }
}

// Waits for the keeper's answers, and meanwhile pushes the game's updates.
fn save_changes(
  edit connection: listener.Connection,
  caller: Caller,
  take burst: List<Change>,
) -> List<Outcome> {
  viewer = caller.viewer
  _ticket = Saves.submit(viewer, burst)
  var deadline = Clock.monotonic() + save_timeout
  while Clock.monotonic() < deadline and not tasks.is_canceled() {
    // A shutdown doesn't end this wait, so it has to be looked for.
    _ = hub.became_due(viewer)
      .wait_until(500ms, () => Saves.is_answered(viewer) or Hub.is_due(viewer))
    if Saves.is_answered(viewer) { break }
    if listener.is_draining() {
      deadline = min(deadline, Clock.monotonic() + save_timeout_at_shutdown)
    }

    if Hub.is_due(viewer) { output.push_updates(edit connection, caller) }
  }

  Saves.take_answer(viewer) else [:in_doubt]
}

pub fn watch(
  edit connection: listener.Connection,
  caller: Caller,
  query: Query,
  detail: Detail,
) -> Text {
  // The view has no points that had expired before its command.
  claim before Hub.watch(_, _, _) { last Hub.expire_some() returned true }

  // However little memory there is, anyone who has been let in can have one small view.
  claim if succeeds and Hub.watch never called {
    query.capacity() > 11 or (last Hub.is_watching(asker) returned true and asker == caller.viewer)
  }

  // The view is asked for once if it's that small one or there's memory for it, and otherwise not
  // at all.
  claim Hub.watch.calls.size == Int(
    (query.capacity() <= 11 and Hub.is_watching(viewer: caller.viewer) returned false)
      or config.has_memory_for_growth returned true
  )
  claim fails or query.capacity() <= 11 or config.has_memory_for_growth called
  claim before Hub.watch(owner, wanted, shown) {
    owner == caller.viewer and wanted == query and shown == detail
  }

  // The reply has the view's rows, or says why there's no view.
  claim if succeeds and Hub.watch never called { result == "error full\n" }
  claim every Hub.watch(_, _, _) returned outcome {
    succeeds
      and if outcome is some(notice) {
        result == spelled("view", notice)
      } else {
        result == "error too-many-views\n"
      }
  }

  caller.wait_for_expiry(edit connection)
  has_room_kept = query.capacity() <= memory.rows_per_client and not Hub.is_watching(caller.viewer)
  if not has_room_kept and not memory.has_room_for_view() { return "error full\n" }
  protocol.view_text(Hub.watch(caller.viewer, query, detail) else return "error too-many-views\n")
}

pub fn unwatch(caller: Caller, number: Size) -> Text {
  if Hub.unwatch(ViewId { viewer: caller.viewer, number }) {
    "ok\n"
  } else {
    "error no-such-view\n"
  }
}
