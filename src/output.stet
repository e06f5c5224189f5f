// Writes to a connection: its replies, and its updates.
import server/listener
import ./callers { Caller }
import ./hub { Hub }
import ./index { ViewId, ViewerId }
import ./protocol { spelled }

const write_size = 16 << 10

// While more input is waiting, `send` would keep a copy of the text and let replies pile up, past
// the memory that's kept for a client.
pub fn send_now(edit connection: listener.Connection, text: Str) {
  connection.send_while_reading(text, max_buffered: 0)
}

// ## Updates
// The caller has taken a turn for the first write, and takes another for each of the rest.

// Sends the updates that nobody asked for. If the table is behind, they're left to a later tick,
// since a game's next score could be waiting.
pub fn push_updates(edit connection: listener.Connection, caller: Caller) {
  claim if succeeds {
    (has_refreshed_all(caller.viewer)
        or (last Hub.stale_views(asker) returned _
          and asker == caller.viewer
          and last Hub.expire_some() returned false))
      and Hub.settle(viewer: caller.viewer) called
  }

  claim before send_some(_, _) { is_table_just_checked() }
  claim never uses network except [send_some]

  stale = Hub.stale_views(caller.viewer)
  var done = 0
  while done < stale.size {
    invariant refreshed() == stale[..done]

    if done > 0 { caller.take_turn() }
    if not Hub.expire_some() { break }
    done += send_some(edit connection, stale[done..])
  }

  Hub.settle(caller.viewer)
}

// Sends every update that the viewer is owed. If the table is behind, it waits for that.
pub fn sync_updates(edit connection: listener.Connection, caller: Caller) {
  claim if succeeds {
    has_refreshed_all(caller.viewer) and Hub.settle(viewer: caller.viewer) called
  }

  // No view is passed over while the table has points that had expired.
  claim before Hub.stale_views(_) {
    Hub.is_watching(viewer: caller.viewer) returned false or last Hub.expire_some() returned true
  }

  claim before send_some(_, _) { is_table_just_checked() }
  claim never uses network except [send_some, listener.Connection.flush]

  if Hub.is_watching(caller.viewer) { caller.wait_for_expiry(edit connection) }
  stale = Hub.stale_views(caller.viewer)
  var done = 0
  while done < stale.size {
    invariant refreshed() == stale[..done]

    if done > 0 { caller.take_turn() }
    caller.wait_for_expiry(edit connection)
    done += send_some(edit connection, stale[done..])
  }

  Hub.settle(caller.viewer)
}

// Refreshes the first of these views until their updates fill a write, sends that, and returns how
// many it refreshed. Small updates share a write, but a client that has stopped reading leaves
// little waiting here.
fn send_some(edit connection: listener.Connection, stale: [ViewId]) -> Size {
  claim if succeeds { result <= stale.size and refreshed() == stale[..result] }

  // All of their updates are sent once and in order, and nothing else is.
  claim listener.Connection.send_while_reading.calls.size == 1
  claim before Hub.refresh(_) { listener.Connection.send_while_reading never called }
  claim before listener.Connection.send_while_reading(_, bytes, _) {
    bytes == updates_from(Hub.refresh.calls)
  }

  claim never uses network except [listener.Connection.send_while_reading]

  var text = "", count = 0
  while count < stale.size and text.size < write_size {
    if Hub.refresh(stale[count]) is some(notice) { text.add(protocol.update_text(notice)) }
    count += 1
  }

  if text.size >= write_size { text.shrink_to_fit() }  // It may be held for as long as a minute.
  send_now(edit connection, text)
  count
}

// ## What the claims ask about the calls so far

spec fn refreshed() -> [ViewId] { Hub.refresh.calls.map(call => call.args.id) }

// Each of the viewer's stale views has been refreshed, once and in order.
spec fn has_refreshed_all(viewer: ViewerId) -> Bool {
  last Hub.stale_views(asker) returned ids and asker == viewer and refreshed() == ids
}

// Each write is read from a table that has just been found to have no expired points.
spec fn is_table_just_checked() -> Bool {
  last Hub.expire_some() returned true and Hub.expire_some.calls.size > send_some.calls.size
}

// The lines of every update that these calls gave, in order.
spec fn updates_from(calls: [CallOf<Hub.refresh>]) -> [u8] {
  calls.flat_map(call => if call.result is some(some(notice)) {
    spelled("update", notice)
  } else {
    []
  })
}
