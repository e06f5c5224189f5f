// Reads a connection's lines.
import server/listener
import ./callers { Caller }
import ./hub { Hub }
import ./output
import ./protocol { max_line_size }

pub const idle_timeout = 60s

pub fn first_line(edit connection: listener.Connection) -> List<u8> {
  connection.mark_idle()
  connection.read_line(max_line_size)
}

// Waits for the client's next line, and meanwhile pushes its updates. Only this task writes to the
// socket, so updates and replies stay in order, and a client that's slow to read delays only
// itself.
pub fn next_line(edit connection: listener.Connection, caller: Caller) -> List<u8> {
  // A client waits for input only where its own wake-up can reach it.
  claim before listener.Connection.wait_for_more_input_or(_, key, _, _) {
    key == hub.became_due(caller.viewer)
  }

  claim before listener.Connection.read_until(_, _, _) { last has_line_end returned true }
  claim never uses network except [
    listener.Connection.wait_for_more_input_or,
    listener.Connection.read_until,
    output.push_updates,
  ]

  viewer = caller.viewer

  // A viewer may only listen, and a game may go a long time between scores.
  may_be_silent = caller.is_game() or Hub.is_watching(viewer)
  var line = List<u8>(), time_left = if may_be_silent { forever } else { idle_timeout }
  loop {
    if Hub.is_due(viewer) {
      caller.take_turn()
      output.push_updates(edit connection, caller)
    }

    // A shutdown doesn't wait for a connection that is between requests.
    if line.is_empty() { connection.mark_idle() }
    if has_line_end(connection) {
      line.append(connection.read_until('\n', max_line_size + 1))
      line.truncate(checked_size(line))
      return line
    }

    // Part of a line is kept here, and not in the listener. When other callers leave it short of
    // memory, it hangs up on everyone that it finds partway through one, even a game.
    if connection.buffered_size() > 0 {
      line.extend(connection.buffered())
      connection.skip(connection.buffered_size())
      _ = checked_size(line)
      time_left = idle_timeout
      continue
    }

    start = Clock.monotonic()
    outcome =
      connection.wait_for_more_input_or(hub.became_due(viewer), time_left, () => Hub.is_due(viewer))
    if outcome is :timed_out { fail listener.EndReason.idle }
    time_left -= Clock.monotonic() - start
  }
}

fn has_line_end(connection: listener.Connection) -> Bool { connection.buffered().has('\n') }

// Returns the line's size without any final CR, or fails if that's too long.
fn checked_size(line: [u8]) -> Size {
  size = (line.strip_suffix("\r") else line).size
  if size > max_line_size { fail listener.EndReason.too_long }
  size
}
