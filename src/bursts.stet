// Reads the scores and removals that a game has sent together, so that they can share a write.
import server/listener
import ./memory
import ./postings { Change }
import ./protocol { max_line_size }

const max_changes = 1024

// This many fit in the memory that's kept for a client.
const max_changes_when_full = 64

// Returns `first`, and the changes that have arrived right behind it. It doesn't wait for more, and
// leaves any other line unread.
pub fn gather(edit connection: listener.Connection, game: Str, take first: Change) -> List<Change> {
  limit = if memory.has_room_for_burst(max_changes) { max_changes } else { max_changes_when_full }

  var burst: List<Change> = [first]
  while burst.size < limit and find_line_end(edit connection) is some(end) {
    if end > max_line_size { break }
    command = protocol.parse_command(connection.buffered()[..end]) else break
    burst.push(command.change(game) else break)
    connection.skip(end + 1)
  }

  burst
}

fn find_line_end(edit connection: listener.Connection) -> Size? {
  loop {
    if connection.buffered().find('\n') is some(end) { return end }
    if connection.buffered_size() > max_line_size or Net.peek(connection.socket) is not :has_input {
      return none
    }

    // If the input has ended, the burst is still answered, and the next read fails too.
    connection.fill_buffer() catch _ { return none }
  }
}
