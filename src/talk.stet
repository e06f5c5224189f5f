// Handles one connection: it reads each line, runs the command, and sends the reply.
import net
import server/config
import server/listener
import ./hub { Hub }
import ./players { Points }
import ./protocol { max_line_size }

pub const options: listener.Options = listener.Options {
  shutdown_timeout: 4s,
  files_per_connection: 0,
}

pub fn handle_connection(edit connection: listener.Connection) {
  loop {
    connection.mark_idle()  // A shutdown doesn't wait for a connection that is between requests.
    line = connection.read_line(max_line_size)

    // A bad line closes the connection, since the client may be speaking some other protocol.
    command = protocol.parse_command(line) else return connection.send("bye bad-command\n")
    match command {
      :score(name, points) => connection.send(add_score(name, points))
    }
  }
}

fn add_score(name: Str, points: Points) -> Text {
  if not config.has_memory_for_growth() { return "error full\n" }
  score = Hub.add_score(name, points) else return "error score-too-large\n"
  "ok {score}\n"
}

// The listener calls this whenever a connection ends, unless handle_connection returned normally.
pub fn send_goodbye(socket: net.Conn, reason: listener.EndReason) {
  match reason {
    :full => _ = Net.write(socket, "bye full\n")
    :draining => _ = Net.write(socket, "bye stopping\n")
    :idle => _ = Net.write(socket, "bye idle\n")
    :too_long => _ = Net.write(socket, "bye line-too-long\n")
    :stopped(_) | :closed | :aborted => {}
  }
}
