// Handles one connection: it reads each line, runs the command, and sends the reply.
import net
import server/auth_throttle
import server/config
import server/listener
import ./hub { Hub }
import ./index { ViewId, ViewerId }
import ./players { Points }
import ./protocol { max_line_size }
import ./queries { Query }
import ./updates { Detail }

pub const options: listener.Options = listener.Options {
  read_timeout: 60s,
  shutdown_timeout: 4s,
  files_per_connection: 0,
}

pub fn handle_connection(edit connection: listener.Connection, tokens: config.Tokens) {
  // Only a connection that has shown a valid token can post a score.
  claim before Hub.add_score(_, _) { auth_throttle.verify_token_text returned :valid(_) }

  membership = Hub.join()
  viewer = membership.viewer
  var is_signed_in = false
  loop {
    connection.mark_idle()  // A shutdown doesn't wait for a connection that is between requests.
    line = connection.read_line(max_line_size)

    // A bad line closes the connection, since the client may be speaking some other protocol.
    command = protocol.parse_command(line) else return connection.send("bye bad-command\n")
    match command {
      :auth(token) => {
        match auth_throttle.verify_token_text(connection.socket, token, tokens) {
          :valid(_) => is_signed_in = true
          :invalid => return connection.send("bye bad-token\n")
          :try_later => return connection.send("bye try-later\n")
        }

        connection.idle_timeout = forever  // A game may go a long time between scores.
        connection.send("ok\n")
      }
      :score(name, points) =>
        connection.send(if is_signed_in { add_score(name, points) } else { "error denied\n" })
      :watch(query, detail) => connection.send(watch(viewer, query, detail))
      :unwatch(number) => {
        was_open = Hub.unwatch(ViewId { viewer, number })
        connection.send(if was_open { "ok\n" } else { "error no-such-view\n" })
      }
      :sync => connection.send("{protocol.updates_text(Hub.catch_up(viewer))}ok\n")
    }
  }
}

fn add_score(name: Str, points: Points) -> Text {
  if not config.has_memory_for_growth() { return "error full\n" }
  score = Hub.add_score(name, points) else return "error score-too-large\n"
  "ok {score}\n"
}

fn watch(viewer: ViewerId, query: Query, detail: Detail) -> Text {
  if not config.has_memory_for_growth() { return "error full\n" }
  protocol.view_text(Hub.watch(viewer, query, detail) else return "error too-many-views\n")
}

// The listener calls this whenever a connection ends, unless handle_connection returned normally.
pub fn send_goodbye(socket: net.Conn, reason: listener.EndReason) {
  match reason {
    :full => _ = Net.write(socket, "bye full\n")
    :draining => _ = Net.write(socket, "bye stopping\n")
    :idle => _ = Net.write(socket, "bye idle\n")
    :too_long => _ = Net.write(socket, "bye line-too-long\n")
    :stopped(_) | :closed | :aborted => {}
  }
}
