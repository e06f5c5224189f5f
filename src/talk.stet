// Handles one connection: it takes each line, decides whether the caller may send that command, and
// has it run.
import net
import server/auth_throttle
import server/config
import server/listener
import ./bursts
import ./callers { Caller }
import ./commands
import ./hub { Hub }
import ./input
import ./memory
import ./output { send_now }
import ./postings { Change, Posting, score_id }
import ./protocol { Command }
import ./saves { Saves }

pub const options: listener.Options = listener.Options {
  idle_timeout: input.idle_timeout,
  shutdown_timeout: 4s,
  files_per_connection: 0,

  // This only sets the number of connections. memory.stet keeps the room that they need.
  memory_per_connection: 128 << 10,

  // Sessions here are long and light. In a line, a crowd of 10,000 took 6 s to get in.
  queues_new_callers: false,
}

pub fn handle_connection(
  edit connection: listener.Connection,
  tokens: config.Tokens,
  is_saving: Bool,
) {
  // Only a connection that has shown a valid token can post a score or remove a player.
  claim before Hub.add_score(_, _) { auth_throttle.verify_token_text returned :valid(_) }
  claim before Hub.remove(_) { auth_throttle.verify_token_text returned :valid(_) }
  claim before Saves.submit(_, _) { auth_throttle.verify_token_text returned :valid(_) }

  // If changes are being saved, none goes straight to the table.
  claim if is_saving { Hub.add_score never called and Hub.remove never called }

  // A change or a view is the one that the latest line asked for, and its reply is sent.
  claim before commands.add_score(posting) { is_asked_for(:score(posting)) }
  claim before commands.remove(name) { is_asked_for(:removal(name)) }
  claim before bursts.gather(_, _, first) { is_asked_for(first) }

  claim before commands.watch(_, _, query, detail) {
    last protocol.parse_command returned command and command == Command.watch(query, detail)
  }

  claim after commands.add_score(_) returned reply { listener.Connection.send(bytes: reply) called }
  claim after commands.remove(_) returned reply { listener.Connection.send(bytes: reply) called }
  claim after commands.watch(_, _, _, _) returned reply {
    listener.Connection.send_while_reading(bytes: reply) called
  }

  // Whatever asks for memory leaves room for every open view to fill up, and for every client to
  // stop reading, apart from a twentieth of the limit that's spare.
  claim before config.has_memory_for_growth(spare) {
    last Hub.row_counts() returned rows
      and last Hub.client_count() returned clients
      and last memory.limit() returned limit
      and spare >= memory.per_row * rows.empty + max(memory.per_client * clients - limit / 20, 0)
  }

  // A connection that has neither a token nor a guest's place never gets to a second line.
  claim input.first_line.calls.size <= 1
  claim before input.next_line(_, _) {
    auth_throttle.verify_token_text returned :valid(_) or last Hub.admit_guest returned true
  }

  membership = Hub.join()
  var caller = Caller(membership.viewer)
  loop {
    invariant if caller.role is :game(game) {
      last auth_throttle.verify_token_text returned :valid(owner) and owner == game
    }

    invariant input.first_line.calls.size == Int(caller.role is not :newcomer)

    line = if caller.role is :newcomer {
      input.first_line(edit connection)
    } else {
      input.next_line(edit connection, caller)
    }

    // A bad line closes the connection, since the client may be speaking some other protocol.
    command = protocol.parse_command(line) else return connection.send("bye bad-command\n")
    if not caller.is_game() and command is not :auth(_) {
      if not caller.admit() { return connection.send("bye full\n") }
      caller.take_turn()
    }

    match command {
      :auth(token) => {
        match auth_throttle.verify_token_text(connection.socket, token, tokens) {
          :valid(game) => caller.sign_in(game)
          :invalid => return connection.send("bye bad-token\n")
          :try_later => return connection.send("bye try-later\n")
        }

        send_now(edit connection, "ok\n")
      }
      :score(_, _, _) | :remove(_) => match caller.role {
        :newcomer | :guest => send_now(edit connection, "error denied\n")
        :game(game) if is_saving => {
          reply =
            commands.save_burst(edit connection, caller, game, command.change(game) else never)
          if reply.is_goodbye { return connection.send(reply.text) }
          send_now(edit connection, reply.text)
        }
        // With `send`, a burst's replies share a write.
        :game(game) => connection.send(commands.make_change(command.change(game) else never))
      }
      :watch(query, detail) =>
        send_now(edit connection, commands.watch(edit connection, caller, query, detail))
      :unwatch(number) => send_now(edit connection, commands.unwatch(caller, number))
      :sync => {
        output.sync_updates(edit connection, caller)
        send_now(edit connection, "ok\n")
      }
    }
  }
}

// The change is the latest line's, and a score's id belongs to the game that signed in last.
spec fn is_asked_for(change: Change) -> Bool {
  match change {
    :score(posting) => last protocol.parse_command returned some(:score(name, points, id))
      and last auth_throttle.verify_token_text returned :valid(game)
      and posting == Posting { name, points, id: id.map(word => score_id(game, word)) }
    :removal(removed) =>
      last protocol.parse_command returned some(:remove(name)) and removed == name
  }
}

// The listener calls this whenever a connection ends, unless handle_connection returned normally.
pub fn send_goodbye(socket: net.Conn, reason: listener.EndReason) {
  match reason {
    :full => _ = Net.write(socket, "bye full\n")
    :draining => _ = Net.write(socket, "bye stopping\n")
    :idle => _ = Net.write(socket, "bye idle\n")
    :too_long => _ = Net.write(socket, "bye line-too-long\n")
    :stopped(_) | :closed | :aborted => {}
  }
}
