// Handles one connection: it reads each line, runs the command, and sends the reply.
import net
import tasks
import server/auth_throttle
import server/config
import server/listener
import ./bursts
import ./callers { Caller }
import ./hub { Hub }
import ./index { ViewId }
import ./memory
import ./output { send_now }
import ./postings { Change, Outcome, Posting, score_id }
import ./protocol { Command, max_line_size, spelled }
import ./queries { Query }
import ./saves { Saves }
import ./updates { Detail }

const idle_timeout = 60s

// A disk that has hung may never answer, so after this long a game is told that nobody knows.
const save_timeout = 20s
const save_timeout_at_shutdown = 2s

pub const options: listener.Options = listener.Options {
  idle_timeout,
  shutdown_timeout: 4s,
  files_per_connection: 0,

  // This only sets the number of connections. memory.stet keeps the room that they need.
  memory_per_connection: 128 << 10,

  // Sessions here are long and light. In a line, a crowd of 10,000 took 6 s to get in.
  queues_new_callers: false,
}

pub fn handle_connection(
  edit connection: listener.Connection,
  tokens: config.Tokens,
  is_saving: Bool,
) {
  // Only a connection that has shown a valid token can post a score or remove a player.
  claim before Hub.add_score(_, _) { auth_throttle.verify_token_text returned :valid(_) }
  claim before Hub.remove(_) { auth_throttle.verify_token_text returned :valid(_) }
  claim before Saves.submit(_, _) { auth_throttle.verify_token_text returned :valid(_) }

  // If changes are being saved, none goes straight to the table.
  claim if is_saving { Hub.add_score never called and Hub.remove never called }

  // A change or a view is the one that the latest line asked for, and its reply is sent.
  claim before add_score(posting) { is_asked_for(:score(posting)) }
  claim before remove(name) { is_asked_for(:removal(name)) }
  claim before bursts.gather(_, _, first) { is_asked_for(first) }

  claim before watch(_, _, query, detail) {
    last protocol.parse_command returned command and command == Command.watch(query, detail)
  }

  claim after add_score(_) returned reply { listener.Connection.send(bytes: reply) called }
  claim after remove(_) returned reply { listener.Connection.send(bytes: reply) called }
  claim after watch(_, _, _, _) returned reply {
    listener.Connection.send_while_reading(bytes: reply) called
  }

  // Whatever asks for memory leaves room for every open view to fill up, and for every client to
  // stop reading, apart from a twentieth of the limit that's spare.
  claim before config.has_memory_for_growth(spare) {
    last Hub.row_counts() returned rows
      and last Hub.client_count() returned clients
      and last memory.limit() returned limit
      and spare >= memory.per_row * rows.empty + max(memory.per_client * clients - limit / 20, 0)
  }

  // A connection that has neither a token nor a guest's place never gets to a second line.
  claim first_line.calls.size <= 1
  claim before next_line(_, _) {
    auth_throttle.verify_token_text returned :valid(_) or last Hub.admit_guest returned true
  }

  membership = Hub.join()
  var caller = Caller(membership.viewer)
  loop {
    invariant if caller.role is :game(game) {
      last auth_throttle.verify_token_text returned :valid(owner) and owner == game
    }

    invariant first_line.calls.size == Int(caller.role is not :newcomer)

    line = if caller.role is :newcomer {
      first_line(edit connection)
    } else {
      next_line(edit connection, caller)
    }

    // A bad line closes the connection, since the client may be speaking some other protocol.
    command = protocol.parse_command(line) else return connection.send("bye bad-command\n")
    if not caller.is_game() and command is not :auth(_) {
      if not caller.admit() { return connection.send("bye full\n") }
      caller.take_turn()
    }

    match command {
      :auth(token) => {
        match auth_throttle.verify_token_text(connection.socket, token, tokens) {
          :valid(game) => caller.sign_in(game)
          :invalid => return connection.send("bye bad-token\n")
          :try_later => return connection.send("bye try-later\n")
        }

        send_now(edit connection, "ok\n")
      }
      :score(_, _, _) | :remove(_) => match caller.role {
        :newcomer | :guest => send_now(edit connection, "error denied\n")
        :game(game) if is_saving => {
          reply = save_burst(edit connection, caller, game, command.change(game) else never)
          if reply.is_goodbye { return connection.send(reply.text) }
          send_now(edit connection, reply.text)
        }
        // With `send`, a burst's replies share a write.
        :game(game) => connection.send(make_change(command.change(game) else never))
      }
      :watch(query, detail) =>
        send_now(edit connection, watch(edit connection, caller, query, detail))
      :unwatch(number) => send_now(edit connection, unwatch(caller, number))
      :sync => {
        output.sync_updates(edit connection, caller)
        send_now(edit connection, "ok\n")
      }
    }
  }
}

// The change is the latest line's, and a score's id belongs to the game that signed in last.
spec fn is_asked_for(change: Change) -> Bool {
  match change {
    :score(posting) => last protocol.parse_command returned some(:score(name, points, id))
      and last auth_throttle.verify_token_text returned :valid(game)
      and posting == Posting { name, points, id: id.map(word => score_id(game, word)) }
    :removal(removed) =>
      last protocol.parse_command returned some(:remove(name)) and removed == name
  }
}

fn first_line(edit connection: listener.Connection) -> List<u8> {
  connection.mark_idle()
  connection.read_line(max_line_size)
}

// Waits for the client's next line, and meanwhile pushes its updates. Only this task writes to the
// socket, so updates and replies stay in order, and a client that's slow to read delays only
// itself.
fn next_line(edit connection: listener.Connection, caller: Caller) -> List<u8> {
  // A client waits for input only where its own wake-up can reach it.
  claim before listener.Connection.wait_for_more_input_or(_, key, _, _) {
    key == hub.became_due(caller.viewer)
  }

  claim before listener.Connection.read_until(_, _, _) { last has_line_end returned true }
  claim never uses network except [
    listener.Connection.wait_for_more_input_or,
    listener.Connection.read_until,
    output.push_updates,
  ]

  viewer = caller.viewer

  // A viewer may only listen, and a game may go a long time between scores.
  may_be_silent = caller.is_game() or Hub.is_watching(viewer)
  var line = List<u8>(), time_left = if may_be_silent { forever } else { idle_timeout }
  loop {
    if Hub.is_due(viewer) {
      caller.take_turn()
      output.push_updates(edit connection, caller)
    }

    // A shutdown doesn't wait for a connection that is between requests.
    if line.is_empty() { connection.mark_idle() }
    if has_line_end(connection) {
      line.append(connection.read_until('\n', max_line_size + 1))
      line.truncate(checked_size(line))
      return line
    }

    // Part of a line is kept here, and not in the listener. When other callers leave it short of
    // memory, it hangs up on everyone that it finds partway through one, even a game.
    if connection.buffered_size() > 0 {
      line.extend(connection.buffered())
      connection.skip(connection.buffered_size())
      _ = checked_size(line)
      time_left = idle_timeout
      continue
    }

    start = Clock.monotonic()
    outcome =
      connection.wait_for_more_input_or(hub.became_due(viewer), time_left, () => Hub.is_due(viewer))
    if outcome is :timed_out { fail listener.EndReason.idle }
    time_left -= Clock.monotonic() - start
  }
}

fn has_line_end(connection: listener.Connection) -> Bool { connection.buffered().has('\n') }

// Returns the line's size without any final CR, or fails if that's too long.
fn checked_size(line: [u8]) -> Size {
  size = (line.strip_suffix("\r") else line).size
  if size > max_line_size { fail listener.EndReason.too_long }
  size
}

// Makes the change at once, and returns its reply.
fn make_change(take change: Change) -> Text {
  match take change {
    :score(posting) => add_score(posting)
    :removal(name) => remove(name)
  }
}

fn add_score(posting: Posting) -> Text {
  // The score is posted once, and the hub is told whether there's memory for it.
  claim Hub.add_score.calls.size == 1
  claim before Hub.add_score(posted, has_room) {
    posted == posting and last config.has_memory_for_growth returned answer and has_room == answer
  }

  // The reply says what became of it.
  claim every Hub.add_score(_, _) returned outcome {
    match outcome {
      :counts(total) => result == "ok {total}\n"
      :id_used => result == "error id-used\n"
      :full => result == "error full\n"
      :too_large => result == "error score-too-large\n"
      :removed(_) | :no_such_player | :not_saved | :in_doubt => true  // The hub never gives these.
    }
  }

  protocol.outcome_reply(Hub.add_score(posting, memory.has_room_for_score()))
}

fn remove(name: Text) -> Text {
  // The player is removed once, however little memory there is, and the reply says what they had.
  claim Hub.remove.calls.size == 1
  claim every Hub.remove(removed) returned outcome {
    removed == name
      and if outcome is some(total) {
        result == "ok {total}\n"
      } else {
        result == "error no-such-player\n"
      }
  }

  protocol.outcome_reply(
    if Hub.remove(name) is some(total) { :removed(total) } else { :no_such_player }
  )
}

data BurstReply { text: Text, is_goodbye: Bool }

// Has the keeper save this change, and those that have arrived right behind it.
fn save_burst(
  edit connection: listener.Connection,
  caller: Caller,
  game: Str,
  take first: Change,
) -> BurstReply {
  burst = bursts.gather(edit connection, game, first)
  outcomes = save_changes(edit connection, caller, burst)
  BurstReply { text: protocol.burst_reply(outcomes), is_goodbye: outcomes.has(:in_doubt) }
}

// Waits for the keeper's answers, and meanwhile pushes the game's updates.
fn save_changes(
  edit connection: listener.Connection,
  caller: Caller,
  take burst: List<Change>,
) -> List<Outcome> {
  viewer = caller.viewer
  _ticket = Saves.submit(viewer, burst)
  var deadline = Clock.monotonic() + save_timeout
  while Clock.monotonic() < deadline and not tasks.is_canceled() {
    // A shutdown doesn't end this wait, so it has to be looked for.
    _ = hub.became_due(viewer)
      .wait_until(500ms, () => Saves.is_answered(viewer) or Hub.is_due(viewer))
    if Saves.is_answered(viewer) { break }
    if listener.is_draining() {
      deadline = min(deadline, Clock.monotonic() + save_timeout_at_shutdown)
    }

    if Hub.is_due(viewer) { output.push_updates(edit connection, caller) }
  }

  Saves.take_answer(viewer) else [:in_doubt]
}

fn watch(
  edit connection: listener.Connection,
  caller: Caller,
  query: Query,
  detail: Detail,
) -> Text {
  // The view has no points that had expired before its command.
  claim before Hub.watch(_, _, _) { last Hub.expire_some() returned true }

  // However little memory there is, anyone who has been let in can have one small view.
  claim if succeeds and Hub.watch never called {
    query.capacity() > 11 or (last Hub.is_watching(asker) returned true and asker == caller.viewer)
  }

  // The view is asked for once if it's that small one or there's memory for it, and otherwise not
  // at all.
  claim Hub.watch.calls.size == Int(
    (query.capacity() <= 11 and Hub.is_watching(viewer: caller.viewer) returned false)
      or config.has_memory_for_growth returned true
  )
  claim fails or query.capacity() <= 11 or config.has_memory_for_growth called
  claim before Hub.watch(owner, wanted, shown) {
    owner == caller.viewer and wanted == query and shown == detail
  }

  // The reply has the view's rows, or says why there's no view.
  claim if succeeds and Hub.watch never called { result == "error full\n" }
  claim every Hub.watch(_, _, _) returned outcome {
    succeeds
      and if outcome is some(notice) {
        result == spelled("view", notice)
      } else {
        result == "error too-many-views\n"
      }
  }

  caller.wait_for_expiry(edit connection)
  has_room_kept = query.capacity() <= memory.rows_per_client and not Hub.is_watching(caller.viewer)
  if not has_room_kept and not memory.has_room_for_view() { return "error full\n" }
  protocol.view_text(Hub.watch(caller.viewer, query, detail) else return "error too-many-views\n")
}

fn unwatch(caller: Caller, number: Size) -> Text {
  if Hub.unwatch(ViewId { viewer: caller.viewer, number }) {
    "ok\n"
  } else {
    "error no-such-view\n"
  }
}

// The listener calls this whenever a connection ends, unless handle_connection returned normally.
pub fn send_goodbye(socket: net.Conn, reason: listener.EndReason) {
  match reason {
    :full => _ = Net.write(socket, "bye full\n")
    :draining => _ = Net.write(socket, "bye stopping\n")
    :idle => _ = Net.write(socket, "bye idle\n")
    :too_long => _ = Net.write(socket, "bye line-too-long\n")
    :stopped(_) | :closed | :aborted => {}
  }
}
