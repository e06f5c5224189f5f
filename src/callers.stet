// Who is on a connection, which decides whether it's let in and how it waits for the core.
import tasks
import server/listener
import ./hub { Hub }
import ./index { ViewerId }
import ./memory
import ./turns

// Until its first line has arrived, a connection is a newcomer, and gives way to a newer one if the
// listener is full. From then on it has to be a guest or a game.
pub type Role =
  | newcomer
  | guest
  | game(name: Text)  // The name that goes with its token.

pub type Caller { pub readonly viewer: ViewerId, pub readonly role: Role = :newcomer }

pub fn Caller.new(viewer: ViewerId) -> Caller { Caller { viewer } }

pub fn Caller.is_game(self) -> Bool { @role is :game(_) }

// Gives a newcomer a guest's place, and returns false if there's none. Others keep what they have.
pub fn Caller.admit(edit self) -> Bool {
  if @role is not :newcomer { return true }
  if not memory.has_room_for_guest() or not Hub.admit_guest(@viewer) { return false }
  @role = :guest
  true
}

// Call this only once the game's token has been accepted.
pub fn Caller.sign_in(edit self, take game: Text) {
  @role = :game(game)
  Hub.sign_in(@viewer)
}

// ## Waiting
// A guest always waits in line. A game never does, since its next score would be stuck behind the
// guests too. What it does instead depends on how much work is ahead of it.

// For work on the caller's own views. There are few of those, so a game only lets others run.
pub fn Caller.take_turn(self) {
  stop_unless(if @is_game() { tasks.yield_now() } else { turns.wait_in_line() })
}

// Helps to expire what's due, a turn at a time, until the table has none of it left. That can take
// many seconds, so a game's turns are at the front of the line, and stop whenever the line does to
// let other games' scores in.
pub fn Caller.wait_for_expiry(self, edit connection: listener.Connection) {
  claim if succeeds { last Hub.expire_some() returned true }

  while not Hub.expire_some() {
    connection.flush()  // The replies to a game's earlier scores mustn't wait too.
    stop_unless(if @is_game() { turns.wait_at_front() } else { turns.wait_in_line() })
  }
}

// A wait only ends without a turn if a shutdown has canceled it.
fn stop_unless(has_turn: Bool) {
  if not has_turn { fail listener.EndReason.draining }
}
