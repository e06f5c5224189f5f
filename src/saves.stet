// The line in which games' scores and removals wait for the keeper to save them.
must only panic explicitly

import tasks
import ./hub
import ./index { ViewerId }
import ./postings { Change, Outcome }

// More than this in one write would hold up the next, as they're added to the table.
const changes_per_write = 8192

pub const burst_submitted = tasks.Notify.new()

pub shared port Saves = State {
  submit,
  withdraw,
  is_answered,
  take_answer,
  has_bursts,
  take_bursts,
  answer,
}

// The changes that a connection has sent together. It has one burst at a time.
pub data Burst { sender: ViewerId, changes: List<Change> }

pub type State {
  line: Deque<Burst> = Deque(),
  answers: Map<ViewerId, List<Outcome>?> = Map(),  // It has everyone who's waiting.
}

pub fn new() -> State { State {} }

// If its sender gives up, a burst is dropped, unless it's already being saved.
pub unique type Ticket { sender: ViewerId } cleanup Saves.withdraw(sender)

pub fn State.submit(edit self, sender: ViewerId, take changes: List<Change>) -> Ticket {
  @line.push_back(Burst { sender, changes })
  @answers[sender] = none
  burst_submitted.wake_all()
  Ticket { sender }
}

pub fn State.withdraw(edit self, sender: ViewerId) {
  if @answers.swap_remove(sender) is some(none) { @line.retain(burst => burst.sender != sender) }
}

pub fn State.is_answered(self, sender: ViewerId) -> Bool { @answers.get(sender) is some(some(_)) }

pub fn State.take_answer(edit self, sender: ViewerId) -> List<Outcome>? {
  if @is_answered(sender) { try @answers.swap_remove(sender) } else { none }
}

pub fn State.has_bursts(self) -> Bool { not @line.is_empty() }

// Takes enough for one write, first come first served.
pub fn State.take_bursts(edit self) -> List<Burst> {
  var bursts = List<Burst>(), count = 0
  while count < changes_per_write and @line.pop_front() is some(burst) {
    count += burst.changes.size
    bursts.push(burst)
  }

  bursts
}

// The sender is woken as it is for updates, so that it can wait for both.
pub fn State.answer(edit self, sender: ViewerId, take outcomes: List<Outcome>) {
  edit answer = @answers.get(sender) else return
  answer = outcomes
  hub.became_due(sender).wake_all()
}
