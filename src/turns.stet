// A lock that tasks get in the order that they asked. Unlike a semaphore's permit it's a value, so
// a write can take it between two passes of a loop.
import tasks

// Dropping it lets the next task go, even if this one was stopped.
pub unique type Turn { ticket: Int } cleanup Turns.leave(ticket)

shared port Turns = Line { join, is_first, leave }
default Turns = Line {}

type Line { tickets: List<Int> = [], issued: Int = 0 }

const reached_front = tasks.Notify.new()

fn Line.join(edit self) -> Turn {
  @issued += 1
  @tickets.push(@issued)
  Turn { ticket: @issued }
}

fn Line.is_first(self, ticket: Int) -> Bool { @tickets.first() == ticket }

fn Line.leave(edit self, ticket: Int) {
  @tickets.retain(other => other != ticket)
  if @tickets.first() is some(first) { reached_front.derive(first).wake_all() }
}

// Returns none if the task is canceled first.
pub fn wait_for_turn() -> Turn? {
  turn = Turns.join()
  is_first = reached_front.derive(turn.ticket).wait_until(() => Turns.is_first(turn.ticket))
  if is_first { turn } else { none }
}
