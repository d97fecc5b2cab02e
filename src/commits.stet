// Saves changes to the State. `commit` and `commit_batch` return only once theirs is on disk.
//
// Both make an `attempt`, which gives up if the change turns out to be large. `paced` then waits
// until the data folder has room for it, and makes a second one.
import error
import system
import tasks
import server/rules
import server/saved_state
import ./batches { StepResult }
import ./protocol { Step }
import ./refusals { Refusal }
import ./space { Space }
import ./state { database, State }
import ./turns { Turn }
import ./unsaved
import ./values { Version }

pub fn commit<T: Copy + Owned>(change: pure fn(edit State) -> T fails Refusal uses nothing) -> T
    fails Refusal {
  claim if succeeds { saved_state.Database.change returned _ }

  paced(max_size => attempt(max_size, [], change))
}

// A short batch can write a hundred large rows, and run out of memory before the store can refuse
// them. In a task of its own, that ends the batch and not the connection.
pub fn commit_batch(version: Version, steps: [Step]) -> List<StepResult> fails Refusal {
  claim if succeeds { saved_state.Database.change returned _ }

  paced(max_size => {
    tasks.isolated(
      () => attempt(max_size, steps, state => batches.run(edit state, version, steps))
    ) catch tasks.StopReport(stop) {
      fail unsaved.report(stop, is_unknown: stop.had_side_effect)
    }
  })
}

// An attempt fails with this, and saves nothing, if it would write more than it's allowed to.
data TooLarge {}

// `attempt_within` is given the most bytes that it may write. A write's size is only known once it
// has run, so one that turns out to be large is run again in its turn.
fn paced<T: Owned>(attempt_within: fn(Int) -> T fails Refusal | TooLarge) -> T fails Refusal {
  var turn: Turn? = none
  loop {
    max_size = if turn is none { Space.max_small_write() } else { system.no_limit }
    return attempt_within(max_size) catch TooLarge(_) {
      turn = space.wait_for_room()
        else fail unsaved.report("it was canceled before its turn", is_unknown: false)
      continue
    }
  }
}

// Runs `change` on a draft of the State, which is discarded if it fails or writes too much.
// `steps` is empty unless it's a batch.
fn attempt<T: Copy + Owned>(
  max_size: Int,
  steps: [Step],
  change: pure fn(edit State) -> T fails Refusal uses nothing,
) -> T fails Refusal | TooLarge {
  // The store only returns from a change once it's on disk.
  claim if succeeds { saved_state.Database.change returned _ }
  claim if fails TooLarge {} { saved_state.Database.change never returned _ }
  claim saved_state.Database.change.calls.size <= 1

  (outcome, turnover) = database.change(rules.no_caller(), (state, _) => {
    before = copy state
    outcome = change(edit state)
    turnover = state.turnover_since(before, steps)
    if turnover.written > max_size { fail TooLarge {} }
    (outcome, turnover)
  }) catch error.Error(e) {
    fail unsaved.report(e, is_unknown: not e.had_no_effect())
  }

  Space.record(turnover)
  outcome
}
