// A batch runs several steps as one change to the store. That's what keeps other sessions from
// coming between them, and what saves all of their writes or none.
import json { Json }
import ./protocol { Step }
import ./refusals { Refusal }
import ./state { State }
import ./values { Values, Version }

const max_steps = 100

// Each case is written as an object with one member, such as {"ok":true}.
pub type StepResult = ok(Bool) | row(Values)
pub StepResult is Json

// If this fails, discard the State, which has the writes of the steps before the refused one.
pub fn run(edit state: State, version: Version, steps: [Step]) -> List<StepResult> {
  claim if succeeds and (old state).is_valid() { state.is_valid() }

  state.check_served(version)
  if steps.size > max_steps {
    fail Refusal(:limit, "a batch may have at most {max_steps} steps")
  }

  var results = List<StepResult>()
  for done, step in steps {
    step_result = run_step(edit state, version, step) catch Refusal(refusal) {
      fail Refusal { ..refusal, step: done + 1 }
    }

    results.push(step_result)
  }

  results
}

fn run_step(edit state: State, version: Version, step: Step) -> StepResult {
  match step {
    :get(get) => return :row(state.get(get.table, version, get.key))
    :insert(insert) => state.insert(insert.table, version, insert.key, insert.row)
    :update(update) => state.update(update.table, version, update.key, update.row)
    :delete(delete) => state.delete(delete.table, version, delete.key)
  }

  :ok(true)
}
