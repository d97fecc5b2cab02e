// A batch runs several steps as one change to the store. That's what keeps other sessions from
// coming between them, and what saves all of their writes or none.
import json { Json }
import ./protocol { Step }
import ./refusals { Refusal }
import ./state { State }
import ./values { size_of, Values, Version }

const max_steps = 100

// The most bytes of names and texts that a batch's gets may return in all.
const max_rows_size = 1 << 20

// Each case is written as an object with one member, such as {"ok":true}.
pub type StepResult = ok(Bool) | row(Values) | value(Int)
pub StepResult is Json

// If this fails, discard the State, which has the writes of the steps before the refused one.
pub fn run(edit state: State, version: Version, steps: [Step]) -> List<StepResult> {
  claim if succeeds and (old state).is_valid() { state.is_valid() }

  admit(state, version, steps)
  var results = List<StepResult>(), rows_size = 0
  for done, step in steps {
    step_result = run_step(edit state, version, step) catch Refusal(refusal) {
      fail Refusal { ..refusal, step: done + 1 }
    }

    if step_result is :row(values) { rows_size += size_of(values) }
    if rows_size > max_rows_size {
      message = "a batch's gets may return at most {max_rows_size} bytes of names and texts"
      fail Refusal { error: :limit, step: done + 1, message }
    }

    results.push(step_result)
  }

  results
}

// These refusals are of the whole batch, so they name no step.
fn admit(state: State, version: Version, steps: [Step]) {
  state.check_served(version)
  if steps.size > max_steps {
    fail Refusal(:limit, "a batch may have at most {max_steps} steps")
  }
}

fn run_step(edit state: State, version: Version, step: Step) -> StepResult {
  match step {
    :get(get) => return :row(state.get(get.table, version, get.key))
    :insert(insert) => state.insert(insert.table, version, insert.key, insert.row)
    :update(update) => state.update(update.table, version, update.key, update.row)
    :delete(delete) => state.delete(delete.table, version, delete.key)
    :check(check) if check.absent == true => state.check_absent(check.table, version, check.key)
    :check(check) => state.check(check.table, version, check.key, check.conditions else [])
    :increment(add) =>
      return :value(state.increment(add.table, version, add.key, add.column, add.by))
  }

  :ok(true)
}

// The most bytes that the rows in a batch's reply take in JSON.
pub fn max_json_size(state: State, version: Version, steps: [Step]) -> Int {
  admit(state, version, steps)
  var widest_size = 0, uncounted_size = 0
  for step in steps {
    :get(get) = step else continue

    // `run` refuses it, and names the step.
    view = state.view(get.table, version) catch _ { break }
    widest_size += view.max_json_size()
    uncounted_size += view.max_uncounted_size()
  }

  // Escaping can make a text six times as long.
  min(widest_size, 6 * max_rows_size + uncounted_size)
}
