// A batch runs several steps as one change to the store. That's what keeps other sessions from
// coming between them, and what saves all of their writes or none.
import json { Json }
import ./protocol { Lookup, Step, Write }
import ./refusals { Refusal }
import ./state { State }
import ./values { Name, size_of, Values, Version }

const max_steps = 100

// The most bytes of names and texts that a batch's gets may return in all.
const max_gets_size = 1 << 20

// Each case is written as an object with one member, such as {"ok":true}.
pub type StepResult = ok(Bool) | row(Values) | value(Int) | created(Bool)
pub StepResult is Json

// Whether a step by itself, with nobody else connected, could give this result and make this
// change.
spec fn is_taken(
  step: Step,
  version: Version,
  before: State,
  after: State,
  given: StepResult,
) -> Bool {
  opaque
  match step {
    :get(Lookup { table, key }) => identical(after, before)
      and before.has_row(table, version, key)
      and given is :row(values)
      and every name: Name { values.get(name) == before.cell(table, version, key, name) }
    :insert(Write { table, key, row }) => given is :ok(true)
      and before.lacks_row(table, version, key)
      and after.differs_only_at(before, table, key)
      and every name, cell in row { after.cell(table, version, key, name) == some(cell) }
    :update(Write { table, key, row }) => given is :ok(true)
      and before.has_row(table, version, key)
      and after.differs_only_at(before, table, key)
      and (after.full_row(table, key) != before.full_row(table, key) or identical(after, before))
      and every name: Name {
        after.cell(table, version, key, name)
          == if row.has(name) { row.get(name) } else { before.cell(table, version, key, name) }
      }
    :put(Write { table, key, row }) => given is :created(is_new)
      and is_new == before.lacks_row(table, version, key)
      and after.differs_only_at(before, table, key)
      and after.shows_afresh(table, version, key, row)
    :delete(Lookup { table, key }) => given is :ok(true)
      and before.has_row(table, version, key)
      and after.differs_only_at(before, table, key)
      and after.full_row(table, key) is none
    :check(check) => given is :ok(true)
      and identical(after, before)
      and if check.absent is none {
        before.meets(check.table, version, check.key, check.conditions else [])
      } else {
        before.lacks_row(check.table, version, check.key)
      }
    :increment(add) => given is :value(sum)
      and after.differs_only_at(before, add.table, add.key)
      and after.has_added(before, add.table, version, add.key, add.column, add.by, sum)
  }
}

// Whether the steps, taken in order, lead from one State to the other and give these results.
spec fn are_taken(
  steps: [Step],
  version: Version,
  before: State,
  after: State,
  results: [StepResult],
) -> Bool {
  step = steps.last() else return results.is_empty() and identical(after, before)
  last_result = results.last() else return false
  any between: State {
    are_taken(steps[..steps.size - 1], version, before, between, results[..results.size - 1])
      and is_taken(step, version, between, after, last_result)
  }
}

// If this fails, discard the State, which has the writes of the steps before the refused one.
pub fn run(edit state: State, version: Version, steps: [Step]) -> List<StepResult> {
  claim if succeeds and (old state).is_valid() { state.is_valid() }

  // **One at a time.** Each step starts from what the one before it left, and nothing else changes.
  claim if succeeds and (old state).is_valid() {
    are_taken(steps, version, old state, state, result)
  }

  // A refusal names a step unless it's of the whole batch.
  claim if fails Refusal { step: named, .. } {
    if (old state).serves(version) and steps.size <= 100 {
      named is some(number) and 1 <= number <= steps.size
    } else {
      named is none
    }
  }

  // A retirement that raced the batch has to refuse all of it, and not just its first step.
  state.check_served(version)
  if steps.size > max_steps {
    fail Refusal(:limit, "a batch may have at most {max_steps} steps")
  }

  var results = List<StepResult>(), rows_size = 0
  for done, step in steps {
    // The steps so far have been taken one at a time.
    invariant if (old state).is_valid() {
      state.is_valid() and are_taken(steps[..done], version, old state, state, results)
    }

    step_result = run_step(edit state, version, step) catch Refusal(refusal) {
      fail Refusal { ..refusal, step: done + 1 }
    }

    if step_result is :row(values) { rows_size += size_of(values) }
    if rows_size > max_gets_size {
      message = "a batch's gets may return at most {max_gets_size} bytes of names and texts"
      fail Refusal { error: :limit, step: done + 1, message }
    }

    results.push(step_result)
  }

  results
}

fn run_step(edit state: State, version: Version, step: Step) -> StepResult {
  claim if succeeds and (old state).is_valid() {
    state.is_valid() and is_taken(step, version, old state, state, result)
  }

  match step {
    :get(get) => return :row(state.get(get.table, version, get.key))
    :insert(insert) => state.insert(insert.table, version, insert.key, insert.row)
    :update(update) => state.update(update.table, version, update.key, update.row)
    :put(put) => return :created(state.put(put.table, version, put.key, put.row))
    :delete(delete) => state.delete(delete.table, version, delete.key)
    :check(check) if check.absent == true => state.check_absent(check.table, version, check.key)
    :check(check) => state.check(check.table, version, check.key, check.conditions else [])
    :increment(add) =>
      return :value(state.increment(add.table, version, add.key, add.column, add.by))
  }

  :ok(true)
}

// The most bytes that the rows in a batch's reply take in JSON. It leaves out gets that `run` won't
// reach.
pub fn max_json_size(state: State, version: Version, steps: [Step]) -> Int {
  if steps.size > max_steps { return 0 }

  var widest_size = 0, uncounted_size = 0
  for step in steps {
    :get(get) = step else continue
    view = state.view(get.table, version) catch _ { break }
    widest_size += view.max_json_size()
    uncounted_size += view.max_uncounted_size()
  }

  // Escaping can make a text six times as long.
  min(widest_size, 6 * max_gets_size + uncounted_size)
}
