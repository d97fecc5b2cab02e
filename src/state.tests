import json
import ./admins { test_admin }
import ./migrations { Change }

pub fn empty_state() -> State { State {} }

// Registers a change to the table "people" as the next version.
pub fn register(edit state: State, change: Str) {
  version = state.newest() + 1
  parsed = json.decode_strict<Change>(change) catch e { panic("{e}") }
  state.migrate(test_admin(), Migration { version, table: "people", change: parsed })
}

// Returns a State whose version 1 has the table "people", with a version more for each change.
pub fn people(changes: [Str] = []) -> State {
  var state = State {}
  register(
    edit state,
    `{"kind":"create","columns":[{"name":"name","type":"text(12)"},`
      + `{"name":"age","type":"int8","default":0}]}`,
  )
  for change in changes { register(edit state, change) }
  state
}

// Earlier builds could save this. Version 3 drops "age" with a fill that version 1 can't hold.
pub fn with_too_wide_fill() -> State {
  var state = people([`{"kind":"widen","column":"age","to":"int32"}`])
  state.oldest = 2
  register(edit state, `{"kind":"drop","column":"age","fill":1000}`)
  state.oldest = 0
  state
}

fn columns_of(state: State, version: Version) -> Text {
  state.view("people", version).columns.map(column => "{column.name} {column.type}").join(", ")
}

test "a table exists from the version that creates it" {
  state = people()
  expect columns_of(state, 1) == "name text(12), age int8"
  expect state.view("people", 0) fails Refusal { error: :no_table, .. }
  expect state.view("pets", 1) fails Refusal { error: :no_table, .. }
  expect state.table_names(0) == [] and state.table_names(1) == ["people"]
}

test "a table can't be created twice" {
  expect people([`{"kind":"create","columns":[]}`]) fails Refusal { error: :bad_migration, .. }
}

test "a new table's columns need different names, and defaults that fit" {
  columns = each(
    `{"name":"a","type":"bool"},{"name":"a","type":"int8"}`,
    `{"name":"a","type":"int8","default":128}`,
  )
  var state = State {}
  expect register(edit state, `{"kind":"create","columns":[` + columns + "]}") fails Refusal {
    error: :bad_migration,
    ..,
  }
}

test "a migration that would leave an ambiguous name or a row with no value is refused" {
  change = each(
    `{"kind":"rename","column":"name","to":"age"}`,
    `{"kind":"add","name":"age","type":"bool?"}`,
    `{"kind":"add","name":"pets","type":"int8"}`,
  )
  expect people([change]) fails Refusal { error: :bad_migration, .. }
}

test "a widening has to be wider, and a fill has to fit" {
  change = each(
    `{"kind":"widen","column":"age","to":"int8"}`,
    `{"kind":"widen","column":"age","to":"text(9)"}`,
    `{"kind":"widen","column":"name","to":"text(11)?"}`,
    `{"kind":"drop","column":"age","fill":128}`,
  )
  expect people([change]) fails Refusal { error: :bad_migration, .. }
}

test "only text is split, and its parts need names of their own" {
  change = each(
    `{"kind":"split","column":"age","at":" ","into":["a","b"]}`,
    `{"kind":"split","column":"name","at":" ","into":["a","a"]}`,
    `{"kind":"split","column":"name","at":" ","into":["a","age"]}`,
  )
  expect people([change]) fails Refusal { error: :bad_migration, .. }
}

test "a migration needs its table and its column" {
  rename = `{"kind":"rename","column":"pet","to":"cat"}`
  var state = State {}
  expect register(edit state, rename) fails Refusal { error: :no_table, .. }
  expect people([rename]) fails Refusal { error: :no_column, .. }
}

test "a table may have 100 columns" {
  columns = List.filled_by(101, i => `{"type":"bool","name":"c` + "{i}" + `"}`)
  var state = State {}
  expect register(
    edit state,
    `{"kind":"create","columns":[` + columns.join(",") + "]}",
  ) fails Refusal { error: :limit, .. }
  register(edit state, `{"kind":"create","columns":[` + columns[1..].join(",") + "]}")
}

test "retiring only moves forward, and never past the newest version" {
  var state = people()
  expect state.retire(test_admin(), 2) fails Refusal { error: :no_version, .. }
  state.retire(test_admin(), 1)
  state.retire(test_admin(), 0)
  expect state.oldest == 1

  var tx = saved_state.fake_tx("", Moment.epoch())
  saved_state.run_rules(state, people(), edit tx)
  expect tx.broken_rule is not none
}

test "the store refuses to change a version that's registered" {
  before = people()
  var after = copy before, tx = saved_state.fake_tx("", Moment.epoch())
  _ = after.views.update(("people", 1), view => view.columns.clear())
  saved_state.run_rules(before, after, edit tx)
  expect tx.broken_rule is not none
}

test "the store refuses a new view under the number of a version that's registered" {
  before = people()
  var after = copy before, tx = saved_state.fake_tx("", Moment.epoch())
  after.views.insert(("pets", each(0, 1)), before.view("people", 1))
  saved_state.run_rules(before, after, edit tx)
  expect tx.broken_rule is not none
}
