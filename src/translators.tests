// These tests go through a State, which builds each version's Translator from the migrations.
import json
import ./state { people, register, State }
import ./values { Version }

// Each of these is about the row whose key is "k".
pub fn insert(edit state: State, version: Version, row: Str) {
  state.insert("people", version, "k", parse_values(row))
}

pub fn update(edit state: State, version: Version, row: Str) {
  state.update("people", version, "k", parse_values(row))
}

pub fn get(state: State, version: Version) -> Text {
  json.encode(state.get("people", version, "k"))
}

pub fn parse_values(row: Str) -> Values {
  json.decode<Values>(row) catch e { panic("{e}") }
}

test "an insert takes the defaults, and an update writes only what it names" {
  var state = people()
  insert(edit state, 1, `{"name":"Ann"}`)
  expect get(state, 1) == `{"name":"Ann","age":0}`
  update(edit state, 1, `{"age":30}`)
  expect get(state, 1) == `{"name":"Ann","age":30}`
}

test "an insert never replaces a row, and an update never makes one" {
  var state = people()
  expect update(edit state, 1, `{"age":1}`) fails Refusal { error: :no_row, .. }
  insert(edit state, 1, `{"name":"Ann"}`)
  expect insert(edit state, 1, `{"name":"Bo"}`) fails Refusal { error: :exists, .. }

  state.delete("people", 1, "k")
  expect get(state, 1) fails Refusal { error: :no_row, .. }
  expect state.delete("people", 1, "k") fails Refusal { error: :no_row, .. }
}

test "a value has to fit the type in the writer's own version" {
  var state = people()
  row = each(
    `{}`,
    `{"name":null}`,
    `{"name":5}`,
    `{"name":"1234567890123"}`,
    `{"name":"","age":128}`,
  )
  expect insert(edit state, 1, row) fails Refusal { error: :bad_value, .. }
  expect insert(edit state, 1, `{"name":"Ann","pet":1}`) fails Refusal { error: :no_column, .. }
}

// ## Renaming and adding

const add_email = `{"kind":"add","name":"email","type":"text(20)","default":"unknown"}`

test "a renamed column has each version's name" {
  var state = people([`{"kind":"rename","column":"name","to":"title"}`])
  insert(edit state, 1, `{"name":"Ann"}`)
  expect get(state, 2) == `{"title":"Ann","age":0}`
  update(edit state, 2, `{"title":"Bo"}`)
  expect get(state, 1) == `{"name":"Bo","age":0}`
  expect update(edit state, 1, `{"title":"Cy"}`) fails Refusal { error: :no_column, .. }
}

test "a name that's used again is a different column" {
  var state = people([
    `{"kind":"rename","column":"age","to":"years"}`,
    `{"kind":"add","name":"age","type":"bool?"}`,
  ])
  insert(edit state, 3, `{"name":"Ann","years":5,"age":true}`)
  update(edit state, 1, `{"age":6}`)
  expect get(state, 3) == `{"name":"Ann","years":6,"age":true}`
}

test "a row gets a new column's default, and an old client's update keeps what's there" {
  var state = people()
  insert(edit state, 1, `{"name":"Ann"}`)
  register(edit state, add_email)
  expect get(state, 2) == `{"name":"Ann","age":0,"email":"unknown"}`

  update(edit state, 2, `{"email":"ann@example.com"}`)
  update(edit state, 1, `{"name":"Anne","age":1}`)
  expect get(state, 2) == `{"name":"Anne","age":1,"email":"ann@example.com"}`
}
