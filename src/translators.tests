// These tests go through a State, which builds each version's Translator from the migrations.
import json
import ./admins { test_admin }
import ./state { people, register, State, with_too_wide_fill }

// Each of these is about the row whose key is "k".
pub fn insert(edit state: State, version: Version, row: Str) {
  state.insert("people", version, "k", parse_values(row))
}

pub fn update(edit state: State, version: Version, row: Str) {
  state.update("people", version, "k", parse_values(row))
}

fn put(edit state: State, version: Version, row: Str) -> Bool {
  state.put("people", version, "k", parse_values(row))
}

pub fn get(state: State, version: Version) -> Text {
  json.encode(state.get("people", version, "k"))
}

pub fn parse_values(row: Str) -> Values {
  json.decode<Values>(row) catch e { panic("{e}") }
}

test "an insert takes the defaults, and an update writes only what it names" {
  var state = people()
  insert(edit state, 1, `{"name":"Ann"}`)
  expect get(state, 1) == `{"name":"Ann","age":0}`
  update(edit state, 1, `{"age":30}`)
  expect get(state, 1) == `{"name":"Ann","age":30}`
}

test "an insert never replaces a row, and an update never makes one" {
  var state = people()
  expect update(edit state, 1, `{"age":1}`) fails Refusal { error: :no_row, .. }
  insert(edit state, 1, `{"name":"Ann"}`)
  expect insert(edit state, 1, `{"name":"Bo"}`) fails Refusal { error: :exists, .. }

  state.delete("people", 1, "k")
  expect get(state, 1) fails Refusal { error: :no_row, .. }
  expect state.delete("people", 1, "k") fails Refusal { error: :no_row, .. }
}

test "a value has to fit the type in the writer's own version" {
  var state = people()
  row = each(
    `{}`,
    `{"name":null}`,
    `{"name":5}`,
    `{"name":"1234567890123"}`,
    `{"name":"","age":128}`,
  )
  expect insert(edit state, 1, row) fails Refusal { error: :bad_value, .. }
  expect insert(edit state, 1, `{"name":"Ann","pet":1}`) fails Refusal { error: :no_column, .. }
}

// ## Renaming and adding

const add_email = `{"kind":"add","name":"email","type":"text(20)","default":"unknown"}`

test "a renamed column has each version's name" {
  var state = people([`{"kind":"rename","column":"name","to":"title"}`])
  insert(edit state, 1, `{"name":"Ann"}`)
  expect get(state, 2) == `{"title":"Ann","age":0}`
  update(edit state, 2, `{"title":"Bo"}`)
  expect get(state, 1) == `{"name":"Bo","age":0}`
  expect update(edit state, 1, `{"title":"Cy"}`) fails Refusal { error: :no_column, .. }
}

test "a name that's used again is a different column" {
  var state = people([
    `{"kind":"rename","column":"age","to":"years"}`,
    `{"kind":"add","name":"age","type":"bool?"}`,
  ])
  insert(edit state, 3, `{"name":"Ann","years":5,"age":true}`)
  update(edit state, 1, `{"age":6}`)
  expect get(state, 3) == `{"name":"Ann","years":6,"age":true}`
}

test "a row gets a new column's default, and an old client's update keeps what's there" {
  var state = people()
  insert(edit state, 1, `{"name":"Ann"}`)
  register(edit state, add_email)
  expect get(state, 2) == `{"name":"Ann","age":0,"email":"unknown"}`

  update(edit state, 2, `{"email":"ann@example.com"}`)
  update(edit state, 1, `{"name":"Anne","age":1}`)
  expect get(state, 2) == `{"name":"Anne","age":1,"email":"ann@example.com"}`
}

// ## Widening and dropping

test "a value that an older version can't hold is refused, and the widening is named" {
  var state = people([add_email, `{"kind":"widen","column":"age","to":"int16"}`])
  insert(edit state, 3, `{"name":"Ann","age":127}`)
  expect update(edit state, 3, `{"age":128}`) fails Refusal {
    error: :unfaithful,
    migration: 3,
    step: none,
    message: "migration 3 (widen age to int16) can't carry this write back to version 2",
  }

  expect get(state, 1) == `{"name":"Ann","age":127}`
}

test "of several widenings, the newest that objects is named" {
  var state = people([
    `{"kind":"widen","column":"age","to":"int16"}`,
    `{"kind":"widen","column":"age","to":"int32"}`,
    `{"kind":"widen","column":"age","to":"int32?"}`,
  ])
  insert(edit state, 4, `{"name":"Ann"}`)
  expect update(edit state, 4, `{"age":200}`) fails Refusal { migration: 2, .. }
  expect update(edit state, 4, `{"age":40000}`) fails Refusal { migration: 3, .. }
  expect update(edit state, 4, `{"age":null}`) fails Refusal { migration: 4, .. }
}

test "a dropped column lives on for older versions, and a new client's update keeps it" {
  var state = people([`{"kind":"drop","column":"age"}`])
  insert(edit state, 1, `{"name":"Ann","age":30}`)
  update(edit state, 2, `{"name":"Anne"}`)
  expect get(state, 1) == `{"name":"Anne","age":30}`
  expect get(state, 2) == `{"name":"Anne"}`
}

test "an insert without a column that older versions need is refused, unless it has a fill" {
  var without_fill = people([`{"kind":"drop","column":"name"}`])
  expect insert(edit without_fill, 2, `{}`) fails Refusal { error: :unfaithful, migration: 2, .. }

  var with_fill = people([`{"kind":"drop","column":"name","fill":"nobody"}`])
  expect insert(edit with_fill, 1, `{}`) fails Refusal { error: :bad_value, .. }
  insert(edit with_fill, 2, `{}`)
  expect get(with_fill, 1) == `{"name":"nobody","age":0}`
}

test "a saved drop whose fill is too wide still blocks newer inserts, and nothing else" {
  var state = with_too_wide_fill()
  expect insert(edit state, 3, `{"name":"Ann"}`) fails Refusal {
    error: :unfaithful,
    migration: 2,
    ..,
  }

  insert(edit state, 1, `{"name":"Ann"}`)
  update(edit state, 3, `{"name":"Bo"}`)
  register(edit state, `{"kind":"drop","column":"name","fill":"nobody"}`)
  expect get(state, 1) == `{"name":"Bo","age":0}`

  state.retire(test_admin(), 2)
  state.delete("people", 2, "k")
  insert(edit state, 4, `{}`)
  expect get(state, 2) == `{"name":"nobody","age":1000}`
}

// ## Splitting

pub const split_name: Str = `{"kind":"split","column":"name","at":" ","into":["first","last"]}`

test "a write on either side of a split is seen on the other" {
  var state = people()
  insert(edit state, 1, `{"name":"Ann van Lee"}`)
  register(edit state, split_name)
  expect get(state, 2) == `{"first":"Ann","last":"van Lee","age":0}`

  update(edit state, 2, `{"last":"Ng"}`)
  expect get(state, 1) == `{"name":"Ann Ng","age":0}`
  update(edit state, 1, `{"name":"Cher"}`)
  expect get(state, 2) == `{"first":"Cher","last":null,"age":0}`
}

test "parts that wouldn't join and split back are refused, and the split is named" {
  var state = people([split_name, `{"kind":"widen","column":"first","to":"text(12)?"}`])
  row = each(
    `{"first":"Mary Ann"}`,
    `{"first":"A B","last":"C"}`,
    `{"first":"123456","last":"123456"}`,
  )
  expect insert(edit state, 3, row) fails Refusal { error: :unfaithful, migration: 2, .. }
}

test "a head that ends with part of the separator can't move the cut" {
  var state = people([`{"kind":"split","column":"name","at":"--","into":["a","b"]}`])
  expect insert(edit state, 2, `{"a":"x-","b":"y"}`) fails Refusal { migration: 2, .. }
  insert(edit state, 2, `{"a":"x","b":"-y"}`)
  expect get(state, 1) == `{"name":"x---y","age":0}`
}

test "a write crosses a split of a split, and keeps a part that its version dropped" {
  var state = people()
  insert(edit state, 1, `{"name":"Ann Lee-Ng"}`)
  register(edit state, split_name)
  register(edit state, `{"kind":"split","column":"last","at":"-","into":["last","other"]}`)
  register(edit state, `{"kind":"drop","column":"other"}`)

  update(edit state, 4, `{"last":"Wu"}`)
  expect get(state, 1) == `{"name":"Ann Wu-Ng","age":0}`
  expect update(edit state, 4, `{"last":null}`) fails Refusal { migration: 3, .. }
  update(edit state, 2, `{"last":"Li-Po"}`)
  expect get(state, 3) == `{"first":"Ann","last":"Li","other":"Po","age":0}`
}

test "once a split's older version is retired, its parts are free" {
  var state = people()
  insert(edit state, 1, `{"name":"Ann Lee"}`)
  register(edit state, split_name)
  state.retire(test_admin(), 2)
  update(edit state, 2, `{"first":"Mary Ann"}`)
  expect get(state, 2) == `{"first":"Mary Ann","last":"Lee","age":0}`
}

// ## Puts

test "a put resets the columns that it leaves out, and keeps a newer one that it can't see" {
  var state = people([add_email])
  expect put(edit state, 2, `{"name":"Ann","age":30,"email":"ann@example.com"}`)
  expect not put(edit state, 1, `{"name":"Bo"}`)
  expect get(state, 2) == `{"name":"Bo","age":0,"email":"ann@example.com"}`
  expect not put(edit state, 2, `{"name":"Bo"}`)
  expect get(state, 2) == `{"name":"Bo","age":0,"email":"unknown"}`
}

test "a put gives a dropped column its fill in a new row, and keeps its value in an old one" {
  var state = people([`{"kind":"drop","column":"age","fill":9}`])
  expect put(edit state, 2, `{"name":"Ann"}`)
  expect get(state, 1) == `{"name":"Ann","age":9}`
  update(edit state, 1, `{"age":30}`)
  expect not put(edit state, 2, `{"name":"Bo"}`)
  expect get(state, 1) == `{"name":"Bo","age":30}`
}

test "after a drop with no fill or default, a put can replace a row but not make one" {
  var state = people([`{"kind":"drop","column":"name"}`])
  expect put(edit state, 2, `{}`) fails Refusal { error: :unfaithful, migration: 2, .. }
  insert(edit state, 1, `{"name":"Ann","age":30}`)
  expect not put(edit state, 2, `{}`)
  expect get(state, 1) == `{"name":"Ann","age":0}`
}

test "a put keeps a part that its version dropped, and is refused if the two don't fit together" {
  var state = people([split_name, `{"kind":"drop","column":"last"}`])
  insert(edit state, 1, `{"name":"Ann Lee"}`)
  expect not put(edit state, 3, `{"first":"Bo"}`)
  expect put(edit state, 3, `{"first":"Bartholomew"}`) fails Refusal { migration: 2, .. }
  expect get(state, 1) == `{"name":"Bo Lee","age":0}`
}
