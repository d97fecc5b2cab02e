import ./admins
import ./filters { parse_conditions }
import ./state { empty_state, people, register }
import ./translators { parse_values, split_name }

fn add_person(edit state: State, key: RowKey, name: Str) {
  state.insert("people", 1, key, parse_values(`{"name":"` + name + `"}`))
}

fn open_where(state: State, version: Version, conditions: Str) -> Cursor {
  filter = filters.prepare(state.view("people", version), parse_conditions(conditions))
  open(state, "people", version, filter.bind(Map()))
}

fn fetch(edit cursor: Cursor, state: State, limit: PageLimit) -> Page {
  page = cursor.next_page(state, limit)
  cursor.move_past(page)
  page
}

fn keys_of(page: Page) -> Text { page.rows.map(row => row.key).join(" ") }

test "a cursor gives each row once, in the order of the keys, and then stays done" {
  var state = people()
  for key in ["d", "b", "a"] { add_person(edit state, key, "Ann") }
  var cursor = open_where(state, 1, "")
  expect keys_of(fetch(edit cursor, state, 2)) == "a b"

  state.delete("people", 1, "b")
  for key in ["aa", "c"] { add_person(edit state, key, "Bo") }
  page = fetch(edit cursor, state, 9)
  expect keys_of(page) == "c d" and page.done

  add_person(edit state, "e", "Cy")
  expect fetch(edit cursor, state, 9) == Page { rows: [], done: true }
}

test "a cursor doesn't run on into the next table" {
  var state = people()
  state.migrate(
    admins.test_admin(),
    json.decode(`{"version":2,"table":"people2","change":{"kind":"create","columns":[]}}`),
  )
  state.insert("people2", 2, "a", Map())
  for key in ["a", "b"] { add_person(edit state, key, "Ann") }
  var cursor = open_where(state, 2, "")
  expect keys_of(fetch(edit cursor, state, 1)) == "a"
  expect keys_of(fetch(edit cursor, state, 9)) == "b"
}

test "a filter on a part finds rows that were written before the split" {
  var state = people()
  add_person(edit state, "a", "Ann Lee")
  add_person(edit state, "b", "Lee Bo")
  register(edit state, split_name)
  cursor = open_where(state, 2, `{"column":"last","is":"=","value":"Lee"}`)
  expect keys_of(cursor.next_page(state, 9)) == "a"
}

test "a page of large rows ends early" {
  var state = people([
    `{"kind":"add","name":"notes","type":"text(4096)","default":"` + "x".repeat(4096) + `"}`,
  ])
  for i in 0..300 { add_person(edit state, "{i}", "Ann") }
  var cursor = open_where(state, 2, "")
  expect fetch(edit cursor, state, 1000).rows.size == 256
  expect fetch(edit cursor, state, 1000).rows.size == 44
}

test "no row or page takes more bytes than are reserved for it" {
  (column_type, longest) = each<(Text, Text)>(
    ("bool", "false"),
    ("int64", "-9223372036854775808"),
    ("text(1)?", "null"),
    ("text(200)", `"` + `\u0001`.repeat(200) + `"`),
  )
  columns = List.filled_by(each(0, 1, 100), i => {
    json.object().put("name", "c{i}").put("type", column_type).raw("default", longest).finish()
  })

  var state = empty_state()
  register(edit state, `{"kind":"create","columns":[` + columns.join(",") + "]}")
  keys = List.filled_by(60, i => "\u{1}".repeat(254) + i.zero_pad(2))
  for key in keys { state.insert("people", 1, key, Map()) }

  cursor = open_where(state, 1, "")
  limit = each(1, 60)
  expect json.encode(cursor.next_page(state, limit)).size <= cursor.max_json_size(limit)
  expect json.encode(state.get("people", 1, keys[0])).size <= cursor.view.max_json_size()
}
