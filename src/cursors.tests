import sim
import ./admins
import ./filters { parse_conditions }
import ./state { empty_state, people, register }
import ./translators { parse_values, split_name }

fn add_person(edit state: State, key: RowKey, name: Str) {
  state.insert("people", 1, key, parse_values(`{"name":"` + name + `"}`))
}

fn open_where(state: State, version: Version, conditions: Str) -> Cursor {
  filter = filters.prepare(state.view("people", version), parse_conditions(conditions))
  open(state, "people", version, filter.bind(Map()))
}

fn fetch(edit cursor: Cursor, state: State, limit: PageLimit) -> Page {
  page = cursor.next_page(state, limit)
  cursor.move_past(page)
  page
}

fn keys_of(page: Page) -> Text { page.rows.map(row => row.key).join(" ") }

test "a cursor gives each row once, in the order of the keys, and then stays done" {
  var state = people()
  for key in ["d", "b", "a"] { add_person(edit state, key, "Ann") }
  var cursor = open_where(state, 1, "")
  expect keys_of(fetch(edit cursor, state, 2)) == "a b"

  state.delete("people", 1, "b")
  for key in ["aa", "c"] { add_person(edit state, key, "Bo") }
  page = fetch(edit cursor, state, 9)
  expect keys_of(page) == "c d" and page.done

  add_person(edit state, "e", "Cy")
  expect fetch(edit cursor, state, 9) == Page { rows: [], done: true }
}

test "a cursor doesn't run on into the next table" {
  var state = people()
  state.migrate(
    admins.test_admin(),
    json.decode(`{"version":2,"table":"people2","change":{"kind":"create","columns":[]}}`),
  )
  state.insert("people2", 2, "a", Map())
  for key in ["a", "b"] { add_person(edit state, key, "Ann") }
  var cursor = open_where(state, 2, "")
  expect keys_of(fetch(edit cursor, state, 1)) == "a"
  expect keys_of(fetch(edit cursor, state, 9)) == "b"
}

test "a filter on a part finds rows that were written before the split" {
  var state = people()
  add_person(edit state, "a", "Ann Lee")
  add_person(edit state, "b", "Lee Bo")
  register(edit state, split_name)
  cursor = open_where(state, 2, `{"column":"last","is":"=","value":"Lee"}`)
  expect keys_of(cursor.next_page(state, 9)) == "a"
}

test "a page of large rows ends early" {
  var state = people([
    `{"kind":"add","name":"notes","type":"text(4096)","default":"` + "x".repeat(4096) + `"}`,
  ])
  for i in 0..300 { add_person(edit state, "{i}", "Ann") }
  var cursor = open_where(state, 2, "")
  expect fetch(edit cursor, state, 1000).rows.size == 256
  expect fetch(edit cursor, state, 1000).rows.size == 44
}

test "no row or page takes more bytes than are reserved for it" {
  (column_type, longest) = each<(Text, Text)>(
    ("bool", "false"),
    ("int64", "-9223372036854775808"),
    ("text(1)?", "null"),
    ("text(200)", `"` + `\u0001`.repeat(200) + `"`),
  )
  columns = List.filled_by(each(0, 1, 100), i => {
    json.object().put("name", "c{i}").put("type", column_type).raw("default", longest).finish()
  })

  var state = empty_state()
  register(edit state, `{"kind":"create","columns":[` + columns.join(",") + "]}")
  keys = List.filled_by(60, i => "\u{1}".repeat(254) + i.zero_pad(2))
  for key in keys { state.insert("people", 1, key, Map()) }

  cursor = open_where(state, 1, "")
  limit = each(1, 60)
  expect json.encode(cursor.next_page(state, limit)).size <= cursor.max_json_size(limit)
  expect json.encode(state.get("people", 1, keys[0])).size <= cursor.view.max_json_size()
}

// ## What a read costs

type Event = add | split | drop | insert | update
type Events = List<Event> where it.size <= 12

// Each added column's default, and each fill, has this many bytes of padding. A split or a drop
// takes the last padded column, and a split's first part is named "head" and its version.
fn history(events: [Event], padding: Size) -> State {
  value = "a ".repeat(12) + "x".repeat(padding)
  var state = people(), padded = List<Text>()
  add_person(edit state, "k", "Ann")
  for i, event in events {
    version = state.newest() + 1
    change = json.object().put("kind", event.name)
    match event {
      :add => {
        padded.push("c{version}")
        add = change.put("name", "c{version}").put("type", "text(4096)").put("default", value)
        register(edit state, add.finish())
      }
      :split => if padded.last() is some(column) {
        into: List<Text> = ["head{version}", column]
        register(edit state, change.put("column", column).put("at", " ").put("into", into).finish())
      }
      :drop => if padded.pop() is some(column) {
        register(edit state, change.put("column", column).put("fill", value).finish())
      }
      :insert => add_person(edit state, "{i}", "Bo")
      :update => state.update("people", 1, "k", parse_values(`{"age":` + "{i + 1}}"))
    }
  }

  state
}

// It's the copying of a value that takes time, and bytes can be counted exactly.
fn bytes_to_scan(state: State, version: Version, conditions: Str, limit: PageLimit) -> Int {
  var cursor = open_where(state, version, conditions)
  sim.bytes_allocated(() => while not fetch(edit cursor, state, limit).done {})
}

fn costs_of_reads(state: State) -> List<Int> {
  nobody = `{"column":"age","is":"=","value":-1}`
  [
    bytes_to_scan(state, 1, nobody, 9),
    bytes_to_scan(state, state.newest(), nobody, 9),
    bytes_to_scan(state, 1, "", 9),
    bytes_to_scan(state, 1, "", 1),
    sim.bytes_allocated(() => { _ = state.get("people", 1, "k") }),
  ]
}

test "no read copies a default or a fill that it neither tests nor returns" (events: Events) {
  expect costs_of_reads(history(events, 4_000)) == costs_of_reads(history(events, 1))
}

test "a filter on one part of a default doesn't copy the other" {
  condition = `{"column":"head3","is":"=","value":"b"}`
  expect bytes_to_scan(history([:add, :split], 4_000), 3, condition, 9)
    == bytes_to_scan(history([:add, :split], 1), 3, condition, 9)
}
