import ./protocol { Increment, Lookup, Write }
import ./state { empty_state, register }
import ./translators { parse_values }

fn get(key: Text) -> Step { :get(Lookup { table: "people", key }) }

// Returns a State with the row "k", whose columns "c00", "c01" and so on all have this default.
fn with_row(count: Size, column_type: Str, default: Str) -> State {
  columns = List.filled_by(count, i => {
    name = "c" + i.zero_pad(2)
    json.object().put("name", name).put("type", column_type).raw("default", default).finish()
  })

  var state = empty_state()
  register(edit state, `{"kind":"create","columns":[` + columns.join(",") + "]}")
  state.insert("people", 1, "k", Map())
  state
}

test "a batch's gets may return exactly 1,048,576 bytes of names and texts" {
  // A name and its text take 4,096 bytes, so a row takes a quarter of the limit.
  var state = with_row(64, "text(4096)", json.quote("é".repeat(2046) + "x"))
  expect run(edit state, 1, List.filled(4, get("k"))).size == 4

  row = parse_values(json.object().put("c00", "é".repeat(2047)).finish())
  grow: Step = :update(Write { table: "people", key: "k", row })
  steps = [get("k"), get("k"), get("k"), grow, get("k"), get("missing")]
  expect run(edit state, 1, steps) fails Refusal { error: :limit, step: 5, .. }
}

test "no batch's rows take more bytes than are reserved for them" {
  (column_type, longest) = each<(Text, Text)>(
    ("bool", "false"),
    ("int64", "-9223372036854775808"),
    ("text(1)?", "null"),
    ("text(101)", json.quote("\u{1}".repeat(101))),
    ("text(4096)", json.quote("\u{1}".repeat(101))),
  )
  var state = with_row(each(0, 1, 100), column_type, longest)
  steps = List.filled(each(1, 100), get("k"))
  size = run(edit state, 1, steps).sum(found => json.encode(found).size - `{"row":}`.size)
  expect size <= max_json_size(state, 1, steps) < 7 << 20
}

fn increment(by: Int) -> Step {
  :increment(Increment { table: "people", key: "k", column: "c00", by })
}

test "an increment gives the exact sum if that fits its column, and never wraps" {
  width = each(values.IntWidth.all)
  value = each(width.min, -1, 0, 1, width.max)
  by = each(Int.min_value(), width.min, -1, 0, 1, width.max, Int.max_value())
  var state = with_row(1, width.name, "{value}")
  sum = i128(value) + by
  if width.min <= sum <= width.max {
    expect run(edit state, 1, [increment(by), increment(0)]) == [:value(Int(sum)), :value(Int(sum))]
  } else {
    expect run(edit state, 1, [increment(by)]) fails Refusal { error: :bad_value, step: 1, .. }
  }
}

test "null isn't incremented" {
  var state = with_row(1, "int8?", "null")
  expect run(edit state, 1, [increment(each(0, 1))]) fails Refusal { error: :bad_value, .. }
}
