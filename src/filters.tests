import ./translators { parse_values }
import ./values { type_named }

pub fn parse_conditions(text: Str) -> List<Condition> {
  json.decode_strict<List<Condition>>("[{text}]") catch e { panic("{e}") }
}

fn bound(conditions: Str, params: Str = `{}`) -> List<Test> {
  view = View {
    columns: [
      Column { name: "name", type: type_named("text(3)?"), slot: 1 },
      Column { name: "age", type: type_named("int8?"), slot: 0 },
    ],
  }

  prepare(view, parse_conditions(conditions)).bind(parse_values(params))
}

fn Test.is_met_in(self, row: Row) -> Bool { @is_met_by(row.cells[@slot]) }

// Returns the ages that meet the condition, of null, 1, 2 and 3.
fn matching_ages(symbol: Str, operand: Str) -> List<Int?> {
  tests = bound(`{"column":"age","is":"` + symbol + `","value":` + operand + "}")
  ages: List<Int?> = [none, 1, 2, 3]
  ages.filter(age => tests[0].is_met_in(Row { cells: [age.map(n => values.Value.int(n)), none] }))
}

expect matching_ages("=", "2") == [2]
expect matching_ages("!=", "2") == [none, 1, 3]
expect matching_ages("<", "2") == [1]
expect matching_ages("<=", "2") == [1, 2]
expect matching_ages(">", "2") == [3]
expect matching_ages(">=", "2") == [2, 3]
expect matching_ages("<", "1000") == [1, 2, 3]
expect matching_ages("=", "null") == [none]
expect matching_ages("!=", "null") == [1, 2, 3]
expect matching_ages("<=", "null") == []
expect matching_ages(">=", "null") == []

test "a param gets its value when the filter is bound" {
  condition = `{"column":"name","is":"starts_with","param":"start"}`
  row = Row { cells: [none, :text("Ann")] }
  expect bound(condition, `{"start":"An"}`)[0].is_met_in(row)
  expect not bound(condition, `{"start":"nn"}`)[0].is_met_in(row)

  params = each(`{}`, `{"start":1}`, `{"start":"A","end":"B"}`)
  expect bound(condition, params) fails Refusal { error: :bad_value, .. }
}

test "a condition has to suit its column" {
  condition =
    each(`{"column":"age","is":"=","value":"1"}`, `{"column":"age","is":"starts_with","value":1}`)
  expect bound(condition) fails Refusal { error: :bad_value, .. }
  expect bound(`{"column":"pet","is":"=","value":1}`) fails Refusal { error: :no_column, .. }
}

test "a condition has a value or a param, and not both" {
  text = each(`{"column":"a","is":"="}`, `{"column":"a","is":"=","value":null,"param":"p"}`)
  expect json.try_decode<Condition>(text) is none
}

test "a filter may have 32 conditions" {
  conditions = List.filled(33, Text(`{"column":"age","is":"=","value":1}`))
  expect bound(conditions[1..].join(",")).size == 32
  expect bound(conditions.join(",")) fails Refusal { error: :limit, .. }
}
