pub fn type_named(text: Str) -> ColumnType { ColumnType.read(text) else panic("not a type") }

test "a type reads back from its text" (column_type: ColumnType) {
  expect ColumnType.read("{column_type}") == column_type
}

test "a misspelled type isn't read" {
  text = each("", "?", "int", "int8??", "text", "text()", "text(0)", "text(4097)", "text(+1)")
  expect ColumnType.read(text) is none
}

test "an integer type holds exactly its range" {
  bits = each(8, 16, 32)
  column_type = type_named("int{bits}")
  limit = 1 << (bits - 1)
  expect column_type.holds(:int(-limit)) and column_type.holds(:int(limit - 1))
  expect not column_type.holds(:int(-limit - 1)) and not column_type.holds(:int(limit))
}

expect type_named("int64").holds(:int(Int.min_value()))
expect type_named("text(2)").holds(:text("é"))
expect not type_named("text(2)").holds(:text("éa"))
expect not type_named("text(2)").holds(:int(1))
expect not type_named("bool").holds(none)
expect type_named("bool?").holds(none)

expect is_name("a_B9") and is_name("x".repeat(64))
expect not is_name("") and not is_name("x".repeat(65))
expect not is_name("a b") and not is_name("é")
