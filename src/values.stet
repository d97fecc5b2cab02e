// What a column can hold, and the names and version numbers that the whole server uses.
import json { Json }

pub const max_text_size = 4_096

// Version 0 has no tables, and migration n turns version n - 1 into version n.
pub type Version = Size

pub type Name = Text where is_name(it), "must be 1 to 64 ASCII letters, digits or underscores"

fn is_name(text: Str) -> Bool {
  1 <= text.size <= 64 and text.bytes.all(c => c.is_letter() or c.is_digit() or c == '_')
}

pub type Value = bool(Bool) | int(Int) | text(Text)
pub Value is Json { tag = :untagged }

// One column of one row, where none is null.
pub type Cell = Value?

// Some or all of a row, as a client sees it.
pub type Values = Map<Name, Cell>

// The bytes of its names and texts.
pub fn size_of(values: Values) -> Int {
  var size = 0
  for name, cell in values {
    size += name.size
    if cell is some(:text(text)) { size += text.size }
  }

  size
}

// A row's key isn't a column, so no migration changes it.
pub type RowKey = Text where 1 <= it.size <= 256, "must have 1 to 256 bytes"

pub const max_key_json_size = 6 * 256 + 2

pub table IntWidth | min: Int        | max: Int {
  int8             | -128            | 127
  int16            | -32_768         | 32_767
  int32            | -2_147_483_648  | 2_147_483_647
  int64            | Int.min_value() | Int.max_value()
}

pub type TextSize = Int where 1 <= it <= max_text_size
pub type BaseType = bool | int(IntWidth) | text(TextSize)

// It's written as "bool", "int16" or "text(40)", with a "?" at the end if it allows null.
pub data ColumnType { base: BaseType, is_nullable: Bool }

pub ColumnType is Shown, FromText {
  misfit = "must be bool, int8, int16, int32, int64 or text(1) to text(4096), with an optional ?"

  fn text(self) -> Text {
    base: Text = match @base {
      :bool => "bool"
      :int(width) => width.name
      :text(size) => "text({size})"
    }

    if @is_nullable { "{base}?" } else { base }
  }

  fn read(text: Str) -> ColumnType? {
    base = try parse_base_type(text.trim_suffix("?"))
    ColumnType { base, is_nullable: text.ends_with("?") }
  }
}

fn parse_base_type(text: Str) -> BaseType? {
  if text == "bool" { return :bool }
  if IntWidth.from_name(text) is some(width) { return :int(width) }
  digits = try (try text.strip_prefix("text(")).strip_suffix(")")
  :text(try TextSize.of(try digits.parse_digits(10)))
}

pub fn ColumnType.holds(self, cell: Cell) -> Bool {
  value = cell else return @is_nullable
  match (@base, value) {
    (:bool, :bool(_)) => true
    (:int(width), :int(number)) => width.min <= number <= width.max
    (:text(size), :text(text)) => text.size <= size
    else => false
  }
}

// The most bytes that one of its values takes in JSON, where a byte of text may need six.
pub fn ColumnType.max_json_size(self) -> Int {
  match @base {
    :bool => "false".size
    :int(_) => "-9223372036854775808".size
    :text(size) => 6 * size + 2
  }
}

// Whether this type holds all that `other` does, and more.
pub fn ColumnType.is_wider_than(self, other: ColumnType) -> Bool {
  claim if result {
    every cell: Cell { not other.holds(cell) or @holds(cell) }
  }

  covers_base = match (@base, other.base) {
    (:bool, :bool) => true
    (:int(width), :int(other_width)) => width.max >= other_width.max
    (:text(size), :text(other_size)) => size >= other_size
    else => false
  }

  covers_base and (@is_nullable or not other.is_nullable) and self != other
}

pub spec fn ColumnType.covers(self, other: ColumnType) -> Bool {
  self == other or @is_wider_than(other)
}

// The type that this one can be widened to at most.
pub fn ColumnType.widest(self) -> ColumnType {
  base: BaseType = match @base {
    :bool => :bool
    :int(_) => :int(:int64)
    :text(_) => :text(max_text_size)
  }

  ColumnType { base, is_nullable: true }
}
