// Builds the tables and rows of long texts that the scripts use to take up memory and disk.
import json
import ./requests { add, column }

pub const text_size = 4_096

const text_type = "text({text_size})"

pub const full_text: Text = "x".repeat(text_size)

// It takes six times its size in JSON.
pub const escaped_text: Text = "\u{1}".repeat(text_size)

// A table may have no more columns, and none with a longer name.
pub const widest_names: List<Text> = List.filled_by(100, i => i.zero_pad(64))

// Returns "c0", "c1" and so on.
pub fn short_names(count: Size) -> List<Text> { List.filled_by(count, i => "c{i}") }

pub type Default = no_default | null | full

pub fn long_columns(names: [Text], default: Default) -> List<Text> {
  names.map(name => match default {
    :no_default => column(name, text_type)
    :null => column(name, "{text_type}?")
    :full => column(name, text_type, json.quote(full_text))
  })
}

pub fn add_long_column(name: Str, default: Str) -> Text {
  add(name, text_type, json.quote(default))
}

// Returns a row that has this text in each of these columns.
pub fn row_of(names: [Text], text: Text) -> Text {
  json.encode(Map.of(names, name => (name, text)))
}
