// The replies to requests that succeed. Each is a JSON object.
import json { Json }
import ./batches { StepResult }
import ./cursors { Page }
import ./values { ColumnType, Name, Values, Version }
import ./views { View }

pub const ok: Str = `{"ok":true}`

data ShownColumn is Json { name: Name, type: ColumnType }

pub fn versions(oldest: Version, newest: Version) -> Text {
  json.object().put("oldest", oldest).put("newest", newest).finish()
}

pub fn tables(names: [Name]) -> Text { json.object().put("tables", names).finish() }

pub fn columns(view: View) -> Text {
  shown = view.columns.map(column => ShownColumn { name: column.name, type: column.type })
  json.object().put("columns", shown).finish()
}

pub fn row(values: Values) -> Text { json.object().put("row", values).finish() }

pub fn created(is_new: Bool) -> Text { json.object().put("created", is_new).finish() }

pub fn page(page: Page) -> Text { json.encode(page) }

pub fn results(each_step: [StepResult]) -> Text { json.object().put("results", each_step).finish() }
