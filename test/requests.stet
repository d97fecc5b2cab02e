// Builds the lines of the protocol, for the tests in src/ and the scripts here. It shares no code
// with the server. A row, a value, a default, a fill and params are given as JSON.
import json

pub const ok: Str = `{"ok":true}`
pub const created: Str = `{"created":true}`
pub const replaced: Str = `{"created":false}`

pub const admin_token: Setting = "0123456789abcdef0123456789abcdef"

fn request(op: Str) -> json.Writer { json.object().put("op", op) }

// Ends the object with this member, unless it has no value.
fn finish_with(take object: json.Writer, name: Str, value: Str?) -> Text {
  if value is some(given) { object.raw(name, given).finish() } else { object.finish() }
}

// ## Sessions

pub const versions: Str = `{"op":"versions"}`

pub fn hello(version: Int) -> Text { request("hello").put("version", version).finish() }

pub fn describe(table: Str) -> Text { request("describe").put("table", table).finish() }

pub fn sign_in(token: Str) -> Text { request("sign_in").put("token", token).finish() }

// ## Migrations

pub fn migrate(version: Int, table: Str, change: Str) -> Text {
  request("migrate").put("version", version).put("table", table).raw("change", change).finish()
}

pub fn retire(before: Int) -> Text { request("retire").put("before", before).finish() }

fn change_of(kind: Str) -> json.Writer { json.object().put("kind", kind) }

pub fn create(columns: [Text]) -> Text { change_of("create").raw_list("columns", columns).finish() }

pub fn column(name: Str, column_type: Str, default: Str? = none) -> Text {
  finish_with(json.object().put("name", name).put("type", column_type), "default", default)
}

pub fn add(name: Str, column_type: Str, default: Str? = none) -> Text {
  finish_with(change_of("add").put("name", name).put("type", column_type), "default", default)
}

pub fn rename(name: Str, to: Str) -> Text {
  change_of("rename").put("column", name).put("to", to).finish()
}

pub fn widen(name: Str, to: Str) -> Text {
  change_of("widen").put("column", name).put("to", to).finish()
}

pub fn drop(name: Str, fill: Str? = none) -> Text {
  finish_with(change_of("drop").put("column", name), "fill", fill)
}

pub fn split(name: Str, at: Str, head: Text, tail: Text) -> Text {
  change_of("split").put("column", name).put("at", at).put("into", [head, tail]).finish()
}

// ## Rows

// The start of a request or a step about one row. Tests add to it to make one that's malformed.
pub fn about(op: Str, table: Str, key: Str) -> json.Writer {
  request(op).put("table", table).put("key", key)
}

pub fn get(table: Str, key: Str) -> Text { about("get", table, key).finish() }

pub fn insert(table: Str, key: Str, row: Str) -> Text {
  about("insert", table, key).raw("row", row).finish()
}

pub fn update(table: Str, key: Str, row: Str) -> Text {
  about("update", table, key).raw("row", row).finish()
}

pub fn put(table: Str, key: Str, row: Str) -> Text {
  about("put", table, key).raw("row", row).finish()
}

pub fn delete(table: Str, key: Str) -> Text { about("delete", table, key).finish() }

// The reply to a get.
pub fn row_reply(row: Str) -> Text { json.object().raw("row", row).finish() }

// ## Batches

pub fn batch(steps: [Text]) -> Text { request("batch").raw_list("steps", steps).finish() }

pub fn check(table: Str, key: Str, conditions: [Text]) -> Text {
  about("check", table, key).raw_list("where", conditions).finish()
}

pub fn check_exists(table: Str, key: Str) -> Text { about("check", table, key).finish() }

pub fn check_absent(table: Str, key: Str) -> Text {
  about("check", table, key).put("absent", true).finish()
}

pub fn increment(table: Str, key: Str, name: Str, by: Int) -> Text {
  about("increment", table, key).put("column", name).put("by", by).finish()
}

// The reply to a batch.
pub fn results(each_step: [Text]) -> Text { json.object().raw_list("results", each_step).finish() }

// The result of an increment.
pub fn sum_of(sum: Int) -> Text { json.object().put("value", sum).finish() }

// ## Filters and cursors

pub fn condition(name: Str, symbol: Str, value: Str) -> Text {
  json.object().put("column", name).put("is", symbol).raw("value", value).finish()
}

pub fn condition_on_param(name: Str, symbol: Str, param: Str) -> Text {
  json.object().put("column", name).put("is", symbol).put("param", param).finish()
}

pub fn prepare(filter: Str, table: Str, conditions: [Text]? = none) -> Text {
  var line = request("prepare").put("filter", filter).put("table", table)
  if conditions is some(given) { line = line.raw_list("where", given) }
  line.finish()
}

pub fn forget(filter: Str) -> Text { request("forget").put("filter", filter).finish() }

pub fn open(cursor: Str, filter: Str, params: Str? = none) -> Text {
  finish_with(request("open").put("cursor", cursor).put("filter", filter), "params", params)
}

pub fn fetch(cursor: Str, limit: Int? = none) -> Text {
  var line = request("fetch").put("cursor", cursor)
  if limit is some(given) { line = line.put("limit", given) }
  line.finish()
}

pub fn close(cursor: Str) -> Text { request("close").put("cursor", cursor).finish() }
