// How the tests in this folder talk to the server. test/requests.stet builds the lines to send.
import json
import server/scenarios { write_bytes }
import /test/requests { admin_token, get, hello, migrate, ok, sign_in }

// Sends a request on the named connection, which stays open. Returns the reply, which is empty if
// there wasn't one.
pub fn send(connection: Str, request: Str) -> Text {
  write_bytes(connection, "{request}\n", 10s).bytes().utf8_lossy().trim_end()
}

pub fn become_admin(connection: Str) { expect send(connection, sign_in(admin_token)) == ok }

// Announces the connection's version, which has to have just these tables.
pub fn speak(connection: Str, version: Int, tables: [Text]) {
  expect send(connection, hello(version)) == json.object().put("tables", tables).finish()
}

pub fn confirm_migration(version: Int, table: Str, change: Str) {
  expect send("admin", migrate(version, table, change)) == ok
}

// Gets a row. Returns its JSON, or else the error.
pub fn read_row(connection: Str, table: Str, key: Str) -> Text {
  reply = send(connection, get(table, key))
  reply.strip_prefix(`{"row":`)?.strip_suffix("}") else error_of(reply)
}

// ## Reading a refusal

pub fn error_of(reply: Str) -> Text { json.parse(reply).at("error").opt_text() else "none" }

// Returns a refusal's error, and the migration that it names.
pub fn blame_of(reply: Str) -> (Text, Int?) {
  (error_of(reply), json.parse(reply).at("migration").opt_int())
}

// Returns a refusal's error, and the step that it names.
pub fn step_of(reply: Str) -> (Text, Int?) {
  (error_of(reply), json.parse(reply).at("step").opt_int())
}

// Sends the lines, and expects just this refusal, after which the server closes the connection.
pub fn expect_closing_refusal(connection: Str, lines: Str, error: Str) {
  reply = write_bytes(connection, "{lines}\n", 10s)
  expect error_of(reply.bytes().utf8_lossy()) == error
  expect reply.is_closed()
}
