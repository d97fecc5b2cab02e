// Checks batches on the built server, where memory really runs out and a kill is real.
import exec
import json
import net
import settings
import tasks
import ./clients { about, batch, Client, migration, ok, signed_in, speaking, start_server, write }

fn increment(table: Str, key: Str, by: Int) -> Text {
  about("increment", table, key).put("column", "balance").put("by", by).finish()
}

fn expect_reply(edit client: Client, request: Str, start: Str) {
  reply = client.ask(request)
  if not reply.starts_with(start) {
    panic("{request.first_bytes(100)} gave {reply.first_bytes(200)}")
  }
}

const accepted: Str = `{"results":[`
const no_room: Str = `{"error":"unavailable","message"`

fn long_column(name: Str) -> json.Writer {
  json.object().put("name", name).put("type", "text(4096)").put("default", "x".repeat(4096))
}

// Version 1 gets the table "long", whose rows take 400 KB if they're left with their defaults.
fn create_long_rows(edit admin: Client) {
  balance = json.object().put("name", "balance").put("type", "int32").put("default", 0).finish()
  columns = [balance] + List.filled_by(99, i => long_column("c{i}").finish())
  admin.confirm(migration(1, "long", `{"kind":"create","columns":[` + columns.join(",") + "]}"))
}

fn insert_long_rows(prefix: Str) -> Text {
  batch(List.filled_by(100, i => write("insert", "long", "{prefix}-{i}", `{}`)))
}

// Each of these batches stores 40 MB, so most run out of memory before the store can judge them.
fn check_batches_fill_memory(port: net.Port) {
  server = start_server(port)
  var admin = signed_in(port)
  create_long_rows(edit admin)
  var client = speaking(port, 1)
  client.confirm(write("insert", "long", "b", `{"balance":32760}`))
  replies = tasks.map_index(10, number => {
    var writer = speaking(port, 1)
    writer.ask(insert_long_rows("{number}"))
  })

  if not replies.any(reply => reply.starts_with(accepted)) { panic("no large batch was accepted") }
  for number, reply in replies {
    is_made = reply.starts_with(accepted)
    if not is_made and not reply.starts_with(no_room) { panic("a large batch gave {reply}") }
    checks = List.filled_by(100, i => {
      check = about("check", "long", "{number}-{i}")
      if is_made { check.finish() } else { check.put("absent", true).finish() }
    })

    expect_reply(edit client, batch(checks), accepted)
  }

  var count = 0
  while client.ask(write("insert", "long", "{count}", `{}`)) == ok { count += 1 }
  refused = write("insert", "long", "{count}", `{}`)
  expect_reply(edit client, refused, no_room)
  expect_reply(edit client, batch([increment("long", "b", 1), refused]), no_room)
  expect_reply(edit client, insert_long_rows("more"), no_room)

  is_unchanged = `[{"column":"balance","is":"=","value":32760}]`
  get = about("get", "long", "b").finish()
  steps = [
    about("check", "long", "b").raw("where", is_unchanged).finish(),
    write("update", "long", "b", `{"balance":32760}`),
    get,
    get,
  ]
  expect_reply(
    edit client,
    batch(steps),
    accepted + `{"ok":true},{"ok":true},{"row":{"balance":32760,`,
  )
  _ = exec.stop(server, :kill, 10s)
}

// A row stores its dropped columns too, so these hundred take 140 MB.
fn check_largest_batch(port: net.Port) {
  first_server = start_server(port, "1G")
  var admin = signed_in(port)
  create_long_rows(edit admin)
  for i in 1..=250 {
    admin.confirm(migration(2 * i, "long", `{"kind":"drop","column":"c0"}`))
    admin.confirm(migration(2 * i + 1, "long", long_column("c0").put("kind", "add").finish()))
  }

  var client = speaking(port, 501)
  expect_reply(edit client, insert_long_rows("k"), accepted)

  _ = exec.stop(first_server, :kill, 10s)
  second_server = start_server(port, "1G")
  client = speaking(port, 1)
  checks = List.filled_by(100, i => about("check", "long", "k-{i}").finish())
  expect_reply(edit client, batch(checks), accepted)
  _ = exec.stop(second_server, :kill, 10s)
}

fn main() {
  port = settings.port("PORT") else panic("PORT isn't set")
  check_batches_fill_memory(port)
  check_largest_batch(port + 1)
}
