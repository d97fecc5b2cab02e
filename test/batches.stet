// Checks batches on the built server, where memory really runs out and a kill is real.
import exec
import json
import net
import settings
import tasks
import server/listener
import ./clients { about, batch, Client, migration, ok, signed_in, speaking, start_server, write }

fn increment(table: Str, key: Str, by: Int) -> Text {
  about("increment", table, key).put("column", "balance").put("by", by).finish()
}

fn expect_reply(edit client: Client, request: Str, start: Str) {
  reply = client.ask(request)
  if not reply.starts_with(start) {
    panic("{request.first_bytes(100)} gave {reply.first_bytes(200)}")
  }
}

const accepted: Str = `{"results":[`
const no_room: Str = `{"error":"unavailable","message"`

// ## Large batches

fn long_column(name: Str) -> json.Writer {
  json.object().put("name", name).put("type", "text(4096)").put("default", "x".repeat(4096))
}

// Version 1 gets the table "long", whose rows take 400 KB if they're left with their defaults.
fn create_long_rows(edit admin: Client) {
  balance = json.object().put("name", "balance").put("type", "int32").put("default", 0).finish()
  columns = [balance] + List.filled_by(99, i => long_column("c{i}").finish())
  admin.confirm(migration(1, "long", `{"kind":"create","columns":[` + columns.join(",") + "]}"))
}

fn insert_long_rows(prefix: Str) -> Text {
  batch(List.filled_by(100, i => write("insert", "long", "{prefix}-{i}", `{}`)))
}

// Each of these batches stores 40 MB, so most run out of memory before the store can judge them.
fn check_batches_fill_memory(port: net.Port) {
  server = start_server(port)
  var admin = signed_in(port)
  create_long_rows(edit admin)
  var client = speaking(port, 1)
  client.confirm(write("insert", "long", "b", `{"balance":32760}`))
  replies = tasks.map_index(10, number => {
    var writer = speaking(port, 1)
    writer.ask(insert_long_rows("{number}"))
  })

  if not replies.any(reply => reply.starts_with(accepted)) { panic("no large batch was accepted") }
  for number, reply in replies {
    is_made = reply.starts_with(accepted)
    if not is_made and not reply.starts_with(no_room) { panic("a large batch gave {reply}") }
    checks = List.filled_by(100, i => {
      check = about("check", "long", "{number}-{i}")
      if is_made { check.finish() } else { check.put("absent", true).finish() }
    })

    expect_reply(edit client, batch(checks), accepted)
  }

  var count = 0
  while client.ask(write("insert", "long", "{count}", `{}`)) == ok { count += 1 }

  // The store goes by the memory in use before a write, which varies by a few KB. So this leaves it
  // a whole row over the limit, where the last insert may have left it only just over.
  for key in ["0", "1"] { client.confirm(about("delete", "long", key).finish()) }
  inserts = ["0", "1", "extra"].map(key => write("insert", "long", key, `{}`))
  expect_reply(edit client, batch(inserts), accepted)

  refused = write("insert", "long", "{count}", `{}`)
  expect_reply(edit client, refused, no_room)
  expect_reply(edit client, batch([increment("long", "b", 1), refused]), no_room)
  expect_reply(edit client, insert_long_rows("more"), no_room)

  is_unchanged = `[{"column":"balance","is":"=","value":32760}]`
  get = about("get", "long", "b").finish()
  steps = [
    about("check", "long", "b").raw("where", is_unchanged).finish(),
    write("update", "long", "b", `{"balance":32760}`),
    get,
    get,
  ]
  expect_reply(
    edit client,
    batch(steps),
    accepted + `{"ok":true},{"ok":true},{"row":{"balance":32760,`,
  )
  _ = exec.stop(server, :kill, 10s)
}

// A row stores its dropped columns too, so these hundred take 140 MB.
fn check_largest_batch(port: net.Port) {
  first_server = start_server(port, "1G")
  var admin = signed_in(port)
  create_long_rows(edit admin)
  for i in 1..=250 {
    admin.confirm(migration(2 * i, "long", `{"kind":"drop","column":"c0"}`))
    admin.confirm(migration(2 * i + 1, "long", long_column("c0").put("kind", "add").finish()))
  }

  var client = speaking(port, 501)
  expect_reply(edit client, insert_long_rows("k"), accepted)

  _ = exec.stop(first_server, :kill, 10s)
  second_server = start_server(port, "1G")
  client = speaking(port, 1)
  checks = List.filled_by(100, i => about("check", "long", "k-{i}").finish())
  expect_reply(edit client, batch(checks), accepted)
  _ = exec.stop(second_server, :kill, 10s)
}

// These replies could be so large that only some fit in memory at once, and the others have to
// wait.
fn check_closed_sending_side(port: net.Port) {
  server = start_server(port)
  columns =
    List.filled_by(100, i => json.object().put("name", "c{i}").put("type", "text(4096)?").finish())
  var admin = signed_in(port)
  admin.confirm(migration(1, "wide", `{"kind":"create","columns":[` + columns.join(",") + "]}"))
  var reader = speaking(port, 1)
  reader.confirm(write("insert", "wide", "k", `{}`))

  for closes in [false, true] {
    var clients = List.filled_by(20, _ => speaking(port, 1))
    for i, edit client in clients {
      steps = List.filled(3, about("get", "wide", "k").finish())
        + [write("put", "wide", "{closes}-{i}", `{}`)]
      client.send(batch(steps))
      if closes { client.close_sending_side() }
    }

    for i, edit client in clients {
      reply = client.read_reply()
      is_refused = closes and reply == `{"error":"unavailable","message":"the server is full"}`
      if not is_refused and not reply.starts_with(accepted) { panic("a batch gave {reply}") }
      get = about("get", "wide", "{closes}-{i}").finish()
      expect_reply(edit reader, get, if is_refused { `{"error":"no_row"` } else { `{"row":` })
    }
  }

  _ = exec.stop(server, :kill, 10s)
}

// ## Sharing rows

// It has "a" with a balance of 5, and "c" with 0. Versions 1 and 5 have different columns.
fn create_accounts(port: net.Port) {
  var admin = signed_in(port)
  changes = [
    `{"kind":"create","columns":[{"name":"name","type":"text(20)"},`
      + `{"name":"balance","type":"int16"}]}`,
    `{"kind":"widen","column":"balance","to":"int32"}`,
    `{"kind":"split","column":"name","at":" ","into":["first","last"]}`,
    `{"kind":"add","name":"email","type":"text(40)?"}`,
  ]
  for i, change in changes { admin.confirm(migration(i + 1, "accounts", change)) }
  admin.confirm(
    migration(5, "log", `{"kind":"create","columns":[{"name":"note","type":"text(20)"}]}`)
  )

  var client = speaking(port, 1)
  client.confirm(write("insert", "accounts", "a", `{"name":"Al","balance":5}`))
  client.confirm(write("insert", "accounts", "c", `{"name":"Cy Oz","balance":0}`))
}

fn get_account(key: Str) -> Text { about("get", "accounts", key).finish() }

fn check_balance(key: Str, symbol: Str, value: Int) -> Text {
  condition = json.object().put("column", "balance").put("is", symbol).put("value", value)
  about("check", "accounts", key).raw_list("where", [condition.finish()]).finish()
}

// Returns false if a check failed.
fn try_batch(edit client: Client, steps: [Text]) -> Bool {
  reply = client.ask(batch(steps))
  if reply.starts_with(`{"error":"check_failed","step":1,`) { return false }
  if not reply.starts_with(accepted) { panic("a batch gave {reply}") }
  true
}

fn add_one(edit client: Client) {
  loop {
    balance = json.parse(client.ask(get_account("c"))).at("row").at("balance").int()
    update = write("update", "accounts", "c", json.object().put("balance", balance + 1).finish())
    if try_batch(edit client, [check_balance("c", "=", balance), update]) { return }
  }
}

fn transfer(edit client: Client) {
  (from, to) = if Random.below(2) == 0 { ("a", "c") } else { ("c", "a") }
  amount = 1 + Random.below(400)
  steps = [
    check_balance(from, ">=", amount),
    increment("accounts", from, -amount),
    increment("accounts", to, amount),
  ]
  _ = try_batch(edit client, steps)
}

fn expect_total(rows: json.Node) {
  balances = rows.items().map(found => found.at("row").at("balance").int())
  if balances.sum() != 805 or balances.any(balance => balance < 0) {
    panic("the balances were {balances}")
  }
}

fn audit(port: net.Port, version: Int, times: Int) {
  var client = speaking(port, version)
  client.confirm(`{"op":"prepare","filter":"f","table":"accounts"}`)
  for _ in 0..times {
    expect_total(json.parse(client.ask(batch([get_account("a"), get_account("c")]))).at("results"))
    client.confirm(`{"op":"open","cursor":"c","filter":"f"}`)
    expect_total(json.parse(client.ask(`{"op":"fetch","cursor":"c"}`)).at("rows"))
    client.confirm(`{"op":"close","cursor":"c"}`)
  }
}

fn check_shared_rows(port: net.Port) {
  first_server = start_server(port)
  create_accounts(port)
  var clients = [1, 1, 5, 5].map(version => speaking(port, version))
  tasks.each(edit clients, (_, client) => for _ in 0..200 { add_one(edit client) })
  expect_reply(edit clients[0], get_account("c"), `{"row":{"name":"Cy Oz","balance":800}}`)

  // The transfers go on until the kill ends their connections.
  _ = tasks.all(
    () => tasks.each(edit clients, (_, client) => {
      loop {
        transfer(edit client) catch listener.EndReason(_) { return }
      }
    }),
    () => {
      audit(port, 5, 200)
      _ = exec.stop(first_server, :kill, 10s)
    },
  )

  second_server = start_server(port)
  for version in [1, 5] { audit(port, version, 1) }
  _ = exec.stop(second_server, :kill, 10s)
}

fn main() {
  port = settings.port("PORT") else panic("PORT isn't set")
  check_batches_fill_memory(port)
  check_largest_batch(port + 1)
  check_shared_rows(port + 2)
  check_closed_sending_side(port + 3)
}
