// Checks batches on the built server, where memory really runs out and a kill is real.
import json
import net
import settings
import tasks
import server/listener
import ./clients { accepted, Client, Expected, kill, signed_in, speaking, start_server }
import ./long_texts { add_long_column, full_text, long_columns, short_names }
import ./requests {
  add, batch, check, check_absent, check_exists, close, column, condition, create, delete, drop,
  fetch, get, increment, insert, migrate, ok, open, prepare, put, split, update, widen,
}

const no_room: Expected = :starting_with(`{"error":"unavailable","message"`)

// ## Large batches

// Version 1 gets the table "long", whose rows take 400 KB if they're left with their defaults.
fn create_long_rows(edit admin: Client) {
  columns = [column("balance", "int32", "0")] + long_columns(short_names(99), :full)
  admin.confirm(migrate(1, "long", create(columns)))
}

fn insert_long_rows(prefix: Str) -> Text {
  batch(List.filled_by(100, i => insert("long", "{prefix}-{i}", `{}`)))
}

// Each of these batches stores 40 MB, so most run out of memory before the store can judge them.
fn check_batches_fill_memory(port: net.Port) {
  server = start_server(port)
  var admin = signed_in(port)
  create_long_rows(edit admin)
  var client = speaking(port, 1)
  client.confirm(insert("long", "b", `{"balance":32760}`))
  replies = tasks.map_index(10, number => {
    var writer = speaking(port, 1)
    writer.ask(insert_long_rows("{number}"))
  })

  if not replies.any(reply => accepted.is_met_by(reply)) { panic("no large batch was accepted") }
  for number, reply in replies {
    is_made = accepted.is_met_by(reply)
    if not is_made and not no_room.is_met_by(reply) { panic("a large batch gave {reply}") }
    checks = List.filled_by(100, i => {
      key = "{number}-{i}"
      if is_made { check_exists("long", key) } else { check_absent("long", key) }
    })

    client.confirm(batch(checks), accepted)
  }

  var count = 0
  while client.ask(insert("long", "{count}", `{}`)) == ok { count += 1 }

  // The store goes by the memory in use before a write, which varies by a few KB. So this leaves it
  // a whole row over the limit, where the last insert may have left it only just over.
  for key in ["0", "1"] { client.confirm(delete("long", key)) }
  inserts = ["0", "1", "extra"].map(key => insert("long", key, `{}`))
  client.confirm(batch(inserts), accepted)

  refused = insert("long", "{count}", `{}`)
  client.confirm(refused, no_room)
  client.confirm(batch([increment("long", "b", "balance", 1), refused]), no_room)
  client.confirm(insert_long_rows("more"), no_room)

  steps = [
    check("long", "b", [condition("balance", "=", "32760")]),
    update("long", "b", `{"balance":32760}`),
    get("long", "b"),
    get("long", "b"),
  ]
  client.confirm(
    batch(steps),
    :starting_with(`{"results":[{"ok":true},{"ok":true},{"row":{"balance":32760,`),
  )
  kill(server)
}

// A row stores its dropped columns too, so these hundred take 140 MB.
fn check_largest_batch(port: net.Port) {
  first_server = start_server(port, "1G")
  var admin = signed_in(port)
  create_long_rows(edit admin)
  for i in 1..=250 {
    admin.confirm(migrate(2 * i, "long", drop("c0")))
    admin.confirm(migrate(2 * i + 1, "long", add_long_column("c0", full_text)))
  }

  var client = speaking(port, 501)
  client.confirm(insert_long_rows("k"), accepted)

  kill(first_server)
  second_server = start_server(port, "1G")
  client = speaking(port, 1)
  checks = List.filled_by(100, i => check_exists("long", "k-{i}"))
  client.confirm(batch(checks), accepted)
  kill(second_server)
}

// These replies could be so large that only some fit in memory at once, and the others have to
// wait.
fn check_closed_sending_side(port: net.Port) {
  server = start_server(port)
  var admin = signed_in(port)
  admin.confirm(migrate(1, "wide", create(long_columns(short_names(100), :null))))
  var reader = speaking(port, 1)
  reader.confirm(insert("wide", "k", `{}`))

  for closes in [false, true] {
    var clients = List.filled_by(20, _ => speaking(port, 1))
    for i, edit client in clients {
      steps = List.filled(3, get("wide", "k")) + [put("wide", "{closes}-{i}", `{}`)]
      client.send(batch(steps))
      if closes { client.close_sending_side() }
    }

    for i, edit client in clients {
      reply = client.read_reply()
      is_refused = closes and reply == `{"error":"unavailable","message":"the server is full"}`
      if not is_refused and not accepted.is_met_by(reply) { panic("a batch gave {reply}") }
      reader.confirm(
        get("wide", "{closes}-{i}"),
        :starting_with(if is_refused { `{"error":"no_row"` } else { `{"row":` }),
      )
    }
  }

  kill(server)
}

// ## Sharing rows

// It has "a" with a balance of 5, and "c" with 0. Versions 1 and 5 have different columns.
fn create_accounts(port: net.Port) {
  var admin = signed_in(port)
  admin.confirm(migrate(1, "accounts", create([
    column("name", "text(20)"),
    column("balance", "int16"),
  ])))
  admin.confirm(migrate(2, "accounts", widen("balance", "int32")))
  admin.confirm(migrate(3, "accounts", split("name", " ", "first", "last")))
  admin.confirm(migrate(4, "accounts", add("email", "text(40)?")))
  admin.confirm(migrate(5, "log", create([column("note", "text(20)")])))

  var client = speaking(port, 1)
  client.confirm(insert("accounts", "a", `{"name":"Al","balance":5}`))
  client.confirm(insert("accounts", "c", `{"name":"Cy Oz","balance":0}`))
}

fn check_balance(key: Str, symbol: Str, value: Int) -> Text {
  check("accounts", key, [condition("balance", symbol, "{value}")])
}

// Returns false if a check failed.
fn try_batch(edit client: Client, steps: [Text]) -> Bool {
  reply = client.ask(batch(steps))
  if reply.starts_with(`{"error":"check_failed","step":1,`) { return false }
  if not accepted.is_met_by(reply) { panic("a batch gave {reply}") }
  true
}

fn add_one(edit client: Client) {
  loop {
    balance = json.parse(client.ask(get("accounts", "c"))).at("row").at("balance").int()
    write_back = update("accounts", "c", json.object().put("balance", balance + 1).finish())
    if try_batch(edit client, [check_balance("c", "=", balance), write_back]) { return }
  }
}

fn transfer(edit client: Client) {
  (from, to) = if Random.below(2) == 0 { ("a", "c") } else { ("c", "a") }
  amount = 1 + Random.below(400)
  steps = [
    check_balance(from, ">=", amount),
    increment("accounts", from, "balance", -amount),
    increment("accounts", to, "balance", amount),
  ]
  _ = try_batch(edit client, steps)
}

fn expect_total(rows: json.Node) {
  balances = rows.items().map(found => found.at("row").at("balance").int())
  if balances.sum() != 805 or balances.any(balance => balance < 0) {
    panic("the balances were {balances}")
  }
}

fn audit(port: net.Port, version: Int, times: Int) {
  var client = speaking(port, version)
  client.confirm(prepare("f", "accounts"))
  for _ in 0..times {
    expect_total(
      json.parse(client.ask(batch([get("accounts", "a"), get("accounts", "c")]))).at("results")
    )
    client.confirm(open("c", "f"))
    expect_total(json.parse(client.ask(fetch("c"))).at("rows"))
    client.confirm(close("c"))
  }
}

fn check_shared_rows(port: net.Port) {
  first_server = start_server(port)
  create_accounts(port)
  var clients = [1, 1, 5, 5].map(version => speaking(port, version))
  tasks.each(edit clients, (_, client) => for _ in 0..200 { add_one(edit client) })
  clients[0].confirm(get("accounts", "c"), :exactly(`{"row":{"name":"Cy Oz","balance":800}}`))

  // The transfers go on until the kill ends their connections.
  _ = tasks.all(
    () => tasks.each(edit clients, (_, client) => {
      loop {
        transfer(edit client) catch listener.EndReason(_) { return }
      }
    }),
    () => {
      audit(port, 5, 200)
      kill(first_server)
    },
  )

  second_server = start_server(port)
  for version in [1, 5] { audit(port, version, 1) }
  kill(second_server)
}

fn main() {
  port = settings.port("PORT") else panic("PORT isn't set")
  check_batches_fill_memory(port)
  check_largest_batch(port + 1)
  check_shared_rows(port + 2)
  check_closed_sending_side(port + 3)
}
