// Checks the built server with hundreds of clients at once. They read the widest row, insert rows
// that have to survive a real kill, and fill its memory.
import exec
import json
import net
import settings
import tasks
import ./clients { Client, kill, signed_in, speaking, start_server }
import ./long_texts { escaped_text, full_text, long_columns, row_of, text_size, widest_names }
import ./requests {
  batch, column, condition, create, delete, fetch, get, insert, migrate, ok, open, prepare,
  row_reply, split, update,
}

// It has the most columns, the longest names, and the longest texts with every byte escaped.
fn check_widest_row(port: net.Port, edit admin: Client) {
  admin.confirm(migrate(1, "wide", create(long_columns(widest_names, :no_default))))

  row = row_of(widest_names, escaped_text)
  var client = speaking(port, 1)
  client.confirm(insert("wide", "k", row))
  client.confirm(update("wide", "k", row))
  client.confirm(get("wide", "k"), :exactly(row_reply(row)))
  client.confirm(" ".repeat((4 << 20) + 1), :starting_with(`{"error":"limit"`))
}

// Together, these replies are several times the server's memory.
fn read_widest_row_at_once(port: net.Port) {
  var clients = List.filled_by(300, _ => speaking(port, 1))
  for edit client in clients {
    client.confirm(prepare("f", "wide"))
    client.confirm(open("c", "f"))
  }

  reads = [get("wide", "k"), fetch("c"), batch([get("wide", "k"), get("wide", "k")])]
  tasks.each(edit clients, (i, client) => {
    reply = client.ask(reads[i % 3])
    if reply.size < 100 * text_size * 6 { panic("a large read gave {reply.first_bytes(200)}") }
  })
}

// 100 clients insert 100 people each, half of them on each side of a split.
fn insert_people(port: net.Port, edit admin: Client) {
  admin.confirm(migrate(2, "people", create([column("name", "text(40)")])))
  admin.confirm(migrate(3, "people", split("name", " ", "first", "last")))
  _ = tasks.map_index(100, number => {
    is_old = number % 2 == 0
    var client = speaking(port, if is_old { 2 } else { 3 })
    row = if is_old { `{"name":"Ann Lee"}` } else { `{"first":"Ann","last":"Lee"}` }
    for i in 0..100 { client.confirm(insert("people", "{number}-{i}", row)) }
  })
}

fn count_lees(port: net.Port) -> Int {
  var client = speaking(port, 3), count = 0
  client.confirm(prepare("f", "people", [condition("last", "=", `"Lee"`)]))
  client.confirm(open("c", "f"))
  loop {
    page = json.parse(client.ask(fetch("c", 1_000)))
    count += page.at("rows").items().count()
    if page.at("done").bool() { return count }
  }
}

// Rows can still be read, written back and deleted once there's no memory for more.
fn check_full_server(port: net.Port, edit admin: Client) {
  admin.confirm(migrate(4, "notes", create(long_columns(["a"], :full))))
  _ = tasks.map_index(100, number => {
    var client = speaking(port, 4), count = 0
    loop {
      reply = client.ask(insert("notes", "{number}-{count}", `{}`))
      if reply.starts_with(`{"error":"unavailable"`) { return }
      if reply != ok { panic("an insert gave {reply}") }
      count += 1
    }
  })

  var client = speaking(port, 4)
  client.confirm(prepare("f", "notes"))
  client.confirm(open("c", "f"))
  page = json.parse(client.ask(fetch("c")))
  if page.at("rows").items().count() != 100 { panic("a full server didn't give a page") }
  client.confirm(update("notes", "0-0", row_of(["a"], full_text)))
  client.confirm(delete("notes", "0-0"))
}

fn main() {
  port = settings.port("PORT") else panic("PORT isn't set")
  first_server = start_server(port)
  var admin = signed_in(port)
  check_widest_row(port, edit admin)
  read_widest_row_at_once(port)
  insert_people(port, edit admin)

  kill(first_server)
  second_server = start_server(port)
  if count_lees(port) != 10_000 { panic("a confirmed row was lost") }
  admin = signed_in(port)
  check_full_server(port, edit admin)
  if exec.stop(second_server, :term, 10s) is not :exited(0) {
    panic("the server didn't stop cleanly")
  }
}
