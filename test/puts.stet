// Checks puts on the built server, with clients that really race, the largest rows and a real kill.
import net
import settings
import tasks
import ./clients { Client, kill, signed_in, speaking, start_server }
import ./long_texts { escaped_text, full_text, long_columns, row_of, widest_names }
import ./requests {
  batch, column, create, created, get, migrate, put, rename, replaced, results, retire, row_reply,
  split, widen,
}

fn expect_row(edit client: Client, table: Str, key: Str, row: Str) {
  client.confirm(get(table, key), :exactly(row_reply(row)))
}

// This registers versions 1 to 4.
fn create_people(edit admin: Client) {
  admin.confirm(migrate(1, "people", create([
    column("name", "text(20)"),
    column("visits", "int16", "0"),
    column("note", "text(20)?"),
  ])))
  admin.confirm(migrate(2, "people", widen("visits", "int32")))
  admin.confirm(migrate(3, "people", split("name", " ", "first", "last")))
  admin.confirm(migrate(4, "people", rename("note", "remark")))
}

// Four clients each put all of the keys. Returns each client's replies.
fn put_at_once(port: net.Port, keys: [Text]) -> List<List<Text>> {
  tasks.map([1, 1, 4, 4], version => {
    var client = speaking(port, version)
    row = if version == 1 { `{"name":"Di Wu"}` } else { `{"first":"Di","last":"Wu"}` }
    keys.map(key => client.ask(put("people", key, row)))
  })
}

fn check_races(port: net.Port) {
  keys = List.filled_by(200, i => "r{i + 1}")
  first_round = put_at_once(port, keys)
  for i, key in keys {
    replies = first_round.map(of_client => of_client[i]).sorted()
    if replies != [replaced, replaced, replaced, created] { panic("{key} gave {replies}") }
  }

  var reader = speaking(port, 1)
  (_, second_round) = tasks.all(
    () => for key in keys {
      expect_row(edit reader, "people", key, `{"name":"Di Wu","visits":0,"note":null}`)
    },
    () => put_at_once(port, keys),
  )
  if second_round.any(replies => replies.any(reply => reply != replaced)) {
    panic("a put didn't replace a row that was there")
  }
}

// It has the most columns, the longest names, and the longest texts with every byte escaped.
fn check_widest_rows(port: net.Port, edit admin: Client) {
  admin.confirm(migrate(5, "wide", create(long_columns(widest_names, :full))))

  row = row_of(widest_names, escaped_text)
  var client = speaking(port, 5)
  for reply in [created, replaced] { client.confirm(put("wide", "0", row), :exactly(reply)) }
  expect_row(edit client, "wide", "0", row)

  steps = List.filled_by(100, i => put("wide", "{i}", `{}`))
  client.confirm(batch(steps), :exactly(results([Text(replaced)] + List.filled(99, Text(created)))))
  expect_row(edit client, "wide", "0", row_of(widest_names, full_text))

  changed = row_of(widest_names[..1], "y")
  replacements = List.filled_by(100, i => put("wide", "{i}", changed))
  client.confirm(batch(replacements), :exactly(results(List.filled(100, Text(replaced)))))
}

fn main() {
  port = settings.port("PORT") else panic("PORT isn't set")
  first_server = start_server(port)
  var admin = signed_in(port)
  create_people(edit admin)
  check_races(port)
  check_widest_rows(port, edit admin)

  admin.confirm(retire(2))
  var client = speaking(port, 4)
  client.confirm(put("people", "r1", `{"first":"Bo","visits":40000}`), :exactly(replaced))
  kill(first_server)

  second_server = start_server(port)
  client = speaking(port, 2)
  expect_row(edit client, "people", "r1", `{"name":"Bo","visits":40000,"note":null}`)
  kill(second_server)
}
