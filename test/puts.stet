// Checks puts on the built server, with clients that really race, the largest rows and a real kill.
import exec
import json
import net
import settings
import tasks
import ./clients { about, batch, Client, migration, signed_in, speaking, start_server, write }

const created: Str = `{"created":true}`
const replaced: Str = `{"created":false}`

fn expect_row(edit client: Client, table: Str, key: Str, row: Str) {
  client.confirm(about("get", table, key).finish(), `{"row":` + row + "}")
}

// This registers versions 1 to 4.
fn create_people(edit admin: Client) {
  changes = [
    `{"kind":"create","columns":[{"name":"name","type":"text(20)"},`
      + `{"name":"visits","type":"int16","default":0},{"name":"note","type":"text(20)?"}]}`,
    `{"kind":"widen","column":"visits","to":"int32"}`,
    `{"kind":"split","column":"name","at":" ","into":["first","last"]}`,
    `{"kind":"rename","column":"note","to":"remark"}`,
  ]
  for i, change in changes { admin.confirm(migration(i + 1, "people", change)) }
}

// Four clients each put all of the keys. Returns each client's replies.
fn put_at_once(port: net.Port, keys: [Text]) -> List<List<Text>> {
  tasks.map([1, 1, 4, 4], version => {
    var client = speaking(port, version)
    row = if version == 1 { `{"name":"Di Wu"}` } else { `{"first":"Di","last":"Wu"}` }
    keys.map(key => client.ask(write("put", "people", key, row)))
  })
}

fn check_races(port: net.Port) {
  keys = List.filled_by(200, i => "r{i + 1}")
  first_round = put_at_once(port, keys)
  for i, key in keys {
    replies = first_round.map(of_client => of_client[i]).sorted()
    if replies != [replaced, replaced, replaced, created] { panic("{key} gave {replies}") }
  }

  var reader = speaking(port, 1)
  (_, second_round) = tasks.all(
    () => for key in keys {
      expect_row(edit reader, "people", key, `{"name":"Di Wu","visits":0,"note":null}`)
    },
    () => put_at_once(port, keys),
  )
  if second_round.any(replies => replies.any(reply => reply != replaced)) {
    panic("a put didn't replace a row that was there")
  }
}

// It has the most columns, the longest names, and the longest texts with every byte escaped.
fn check_widest_rows(port: net.Port, edit admin: Client) {
  names = List.filled_by(100, i => i.zero_pad(64))
  default = "x".repeat(4096)
  columns = names.map(name => {
    json.object().put("name", name).put("type", "text(4096)").put("default", default).finish()
  })

  admin.confirm(migration(5, "wide", `{"kind":"create","columns":[` + columns.join(",") + "]}"))

  row = json.encode(Map.of(names, name => (name, "\u{1}".repeat(4096))))
  var client = speaking(port, 5)
  for reply in [created, replaced] { client.confirm(write("put", "wide", "0", row), reply) }
  expect_row(edit client, "wide", "0", row)

  steps = List.filled_by(100, i => write("put", "wide", "{i}", `{}`))
  client.confirm(batch(steps), `{"results":[` + replaced + ",{created}".repeat(99) + "]}")
  expect_row(edit client, "wide", "0", json.encode(Map.of(names, name => (name, default))))

  changed = json.object().put(names[0], "y").finish()
  replacements = List.filled_by(100, i => write("put", "wide", "{i}", changed))
  client.confirm(batch(replacements), `{"results":[` + replaced + ",{replaced}".repeat(99) + "]}")
}

fn main() {
  port = settings.port("PORT") else panic("PORT isn't set")
  first_server = start_server(port)
  var admin = signed_in(port)
  create_people(edit admin)
  check_races(port)
  check_widest_rows(port, edit admin)

  admin.confirm(`{"op":"retire","before":2}`)
  var client = speaking(port, 4)
  client.confirm(write("put", "people", "r1", `{"first":"Bo","visits":40000}`), replaced)
  _ = exec.stop(first_server, :kill, 10s)

  second_server = start_server(port)
  client = speaking(port, 2)
  expect_row(edit client, "people", "r1", `{"name":"Bo","visits":40000,"note":null}`)
  _ = exec.stop(second_server, :kill, 10s)
}
