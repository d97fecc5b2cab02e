// Checks that whatever keeps rewriting the built server's data, it's never refused, and the data
// folder stays within twelve times the size of the rows plus 256 MB.
import io
import json
import net
import random
import settings
import tasks
import ./clients {
  accepted, Client, folder_size, keep_folder_within, kill, signed_in, speaking, start_server,
}
import ./long_texts { add_long_column, full_text, text_size }
import ./requests {
  add, batch, column, create, delete, drop, increment, insert, migrate, put, rename, replaced,
  update,
}

// Each load rewrites this much, which is enough to pass the bound if no room is won back.
const load_size = 300_000_000

type RowChange = increment | update | put | move | restore
type SchemaChange = add_and_drop | rename
type Rewrite = rows(RowChange) | schema(SchemaChange)

// Each client has `steps` rows of its own, and rewrites them all in each request.
data Load { rewrite: Rewrite, texts: Int, steps: Int, clients: Int }

fn Load.request_size(self) -> Int { @steps * @texts * text_size }

fn max_folder_size(rows_size: Int) -> Int { 12 * rows_size + 256_000_000 }

// Gives the table "t" rows that store this many full texts, and returns the newest version. Those
// that don't fit in one version are dropped, since a row stores them even so.
fn create_table(port: net.Port, texts: Int) -> Int {
  var admin = signed_in(port), version = 0
  var changes: List<Text> = [create([column("n", "int64")])]
  for i in 0..texts {
    changes.push(add_long_column("c{i}", full_text))
    if i >= 98 { changes.push(drop("c{i}")) }
  }

  for change in changes {
    version += 1
    admin.confirm(migrate(version, "t", change))
  }

  version
}

fn row_with(n: Int) -> Text { json.object().put("n", n).finish() }

fn steps_for(change: RowChange, key: Str, round: Int) -> List<Text> {
  match change {
    :increment => [increment("t", key, "n", 1)]
    :update => [update("t", key, row_with(round))]
    :put => [put("t", key, row_with(round))]
    :move => {
      (from, to) = if round % 2 == 1 { ("", "'") } else { ("'", "") }
      [delete("t", key + from), insert("t", key + to, row_with(round))]
    }
    :restore => [update("t", key, row_with(round)), update("t", key, row_with(0))]
  }
}

// A single write is sent as a request of its own, here and in `keep_writing`.
fn insert_rows(edit client: Client, keys: [Text]) {
  steps = keys.map(key => insert("t", key, row_with(0)))
  if steps is [step] { client.confirm(step) } else { client.confirm(batch(steps), accepted) }
}

fn keep_writing(edit client: Client, change: RowChange, keys: [Text], rounds: Int) {
  for round in 1..=rounds {
    steps = keys.flat_map(key => steps_for(change, key, round))
    match (change, steps[..]) {
      (:update, [step]) => client.confirm(step)
      (:put, [step]) => client.confirm(step, :exactly(replaced))
      else => client.confirm(batch(steps), accepted)
    }
  }
}

// A migration may save all of its table's defaults again.
fn keep_migrating(port: net.Port, change: SchemaChange, newest: Int, rounds: Int) {
  var admin = signed_in(port)
  changes = match change {
    :add_and_drop => [add("flag", "bool?"), drop("flag")]
    :rename => [rename("n", "m"), rename("m", "n")]
  }

  for round in 0..rounds {
    admin.confirm(migrate(newest + 1 + round, "t", changes[round % 2]))
  }
}

fn check_load(port: net.Port, load: Load) {
  Log.line("{load}")
  server = start_server(port)
  newest = create_table(port, load.texts)
  rows_size = load.clients * load.request_size()
  rounds = load_size / rows_size
  keep_folder_within(port, max_folder_size(rows_size), () => {
    _ = tasks.map_index(load.clients, number => {
      var client = speaking(port, newest)
      keys = List.filled_by(load.steps, i => "{number}-{i}")
      insert_rows(edit client, keys)
      match load.rewrite {
        :rows(change) => keep_writing(edit client, change, keys, rounds)
        :schema(change) => keep_migrating(port, change, newest, rounds)
      }
    })
  })

  kill(server)
  io.remove_tree("data-{port}")
}

// Its requests rewrite about this many bytes each, and its rows take about 8 MB at most.
fn draw_load(edit rng: random.Rng, rewrite: Rewrite, request_size: Int) -> Load {
  steps = 1 + rng.below(min(50, request_size / text_size))
  texts = request_size / text_size / steps
  Load { rewrite, texts, steps, clients: 1 + rng.below(8_000_000 / request_size) }
}

// The bound follows the rows down, with no later write to prompt it.
fn check_deletes(port: net.Port) {
  server = start_server(port, "1G")
  var client = speaking(port, create_table(port, 98))
  batches = List.filled_by(8, i => List.filled_by(100, j => "{i}-{j}"))
  for keys in batches { insert_rows(edit client, keys) }
  for keys in batches {
    client.confirm(batch(keys.map(key => delete("t", key))), accepted)
  }

  started = Clock.monotonic()
  while folder_size(port) > max_folder_size(0) {
    if Clock.monotonic() - started > 30s { panic("with no rows, {folder_size(port)} bytes stayed") }
    _ = tasks.sleep(10ms)
  }

  kill(server)
}

fn main() {
  port = settings.port("PORT") else panic("PORT isn't set")
  var rng = random.new(1)
  for change in [RowChange.increment, :update, :put, :move] {
    for request_size in [20_000 + rng.below(300_000), 1_000_000 + rng.below(3_000_000)] {
      check_load(port, draw_load(edit rng, :rows(change), request_size))
    }
  }

  for rewrite in [
    Rewrite.rows(:update),
    :rows(:restore),
    :schema(:add_and_drop),
    :schema(:rename),
  ] {
    check_load(port, Load { rewrite, texts: 400, steps: 1, clients: 1 })
  }

  check_deletes(port)
}
