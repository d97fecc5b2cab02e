// Checks that whatever keeps rewriting the built server's data, it's never refused, and the data
// folder stays within twelve times the size of the rows plus 256 MB.
import io
import json
import net
import random
import settings
import tasks
import ./clients {
  Client, folder_size, keep_folder_within, kill, signed_in, speaking, start_server,
}
import ./long_texts { add_long_column, full_text, text_size }
import ./requests {
  add, batch, column, create, delete, drop, increment, insert, migrate, put, rename, update,
}

// Each load rewrites this much, which is enough to pass the bound if no room is won back.
const load_size = 300_000_000

type Rewrite = increment | update | put | move | restore | add_and_drop | rename

// Each client has `steps` rows of its own, and rewrites them all in each request.
data Load { rewrite: Rewrite, texts: Int, steps: Int, clients: Int }

fn Load.request_size(self) -> Int { @steps * @texts * text_size }

fn max_folder_size(rows_size: Int) -> Int { 12 * rows_size + 256_000_000 }

// Gives the table "t" rows that store this many full texts, and returns the newest version. Those
// that don't fit in one version are dropped, since a row stores them even so.
fn create_table(port: net.Port, texts: Int) -> Int {
  var admin = signed_in(port), version = 0
  var changes: List<Text> = [create([column("n", "int64")])]
  for i in 0..texts {
    changes.push(add_long_column("c{i}", full_text))
    if i >= 98 { changes.push(drop("c{i}")) }
  }

  for change in changes {
    version += 1
    admin.confirm(migrate(version, "t", change))
  }

  version
}

// A single step is sent as a request of its own, if it can be.
fn send_steps(edit client: Client, steps: [Text]) {
  request = if steps is [step] and not step.contains("increment") { step } else { batch(steps) }
  reply = client.ask(request)
  if reply.starts_with(`{"error"`) { panic("{request.first_bytes(100)} gave {reply}") }
}

fn row_with(n: Int) -> Text { json.object().put("n", n).finish() }

fn steps_for(rewrite: Rewrite, key: Str, round: Int) -> List<Text> {
  match rewrite {
    :increment => [increment("t", key, "n", 1)]
    :update => [update("t", key, row_with(round))]
    :put => [put("t", key, row_with(round))]
    :move => {
      (from, to) = if round % 2 == 1 { ("", "'") } else { ("'", "") }
      [delete("t", key + from), insert("t", key + to, row_with(round))]
    }
    :restore => [update("t", key, row_with(round)), update("t", key, row_with(0))]
    :add_and_drop | :rename => panic("a migration isn't a step")
  }
}

// A migration may save all of its table's defaults again.
fn keep_migrating(port: net.Port, rewrite: Rewrite, newest: Int, rounds: Int) {
  var admin = signed_in(port)
  changes = if rewrite is :rename {
    [rename("n", "m"), rename("m", "n")]
  } else {
    [add("flag", "bool?"), drop("flag")]
  }

  for round in 0..rounds {
    admin.confirm(migrate(newest + 1 + round, "t", changes[round % 2]))
  }
}

fn check_load(port: net.Port, load: Load) {
  Log.line("{load}")
  server = start_server(port)
  newest = create_table(port, load.texts)
  rows_size = load.clients * load.request_size()
  rounds = load_size / rows_size
  keep_folder_within(port, max_folder_size(rows_size), () => {
    _ = tasks.map_index(load.clients, number => {
      var client = speaking(port, newest)
      keys = List.filled_by(load.steps, i => "{number}-{i}")
      send_steps(edit client, keys.map(key => insert("t", key, row_with(0))))
      if load.rewrite is :add_and_drop | :rename {
        return keep_migrating(port, load.rewrite, newest, rounds)
      }

      for round in 1..=rounds {
        send_steps(edit client, keys.flat_map(key => steps_for(load.rewrite, key, round)))
      }
    })
  })

  kill(server)
  io.remove_tree("data-{port}")
}

// Its requests rewrite about this many bytes each, and its rows take about 8 MB at most.
fn draw_load(edit rng: random.Rng, rewrite: Rewrite, request_size: Int) -> Load {
  steps = 1 + rng.below(min(50, request_size / text_size))
  texts = request_size / text_size / steps
  Load { rewrite, texts, steps, clients: 1 + rng.below(8_000_000 / request_size) }
}

// The bound follows the rows down, with no later write to prompt it.
fn check_deletes(port: net.Port) {
  server = start_server(port, "1G")
  var client = speaking(port, create_table(port, 98))
  batches = List.filled_by(8, i => List.filled_by(100, j => "{i}-{j}"))
  for keys in batches {
    send_steps(edit client, keys.map(key => insert("t", key, row_with(0))))
  }

  for keys in batches { send_steps(edit client, keys.map(key => delete("t", key))) }

  started = Clock.monotonic()
  while folder_size(port) > max_folder_size(0) {
    if Clock.monotonic() - started > 30s { panic("with no rows, {folder_size(port)} bytes stayed") }
    _ = tasks.sleep(10ms)
  }

  kill(server)
}

fn main() {
  port = settings.port("PORT") else panic("PORT isn't set")
  var rng = random.new(1)
  for rewrite in [Rewrite.increment, :update, :put, :move] {
    for request_size in [20_000 + rng.below(300_000), 1_000_000 + rng.below(3_000_000)] {
      check_load(port, draw_load(edit rng, rewrite, request_size))
    }
  }

  for rewrite in [Rewrite.update, :restore, :add_and_drop, :rename] {
    check_load(port, Load { rewrite, texts: 400, steps: 1, clients: 1 })
  }

  check_deletes(port)
}
