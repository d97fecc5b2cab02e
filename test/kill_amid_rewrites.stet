// Checks that the built server's data folder stays small while batches rewrite large rows, and that
// a real kill in the midst of that loses nothing.
import exec
import json
import net
import random
import settings
import tasks
import server/listener
import ./clients { accepted, Client, keep_folder_within, kill, signed_in, speaking, start_server }
import ./long_texts { full_text, long_columns, row_of, short_names }
import ./requests { batch, column, create, created, get, increment, migrate, put }

const row_count = 400
const max_folder_size = 470_000_000

shared port Confirmed = Counter { add_one, total }

type Counter { count: Int = 0 }

fn Counter.add_one(edit self) { @count += 1 }
fn Counter.total(self) -> Int { @count }

// Each row takes 40 KB.
fn create_rows(port: net.Port) {
  names = short_names(10)
  columns = [column("n", "int64", "0")] + long_columns(names, :no_default)
  var admin = signed_in(port)
  admin.confirm(migrate(1, "t", create(columns)))

  row = row_of(names, full_text)
  var client = speaking(port, 1)
  for i in 0..row_count { client.confirm(put("t", "k{i}", row), :exactly(created)) }
}

fn increment_100_rows(edit client: Client, edit rng: random.Rng) {
  var keys = List.filled_by(row_count, i => "k{i}")
  rng.shuffle(edit keys)
  steps = keys[..100].map(key => increment("t", key, "n", 1))
  client.confirm(batch(steps), accepted)
}

fn sum_of_rows(port: net.Port) -> Int {
  var client = speaking(port, 1), sum = 0
  for i in 0..row_count {
    sum += json.parse(client.ask(get("t", "k{i}"))).at("row").at("n").int()
  }

  sum
}

fn check_one_client(port: net.Port) {
  var client = speaking(port, 1), rng = random.new(0)
  for _ in 0..300 { increment_100_rows(edit client, edit rng) }
  sum = sum_of_rows(port)
  if sum != 30_000 { panic("300 batches added {sum}") }
}

// Returns how many batches were confirmed before the kill ended the connections.
fn kill_among_eight_clients(port: net.Port, server: exec.Child) -> Int {
  with Confirmed = Counter {} {
    _ = tasks.all(
      () => tasks.map_index(8, number => {
        var client = speaking(port, 1), rng = random.new(u64(number + 1))
        loop {
          increment_100_rows(edit client, edit rng) catch listener.EndReason(reason) {
            if Confirmed.total() < 200 { panic("a connection ended early: {reason}") }
            return
          }

          Confirmed.add_one()
        }
      }),
      () => {
        while Confirmed.total() < 200 and tasks.sleep(1ms) is :woke {}
        kill(server)
      },
    )

    Confirmed.total()
  }
}

fn main() {
  port = settings.port("PORT") else panic("PORT isn't set")
  first_server = start_server(port)
  create_rows(port)
  keep_folder_within(port, max_folder_size, () => {
    check_one_client(port)
    confirmed = 300 + kill_among_eight_clients(port, first_server)

    second_server = start_server(port)
    sum = sum_of_rows(port)
    if sum % 100 != 0 or not (confirmed <= sum / 100 <= confirmed + 8) {
      panic("{confirmed} batches were confirmed, and the rows add up to {sum}")
    }

    kill(second_server)
  })
}
