// Checks that the defaults of columns which a scan doesn't use don't slow it, on the built server.
import json
import net
import settings
import tasks
import ./clients { kill, signed_in, speaking, start_server }
import ./long_texts { add_long_column, full_text, text_size }
import ./requests { column, condition, create, fetch, insert, migrate, open, prepare }

// Version 1 gets 300,000 rows, and the next 98 each add a column with a default of this size.
fn fill_and_add_columns(port: net.Port, default_size: Size) {
  var admin = signed_in(port)
  admin.confirm(migrate(1, "items", create([column("name", "text(40)"), column("n", "int32")])))
  _ = tasks.map_index(200, number => {
    var client = speaking(port, 1)
    for i in 0..1_500 {
      row = json.object().put("name", "item").put("n", i).finish()
      client.confirm(insert("items", "{number}-{i}", row))
    }
  })

  for version in 2..=99 {
    admin.confirm(
      migrate(version, "items", add_long_column("c{version}", full_text[..default_size]))
    )
  }
}

fn time_empty_scan(port: net.Port, version: Int) -> Duration {
  var client = speaking(port, version)
  client.confirm(prepare("f", "items", [condition("n", "=", "-1")]))
  client.confirm(open("c", "f"))
  started = Clock.monotonic()
  client.confirm(fetch("c"), :exactly(`{"rows":[],"done":true}`))
  Clock.monotonic() - started
}

// The two servers take turns, and each is judged by its best time, since the machine may be busy.
fn check_scan_ignores_defaults(short_port: net.Port, long_port: net.Port) {
  servers = [start_server(short_port), start_server(long_port)]
  _ = tasks.all(
    () => fill_and_add_columns(short_port, 1),
    () => fill_and_add_columns(long_port, text_size),
  )
  for version in [1, 99] {
    var short = forever, long = forever
    for _ in 0..5 {
      short = min(short, time_empty_scan(short_port, version))
      long = min(long, time_empty_scan(long_port, version))
    }

    if long > short * 3 {
      panic("version {version}'s scan took {long} with long defaults, and {short} with short ones")
    }
  }

  for server in servers { kill(server) }
}

fn main() {
  port = settings.port("PORT") else panic("PORT isn't set")
  check_scan_ignores_defaults(port, port + 1)
}
