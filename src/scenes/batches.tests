// Batches, which happen whole or not at all.
import json
import tasks
import server/scenarios { power_loss, start }
import /test/requests {
  about, batch, check, close, column, condition, create, delete, drop, fetch, get, increment,
  insert, migrate, ok, open, prepare, results, retire, row_reply, sum_of, update, versions,
}
import ./fixtures { account_ann, balances, expect_bad_step, pay_60, with_accounts }
import ./helpers { become_admin, confirm_migration, error_of, read_row, send, speak, step_of }

with scenarios

test "each step sees what the earlier ones did, and a row that's inserted again is a new one" {
  with_accounts(() => {
    steps = [
      update("accounts", "a", `{"balance":7}`),
      get("accounts", "a"),
      delete("accounts", "a"),
      insert("accounts", "a", `{"name":"Al","balance":5}`),
    ]
    expect send("v1", batch(steps))
      == results([ok, row_reply(`{"name":"Ann Lee","balance":7}`), ok, ok])

    power_loss()
    start([])
    speak("after", 5, ["accounts", "log"])
    expect read_row("after", "accounts", "a")
      == `{"first":"Al","last":null,"balance":5,"email":null}`
  })
}

test "a refused step is named, and undoes the steps before it in every table" {
  with_accounts(() => {
    steps = [
      insert("log", "1", `{"note":"pay"}`),
      delete("accounts", "a"),
      update("accounts", "b", `{"balance":32768}`),
      update("accounts", "b", `{"balance":0}`),
    ]
    expect send("v5", batch(steps))
      == `{"error":"unfaithful","migration":2,"step":3,"message":`
        + `"migration 2 (widen balance to int32) can't carry this write back to version 1"}`
    expect step_of(send("v1", batch(steps))) == ("no_table", 1)
    expect step_of(send("v1", batch([steps[1], get("accounts", "a")]))) == ("no_row", 2)
    expect step_of(send("v5", batch([steps[0], steps[0]]))) == ("exists", 2)

    expect read_row("v5", "accounts", "a") == account_ann
    expect step_of(send("v5", get("log", "1"))) == ("no_row", none)
  })
}

test "a batch needs a version that's served, and at most 100 steps" {
  with_accounts(() => {
    expect send("v5", batch(List.filled(100, get("accounts", "a"))))
      == results(List.filled(100, row_reply(account_ann)))
    expect step_of(send("v5", batch(List.filled(101, get("accounts", "a"))))) == ("limit", none)
    expect step_of(send("v5", batch(List.filled(101, get("pets", "a"))))) == ("limit", none)
    expect step_of(send("stranger", batch([get("accounts", "a")]))) == ("no_version", none)

    expect send("admin", retire(2)) == ok
    expect step_of(send("v1", batch([get("accounts", "a")]))) == ("retired", none)
  })
}

test "two gets of a row with 100 full columns are answered, and a third is refused" {
  with_accounts(() => {
    names = List.filled_by(100, i => "c" + i.zero_pad(2))
    confirm_migration(6, "wide", create(names.map(name => column(name, "text(4096)"))))
    speak("v6", 6, ["accounts", "log", "wide"])
    row = json.encode(Map.of(names, name => (name, "x".repeat(4096))))
    expect send("v6", insert("wide", "k", row)) == ok

    gets = List.filled(3, get("wide", "k"))
    expect send("v6", batch(gets[..2])) == results(List.filled(2, row_reply(row)))
    expect step_of(send("v6", batch(gets))) == ("limit", 3)
    expect step_of(send("v5", batch([get("accounts", "a"), gets[0]]))) == ("no_table", 2)
  })
}

test "a batch with no steps, or a step that isn't one, is a bad request" {
  with_accounts(() => {
    expect step_of(send("v1", each<Text>(batch([]), `{"op":"batch"}`))) == ("bad_request", none)
    expect_bad_step(
      each<Text>(
        versions,
        retire(2),
        batch([get("accounts", "a")]),
        `{"op":"get","table":"accounts"}`,
        about("get", "accounts", "a").put("limit", 1).finish(),
        `"get"`,
      )
    )
  })
}

// ## Races and faults

// Reads the balance of "a" and writes back one more, starting over if another client came between.
fn add_one(connection: Str) {
  loop {
    balance = json.parse(read_row(connection, "accounts", "a")).at("balance").int()
    steps = [
      check("accounts", "a", [condition("balance", "=", "{balance}")]),
      update("accounts", "a", json.object().put("balance", balance + 1).finish()),
    ]
    reply = send(connection, batch(steps))
    if reply == results([ok, ok]) { return }
    expect step_of(reply) == ("check_failed", 1)
  }
}

test "clients in two versions who check what they read lose none of each other's writes" {
  with_accounts(() => {
    for i in 0..2 { speak("client-{i}", 1, ["accounts"]) }
    for i in 2..4 { speak("client-{i}", 5, ["accounts", "log"]) }

    _ = simulate(only: [], () => tasks.map_index(4, i => for _ in 0..2 { add_one("client-{i}") }))
    expect balances("v5") == [108, 32700]
  })
}

fn total_of_page(connection: Str) -> Int {
  expect send(connection, open("c", "f")) == ok
  page = json.parse(send(connection, fetch("c")))
  expect send(connection, close("c")) == ok
  page.at("rows").items().map(found => found.at("row").at("balance").int()).sum()
}

test "of two payments at once only one is made, and no batch or page sees half of it" {
  with_accounts(() => {
    for name in ["payer-0", "payer-1", "scanner"] { speak(name, 1, ["accounts"]) }
    expect send("scanner", prepare("f", "accounts")) == ok
    (replies, batch_totals, page_totals) = simulate(
      only: [],
      () => tasks.all(
        () => tasks.map_index(2, i => error_of(send("payer-{i}", pay_60()))),
        () => List.filled_by(3, _ => balances("v5").sum()),
        () => List.filled_by(2, _ => total_of_page("scanner")),
      ),
    )

    expect replies.sorted() == ["check_failed", "none"]
    expect (batch_totals + page_totals).all(total => total == 32800)
    expect balances("v5") == [40, 32760]
  })
}

test "no migration or retirement comes between a batch's steps" {
  with_accounts(() => {
    become_admin("second admin")
    (reply, migrated, retired) = simulate(
      only: [],
      () => tasks.all(
        () => send("v1", pay_60()),
        () => send("admin", migrate(6, "accounts", drop("balance"))),
        () => send("second admin", retire(2)),
      ),
    )

    expect migrated == ok and retired == ok
    if step_of(reply) == ("retired", none) {
      expect balances("v5") == [100, 32700]
    } else {
      expect reply == results([ok, sum_of(40), sum_of(32760)]) and balances("v5") == [40, 32760]
    }
  })
}

test "whatever fails, a batch happens whole or not at all, and as its reply says" {
  with_accounts(() => {
    steps = [
      increment("accounts", "a", "balance", -60),
      insert("log", "1", `{"note":"pay"}`),
      increment("accounts", "b", "balance", 60),
    ]
    reply = simulate(() => send("v5", batch(steps)))

    // A change whose connection was reset may still be on its way to the disk.
    scenarios.wait(1m)
    speak("old reader", 1, ["accounts"])
    speak("new reader", 5, ["accounts", "log"])
    is_made = read_row("new reader", "log", "1") != "no_row"
    for reader in ["old reader", "new reader"] {
      expect balances(reader) == if is_made { [40, 32760] } else { [100, 32700] }
    }

    if reply == results([sum_of(40), ok, sum_of(32760)]) {
      expect is_made
    } else if reply != "" and step_of(reply) != ("unknown", none) {
      expect step_of(reply) == ("unavailable", none) and not is_made
    }
  })
}

// A batch that only reads runs after writes that may not be on disk yet.
test "whatever fails, a write that a batch has shown is kept" {
  with_accounts(() => {
    (_, shown) = simulate(
      () => tasks.all(() => send("v1", pay_60()), () => send("v5", batch([get("accounts", "a")])))
    )

    speak("reader", 5, ["accounts", "log"])
    if shown.contains(`"balance":40`) { expect balances("reader") == [40, 32760] }
  })
}
