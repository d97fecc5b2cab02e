// These tests run the real main on a simulated network, disk and clock.
import json
import tasks
import server/scenarios { checkpoint, power_loss, send_sigterm, set_disk_fault, start }
import /test/requests {
  about, add, admin_token, batch, check, check_absent, check_exists, close, column, condition,
  create, created, delete, drop, fetch, get, increment, insert, migrate, ok, open, prepare, put,
  replaced, results, retire, row_reply, sign_in, sum_of, update, versions,
}
import ./scenes/fixtures {
  account_ann, add_email, balances, create_people, drop_a_widened_column, expect_bad_step, pay_60,
  visitor_ann, with_accounts, with_visitors,
}
import ./scenes/helpers {
  become_admin, blame_of, confirm_migration, error_of, read_row, send, speak, step_of,
}

with scenarios

const server_settings: List<Text> = ["ADMIN_TOKEN={admin_token}", "--listen", "127.0.0.1:8090"]

// Its data folder starts with these files, and the connection "admin" is signed in.
pub fn with_server(files: [(Str, [u8])] = [], scenario: fn()) {
  scenarios.run(main, settings: server_settings, files: files, () => {
    become_admin("admin")
    scenario()
  })
}

fn main_with_little_slack() -> u8 {
  run(space.Limits { max_small_write: 100, slack: 0 }) catch e {
    Log.line("{e}")
    return 1
  }

  0
}

// On this server a write of over 100 bytes is large, and few rewrites make the log overdue.
pub fn with_little_slack(scenario: fn()) {
  scenarios.run(main_with_little_slack, settings: server_settings, () => {
    become_admin("admin")
    scenario()
  })
}

test "the server doesn't start with a token of 15 bytes, and does with one of 16" {
  with_server(() => {
    drop_a_widened_column()
    send_sigterm()

    since = checkpoint()
    start(["ADMIN_TOKEN={admin_token[..15]}"])
    expect since.exit_codes() == [2]
    expect not since.output().contains("listening")

    start(["ADMIN_TOKEN={admin_token[..16]}"])
    expect send("owner", sign_in(admin_token[..16])) == ok
    speak("reader", 2, ["stock"])
    expect read_row("reader", "stock", "a") == `{"item":"nut","n":1000}`
  })
}

test "a token needs 16 bytes, and with fewer the server says so, hides it, and touches nothing" {
  secret = each("7", "é", "😀").repeat(each(0..=17))
  scenarios.run(main, autostart: false, () => {
    since = checkpoint()
    start(["ADMIN_TOKEN={secret}", "--listen", "127.0.0.1:8090"])
    if secret.size >= 16 {
      expect send("owner", sign_in(secret)) == ok
      return
    }

    expect since.exit_codes() == [2] and since.output() == ""
    expect since.was_logged("at least 16 bytes")
    expect secret.is_empty() or not since.was_logged(secret)
    expect scenarios.main_host().edit_disk(disk => disk.changes_tried) == 0
  })
}

test "a shutdown doesn't wait for an idle client" {
  with_server(() => {
    confirm_migration(1, "people", create_people)
    since = checkpoint()
    send_sigterm()
    expect since.exit_codes() == [0]
    expect checkpoint().at - since.at < 1000
  })
}

// ## Batches

test "each step sees what the earlier ones did, and a row that's inserted again is a new one" {
  with_accounts(() => {
    steps = [
      update("accounts", "a", `{"balance":7}`),
      get("accounts", "a"),
      delete("accounts", "a"),
      insert("accounts", "a", `{"name":"Al","balance":5}`),
    ]
    expect send("v1", batch(steps))
      == results([ok, row_reply(`{"name":"Ann Lee","balance":7}`), ok, ok])

    power_loss()
    start([])
    speak("after", 5, ["accounts", "log"])
    expect read_row("after", "accounts", "a")
      == `{"first":"Al","last":null,"balance":5,"email":null}`
  })
}

test "a refused step is named, and undoes the steps before it in every table" {
  with_accounts(() => {
    steps = [
      insert("log", "1", `{"note":"pay"}`),
      delete("accounts", "a"),
      update("accounts", "b", `{"balance":32768}`),
      update("accounts", "b", `{"balance":0}`),
    ]
    expect send("v5", batch(steps))
      == `{"error":"unfaithful","migration":2,"step":3,"message":`
        + `"migration 2 (widen balance to int32) can't carry this write back to version 1"}`
    expect step_of(send("v1", batch(steps))) == ("no_table", 1)
    expect step_of(send("v1", batch([steps[1], get("accounts", "a")]))) == ("no_row", 2)
    expect step_of(send("v5", batch([steps[0], steps[0]]))) == ("exists", 2)

    expect read_row("v5", "accounts", "a") == account_ann
    expect step_of(send("v5", get("log", "1"))) == ("no_row", none)
  })
}

test "a batch needs a version that's served, and at most 100 steps" {
  with_accounts(() => {
    expect send("v5", batch(List.filled(100, get("accounts", "a"))))
      == results(List.filled(100, row_reply(account_ann)))
    expect step_of(send("v5", batch(List.filled(101, get("accounts", "a"))))) == ("limit", none)
    expect step_of(send("v5", batch(List.filled(101, get("pets", "a"))))) == ("limit", none)
    expect step_of(send("stranger", batch([get("accounts", "a")]))) == ("no_version", none)

    expect send("admin", retire(2)) == ok
    expect step_of(send("v1", batch([get("accounts", "a")]))) == ("retired", none)
  })
}

test "two gets of a row with 100 full columns are answered, and a third is refused" {
  with_accounts(() => {
    names = List.filled_by(100, i => "c" + i.zero_pad(2))
    confirm_migration(6, "wide", create(names.map(name => column(name, "text(4096)"))))
    speak("v6", 6, ["accounts", "log", "wide"])
    row = json.encode(Map.of(names, name => (name, "x".repeat(4096))))
    expect send("v6", insert("wide", "k", row)) == ok

    gets = List.filled(3, get("wide", "k"))
    expect send("v6", batch(gets[..2])) == results(List.filled(2, row_reply(row)))
    expect step_of(send("v6", batch(gets))) == ("limit", 3)
    expect step_of(send("v5", batch([get("accounts", "a"), gets[0]]))) == ("no_table", 2)
  })
}

test "a batch with no steps, or a step that isn't one, is a bad request" {
  with_accounts(() => {
    expect step_of(send("v1", each<Text>(batch([]), `{"op":"batch"}`))) == ("bad_request", none)
    expect_bad_step(
      each<Text>(
        versions,
        retire(2),
        batch([get("accounts", "a")]),
        `{"op":"get","table":"accounts"}`,
        about("get", "accounts", "a").put("limit", 1).finish(),
        `"get"`,
      )
    )
  })
}

// ## Checks

fn check_name(name: Str) -> Text {
  check("accounts", "a", [condition("name", "=", json.quote(name))])
}

test "a check fails on a change that its version can see, and on no other" {
  with_accounts(() => {
    expect send("v5", update("accounts", "a", `{"email":"ann@example.org"}`)) == ok
    rename = batch([check_name("Ann Lee"), update("accounts", "a", `{"name":"Ann Ng"}`)])
    expect send("v1", rename) == results([ok, ok])
    expect read_row("v5", "accounts", "a")
      == `{"first":"Ann","last":"Ng","balance":100,"email":"ann@example.org"}`

    expect send("v5", update("accounts", "a", `{"last":"Wu"}`)) == ok
    expect step_of(send("v1", batch([check_name("Ann Ng")]))) == ("check_failed", 1)
    expect send("v5", batch([check("accounts", "b", [condition("email", "=", "null")])]))
      == results([ok])
  })
}

test "a condition that prepare would refuse gets the same error, even if the row is missing" {
  with_accounts(() => {
    (wrong, error) = each<(Text, Text)>(
      (condition("email", "=", `"x"`), "no_column"),
      (condition("balance", "=", `"1"`), "bad_value"),
      (condition("balance", "starts_with", "1"), "bad_value"),
    )
    conditions = [condition("balance", "<", "0"), wrong]
    for key in ["a", "zz"] {
      expect step_of(send("v1", batch([check("accounts", key, conditions)]))) == (error, 1)
    }

    absent_log = check_absent("log", "1")
    expect step_of(send("v1", batch([absent_log]))) == ("no_table", 1)
  })
}

test "a check may have 100 conditions, and each of them counts" {
  with_accounts(() => {
    most = List.filled(99, condition("balance", "<", "100000"))
    met = most + [condition("balance", "=", "100")]
    expect send("v1", batch([check("accounts", "a", met)])) == results([ok])
    expect step_of(send("v1", batch([check("accounts", "b", met)]))) == ("check_failed", 1)
    expect step_of(send("v1", batch([check("accounts", "a", met + [most[0]])]))) == ("limit", 1)
  })
}

test "a check can require that a row is absent, or just that it exists" {
  with_accounts(() => {
    steps = [
      check_absent("accounts", "c"),
      insert("accounts", "c", `{"name":"Cy Oz","balance":0}`),
      delete("accounts", "a"),
      insert("accounts", "a", `{"name":"Al","balance":5}`),
      check_exists("accounts", "zz"),
    ]
    expect step_of(send("v1", batch(steps))) == ("check_failed", 5)
    expect read_row("v5", "accounts", "c") == "no_row"
    expect read_row("v5", "accounts", "a") == account_ann

    expect send("v1", batch(steps[..4])) == results([ok, ok, ok, ok])
    expect read_row("v5", "accounts", "a") == `{"first":"Al","last":null,"balance":5,"email":null}`
    expect step_of(send("v1", batch(steps[..4]))) == ("check_failed", 1)
    expect send("v1", batch([check_exists("accounts", "c"), check("accounts", "c", [])]))
      == results([ok, ok])
  })
}

test "a check with a param or a wrong absent is a bad request, and so is one outside a batch" {
  with_accounts(() => {
    expect error_of(send("v1", check("accounts", "a", []))) == "bad_request"
    expect_bad_step(
      each<Text>(
        check("accounts", "a", [`{"column":"balance","is":"=","param":"p"}`]),
        check("accounts", "a", [`{"column":"balance","is":"=","value":1,"param":"p"}`]),
        check("accounts", "a", [`{"column":"balance","is":"="}`]),
        about("check", "accounts", "a").raw("where", "null").finish(),
        about("check", "accounts", "a").put("absent", true).raw("where", "[]").finish(),
        about("check", "accounts", "a").put("absent", false).finish(),
        about("check", "accounts", "a").raw("absent", "null").finish(),
        about("check", "accounts", "a").put("absent", 1).finish(),
      )
    )
  })
}

// ## Increments

test "a check and two increments move an amount once, and keep the columns that they can't see" {
  with_accounts(() => {
    expect send("v1", pay_60()) == `{"results":[{"ok":true},{"value":40},{"value":32760}]}`
    expect read_row("v5", "accounts", "a") == account_ann.replace("100", "40")
    expect step_of(send("v1", pay_60())) == ("check_failed", 1)
    expect balances("v1") == [40, 32760]
  })
}

test "each sum has to suit every served version, even if a later step would undo it" {
  with_accounts(() => {
    expect error_of(send("v1", pay_60())) == "none"
    steps = [
      insert("log", "1", `{"note":"pay"}`),
      increment("accounts", "a", "balance", -10),
      increment("accounts", "b", "balance", 10),
      increment("accounts", "b", "balance", -10),
    ]
    reply = send("v5", batch(steps))
    expect blame_of(reply) == ("unfaithful", 2) and step_of(reply) == ("unfaithful", 3)
    expect step_of(send("v1", batch(steps))) == ("no_table", 1)
    expect step_of(send("v1", batch(steps[1..]))) == ("bad_value", 2)
    expect read_row("v5", "log", "1") == "no_row"
    expect balances("v5") == [40, 32760]

    expect send("admin", retire(2)) == ok
    expect step_of(send("v1", batch(steps[1..]))) == ("retired", none)
    expect send("v5", batch(steps)) == results([ok, sum_of(30), sum_of(32770), sum_of(32760)])
  })
}

test "an increment needs a row, and an integer in its column" {
  with_accounts(() => {
    refusals: List<(Text, Text)> = [
      (increment("accounts", "a", "first", 1), "bad_value"),
      (increment("accounts", "b", "email", 0), "bad_value"),
      (increment("accounts", "a", "balance", Int.max_value()), "bad_value"),
      (increment("accounts", "a", "name", 1), "no_column"),
      (increment("accounts", "zz", "balance", 1), "no_row"),
      (increment("accounts", "zz", "name", 1), "no_row"),
    ]
    for (step, error) in refusals { expect step_of(send("v5", batch([step]))) == (error, 1) }

    expect error_of(send("v1", increment("accounts", "a", "balance", 1))) == "bad_request"
    by = each("9223372036854775808", "1.5", "null", `"1"`)
    expect_bad_step(
      about("increment", "accounts", "a").put("column", "balance").raw("by", by).finish()
    )
  })
}

// ## Batches that race or meet faults

// Reads the balance of "a" and writes back one more, starting over if another client came between.
fn add_one(connection: Str) {
  loop {
    balance = json.parse(read_row(connection, "accounts", "a")).at("balance").int()
    steps = [
      check("accounts", "a", [condition("balance", "=", "{balance}")]),
      update("accounts", "a", json.object().put("balance", balance + 1).finish()),
    ]
    reply = send(connection, batch(steps))
    if reply == results([ok, ok]) { return }
    expect step_of(reply) == ("check_failed", 1)
  }
}

test "clients in two versions who check what they read lose none of each other's writes" {
  with_accounts(() => {
    for i in 0..2 { speak("client-{i}", 1, ["accounts"]) }
    for i in 2..4 { speak("client-{i}", 5, ["accounts", "log"]) }

    _ = simulate(only: [], () => tasks.map_index(4, i => for _ in 0..2 { add_one("client-{i}") }))
    expect balances("v5") == [108, 32700]
  })
}

fn total_of_page(connection: Str) -> Int {
  expect send(connection, open("c", "f")) == ok
  page = json.parse(send(connection, fetch("c")))
  expect send(connection, close("c")) == ok
  page.at("rows").items().map(found => found.at("row").at("balance").int()).sum()
}

test "of two payments at once only one is made, and no batch or page sees half of it" {
  with_accounts(() => {
    for name in ["payer-0", "payer-1", "scanner"] { speak(name, 1, ["accounts"]) }
    expect send("scanner", prepare("f", "accounts")) == ok
    (replies, batch_totals, page_totals) = simulate(
      only: [],
      () => tasks.all(
        () => tasks.map_index(2, i => error_of(send("payer-{i}", pay_60()))),
        () => List.filled_by(3, _ => balances("v5").sum()),
        () => List.filled_by(2, _ => total_of_page("scanner")),
      ),
    )

    expect replies.sorted() == ["check_failed", "none"]
    expect (batch_totals + page_totals).all(total => total == 32800)
    expect balances("v5") == [40, 32760]
  })
}

test "no migration or retirement comes between a batch's steps" {
  with_accounts(() => {
    become_admin("second admin")
    (reply, migrated, retired) = simulate(
      only: [],
      () => tasks.all(
        () => send("v1", pay_60()),
        () => send("admin", migrate(6, "accounts", drop("balance"))),
        () => send("second admin", retire(2)),
      ),
    )

    expect migrated == ok and retired == ok
    if step_of(reply) == ("retired", none) {
      expect balances("v5") == [100, 32700]
    } else {
      expect reply == results([ok, sum_of(40), sum_of(32760)]) and balances("v5") == [40, 32760]
    }
  })
}

test "whatever fails, a batch happens whole or not at all, and as its reply says" {
  with_accounts(() => {
    steps = [
      increment("accounts", "a", "balance", -60),
      insert("log", "1", `{"note":"pay"}`),
      increment("accounts", "b", "balance", 60),
    ]
    reply = simulate(() => send("v5", batch(steps)))

    // A change whose connection was reset may still be on its way to the disk.
    scenarios.wait(1m)
    speak("old reader", 1, ["accounts"])
    speak("new reader", 5, ["accounts", "log"])
    is_made = read_row("new reader", "log", "1") != "no_row"
    for reader in ["old reader", "new reader"] {
      expect balances(reader) == if is_made { [40, 32760] } else { [100, 32700] }
    }

    if reply == results([sum_of(40), ok, sum_of(32760)]) {
      expect is_made
    } else if reply != "" and step_of(reply) != ("unknown", none) {
      expect step_of(reply) == ("unavailable", none) and not is_made
    }
  })
}

// A batch that only reads runs after writes that may not be on disk yet.
test "whatever fails, a write that a batch has shown is kept" {
  with_accounts(() => {
    (_, shown) = simulate(
      () => tasks.all(() => send("v1", pay_60()), () => send("v5", batch([get("accounts", "a")])))
    )

    speak("reader", 5, ["accounts", "log"])
    if shown.contains(`"balance":40`) { expect balances("reader") == [40, 32760] }
  })
}

// ## Puts

test "a put leaves the same row whether or not its key had one, and says which" {
  with_visitors(() => {
    expect read_row("v4", "people", "a") == visitor_ann
    expect error_of(send("v1", insert("people", "a", `{"name":"Ann Ng"}`))) == "exists"

    for (key, reply) in [("a", replaced), ("a", replaced), ("b", created)] {
      expect send("v1", put("people", key, `{"name":"Ann Ng"}`)) == reply
      expect read_row("v1", "people", key) == `{"name":"Ann Ng","visits":0,"note":null}`
    }

    expect read_row("v4", "people", "a") == read_row("v4", "people", "b")

    expect send("v4", put("people", "b", `{"first":"Bo","visits":7}`)) == replaced
    expect read_row("v4", "people", "b") == `{"first":"Bo","last":null,"visits":7,"remark":null}`
    expect read_row("v1", "people", "b") == `{"name":"Bo","visits":7,"note":null}`
  })
}

test "a put gets the same refusal whether or not its key has a row, and changes nothing" {
  with_visitors(() => {
    expect send("v4", put("people", "b", `{"first":"Bo","visits":7}`)) == created
    refusals: List<(Text, Text, Int?)> = [
      (`{"visits":1}`, "bad_value", none),
      (`{"first":"Bo","visits":null}`, "bad_value", none),
      (`{"first":"Bo","note":"x"}`, "no_column", none),
      (`{"note":"x"}`, "no_column", none),
      (`{"first":"Bo","visits":40000}`, "unfaithful", 2),
      (`{"first":"Mary Ann"}`, "unfaithful", 3),
    ]
    for (row, error, blamed) in refusals {
      reply = send("v4", put("people", "b", row))
      expect blame_of(reply) == (error, blamed)
      expect send("v4", put("people", "z", row)) == reply
    }

    speak("v0", 0, [])
    for key in ["b", "z"] {
      expect error_of(send("stranger", put("people", key, `{"name":"Cy"}`))) == "no_version"
      expect error_of(send("v0", put("people", key, `{"name":"Cy"}`))) == "no_table"
    }

    expect error_of(send("v1", about("put", "people", "b").finish())) == "bad_request"
    expect read_row("v4", "people", "b") == `{"first":"Bo","last":null,"visits":7,"remark":null}`
    expect read_row("v4", "people", "z") == "no_row"
  })
}

test "a retired version can't put or hold a put back, and a confirmed put survives a power failure" {
  with_visitors(() => {
    expect send("v4", put("people", "b", `{"first":"Bo","visits":7}`)) == created
    expect send("admin", retire(2)) == ok
    for key in ["b", "z"] {
      expect error_of(send("v1", put("people", key, `{"name":"Cy"}`))) == "retired"
    }

    expect send("v4", put("people", "b", `{"first":"Bo","visits":40000}`)) == replaced

    power_loss()
    start([])
    speak("v2", 2, ["people"])
    expect read_row("v2", "people", "b") == `{"name":"Bo","visits":40000,"note":null}`
  })
}

test "a batch's puts see its earlier steps, and are undone with them" {
  with_visitors(() => {
    steps = [
      put("people", "c", `{"first":"Cy","visits":5}`),
      put("people", "c", `{"first":"Cy","last":"Oz"}`),
      increment("people", "c", "visits", 2),
      put("people", "a", `{"first":"Al"}`),
      put("people", "d", `{"first":"Mary Ann"}`),
    ]
    reply = send("v4", batch(steps))
    expect blame_of(reply) == ("unfaithful", 3) and step_of(reply) == ("unfaithful", 5)
    expect read_row("v4", "people", "c") == "no_row"
      and read_row("v4", "people", "a") == visitor_ann

    expect send("v4", batch(steps[..4]))
      == `{"results":[{"created":true},{"created":false},{"value":2},{"created":false}]}`
    expect read_row("v1", "people", "c") == `{"name":"Cy Oz","visits":2,"note":null}`
    expect read_row("v1", "people", "a") == `{"name":"Al","visits":0,"note":null}`
  })
}

// ## Puts that race or meet faults

const di_wu = `{"name":"Di Wu","visits":0,"note":null}`

// Versions 1 and 4 put the same row at once. Returns their replies.
fn race_to_put(key: Str) -> List<Text> {
  rows = [("v1", `{"name":"Di Wu"}`), ("v4", `{"first":"Di","last":"Wu"}`)]
  tasks.map(rows, ((name, row)) => send(name, put("people", key, row)))
}

test "of puts that race for a new key, just one creates it" {
  with_visitors(() => {
    expect simulate(only: [], () => race_to_put("r")).sorted() == [replaced, created]
    expect read_row("v1", "people", "r") == di_wu
  })
}

test "a reader finds the old row or the new one while puts replace it" {
  with_visitors(() => {
    speak("reader", 1, ["people"])
    before = read_row("reader", "people", "a")
    (replies, found) = simulate(
      only: [],
      () => tasks.all(
        () => race_to_put("a"),
        () => List.filled_by(3, _ => read_row("reader", "people", "a")),
      ),
    )

    expect replies == [replaced, replaced]
    expect found.all(row => row == before or row == di_wu)
  })
}

test "a put doesn't undo a write that races it, to a column that it can't see" {
  with_visitors(() => {
    confirm_migration(5, "people", add_email)
    speak("v5", 5, ["people"])
    set_email = update("people", "a", `{"email":"di@example.com"}`)
    (replies, updated) =
      simulate(only: [], () => tasks.all(() => race_to_put("a"), () => send("v5", set_email)))

    expect replies == [replaced, replaced] and updated == ok
    expect read_row("v5", "people", "a")
      == `{"first":"Di","last":"Wu","visits":0,"remark":null,"email":"di@example.com"}`
  })
}

// The later of the two finds nothing to store, but what it found may not be on disk yet.
test "whatever fails, a confirmed put is kept, a refused one isn't, and no row goes missing" {
  with_visitors(() => {
    key = each("a", "new")
    before = read_row("v1", "people", key)
    replies = simulate(() => race_to_put(key))

    // A change whose connection was reset may still be on its way to the disk.
    scenarios.wait(1m)
    speak("reader", 1, ["people"])
    after = read_row("reader", "people", key)
    expect after == before or after == di_wu
    expect replies.count(reply => reply == created) <= if key == "new" { 1 } else { 0 }
    if replies.has(created) or replies.has(replaced) { expect after == di_wu }
    if replies.all(reply => reply != "" and error_of(reply) == "unavailable") {
      expect after == before
    }
  })
}

// ## Winning back disk space

// With little slack, a batch of two notes is a large write, and one note is a small one.
fn note(key: Str, number: Int) -> Text {
  put("log", key, json.object().put("note", "note {number}.".pad_end(40)).finish())
}

fn pair_of_notes(number: Int) -> Text { batch([note("a", number), note("b", number)]) }

// Returns the number of the note under this key.
fn read_note(connection: Str, key: Str) -> Int {
  text = json.parse(read_row(connection, "log", key)).at("note").text()
  text.trim().trim_prefix("note ").trim_suffix(".").to_int() else panic("{text} isn't a note")
}

// The connections "large" and "small" speak version 1, and "a", "b" and "c" have note 0. The log
// has just been rewritten, and the seventh note from now makes it overdue.
fn with_notes(scenario: fn()) {
  with_little_slack(() => {
    confirm_migration(1, "log", create([column("note", "text(40)")]))
    for name in ["large", "small"] { speak(name, 1, ["log"]) }
    expect send("large", batch(["a", "b", "c"].map(key => note(key, 0))))
      == results([created, created, created])
    scenario()
  })
}

// Sends these notes until one isn't confirmed. Returns the number before that one, and its reply.
fn send_notes(connection: Str, first: Int, last: Int) -> (Int, Text) {
  for number in first..=last {
    is_large = connection == "large"
    reply = send(connection, if is_large { pair_of_notes(number) } else { note("c", number) })
    if reply != if is_large { results([replaced, replaced]) } else { Text(replaced) } {
      return (number - 1, reply)
    }
  }

  (last, "")
}

fn is_on_disk(number: Int) -> Bool { scenarios.count_files_containing("note {number}.") > 0 }

test "large writes and small ones both have the log rewritten, and only once it's overdue" {
  with_notes(() => {
    writer = each("large", "small")
    expect send_notes(writer, 1, 2).0 == 2
    expect is_on_disk(1)
    expect send_notes(writer, 3, 12).0 == 12
    expect not is_on_disk(1) and is_on_disk(12)
  })
}

test "a restart doesn't forget that the log is overdue" {
  with_notes(() => {
    expect send_notes("large", 1, 2).0 == 2
    scenarios.kill()
    start([])
    expect scenarios.becomes_true(1s, () => not is_on_disk(1))
  })
}

test "large writes that race are each made once" {
  with_notes(() => {
    confirm_migration(2, "log", add("n", "int8", "0"))
    for i in 0..3 { speak("client-{i}", 2, ["log"]) }
    steps = ["a", "b"].map(key => increment("log", key, "n", 1))
    replies = simulate(only: [], () => {
      tasks.map_index(3, i => List.filled_by(2, _ => send("client-{i}", batch(steps))))
    })

    expect replies.flat_map(of_client => copy of_client).sorted()
      == List.filled_by(6, i => results([sum_of(i + 1), sum_of(i + 1)]))
  })
}

test "whatever fails while the log is rewritten, confirmed writes are kept and a batch is whole" {
  set_time_limit(120s)
  with_notes(() => {
    expect send_notes("large", 1, 2).0 == 2
    (large, small) =
      simulate(() => tasks.all(() => send_notes("large", 3, 5), () => send_notes("small", 1, 2)))

    // A change whose connection was reset may still be on its way to the disk.
    scenarios.wait(1m)
    speak("reader", 1, ["log"])
    expect read_note("reader", "a") == read_note("reader", "b")
    for (key, (confirmed, reply)) in [("a", large), ("c", small)] {
      found = read_note("reader", key)
      is_refused = reply != "" and error_of(reply) != "unknown"
      expect found == confirmed or (found == confirmed + 1 and not is_refused)
    }
  })
}

test "a shutdown ends a rewrite that's stuck, and keeps just what was confirmed" {
  with_notes(() => {
    expect send_notes("large", 1, 3).0 == 3
    set_disk_fault(:slow(2s))
    expect send("large", pair_of_notes(4)) == results([replaced, replaced])
    since = checkpoint()
    send_sigterm()
    expect since.exit_codes() == [0] and is_on_disk(1)

    set_disk_fault(:ok)
    start([])
    speak("reader", 1, ["log"])
    expect read_note("reader", "a") == 4
  })
}

test "a rewrite that fails is logged, holds up nobody, and is done once the disk has room" {
  with_notes(() => {
    expect send_notes("large", 1, 2).0 == 2
    scenarios.kill()
    set_disk_fault(:full)
    since = checkpoint()
    start([])
    speak("writer", 1, ["log"])
    for _ in 0..3 {
      expect error_of(send("writer", pair_of_notes(3))) == "unavailable"
    }

    expect since.log_lines().count(line => line.contains("can't rewrite the log")) == 1

    set_disk_fault(:ok)
    expect scenarios.becomes_true(2m, () => not is_on_disk(1))
    expect send("writer", pair_of_notes(3)) == results([replaced, replaced])
  })
}
