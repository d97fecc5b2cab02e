// These tests run the real main on a simulated network, disk and clock.
import json
import tasks
import server/scenarios { checkpoint, power_loss, send_sigterm, set_disk_fault, start }
import /test/requests {
  about, add, admin_token, batch, column, create, created, increment, insert, ok, put, replaced,
  results, retire, sign_in, sum_of, update,
}
import ./scenes/fixtures {
  add_email, create_people, drop_a_widened_column, visitor_ann, with_visitors,
}
import ./scenes/helpers {
  become_admin, blame_of, confirm_migration, error_of, read_row, send, speak, step_of,
}

with scenarios

const server_settings: List<Text> = ["ADMIN_TOKEN={admin_token}", "--listen", "127.0.0.1:8090"]

// Its data folder starts with these files, and the connection "admin" is signed in.
pub fn with_server(files: [(Str, [u8])] = [], scenario: fn()) {
  scenarios.run(main, settings: server_settings, files: files, () => {
    become_admin("admin")
    scenario()
  })
}

fn main_with_little_slack() -> u8 {
  run(space.Limits { max_small_write: 100, slack: 0 }) catch e {
    Log.line("{e}")
    return 1
  }

  0
}

// On this server a write of over 100 bytes is large, and few rewrites make the log overdue.
pub fn with_little_slack(scenario: fn()) {
  scenarios.run(main_with_little_slack, settings: server_settings, () => {
    become_admin("admin")
    scenario()
  })
}

test "the server doesn't start with a token of 15 bytes, and does with one of 16" {
  with_server(() => {
    drop_a_widened_column()
    send_sigterm()

    since = checkpoint()
    start(["ADMIN_TOKEN={admin_token[..15]}"])
    expect since.exit_codes() == [2]
    expect not since.output().contains("listening")

    start(["ADMIN_TOKEN={admin_token[..16]}"])
    expect send("owner", sign_in(admin_token[..16])) == ok
    speak("reader", 2, ["stock"])
    expect read_row("reader", "stock", "a") == `{"item":"nut","n":1000}`
  })
}

test "a token needs 16 bytes, and with fewer the server says so, hides it, and touches nothing" {
  secret = each("7", "é", "😀").repeat(each(0..=17))
  scenarios.run(main, autostart: false, () => {
    since = checkpoint()
    start(["ADMIN_TOKEN={secret}", "--listen", "127.0.0.1:8090"])
    if secret.size >= 16 {
      expect send("owner", sign_in(secret)) == ok
      return
    }

    expect since.exit_codes() == [2] and since.output() == ""
    expect since.was_logged("at least 16 bytes")
    expect secret.is_empty() or not since.was_logged(secret)
    expect scenarios.main_host().edit_disk(disk => disk.changes_tried) == 0
  })
}

test "a shutdown doesn't wait for an idle client" {
  with_server(() => {
    confirm_migration(1, "people", create_people)
    since = checkpoint()
    send_sigterm()
    expect since.exit_codes() == [0]
    expect checkpoint().at - since.at < 1000
  })
}

// ## Puts

test "a put leaves the same row whether or not its key had one, and says which" {
  with_visitors(() => {
    expect read_row("v4", "people", "a") == visitor_ann
    expect error_of(send("v1", insert("people", "a", `{"name":"Ann Ng"}`))) == "exists"

    for (key, reply) in [("a", replaced), ("a", replaced), ("b", created)] {
      expect send("v1", put("people", key, `{"name":"Ann Ng"}`)) == reply
      expect read_row("v1", "people", key) == `{"name":"Ann Ng","visits":0,"note":null}`
    }

    expect read_row("v4", "people", "a") == read_row("v4", "people", "b")

    expect send("v4", put("people", "b", `{"first":"Bo","visits":7}`)) == replaced
    expect read_row("v4", "people", "b") == `{"first":"Bo","last":null,"visits":7,"remark":null}`
    expect read_row("v1", "people", "b") == `{"name":"Bo","visits":7,"note":null}`
  })
}

test "a put gets the same refusal whether or not its key has a row, and changes nothing" {
  with_visitors(() => {
    expect send("v4", put("people", "b", `{"first":"Bo","visits":7}`)) == created
    refusals: List<(Text, Text, Int?)> = [
      (`{"visits":1}`, "bad_value", none),
      (`{"first":"Bo","visits":null}`, "bad_value", none),
      (`{"first":"Bo","note":"x"}`, "no_column", none),
      (`{"note":"x"}`, "no_column", none),
      (`{"first":"Bo","visits":40000}`, "unfaithful", 2),
      (`{"first":"Mary Ann"}`, "unfaithful", 3),
    ]
    for (row, error, blamed) in refusals {
      reply = send("v4", put("people", "b", row))
      expect blame_of(reply) == (error, blamed)
      expect send("v4", put("people", "z", row)) == reply
    }

    speak("v0", 0, [])
    for key in ["b", "z"] {
      expect error_of(send("stranger", put("people", key, `{"name":"Cy"}`))) == "no_version"
      expect error_of(send("v0", put("people", key, `{"name":"Cy"}`))) == "no_table"
    }

    expect error_of(send("v1", about("put", "people", "b").finish())) == "bad_request"
    expect read_row("v4", "people", "b") == `{"first":"Bo","last":null,"visits":7,"remark":null}`
    expect read_row("v4", "people", "z") == "no_row"
  })
}

test "a retired version can't put or hold a put back, and a confirmed put survives a power failure" {
  with_visitors(() => {
    expect send("v4", put("people", "b", `{"first":"Bo","visits":7}`)) == created
    expect send("admin", retire(2)) == ok
    for key in ["b", "z"] {
      expect error_of(send("v1", put("people", key, `{"name":"Cy"}`))) == "retired"
    }

    expect send("v4", put("people", "b", `{"first":"Bo","visits":40000}`)) == replaced

    power_loss()
    start([])
    speak("v2", 2, ["people"])
    expect read_row("v2", "people", "b") == `{"name":"Bo","visits":40000,"note":null}`
  })
}

test "a batch's puts see its earlier steps, and are undone with them" {
  with_visitors(() => {
    steps = [
      put("people", "c", `{"first":"Cy","visits":5}`),
      put("people", "c", `{"first":"Cy","last":"Oz"}`),
      increment("people", "c", "visits", 2),
      put("people", "a", `{"first":"Al"}`),
      put("people", "d", `{"first":"Mary Ann"}`),
    ]
    reply = send("v4", batch(steps))
    expect blame_of(reply) == ("unfaithful", 3) and step_of(reply) == ("unfaithful", 5)
    expect read_row("v4", "people", "c") == "no_row"
      and read_row("v4", "people", "a") == visitor_ann

    expect send("v4", batch(steps[..4]))
      == `{"results":[{"created":true},{"created":false},{"value":2},{"created":false}]}`
    expect read_row("v1", "people", "c") == `{"name":"Cy Oz","visits":2,"note":null}`
    expect read_row("v1", "people", "a") == `{"name":"Al","visits":0,"note":null}`
  })
}

// ## Puts that race or meet faults

const di_wu = `{"name":"Di Wu","visits":0,"note":null}`

// Versions 1 and 4 put the same row at once. Returns their replies.
fn race_to_put(key: Str) -> List<Text> {
  rows = [("v1", `{"name":"Di Wu"}`), ("v4", `{"first":"Di","last":"Wu"}`)]
  tasks.map(rows, ((name, row)) => send(name, put("people", key, row)))
}

test "of puts that race for a new key, just one creates it" {
  with_visitors(() => {
    expect simulate(only: [], () => race_to_put("r")).sorted() == [replaced, created]
    expect read_row("v1", "people", "r") == di_wu
  })
}

test "a reader finds the old row or the new one while puts replace it" {
  with_visitors(() => {
    speak("reader", 1, ["people"])
    before = read_row("reader", "people", "a")
    (replies, found) = simulate(
      only: [],
      () => tasks.all(
        () => race_to_put("a"),
        () => List.filled_by(3, _ => read_row("reader", "people", "a")),
      ),
    )

    expect replies == [replaced, replaced]
    expect found.all(row => row == before or row == di_wu)
  })
}

test "a put doesn't undo a write that races it, to a column that it can't see" {
  with_visitors(() => {
    confirm_migration(5, "people", add_email)
    speak("v5", 5, ["people"])
    set_email = update("people", "a", `{"email":"di@example.com"}`)
    (replies, updated) =
      simulate(only: [], () => tasks.all(() => race_to_put("a"), () => send("v5", set_email)))

    expect replies == [replaced, replaced] and updated == ok
    expect read_row("v5", "people", "a")
      == `{"first":"Di","last":"Wu","visits":0,"remark":null,"email":"di@example.com"}`
  })
}

// The later of the two finds nothing to store, but what it found may not be on disk yet.
test "whatever fails, a confirmed put is kept, a refused one isn't, and no row goes missing" {
  with_visitors(() => {
    key = each("a", "new")
    before = read_row("v1", "people", key)
    replies = simulate(() => race_to_put(key))

    // A change whose connection was reset may still be on its way to the disk.
    scenarios.wait(1m)
    speak("reader", 1, ["people"])
    after = read_row("reader", "people", key)
    expect after == before or after == di_wu
    expect replies.count(reply => reply == created) <= if key == "new" { 1 } else { 0 }
    if replies.has(created) or replies.has(replaced) { expect after == di_wu }
    if replies.all(reply => reply != "" and error_of(reply) == "unavailable") {
      expect after == before
    }
  })
}

// ## Winning back disk space

// With little slack, a batch of two notes is a large write, and one note is a small one.
fn note(key: Str, number: Int) -> Text {
  put("log", key, json.object().put("note", "note {number}.".pad_end(40)).finish())
}

fn pair_of_notes(number: Int) -> Text { batch([note("a", number), note("b", number)]) }

// Returns the number of the note under this key.
fn read_note(connection: Str, key: Str) -> Int {
  text = json.parse(read_row(connection, "log", key)).at("note").text()
  text.trim().trim_prefix("note ").trim_suffix(".").to_int() else panic("{text} isn't a note")
}

// The connections "large" and "small" speak version 1, and "a", "b" and "c" have note 0. The log
// has just been rewritten, and the seventh note from now makes it overdue.
fn with_notes(scenario: fn()) {
  with_little_slack(() => {
    confirm_migration(1, "log", create([column("note", "text(40)")]))
    for name in ["large", "small"] { speak(name, 1, ["log"]) }
    expect send("large", batch(["a", "b", "c"].map(key => note(key, 0))))
      == results([created, created, created])
    scenario()
  })
}

// Sends these notes until one isn't confirmed. Returns the number before that one, and its reply.
fn send_notes(connection: Str, first: Int, last: Int) -> (Int, Text) {
  for number in first..=last {
    is_large = connection == "large"
    reply = send(connection, if is_large { pair_of_notes(number) } else { note("c", number) })
    if reply != if is_large { results([replaced, replaced]) } else { Text(replaced) } {
      return (number - 1, reply)
    }
  }

  (last, "")
}

fn is_on_disk(number: Int) -> Bool { scenarios.count_files_containing("note {number}.") > 0 }

test "large writes and small ones both have the log rewritten, and only once it's overdue" {
  with_notes(() => {
    writer = each("large", "small")
    expect send_notes(writer, 1, 2).0 == 2
    expect is_on_disk(1)
    expect send_notes(writer, 3, 12).0 == 12
    expect not is_on_disk(1) and is_on_disk(12)
  })
}

test "a restart doesn't forget that the log is overdue" {
  with_notes(() => {
    expect send_notes("large", 1, 2).0 == 2
    scenarios.kill()
    start([])
    expect scenarios.becomes_true(1s, () => not is_on_disk(1))
  })
}

test "large writes that race are each made once" {
  with_notes(() => {
    confirm_migration(2, "log", add("n", "int8", "0"))
    for i in 0..3 { speak("client-{i}", 2, ["log"]) }
    steps = ["a", "b"].map(key => increment("log", key, "n", 1))
    replies = simulate(only: [], () => {
      tasks.map_index(3, i => List.filled_by(2, _ => send("client-{i}", batch(steps))))
    })

    expect replies.flat_map(of_client => copy of_client).sorted()
      == List.filled_by(6, i => results([sum_of(i + 1), sum_of(i + 1)]))
  })
}

test "whatever fails while the log is rewritten, confirmed writes are kept and a batch is whole" {
  set_time_limit(120s)
  with_notes(() => {
    expect send_notes("large", 1, 2).0 == 2
    (large, small) =
      simulate(() => tasks.all(() => send_notes("large", 3, 5), () => send_notes("small", 1, 2)))

    // A change whose connection was reset may still be on its way to the disk.
    scenarios.wait(1m)
    speak("reader", 1, ["log"])
    expect read_note("reader", "a") == read_note("reader", "b")
    for (key, (confirmed, reply)) in [("a", large), ("c", small)] {
      found = read_note("reader", key)
      is_refused = reply != "" and error_of(reply) != "unknown"
      expect found == confirmed or (found == confirmed + 1 and not is_refused)
    }
  })
}

test "a shutdown ends a rewrite that's stuck, and keeps just what was confirmed" {
  with_notes(() => {
    expect send_notes("large", 1, 3).0 == 3
    set_disk_fault(:slow(2s))
    expect send("large", pair_of_notes(4)) == results([replaced, replaced])
    since = checkpoint()
    send_sigterm()
    expect since.exit_codes() == [0] and is_on_disk(1)

    set_disk_fault(:ok)
    start([])
    speak("reader", 1, ["log"])
    expect read_note("reader", "a") == 4
  })
}

test "a rewrite that fails is logged, holds up nobody, and is done once the disk has room" {
  with_notes(() => {
    expect send_notes("large", 1, 2).0 == 2
    scenarios.kill()
    set_disk_fault(:full)
    since = checkpoint()
    start([])
    speak("writer", 1, ["log"])
    for _ in 0..3 {
      expect error_of(send("writer", pair_of_notes(3))) == "unavailable"
    }

    expect since.log_lines().count(line => line.contains("can't rewrite the log")) == 1

    set_disk_fault(:ok)
    expect scenarios.becomes_true(2m, () => not is_on_disk(1))
    expect send("writer", pair_of_notes(3)) == results([replaced, replaced])
  })
}
