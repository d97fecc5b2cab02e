// Winning back disk space by rewriting the log.
import json
import tasks
import server/scenarios { checkpoint, send_sigterm, set_disk_fault, start }
import /test/requests {
  add, batch, column, create, created, increment, put, replaced, results, sum_of,
}
import ../main { with_little_slack }
import ./helpers { confirm_migration, error_of, read_row, send, speak }

with scenarios

// With little slack, a batch of two notes is a large write, and one note is a small one.
fn note(key: Str, number: Int) -> Text {
  put("log", key, json.object().put("note", "note {number}.".pad_end(40)).finish())
}

fn pair_of_notes(number: Int) -> Text { batch([note("a", number), note("b", number)]) }

// Returns the number of the note under this key.
fn read_note(connection: Str, key: Str) -> Int {
  text = json.parse(read_row(connection, "log", key)).at("note").text()
  text.trim().trim_prefix("note ").trim_suffix(".").to_int() else panic("{text} isn't a note")
}

// The connections "large" and "small" speak version 1, and "a", "b" and "c" have note 0. The log
// has just been rewritten, and the seventh note from now makes it overdue.
fn with_notes(scenario: fn()) {
  with_little_slack(() => {
    confirm_migration(1, "log", create([column("note", "text(40)")]))
    for name in ["large", "small"] { speak(name, 1, ["log"]) }
    expect send("large", batch(["a", "b", "c"].map(key => note(key, 0))))
      == results([created, created, created])
    scenario()
  })
}

// Sends these notes until one isn't confirmed. Returns the number before that one, and its reply.
fn send_notes(connection: Str, first: Int, last: Int) -> (Int, Text) {
  for number in first..=last {
    is_large = connection == "large"
    reply = send(connection, if is_large { pair_of_notes(number) } else { note("c", number) })
    if reply != if is_large { results([replaced, replaced]) } else { Text(replaced) } {
      return (number - 1, reply)
    }
  }

  (last, "")
}

fn is_on_disk(number: Int) -> Bool { scenarios.count_files_containing("note {number}.") > 0 }

test "large writes and small ones both have the log rewritten, and only once it's overdue" {
  with_notes(() => {
    writer = each("large", "small")
    expect send_notes(writer, 1, 2).0 == 2
    expect is_on_disk(1)
    expect send_notes(writer, 3, 12).0 == 12
    expect not is_on_disk(1) and is_on_disk(12)
  })
}

test "a restart doesn't forget that the log is overdue" {
  with_notes(() => {
    expect send_notes("large", 1, 2).0 == 2
    scenarios.kill()
    start([])
    expect scenarios.becomes_true(1s, () => not is_on_disk(1))
  })
}

test "large writes that race are each made once" {
  with_notes(() => {
    confirm_migration(2, "log", add("n", "int8", "0"))
    for i in 0..3 { speak("client-{i}", 2, ["log"]) }
    steps = ["a", "b"].map(key => increment("log", key, "n", 1))
    replies = simulate(only: [], () => {
      tasks.map_index(3, i => List.filled_by(2, _ => send("client-{i}", batch(steps))))
    })

    expect replies.flat_map(of_client => copy of_client).sorted()
      == List.filled_by(6, i => results([sum_of(i + 1), sum_of(i + 1)]))
  })
}

test "whatever fails while the log is rewritten, confirmed writes are kept and a batch is whole" {
  set_time_limit(120s)
  with_notes(() => {
    expect send_notes("large", 1, 2).0 == 2
    (large, small) =
      simulate(() => tasks.all(() => send_notes("large", 3, 5), () => send_notes("small", 1, 2)))

    // A change whose connection was reset may still be on its way to the disk.
    scenarios.wait(1m)
    speak("reader", 1, ["log"])
    expect read_note("reader", "a") == read_note("reader", "b")
    for (key, (confirmed, reply)) in [("a", large), ("c", small)] {
      found = read_note("reader", key)
      is_refused = reply != "" and error_of(reply) != "unknown"
      expect found == confirmed or (found == confirmed + 1 and not is_refused)
    }
  })
}

test "a shutdown ends a rewrite that's stuck, and keeps just what was confirmed" {
  with_notes(() => {
    expect send_notes("large", 1, 3).0 == 3
    set_disk_fault(:slow(2s))
    expect send("large", pair_of_notes(4)) == results([replaced, replaced])
    since = checkpoint()
    send_sigterm()
    expect since.exit_codes() == [0] and is_on_disk(1)

    set_disk_fault(:ok)
    start([])
    speak("reader", 1, ["log"])
    expect read_note("reader", "a") == 4
  })
}

test "a rewrite that fails is logged, holds up nobody, and is done once the disk has room" {
  with_notes(() => {
    expect send_notes("large", 1, 2).0 == 2
    scenarios.kill()
    set_disk_fault(:full)
    since = checkpoint()
    start([])
    speak("writer", 1, ["log"])
    for _ in 0..3 {
      expect error_of(send("writer", pair_of_notes(3))) == "unavailable"
    }

    expect since.log_lines().count(line => line.contains("can't rewrite the log")) == 1

    set_disk_fault(:ok)
    expect scenarios.becomes_true(2m, () => not is_on_disk(1))
    expect send("writer", pair_of_notes(3)) == results([replaced, replaced])
  })
}
