// A server whose memory or disk is full.
import runtime
import tasks
import server/scenarios { checkpoint, set_disk_fault }
import /test/requests {
  batch, check, condition, get, increment, insert, migrate, ok, put, replaced, results, row_reply,
  sum_of, update,
}
import ./fixtures {
  account_ann, add_email, balances, split_name, visitor_ann, with_accounts, with_ann, with_visitors,
}
import ./helpers { confirm_migration, error_of, read_row, send, speak, step_of }

with scenarios

test "a write that can't be saved isn't visible to later reads" {
  with_ann(() => {
    set_disk_fault(:full)
    expect error_of(send("old", update("people", "k", `{"age":31}`))) == "unavailable"
    expect read_row("old", "people", "k") == `{"name":"Ann Lee","age":30}`

    set_disk_fault(:ok)
    expect send("old", update("people", "k", `{"age":32}`)) == ok
  })
}

test "a row can be written back when there's no room, even if it's older than a migration" {
  with_ann(() => {
    confirm_migration(2, "people", split_name)
    speak("new", 2, ["people"])
    set_disk_fault(:full)
    expect send("old", update("people", "k", `{"name":"Ann Lee","age":30}`)) == ok
    expect send("new", update("people", "k", `{"first":"Ann","last":"Lee","age":30}`)) == ok
    expect error_of(send("new", update("people", "k", `{"age":31}`))) == "unavailable"
  })
}

test "a row can be put back when there's no room, and keeps what its writer can't see" {
  with_visitors(() => {
    confirm_migration(5, "people", add_email)
    speak("v5", 5, ["people"])
    expect send("v5", update("people", "a", `{"email":"ann@example.com"}`)) == ok
    before = read_row("v5", "people", "a")

    if each(false, true) { set_disk_fault(:full) } else { runtime.simulate_memory_shortage(true) }
    expect error_of(send("v4", put("people", "b", visitor_ann))) == "unavailable"
    for name in ["v1", "v4", "v5"] {
      expect send(name, put("people", "a", read_row(name, "people", "a"))) == replaced
    }

    expect read_row("v5", "people", "a") == before and read_row("v5", "people", "b") == "no_row"
  })
}

test "a batch that changes nothing needs no room, and one that's refused for room does nothing" {
  with_accounts(() => {
    if each(false, true) { set_disk_fault(:full) } else { runtime.simulate_memory_shortage(true) }
    add_note = insert("log", "1", `{"note":"pay"}`)
    expect error_of(send("v5", add_note)) == "unavailable"

    steps = [
      check("accounts", "a", [condition("balance", "=", "100")]),
      update("accounts", "a", `{"balance":100}`),
      increment("accounts", "a", "balance", 0),
      get("accounts", "a"),
    ]
    expect send("v5", batch(steps)) == results([ok, ok, sum_of(100), row_reply(account_ann)])
    expect step_of(send("v5", batch([increment("accounts", "b", "balance", 1), add_note])))
      == ("unavailable", none)
    expect balances("v5") == [100, 32700]
  })
}

// ## What it logs

test "a client that retries for five seconds gets each reply, and adds at most six lines to the log" {
  with_ann(() => {
    runtime.simulate_memory_shortage(true)
    since = checkpoint()
    while checkpoint().at - since.at < 5_000 {
      expect error_of(send("old", insert("people", "m", `{"name":"Bo Ng"}`))) == "unavailable"
    }

    expect 1 <= since.log_lines().size <= 6
  })
}

type Writer = inserter | other_inserter | migrator
type Pause = Int where 0 <= it <= 1_200  // in milliseconds
type Tries = List<(Writer, Pause)> where it.size <= 12

// Each writer has its own session.
fn try_to_write(writer: Writer) -> Text {
  error_of(match writer {
    :inserter => send("inserter", insert("people", "m", `{"name":"Bo Ng"}`))
    :other_inserter => send("old", insert("people", "n", `{"name":"Cy"}`))
    :migrator => send("admin", migrate(2, "people", split_name))
  })
}

fn count_unsaved(since: scenarios.Checkpoint) -> Int {
  since.log_lines().count(line => line.contains("can't save a change"))
}

test "a refused write is logged just if no session's was in the last second" (
  tries: Tries,
  is_disk_full: Bool,
) {
  with_ann(() => {
    speak("inserter", 1, ["people"])
    if is_disk_full {
      set_disk_fault(:full, optional: true)
    } else {
      runtime.simulate_memory_shortage(true)
    }

    // A line is logged at some time between a request and its reply.
    var last_logged: (Int, Int)? = none
    for (writer, pause) in tries {
      scenarios.wait(Duration.from_ms(pause))
      sent = checkpoint()
      expect try_to_write(writer) == "unavailable"
      answered = checkpoint()
      if count_unsaved(sent) == 0 {
        expect last_logged is some((_, latest)) and sent.at - latest < 1_000
      } else {
        expect count_unsaved(sent) == 1
        if last_logged is some((earliest, _)) { expect answered.at - earliest >= 1_000 }
        last_logged = (sent.at, answered.at)
      }
    }
  })
}

test "of writes that are refused at once, one is logged, and so is a later one that's unknown" {
  with_ann(() => {
    speak("inserter", 1, ["people"])
    runtime.simulate_memory_shortage(true)
    since = checkpoint()
    expect tasks
      .map(Writer.all, writer => try_to_write(writer))
      .all(error => error == "unavailable")
    expect count_unsaved(since) == 1

    runtime.simulate_memory_shortage(false)
    set_disk_fault(:error)
    expect try_to_write(:inserter) == "unknown"
    expect count_unsaved(since) == 2 and checkpoint().at - since.at < 1_000
  })
}
