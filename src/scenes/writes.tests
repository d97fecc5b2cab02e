// Single writes that race or meet faults. src/translators.tests has what they mean in each version.
import tasks
import server/scenarios { power_loss, start }
import /test/requests {
  add, delete, drop, insert, migrate, ok, rename, retire, split, update, versions, widen,
}
import ../main { with_server }
import ./fixtures { add_email, create_people, split_name, with_ann }
import ./helpers { confirm_migration, error_of, read_row, send, speak }

with scenarios

// ## Races

test "old and new clients who update one row during a migration lose nothing of each other's" {
  with_ann(() => {
    confirm_migration(2, "people", add_email)
    speak("new", 2, ["people"])
    requests = [
      ("old", update("people", "k", `{"name":"Ann Ng","age":31}`)),
      ("new", update("people", "k", `{"email":"ann@example.com"}`)),
      ("admin", migrate(3, "people", split_name)),
    ]
    replies = simulate(only: [], () => tasks.map(requests, ((name, line)) => send(name, line)))
    expect replies.all(reply => reply == ok)

    speak("newest", 3, ["people"])
    expect read_row("newest", "people", "k")
      == `{"first":"Ann","last":"Ng","age":31,"email":"ann@example.com"}`
  })
}

test "of clients who insert the same key at once, only one succeeds" {
  with_server(() => {
    confirm_migration(1, "people", create_people)
    for i in 0..3 { speak("client-{i}", 1, ["people"]) }
    replies = simulate(only: [], () => {
      tasks.map_index(3, i => send("client-{i}", insert("people", "k", `{"name":"Ann"}`)))
    })

    expect replies.map(reply => error_of(reply)).sorted() == ["exists", "exists", "none"]
  })
}

// ## Faults

test "confirmed writes survive a power failure" {
  with_ann(() => {
    expect send("old", update("people", "k", `{"age":31}`)) == ok
    power_loss()
    start([])
    speak("after", 1, ["people"])
    expect read_row("after", "people", "k") == `{"name":"Ann Lee","age":31}`
    expect send("after", delete("people", "k")) == ok
    expect read_row("after", "people", "k") == "no_row"
  })
}

test "every sort of value, and every kind of migration, is the same after a power failure" {
  with_ann(() => {
    confirm_migration(2, "people", add("is_staff", "bool", "true"))
    confirm_migration(3, "people", split("name", "→", "first", "last"))
    confirm_migration(4, "people", rename("last", "rest"))
    confirm_migration(5, "people", widen("age", "int64?"))
    confirm_migration(6, "people", drop("is_staff", "false"))
    expect send("admin", retire(2)) == ok
    power_loss()
    start([])

    expect send("new", versions) == `{"oldest":2,"newest":6}`
    speak("new", 6, ["people"])
    speak("middle", 2, ["people"])
    expect read_row("middle", "people", "k") == `{"name":"Ann Lee","age":30,"is_staff":true}`
    expect send("new", update("people", "k", `{"age":null}`)).contains(`"migration":5`)
    expect send("new", update("people", "k", `{"first":"a→b"}`)).contains(`"migration":3`)

    expect send("new", delete("people", "k")) == ok
    expect send(
      "new",
      insert("people", "k", `{"first":"true","rest":"\u00e9\ud83d\ude00","age":-128}`),
    ) == ok
    power_loss()
    start([])
    speak("after", 2, ["people"])
    expect read_row("after", "people", "k") == `{"name":"true→é😀","age":-128,"is_staff":false}`
  })
}

// This runs many times, with a crash, a power loss or a bad disk at each write and sync in turn.
test "whatever fails, a confirmed migration and write are kept, and both versions agree" {
  with_ann(() => {
    (migrated, updated) = simulate(() => {
      (
        send("admin", migrate(2, "people", split_name)),
        send("old", update("people", "k", `{"name":"Bo Ng"}`)),
      )
    })

    // A change whose connection was reset may still be on its way to the disk.
    scenarios.wait(1m)
    speak("old reader", 1, ["people"])
    is_updated = read_row("old reader", "people", "k") == `{"name":"Bo Ng","age":30}`
    if not is_updated {
      expect updated != ok
      expect read_row("old reader", "people", "k") == `{"name":"Ann Lee","age":30}`
    } else {
      expect updated == "" or error_of(updated) != "unavailable"
    }

    if send("new reader", versions) == `{"oldest":0,"newest":1}` {
      expect migrated != ok
      return
    }

    speak("new reader", 2, ["people"])
    parts = if is_updated { `"first":"Bo","last":"Ng"` } else { `"first":"Ann","last":"Lee"` }
    expect read_row("new reader", "people", "k") == `{` + parts + `,"age":30}`
  })
}

// The later of the two finds nothing to store, but what it found may not be on disk yet.
test "whatever fails, a value that two clients write at once is kept if either is confirmed" {
  with_ann(() => {
    for i in 0..2 { speak("client-{i}", 1, ["people"]) }
    replies = simulate(
      () => tasks.map_index(2, i => send("client-{i}", update("people", "k", `{"age":31}`)))
    )

    speak("reader", 1, ["people"])
    if replies.has(ok) {
      expect read_row("reader", "people", "k") == `{"name":"Ann Lee","age":31}`
    }
  })
}

// A change that was confirmed has been made, and one that was refused hasn't.
fn expect_outcome(reply: Str, is_made: Bool) {
  if reply == ok { expect is_made }
  if reply != ok and reply != "" and error_of(reply) != "unknown" { expect not is_made }
}

test "whatever fails, a confirmed insert, delete and retirement are kept, and refused ones aren't" {
  with_ann(() => {
    confirm_migration(2, "people", split_name)
    (inserted, deleted, retired) = simulate(() => {
      (
        send("old", insert("people", "m", `{"name":"Bo Ng"}`)),
        send("old", delete("people", "k")),
        send("admin", retire(2)),
      )
    })

    speak("reader", 2, ["people"])
    new_row = read_row("reader", "people", "m")
    expect new_row == `{"first":"Bo","last":"Ng","age":0}` or new_row == "no_row"
    expect_outcome(inserted, is_made: new_row != "no_row")

    old_row = read_row("reader", "people", "k")
    expect old_row == `{"first":"Ann","last":"Lee","age":30}` or old_row == "no_row"
    expect_outcome(deleted, is_made: old_row == "no_row")

    served = send("reader", versions)
    expect served is `{"oldest":0,"newest":2}` | `{"oldest":2,"newest":2}`
    expect_outcome(retired, is_made: served == `{"oldest":2,"newest":2}`)
  })
}
