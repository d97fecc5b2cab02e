// Puts, alone and in batches.
import tasks
import server/scenarios { power_loss, start }
import /test/requests {
  about, batch, created, increment, insert, ok, put, replaced, retire, update,
}
import ./fixtures { add_email, visitor_ann, with_visitors }
import ./helpers { blame_of, confirm_migration, error_of, read_row, send, speak, step_of }

with scenarios

test "a put leaves the same row whether or not its key had one, and says which" {
  with_visitors(() => {
    expect read_row("v4", "people", "a") == visitor_ann
    expect error_of(send("v1", insert("people", "a", `{"name":"Ann Ng"}`))) == "exists"

    for (key, reply) in [("a", replaced), ("a", replaced), ("b", created)] {
      expect send("v1", put("people", key, `{"name":"Ann Ng"}`)) == reply
      expect read_row("v1", "people", key) == `{"name":"Ann Ng","visits":0,"note":null}`
    }

    expect read_row("v4", "people", "a") == read_row("v4", "people", "b")

    expect send("v4", put("people", "b", `{"first":"Bo","visits":7}`)) == replaced
    expect read_row("v4", "people", "b") == `{"first":"Bo","last":null,"visits":7,"remark":null}`
    expect read_row("v1", "people", "b") == `{"name":"Bo","visits":7,"note":null}`
  })
}

test "a put gets the same refusal whether or not its key has a row, and changes nothing" {
  with_visitors(() => {
    expect send("v4", put("people", "b", `{"first":"Bo","visits":7}`)) == created
    refusals: List<(Text, Text, Int?)> = [
      (`{"visits":1}`, "bad_value", none),
      (`{"first":"Bo","visits":null}`, "bad_value", none),
      (`{"first":"Bo","note":"x"}`, "no_column", none),
      (`{"note":"x"}`, "no_column", none),
      (`{"first":"Bo","visits":40000}`, "unfaithful", 2),
      (`{"first":"Mary Ann"}`, "unfaithful", 3),
    ]
    for (row, error, blamed) in refusals {
      reply = send("v4", put("people", "b", row))
      expect blame_of(reply) == (error, blamed)
      expect send("v4", put("people", "z", row)) == reply
    }

    speak("v0", 0, [])
    for key in ["b", "z"] {
      expect error_of(send("stranger", put("people", key, `{"name":"Cy"}`))) == "no_version"
      expect error_of(send("v0", put("people", key, `{"name":"Cy"}`))) == "no_table"
    }

    expect error_of(send("v1", about("put", "people", "b").finish())) == "bad_request"
    expect read_row("v4", "people", "b") == `{"first":"Bo","last":null,"visits":7,"remark":null}`
    expect read_row("v4", "people", "z") == "no_row"
  })
}

test "a retired version can't put or hold a put back, and a confirmed put survives a power failure" {
  with_visitors(() => {
    expect send("v4", put("people", "b", `{"first":"Bo","visits":7}`)) == created
    expect send("admin", retire(2)) == ok
    for key in ["b", "z"] {
      expect error_of(send("v1", put("people", key, `{"name":"Cy"}`))) == "retired"
    }

    expect send("v4", put("people", "b", `{"first":"Bo","visits":40000}`)) == replaced

    power_loss()
    start([])
    speak("v2", 2, ["people"])
    expect read_row("v2", "people", "b") == `{"name":"Bo","visits":40000,"note":null}`
  })
}

test "a batch's puts see its earlier steps, and are undone with them" {
  with_visitors(() => {
    steps = [
      put("people", "c", `{"first":"Cy","visits":5}`),
      put("people", "c", `{"first":"Cy","last":"Oz"}`),
      increment("people", "c", "visits", 2),
      put("people", "a", `{"first":"Al"}`),
      put("people", "d", `{"first":"Mary Ann"}`),
    ]
    reply = send("v4", batch(steps))
    expect blame_of(reply) == ("unfaithful", 3) and step_of(reply) == ("unfaithful", 5)
    expect read_row("v4", "people", "c") == "no_row"
      and read_row("v4", "people", "a") == visitor_ann

    expect send("v4", batch(steps[..4]))
      == `{"results":[{"created":true},{"created":false},{"value":2},{"created":false}]}`
    expect read_row("v1", "people", "c") == `{"name":"Cy Oz","visits":2,"note":null}`
    expect read_row("v1", "people", "a") == `{"name":"Al","visits":0,"note":null}`
  })
}

// ## Races and faults

const di_wu = `{"name":"Di Wu","visits":0,"note":null}`

// Versions 1 and 4 put the same row at once. Returns their replies.
fn race_to_put(key: Str) -> List<Text> {
  rows = [("v1", `{"name":"Di Wu"}`), ("v4", `{"first":"Di","last":"Wu"}`)]
  tasks.map(rows, ((name, row)) => send(name, put("people", key, row)))
}

test "of puts that race for a new key, just one creates it" {
  with_visitors(() => {
    expect simulate(only: [], () => race_to_put("r")).sorted() == [replaced, created]
    expect read_row("v1", "people", "r") == di_wu
  })
}

test "a reader finds the old row or the new one while puts replace it" {
  with_visitors(() => {
    speak("reader", 1, ["people"])
    before = read_row("reader", "people", "a")
    (replies, found) = simulate(
      only: [],
      () => tasks.all(
        () => race_to_put("a"),
        () => List.filled_by(3, _ => read_row("reader", "people", "a")),
      ),
    )

    expect replies == [replaced, replaced]
    expect found.all(row => row == before or row == di_wu)
  })
}

test "a put doesn't undo a write that races it, to a column that it can't see" {
  with_visitors(() => {
    confirm_migration(5, "people", add_email)
    speak("v5", 5, ["people"])
    set_email = update("people", "a", `{"email":"di@example.com"}`)
    (replies, updated) =
      simulate(only: [], () => tasks.all(() => race_to_put("a"), () => send("v5", set_email)))

    expect replies == [replaced, replaced] and updated == ok
    expect read_row("v5", "people", "a")
      == `{"first":"Di","last":"Wu","visits":0,"remark":null,"email":"di@example.com"}`
  })
}

// The later of the two finds nothing to store, but what it found may not be on disk yet.
test "whatever fails, a confirmed put is kept, a refused one isn't, and no row goes missing" {
  with_visitors(() => {
    key = each("a", "new")
    before = read_row("v1", "people", key)
    replies = simulate(() => race_to_put(key))

    // A change whose connection was reset may still be on its way to the disk.
    scenarios.wait(1m)
    speak("reader", 1, ["people"])
    after = read_row("reader", "people", key)
    expect after == before or after == di_wu
    expect replies.count(reply => reply == created) <= if key == "new" { 1 } else { 0 }
    if replies.has(created) or replies.has(replaced) { expect after == di_wu }
    if replies.all(reply => reply != "" and error_of(reply) == "unavailable") {
      expect after == before
    }
  })
}
