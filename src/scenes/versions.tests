// Announcing, registering and retiring versions.
import tasks
import server/scenarios
import /test/requests {
  batch, close, condition, delete, describe, fetch, forget, get, hello, insert, migrate, ok, open,
  prepare, put, retire, update, versions, widen,
}
import ../main { with_server }
import ./fixtures { create_people, split_name, split_parts_twice, with_ann }
import ./helpers { become_admin, confirm_migration, error_of, read_row, send, speak }

with scenarios

test "a session announces one version, and sees that version's tables" {
  with_server(() => {
    confirm_migration(1, "people", create_people)
    expect send("new", versions) == `{"oldest":0,"newest":1}`
    expect error_of(send("new", describe("people"))) == "no_version"
    expect error_of(send("new", hello(2))) == "no_version"
    speak("new", 1, ["people"])
    expect error_of(send("new", hello(0))) == "version_fixed"
    expect send("new", describe("people"))
      == `{"columns":[{"name":"name","type":"text(20)"},{"name":"age","type":"int8"}]}`

    speak("old", 0, [])
    expect error_of(send("old", describe("people"))) == "no_table"
  })
}

test "a version can't be skipped" {
  with_server(() => {
    expect send("admin", migrate(2, "people", create_people))
      == `{"error":"conflict","message":"the next migration is number 1"}`
    confirm_migration(1, "people", create_people)
  })
}

test "a wide value is refused until the old version is retired, which shuts out its sessions" {
  with_ann(() => {
    confirm_migration(2, "people", widen("age", "int16"))
    speak("new", 2, ["people"])
    expect send("new", update("people", "k", `{"age":300}`))
      == `{"error":"unfaithful","migration":2,"message":`
        + `"migration 2 (widen age to int16) can't carry this write back to version 1"}`

    expect send("admin", retire(2)) == ok
    expect send("new", update("people", "k", `{"age":300}`)) == ok
    expect read_row("old", "people", "k") == "retired"
    expect error_of(send("old", update("people", "k", `{"age":1}`))) == "retired"
    expect error_of(send("late", hello(1))) == "retired"
  })
}

test "an old session keeps to its own tables and columns, and can do nothing once it's retired" {
  with_ann(() => {
    confirm_migration(2, "people", split_name)
    confirm_migration(3, "pets", create_people)
    speak("new", 3, ["people", "pets"])
    expect send("new", insert("pets", "k", `{"name":"Rex"}`)) == ok

    speak("late", 1, ["people"])
    expect send("late", describe("people"))
      == `{"columns":[{"name":"name","type":"text(20)"},{"name":"age","type":"int8"}]}`
    expect send("late", prepare("f", "people", [condition("name", "=", `"Ann Lee"`)])) == ok
    expect error_of(send("late", delete("pets", "k"))) == "no_table"

    expect send("admin", retire(2)) == ok
    for line in [
      describe("people"),
      get("people", "k"),
      insert("people", "k", `{}`),
      update("people", "k", `{}`),
      delete("people", "k"),
      prepare("g", "people", []),
      open("c", "f"),
    ] {
      expect error_of(send("late", line)) == "retired"
    }
  })
}

test "filters and cursors need a version that's served, whether or not their names are known" {
  with_server(() => {
    split_parts_twice()
    speak("v2", 2, ["parts"])
    expect send("v2", prepare("f", "parts")) == ok
    expect send("v2", open("c", "f")) == ok
    expect send("admin", retire(3)) == ok

    lines = [fetch("c"), fetch("z"), close("c"), close("z"), forget("f"), forget("z")]
    for line in lines[..] + [open("d", "z")] { expect error_of(send("v2", line)) == "retired" }
    expect send("v2", versions) == `{"oldest":3,"newest":3}`
    for line in lines { expect error_of(send("stranger", line)) == "no_version" }
  })
}

// The twelve requests that need a version.
fn requests_naming(table: Str, key: Str, filter: Str, cursor: Str) -> List<Text> {
  [
    describe(table),
    get(table, key),
    insert(table, key, `{}`),
    update(table, key, `{}`),
    put(table, key, `{}`),
    delete(table, key),
    batch([get(table, key)]),
    prepare(filter, table),
    forget(filter),
    open(cursor, filter),
    fetch(cursor),
    close(cursor),
  ]
}

test "twelve requests get no_version before hello, and retired afterward, whatever they name" {
  with_ann(() => {
    is_at_limits = each(false, true)
    for i in 0..if is_at_limits { 64 } else { 1 } {
      expect send("old", prepare("f{i}", "people", [])) == ok
    }

    for i in 0..if is_at_limits { 16 } else { 1 } { expect send("old", open("c{i}", "f0")) == ok }
    confirm_migration(2, "people", split_name)
    expect send("admin", retire(2)) == ok

    for line in requests_naming(
      each("people", "z"),
      each("k", "z"),
      each("f0", "z"),
      each("c0", "z"),
    ) {
      expect error_of(send("stranger", line)) == "no_version"
      expect error_of(send("old", line)) == "retired"
    }
  })
}

// ## Races

test "of administrators who register the same version at once, only one succeeds" {
  with_server(() => {
    for i in 0..3 { become_admin("admin-{i}") }
    replies = simulate(only: [], () => {
      tasks.map_index(3, i => send("admin-{i}", migrate(1, "people", create_people)))
    })

    expect replies.map(reply => error_of(reply)).sorted() == ["conflict", "conflict", "none"]
  })
}

test "an old client's write that races its retirement is either carried forward or refused" {
  with_ann(() => {
    confirm_migration(2, "people", split_name)
    speak("new", 2, ["people"])
    (reply, _) = simulate(
      only: [],
      () => tasks.all(
        () => send("old", update("people", "k", `{"name":"Bo Ng"}`)),
        () => send("admin", retire(2)),
      ),
    )

    if reply == ok {
      expect read_row("new", "people", "k") == `{"first":"Bo","last":"Ng","age":30}`
    } else {
      expect error_of(reply) == "retired"
      expect read_row("new", "people", "k") == `{"first":"Ann","last":"Lee","age":30}`
    }
  })
}
