// Drops with a fill. src/fills.tests tries them on random splits and widenings.
import server/scenarios { start }
import /test/requests { column, create, created, drop, insert, migrate, ok, put, retire, widen }
import ../main { with_server }
import ./fixtures { drop_a_widened_column, split_name, split_parts_twice }
import ./helpers { blame_of, confirm_migration, read_row, send, speak }

with scenarios

// This registers versions 6 to 8.
fn drop_a_first_part() {
  confirm_migration(6, "people", create([column("name", "text(12)"), column("age", "int8")]))
  confirm_migration(7, "people", split_name)
  expect blame_of(send("admin", migrate(8, "people", drop("first", `"Mary Ann"`))))
    == ("bad_migration", 7)
  confirm_migration(8, "people", drop("first", `"Mary"`))

  speak("v8", 8, ["people", "stock"])
  expect send("v8", insert("people", "k", `{"last":"Lee","age":30}`)) == ok
  speak("v6", 6, ["people", "stock"])
  expect read_row("v6", "people", "k") == `{"name":"Mary Lee","age":30}`
  reply = send("v8", insert("people", "m", `{"last":"Featherstone","age":30}`))
  expect blame_of(reply) == ("unfaithful", 7)
}

test "a drop is refused if a served version can't take its fill, and accepted if it has none" {
  with_server(() => {
    drop_a_widened_column()
    drop_a_first_part()

    confirm_migration(9, "people", drop("age"))
    speak("v9", 9, ["people", "stock"])
    expect blame_of(send("v9", insert("people", "n", `{"last":"Ng"}`))) == ("unfaithful", 9)
  })
}

// This registers versions 1 and 2.
fn drop_plan_with_null() {
  confirm_migration(1, "users", create([
    column("id", "int32"),
    column("plan", "text(10)?", `"free"`),
  ]))
  confirm_migration(2, "users", drop("plan", "null"))
}

test "older versions see a fill of null in newer inserts and puts, also after a restart" {
  with_server(() => {
    drop_plan_with_null()
    for version in [1, 2] { speak("v{version}", version, ["users"]) }
    expect send("v2", insert("users", "a", `{"id":1}`)) == ok
    expect send("v1", insert("users", "b", `{"id":2}`)) == ok
    expect read_row("v1", "users", "a") == `{"id":1,"plan":null}`
    expect read_row("v1", "users", "b") == `{"id":2,"plan":"free"}`

    start([])
    for version in [1, 2] { speak("later v{version}", version, ["users"]) }
    expect send("later v2", put("users", "c", `{"id":3}`)) == created
    expect read_row("later v1", "users", "c") == `{"id":3,"plan":null}`
  })
}

test "a fill of null is refused if a served version can't hold it, and leaving it out isn't" {
  with_server(() => {
    drop_plan_with_null()
    confirm_migration(3, "stock", create([column("n", "int8", "5")]))
    reply = send("admin", migrate(4, "stock", drop("n", "null")))
    expect blame_of(reply) == ("bad_migration", none)

    confirm_migration(4, "stock", widen("n", "int8?"))
    expect blame_of(send("admin", migrate(5, "stock", drop("n", "null")))) == ("bad_migration", 4)

    confirm_migration(5, "stock", drop("n"))
    for version in [3, 5] { speak("v{version}", version, ["stock", "users"]) }
    expect send("v5", insert("stock", "a", `{}`)) == ok
    expect read_row("v3", "stock", "a") == `{"n":5}`
  })
}

test "a fill is refused if it wouldn't fit its whole, even beside an empty first part" {
  with_server(() => {
    confirm_migration(1, "people", create([column("name", "text(10)")]))
    confirm_migration(2, "people", split_name)
    expect blame_of(send("admin", migrate(3, "people", drop("last", `"(no value)"`))))
      == ("bad_migration", 2)
    confirm_migration(3, "people", drop("last", `"(unknown)"`))

    for version in [1, 3] { speak("v{version}", version, ["people"]) }
    expect send("v3", insert("people", "a", `{"first":""}`)) == ok
    expect read_row("v1", "people", "a") == `{"name":" (unknown)"}`
    expect blame_of(send("v3", insert("people", "b", `{"first":"Bo"}`))) == ("unfaithful", 2)
  })
}

test "a fill with the separator of a split further back is refused, until that's retired" {
  with_server(() => {
    split_parts_twice()
    drop_size = migrate(4, "parts", drop("size", `"n/a"`))
    expect blame_of(send("admin", drop_size)) == ("bad_migration", 2)
    expect send("admin", retire(2)) == ok
    expect send("admin", drop_size) == ok

    for version in [2, 4] { speak("v{version}", version, ["parts"]) }
    expect send("v4", insert("parts", "a", `{"make":"x","lot":"7"}`)) == ok
    expect read_row("v2", "parts", "a") == `{"model":"x-n/a","lot":"7"}`
  })
}
