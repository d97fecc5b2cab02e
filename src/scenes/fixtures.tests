// The tables and rows that tests of several subjects start from.
import json
import /test/requests {
  add, batch, check, column, condition, create, created, drop, get, increment, insert, migrate, ok,
  put, rename, retire, split, versions, widen,
}
import ../main { with_server }
import ./helpers { blame_of, confirm_migration, read_row, send, speak, step_of }

pub const create_people: Text = create([column("name", "text(20)"), column("age", "int8", "0")])
pub const split_name: Text = split("name", " ", "first", "last")
pub const add_email: Text = add("email", "text(20)?")

// ## People

// The connection "old" speaks version 1, and has inserted Ann Lee.
pub fn with_ann(scenario: fn()) {
  with_server(() => {
    confirm_migration(1, "people", create_people)
    speak("old", 1, ["people"])
    expect send("old", insert("people", "k", `{"name":"Ann Lee","age":30}`)) == ok
    scenario()
  })
}

pub const visitor_ann: Str = `{"first":"Ann","last":"Lee","visits":3,"remark":"new"}`

// The connections "v1" and "v4" speak those versions, and Ann Lee has been put under "a".
pub fn with_visitors(scenario: fn()) {
  with_server(() => {
    confirm_migration(1, "people", create([
      column("name", "text(20)"),
      column("visits", "int16", "0"),
      column("note", "text(20)?"),
    ]))
    confirm_migration(2, "people", widen("visits", "int32"))
    confirm_migration(3, "people", split_name)
    confirm_migration(4, "people", rename("note", "remark"))
    speak("v1", 1, ["people"])
    speak("v4", 4, ["people"])
    expect send("v1", put("people", "a", `{"name":"Ann Lee","visits":3,"note":"new"}`)) == created
    scenario()
  })
}

// ## Accounts

pub const account_ann: Str = `{"first":"Ann","last":"Lee","balance":100,"email":"ann@example.com"}`

// The connections "v1" and "v5" speak those versions, and there are accounts under "a" and "b".
pub fn with_accounts(scenario: fn()) {
  with_server(() => {
    confirm_migration(1, "accounts", create([
      column("name", "text(20)"),
      column("balance", "int16"),
    ]))
    confirm_migration(2, "accounts", widen("balance", "int32"))
    confirm_migration(3, "accounts", split_name)
    confirm_migration(4, "accounts", add("email", "text(40)?"))
    confirm_migration(5, "log", create([column("note", "text(20)")]))
    speak("v1", 1, ["accounts"])
    speak("v5", 5, ["accounts", "log"])

    steps = [
      insert(
        "accounts",
        "a",
        `{"first":"Ann","last":"Lee","balance":100,"email":"ann@example.com"}`,
      ),
      insert("accounts", "b", `{"first":"Bo","balance":32700}`),
      get("accounts", "b"),
    ]
    expect send("v5", batch(steps))
      == `{"results":[{"ok":true},{"ok":true},`
        + `{"row":{"first":"Bo","last":null,"balance":32700,"email":null}}]}`
    scenario()
  })
}

// Reads those of "a" and "b" in one batch.
pub fn balances(connection: Str) -> List<Int> {
  reply = json.parse(send(connection, batch([get("accounts", "a"), get("accounts", "b")])))
  reply.at("results").items().map(found => found.at("row").at("balance").int())
}

// Moves 60 from "a" to "b", if "a" has that much. It's for version 1.
pub fn pay_60() -> Text {
  conditions = [condition("name", "=", `"Ann Lee"`), condition("balance", ">=", "60")]
  batch([
    check("accounts", "a", conditions),
    increment("accounts", "a", "balance", -60),
    increment("accounts", "b", "balance", 60),
  ])
}

// None of the batch runs, so its first step would be refused if it were looked at.
pub fn expect_bad_step(step: Text) {
  expect step_of(send("v5", batch([get("accounts", "zz"), step]))) == ("bad_request", none)
}

// ## Stock and parts

// This registers versions 1 to 5, retires those before 2, and leaves a nut in stock under "a".
pub fn drop_a_widened_column() {
  confirm_migration(1, "stock", create([column("item", "text(20)"), column("n", "int8")]))
  confirm_migration(2, "stock", widen("n", "int16"))
  confirm_migration(3, "stock", rename("n", "qty"))
  confirm_migration(4, "stock", widen("qty", "int32"))

  refusals: List<(Text, Int?)> = [("1000", 2), ("128", 2), ("100000", 4), (`"x"`, none)]
  for (fill, blamed) in refusals {
    reply = send("admin", migrate(5, "stock", drop("qty", fill)))
    expect blame_of(reply) == ("bad_migration", blamed)
  }

  expect send("admin", versions) == `{"oldest":0,"newest":4}`

  expect send("admin", retire(2)) == ok
  confirm_migration(5, "stock", drop("qty", "1000"))
  speak("v5", 5, ["stock"])
  expect send("v5", insert("stock", "a", `{"item":"nut"}`)) == ok
  speak("v2", 2, ["stock"])
  expect read_row("v2", "stock", "a") == `{"item":"nut","n":1000}`
}

// This registers versions 1 to 3.
pub fn split_parts_twice() {
  confirm_migration(1, "parts", create([column("code", "text(30)")]))
  confirm_migration(2, "parts", split("code", "/", "model", "lot"))
  confirm_migration(3, "parts", split("model", "-", "make", "size"))
}

// ## Four rows

// The connection "v1" speaks version 1, which has the table "t" with rows under "a" to "d".
pub fn with_four_rows(scenario: fn()) {
  with_server(() => {
    confirm_migration(1, "t", create([column("name", "text(20)"), column("n", "int8")]))
    speak("v1", 1, ["t"])
    expect send("v1", insert("t", "a", `{"name":"Ann Lee","n":1}`)) == ok
    expect send("v1", insert("t", "b", `{"name":"Bo Ng","n":2}`)) == ok
    expect send("v1", insert("t", "c", `{"name":"Cy Lee","n":1}`)) == ok
    expect send("v1", insert("t", "d", `{"name":"Di Wu","n":2}`)) == ok
    scenario()
  })
}
