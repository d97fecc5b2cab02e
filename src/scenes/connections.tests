// How lines are read and answered, which names and keys they may have, and what closes a
// connection.
import server/scenarios { set_disk_fault, write_bytes }
import /test/requests { add, insert, migrate, ok, rename, update, versions }
import ../main { with_server }
import ./fixtures { create_people, with_ann, with_four_rows }
import ./helpers {
  become_admin, confirm_migration, error_of, expect_closing_refusal, read_row, send, speak,
}

with scenarios

test "a line that isn't a request closes the connection, and the lines after it aren't run" {
  with_server(() => {
    line = each("HELLO", `{}`, `{"op":"eat"}`, `{"op":"migrate"}`)
    lines = line + "\n" + migrate(1, "people", create_people)
    expect_closing_refusal("admin", lines, "bad_request")

    become_admin("second admin")
    expect send("second admin", migrate(1, "people", create_people)) == ok
  })
}

test "a value that no column could hold is a bad request, and is never rounded" {
  with_ann(() => {
    row = each(`{"age":1.5}`, `{"age":9223372036854775808}`, `{"age":[1]}`, `{"age":1,"age":2}`)
    expect error_of(send("old", update("people", "k", row))) == "bad_request"
  })
}

test "a write's confirmation doesn't wait for the request that was sent after it" {
  with_ann(() => {
    set_disk_fault(:slow(1s))
    lines = update("people", "k", `{"age":31}`) + "\n" + update("people", "k", `{"age":32}`) + "\n"
    first = scenarios.write_bytes_until("old", lines, 10s, reply => reply.contains("\n"))
    expect first.body == "{ok}\n"
    expect write_bytes("old", "", 10s).body == "{ok}\n"
  })
}

test "a key may have 256 bytes, and a longer or an empty one is a bad request" {
  with_four_rows(() => {
    longest = "é".repeat(128)
    row = `{"name":"","n":0}`
    expect send("v1", insert("t", longest, row)) == ok
    expect read_row("v1", "t", longest) == row
    expect_closing_refusal("v1", insert("t", each<Text>(longest + "x", ""), row), "bad_request")
  })
}

test "the case of a column's name, a table's name and a key matters" {
  with_four_rows(() => {
    confirm_migration(2, "t", add("N", "bool", "true"))
    speak("v2", 2, ["t"])
    expect read_row("v2", "t", "a") == `{"name":"Ann Lee","n":1,"N":true}`
    expect read_row("v2", "T", "a") == "no_table"
    expect read_row("v2", "t", "A") == "no_row"
  })
}

test "a connection is closed without a word after ten idle minutes, and a request starts them over" {
  with_four_rows(() => {
    confirm_migration(2, "t", add("N", "bool", "true"))
    confirm_migration(3, "t", rename("N", "flag"))
    for name in ["quiet", "active"] { speak(name, 3, ["t"]) }

    scenarios.wait(9m)
    expect send("active", versions) == `{"oldest":0,"newest":3}`
    expect not write_bytes("quiet", "", 58s).is_closed()
    at_ten_minutes = write_bytes("quiet", "", 2s)
    expect at_ten_minutes.is_closed() and at_ten_minutes.bytes().is_empty()

    // A new connection would answer this too, but it wouldn't have a version.
    scenarios.wait(1m)
    expect send("active", versions) == `{"oldest":0,"newest":3}`
    expect read_row("active", "t", "a") == `{"name":"Ann Lee","n":1,"flag":true}`
  })
}
