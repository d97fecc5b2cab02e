// How lines are read and answered, and what closes a connection.
import server/scenarios { set_disk_fault, write_bytes }
import /test/requests { migrate, ok, update }
import ../main { with_server }
import ./fixtures { create_people, with_ann }
import ./helpers { become_admin, error_of, send }

with scenarios

test "a line that isn't a request closes the connection, and the lines after it aren't run" {
  with_server(() => {
    line = each("HELLO", `{}`, `{"op":"eat"}`, `{"op":"migrate"}`)
    reply = write_bytes("admin", "{line}\n{migrate(1, "people", create_people)}\n", 1s)
    expect error_of(reply.bytes().utf8_lossy()) == "bad_request"
    expect reply.is_closed()

    become_admin("second admin")
    expect send("second admin", migrate(1, "people", create_people)) == ok
  })
}

test "a value that no column could hold is a bad request, and is never rounded" {
  with_ann(() => {
    row = each(`{"age":1.5}`, `{"age":9223372036854775808}`, `{"age":[1]}`, `{"age":1,"age":2}`)
    expect error_of(send("old", update("people", "k", row))) == "bad_request"
  })
}

test "a write's confirmation doesn't wait for the request that was sent after it" {
  with_ann(() => {
    set_disk_fault(:slow(1s))
    lines = update("people", "k", `{"age":31}`) + "\n" + update("people", "k", `{"age":32}`) + "\n"
    first = scenarios.write_bytes_until("old", lines, 10s, reply => reply.contains("\n"))
    expect first.body == "{ok}\n"
    expect write_bytes("old", "", 10s).body == "{ok}\n"
  })
}
