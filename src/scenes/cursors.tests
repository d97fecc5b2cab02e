// Prepared filters and their cursors.
import json
import tasks
import server/scenarios
import /test/requests {
  close, condition_on_param, delete, drop, fetch, forget, insert, migrate, ok, open, prepare,
  retire, update,
}
import ./fixtures { split_name, with_ann, with_four_rows }
import ./helpers { confirm_migration, error_of, expect_closing_refusal, send, speak }

with scenarios

test "a filter and a cursor keep their meaning and their columns while migrations commit" {
  with_ann(() => {
    expect send("old", insert("people", "m", `{"name":"Bo Ng"}`)) == ok
    expect send("old", prepare("f", "people", [condition_on_param("name", "starts_with", "p")]))
      == ok
    expect send("old", open("c", "f", `{"p":"Ann L"}`)) == ok
    expect send("old", fetch("c", 1))
      == `{"rows":[{"key":"k","row":{"name":"Ann Lee","age":30}}],"done":false}`

    confirm_migration(2, "people", split_name)
    confirm_migration(3, "people", drop("age"))
    speak("new", 3, ["people"])
    expect send("new", update("people", "m", `{"first":"Ann","last":"Li"}`)) == ok
    expect send("old", fetch("c", 1))
      == `{"rows":[{"key":"m","row":{"name":"Ann Li","age":0}}],"done":false}`
    expect send("old", fetch("c", 1)) == `{"rows":[],"done":true}`

    expect send("old", close("c")) == ok
    expect error_of(send("old", fetch("c", 1))) == "no_cursor"
    expect send("old", open("c", "f", `{"p":"Ann Li"}`)) == ok
    expect send("old", fetch("c"))
      == `{"rows":[{"key":"m","row":{"name":"Ann Li","age":0}}],"done":true}`
  })
}

test "filters and cursors belong to their session, and an open cursor isn't replaced" {
  with_ann(() => {
    expect send("old", prepare("f", "people", [])) == ok
    expect send("old", open("c", "f", `{}`)) == ok
    expect error_of(send("old", open("c", "f"))) == "exists"

    speak("other", 1, ["people"])
    expect error_of(send("other", open("c", "f"))) == "no_filter"
    expect error_of(send("other", fetch("c", 1))) == "no_cursor"

    expect send("old", forget("f")) == ok
    expect error_of(send("old", open("d", "f"))) == "no_filter"
    expect error_of(send("old", forget("f"))) == "no_filter"
    expect error_of(send("other", close("c"))) == "no_cursor"
    expect error_of(send("old", fetch("c", 1))) == "none"
  })
}

test "a cursor gives no more rows once its version is retired" {
  with_ann(() => {
    expect send("old", prepare("f", "people", [])) == ok
    expect send("old", open("c", "f")) == ok
    confirm_migration(2, "people", split_name)
    expect send("admin", retire(2)) == ok
    expect error_of(send("old", fetch("c", 1))) == "retired"
  })
}

test "a session may have 64 filters and 16 cursors" {
  with_ann(() => {
    for i in 0..64 { expect send("old", prepare("f{i}", "people", [])) == ok }
    expect error_of(send("old", prepare("more", "people", []))) == "limit"
    expect send("old", prepare("f0", "people", [])) == ok

    for i in 0..16 { expect send("old", open("c{i}", "f0")) == ok }
    expect error_of(send("old", open("more", "f0"))) == "limit"
  })
}

test "a cursor gives each lasting row once, while others write and a migration commits" {
  with_ann(() => {
    for key in ["a", "p", "z"] {
      expect send("old", insert("people", key, `{"name":"Bo Ng"}`)) == ok
    }

    expect send("old", prepare("f", "people", [condition_on_param("age", ">=", "age")])) == ok
    expect send("old", open("c", "f", `{"age":0}`)) == ok
    speak("writer", 1, ["people"])
    (pages, replies, migrated) = simulate(
      only: [],
      () => tasks.all(
        () => List.filled_by(6, _ => json.parse(send("old", fetch("c", 1)))),
        () => [
          delete("people", "k"),
          insert("people", "b", `{"name":"Cy"}`),
          insert("people", "y", `{"name":"Di","age":-1}`),
        ].map(line => send("writer", line)),
        () => send("admin", migrate(2, "people", split_name)),
      ),
    )
    expect replies.all(reply => reply == ok) and migrated == ok

    var keys = List<Text>()
    for page in pages {
      for found in page.at("rows").items() {
        keys.push(found.at("key").text())
        expect found.at("row").at("name").opt_text() is not none
      }
    }

    // Only "b" and "k" came or went during the scan, and the filter never picked "y".
    expect keys.join("") is "apz" | "abpz" | "akpz" | "abkpz"
    expect pages[5].at("done").bool()
  })
}

// ## Several cursors, and the size of a page

const row_a = `{"key":"a","row":{"name":"Ann Lee","n":1}}`
const row_b = `{"key":"b","row":{"name":"Bo Ng","n":2}}`
const row_c = `{"key":"c","row":{"name":"Cy Lee","n":1}}`
const row_d = `{"key":"d","row":{"name":"Di Wu","n":2}}`

fn page_of(rows: [Text], done: Bool) -> Text {
  json.object().raw_list("rows", rows).put("done", done).finish()
}

test "each of a session's cursors keeps its own place and params, even if its filter is replaced" {
  with_four_rows(() => {
    expect send("v1", prepare("f", "t", [condition_on_param("n", "=", "p")])) == ok
    expect send("v1", open("x", "f", `{"p":1}`)) == ok
    expect send("v1", open("y", "f", `{"p":2}`)) == ok
    expect send("v1", fetch("x", 1)) == page_of([row_a], done: false)
    expect send("v1", fetch("y", 1)) == page_of([row_b], done: false)
    expect send("v1", fetch("x")) == page_of([row_c], done: true)
    expect send("v1", close("x")) == ok

    with_null_param = `{"column":"name","is":"starts_with","value":"A","param":null}`
    expect send("v1", prepare("f", "t", [with_null_param])) == ok
    expect send("v1", open("x", "f")) == ok
    expect send("v1", fetch("x")) == page_of([row_a], done: true)
    expect send("v1", fetch("y")) == page_of([row_d], done: true)
  })
}

test "a fetch's limit may be 1,000, and one of 0 or 1,001 is a bad request" {
  with_four_rows(() => {
    for limit in [1_000, 0, 1_001] {
      speak("reader-{limit}", 1, ["t"])
      expect send("reader-{limit}", prepare("f", "t")) == ok
      expect send("reader-{limit}", open("c", "f")) == ok
    }

    expect send("reader-1000", fetch("c", 1_000))
      == page_of([row_a, row_b, row_c, row_d], done: true)
    for limit in [0, 1_001] {
      expect_closing_refusal("reader-{limit}", fetch("c", limit), "bad_request")
    }
  })
}
