// A batch's checks.
import json
import server/scenarios
import /test/requests {
  about, batch, check, check_absent, check_exists, condition, delete, insert, ok, results, update,
}
import ./fixtures { account_ann, expect_bad_step, with_accounts }
import ./helpers { error_of, read_row, send, step_of }

with scenarios

fn check_name(name: Str) -> Text {
  check("accounts", "a", [condition("name", "=", json.quote(name))])
}

test "a check fails on a change that its version can see, and on no other" {
  with_accounts(() => {
    expect send("v5", update("accounts", "a", `{"email":"ann@example.org"}`)) == ok
    rename = batch([check_name("Ann Lee"), update("accounts", "a", `{"name":"Ann Ng"}`)])
    expect send("v1", rename) == results([ok, ok])
    expect read_row("v5", "accounts", "a")
      == `{"first":"Ann","last":"Ng","balance":100,"email":"ann@example.org"}`

    expect send("v5", update("accounts", "a", `{"last":"Wu"}`)) == ok
    expect step_of(send("v1", batch([check_name("Ann Ng")]))) == ("check_failed", 1)
    expect send("v5", batch([check("accounts", "b", [condition("email", "=", "null")])]))
      == results([ok])
  })
}

test "a condition that prepare would refuse gets the same error, even if the row is missing" {
  with_accounts(() => {
    (wrong, error) = each<(Text, Text)>(
      (condition("email", "=", `"x"`), "no_column"),
      (condition("balance", "=", `"1"`), "bad_value"),
      (condition("balance", "starts_with", "1"), "bad_value"),
    )
    conditions = [condition("balance", "<", "0"), wrong]
    for key in ["a", "zz"] {
      expect step_of(send("v1", batch([check("accounts", key, conditions)]))) == (error, 1)
    }

    absent_log = check_absent("log", "1")
    expect step_of(send("v1", batch([absent_log]))) == ("no_table", 1)
  })
}

test "a check may have 100 conditions, and each of them counts" {
  with_accounts(() => {
    most = List.filled(99, condition("balance", "<", "100000"))
    met = most + [condition("balance", "=", "100")]
    expect send("v1", batch([check("accounts", "a", met)])) == results([ok])
    expect step_of(send("v1", batch([check("accounts", "b", met)]))) == ("check_failed", 1)
    expect step_of(send("v1", batch([check("accounts", "a", met + [most[0]])]))) == ("limit", 1)
  })
}

test "a check can require that a row is absent, or just that it exists" {
  with_accounts(() => {
    steps = [
      check_absent("accounts", "c"),
      insert("accounts", "c", `{"name":"Cy Oz","balance":0}`),
      delete("accounts", "a"),
      insert("accounts", "a", `{"name":"Al","balance":5}`),
      check_exists("accounts", "zz"),
    ]
    expect step_of(send("v1", batch(steps))) == ("check_failed", 5)
    expect read_row("v5", "accounts", "c") == "no_row"
    expect read_row("v5", "accounts", "a") == account_ann

    expect send("v1", batch(steps[..4])) == results([ok, ok, ok, ok])
    expect read_row("v5", "accounts", "a") == `{"first":"Al","last":null,"balance":5,"email":null}`
    expect step_of(send("v1", batch(steps[..4]))) == ("check_failed", 1)
    expect send("v1", batch([check_exists("accounts", "c"), check("accounts", "c", [])]))
      == results([ok, ok])
  })
}

test "a check with a param or a wrong absent is a bad request, and so is one outside a batch" {
  with_accounts(() => {
    expect error_of(send("v1", check("accounts", "a", []))) == "bad_request"
    expect_bad_step(
      each<Text>(
        check("accounts", "a", [`{"column":"balance","is":"=","param":"p"}`]),
        check("accounts", "a", [`{"column":"balance","is":"=","value":1,"param":"p"}`]),
        check("accounts", "a", [`{"column":"balance","is":"="}`]),
        about("check", "accounts", "a").raw("where", "null").finish(),
        about("check", "accounts", "a").put("absent", true).raw("where", "[]").finish(),
        about("check", "accounts", "a").put("absent", false).finish(),
        about("check", "accounts", "a").raw("absent", "null").finish(),
        about("check", "accounts", "a").put("absent", 1).finish(),
      )
    )
  })
}
