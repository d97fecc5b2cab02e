// A batch's increments.
import server/scenarios
import /test/requests { about, batch, increment, insert, ok, results, retire, sum_of }
import ./fixtures { account_ann, balances, expect_bad_step, pay_60, with_accounts }
import ./helpers { blame_of, error_of, read_row, send, step_of }

with scenarios

test "a check and two increments move an amount once, and keep the columns that they can't see" {
  with_accounts(() => {
    expect send("v1", pay_60()) == `{"results":[{"ok":true},{"value":40},{"value":32760}]}`
    expect read_row("v5", "accounts", "a") == account_ann.replace("100", "40")
    expect step_of(send("v1", pay_60())) == ("check_failed", 1)
    expect balances("v1") == [40, 32760]
  })
}

test "each sum has to suit every served version, even if a later step would undo it" {
  with_accounts(() => {
    expect error_of(send("v1", pay_60())) == "none"
    steps = [
      insert("log", "1", `{"note":"pay"}`),
      increment("accounts", "a", "balance", -10),
      increment("accounts", "b", "balance", 10),
      increment("accounts", "b", "balance", -10),
    ]
    reply = send("v5", batch(steps))
    expect blame_of(reply) == ("unfaithful", 2) and step_of(reply) == ("unfaithful", 3)
    expect step_of(send("v1", batch(steps))) == ("no_table", 1)
    expect step_of(send("v1", batch(steps[1..]))) == ("bad_value", 2)
    expect read_row("v5", "log", "1") == "no_row"
    expect balances("v5") == [40, 32760]

    expect send("admin", retire(2)) == ok
    expect step_of(send("v1", batch(steps[1..]))) == ("retired", none)
    expect send("v5", batch(steps)) == results([ok, sum_of(30), sum_of(32770), sum_of(32760)])
  })
}

test "an increment needs a row, and an integer in its column" {
  with_accounts(() => {
    refusals: List<(Text, Text)> = [
      (increment("accounts", "a", "first", 1), "bad_value"),
      (increment("accounts", "b", "email", 0), "bad_value"),
      (increment("accounts", "a", "balance", Int.max_value()), "bad_value"),
      (increment("accounts", "a", "name", 1), "no_column"),
      (increment("accounts", "zz", "balance", 1), "no_row"),
      (increment("accounts", "zz", "name", 1), "no_row"),
    ]
    for (step, error) in refusals { expect step_of(send("v5", batch([step]))) == (error, 1) }

    expect error_of(send("v1", increment("accounts", "a", "balance", 1))) == "bad_request"
    by = each("9223372036854775808", "1.5", "null", `"1"`)
    expect_bad_step(
      about("increment", "accounts", "a").put("column", "balance").raw("by", by).finish()
    )
  })
}
