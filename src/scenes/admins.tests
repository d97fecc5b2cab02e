// Signing in, and what only an administrator may do.
import net
import server/scenarios
import /test/requests { add, admin_token, hello, migrate, ok, rename, retire, sign_in, versions }
import ../main { with_server }
import ./fixtures { create_people, with_four_rows }
import ./helpers { confirm_migration, error_of, expect_closing_refusal, read_row, send, speak }

with scenarios

test "only an administrator can migrate or retire" {
  with_server(() => {
    expect error_of(send("stranger", migrate(1, "people", create_people))) == "forbidden"
    expect error_of(send("stranger", retire(0))) == "forbidden"

    expect_closing_refusal("stranger", sign_in("guess"), "bad_token")
    confirm_migration(1, "people", create_people)
  })
}

test "a wrong token gets the same reply however near it is to the right one" {
  with_server(() => {
    guess = each<Text>(
      "",
      admin_token[..31],
      "{admin_token}0",
      admin_token[..31] + "0",
      admin_token.upper_ascii(),
    )
    expect send("stranger", sign_in(guess))
      == `{"error":"bad_token","message":"that isn't an administrator's token"}`
  })
}

// Sends a token on a new connection, which seems to come from one address on the Internet.
fn sign_in_from_afar(connection: Str, guess: Str) -> Text {
  _ = send(connection, versions)
  Net.peer_key.answer_next(net.PeerKey { network: 1, subnet: 1, is_public: true })
  send(connection, sign_in(guess))
}

test "a public address that keeps guessing is told to try later, but a long token still works" {
  with_server(() => {
    replies = List.filled_by(40, i => sign_in_from_afar("guesser-{i}", "guess"))
    expect replies[0].contains("isn't an administrator's token")
    expect replies.has(
      `{"error":"bad_token","message":"there have been too many wrong tokens, so try later"}`
    )
    expect sign_in_from_afar("owner", admin_token) == ok
  })
}

test "an administrator who retires their own session's version can still migrate" {
  with_four_rows(() => {
    confirm_migration(2, "t", add("N", "bool", "true"))
    speak("admin", 1, ["t"])
    expect send("admin", retire(2)) == ok
    expect read_row("admin", "t", "a") == "retired"
    expect error_of(send("admin", hello(2))) == "version_fixed"

    confirm_migration(3, "t", rename("N", "flag"))
    expect send("admin", versions) == `{"oldest":2,"newest":3}`
  })
}
