// Who may change the schema.
import net
import settings
import server/auth_throttle
import server/config
import ./refusals { Refusal }

// Wrong tokens from a local or private address aren't slowed, so a shorter one could be guessed.
const min_token_size = 16

pub fn tokens_from_env() -> config.Tokens {
  size = settings.secret("ADMIN_TOKEN").map(token => token.expose().exact_bytes().size) else 0
  if size < min_token_size {
    fail config.invalid("ADMIN_TOKEN", "it needs at least {min_token_size} bytes")
  }

  config.token_from_env("ADMIN_TOKEN", "admin")
}

// Only `sign_in` makes one, so a function that takes one can't be reached without a valid token.
pub type Admin { name: Text }

pub fn sign_in(socket: net.Conn, token: Str, tokens: config.Tokens) -> Admin {
  claim if succeeds {
    auth_throttle.verify_token_text(socket, token, tokens) returned :valid(_)
  }

  match auth_throttle.verify_token_text(socket, token, tokens) {
    :valid(name) => Admin { name }
    :invalid => fail Refusal(:bad_token, "that isn't an administrator's token")
    :try_later => fail Refusal(:bad_token, "there have been too many wrong tokens, so try later")
  }
}
