// Carries out one client's requests. A write is answered only once it's on disk.
import error
import json
import net
import server/config
import server/rules
import ./admins { Admin }
import ./protocol { Request }
import ./refusals { Refusal }
import ./state { database, State }

pub type Session { admin: Admin? = none }

pub fn Session.new() -> Session { Session {} }

// Returns the reply, which is a JSON object.
pub fn Session.respond(
  edit self,
  request: Request,
  socket: net.Conn,
  admin_tokens: config.Tokens,
) -> Text fails Refusal {
  match request {
    :sign_in(sign_in) => {
      @admin = admins.sign_in(socket, sign_in.token, admin_tokens)
      confirmation()
    }
    :migrate(migration) => {
      admin = @signed_in_admin()
      save(state => state.migrate(admin, migration))
    }
  }
}

fn Session.signed_in_admin(self) -> Admin {
  @admin else fail Refusal(:forbidden, "sign in as an administrator first")
}

// Runs `change` on a draft of the State, which is discarded if it fails, and confirms it.
fn save(change: pure fn(edit State) fails Refusal uses nothing) -> Text fails Refusal {
  database.change(rules.no_caller(), (state, _) => change(edit state)) catch error.Error(e) {
    Log.line("can't save a change: {e}")
    if not e.had_no_effect() {
      fail Refusal(:unknown, "the write may or may not have been saved")
    }

    fail Refusal(:unavailable, "the server can't save that now")
  }

  confirmation()
}

fn confirmation() -> Text { json.object().put("ok", true).finish() }
