// Carries out one client's requests. A write is answered only once it's on disk.
import error
import json
import server/rules
import ./protocol { Request }
import ./refusals { Refusal }
import ./state { database, State }

pub type Session {}

pub fn Session.new() -> Session { Session {} }

// Returns the reply, which is a JSON object.
pub fn Session.respond(edit self, request: Request) -> Text fails Refusal {
  match request {
    :migrate(migration) => save(state => state.migrate(migration))
  }
}

// Runs `change` on a draft of the State, which is discarded if it fails, and confirms it.
fn save(change: pure fn(edit State) fails Refusal uses nothing) -> Text fails Refusal {
  database.change(rules.no_caller(), (state, _) => change(edit state)) catch error.Error(e) {
    Log.line("can't save a change: {e}")
    if not e.had_no_effect() {
      fail Refusal(:unknown, "the write may or may not have been saved")
    }

    fail Refusal(:unavailable, "the server can't save that now")
  }

  confirmation()
}

fn confirmation() -> Text { json.object().put("ok", true).finish() }
