// Why a request was refused. A Refusal is sent to the client as it is.
import json { Json }
import ./values { Version }

pub type Code =
  | bad_request    // The line isn't a request.
  | bad_token      // The token isn't an administrator's.
  | forbidden      // Only an administrator may do that.
  | bad_migration  // The migration doesn't suit the newest version, or its fill a served one.
  | conflict       // The migration's number isn't the next one.
  | no_version     // There's no such version, or the session hasn't announced one.
  | retired        // That version is no longer served.
  | version_fixed  // The session has already announced its version.
  | no_table       // The session's version has no such table.
  | no_column      // The table has no such column in that version.
  | no_row         // No row has that key.
  | no_filter      // The session has no filter of that name.
  | no_cursor      // The session has no open cursor of that name.
  | exists         // A row already has that key, or an open cursor that name.
  | check_failed   // The row isn't as a batch's check requires.
  | bad_value      // A value is missing, or doesn't fit its column in the session's own version.
  | unfaithful     // An older version couldn't hold the row.
  | limit          // The request would go over one of the server's limits.
  | unavailable    // Nothing was done, and a later try may work.
  | unknown        // The write may or may not have been saved.

pub data Refusal is Json {
  error: Code,
  migration: Version? = none,  // the one that's responsible, if a write or a fill can't cross it
  step: Int? = none,           // the step of a batch that was refused, counted from 1
  message: Text,
}

pub fn Refusal.new(error: Code, take message: Text) -> Refusal { Refusal { error, message } }

// Such a client may be speaking another protocol or guessing tokens, so its later lines don't run.
pub fn Refusal.ends_connection(self) -> Bool { @error is :bad_request | :bad_token }
