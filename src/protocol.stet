// The requests. Each is one line with a JSON object, whose member "op" says which it is.
import json { Json }
import ./migrations { Migration }

pub type Request = migrate(Migration)
pub Request is Json { tag = :member("op") }
