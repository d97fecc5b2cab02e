// The requests. Each is one line with a JSON object, whose member "op" says which it is.
import json { Json }
import ./cursors { PageLimit }
import ./filters { Condition }
import ./migrations { Migration }
import ./refusals { Refusal }
import ./values { Name, RowKey, Values, Version }

pub type Request =
  | versions
  | hello(Hello)
  | describe(Describe)
  | get(Lookup)
  | insert(Write)
  | update(Write)
  | put(Write)
  | delete(Lookup)
  | batch(Batch)
  | prepare(Prepare)
  | forget(Forget)
  | open(Open)
  | fetch(Fetch)
  | close(Close)
  | sign_in(SignIn)
  | migrate(Migration)
  | retire(Retire)

pub Request is Json { tag = :member("op") }

pub data Hello { version: Version }
pub data Describe { table: Name }
pub data Lookup { table: Name, key: RowKey }
pub data Write { table: Name, key: RowKey, row: Values }

pub data Batch { steps: List<Step> } where not steps.is_empty(), "needs a step"

pub type Step =
  | get(Lookup)
  | insert(Write)
  | update(Write)
  | put(Write)
  | delete(Lookup)
  | check(Check)
  | increment(Increment)

pub Step is Json { tag = :member("op") }

pub data Check {
  table: Name,
  key: RowKey,
  conditions: List<Condition>? = none,
  absent: Bool? = none,
}
  where absent is none or (absent == true and conditions is none),
    "can only have absent as true, and in place of where",
    conditions is not some(given) or given.all(condition => condition.param is none),
    "can't have a param"

pub Check is Json {
  conditions as "where"
  null_is_none = false
}

pub data Increment { table: Name, key: RowKey, column: Name, by: Int }

pub data Prepare { filter: Name, table: Name, conditions: List<Condition> = [] }
pub Prepare is Json { conditions as "where" }

pub data Forget { filter: Name }
pub data Open { cursor: Name, filter: Name, params: Values = Map() }
pub data Fetch { cursor: Name, limit: PageLimit = 100 }
pub data Close { cursor: Name }

pub data SignIn { token: Text }
pub data Retire { before: Version }

// Whether it can change the saved data.
pub spec fn Request.is_write(self) -> Bool {
  self is :insert(_) | :update(_) | :put(_) | :delete(_) | :batch(_) | :migrate(_) | :retire(_)
}

// Whether this request asks for the step, by itself or in a batch.
pub spec fn Request.has_step(self, step: Step) -> Bool {
  match self {
    :get(lookup) => step == :get(lookup)
    :insert(write) => step == :insert(write)
    :update(write) => step == :update(write)
    :put(write) => step == :put(write)
    :delete(lookup) => step == :delete(lookup)
    :batch(batch) => any asked in batch.steps { asked == step }
    else => false
  }
}

// Whether it asks for an increment of this row, and these values are for just that column.
pub spec fn Request.increments(self, table: Name, key: RowKey, row: Values) -> Bool {
  self is :batch(batch) and any step in batch.steps {
    step is :increment(add)
      and add.table == table
      and add.key == key
      and every name, _ in row { name == add.column }
  }
}

pub fn parse(line: [u8]) -> Request {
  // allow(mass-assignment): the administrator sets every field of a Migration.
  json.decode_strict<Request>(line) catch e { fail Refusal(:bad_request, "{e}") }
}
