// A fill is judged once, and can't be corrected. These tests compare that judgment with what real
// inserts get, on a text that has been split and widened at random.
import random
import ./admins { test_admin }
import ./migrations { Change, Create, Drop, Migration, NewColumn, Split, Widen }
import ./refusals { Refusal }
import ./state { empty_state, State }
import ./values { Cell, ColumnType, Name, type_named, Values }

const separators: List<Text> = [" ", "-", "--", "→"]
const pieces: List<Text> = ["x", "y", "é", "xyz", " ", "-", "→"]

// A column's name says how it was cut from "c". So "c21" is the first part of the second part.
type Table { rng: random.Rng, state: State = empty_state() }

fn Table.pick<T: Copy>(edit self, items: [T]) -> T { items[@rng.below(items.size)] }

fn Table.migrate(edit self, change: Change) {
  @state.migrate(test_admin(), Migration { version: @state.newest() + 1, table: "t", change })
}

fn Table.names(self) -> List<Name> {
  @state.view("t", @state.newest()).columns.map(column => copy column.name)
}

fn draw_table(seed: u64) -> Table {
  var table = Table { rng: random.new(seed) }
  first_type = type_named(table.pick(["text(1)", "text(4)", "text(8)", "text(8)?"]))
  table.migrate(:create(Create {
    columns: [NewColumn { name: "c", type: first_type, default: none }],
  }))

  for round in 1..=table.rng.below(7) {
    column = table.pick(table.names())
    if table.rng.below(3) > 0 {
      table.migrate(:split(Split {
        column,
        at: table.pick(separators),
        into: ("{column}1", "{column}2"),
      }))
    } else {
      table.migrate(:widen(Widen { column, to: type_named("text({8 + round})?") }))
    }
  }

  if table.rng.below(3) == 0 {
    table.state.retire(test_admin(), table.rng.below(table.state.newest() + 1))
  }

  table
}

// The least that the other columns can have: each first part beside the way to `dropped` is empty,
// and each second part is null.
fn blanks_beside(names: [Name], dropped: Name) -> Values {
  Map.of(names.filter(name => name != dropped), name => {
    var fork = 0
    while name[fork] == dropped[fork] { fork += 1 }
    blank: Cell = if name[fork..].contains("2") { none } else { :text("") }
    (name, blank)
  })
}

// Returns the migration that refused the drop, or 0 if its own type did, or none if it was
// accepted.
fn check_drop(seed: u64) -> Int? {
  var table = draw_table(seed)
  before = table.state.newest()
  column = table.pick(table.names())
  text = List.filled_by(table.rng.below(5), _ => table.pick(pieces)).join("")
  fill: Cell = if table.rng.below(6) == 0 { none } else { :text(text) }
  blanks = blanks_beside(table.names(), column)

  var with_fill = copy blanks
  with_fill[column] = fill
  written = objector_to(() => table.state.insert("t", before, "by hand", with_fill))
  dropped = objector_to(() => table.migrate(:drop(Drop { column, fill: some(fill) })))
  expect dropped == written
  if dropped is not none { return dropped }

  table.state.insert("t", before + 1, "filled", blanks)
  for version in max(table.state.oldest, 1)..=before {
    expect table.state.get("t", version, "filled") == table.state.get("t", version, "by hand")
  }

  none
}

fn objector_to(attempt: fn() fails Refusal) -> Int? {
  attempt() catch refusal { return refusal.migration else 0 }
  none
}

test "a drop is accepted just if a row with its fill could be inserted, and then one can" (
  seed: u64,
) {
  _ = check_drop(seed)
}

test "many of the drawn drops are accepted, and many are refused by a migration" {
  objectors = List.filled_by(2_000, seed => check_drop(u64(seed)))
  expect objectors.count(objector => objector is none) > 400
  expect objectors.count(objector => objector is some(number) and number > 0) > 200
}
