// How one table's rows are stored, whatever version reads or writes them.
//
// Each column that the table has ever had owns a slot, and a stored row has a cell for each slot.
// A slot is never reused, so each version is a choice of slots, with a name and a type for each.
import server/store
import ./values { Cell, ColumnType, Version }

pub type Slot = Size

pub data Row { cells: List<Cell> }
pub data Assignment { slot: Slot, cell: Cell }

pub fn Row.assign(edit self, assignments: [Assignment]) {
  for assignment in assignments { @cells[assignment.slot] = assignment.cell }
}

// A migration after which a client can write something that the version before it can't hold.
pub data Step { migration: Version, slot: Slot, earlier_type: ColumnType, effect: Effect }
pub type Effect = widened | dropped(fill: Cell)

// Whether the version before this step can hold the row.
pub fn Step.accepts(self, row: Row) -> Bool { @earlier_type.holds(row.cells[@slot]) }

// A write that couldn't be carried back across this migration.
pub data Unfaithful { migration: Version }

pub type Lineage {
  pub readonly defaults: List<Cell> = [],  // one for each slot
  pub readonly steps: List<Step> = [],     // oldest first
}

pub Lineage is store.Row

pub fn Lineage.new() -> Lineage { Lineage {} }

pub fn Lineage.add_slot(edit self, default: Cell) -> Slot {
  @defaults.push(default)
  @defaults.size - 1
}

pub fn Lineage.record(
  edit self,
  migration: Version,
  slot: Slot,
  earlier_type: ColumnType,
  effect: Effect,
) {
  @steps.push(Step { migration, slot, earlier_type, effect })
}

// Returns the row that an insert by this version starts from.
pub fn Lineage.new_row(self, version: Version) -> Row {
  var row = Row { cells: @defaults }
  for step in @steps {
    if step.migration <= version and step.effect is :dropped(some(fill)) {
      row.cells[step.slot] = fill
    }
  }

  row
}

// A migration doesn't rewrite rows, so a stored row lacks the slots that were added since it was
// last written. This returns it with all of them.
pub fn Lineage.complete(self, stored: Row) -> Row {
  var row = stored
  row.cells.extend(@defaults[stored.cells.size..])
  row
}

// Fails with the newest migration that can't carry the row back.
pub fn Lineage.check(self, row: Row) fails Unfaithful {
  for step in reverse @steps {
    if not step.accepts(row) { fail Unfaithful { migration: step.migration } }
  }
}
