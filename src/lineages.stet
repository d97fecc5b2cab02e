// How one table's rows are stored, whatever version reads or writes them.
//
// Each column that the table has ever had owns a slot, and a stored row has a cell for each slot.
// A slot is never reused, so each version is a choice of slots, with a name and a type for each.
import server/store
import ./values { Cell }

pub type Slot = Size

pub data Row { cells: List<Cell> }
pub data Assignment { slot: Slot, cell: Cell }

pub fn Row.assign(edit self, assignments: [Assignment]) {
  for assignment in assignments { @cells[assignment.slot] = assignment.cell }
}

pub type Lineage {
  pub readonly defaults: List<Cell> = [],  // one for each slot
}

pub Lineage is store.Row

pub fn Lineage.new() -> Lineage { Lineage {} }

pub fn Lineage.add_slot(edit self, default: Cell) -> Slot {
  @defaults.push(default)
  @defaults.size - 1
}

pub fn Lineage.new_row(self) -> Row { Row { cells: @defaults } }

// A migration doesn't rewrite rows, so a stored row lacks the slots that were added since it was
// last written. This returns it with all of them.
pub fn Lineage.complete(self, stored: Row) -> Row {
  var row = stored
  row.cells.extend(@defaults[stored.cells.size..])
  row
}
