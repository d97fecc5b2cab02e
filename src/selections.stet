// Reads a few of a row's slots. `Lineage.complete` copies all of them, which only a write needs.
part of lineages

// The slots that a read will ask for, and the wholes that those may have to be cut from.
pub type Selection { pub readonly lineage: read Lineage, pub readonly slots: Set<Slot> }
  claim every crossing in @lineage.crossings { not crossing.lacks_whole(@slots) }

// Whether this is a split, and the slots have one of its parts but not its whole.
fn Crossing.lacks_whole(self, slots: Set<Slot>) -> Bool {
  :split(_, head) = @effect else return false
  (slots.has(head) or slots.has(head + 1)) and not slots.has(@slot)
}

pub fn Lineage.select(self, wanted: [Slot]) -> Selection {
  claim result.lineage == self and every slot in wanted { result.slots.has(slot) }

  // A whole may be a part of an older split, so going from the newest finds them all in one round.
  var slots = Set.of(wanted)
  while @crossings.any(crossing => crossing.lacks_whole(slots)) {
    for crossing in reverse @crossings {
      if crossing.lacks_whole(slots) { slots.add(crossing.slot) }
    }
  }

  Selection { lineage: self, slots }
}

// A stored row, and the selected parts that had to be cut for it. Its other cells are borrowed.
pub type SelectedRow { selection: read Selection, stored: read Row, parts: Map<Slot, Cell> }
  claim every slot in 0..@selection.lineage.defaults.size {
    not @has(slot) or @selection.lineage.cell_of(@stored, @parts, slot) == @full().at(slot)
  }

pub spec fn SelectedRow.has(self, slot: Slot) -> Bool { @selection.slots.has(slot) }

// The row with all of its slots.
pub spec fn SelectedRow.full(self) -> Row { @selection.lineage.completed(@stored) }

pub fn SelectedRow.cell(self, slot: Slot) -> read Cell {
  require slot < @selection.lineage.defaults.size
  proved require @has(slot)
  claim @full().cells.get(slot) == some(result)

  @selection.lineage.cell_of(@stored, @parts, slot)
}

fn Lineage.cell_of(self, stored: Row, parts: Map<Slot, Cell>, slot: Slot) -> read Cell {
  if slot < stored.cells.size { return stored.cells[slot] }
  parts.get(slot) else @defaults[slot]
}

pub fn Selection.of(self, stored: Row) -> SelectedRow {
  claim result.full() == @lineage.completed(stored)
  claim every slot: Slot { result.has(slot) == @slots.has(slot) }

  var parts = Map<Slot, Cell>()
  for done, crossing in @lineage.crossings {
    // The selected cells are what the crossings so far make of them.
    invariant every slot in 0..@lineage.defaults.size {
      not @slots.has(slot)
        or @lineage.cell_of(stored, parts, slot)
          == cell_after(@lineage.crossings[..done], @lineage.defaults, stored, slot)
    }

    :split(separator, head) = crossing.effect else continue
    if head < stored.cells.size { continue }
    if @slots.has(head) {
      parts[head] = separators.head_of(@lineage.cell_of(stored, parts, crossing.slot), separator)
    }

    if @slots.has(head + 1) {
      parts[head + 1] =
        separators.tail_of(@lineage.cell_of(stored, parts, crossing.slot), separator)
    }
  }

  SelectedRow { selection: self, stored, parts }
}
