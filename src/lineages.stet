// How one table's rows are stored, whatever version reads or writes them.
//
// Each column that the table has ever had owns a slot, and a stored row has a cell for each slot.
// A slot is never reused, so each version is a choice of slots, with a name and a type for each.
part selections

import server/store
import ./separators { Parts, Separator }
import ./values { Cell, ColumnType, Value, Version }

pub type Slot = Size

pub data Row { cells: List<Cell> }

// A migration that a write has to be carried across, since the version before it can't hold all
// that later ones can write.
pub data Crossing { migration: Version, slot: Slot, earlier_type: ColumnType, effect: Effect }

// Elsewhere a fill is a `Cell?`, which `of_drop` and `fill` convert. It takes two cases here
// because saved data needs that: the first builds saved `dropped(none)` for a drop with no fill, so
// that can't also stand for a fill of null. See `DropV1` in migrations.stet.
pub type Effect =
  | widened
  | dropped(fill: Value?)                    // It's none if there's no fill.
  | dropped_with_null                        // The fill is null.
  | split(separator: Separator, head: Slot)  // The tail's slot is the one after the head's.

pub fn Effect.of_drop(fill: Cell?) -> Effect {
  claim result.fill() == fill

  match fill {
    none => :dropped(none)
    some(none) => :dropped_with_null
    some(some(value)) => :dropped(value)
  }
}

// It's none unless this is a drop with a fill.
pub fn Effect.fill(self) -> Cell? {
  match self {
    :dropped(some(value)) => some(some(value))
    :dropped_with_null => some(none)
    :dropped(none) | :widened | :split(_, _) => none
  }
}

fn Row.parts(self, head: Slot) -> Parts { Parts { head: @cells[head], tail: @cells[head + 1] } }

// The cell in this slot. Unlike an index, it has a value for any row.
pub spec fn Row.at(self, slot: Int) -> Cell { @cells.get(slot) else none }

// Whether the version before this crossing can hold the row, and sees the same thing in it.
pub spec fn Crossing.is_true_of(self, row: Row) -> Bool {
  @earlier_type.holds(row.at(@slot))
    and if @effect is :split(separator, head) {
      parts = separators.cut(row.at(@slot), separator)
      parts.head == row.at(head) and parts.tail == row.at(head + 1)
    }
}

fn Crossing.accepts(self, row: Row) -> Bool {
  claim result == @is_true_of(row)

  cell = row.cells[@slot]
  if not @earlier_type.holds(cell) { return false }
  :split(separator, head) = @effect else return true
  separators.cut(cell, separator) == row.parts(head)
}

// Whether the version before this crossing can take a fill. `cells` has the fill, and each whole
// that it has been joined into so far. A split adds its own, with the other part as blank as it can
// be.
fn Crossing.takes_fill(self, edit cells: Map<Slot, Cell>) -> Bool {
  if @effect is :split(separator, head) and (cells.has(head) or cells.has(head + 1)) {
    parts = Parts { head: cells.get(head) else :text(""), tail: cells.get(head + 1) else none }
    whole = separators.join(parts, separator)
    if separators.cut(whole, separator) != parts { return false }
    cells[@slot] = whole
  }

  cells.get(@slot) is not some(cell) or @earlier_type.holds(cell)
}

// Only a split has to move values, since the other crossings keep a column in its slot.
fn Crossing.carry_forward(self, edit row: Row) {
  :split(separator, head) = @effect else return
  parts = separators.cut(row.cells[@slot], separator)
  row.cells[head] = parts.head
  row.cells[head + 1] = parts.tail
}

fn Crossing.carry_back(self, edit row: Row) {
  :split(separator, head) = @effect else return
  row.cells[@slot] = separators.join(row.parts(head), separator)
}

// A write that couldn't be carried back across this migration.
pub data Unfaithful { migration: Version }

pub type Lineage {
  pub readonly defaults: List<Cell> = [],       // one for each slot
  pub readonly crossings: List<Crossing> = [],  // oldest first
}
  claim every crossing in @crossings {
    crossing.slot < @defaults.size
      and if crossing.effect is :split(_, head) {
        crossing.slot < head and head < @defaults.size - 1
      }
  }

pub Lineage is store.Row { crossings as "steps" }

pub fn Lineage.new() -> Lineage { Lineage {} }

pub fn Lineage.add_slot(edit self, default: Cell) -> Slot {
  @defaults.push(default)
  @defaults.size - 1
}

pub fn Lineage.record(
  edit self,
  migration: Version,
  slot: Slot,
  earlier_type: ColumnType,
  effect: Effect,
) {
  require slot < @defaults.size
  require if effect is :split(_, head) { slot < head and head < @defaults.size - 1 }

  @crossings.push(Crossing { migration, slot, earlier_type, effect })
}

// Adds slots for the two parts, and returns the head's.
pub fn Lineage.split(
  edit self,
  migration: Version,
  whole: Slot,
  whole_type: ColumnType,
  separator: Separator,
) -> Slot {
  defaults = separators.cut(@defaults[whole], separator)
  head = @add_slot(defaults.head)
  _ = @add_slot(defaults.tail)
  @record(migration, whole, whole_type, :split(separator, head))
  head
}

// Returns the newest migration whose older version is served, and couldn't take this fill.
pub fn Lineage.objector(self, slot: Slot, fill: Cell, oldest: Version) -> Version? {
  claim if result is none {
    every crossing in @crossings {
      crossing.migration <= oldest or crossing.slot != slot or crossing.earlier_type.holds(fill)
    }
  }

  var cells = Map.of_pairs([(slot, fill)])
  for done, crossing in reverse @crossings {
    // A whole's slot is before its parts', so the fill itself is never replaced.
    invariant cells.get(slot) == some(fill) and every other, _ in cells { other <= slot }
    invariant every later in @crossings[done..] {
      later.migration <= oldest or later.slot != slot or later.earlier_type.holds(fill)
    }

    if crossing.migration > oldest and not crossing.takes_fill(edit cells) {
      return crossing.migration
    }
  }

  none
}

// Whether no column is dropped or split again once it's dropped with a fill, or the reverse, and no
// later split makes a part in its slot.
pub spec fn Lineage.has_final_fills(self) -> Bool {
  every drop in @crossings {
    drop.effect.fill() is none or every crossing in @crossings {
      (crossing.slot != drop.slot or crossing.effect is :widened or crossing.effect == drop.effect)
        and if crossing.migration > drop.migration and crossing.effect is :split(_, head) {
          head > drop.slot
        }
    }
  }
}

// Whether each column that was dropped with a fill, at or before `version`, has that fill in the
// row.
pub spec fn Lineage.has_fills(self, row: Row, version: Version) -> Bool {
  every crossing in @crossings {
    if crossing.migration <= version and crossing.effect.fill() is some(fill) {
      row.at(crossing.slot) == fill
    }
  }
}

// Returns the row that an insert by this version starts from.
pub fn Lineage.new_row(self, version: Version) -> Row {
  claim result.cells.size == @defaults.size
  claim every slot, default in @defaults {
    result.cells[slot] == default or any crossing in @crossings { crossing.ends(slot, version) }
  }

  claim if @has_final_fills() { @has_fills(result, version) }

  var row = Row { cells: @defaults }
  for done, crossing in @crossings {
    invariant if @has_final_fills() {
      every earlier in @crossings[..done] {
        if earlier.migration <= version and earlier.effect.fill() is some(fill) {
          row.at(earlier.slot) == fill
        }
      }
    }

    if crossing.migration <= version and crossing.effect.fill() is some(fill) {
      row.cells[crossing.slot] = fill
    }
  }

  row
}

// What a stored row has in a slot after these crossings. If it was stored before the slot was
// added, that's a part of the column that was split, or else the default.
spec fn cell_after(crossings: [Crossing], defaults: [Cell], stored: Row, slot: Int) -> Cell {
  claim if slot < stored.cells.size { result == stored.at(slot) }

  crossing = crossings.last() else {
    return if slot < stored.cells.size { stored.at(slot) } else { defaults.get(slot) else none }
  }

  earlier = crossings[..crossings.size - 1]
  if crossing.effect is :split(separator, head) and head >= stored.cells.size {
    whole = cell_after(earlier, defaults, stored, crossing.slot)
    if slot == head { return separators.cut(whole, separator).head }
    if slot == head + 1 { return separators.cut(whole, separator).tail }
  }

  cell_after(earlier, defaults, stored, slot)
}

// The row that `complete` returns.
pub spec fn Lineage.completed(self, stored: Row) -> Row {
  opaque

  claim result.cells.size == @defaults.size
  claim every slot in 0..@defaults.size {
    result.cells[slot] == cell_after(@crossings, @defaults, stored, slot)
  }

  Row {
    cells: range_list(0, @defaults.size)
      .map(slot => cell_after(@crossings, @defaults, stored, slot)),
  }
}

// Whether this is `before` with any number of new slots, and at most one new crossing. If that's a
// split, its parts are the first of the new slots.
pub spec fn Lineage.extends(self, before: Lineage) -> Bool {
  before.defaults.is_prefix_of(@defaults)
    and (@crossings == before.crossings
      or @crossings.last() is some(crossing)
        and @crossings == before.crossings + [crossing]
        and if crossing.effect is :split(_, head) { head == before.defaults.size })
}

// A stored row keeps what it had in the old slots. A new slot has its part of the whole if it comes
// from a split, and otherwise its default.
pub proof fn completion_is_extended(after: Lineage, before: Lineage, stored: Row) {
  spec row = after.completed(stored)

  require after.extends(before), stored.cells.size <= before.defaults.size

  claim every slot in 0..before.defaults.size { row.at(slot) == before.completed(stored).at(slot) }
  claim if after.crossings == before.crossings {
    every slot in before.defaults.size..after.defaults.size { row.at(slot) == after.defaults[slot] }
  }

  claim if after.crossings != before.crossings and after.crossings.last() is some(crossing) {
    if crossing.effect is :split(separator, head) {
      parts = separators.cut(row.at(crossing.slot), separator)
      parts.head == row.at(head) and parts.tail == row.at(head + 1)
    }
  }

  prove every slot in 0..after.defaults.size {
    cell_after(before.crossings, after.defaults, stored, slot)
      == if slot < before.defaults.size {
        cell_after(before.crossings, before.defaults, stored, slot)
      } else {
        after.defaults[slot]
      }
  } by {
    crossings_ignore_new_slots(before.crossings, before.defaults, after.defaults, stored, slot)
  }
}

proof fn crossings_ignore_new_slots(
  crossings: [Crossing],
  few: [Cell],
  more: [Cell],
  stored: Row,
  slot: Int,
) {
  require few.is_prefix_of(more), stored.cells.size <= few.size, 0 <= slot < more.size
  require every crossing in crossings {
    crossing.slot < few.size and if crossing.effect is :split(_, head) { head + 1 < few.size }
  }

  claim cell_after(crossings, more, stored, slot)
    == if slot < few.size { cell_after(crossings, few, stored, slot) } else { more[slot] }

  if crossings.last() is some(crossing) {
    crossings_ignore_new_slots(crossings[..crossings.size - 1], few, more, stored, slot)
    crossings_ignore_new_slots(crossings[..crossings.size - 1], few, more, stored, crossing.slot)
  }
}

// A migration doesn't rewrite rows, so a stored row lacks the slots that were added since it was
// last written. This returns it with all of them.
pub fn Lineage.complete(self, stored: Row) -> Row {
  claim result.cells.size == @defaults.size
  claim every slot, cell in stored.cells { result.cells[slot] == cell }
  claim result == @completed(stored)

  var row = stored
  row.cells.extend(@defaults[stored.cells.size..])
  for done, crossing in @crossings {
    // The row is what the crossings so far make of it.
    invariant row.cells.size == @defaults.size and every slot in 0..@defaults.size {
      row.cells[slot] == cell_after(@crossings[..done], @defaults, stored, slot)
    }

    if crossing.effect is :split(_, head) and head >= stored.cells.size {
      crossing.carry_forward(edit row)
    }
  }

  row
}

pub spec fn Lineage.is_in_order(self) -> Bool {
  every j in 0..@crossings.size {
    every i in 0..j { @crossings[i].migration < @crossings[j].migration }
  }
}

// Whether every served version can hold the row, and they all agree on it.
pub spec fn Lineage.is_faithful(self, row: Row, oldest: Version) -> Bool {
  every crossing in @crossings { crossing.migration <= oldest or crossing.is_true_of(row) }
}

// Whether this crossing works out the slot from others when `version` writes. That's the whole of a
// split that the version knows of, or a part of one that it doesn't.
pub spec fn Crossing.derives(self, slot: Int, version: Version) -> Bool {
  :split(_, head) = @effect else return false
  if @migration <= version { slot == @slot } else { slot == head or slot == head + 1 }
}

// Whether the column in this slot was dropped or split by this crossing, at or before `version`.
pub spec fn Crossing.ends(self, slot: Int, version: Version) -> Bool {
  @migration <= version and slot == @slot and @effect is not :widened
}

// Whether the slots that this crossing works from, when `version` writes, are the same in both
// rows.
pub spec fn Crossing.has_same_source(self, a: Row, b: Row, version: Version) -> Bool {
  :split(_, head) = @effect else return true
  if @migration <= version {
    a.cells.get(head) == b.cells.get(head) and a.cells.get(head + 1) == b.cells.get(head + 1)
  } else {
    a.cells.get(@slot) == b.cells.get(@slot)
  }
}

// Takes a row that `version` has written to, and carries that to the versions on both sides of it.
// Fails with the newest migration that can't carry it faithfully. Nothing is carried to the
// versions before `oldest`, which are retired.
pub fn Lineage.carry(self, edit row: Row, version: Version, oldest: Version) fails Unfaithful {
  proved require row.cells.size == @defaults.size
  claim row.cells.size == @defaults.size

  // A write goes through only if every served version can hold it, and the migration that's blamed
  // for a refusal is one that really can't.
  claim succeeds == @is_faithful(row, oldest)
  claim if fails Unfaithful { migration: blamed } {
    blamed > oldest and any crossing in @crossings {
      crossing.migration == blamed and not crossing.is_true_of(row)
    }
  }

  // No newer one objects.
  claim if fails Unfaithful { migration: blamed } and @is_in_order() { @is_faithful(row, blamed) }

  // A row on which the versions already agree is left as it is.
  claim if oldest <= version and @is_faithful(old row, oldest) { row == old row }

  // A slot changes only by being worked out from the other side of a split.
  claim every slot in 0..row.cells.size {
    row.cells[slot] == (old row).cells[slot] or any crossing in @crossings {
      crossing.migration > min(oldest, version) and crossing.derives(slot, version)
    }
  }

  for crossing in reverse @crossings {
    if oldest < crossing.migration <= version { crossing.carry_back(edit row) }
  }

  for crossing in @crossings {
    if crossing.migration > version { crossing.carry_forward(edit row) }
  }

  for crossing in reverse @crossings {
    if crossing.migration > oldest and not crossing.accepts(row) {
      fail Unfaithful { migration: crossing.migration }
    }
  }
}
