// Measures the saved data and each change to it, as about the bytes that its rows and lineages take
// on disk. Nothing else that's saved is rewritten.
part of state

// What one change wrote, and what it replaced or removed.
pub data Turnover { written: Int = 0, replaced: Int = 0 }

pub fn State.stored_size(self) -> Int {
  var size = 0
  for entry in @rows.all() { size += entry.read(row => size_of_row(entry.key(), row)) }
  for entry in @lineages.all() { size += entry.read(size_of_lineage) }
  size
}

// `before` has to be a copy of this State from earlier in the same change. `steps` are those that
// have run since then, or empty if the change isn't a batch.
pub fn State.turnover_since(self, before: State, steps: [Step]) -> Turnover {
  // The store also saves a row that was changed and then changed back, which isn't a difference.
  var turnover = Turnover {}, restored = retouched_rows(steps)
  _ = @rows.all_changes(before.rows, (key, was, now) => {
    restored.swap_remove(key)
    if was is some(row) { turnover.replaced += size_of_row(key, row) }
    if now is some(row) { turnover.written += size_of_row(key, row) }
    true
  })

  for key in restored {
    size = @rows.read(key, row => size_of_row(key, row)) else continue
    turnover.replaced += size
    turnover.written += size
  }

  _ = @lineages.all_changes(before.lineages, (_, was, now) => {
    if was is some(lineage) { turnover.replaced += size_of_lineage(lineage) }
    if now is some(lineage) { turnover.written += size_of_lineage(lineage) }
    true
  })

  turnover
}

// The rows that more than one of the steps writes.
fn retouched_rows(steps: [Step]) -> Set<(Name, RowKey)> {
  var touched = Set<(Str, Str)>(), retouched = Set<(Name, RowKey)>()
  for step in steps {
    match step {
      :insert(Write { table, key, .. })
        | :update(Write { table, key, .. })
        | :put(Write { table, key, .. })
        | :delete(Lookup { table, key })
        | :increment(Increment { table, key, .. }) => if not touched.add((table, key)) {
          retouched.add((table, key))
        }
      :get(_) | :check(_) => {}
    }
  }

  retouched
}

fn size_of_row(key: (Name, RowKey), row: Row) -> Int {
  8 + key.0.size + key.1.size + row.cells.sum(size_of_cell)
}

fn size_of_lineage(lineage: Lineage) -> Int {
  fills = lineage.crossings.sum(crossing => if crossing.effect.fill() is some(fill) {
    size_of_cell(fill)
  } else {
    0
  })

  lineage.defaults.sum(size_of_cell) + 24 * lineage.crossings.size + fills
}

fn size_of_cell(cell: Cell) -> Int {
  match cell {
    none => 2
    some(:bool(_)) => 4
    some(:int(_)) => 8
    some(:text(text)) => 6 + text.size
  }
}
