// The columns that a table has in one version.
import ./lineages { Row, Slot }
import ./refusals { Refusal }
import ./values { ColumnType, Name, Values }

pub data Column { name: Name, type: ColumnType, slot: Slot }
pub data View { columns: List<Column> }

pub fn View.position(self, name: Name) -> Size {
  @columns.find_where(column => column.name == name)
    else fail Refusal(:no_column, "this version has no column {name}")
}

pub fn View.column(self, name: Name) -> Column { @columns[@position(name)] }

// Whether the columns have different names, and each has a value of its type in the row.
pub spec fn View.can_show(self, row: Row) -> Bool {
  (every i in 0..@columns.size {
    every j in 0..i { @columns[i].name != @columns[j].name }
  })
    and every column in @columns {
      row.cells.get(column.slot) is some(cell) and column.type.holds(cell)
    }
}

// Whether each of the values is what the row has in the column of that name.
pub spec fn View.shows(self, row: Row, values: Values) -> Bool {
  every name, cell in values {
    any column in @columns {
      column.name == name and row.cells.get(column.slot) == some(cell)
    }
  }
}

pub spec fn View.has_names_of(self, values: Values) -> Bool {
  (every column in @columns { values.has(column.name) }) and every name, _ in values {
    any column in @columns { column.name == name }
  }
}

pub fn View.show(self, row: Row) -> Values {
  claim @has_names_of(result) and @shows(row, result)

  Map.of(@columns, column => (column.name, row.cells[column.slot]))
}

// Writes each value to its column's slot. If this fails, discard the row.
pub fn View.assign(self, edit row: Row, values: Values) {
  claim row.cells.size == (old row).cells.size
  claim every slot in 0..row.cells.size {
    row.cells[slot] == (old row).cells[slot]
      or any column in @columns { column.slot == slot and values.has(column.name) }
  }

  claim if @can_show(old row) and @shows(old row, values) { succeeds and row == old row }

  for name, cell in values {
    column = @column(name)
    if not column.type.holds(cell) {
      fail Refusal(:bad_value, "{name} has to be a value of {column.type}")
    }

    row.cells[column.slot] = cell
  }
}
