// The columns that a table has in one version.
import ./lineages { Lineage, Row, SelectedRow, Slot }
import ./refusals { Refusal }
import ./values { Cell, ColumnType, Name, Values, Version }

pub data Column { name: Name, type: ColumnType, slot: Slot }
pub data View { columns: List<Column> }

pub fn View.position(self, name: Name) -> Size {
  claim succeeds == any column in @columns { column.name == name }
  claim if succeeds { result < @columns.size and @columns[result].name == name }

  @columns.find_where(column => column.name == name)
    else fail Refusal(:no_column, "this version has no column {name}")
}

pub fn View.column(self, name: Name) -> Column { @columns[@position(name)] }

// The most bytes that a row takes in JSON. A column has two quotes, a colon and a comma.
pub fn View.max_json_size(self) -> Int {
  2 + @columns.sum(column => column.name.size + 4 + column.type.max_json_size())
}

// The most bytes of a row's JSON that `size_of` leaves out, which are its punctuation and numbers.
pub fn View.max_uncounted_size(self) -> Int { 2 + @columns.size * `"":-9223372036854775808,`.size }

// Whether no two columns have the same name or the same slot.
pub spec fn View.is_distinct(self) -> Bool {
  every i in 0..@columns.size {
    every j in 0..@columns.size {
      i == j or (@columns[i].name != @columns[j].name and @columns[i].slot != @columns[j].slot)
    }
  }
}

// Whether `version` can write these columns. Each has a slot of its own, which no crossing has
// ended by then, and which no crossing would overwrite.
pub spec fn View.suits(self, lineage: Lineage, version: Version) -> Bool {
  @is_distinct() and every column in @columns {
    column.slot < lineage.defaults.size and every crossing in lineage.crossings {
      not crossing.ends(column.slot, version) and not crossing.derives(column.slot, version)
    }
  }
}

// Whether it has this column, under any name.
pub spec fn View.has_like(self, other: Column) -> Bool {
  any column in @columns { column.slot == other.slot and column.type == other.type }
}

// Whether its column in this slot, if it has one, can hold the cell.
pub spec fn View.can_hold(self, slot: Slot, cell: Cell) -> Bool {
  every column in @columns { column.slot != slot or column.type.holds(cell) }
}

// Whether each column has a value of its type in the row.
pub spec fn View.can_show(self, row: Row) -> Bool {
  every column in @columns {
    column.slot < row.cells.size and column.type.holds(row.at(column.slot))
  }
}

// Whether each of the values names a column, and is of its type.
pub spec fn View.can_take(self, values: Values) -> Bool {
  every name, cell in values {
    any column in @columns { column.name == name and column.type.holds(cell) }
  }
}

// Whether the column of this name is an integer, with room for the number.
pub spec fn View.can_take_int(self, name: Name, number: Int) -> Bool {
  any column in @columns {
    column.name == name and column.type.base is :int(width) and width.min <= number <= width.max
  }
}

// Whether each column of `row` has the value that's given for it, or else what it has in `start`.
pub spec fn View.is_written(self, row: Row, start: Row, values: Values) -> Bool {
  every column in @columns {
    row.at(column.slot) == (values.get(column.name) else start.at(column.slot))
  }
}

// What the row has in the column of this name, or none if there's no such column.
pub spec fn View.cell(self, row: Row, name: Name) -> Cell? {
  column = try @columns.first_where(column => column.name == name)
  some(row.at(column.slot))
}

// Whether each of the values is what the row has in the column of that name.
pub spec fn View.shows(self, row: Row, values: Values) -> Bool {
  every name, cell in values {
    any column in @columns {
      column.name == name and row.cells.get(column.slot) == some(cell)
    }
  }
}

pub spec fn View.has_names_of(self, values: Values) -> Bool {
  (every column in @columns { values.has(column.name) }) and every name, _ in values {
    any column in @columns { column.name == name }
  }
}

pub fn View.slots(self) -> List<Slot> { @columns.map(column => column.slot) }

pub fn View.show(self, row: SelectedRow) -> Values {
  proved require every column in @columns { row.has(column.slot) }
  claim @has_names_of(result) and @shows(row.full(), result)
  claim if @is_distinct() {
    every name: Name { result.get(name) == @cell(row.full(), name) }
  }

  Map.of(@columns, column => (column.name, row.cell(column.slot)))
}

// Writes each value to its column's slot. If this fails, discard the row.
pub fn View.assign(self, edit row: Row, values: Values) {
  claim row.cells.size == (old row).cells.size
  claim every slot in 0..row.cells.size {
    row.cells[slot] == (old row).cells[slot]
      or any column in @columns { column.slot == slot and values.has(column.name) }
  }

  claim if @is_distinct() { succeeds == @can_take(values) }
  claim if @is_distinct() and succeeds { @is_written(row, old row, values) }
  claim if @is_distinct() and @can_show(old row) and @shows(old row, values) {
    succeeds and row == old row
  }

  for name, cell in values {
    column = @column(name)
    if not column.type.holds(cell) {
      fail Refusal(:bad_value, "{name} has to be a value of {column.type}")
    }

    row.cells[column.slot] = cell
  }
}
