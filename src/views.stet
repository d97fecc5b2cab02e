// The columns that a table has in one version.
import ./lineages { Row, Slot }
import ./refusals { Refusal }
import ./values { ColumnType, Name, Values }

pub data Column { name: Name, type: ColumnType, slot: Slot }
pub data View { columns: List<Column> }

pub fn View.position(self, name: Name) -> Size {
  @columns.find_where(column => column.name == name)
    else fail Refusal(:no_column, "this version has no column {name}")
}

pub fn View.column(self, name: Name) -> Column { @columns[@position(name)] }

pub fn View.show(self, row: Row) -> Values {
  Map.of(@columns, column => (column.name, row.cells[column.slot]))
}
