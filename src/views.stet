// The columns that a table has in one version.
import ./lineages { Slot }
import ./values { ColumnType, Name }

pub data Column { name: Name, type: ColumnType, slot: Slot }
pub data View { columns: List<Column> }
