// A migration, as an administrator sends it and as it's saved.
import json { Json }
import ./values { Cell, ColumnType, Name, Version }

pub data Migration is Json { version: Version, table: Name, change: Change }

pub type Change = create(Create) | add(NewColumn) | rename(Rename)
pub Change is Json { tag = :member("kind") }

pub data Create { columns: List<NewColumn> }
pub data Rename { column: Name, to: Name }

// If the default is null and the type doesn't allow that, every insert has to give a value.
pub data NewColumn { name: Name, type: ColumnType, default: Cell }
