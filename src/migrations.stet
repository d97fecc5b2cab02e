// A migration, as an administrator sends it and as it's saved.
import json { Json }
import server/store
import ./separators { Separator }
import ./values { Cell, ColumnType, Name, Value, Version }

pub data Migration is Json { version: Version, table: Name, change: Change }

pub type Change =
  | create(Create)
  | add(NewColumn)
  | rename(Rename)
  | widen(Widen)
  | drop(Drop)
  | split(Split)

pub Change is Json { tag = :member("kind") }

pub data Create { columns: List<NewColumn> }
pub data Rename { column: Name, to: Name }
pub data Widen { column: Name, to: ColumnType }
pub data Split { column: Name, at: Separator, into: (Name, Name) }

// `fill` is what older versions see in a row that's inserted by a version without the column. It
// may be null. If it's left out, they see the column's default.
pub data Drop { column: Name, fill: Cell? }

pub Drop is store.Row {
  version = 2

  fn upgrade(take old: DropV1) -> Drop {
    Drop {
      column: old.column,
      fill: if old.fill is some(value) { some(some(value)) } else { none },
    }
  }
}

// A drop as earlier builds saved it. They took a null as no fill, and such a drop stays that way.
// drop_v1_data/ is a data folder that one of them saved, which migrations.tests opens to guard the
// upgrade. This build can't make it again.
data DropV1 { column: Name, fill: Value? }
pub DropV1 is store.Row

// If the default is null and the type doesn't allow that, every insert has to give a value.
pub data NewColumn { name: Name, type: ColumnType, default: Cell }

pub fn Change.summary(self) -> Text {
  match self {
    :create(_) => "create the table"
    :add(column) => "add {column.name}"
    :rename(rename) => "rename {rename.column} to {rename.to}"
    :widen(widen) => "widen {widen.column} to {widen.to}"
    :drop(drop) => "drop {drop.column}"
    :split(split) => "split {split.column} into {split.into.0} and {split.into.1}"
  }
}
