// What's true of a table after any history of migrations and writes, and why. None of this runs.
//
// A stored row fits the newest view, and each crossing whose older version is served is true of it.
// Every column of an older view is either still in the newest one or was recorded by a crossing, so
// the row fits that view too.
import ./lineages { Lineage, Row, Crossing }
import ./schemas { Schema }
import ./translators { Translator }
import ./values { Values, Version }
import ./views { Column, View }

// Whether this is a table's schema when `newest` is the newest version.
pub spec fn is_sound(schema: Schema, newest: Version) -> Bool {
  opaque
  schema.view.suits(schema.lineage, newest)
    and schema.lineage.is_in_order()
    and schema.lineage.has_final_fills()
    and every crossing in schema.lineage.crossings {
      crossing.migration <= newest
        and every column in schema.view.columns { has_room(column, crossing) }
    }
}

// If the column is a part of this split, whether it holds that part of any value of the whole.
pub spec fn has_room(column: Column, crossing: Crossing) -> Bool {
  :split(_, head) = crossing.effect else return true
  if column.slot == head { return column.type.covers(crossing.earlier_type) }
  column.slot != head + 1 or column.type.is_nullable and column.type.covers(crossing.earlier_type)
}

// Whether `view`, which is what `version` sees of the table, can be used on the schema's rows.
pub spec fn serves(schema: Schema, view: View, version: Version) -> Bool {
  opaque
  view.suits(schema.lineage, version)
    and (every column in view.columns { is_remembered(schema, column, version) })
    and every column in schema.view.columns {
      gets_value_from(column, view, schema.lineage, version)
    }
}

// Whether the type of an older version's column is still the newest's, or a crossing checks it.
spec fn is_remembered(schema: Schema, column: Column, version: Version) -> Bool {
  schema.view.has_like(column) or any crossing in schema.lineage.crossings {
    crossing.migration > version
      and crossing.slot == column.slot
      and crossing.earlier_type == column.type
  }
}

// Whether a column of the newest version gets a value of its type when an older version writes.
spec fn gets_value_from(column: Column, view: View, lineage: Lineage, version: Version) -> Bool {
  (any older in view.columns { older.slot == column.slot and column.type.covers(older.type) })
    or (every older in view.columns { older.slot != column.slot })
      and (column.type.holds(lineage.defaults.get(column.slot) else none)
        or any crossing in lineage.crossings {
          crossing.migration > version and crossing.derives(column.slot, version)
        })
}

// Whether a stored row fits the newest version, and all the versions from `oldest` agree on it.
pub spec fn holds(schema: Schema, stored: Row, oldest: Version) -> Bool {
  opaque
  row = schema.lineage.completed(stored)
  stored.cells.size <= schema.lineage.defaults.size
    and schema.lineage.is_faithful(row, oldest)
    and schema.view.can_show(row)
}

pub proof fn every_served_version_fits(
  schema: Schema,
  view: View,
  version: Version,
  stored: Row,
  oldest: Version,
) {
  require oldest <= version, serves(schema, view, version), holds(schema, stored, oldest)
  claim view.can_show(schema.lineage.completed(stored))
}

// ## Writes

pub proof fn written_row_is_complete(lineage: Lineage, row: Row) {
  require row.cells.size == lineage.defaults.size
  claim lineage.completed(row) == row
}

// What an insert and an update both claim of the row that they return. A column of the newest view
// that the writer can't see has its old value, its default, or one that a crossing gave it.
pub spec fn is_write(row: Row, writer: Translator, newest: View) -> Bool {
  lineage = writer.lineage
  row.cells.size == lineage.defaults.size
    and lineage.is_faithful(row, writer.oldest)
    and writer.view.can_show(row)
    and every column in newest.columns {
      column.type.holds(row.at(column.slot))
        or row.at(column.slot) == (lineage.defaults.get(column.slot) else none)
        or any older in writer.view.columns { older.slot == column.slot }
        or any crossing in lineage.crossings {
          crossing.ends(column.slot, writer.version)
            or crossing.derives(column.slot, writer.version)
        }
    }
}

pub proof fn written_row_is_held(schema: Schema, newest: Version, writer: Translator, row: Row) {
  require writer.lineage == schema.lineage, writer.oldest <= writer.version <= newest
  require is_sound(schema, newest), serves(schema, writer.view, writer.version)
  require is_write(row, writer, schema.view)
  claim holds(schema, row, writer.oldest)
}

// ## Migrations

// Whether migration `version` can turn `before` into `after`. It covers every kind but `create`.
pub spec fn follows(after: Schema, before: Schema, version: Version) -> Bool {
  opaque
  after.lineage.extends(before.lineage)
    and if after.lineage.crossings == before.lineage.crossings {
      follows_without_crossing(after, before)
    } else {
      after.lineage.crossings.last() is some(crossing)
        and crossing.migration == version
        and follows_by_crossing(after, before, crossing)
    }
}

// Each column stays, and a new one has a default that fits it.
spec fn follows_without_crossing(after: Schema, before: Schema) -> Bool {
  (every column in before.view.columns { after.view.has_like(column) })
    and every column in after.view.columns {
      before.view.has_like(column)
        or column.slot >= before.lineage.defaults.size
          and column.type.holds(after.lineage.defaults.get(column.slot) else none)
    }
}

// The crossing records one column, and the others stay. What takes its place is wider, or a part of
// it.
spec fn follows_by_crossing(after: Schema, before: Schema, crossing: Crossing) -> Bool {
  (any column in before.view.columns {
    column.slot == crossing.slot and column.type == crossing.earlier_type
  })
    and (every column in before.view.columns {
      column.slot == crossing.slot or after.view.has_like(column)
    })
    and every column in after.view.columns {
      before.view.has_like(column)
        or (column.slot == crossing.slot and column.type.covers(crossing.earlier_type))
        or (crossing.effect is :split(_, head) and (column.slot == head or column.slot == head + 1))
    }
}

pub proof fn newest_view_is_served(schema: Schema, newest: Version) {
  require is_sound(schema, newest)
  claim serves(schema, schema.view, newest)
}

pub proof fn view_is_still_served(
  after: Schema,
  before: Schema,
  newest: Version,
  view: View,
  version: Version,
) {
  require version < newest, is_sound(before, newest - 1), is_sound(after, newest)
  require follows(after, before, newest), serves(before, view, version)
  claim serves(after, view, version)
}

pub proof fn row_is_still_held(
  after: Schema,
  before: Schema,
  newest: Version,
  stored: Row,
  oldest: Version,
) {
  require oldest < newest, is_sound(before, newest - 1), is_sound(after, newest)
  require follows(after, before, newest), holds(before, stored, oldest)
  claim holds(after, stored, oldest)
  claim every slot in 0..before.lineage.defaults.size {
    after.lineage.completed(stored).at(slot) == before.lineage.completed(stored).at(slot)
  }

  lineages.completion_is_extended(after.lineage, before.lineage, stored)
}
