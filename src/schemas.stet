// What each kind of migration does to a table. None of them reads or rewrites a row.
import ./lineages { Effect, Lineage }
import ./migrations { Drop, Migration, NewColumn, Rename, Split, Widen }
import ./refusals { Refusal }
import ./soundness { follows, is_sound }
import ./values { Cell, ColumnType, Name, Version }
import ./views { Column, View }

const max_columns = 100

// A table's newest view, and the lineage that all of its views share.
pub data Schema { view: View, lineage: Lineage }

// Whether migration `version` has kept the schema sound, and in step with what came before.
pub spec fn Schema.is_next(self, before: Schema, version: Version) -> Bool {
  if version > 0 and is_sound(before, version - 1) {
    is_sound(self, version) and follows(self, before, version)
  }
}

// Whether the column can hold the fill, and could before each crossing whose older version is
// served.
pub spec fn Schema.can_fill(self, name: Name, fill: Cell, oldest: Version) -> Bool {
  column = @view.columns.first_where(column => column.name == name) else return false
  column.type.holds(fill) and every crossing in @lineage.crossings {
    crossing.migration <= oldest
      or crossing.slot != column.slot
      or crossing.earlier_type.holds(fill)
  }
}

// Returns the table's schema after the migration. `before` is none if there's no such table yet,
// and `oldest` is the oldest version that's served.
pub fn after(take before: Schema?, migration: Migration, oldest: Version) -> Schema {
  claim if succeeds {
    match old before {
      none => is_sound(result, migration.version)
      some(earlier) => result.is_next(earlier, migration.version)
    }
  }

  claim if succeeds and migration.change is :drop(drop) and drop.fill is some(fill) {
    old before is some(earlier) and earlier.can_fill(drop.column, fill, oldest)
  }

  change = migration.change
  if before is not none and change is :create(_) {
    fail Refusal(:bad_migration, "that table already exists")
  }

  if before is none and change is not :create(_) {
    fail Refusal(:no_table, "the newest version has no such table")
  }

  var schema = before else Schema { view: View { columns: [] }, lineage: Lineage() }
  match change {
    :create(create) => for column in create.columns { schema.append(column) }
    :add(column) => schema.add(column)
    :rename(rename) => schema.rename(rename)
    :widen(widen) => schema.widen(migration.version, widen)
    :drop(drop) => schema.drop(migration.version, drop, oldest)
    :split(split) => schema.split(migration.version, split)
  }

  schema
}

// The rows that exist, and those that older versions insert, all get the default.
fn Schema.add(edit self, column: NewColumn) {
  claim if succeeds {
    every version: Version { @is_next(old self, version) }
  }

  if not column.type.holds(column.default) {
    fail Refusal(:bad_migration, "{column.name} needs a default that's a value of {column.type}")
  }

  @append(column)
}

fn Schema.rename(edit self, rename: Rename) {
  claim if succeeds {
    every version: Version { @is_next(old self, version) }
  }

  position = @view.position(rename.column)
  column = @view.columns.remove(position)
  @insert(position, Column { ..column, name: rename.to })
}

fn Schema.widen(edit self, version: Version, widen: Widen) {
  claim if succeeds { @is_next(old self, version) }

  position = @view.position(widen.column)
  column = @view.columns[position]
  if not widen.to.is_wider_than(column.type) {
    fail Refusal(:bad_migration, "{widen.to} isn't wider than {column.type}")
  }

  @lineage.record(version, column.slot, column.type, :widened)
  @view.columns[position].type = widen.to
}

// The slot stays, since older versions still read and write it.
fn Schema.drop(edit self, version: Version, drop: Drop, oldest: Version) {
  claim if succeeds { @is_next(old self, version) }
  claim if succeeds and drop.fill is some(fill) { (old self).can_fill(drop.column, fill, oldest) }

  column = @view.columns.remove(@view.position(drop.column))
  if drop.fill is some(fill) { @check_fill(column, fill, oldest) }
  @lineage.record(version, column.slot, column.type, Effect.of_drop(drop.fill))
}

// A fill can't be corrected, and one that an older version can't take would block newer inserts.
fn Schema.check_fill(self, column: Column, fill: Cell, oldest: Version) {
  if not column.type.holds(fill) {
    fail Refusal(:bad_migration, "the fill of {column.name} isn't a value of {column.type}")
  }

  if @lineage.objector(column.slot, fill, oldest) is some(number) {
    message =
      "migration {number} can't carry the fill of {column.name} back to version {number - 1}"
    fail Refusal { error: :bad_migration, migration: number, message }
  }
}

// The whole keeps its slot for older versions, and each part gets a new one.
fn Schema.split(edit self, version: Version, split: Split) {
  claim if succeeds { @is_next(old self, version) }

  position = @view.position(split.column)
  whole = @view.columns.remove(position)
  if whole.type.base is not :text(_) { fail Refusal(:bad_migration, "only text can be split") }

  head = @lineage.split(version, whole.slot, whole.type, split.at)
  tail_type = ColumnType { ..whole.type, is_nullable: true }
  @insert(position, Column { name: split.into.0, type: whole.type, slot: head })
  @insert(position + 1, Column { name: split.into.1, type: tail_type, slot: head + 1 })
}

fn Schema.append(edit self, column: NewColumn) {
  if column.default is not none and not column.type.holds(column.default) {
    fail Refusal(:bad_migration, "the default of {column.name} isn't a value of {column.type}")
  }

  slot = @lineage.add_slot(column.default)
  @insert(@view.columns.size, Column { name: column.name, type: column.type, slot })
}

fn Schema.insert(edit self, position: Size, take column: Column) {
  if @view.columns.any(other => other.name == column.name) {
    fail Refusal(:bad_migration, "there's already a column called {column.name}")
  }

  if @view.columns.size >= max_columns {
    fail Refusal(:limit, "a table may have at most {max_columns} columns in one version")
  }

  @view.columns.insert(position, column)
}
