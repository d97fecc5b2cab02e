// The stored data, and the rules that every change to it has to follow.
part validity

import server/saved_state
import server/store
import ./admins { Admin }
import ./lineages { Lineage, Row, Unfaithful }
import ./migrations { Migration }
import ./refusals { Refusal }
import ./schemas { Schema }
import ./soundness
import ./translators { Translator }
import ./values { Name, RowKey, Values, Version }
import ./views { View }

pub type State {
  pub readonly oldest: Version = 0,  // The versions before this one are retired.
  migrations: store.Table<Version, Migration> = store.Table(),
  // A table has a view for each version that changed it, which lasts until its next one.
  views: store.Table<(Name, Version), View> = store.Table(),
  lineages: store.Table<Name, Lineage> = store.Table(),
  rows: store.Table<(Name, RowKey), Row> = store.Table(),
}

pub State is store.Tables

pub const database = saved_state.Database<State>.new()

pub State is saved_state.Stored {
  fn rules(before: State, after: State, edit tx: saved_state.Tx) {
    history_is_fixed = after.migrations.all_old_rows(before.migrations, _ => false)
      and after.views.all_old_rows(before.views, _ => false)
    kept_history = tx.keeps_rule("a version never changes once it's registered", history_is_fixed)
    proved require kept_history

    // A retired version's slots go stale, so it can't be served again.
    kept_retirement =
      tx.keeps_rule("a retired version stays retired", after.oldest >= before.oldest)
    proved require kept_retirement

    // This one is only proved, since testing it would read every row.
    if not tx.skips_proof {
      proved require if before.is_valid() { after.is_valid() }
    }
  }
}

// ## Versions

pub fn State.newest(self) -> Version { @migrations.size() }

pub fn State.check_served(self, version: Version) {
  if version > @newest() {
    fail Refusal(:no_version, "the newest version is {@newest()}")
  }

  if version < @oldest {
    fail Refusal(:retired, "the oldest version that's served is {@oldest}")
  }
}

pub fn State.table_names(self, version: Version) -> List<Name> {
  @lineages.all().keys().filter(name => @find_view(name, version) is not none)
}

pub fn State.view(self, table: Name, version: Version) -> View {
  @check_served(version)
  @find_view(table, version) else fail Refusal(:no_table, "version {version} has no table {table}")
}

fn State.find_view(self, table: Name, version: Version) -> View? {
  claim result == view_in(@views, table, version)

  var earlier = @views.all().under(table).through((table, version)).reversed()
  entry = earlier.next() else {
    proof no_view_so_far(@views, table, version)
    return none
  }

  proof view_lasts(@views, table, entry.key().1, version)
  entry.value()
}

// A migration carries its own number, so one that's sent twice is only applied once.
pub fn State.migrate(edit self, _by: Admin, migration: Migration) {
  claim if succeeds and (old self).is_valid() { @is_valid() }

  if migration.version != @newest() + 1 {
    fail Refusal(:conflict, "the next migration is number {@newest() + 1}")
  }

  schema = schemas.after(@newest_schema(migration.table), migration)
  spec made = schema
  @views.insert((migration.table, migration.version), schema.view)
  @lineages.put(migration.table, schema.lineage)
  @migrations.insert(migration.version, migration)
  prove if (old self).is_valid() { @is_valid() } by {
    prove every table: Name { @is_valid_for(table) } by {
      migration_keeps_table(self, old self, migration.table, made, table)
    }
  }
}

// Stops serving the versions before this one, so that writes no longer have to suit them.
pub fn State.retire(edit self, _by: Admin, before: Version) {
  claim if succeeds and (old self).is_valid() { @is_valid() }

  if before <= @oldest { return }
  @check_served(before)
  @oldest = before
}

fn State.newest_schema(self, table: Name) -> Schema? {
  Schema { view: try @find_view(table, @newest()), lineage: try @lineages.get(table) }
}

// ## Rows

pub fn State.get(self, table: Name, version: Version, key: RowKey) -> Values {
  @translator(table, version).read(@row(table, key))
}

// It never replaces a row, which would erase the columns that this version can't see.
pub fn State.insert(edit self, table: Name, version: Version, key: RowKey, values: Values) {
  claim if succeeds and (old self).is_valid() { @is_valid() }

  translator = @translator(table, version)
  if @rows.has((table, key)) { fail Refusal(:exists, "a row already has that key") }
  row = translator.insert(values) catch Unfaithful(reason) { fail @blame(reason) }
  spec written = row
  @rows.insert((table, key), row)
  prove if (old self).is_valid() { @is_valid() } by {
    write_keeps_state(self, old self, table, key, translator, written)
  }
}

pub fn State.update(edit self, table: Name, version: Version, key: RowKey, values: Values) {
  claim if succeeds and (old self).is_valid() { @is_valid() }

  translator = @translator(table, version)
  row = translator.update(@row(table, key), values) catch Unfaithful(reason) { fail @blame(reason) }
  spec written = row
  @rows.put((table, key), row)
  prove if (old self).is_valid() { @is_valid() } by {
    stored_row_is_sound(old self, table, key, version)
    write_keeps_state(self, old self, table, key, translator, written)
  }
}

pub fn State.delete(edit self, table: Name, version: Version, key: RowKey) {
  claim if succeeds and (old self).is_valid() { @is_valid() }

  _ = @view(table, version)
  _ = @row(table, key)
  @rows.remove((table, key))
}

pub fn State.rows_after(self, table: Name, key: RowKey?) -> store.Iter<(Name, RowKey), Row> {
  rows = @rows.all().under(table)
  if key is some(last) { rows.after((table, last)) } else { rows }
}

pub fn State.lineage(self, table: Name) -> Lineage {
  @lineages.get(table) else panic("a table that has a view has a lineage")
}

fn State.translator(self, table: Name, version: Version) -> Translator {
  claim if succeeds { @is_translator(result, table) and result.version == version }
  claim if succeeds and @is_valid() { result.is_sound() }

  Translator { view: @view(table, version), lineage: @lineage(table), version, oldest: @oldest }
}

fn State.row(self, table: Name, key: RowKey) -> Row {
  @rows.get((table, key)) else fail Refusal(:no_row, "no row has that key")
}

fn State.blame(self, reason: Unfaithful) -> Refusal {
  number = reason.migration
  migration = @migrations.get(number) else panic("each step comes from a saved migration")
  message = "migration {number} ({migration.change.summary()}) can't carry this write back to "
    + "version {number - 1}"
  Refusal { error: :unfaithful, migration: number, message }
}
