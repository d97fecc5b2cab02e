// The stored data, and the rules that every change to it has to follow.
part sizes, validity

import server/saved_state
import server/store
import ./admins { Admin }
import ./filters { Condition }
import ./lineages { Lineage, Row, SelectedRow, Slot, Unfaithful }
import ./migrations { Migration }
import ./protocol { Increment, Lookup, Step, Write }
import ./refusals { Refusal }
import ./schemas { Schema }
import ./soundness
import ./translators { Translator }
import ./values { Cell, Name, RowKey, Values, Version }
import ./views { View }

pub type State {
  pub readonly oldest: Version = 0,  // The versions before this one are retired.
  migrations: store.Table<Version, Migration> = store.Table(),
  // A table has a view for each version that changed it, which lasts until its next one.
  views: store.Table<(Name, Version), View> = store.Table(),
  lineages: store.Table<Name, Lineage> = store.Table(),
  rows: store.Table<(Name, RowKey), Row> = store.Table(),
}

pub State is store.Tables

pub const database = saved_state.Database<State>.new()

pub State is saved_state.Stored {
  fn rules(before: State, after: State, edit tx: saved_state.Tx) {
    // A view lasts until the next one, so adding one under an old number would change versions too.
    history_is_fixed = after.migrations.all_old_rows(before.migrations, _ => false)
      and after.views.all_changes(before.views, (key, was, _) => {
        was is none and key.1 > before.newest()
      })

    kept_history = tx.keeps_rule("a version never changes once it's registered", history_is_fixed)
    proved require kept_history

    // A retired version's slots go stale, so it can't be served again.
    kept_retirement =
      tx.keeps_rule("a retired version stays retired", after.oldest >= before.oldest)
    proved require kept_retirement

    // This one is only proved, since testing it would read every row.
    if not tx.skips_proof {
      proved require if before.is_valid() { after.is_valid() }
    }
  }
}

// ## The words that claims use

pub spec fn State.serves(self, version: Version) -> Bool { @oldest <= version <= @newest() }

pub spec fn State.view_at(self, table: Name, version: Version) -> View? {
  view_in(@views, table, version)
}

// The row with all of its slots.
pub spec fn State.full_row(self, table: Name, key: RowKey) -> Row? {
  (try @lineages.row(table)).completed(try @rows.row((table, key)))
}

// What a version sees in one column of one row. It's none if there's no such table, row or column.
pub spec fn State.cell(self, table: Name, version: Version, key: RowKey, name: Name) -> Cell? {
  (try @view_at(table, version)).cell(try @full_row(table, key), name)
}

spec fn State.looks_the_same(self, before: State, table: Name, version: Version) -> Bool {
  @view_at(table, version) == before.view_at(table, version) and every key: RowKey {
    every name: Name {
      @cell(table, version, key, name) == before.cell(table, version, key, name)
    }
  }
}

// Whether each served version that has this column of the newest, under any name, can hold the
// cell.
spec fn State.all_can_hold(self, table: Name, name: Name, cell: Cell) -> Bool {
  newest = @view_at(table, @newest()) else return false
  column = newest.columns.first_where(column => column.name == name) else return false
  every version: Version {
    if @serves(version) and @view_at(table, version) is some(view) {
      view.can_hold(column.slot, cell)
    }
  }
}

// Whether the version is served, and has this table, and the table has this row.
pub spec fn State.has_row(self, table: Name, version: Version, key: RowKey) -> Bool {
  @serves(version) and @view_at(table, version) is not none and @rows.row((table, key)) is not none
}

// Whether the version is served, and has this table, and no row has this key.
pub spec fn State.lacks_row(self, table: Name, version: Version, key: RowKey) -> Bool {
  @serves(version) and @view_at(table, version) is not none and @rows.row((table, key)) is none
}

// Whether the row exists, and what the version sees in it meets every condition.
pub spec fn State.meets(
  self,
  table: Name,
  version: Version,
  key: RowKey,
  conditions: [Condition],
) -> Bool {
  @has_row(table, version, key) and every condition in conditions {
    condition.is_true_of(@cell(table, version, key, condition.column), Map())
  }
}

// Whether the row exists, and each of the version's columns has the value that's given for it, or
// else its default.
pub spec fn State.shows_afresh(
  self,
  table: Name,
  version: Version,
  key: RowKey,
  values: Values,
) -> Bool {
  writer = @translator_at(table, version) else return false
  row = @full_row(table, key) else return false
  writer.view.is_written(row, Row { cells: writer.lineage.defaults }, values)
}

// Whether the row exists, and each column that was dropped with a fill, at or before this version,
// has that fill. Every version that has such a column reads it from the same slot.
spec fn State.has_fills(self, table: Name, version: Version, key: RowKey) -> Bool {
  lineage = @lineages.row(table) else return false
  @full_row(table, key) is some(row) and lineage.has_fills(row, version)
}

// Whether the column now has `sum`, which is exactly `amount` more than it had, and the version's
// other columns are as they were.
pub spec fn State.has_added(
  self,
  before: State,
  table: Name,
  version: Version,
  key: RowKey,
  name: Name,
  amount: Int,
  sum: Int,
) -> Bool {
  before.cell(table, version, key, name) is some(some(:int(was)))
    and @cell(table, version, key, name) is some(some(:int(now)))
    and now == sum
    and sum == was + amount
    and every other: Name {
      other == name or @cell(table, version, key, other) == before.cell(table, version, key, other)
    }
}

// It's none unless the version is served, and has this table.
spec fn State.translator_at(self, table: Name, version: Version) -> Translator? {
  if not @serves(version) { return none }
  view = try @view_at(table, version)
  Translator { view, lineage: try @lineages.row(table), version, oldest: @oldest }
}

// ## Versions

pub fn State.newest(self) -> Version { @migrations.size() }

pub fn State.check_served(self, version: Version) {
  if version > @newest() {
    fail Refusal(:no_version, "the newest version is {@newest()}")
  }

  if version < @oldest {
    fail Refusal(:retired, "the oldest version that's served is {@oldest}")
  }
}

pub fn State.table_names(self, version: Version) -> List<Name> {
  @lineages.all().keys().filter(name => @find_view(name, version) is not none)
}

// A write calls this inside its change to the store, so its check of the version is the one that
// guards against a racing retirement.
pub fn State.view(self, table: Name, version: Version) -> View {
  claim succeeds == (@serves(version) and @view_at(table, version) is not none)
  claim if succeeds { result == @view_at(table, version) }

  @check_served(version)
  @find_view(table, version) else fail Refusal(:no_table, "version {version} has no table {table}")
}

fn State.find_view(self, table: Name, version: Version) -> View? {
  claim result == view_in(@views, table, version)

  var earlier = @views.all().under(table).through((table, version)).reversed()
  entry = earlier.next() else {
    proof no_view_so_far(@views, table, version)
    return none
  }

  proof view_lasts(@views, table, entry.key().1, version)
  entry.value()
}

// A migration carries its own number, so one that's sent twice is only applied once.
pub fn State.migrate(edit self, _by: Admin, migration: Migration) {
  claim if succeeds and (old self).is_valid() { @is_valid() }
  claim if fails { identical(self, old self) }

  // Every later insert gives older versions the fill, so none of them may be unable to hold it.
  claim if succeeds and (old self).is_valid() and migration.change is :drop(drop) {
    if drop.fill is some(fill) { (old self).all_can_hold(migration.table, drop.column, fill) }
  }

  // The versions that were already registered have the same columns, and see the same in each row.
  claim if succeeds and (old self).is_valid() {
    every table: Name {
      every version: Version {
        version >= migration.version or @looks_the_same(old self, table, version)
      }
    }
  }

  if migration.version != @newest() + 1 {
    fail Refusal(:conflict, "the next migration is number {@newest() + 1}")
  }

  schema = schemas.after(@newest_schema(migration.table), migration, @oldest)
  proof if @is_valid() and migration.change is :drop(drop) and drop.fill is some(fill) {
    served_versions_hold_fill(self, migration.table, drop.column, fill)
  }

  spec made = schema
  @views.insert((migration.table, migration.version), schema.view)

  // The store would save it again even if it's the same, which `turnover_since` couldn't see.
  if @lineages.get(migration.table) != schema.lineage {
    @lineages.put(migration.table, schema.lineage)
  }

  @migrations.insert(migration.version, migration)
  prove if (old self).is_valid() {
    every table: Name { @has_kept(old self, table) }
  } by {
    prove every table: Name { @has_kept(old self, table) } by {
      migration_keeps_table(self, old self, migration.table, made, table)
    }
  }
}

// Stops serving the versions before this one, so that writes no longer have to suit them.
pub fn State.retire(edit self, _by: Admin, before: Version) {
  claim if succeeds and (old self).is_valid() { @is_valid() }
  claim if succeeds {
    identical(self, State { ..old self, oldest: max(old @oldest, before) })
  }

  if before <= @oldest { return }
  @check_served(before)
  @oldest = before
}

fn State.newest_schema(self, table: Name) -> Schema? {
  Schema { view: try @find_view(table, @newest()), lineage: try @lineages.get(table) }
}

// ## Rows

pub fn State.get(self, table: Name, version: Version, key: RowKey) -> Values {
  claim succeeds == @has_row(table, version, key)
  claim if succeeds and @is_valid() {
    every name: Name { result.get(name) == @cell(table, version, key, name) }
  }

  // Whoever wrote the row, each value is of the type that this version gives its column.
  claim if succeeds and @is_valid() {
    @view_at(table, version) is some(view) and view.can_take(result)
  }

  proof if @is_valid() and @serves(version) { stored_row_is_sound(self, table, key, version) }
  view = @view(table, version)
  @read_slots(table, key, view.slots(), row => view.show(row)) else fail no_row()
}

// Fails unless the row exists, and what this version sees in it meets every condition.
pub fn State.check(self, table: Name, version: Version, key: RowKey, conditions: [Condition]) {
  claim if succeeds { @meets(table, version, key, conditions) }

  // Conditions that suit the version are only refused if they aren't met.
  claim if @serves(version)
      and @view_at(table, version) is some(view)
      and filters.can_check(view, conditions) {
    if @meets(table, version, key, conditions) {
      succeeds
    } else {
      fails Refusal { error: :check_failed, .. }
    }
  }

  tests = filters.tests_for_check(@view(table, version), conditions)
  is_met = @read_slots(table, key, tests.map(test => test.slot), row => {
    tests.all(test => test.is_met_by(row.cell(test.slot)))
  }) else fail Refusal(:check_failed, "no row has that key")

  if not is_met {
    fail Refusal(:check_failed, "the row doesn't meet every condition")
  }
}

pub fn State.check_absent(self, table: Name, version: Version, key: RowKey) {
  claim succeeds == @lacks_row(table, version, key)

  _ = @view(table, version)
  if @rows.has((table, key)) { fail Refusal(:check_failed, "a row has that key") }
}

// It never replaces a row, which would erase the columns that this version can't see.
pub fn State.insert(edit self, table: Name, version: Version, key: RowKey, values: Values) {
  spec was = old self

  claim if succeeds and was.is_valid() { @is_valid() }
  claim if fails { identical(self, was) } else { @differs_only_at(was, table, key) }
  claim if succeeds { was.serves(version) and was.rows.row((table, key)) is none }

  // **Reading back.**
  claim if succeeds and was.is_valid() {
    every name, cell in values { @cell(table, version, key, name) == some(cell) }
  }

  // **Fills.**
  claim if succeeds and was.is_valid() { @has_fills(table, version, key) }

  // A new row that suits its own version is accepted, unless a migration is named.
  claim if was.is_valid() and was.translator_at(table, version) is some(writer) {
    if was.rows.row((table, key)) is none and writer.can_take_as_row(values) {
      succeeds
        or (fails Refusal { error: :unfaithful, migration: some(blamed), .. }
          and writer.may_blame(blamed))
    }
  }

  translator = @translator(table, version)
  if @rows.has((table, key)) { fail Refusal(:exists, "a row already has that key") }
  row = translator.insert(values) catch Unfaithful(reason) { fail @blame(reason) }
  @store_row(table, key, translator, row)
}

pub fn State.update(edit self, table: Name, version: Version, key: RowKey, values: Values) {
  spec was = old self

  claim if succeeds and was.is_valid() { @is_valid() }
  claim if fails { identical(self, was) } else { @differs_only_at(was, table, key) }
  claim if succeeds { was.has_row(table, version, key) }

  // **Reading back.** The columns that weren't named keep their values.
  claim if succeeds and was.is_valid() {
    every name: Name {
      @cell(table, version, key, name)
        == if values.has(name) { values.get(name) } else { was.cell(table, version, key, name) }
    }
  }

  // **Hidden columns.**
  claim if succeeds and was.is_valid() {
    was.translator_at(table, version) is some(writer)
      and was.full_row(table, key) is some(before)
      and @full_row(table, key) is some(after)
      and writer.changes_only(before, after, name => values.has(name))
  }

  // **Writing back.** What `get` gave, or any part of it, is accepted and changes no version's row.
  claim if was.is_valid() and was.has_row(table, version, key) {
    if every name, cell in values { was.cell(table, version, key, name) == some(cell) } {
      succeeds and @full_row(table, key) == was.full_row(table, key)
    }
  }

  // An update that changes no version's row stores nothing, so it needs no room.
  claim if was.is_valid() and @full_row(table, key) == was.full_row(table, key) {
    identical(self, was)
  }

  // Values that suit their own version are accepted, unless a migration is named.
  claim if was.is_valid() and was.translator_at(table, version) is some(writer) {
    if was.has_row(table, version, key) and writer.view.can_take(values) {
      succeeds
        or (fails Refusal { error: :unfaithful, migration: some(blamed), .. }
          and writer.may_blame(blamed))
    }
  }

  proof if was.is_valid() and was.serves(version) { stored_row_is_sound(was, table, key, version) }

  translator = @translator(table, version)
  stored = @row(table, key)
  row = translator.update(stored, values) catch Unfaithful(reason) { fail @blame(reason) }
  if row == translator.lineage.complete(stored) { return }
  @store_row(table, key, translator, row)
}

// Returns whether the key is new.
pub fn State.put(edit self, table: Name, version: Version, key: RowKey, values: Values) -> Bool {
  spec was = old self

  claim if succeeds and was.is_valid() { @is_valid() }
  claim if fails { identical(self, was) } else { @differs_only_at(was, table, key) }
  claim if succeeds {
    result == was.lacks_row(table, version, key) and @has_row(table, version, key)
  }

  // **Reading back.** What the writer sees doesn't depend on what the key had.
  claim if succeeds and was.is_valid() { @shows_afresh(table, version, key, values) }

  // **Fills.**
  claim if succeeds and was.is_valid() and result { @has_fills(table, version, key) }

  // **Hidden columns.** A put writes all of its version's columns, whichever the client named.
  claim if succeeds and was.is_valid() and was.full_row(table, key) is some(before) {
    was.translator_at(table, version) is some(writer)
      and @full_row(table, key) is some(after)
      and writer.changes_only(before, after, _ => true)
  }

  // **Writing back.** What `get` gave is accepted, and stores nothing.
  claim if was.is_valid() and was.has_row(table, version, key) {
    if every name: Name { values.get(name) == was.cell(table, version, key, name) } {
      succeeds and identical(self, was)
    }
  }

  // A row that suits its own version is accepted under any key, unless a migration is named.
  claim if was.is_valid() and was.translator_at(table, version) is some(writer) {
    if writer.can_take_as_row(values) {
      succeeds
        or (fails Refusal { error: :unfaithful, migration: some(blamed), .. }
          and writer.may_blame(blamed))
    }
  }

  claim if fails Refusal { error, .. } { error is not :exists | :no_row }

  proof if was.is_valid() and was.serves(version) { stored_row_is_sound(was, table, key, version) }

  translator = @translator(table, version)
  stored = @rows.get((table, key))
  row = translator.put(stored, values) catch Unfaithful(reason) { fail @blame(reason) }
  if stored is some(earlier) and row == translator.lineage.complete(earlier) { return false }
  @store_row(table, key, translator, row)
  stored is none
}

// Updates the column to its value plus `amount`, and returns that sum.
pub fn State.increment(
  edit self,
  table: Name,
  version: Version,
  key: RowKey,
  name: Name,
  amount: Int,
) -> Int {
  spec was = old self

  claim if succeeds and was.is_valid() { @is_valid() }
  claim if fails { identical(self, was) } else { @differs_only_at(was, table, key) }
  claim if succeeds and was.is_valid() {
    @has_added(was, table, version, key, name, amount, result)
  }

  claim if was.is_valid() and amount == 0 { identical(self, was) }

  // It writes just that column of that row.
  claim before State.update(_, of_table, in_version, at_key, values) {
    (of_table, in_version, at_key) == (table, version, key)
      and every written, _ in values { written == name }
  }

  // A sum that fits its own version is accepted, unless a migration is named.
  claim if was.is_valid() and was.translator_at(table, version) is some(writer) {
    if was.cell(table, version, key, name) is some(some(:int(value)))
        and writer.view.can_take_int(name, value + amount) {
      succeeds or fails Refusal { error: :unfaithful, migration: some(_), .. }
    }
  }

  view = @view(table, version)

  // As in an update, a missing row is reported before a missing column.
  slot = view.column(name).slot catch no_column {
    fail if @rows.has((table, key)) { no_column } else { no_row() }
  }

  cell = @read_slots(table, key, [slot], row => copy row.cell(slot)) else fail no_row()
  some(:int(value)) = cell else fail Refusal(:bad_value, "{name} doesn't hold an integer")
  sum = value.checked_add(amount) else fail Refusal(:bad_value, "the sum doesn't fit {name}")
  @update(table, version, key, Map.of_pairs([(name, :int(sum))]))
  sum
}

pub fn State.delete(edit self, table: Name, version: Version, key: RowKey) {
  claim if succeeds and (old self).is_valid() { @is_valid() }
  claim succeeds == (old self).has_row(table, version, key)
  claim if succeeds {
    @differs_only_at(old self, table, key) and @full_row(table, key) is none
  }

  _ = @view(table, version)
  _ = @row(table, key)
  @rows.remove((table, key))
}

pub fn State.rows_after(self, table: Name, key: RowKey?) -> store.Iter<(Name, RowKey), Row> {
  rows = @rows.all().under(table)
  if key is some(last) { rows.after((table, last)) } else { rows }
}

// It lends the lineage, since a copy would have all of the table's defaults.
pub inline fn State.read_lineage<R: Owned, E>(self, table: Name, f: fn(Lineage) -> R fails E) -> R
    fails E {
  @lineages.read(table, f) else panic("a table that has a view has a lineage")
}

fn State.translator(self, table: Name, version: Version) -> Translator {
  claim if succeeds { result == @translator_at(table, version) }
  claim succeeds == (@serves(version) and @view_at(table, version) is not none)
  claim if succeeds and @is_valid() { result.is_sound() and result.lineage.has_final_fills() }

  view = @view(table, version)
  lineage = @read_lineage(table, lent => copy lent)
  Translator { view, lineage, version, oldest: @oldest }
}

// Stores the row that `writer` made for an insert, an update or a put.
fn State.store_row(edit self, table: Name, key: RowKey, writer: Translator, take row: Row) {
  spec was = old self

  proved require @translator_at(table, writer.version) == writer
  proved require row.cells.size == writer.lineage.defaults.size
  proved require if @is_valid() and @schema(table) is some(schema) {
    soundness.is_write(row, writer, schema.view)
  }

  claim if was.is_valid() { @is_valid() }
  claim @differs_only_at(was, table, key) and @rows.row((table, key)) == old row
  claim @full_row(table, key) == old row

  spec written = row

  // It has all of its slots, so it reads back just as it's stored.
  proof soundness.written_row_is_complete(writer.lineage, written)
  @rows.put((table, key), row)
  proof if was.is_valid() { write_keeps_state(self, was, table, key, writer, written) }
}

// Lends `f` these slots of a row, and copies no others. Returns none if no row has the key.
inline fn State.read_slots<R: Owned>(
  self,
  table: Name,
  key: RowKey,
  slots: [Slot],
  f: fn(SelectedRow) -> R,
) -> R? {
  @read_lineage(table, lineage => {
    selection = lineage.select(slots)
    @rows.read((table, key), stored => f(selection.of(stored)))
  })
}

fn State.row(self, table: Name, key: RowKey) -> Row { @rows.get((table, key)) else fail no_row() }

fn no_row() -> Refusal { Refusal(:no_row, "no row has that key") }

fn State.blame(self, reason: Unfaithful) -> Refusal {
  number = reason.migration
  migration = @migrations.get(number) else panic("each crossing comes from a saved migration")
  message = "migration {number} ({migration.change.summary()}) can't carry this write back to "
    + "version {number - 1}"
  Refusal { error: :unfaithful, migration: number, message }
}
