// What's true of the saved data after every change. `State.rules` has each change prove it.
part of state

type Views = store.Table<(Name, Version), View>

// The view that a table has in a version, which is the last one at or before it.
spec fn view_in(views: Views, table: Name, version: Version) -> View? {
  if views.row((table, version)) is some(view) { return view }
  if version == 0 { none } else { view_in(views, table, version - 1) }
}

spec fn State.schema(self, table: Name) -> Schema? {
  Schema { view: try view_in(@views, table, @newest()), lineage: try @lineages.row(table) }
}

pub spec fn State.is_valid(self) -> Bool {
  @oldest <= @newest() and every table: Name { @is_valid_for(table) }
}

spec fn State.is_valid_for(self, table: Name) -> Bool {
  opaque
  (every version: Version { version <= @newest() or @views.row((table, version)) is none })
    and match @schema(table) {
      some(schema) => soundness.is_sound(schema, @newest())
        and (every version: Version {
          if version <= @newest() and view_in(@views, table, version) is some(view) {
            soundness.serves(schema, view, version)
          }
        })
        and every key: RowKey {
          if @rows.row((table, key)) is some(stored) { soundness.holds(schema, stored, @oldest) }
        }
      none => (every version: Version { view_in(@views, table, version) is none })
        and every key: RowKey { @rows.row((table, key)) is none }
    }
}

pub proof fn new_state_is_valid() { claim State {}.is_valid() }

// ## Finding a view

proof fn no_view_so_far(views: Views, table: Name, version: Version) {
  require every earlier: Version { earlier > version or views.row((table, earlier)) is none }
  claim view_in(views, table, version) is none
}

proof fn view_lasts(views: Views, table: Name, first: Version, version: Version) {
  require first <= version, views.row((table, first)) is not none
  require every later: Version {
    if first < later <= version { views.row((table, later)) is none }
  }

  claim view_in(views, table, version) == views.row((table, first))
}

// ## Writes

// Whether this is `before` after a change to just one row.
pub spec fn State.differs_only_at(self, before: State, table: Name, key: RowKey) -> Bool {
  identical(self, State { ..before, rows: @rows })
    and @rows.differs_only_at(before.rows, (table, key))
}

// What the claims about an update suppose is true of any stored row, in any served version.
proof fn stored_row_is_sound(state: State, table: Name, key: RowKey, version: Version) {
  require state.is_valid(), state.oldest <= version <= state.newest()
  claim if state.rows.row((table, key)) is some(stored)
      and view_in(state.views, table, version) is some(view) {
    state.schema(table) is some(schema)
      and stored.cells.size <= schema.lineage.defaults.size
      and schema.lineage.is_faithful(schema.lineage.completed(stored), state.oldest)
      and schema.view.can_show(schema.lineage.completed(stored))
      and view.can_show(schema.lineage.completed(stored))
      and view.suits(schema.lineage, version)
  }
}

proof fn write_keeps_state(
  after: State,
  before: State,
  table: Name,
  key: RowKey,
  writer: Translator,
  row: Row,
) {
  require before.is_valid(), before.translator_at(table, writer.version) == writer
  require after.differs_only_at(before, table, key), after.rows.row((table, key)) == row
  require if before.schema(table) is some(schema) { soundness.is_write(row, writer, schema.view) }
  claim after.is_valid()

  if before.schema(table) is some(schema) {
    soundness.written_row_is_held(schema, before.newest(), writer, row)
  }
}

// ## Migrations

// A served version's column either has the newest type, or one that a later crossing recorded.
proof fn served_versions_hold_fill(state: State, table: Name, name: Name, fill: Cell) {
  require state.is_valid()
  claim if state.schema(table) is some(schema) and schema.can_fill(name, fill, state.oldest) {
    state.all_can_hold(table, name, fill)
  }
}

// Whether a migration has left this table valid, and the same in each version that `before` has.
spec fn State.has_kept(self, before: State, table: Name) -> Bool {
  @is_valid_for(table) and every version: Version {
    version > before.newest() or @looks_the_same(before, table, version)
  }
}

// `schema` is what a migration made of the table `migrated`.
proof fn migration_keeps_table(
  after: State,
  before: State,
  migrated: Name,
  schema: Schema,
  table: Name,
) {
  spec newest = after.newest()

  require before.is_valid(), newest == before.newest() + 1
  require after.oldest == before.oldest, identical(after.rows, before.rows)
  require after.views.differs_only_at(before.views, (migrated, newest))
  require after.views.row((migrated, newest)) == schema.view
  require after.lineages.differs_only_at(before.lineages, migrated)
  require after.lineages.row(migrated) == schema.lineage
  require match before.schema(migrated) {
    none => soundness.is_sound(schema, newest)
    some(earlier) => schema.is_next(earlier, newest)
  }

  claim after.has_kept(before, table)

  prove before.is_valid_for(table)
  prove every version: Version {
    if version < newest {
      view_in(after.views, table, version) == view_in(before.views, table, version)
    }
  }

  prove after.schema(table) == if table == migrated { some(schema) } else { before.schema(table) }
  now = after.schema(table) else return
  soundness.newest_view_is_served(now, newest)
  earlier = before.schema(table) else return
  if table != migrated { return }
  prove every version: Version {
    if version < newest and view_in(before.views, table, version) is some(view) {
      soundness.serves(now, view, version)
    }
  } by {
    if view_in(before.views, table, version) is some(view) {
      soundness.view_is_still_served(now, earlier, newest, view, version)
    }
  }

  prove every key: RowKey {
    if before.rows.row((table, key)) is some(stored) {
      soundness.holds(now, stored, after.oldest)
        and every slot in 0..earlier.lineage.defaults.size {
          now.lineage.completed(stored).at(slot) == earlier.lineage.completed(stored).at(slot)
        }
    }
  } by {
    if before.rows.row((table, key)) is some(stored) {
      soundness.row_is_still_held(now, earlier, newest, stored, after.oldest)
    }
  }
}
