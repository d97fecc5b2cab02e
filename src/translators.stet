// Translates the named values that one version writes into a table's stored rows.
import ./lineages { Lineage, Row, Unfaithful }
import ./refusals { Refusal }
import ./values { Name, Values, Version }
import ./views { View }

pub data Translator {
  view: View,
  lineage: Lineage,
  version: Version,
  oldest: Version,  // the oldest version that's still served
}

pub spec fn Translator.is_sound(self) -> Bool {
  @oldest <= @version and @view.suits(@lineage, @version)
}

// Whether these values, with the defaults of the columns that they leave out, suit this version.
pub spec fn Translator.can_take_as_row(self, values: Values) -> Bool {
  @view.can_take(values) and every column in @view.columns {
    values.has(column.name) or column.type.holds(@lineage.defaults.get(column.slot) else none)
  }
}

pub spec fn Translator.may_blame(self, migration: Version) -> Bool {
  migration > @oldest and any crossing in @lineage.crossings { crossing.migration == migration }
}

// **Hidden columns.** A slot changes only if it belongs to one of this version's columns that's
// written, or it's on one side of a split whose other side changed.
pub spec fn Translator.changes_only(
  self,
  before: Row,
  after: Row,
  is_written: fn(Name) -> Bool,
) -> Bool {
  after.cells.size == before.cells.size and every slot in 0..before.cells.size {
    after.cells[slot] == before.cells[slot]
      or any column in @view.columns { column.slot == slot and is_written(column.name) }
      or any crossing in @lineage.crossings {
        crossing.derives(slot, @version) and not crossing.has_same_source(before, after, @version)
      }
  }
}

pub fn Translator.insert(self, values: Values) -> Row {
  spec defaults = Row { cells: @lineage.defaults }

  claim if succeeds {
    @lineage.is_faithful(result, @oldest) and result.cells.size == defaults.cells.size
  }

  // **Reading back.** Each column has the value that was given, or else its default.
  claim if succeeds and @is_sound() {
    @view.is_written(result, defaults, values) and @view.can_show(result)
  }

  // A row that suits this version can only be refused by a migration whose older version is served.
  claim if @is_sound() {
    (succeeds or fails Unfaithful { .. }) == @can_take_as_row(values)
  }

  claim if fails Unfaithful { migration: blamed } { @may_blame(blamed) }

  // A column that this version can't see gets its default, unless it was dropped or is on one side
  // of a split.
  claim if succeeds {
    every slot in 0..defaults.cells.size {
      result.at(slot) == defaults.at(slot)
        or any column in @view.columns { column.slot == slot }
        or any crossing in @lineage.crossings {
          crossing.ends(slot, @version) or crossing.derives(slot, @version)
        }
    }
  }

  claim if succeeds and @is_sound() and @lineage.has_final_fills() {
    @lineage.has_fills(result, @version)
  }

  var row = @fresh_row(values)
  @lineage.carry(edit row, @version, @oldest)
  row
}

// A stored row is replaced by an update of all of this version's columns, since a fresh one would
// erase those that it can't see.
pub fn Translator.put(self, stored: Row?, values: Values) -> Row {
  // **Writing back.** All that the view shows is accepted, and changes no slot.
  claim if stored is some(kept) and @is_sound() and @view.has_names_of(values) {
    before = @lineage.completed(kept)
    if @lineage.is_faithful(before, @oldest)
        and @view.can_show(before)
        and @view.shows(before, values) {
      succeeds and result == before
    }
  }

  claim if fails Refusal { error, .. } { error is :no_column | :bad_value }

  earlier = stored else return @insert(values)
  @update(earlier, @with_defaults(values))
}

// Returns all of this version's columns, as an insert of these values would set them.
fn Translator.with_defaults(self, values: Values) -> Values {
  claim if @is_sound() { succeeds == @can_take_as_row(values) }
  claim if succeeds and @is_sound() {
    @view.can_take(result) and every column in @view.columns {
      result.get(column.name) == some(values.get(column.name) else @lineage.defaults[column.slot])
    }
  }

  row = @fresh_row(values)
  Map.of(@view.columns, column => (column.name, row.cells[column.slot]))
}

// A new row with these values, before it's carried to the other versions.
fn Translator.fresh_row(self, values: Values) -> Row {
  var row = @lineage.new_row(@version)
  @view.assign(edit row, values)
  for column in @view.columns {
    if not column.type.holds(row.cells[column.slot]) {
      fail Refusal(:bad_value, "{column.name} needs a value")
    }
  }

  row
}

// Only the columns in `values` are written.
pub fn Translator.update(self, stored: Row, values: Values) -> Row {
  spec before = @lineage.completed(stored)
  spec is_agreed = @oldest <= @version and @lineage.is_faithful(before, @oldest)

  claim if succeeds {
    @lineage.is_faithful(result, @oldest) and result.cells.size == before.cells.size
  }

  // **Reading back.** Each column has the value that was given, or else the one that it had.
  claim if succeeds and @is_sound() { @view.is_written(result, before, values) }

  // Values that suit this version can only be refused by a migration whose older version is served.
  claim if @is_sound() {
    (succeeds or fails Unfaithful { .. }) == @view.can_take(values)
  }

  claim if fails Unfaithful { migration: blamed } { @may_blame(blamed) }

  // **Writing back.** What the view shows, or any part of it, is accepted and changes no slot.
  claim if is_agreed
      and @view.is_distinct()
      and @view.can_show(before)
      and @view.shows(before, values) {
    succeeds and result == before
  }

  claim if succeeds and is_agreed { @changes_only(before, result, name => values.has(name)) }

  var row = @lineage.complete(stored)
  @view.assign(edit row, values)
  @lineage.carry(edit row, @version, @oldest)
  row
}
