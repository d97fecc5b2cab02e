// Translates between a table's stored rows and the named values that one version sees.
import ./lineages { Lineage, Row }
import ./refusals { Refusal }
import ./values { Values, Version }
import ./views { View }

pub data Translator {
  view: View,
  lineage: Lineage,
  version: Version,
  oldest: Version,  // the oldest version that's still served
}

pub fn Translator.read(self, stored: Row) -> Values {
  claim @view.has_names_of(result) and @view.shows(@lineage.completed(stored), result)

  @view.show(@lineage.complete(stored))
}

pub fn Translator.insert(self, values: Values) -> Row {
  claim if succeeds { @lineage.is_faithful(result, @oldest) }

  var row = @lineage.new_row(@version)
  @view.assign(edit row, values)
  for column in @view.columns {
    if not column.type.holds(row.cells[column.slot]) {
      fail Refusal(:bad_value, "{column.name} needs a value")
    }
  }

  @lineage.carry(edit row, @version, @oldest)
  row
}

// Only the columns in `values` are written.
pub fn Translator.update(self, stored: Row, values: Values) -> Row {
  spec before = @lineage.completed(stored)
  spec is_sound = @oldest <= @version and @lineage.is_faithful(before, @oldest)

  claim if succeeds {
    @lineage.is_faithful(result, @oldest) and result.cells.size == before.cells.size
  }

  // **Writing back.** What `read` gave, or any part of it, is accepted and changes no slot.
  claim if is_sound and @view.can_show(before) and @view.shows(before, values) {
    succeeds and result == before
  }

  // **Hidden columns.** A slot changes only if the client named its column, or it's on one side of
  // a split whose other side changed.
  claim if succeeds and is_sound {
    every slot in 0..before.cells.size {
      result.cells[slot] == before.cells[slot]
        or any column in @view.columns { column.slot == slot and values.has(column.name) }
        or any step in @lineage.steps {
          step.derives(slot, @version) and not step.has_same_source(before, result, @version)
        }
    }
  }

  var row = @lineage.complete(stored)
  @view.assign(edit row, values)
  @lineage.carry(edit row, @version, @oldest)
  row
}
