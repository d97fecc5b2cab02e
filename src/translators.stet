// Translates between a table's stored rows and the named values that one version sees.
import ./lineages { Assignment, Lineage, Row }
import ./refusals { Refusal }
import ./values { Values, Version }
import ./views { View }

pub data Translator {
  view: View,
  lineage: Lineage,
  version: Version,
  oldest: Version,  // the oldest version that's still served
}

pub fn Translator.read(self, stored: Row) -> Values { @view.show(@lineage.complete(stored)) }

pub fn Translator.insert(self, values: Values) -> Row {
  var row = @lineage.new_row(@version)
  row.assign(@assignments(values))
  for column in @view.columns {
    if not column.type.holds(row.cells[column.slot]) {
      fail Refusal(:bad_value, "{column.name} needs a value")
    }
  }

  @lineage.carry(edit row, @version, @oldest)
  row
}

// Only the columns in `values` are written.
pub fn Translator.update(self, stored: Row, values: Values) -> Row {
  var row = @lineage.complete(stored)
  row.assign(@assignments(values))
  @lineage.carry(edit row, @version, @oldest)
  row
}

fn Translator.assignments(self, values: Values) -> List<Assignment> {
  var assignments = List<Assignment>()
  for name, cell in values {
    column = @view.column(name)
    if not column.type.holds(cell) {
      fail Refusal(:bad_value, "{name} has to be a value of {column.type}")
    }

    assignments.push(Assignment { slot: column.slot, cell })
  }

  assignments
}
