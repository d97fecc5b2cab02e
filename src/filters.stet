// Prepared filters. Preparing one turns its version's column names into slots. Every write keeps
// the slots of all served versions up to date, so later migrations don't change what it means.
import json { Json }
import ./lineages { Row, Slot }
import ./refusals { Refusal }
import ./values { Cell, Name, Values }
import ./views { Column, View }

const max_conditions = 32

pub table Comparison | symbol: Text {
  equal              | "="
  not_equal          | "!="
  less               | "<"
  at_most            | "<="
  greater            | ">"
  at_least           | ">="
  starts_with        | "starts_with"
}

pub Comparison is Json {
  fn written_as(self) -> Text { @symbol }
}

// A condition as a client sends it. It compares with a value, or with a parameter that gets one
// when a cursor is opened.
pub data Condition { column: Name, comparison: Comparison, value: Cell?, param: Name? }
  where (value is none) != (param is none), "needs either a value or a param"

pub Condition is Json { comparison as "is" }

type Operand = value(Cell) | param(Name)
data PreparedCondition { column: Column, comparison: Comparison, operand: Operand }

// A row matches if it meets all of the conditions.
pub type Filter { conditions: List<PreparedCondition> }

// A condition whose parameter has been filled in.
pub data Test { slot: Slot, comparison: Comparison, operand: Cell }

pub fn prepare(view: View, conditions: [Condition]) -> Filter {
  if conditions.size > max_conditions {
    fail Refusal(:limit, "a filter may have at most {max_conditions} conditions")
  }

  Filter { conditions: conditions.map(condition => prepare_condition(view, condition)) }
}

fn prepare_condition(view: View, condition: Condition) -> PreparedCondition {
  column = view.column(condition.column)
  if condition.comparison is :starts_with and column.type.base is not :text(_) {
    fail Refusal(:bad_value, "{column.name} isn't text")
  }

  operand: Operand = match (condition.value, condition.param) {
    (some(cell), _) => :value(checked_operand(column, cell))
    (none, param) => :param(param else panic("a Condition has a value or a param"))
  }

  PreparedCondition { column, comparison: condition.comparison, operand }
}

// An operand needn't fit the column, so that an int8 can be compared with 1000.
fn checked_operand(column: Column, cell: Cell) -> Cell {
  widest = column.type.widest()
  if not widest.holds(cell) {
    fail Refusal(:bad_value, "{column.name} can only be compared with a value of {widest}")
  }

  cell
}

pub fn Filter.bind(self, params: Values) -> List<Test> {
  for name, _ in params {
    if not @conditions.any(condition => condition.operand == :param(name)) {
      fail Refusal(:bad_value, "the filter has no param {name}")
    }
  }

  @conditions.map(condition => condition.bind(params))
}

fn PreparedCondition.bind(self, params: Values) -> Test {
  operand = match @operand {
    :value(cell) => cell
    :param(name) => {
      cell = params.get(name) else fail Refusal(:bad_value, "the param {name} needs a value")
      checked_operand(@column, cell)
    }
  }

  Test { slot: @column.slot, comparison: @comparison, operand }
}

// Null equals only null, and is neither less nor greater than anything.
pub fn Test.is_met_by(self, row: Row) -> Bool {
  cell = row.cells[@slot]
  match @comparison {
    :equal => cell == @operand
    :not_equal => cell != @operand
    :less => is_less(cell, @operand)
    :at_most => is_less(cell, @operand) or (cell is not none and cell == @operand)
    :greater => is_less(@operand, cell)
    :at_least => is_less(@operand, cell) or (cell is not none and cell == @operand)
    :starts_with =>
      cell is some(:text(text)) and @operand is some(:text(prefix)) and text.starts_with(prefix)
  }
}

fn is_less(left: Cell, right: Cell) -> Bool {
  match (left, right) {
    (some(:bool(a)), some(:bool(b))) => a < b
    (some(:int(a)), some(:int(b))) => a < b
    (some(:text(a)), some(:text(b))) => a < b
    else => false
  }
}
