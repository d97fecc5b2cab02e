// Prepared filters. Preparing one turns its version's column names into slots. Every write keeps
// the slots of all served versions up to date, so later migrations don't change what it means.
import json { Json }
import ./lineages { Row, Slot }
import ./refusals { Refusal }
import ./values { Cell, Name, Values }
import ./views { Column, View }

const max_conditions = 32
const max_check_conditions = 100  // That's one for each column that a table may have.

pub table Comparison | symbol: Text {
  equal              | "="
  not_equal          | "!="
  less               | "<"
  at_most            | "<="
  greater            | ">"
  at_least           | ">="
  starts_with        | "starts_with"
}

pub Comparison is Json {
  fn written_as(self) -> Text { @symbol }
}

// A condition as a client sends it. It compares with a value, or with a parameter that gets one
// when a cursor is opened.
pub data Condition { column: Name, comparison: Comparison, value: Cell?, param: Name? }
  where (value is none) != (param is none), "needs either a value or a param"

pub Condition is Json { comparison as "is" }

type Operand = value(Cell) | param(Name)
data PreparedCondition { column: Column, comparison: Comparison, operand: Operand }

// A row matches if it meets all of the conditions.
pub type Filter { conditions: List<PreparedCondition> }

// A condition whose parameter has been filled in.
pub data Test { slot: Slot, comparison: Comparison, operand: Cell }

// ## What a filter means

// Null equals only null, and is neither less nor greater than anything.
pub spec fn Comparison.is_true_of(self, cell: Cell, operand: Cell) -> Bool {
  match (cell, operand) {
    (some(:bool(a)), some(:bool(b))) => @allows(is_less: b and not a, is_equal: a == b)
    (some(:int(a)), some(:int(b))) => @allows(is_less: a < b, is_equal: a == b)
    (some(:text(a)), some(:text(b))) if self is :starts_with => b.bytes.is_prefix_of(a.bytes)
    (some(:text(a)), some(:text(b))) => @allows(is_less: a.bytes < b.bytes, is_equal: a == b)
    (none, none) => self is :equal
    else => self is :not_equal
  }
}

spec fn Comparison.allows(self, is_less: Bool, is_equal: Bool) -> Bool {
  if is_equal { return self is :equal | :at_most | :at_least }
  if is_less {
    self is :not_equal | :less | :at_most
  } else {
    self is :not_equal | :greater | :at_least
  }
}

// Whether the condition is true of what a client sees in its column. That's none if there's no such
// column.
pub spec fn Condition.is_true_of(self, seen: Cell?, params: Values) -> Bool {
  operand = if @param is some(name) { params.get(name) } else { @value }
  seen is some(cell) and operand is some(given) and @comparison.is_true_of(cell, given)
}

// Whether it compares one of the view's columns with a value, in a way that the column allows.
pub spec fn Condition.suits(self, view: View) -> Bool {
  column = view.columns.first_where(column => column.name == @column) else return false
  @value is some(cell)
    and column.type.widest().holds(cell)
    and (@comparison is not :starts_with or column.type.base is :text(_))
}

pub spec fn can_check(view: View, conditions: [Condition]) -> Bool {
  conditions.size <= 100 and every condition in conditions { condition.suits(view) }
}

pub spec fn all_pass(tests: [Test], row: Row) -> Bool {
  every test in tests { test.comparison.is_true_of(row.at(test.slot), test.operand) }
}

// Whether the tests pick just the rows in which this view shows values that meet every condition.
pub spec fn stand_for(tests: [Test], view: View, conditions: [Condition], params: Values) -> Bool {
  every row: Row {
    all_pass(tests, row) == every condition in conditions {
      condition.is_true_of(view.cell(row, condition.column), params)
    }
  }
}

pub spec fn Filter.is_prepared_from(self, view: View, conditions: [Condition]) -> Bool {
  @conditions.size == conditions.size
    and every i, prepared in @conditions { prepared.is_prepared_from(view, conditions[i]) }
}

spec fn PreparedCondition.is_prepared_from(self, view: View, condition: Condition) -> Bool {
  view.columns.first_where(column => column.name == condition.column) == @column
    and @comparison == condition.comparison
    and match @operand {
      :value(cell) => condition.value == some(cell)
      :param(name) => condition.param == name
    }
}

// ## Preparing and testing

pub fn prepare(view: View, conditions: [Condition]) -> Filter {
  claim if succeeds { result.is_prepared_from(view, conditions) }

  prepare_at_most(max_conditions, "a filter", view, conditions)
}

// A batch's check is a filter that's used once, and has no params.
pub fn tests_for_check(view: View, conditions: [Condition]) -> List<Test> {
  claim succeeds == can_check(view, conditions)
  claim if succeeds { stand_for(result, view, conditions, Map()) }

  prepare_at_most(max_check_conditions, "a check", view, conditions).bind(Map())
}

// `subject` is what a refusal calls the thing that has too many conditions.
fn prepare_at_most(limit: Int, subject: Str, view: View, conditions: [Condition]) -> Filter {
  if conditions.size > limit {
    fail Refusal(:limit, "{subject} may have at most {limit} conditions")
  }

  Filter { conditions: conditions.map(condition => prepare_condition(view, condition)) }
}

fn prepare_condition(view: View, condition: Condition) -> PreparedCondition {
  claim if condition.param is none { succeeds == condition.suits(view) }
  claim if succeeds { result.is_prepared_from(view, condition) }

  column = view.column(condition.column)
  if condition.comparison is :starts_with and column.type.base is not :text(_) {
    fail Refusal(:bad_value, "{column.name} isn't text")
  }

  operand: Operand = match (condition.value, condition.param) {
    (some(cell), _) => :value(checked_operand(column, cell))
    (none, param) => :param(param else panic("a Condition has a value or a param"))
  }

  PreparedCondition { column, comparison: condition.comparison, operand }
}

// An operand needn't fit the column, so that an int8 can be compared with 1000.
fn checked_operand(column: Column, cell: Cell) -> Cell {
  widest = column.type.widest()
  if not widest.holds(cell) {
    fail Refusal(:bad_value, "{column.name} can only be compared with a value of {widest}")
  }

  cell
}

pub fn Filter.bind(self, params: Values) -> List<Test> {
  claim every view: View {
    every conditions: List<Condition> {
      if succeeds and @is_prepared_from(view, conditions) {
        stand_for(result, view, conditions, params)
      }
    }
  }

  for name, _ in params {
    if not @conditions.any(condition => condition.operand == :param(name)) {
      fail Refusal(:bad_value, "the filter has no param {name}")
    }
  }

  @conditions.map(condition => condition.bind(params))
}

fn PreparedCondition.bind(self, params: Values) -> Test {
  operand = match @operand {
    :value(cell) => cell
    :param(name) => {
      cell = params.get(name) else fail Refusal(:bad_value, "the param {name} needs a value")
      checked_operand(@column, cell)
    }
  }

  Test { slot: @column.slot, comparison: @comparison, operand }
}

// `cell` is what a row has in the test's slot.
pub fn Test.is_met_by(self, cell: Cell) -> Bool {
  claim result == @comparison.is_true_of(cell, @operand)

  match @comparison {
    :equal => cell == @operand
    :not_equal => cell != @operand
    :less => is_less(cell, @operand)
    :at_most => is_less(cell, @operand) or (cell is not none and cell == @operand)
    :greater => is_less(@operand, cell)
    :at_least => is_less(@operand, cell) or (cell is not none and cell == @operand)
    :starts_with =>
      cell is some(:text(text)) and @operand is some(:text(prefix)) and text.starts_with(prefix)
  }
}

fn is_less(left: Cell, right: Cell) -> Bool {
  match (left, right) {
    (some(:bool(a)), some(:bool(b))) => a < b
    (some(:int(a)), some(:int(b))) => a < b
    (some(:text(a)), some(:text(b))) => a < b
    else => false
  }
}
