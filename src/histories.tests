// Random histories of migrations, retirements, writes, batches and fetches, run on both the State
// and the model.
import json
import random
import ./admins { test_admin }
import ./batches { StepResult }
import ./cursors { Page, PageLimit, PageRow }
import ./filters { Comparison, Condition }
import ./migrations { Change, Create, Migration, NewColumn, Rename, Split, Widen }
import ./model { Action, Answer, Criterion, Edit, Field, Kind, Model, RowCopy, Sort }
import ./protocol { Check, Fetch, Increment, Lookup, Open, Prepare, Step, Write }
import ./queries { Queries }
import ./refusals { Refusal }
import ./state { empty_state, State }
import ./values { Cell, ColumnType, Name, type_named, Values }

// There are few of each, so that names are reused and texts often contain a separator. One table's
// name starts with another's, since the store keeps all of their rows in one order.
const tables: List<Text> = ["s", "t", "t2"]
const names: List<Text> = ["a", "b", "c", "d", "e"]
const separators: List<Text> = [" ", "-", "--", "→"]
const sorts: List<Sort> = [:text, :text, :text, :text, :int, :bool]

// These fit a new column's 8 bytes. "←" has all of the bytes of "→" but its last.
const short_texts: List<Text> = [
  "", "x", "y", "x y", "x-", "-y", "x--y", "x y-z", " ", "x-y z w", "é→ñ", "←→", "é😀é",
]

// These have more than 8 bytes, but not more than 8 characters.
const long_texts: List<Text> = ["éé éé", "x→😀-y"]

const numbers: List<Int> = [0, 1, -128, 127, 128, 40_000]
const keys: List<Text> = ["k", "k2", "m", "Z", "é"]

// A session with the filter "f", and the cursor "c" open on it. The last three fields are the
// model's idea of that cursor.
data Watch {
  queries: Queries,
  table: Text,
  version: Int,
  conditions: List<Condition>,
  criteria: List<Criterion> = [],
  last_key: Text = "",
  is_done: Bool = false,
}

// How often a history did what it's meant to try.
data Tally {
  accepted: Int = 0,
  unfaithful: Int = 0,
  later_pages: Int = 0,
  rows_left_out: Int = 0,
  null_fills: Int = 0,
  too_wide_fills: Int = 0,
  fills_with_separator: Int = 0,
  long_batches: Int = 0,
  late_refusals: Int = 0,
  sums: Int = 0,
  checks_met: Int = 0,
  creating_puts: Int = 0,
  replacing_puts: Int = 0,
  unfaithful_puts: Int = 0,
}

type World {
  rng: random.Rng,
  state: State = empty_state(),
  models: Map<Text, Model> = Map.of(tables, table => (table, Model {})),
  oldest: Int = 0,
  newest: Int = 0,
  watches: List<Watch> = [],
  tally: Tally = Tally {},
}

fn type_of(kind: Kind) -> ColumnType {
  base: Text = match kind.sort {
    :text => "text({kind.room})"
    :int => "int{kind.room}"
    :bool => "bool"
  }

  type_named(if kind.is_nullable { "{base}?" } else { base })
}

fn column_of(field: Field) -> NewColumn {
  NewColumn { name: field.name, type: type_of(field.kind), default: field.default }
}

// It's read from JSON, which is where a null has to be told from a fill that's left out.
fn drop_of(name: Text, fill: Cell?) -> Change {
  var drop = json.object().put("kind", "drop").put("column", name)
  if fill is some(cell) { drop = drop.raw("fill", json.encode(cell)) }
  json.decode_strict<Change>(drop.finish()) catch e { panic("{e}") }
}

fn change_of(change: Edit) -> Change {
  match change {
    :create(fields) => :create(Create { columns: fields.map(column_of) })
    :add(name, kind, default) => :add(NewColumn { name, type: type_of(kind), default })
    :rename(name, to) => :rename(Rename { column: name, to })
    :widen(name, to) => :widen(Widen { column: name, to: type_of(to) })
    :drop(name, fill) => drop_of(name, fill)
    :split(name, at, head, tail) => :split(Split { column: name, at, into: (head, tail) })
    :other_table => panic("only the model is told of this")
  }
}

fn values_of(row: RowCopy) -> Values {
  var values = Map<Name, Cell>()
  for name, cell in row { values[name] = cell }
  values
}

fn step_of(table: Text, key: Text, action: Action) -> Step {
  match action {
    :get => :get(Lookup { table, key })
    :insert(row) => :insert(Write { table, key, row: values_of(row) })
    :update(row) => :update(Write { table, key, row: values_of(row) })
    :put(row) => :put(Write { table, key, row: values_of(row) })
    :delete => :delete(Lookup { table, key })
    :check(criteria) => :check(Check { table, key, conditions: criteria.map(condition_of) })
    :check_absent => :check(Check { table, key, absent: true })
    :increment(column, by) => :increment(Increment { table, key, column, by })
  }
}

fn condition_of(criterion: Criterion) -> Condition {
  comparison = Comparison.all.first_where(each => each.symbol == criterion.symbol)
    else panic("a criterion's symbol comes from a comparison")
  Condition { column: criterion.column, comparison, value: some(criterion.operand), param: none }
}

fn answer_of(step_result: StepResult) -> Answer {
  match step_result {
    :ok(is_ok) => if is_ok { :done } else { panic("a step's ok is never false") }
    :row(values) => :row(Map.of(values.keys(), name => (Text(name), values[name])))
    :value(sum) => :sum(sum)
    :created(is_new) => :created(is_new)
  }
}

fn answer_of_refusal(refusal: Refusal) -> Answer { :refused(refusal.error.name, refusal.migration) }

// ## Random choices

fn World.pick<T: Copy>(edit self, items: [T]) -> T { items[@rng.below(items.size)] }

// Most steps go to one table, so that its history gets long.
fn World.pick_table(edit self) -> Text {
  if @rng.below(2) == 0 { "t" } else { @pick(tables) }
}

fn World.pick_version(edit self) -> Int { @oldest + @rng.below(@newest + 1 - @oldest) }

fn World.pick_cell(edit self, sort: Sort) -> Cell {
  if @rng.below(8) == 0 { return none }
  match sort {
    :text => :text(@pick(short_texts + long_texts))
    :int => :int(@pick(numbers))
    :bool => :bool(@pick([false, true]))
  }
}

fn World.pick_fill(edit self, sort: Sort) -> Cell {
  if @rng.below(5) == 0 { none } else { @pick_cell(sort) }
}

// Returns a value that any column of this sort can hold.
fn World.pick_small_cell(edit self, sort: Sort) -> Cell {
  match sort {
    :text => :text(@pick(short_texts))
    :int => :int(@pick([1, -128]))
    :bool => :bool(@pick([false, true]))
  }
}

fn World.pick_row(edit self, table: Text, version: Int) -> RowCopy {
  var row = Map<Text, Cell>()
  for name, kind in copy @models[table].kinds[version] {
    sort = if @rng.below(40) == 0 { @pick(sorts) } else { kind.sort }
    if @rng.below(3) == 0 { row[name] = @pick_cell(sort) }
  }

  row
}

fn World.pick_field(edit self, name: Text) -> Field {
  kind = Kind { sort: @pick(sorts), room: 8, is_nullable: @rng.below(3) == 0 }
  is_null = kind.is_nullable and @rng.below(3) == 0
  Field { name, kind, default: if is_null { none } else { @pick_small_cell(kind.sort) } }
}

// Unlike an added column, a new table's may have no default.
fn World.pick_create(edit self) -> Edit {
  var fields = List<Field>()
  for name in names[..@rng.below(3)] {
    var field = @pick_field(name)
    if @rng.below(3) == 0 { field.default = none }
    fields.push(field)
  }

  :create(fields)
}

// Returns a migration that suits the newest version, or none if the draw was unlucky. Only a drop's
// fill may be wrong.
fn World.pick_edit(edit self, table: Text) -> Edit? {
  if not @models[table].exists_in(@newest) { return @pick_create() }

  kinds = copy @models[table].kinds[@newest]
  name = @pick(names)
  other = @pick(names)
  kind = kinds.get(name) else {
    field = @pick_field(name)
    return :add(name, field.kind, field.default)
  }

  match @rng.below(6) {
    0 if not kinds.has(other) => :rename(name, other)
    1 if kind.sort is not :bool and kind.room < 32 =>
      :widen(name, Kind { ..kind, room: kind.room * 2 })
    2 if not kind.is_nullable => :widen(name, Kind { ..kind, is_nullable: true })
    3 => :drop(name, if @rng.below(2) == 0 { some(@pick_fill(kind.sort)) } else { none })
    4 | 5 if kind.sort is :text and not kinds.has(other) =>
      :split(name, @pick(separators), other, name)
    else => none
  }
}

// ## Migrations and writes

fn World.migrate(edit self, table: Text) {
  change = @pick_edit(table) else return
  answer: Answer = if change is :drop(name, fill) {
    @models[table].judge_fill(name, fill)
  } else {
    :done
  }

  expect answer_to_migration(edit @state, table, change) == answer
  if answer is not :done { return }

  if change is :drop(_, some(none)) { @tally.null_fills += 1 }
  @newest += 1
  for name in tables {
    @models[name].migrate(if name == table { change } else { :other_table })
  }
}

fn answer_to_migration(edit state: State, table: Text, change: Edit) -> Answer {
  migration = Migration { version: state.newest() + 1, table, change: change_of(change) }
  state.migrate(test_admin(), migration) catch refusal { return answer_of_refusal(refusal) }
  :done
}

// Few of a history's own drops meet a widening or a split, so this tries one of each column, on a
// copy of the State.
fn World.try_drops(edit self, table: Text) {
  for name, kind in copy @models[table].kinds[@newest] {
    fill = some(@pick_fill(kind.sort))
    answer = @models[table].judge_fill(name, fill)
    var state = copy @state
    expect answer_to_migration(edit state, table, :drop(name, fill)) == answer

    :refused(_, some(number)) = answer else continue
    if @models[table].edits[number - 1] is :widen(_, _) {
      @tally.too_wide_fills += 1
    } else {
      @tally.fills_with_separator += 1
    }
  }
}

fn World.retire(edit self) {
  oldest = min(@pick_version(), @pick_version())
  @oldest = oldest
  @state.retire(test_admin(), oldest)
  for table in tables { @models[table].oldest = oldest }
  @watches.retain(watch => watch.version >= oldest)
}

// Does one action in both the State and the model, and returns the answer that they agree on. It
// uses no draft, so whatever a refused one leaves behind is a difference between the two.
fn World.act(edit self, table: Text, version: Int, key: Text, action: Action) -> Answer {
  steps = [step_of(table, key, action)]
  answer = answer_of(batches.run(edit @state, version, steps)[0]) catch refusal {
    answer_of_refusal(refusal)
  }

  expect answer == @models[table].act(version, key, action)
  answer
}

fn World.write(edit self, table: Text) {
  version = max(@pick_version(), @pick_version())  // Newer versions have more migrations to cross.
  key = @pick(keys)
  row = @pick_row(table, version)
  action: Action = if @models[table].rows.has(key) { :update(row) } else { :insert(row) }
  match @act(table, version, key, action) {
    :done => @tally.accepted += 1
    :refused("unfaithful", _) => @tally.unfaithful += 1
    else => {}
  }
}

fn World.put(edit self, table: Text) {
  version = @pick_version()
  key = @pick(keys)
  row = @pick_row(table, version)
  match @act(table, version, key, :put(row)) {
    :created(true) => @tally.creating_puts += 1
    :created(false) => @tally.replacing_puts += 1
    :refused("unfaithful", _) => @tally.unfaithful_puts += 1
    else => {}
  }
}

// The model isn't told, so any change that this makes is a difference between the two.
fn World.write_back(edit self, table: Text) {
  version = @pick_version()
  if not @models[table].exists_in(version) { return }
  for key in @models[table].rows.keys() {
    @state.update(table, version, key, @state.get(table, version, key))
    expect not @state.put(table, version, key, @state.get(table, version, key))
  }
}

fn World.delete(edit self, table: Text) {
  version = @pick_version()
  key = @pick(keys)
  _ = @act(table, version, key, :delete)
}

// ## Batches

fn World.pick_action(edit self, table: Text, version: Int) -> Action {
  kinds = copy @models[table].kinds[version]
  integers = kinds.keys().filter(name => kinds[name].sort is :int)
  match @rng.below(11) {
    0 => :delete
    1 => :check_absent
    2 | 3 => :insert(@pick_row(table, version))
    4 | 5 => :update(@pick_row(table, version))
    6 | 7 if not kinds.is_empty() => :check(List.filled_by(@pick([0, 1, 1, 2]), _ => {
      condition = @pick_condition(kinds)
      operand = @pick_cell(kinds[condition.column].sort)
      Criterion { column: condition.column, symbol: condition.comparison.symbol, operand }
    }))
    8 if not kinds.is_empty() =>
      :increment(@pick(if integers.is_empty() { kinds.keys() } else { integers }), @pick(numbers))
    9 => :put(@pick_row(table, version))
    else => :get
  }
}

// Most of the steps that the model refuses are drawn again, or few batches would get far.
fn World.batch(edit self) {
  version = max(@pick_version(), @pick_version())
  var models = copy @models, steps = List<Step>(), expected = List<Answer>()
  var first_refusal: (Answer, Int?)? = none
  for _ in 0..12 {
    table = @pick_table()
    key = @pick(keys[..3])
    action = @pick_action(table, version)
    answer = models[table].act(version, key, action)
    if answer is :refused(_, _) and @rng.below(12) > 0 { continue }

    steps.push(step_of(table, key, action))
    if first_refusal is not none { continue }
    if answer is :refused(_, _) {
      first_refusal = (answer, steps.size)
    } else {
      expected.push(answer)
    }
  }

  // The store discards its draft in the same way.
  var draft = copy @state
  results = batches.run(edit draft, version, steps) catch refusal {
    expect first_refusal == (answer_of_refusal(refusal), refusal.step)
    if not expected.is_empty() { @tally.late_refusals += 1 }
    return
  }

  expect first_refusal is none and results.map(answer_of) == expected
  @state = draft
  @models = models
  if steps.size >= 4 { @tally.long_batches += 1 }
  @tally.sums += results.count(found => found is :value(_))
  @tally.checks_met += steps.count(
    step => step is :check(check) and not (check.conditions else []).is_empty()
  )
}

// ## Filters and cursors

// Conditions on columns of the same sort share a param, which is named after it.
fn World.pick_condition(edit self, kinds: Map<Text, Kind>) -> Condition {
  column = @pick(kinds.keys())
  sort = kinds[column].sort
  comparison = @pick(Comparison.all.filter(each => each is not :starts_with or sort is :text))
  if @rng.below(2) == 0 {
    return Condition { column, comparison, value: none, param: sort.name }
  }

  Condition { column, comparison, value: some(@pick_cell(sort)), param: none }
}

fn World.watch(edit self, table: Text) {
  version = @pick_version()
  kinds = copy @models[table].kinds[version]
  if kinds.is_empty() { return }

  var conditions = List<Condition>(), queries = Queries()
  for _ in 0..@pick([0, 1, 1, 1, 2, 3]) { conditions.push(@pick_condition(kinds)) }
  queries.prepare(@state, version, Prepare { filter: "f", table, conditions })
  @watches.push(@opened(Watch { queries, table, version, conditions }))
}

// Opens the watch's cursor, with new params.
fn World.opened(edit self, take watch: Watch) -> Watch {
  var params = Map<Name, Cell>()
  for sort in Sort.all {
    if watch.conditions.any(condition => condition.param == sort.name) {
      params[sort.name] = @pick_cell(sort)
    }
  }

  criteria = watch.conditions.map(condition => Criterion {
    column: condition.column,
    symbol: condition.comparison.symbol,
    operand: if condition.param is some(name) { params[name] } else { condition.value else none },
  })

  watch.queries.open(@state, watch.version, Open { cursor: "c", filter: "f", params })
  Watch { ..watch, criteria, last_key: "", is_done: false }
}

// Fetches a page, and compares it with the model's.
fn Watch.fetch(edit self, state: State, model: Model, limit: PageLimit) -> Page {
  left: List<Text> = if @is_done { [] } else { model.select(@version, @criteria, @last_key) }
  rows = left.first_items(limit)
    .map(key => { PageRow { key, row: values_of(model.rows[key][@version]) } })

  page = @queries.fetch(state, Fetch { cursor: "c", limit })
  expect page == Page { rows, done: left.size < limit }
  if rows.last() is some(last) { @last_key = last.key }
  @is_done = page.done
  page
}

// Other steps come between one cursor's pages, and between preparing a filter and reopening it.
fn World.fetch(edit self) {
  if @watches.is_empty() { return }
  var watch = @watches.remove(@rng.below(@watches.size))
  limit = @pick([1, 1, 2])
  model = @models[watch.table]
  is_later_page = not watch.last_key.is_empty()
  page = watch.fetch(@state, model, limit)
  if is_later_page and not page.rows.is_empty() { @tally.later_pages += 1 }
  @tally.rows_left_out += model.rows.size - model.select(watch.version, watch.criteria, "").size

  if page.done and @rng.below(4) > 0 {
    watch.queries.close("c")
    watch = @opened(watch)
  }

  @watches.push(watch)
}

// ## Comparing

fn World.compare_rows(self) {
  for table, model in @models {
    for key in keys {
      copies = model.rows.get(key) else {
        if model.exists_in(@newest) {
          expect @state.get(table, @newest, key) fails Refusal { error: :no_row, .. }
        }

        continue
      }

      for version in @oldest..=@newest {
        if not model.exists_in(version) { continue }
        expect @state.get(table, version, key) == values_of(copies[version])
        expect model.suits(version, copies[version])
      }
    }
  }
}

// Reads all that's left of each cursor, from a copy so that it stays where it is.
fn World.compare_watches(self) {
  for watch in @watches {
    var reader = copy watch
    _ = reader.fetch(@state, @models[watch.table], 9)
  }
}

fn World.compare_schemas(self) {
  for version in 0..=@newest {
    if version < @oldest {
      for table in tables {
        expect @state.view(table, version) fails Refusal { error: :retired, .. }
      }

      continue
    }

    existing = tables.filter(table => @models[table].exists_in(version))
    expect @state.table_names(version).join(" ") == existing.join(" ")
    for table in existing {
      columns = @state.view(table, version).columns.map(column => "{column.name} {column.type}")
      expected = @models[table].kinds[version].map((name, kind) => "{name} {type_of(kind)}")
      expect columns.sorted() == expected.sorted()
    }
  }
}

fn run_history(seed: u64) -> Tally {
  var world = World { rng: random.new(seed) }
  for _ in 0..310 {
    table = world.pick_table()
    match world.rng.below(68) {
      0 => world.retire()
      1 | 2 => world.delete(table)
      3..=5 => world.watch(table)
      6..=9 => world.write_back(table)
      10..=21 => {
        world.migrate(table)
        world.try_drops(table)
      }
      22..=33 => world.fetch()
      34..=39 => world.batch()
      40..=45 => world.put(table)
      else => world.write(table)
    }

    world.compare_rows()
    world.compare_watches()
  }

  world.compare_schemas()
  world.tally
}

test "every served version of every table agrees with the model after each step" (seed: u64) {
  set_time_limit(120s)
  _ = run_history(seed)
}

test "the histories have many accepted writes, unfaithful ones, later pages, batches and the rest" {
  set_time_limit(120s)
  tallies = List.filled_by(30, seed => run_history(u64(seed)))
  expect tallies.sum(tally => tally.accepted) > 300
  expect tallies.sum(tally => tally.unfaithful) > 50
  expect tallies.sum(tally => tally.later_pages) > 100
  expect tallies.sum(tally => tally.rows_left_out) > 300
  expect tallies.sum(tally => tally.null_fills) > 5
  expect tallies.sum(tally => tally.too_wide_fills) > 30
  expect tallies.sum(tally => tally.fills_with_separator) > 30
  expect tallies.sum(tally => tally.long_batches) > 100
  expect tallies.sum(tally => tally.late_refusals) > 100
  expect tallies.sum(tally => tally.sums) > 30
  expect tallies.sum(tally => tally.checks_met) > 30
  expect tallies.sum(tally => tally.creating_puts) > 30
  expect tallies.sum(tally => tally.replacing_puts) > 100
  expect tallies.sum(tally => tally.unfaithful_puts) > 10
}
