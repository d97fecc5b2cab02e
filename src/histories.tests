// Random histories of migrations, retirements and writes, run on both the State and the model.
import random
import ./admins { test_admin }
import ./cursors { Cursor }
import ./filters { Condition }
import ./migrations { Change, Drop, Migration, NewColumn, Rename, Split, Widen }
import ./model { Edit, Kind, Model, Outcome, RowCopy }
import ./refusals { Refusal }
import ./state { empty_state, register, State }
import ./values { Cell, ColumnType, Name, type_named, Values }

// There are few of each, so that names are reused and texts often contain a separator.
const names: List<Text> = ["a", "b", "c", "d", "e"]
const separators: List<Text> = [" ", "-", "--"]
const texts: List<Text> = ["", "x", "y", "x y", "x-", "-y", "x--y", "x y-z", " ", "x-y z w"]
const numbers: List<Int> = [0, 1, -128, 127, 128, 40_000]
const keys: List<Text> = ["k", "m"]

// A cursor that picks the rows whose `column` equals `cell` in `version`.
data Watch { cursor: Cursor, version: Int, column: Text, cell: Cell }

// The table is created by the State's version 1, which is the model's version 0.
type World {
  rng: random.Rng,
  state: State = empty_state(),
  model: Model = Model {},
  watches: List<Watch> = [],
  outcomes: List<Outcome> = [],
}

fn type_of(kind: Kind) -> ColumnType {
  base = if kind.is_text { "text({kind.room})" } else { "int{kind.room}" }
  type_named(if kind.is_nullable { "{base}?" } else { base })
}

fn change_of(change: Edit) -> Change {
  match change {
    :add(name, kind, default) => :add(NewColumn { name, type: type_of(kind), default })
    :rename(name, to) => :rename(Rename { column: name, to })
    :widen(name, to) => :widen(Widen { column: name, to: type_of(to) })
    :drop(name, fill) => :drop(Drop { column: name, fill })
    :split(name, at, head, tail) => :split(Split { column: name, at, into: (head, tail) })
  }
}

fn values_of(row: RowCopy) -> Values {
  var values = Map<Name, Cell>()
  for name, cell in row { values[name] = cell }
  values
}

fn World.pick<T: Copy>(edit self, items: [T]) -> T { items[@rng.below(items.size)] }

fn World.pick_version(edit self) -> Int {
  @model.oldest + @rng.below(@model.kinds.size - @model.oldest)
}

fn World.pick_cell(edit self, kind: Kind) -> Cell {
  if @rng.below(8) == 0 { return none }
  if kind.is_text { :text(@pick(texts)) } else { :int(@pick(numbers)) }
}

// Returns a migration that suits the newest version, or none if the draw was unlucky.
fn World.pick_edit(edit self) -> Edit? {
  kinds = copy @model.kinds[@model.edits.size]
  name = @pick(names)
  other = @pick(names)
  kind = kinds.get(name) else {
    is_text = @rng.below(4) > 0
    default: Cell = if is_text { :text(@pick(texts[..7])) } else { :int(1) }
    return :add(name, Kind { is_text, room: 8, is_nullable: @rng.below(3) == 0 }, default)
  }

  match @rng.below(6) {
    0 if not kinds.has(other) => :rename(name, other)
    1 if kind.room < 32 => :widen(name, Kind { ..kind, room: kind.room * 2 })
    2 if not kind.is_nullable => :widen(name, Kind { ..kind, is_nullable: true })
    3 => :drop(name, if kind.is_text { @pick([none, some(values.Value.text("x-"))]) } else { none })
    4 | 5 if kind.is_text and not kinds.has(other) => :split(name, @pick(separators), other, name)
    else => none
  }
}

fn World.migrate(edit self) {
  change = @pick_edit() else return
  version = @state.newest() + 1
  @state.migrate(test_admin(), Migration { version, table: "people", change: change_of(change) })
  @model.migrate(change)
}

fn World.retire(edit self) {
  @model.oldest = min(@pick_version(), @pick_version())
  @state.retire(test_admin(), @model.oldest + 1)
  @watches.retain(watch => watch.version >= @model.oldest)
}

fn World.write(edit self) {
  version = max(@pick_version(), @pick_version())  // Newer versions have more steps to cross.
  key = @pick(keys)
  var row = Map<Text, Cell>()
  for name, kind in copy @model.kinds[version] {
    if @rng.below(3) == 0 { row[name] = @pick_cell(kind) }
  }

  outcome = write_to(edit @state, version + 1, key, values_of(row), @model.rows.has(key))
  expect outcome == @model.write(version, key, row)
  @outcomes.push(outcome)
}

fn write_to(edit state: State, version: Int, key: Text, row: Values, exists: Bool) -> Outcome {
  {
    if exists {
      state.update("people", version, key, row)
    } else {
      state.insert("people", version, key, row)
    }
  } catch refusal {
    if refusal is Refusal { error: :unfaithful, migration: some(number), .. } {
      return :unfaithful(number - 1)
    }

    expect refusal.error == :bad_value
    return :bad_value
  }

  :accepted
}

// The model isn't told, so any change that this makes is a difference between the two.
fn World.write_back(edit self) {
  version = @pick_version() + 1
  for key in @model.rows.keys() {
    @state.update("people", version, key, @state.get("people", version, key))
  }
}

fn World.delete(edit self) {
  key = @pick(keys)
  if @model.rows.swap_remove(key) is not none { @state.delete("people", @pick_version() + 1, key) }
}

fn World.watch(edit self) {
  version = @pick_version()
  column = @pick(names)
  cell = @pick_cell(copy @model.kinds[version].get(column) else return)
  condition = Condition { column, comparison: :equal, value: some(cell), param: none }
  filter = filters.prepare(@state.view("people", version + 1), [condition])
  cursor = cursors.open(@state, "people", version + 1, filter.bind(Map()))
  @watches.push(Watch { cursor, version, column, cell })
}

fn World.compare(self) {
  for key, copies in @model.rows {
    for version in @model.oldest..copies.size {
      expect @state.get("people", version + 1, key) == values_of(copies[version])
      expect @model.suits(version, copies[version])
    }
  }

  for watch in @watches {
    expected = keys.filter_map(key => {
      row = (try @model.rows.get(key))[watch.version]
      if row[watch.column] == watch.cell {
        cursors.PageRow { key, row: values_of(row) }
      } else {
        none
      }
    })

    expect watch.cursor.next_page(@state, 9).rows == expected
  }
}

// Returns how each write ended.
fn run_history(seed: u64) -> List<Outcome> {
  var world = World { rng: random.new(seed) }
  register(edit world.state, `{"kind":"create","columns":[]}`)
  for _ in 0..120 {
    match world.rng.below(40) {
      0 => world.retire()
      1 | 2 => world.delete()
      3..=5 => world.watch()
      6..=9 => world.write_back()
      10..=21 => world.migrate()
      else => world.write()
    }

    world.compare()
  }

  world.outcomes
}

test "every served version agrees with the model after each step" (seed: u64) {
  set_time_limit(120s)
  _ = run_history(seed)
}

test "the histories have many accepted writes, and many unfaithful ones" {
  var outcomes = List<Outcome>()
  for seed in 0..30 { outcomes.append(run_history(u64(seed))) }
  expect outcomes.count(outcome => outcome is :accepted) > 300
  expect outcomes.count(outcome => outcome is :unfaithful(_)) > 50
}
