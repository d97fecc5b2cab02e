// A slow, obvious model of one table, written from the spec. It has no slots: it keeps a whole copy
// of each row for every version, and rewrites them all at each write and each migration.
import ./values { Cell }

pub type RowCopy = Map<Text, Cell>

pub type Sort = text | int | bool

// `room` is a text's size in bytes, or an integer's in bits.
pub data Kind { sort: Sort, room: Int, is_nullable: Bool }

pub data Field { name: Text, kind: Kind, default: Cell }

pub type Edit =
  | create(fields: List<Field>)
  | add(name: Text, kind: Kind, default: Cell)
  | rename(name: Text, to: Text)
  | widen(name: Text, to: Kind)
  | drop(name: Text, fill: Cell?)
  | split(name: Text, at: Text, head: Text, tail: Text)
  | other_table

// The model's verdict on a migration, a request or a batch's step. An error is named as a client
// would see it.
pub type Answer =
  | done
  | row(RowCopy)
  | sum(Int)
  | created(Bool)
  | refused(error: Text, migration: Int?)

fn refused(error: Text, migration: Int? = none) -> Answer { :refused(error, migration) }

// Each list is indexed by version, and edits[n] turns version n into n + 1.
pub data Model {
  edits: List<Edit> = [],
  kinds: List<Map<Text, Kind>> = [Map()],
  defaults: List<RowCopy> = [Map()],
  rows: Map<Text, List<RowCopy>> = Map(),
  oldest: Int = 0,
  created: Int? = none,  // the first version that has the table
}

pub fn Model.exists_in(self, version: Int) -> Bool { @created is some(first) and first <= version }

fn fits(kind: Kind, cell: Cell) -> Bool {
  match cell {
    none => kind.is_nullable
    some(:text(text)) => kind.sort is :text and text.size <= kind.room
    some(:int(n)) => kind.sort is :int and -(1 << (kind.room - 1)) <= n < 1 << (kind.room - 1)
    some(:bool(_)) => kind.sort is :bool
  }
}

fn pieces(cell: Cell, at: Str) -> (Cell, Cell) {
  some(:text(text)) = cell else return (none, none)
  var head = ""
  for char in text.chars {
    if text[head.size..].strip_prefix(at) is some(tail) { return (:text(head), :text(tail)) }
    head.push_char(char)
  }

  (cell, none)
}

// Returns the newer version's copy. `previous` is what that was before the write.
fn forward(change: Edit, older: RowCopy, previous: RowCopy) -> RowCopy {
  var row = older
  match change {
    :create(fields) => for field in fields { row[field.name] = field.default }
    :add(name, _, default) => row[name] = previous.get(name) else default
    :rename(name, to) => {
      row.swap_remove(name)
      row[to] = older[name]
    }
    :widen(_, _) | :other_table => {}
    :drop(name, _) => row.swap_remove(name)
    :split(name, at, head, tail) => {
      row.swap_remove(name)
      row[head] = pieces(older[name], at).0
      row[tail] = pieces(older[name], at).1
    }
  }

  row
}

fn backward(change: Edit, newer: RowCopy, previous: RowCopy, is_insert: Bool) -> RowCopy {
  var row = newer
  match change {
    :create(_) => panic("no write is carried to a version without the table")
    :add(name, _, _) => row.swap_remove(name)
    :rename(name, to) => {
      row.swap_remove(to)
      row[name] = newer[to]
    }
    :widen(_, _) | :other_table => {}
    :drop(name, fill) => row[name] = if is_insert and fill is some(cell) {
      cell
    } else {
      previous[name]
    }
    :split(name, at, head, tail) => {
      row.swap_remove(head)
      row.swap_remove(tail)
      row[name] = match (newer[head], newer[tail]) {
        (some(:text(a)), some(:text(b))) => :text("{a}{at}{b}")
        (whole, _) => whole
      }
    }
  }

  row
}

pub fn Model.migrate(edit self, change: Edit) {
  newest = @edits.size
  var kinds = @kinds[newest]
  match change {
    :create(fields) => {
      for field in fields { kinds[field.name] = field.kind }
      @created = newest + 1
    }
    :other_table => {}
    :add(name, kind, _) | :widen(name, kind) => kinds[name] = kind
    :rename(name, to) => {
      kinds.swap_remove(name)
      kinds[to] = @kinds[newest][name]
    }
    :drop(name, _) => kinds.swap_remove(name)
    :split(name, _, head, tail) => {
      kinds.swap_remove(name)
      kinds[head] = @kinds[newest][name]
      kinds[tail] = Kind { ..@kinds[newest][name], is_nullable: true }
    }
  }

  @edits.push(change)
  @kinds.push(kinds)
  @defaults.push(forward(change, @defaults[newest], Map()))
  for key in @rows.keys() { @rows[key].push(forward(change, @rows[key][newest], Map())) }
}

// What a drop of the newest version's column comes to. It follows the fill back through the served
// versions, and into each whole that the column was cut from, to where that was made.
pub fn Model.judge_fill(self, name: Text, given: Cell?) -> Answer {
  var fill = given else return :done
  if not fits(@kinds[@edits.size][name], fill) { return refused("bad_migration") }

  var column = name
  for n in reverse @oldest..@edits.size {
    match @edits[n] {
      :create(_) => break
      :add(added, _, _) if added == column => break
      :split(whole, at, head, _) if head == column => {
        if pieces(fill, at).1 is not none { return refused("bad_migration", n + 1) }
        column = whole
      }
      :split(whole, at, _, tail) if tail == column => {
        fill = if fill is some(:text(text)) { :text("{at}{text}") } else { :text("") }
        column = whole
      }
      :rename(earlier, to) if to == column => column = earlier
      else => {}
    }

    if not fits(@kinds[n][column], fill) { return refused("bad_migration", n + 1) }
  }

  :done
}

pub fn Model.suits(self, version: Int, row: RowCopy) -> Bool {
  row.all((name, cell) => fits(@kinds[version][name], cell))
}

// Updates the row, or inserts it if there's none. Returns `success` unless it's refused.
fn Model.write(edit self, version: Int, key: Text, values: RowCopy, success: Answer) -> Answer {
  is_insert = not @rows.has(key)
  var copies = @rows.get(key) else @defaults
  for name, cell in values { copies[version][name] = cell }
  if not @suits(version, copies[version]) { return refused("bad_value") }

  for n in reverse @oldest..version {
    if not @exists_in(n) { break }
    copies[n] = backward(@edits[n], copies[n + 1], copies[n], is_insert)
    reads_back = forward(@edits[n], copies[n], copies[n + 1]) == copies[n + 1]
    if not reads_back or not @suits(n, copies[n]) { return refused("unfaithful", n + 1) }
  }

  for n in version..@edits.size { copies[n + 1] = forward(@edits[n], copies[n], copies[n + 1]) }
  @rows[key] = copies
  success
}

// ## Filters

pub data Criterion { column: Text, symbol: Text, operand: Cell }

// Returns -1, 0 or 1, or none if either is null.
fn order_of(left: Cell, right: Cell) -> Int? {
  match (try left, try right) {
    (:bool(a), :bool(b)) => (if a { 1 } else { 0 }) - (if b { 1 } else { 0 })
    (:int(a), :int(b)) => (a - b).sign()
    (:text(a), :text(b)) => text_order(a, b)
    else => panic("a filter only compares values of one sort")
  }
}

fn text_order(a: Str, b: Str) -> Int {
  for i in 0..min(a.size, b.size) {
    if a[i] != b[i] { return (Int(a[i]) - Int(b[i])).sign() }
  }

  (a.size - b.size).sign()
}

fn meets(row: RowCopy, criterion: Criterion) -> Bool {
  cell = row[criterion.column]
  order = order_of(cell, criterion.operand)
  is_equal = order == 0 or (cell is none and criterion.operand is none)
  match criterion.symbol {
    "=" => is_equal
    "!=" => not is_equal
    "<" => order == -1
    "<=" => order == -1 or order == 0
    ">" => order == 1
    ">=" => order == 1 or order == 0
    else => cell is some(:text(text))
      and criterion.operand is some(:text(start))
      and text.bytes.first_items(start.size) == start.bytes
  }
}

// Returns the keys after `last_key` whose rows meet all of the criteria in this version, in order.
pub fn Model.select(self, version: Int, criteria: [Criterion], last_key: Str) -> List<Text> {
  var keys = @rows.keys().filter(key => {
    text_order(key, last_key) == 1
      and criteria.all(criterion => meets(@rows[key][version], criterion))
  })

  keys.sort_with((a, b) => text_order(a, b) == -1)
  keys
}

// ## Requests, and the steps of a batch

pub type Action =
  | get
  | insert(values: RowCopy)
  | update(values: RowCopy)
  | put(values: RowCopy)
  | delete
  | check(criteria: List<Criterion>)
  | check_absent
  | increment(column: Text, by: Int)

// Does one of them by itself. Its columns have to be ones that the version has.
pub fn Model.act(edit self, version: Int, key: Text, action: Action) -> Answer {
  if not @exists_in(version) { return refused("no_table") }

  copies = @rows.get(key) else return match action {
    :insert(values) => @write(version, key, values, :done)
    :put(values) => @write(version, key, values, :created(true))
    :check(_) => refused("check_failed")
    :check_absent => :done
    :get | :update(_) | :delete | :increment(_, _) => refused("no_row")
  }

  row = copies[version]
  match action {
    :get => :row(row)
    :insert(_) => refused("exists")
    :update(values) => @write(version, key, values, :done)
    :put(values) => {
      var whole = copy @defaults[version]
      for name, cell in values { whole[name] = cell }
      @write(version, key, whole, :created(false))
    }
    :delete => {
      @rows.swap_remove(key)
      :done
    }
    :check(criteria) if criteria.all(criterion => meets(row, criterion)) => :done
    :check(_) | :check_absent => refused("check_failed")
    :increment(column, by) => {
      some(:int(value)) = row[column] else return refused("bad_value")
      @write(version, key, Map.of_pairs([(column, :int(value + by))]), :sum(value + by))
    }
  }
}
