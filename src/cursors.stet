// A cursor walks a table in the order of its keys, a page at a time. It holds no snapshot, so each
// page shows the rows as they are then, in the columns that the cursor was opened with.
import json { Json }
import ./filters { all_pass, Condition, stand_for, Test }
import ./lineages { Row, Selection }
import ./state { State }
import ./values { max_key_json_size, Name, RowKey, size_of, Values, Version }
import ./views { View }

// A page ends early once its names and texts take this many bytes.
const full_page_size = 1 << 20

pub type PageLimit = Int where 1 <= it <= 1_000

pub data PageRow { key: RowKey, row: Values }
pub data Page is Json { rows: List<PageRow>, done: Bool }

pub type Cursor {
  pub readonly table: Name,
  pub readonly version: Version,
  pub readonly view: View,
  pub readonly tests: List<Test>,
  last_key: RowKey? = none,
  is_done: Bool = false,
}
  claim every method { @view == old @view }
  claim every method { @continues(old self) }

// Whether this is the same cursor, at the same place or further on.
pub spec fn Cursor.continues(self, before: Cursor) -> Bool {
  @view == before.view
    and @table == before.table
    and @version == before.version
    and @tests == before.tests
    and every key: RowKey { not before.has_passed(key) or @has_passed(key) }
}

// Whether it has gone by this key, and so will never give its row.
pub spec fn Cursor.has_passed(self, key: RowKey) -> Bool {
  @is_done or (@last_key is some(last) and key <= last)
}

// Whether the table has a row under this key, and the filter picks it.
pub spec fn Cursor.picks(self, state: State, key: RowKey) -> Bool {
  state.full_row(@table, key) is some(row) and all_pass(@tests, row)
}

pub spec fn Page.has(self, key: RowKey) -> Bool {
  any found in @rows { found.key == key }
}

// Whether the scan that made this page got as far as this key.
pub spec fn Page.reaches(self, key: RowKey) -> Bool {
  @done or (@rows.last() is some(last) and key <= last.key)
}

pub spec fn is_in_key_order(rows: [PageRow]) -> Bool {
  every j in 0..rows.size {
    every i in 0..j { rows[i].key < rows[j].key }
  }
}

// Whether these are the values that the table's row has now, in the cursor's columns.
pub spec fn Cursor.shows(self, state: State, found: PageRow) -> Bool {
  @view.has_names_of(found.row)
    and state.full_row(@table, found.key) is some(row)
    and @view.shows(row, found.row)
}

// In a client's terms, a cursor picks a row just if the values that its version sees there, as
// `get` would give them, meet every condition.
pub proof fn picks_what_is_asked(
  cursor: Cursor,
  conditions: [Condition],
  params: Values,
  state: State,
  key: RowKey,
) {
  require stand_for(cursor.tests, cursor.view, conditions, params)
  require state.view_at(cursor.table, cursor.version) == cursor.view
  claim cursor.picks(state, key)
    == (state.full_row(cursor.table, key) is not none and every condition in conditions {
      condition.is_true_of(state.cell(cursor.table, cursor.version, key, condition.column), params)
    })
}

pub fn open(state: State, table: Name, version: Version, take tests: List<Test>) -> Cursor {
  Cursor { table, version, view: state.view(table, version), tests }
}

pub fn Cursor.next_page(self, state: State, limit: PageLimit) -> Page {
  // Every row has exactly the cursor's columns, whatever has happened to the State.
  claim if succeeds {
    every found in result.rows { @view.has_names_of(found.row) }
  }

  claim succeeds == state.serves(@version)

  // It has the rows that the filter picks between where the cursor is and where the page ends, each
  // once, and no others.
  claim if succeeds {
    is_in_key_order(result.rows) and every found in result.rows {
      not @has_passed(found.key) and @picks(state, found.key) and @shows(state, found)
    }
  }

  claim if succeeds {
    every key: RowKey {
      if not @has_passed(key) and result.reaches(key) and @picks(state, key) { result.has(key) }
    }
  }

  // So fetching until it's done comes to an end.
  claim if succeeds {
    result.rows.size <= limit and (result.done or result.rows.size > 0)
  }

  claim if succeeds and @is_done { result.done }

  state.check_served(@version)
  if @is_done { return Page { rows: [], done: true } }

  state.read_lineage(@table, lineage => {
    tested = lineage.select(@tests.map(test => test.slot))
    shown = lineage.select(@view.slots())
    var rows = List<PageRow>(), size = 0
    for entry in state.rows_after(@table, @last_key) {
      invariant rows.size < limit and is_in_key_order(rows)
      invariant every found in rows {
        not @has_passed(found.key) and @picks(state, found.key) and @shows(state, found)
      }

      // The rows that are left come after those on the page, and no picked row has been missed.
      invariant every key: RowKey {
        if _rest.rows_left().has((@table, key)) {
          every found in rows { found.key < key }
        } else {
          @has_passed(key) or not @picks(state, key) or any found in rows { found.key == key }
        }
      }

      prove entry.key().0 == @table and not @has_passed(entry.key().1)
      prove state.full_row(@table, entry.key().1) == lineage.completed(entry.value())
      values = entry.read(stored => @pick(stored, tested, shown)) else continue
      size += size_of(values)
      rows.push(PageRow { key: entry.key().1, row: values })
      if rows.size == limit or size >= full_page_size { return Page { rows, done: false } }
    }

    Page { rows, done: true }
  })
}

// Returns the row in the cursor's columns, or none if the filter doesn't pick it.
fn Cursor.pick(self, stored: Row, tested: Selection, shown: Selection) -> Values? {
  proved require every test in @tests { tested.slots.has(test.slot) }
  proved require every column in @view.columns { shown.slots.has(column.slot) }
  claim (result is not none) == all_pass(@tests, tested.lineage.completed(stored))
  claim if result is some(values) {
    @view.has_names_of(values) and @view.shows(shown.lineage.completed(stored), values)
  }

  row = tested.of(stored)
  if not @tests.all(test => test.is_met_by(row.cell(test.slot))) { return none }
  @view.show(shown.of(stored))
}

// The most bytes that a page takes in JSON.
pub fn Cursor.max_json_size(self, limit: PageLimit) -> Int {
  row_size = @view.max_json_size()
  keys_size = limit * (`{"key":,"row":},`.size + max_key_json_size)

  // The rows before the last have less than a full page of names and texts, which escaping can make
  // six times as long.
  uncounted_size = limit * @view.max_uncounted_size()
  rows_size = min(limit * row_size, 6 * full_page_size + uncounted_size + row_size)
  `{"rows":[],"done":false}`.size + keys_size + rows_size
}

pub fn Cursor.move_past(edit self, page: Page) {
  proved require every key: RowKey { not @has_passed(key) or page.reaches(key) }
  claim every key: RowKey { @has_passed(key) == page.reaches(key) }

  if page.rows.last() is some(last) { @last_key = last.key }
  @is_done = page.done
}
