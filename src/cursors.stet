// A cursor walks a table in the order of its keys, a page at a time. It holds no snapshot, so each
// page shows the rows as they are then, in the columns that the cursor was opened with.
import json { Json }
import ./filters { Test }
import ./state { State }
import ./values { Name, RowKey, Values, Version }
import ./views { View }

// A page ends early once its names and texts take this many bytes.
const full_page_size = 1 << 20

pub type PageLimit = Int where 1 <= it <= 1_000

pub data PageRow { key: RowKey, row: Values }
pub data Page is Json { rows: List<PageRow>, done: Bool }

pub type Cursor {
  table: Name,
  version: Version,
  pub readonly view: View,
  tests: List<Test>,
  last_key: RowKey? = none,
  is_done: Bool = false,
}
  claim every method { @view == old @view }

pub fn open(state: State, table: Name, version: Version, take tests: List<Test>) -> Cursor {
  Cursor { table, version, view: state.view(table, version), tests }
}

pub fn Cursor.next_page(self, state: State, limit: PageLimit) -> Page {
  // Every row has exactly the cursor's columns, whatever has happened to the State.
  claim if succeeds {
    every found in result.rows { @view.has_names_of(found.row) }
  }

  state.check_served(@version)
  var rows = List<PageRow>(), size = 0
  if @is_done { return Page { rows, done: true } }

  lineage = state.lineage(@table)
  for entry in state.rows_after(@table, @last_key) {
    row = lineage.complete(entry.value())
    if not @tests.all(test => test.is_met_by(row)) { continue }

    values = @view.show(row)
    size += size_of(values)
    rows.push(PageRow { key: entry.key().1, row: values })
    if rows.size == limit or size >= full_page_size { return Page { rows, done: false } }
  }

  Page { rows, done: true }
}

pub fn Cursor.move_past(edit self, page: Page) {
  if page.rows.last() is some(last) { @last_key = last.key }
  @is_done = page.done
}

fn size_of(values: Values) -> Int {
  var size = 0
  for name, cell in values {
    size += name.size
    if cell is some(:text(text)) { size += text.size }
  }

  size
}
