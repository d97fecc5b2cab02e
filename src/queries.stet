// One session's prepared filters and open cursors, under the names that its client gave them.
import cores
import ./cursors { Cursor, Page }
import ./filters { Filter }
import ./protocol { Fetch, Open, Prepare }
import ./refusals { Refusal }
import ./state { State }
import ./values { Name, Version }

const max_filters = 64
const max_cursors = 16

data Prepared { table: Name, filter: Filter }

pub type Queries { prepared: Map<Name, Prepared> = Map(), cursors: Map<Name, Cursor> = Map() }

pub fn Queries.new() -> Queries { Queries {} }

// It replaces a filter of the same name, which doesn't affect the cursors that are open.
pub fn Queries.prepare(edit self, state: State, version: Version, request: Prepare) {
  claim if succeeds {
    @prepared.get(request.filter) is some(prepared)
      and prepared.table == request.table
      and state.view_at(request.table, version) is some(view)
      and prepared.filter.is_prepared_from(view, request.conditions)
  }

  if @prepared.size >= max_filters and not @prepared.has(request.filter) {
    fail Refusal(:limit, "a session may have at most {max_filters} filters")
  }

  filter = filters.prepare(state.view(request.table, version), request.conditions)
  @prepared[request.filter] = Prepared { table: request.table, filter }
}

pub fn Queries.forget(edit self, filter: Name) {
  if @prepared.swap_remove(filter) is none { fail no_filter(filter) }
}

pub fn Queries.open(edit self, state: State, version: Version, request: Open) {
  if @cursors.has(request.cursor) { fail Refusal(:exists, "the cursor {request.cursor} is open") }
  if @cursors.size >= max_cursors {
    fail Refusal(:limit, "a session may have at most {max_cursors} open cursors")
  }

  prepared = @prepared.get(request.filter) else fail no_filter(request.filter)
  tests = prepared.filter.bind(request.params)
  @cursors[request.cursor] = cursors.open(state, prepared.table, version, tests)
}

pub fn Queries.fetch(edit self, state: State, request: Fetch) -> Page {
  edit cursor = @cursors.get(request.cursor) else fail no_cursor(request.cursor)

  // A filter that few rows match can take a long scan, and other clients mustn't wait for it.
  page = cores.compute(() => cursor.next_page(state, request.limit))
    else fail Refusal(:unavailable, "the server is too busy to scan")
  cursor.move_past(page)
  page
}

pub fn Queries.close(edit self, cursor: Name) {
  if @cursors.swap_remove(cursor) is none { fail no_cursor(cursor) }
}

fn no_filter(name: Name) -> Refusal { Refusal(:no_filter, "no filter is called {name}") }

fn no_cursor(name: Name) -> Refusal { Refusal(:no_cursor, "no open cursor is called {name}") }
