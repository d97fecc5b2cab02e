// One session's prepared filters and open cursors, under the names that its client gave them.
import cores
import ./cursors { Cursor, Page }
import ./filters { Condition, Filter }
import ./protocol { Fetch, Open, Prepare }
import ./refusals { Refusal }
import ./state { State }
import ./values { Name, RowKey, Version }

const max_filters = 64
const max_cursors = 16

data Prepared { table: Name, filter: Filter }

pub type Queries { prepared: Map<Name, Prepared> = Map(), cursors: Map<Name, Cursor> = Map() }
  // Until it's closed, a cursor keeps its columns and its filter, and never goes back.
  claim every method {
    every name, before in old @cursors {
      if @cursors.get(name) is some(after) { after.continues(before) }
    }
  }

pub fn Queries.new() -> Queries { Queries {} }

// It replaces a filter of the same name, which doesn't affect the cursors that are open.
pub fn Queries.prepare(edit self, state: State, version: Version, request: Prepare) {
  claim if succeeds {
    @prepared.get(request.filter) is some(prepared)
      and prepared.table == request.table
      and state.view_at(request.table, version) is some(view)
      and prepared.filter.is_prepared_from(view, request.conditions)
  }

  if @prepared.size >= max_filters and not @prepared.has(request.filter) {
    fail Refusal(:limit, "a session may have at most {max_filters} filters")
  }

  filter = filters.prepare(state.view(request.table, version), request.conditions)
  @prepared[request.filter] = Prepared { table: request.table, filter }
}

pub fn Queries.forget(edit self, filter: Name) {
  if @prepared.swap_remove(filter) is none { fail no_filter(filter) }
}

pub fn Queries.open(edit self, state: State, version: Version, request: Open) {
  // The cursor starts before every key, with the filter's table and conditions and these params.
  claim if succeeds {
    @cursors.get(request.cursor) is some(cursor)
      and @prepared.get(request.filter) is some(prepared)
      and cursor.table == prepared.table
      and cursor.version == version
      and state.view_at(cursor.table, version) == cursor.view
      and (every key: RowKey { not cursor.has_passed(key) })
      and every conditions: List<Condition> {
        if prepared.filter.is_prepared_from(cursor.view, conditions) {
          filters.stand_for(cursor.tests, cursor.view, conditions, request.params)
        }
      }
  }

  if @cursors.has(request.cursor) { fail Refusal(:exists, "the cursor {request.cursor} is open") }
  if @cursors.size >= max_cursors {
    fail Refusal(:limit, "a session may have at most {max_cursors} open cursors")
  }

  prepared = @prepared.get(request.filter) else fail no_filter(request.filter)
  tests = prepared.filter.bind(request.params)
  @cursors[request.cursor] = cursors.open(state, prepared.table, version, tests)
}

pub fn Queries.fetch(edit self, state: State, request: Fetch) -> Page {
  // **Each row once.** A page has a row just if the cursor goes by its key now, and the filter
  // picks it. A cursor goes by each key once, and by all of them before it's done.
  claim if succeeds {
    (old @cursors).get(request.cursor) is some(before)
      and @cursors.get(request.cursor) is some(after)
      and cursors.is_in_key_order(result.rows)
      and (every found in result.rows { before.shows(state, found) })
      and every key: RowKey {
        is_passing = after.has_passed(key) and not before.has_passed(key)
        result.has(key) == (is_passing and before.picks(state, key))
          and (not result.done or after.has_passed(key))
      }
  }

  claim if fails { identical(self, old self) }

  edit cursor = @cursors.get(request.cursor) else fail no_cursor(request.cursor)

  // A filter that few rows match can take a long scan, and other clients mustn't wait for it.
  page = cores.compute(() => cursor.next_page(state, request.limit))
    else fail Refusal(:unavailable, "the server is too busy to scan")
  cursor.move_past(page)
  page
}

// It's 0 if there's no such cursor.
pub fn Queries.max_page_size(self, request: Fetch) -> Int {
  cursor = @cursors.get(request.cursor) else return 0
  cursor.max_json_size(request.limit)
}

pub fn Queries.close(edit self, cursor: Name) {
  if @cursors.swap_remove(cursor) is none { fail no_cursor(cursor) }
}

fn no_filter(name: Name) -> Refusal { Refusal(:no_filter, "no filter is called {name}") }

fn no_cursor(name: Name) -> Refusal { Refusal(:no_cursor, "no open cursor is called {name}") }
