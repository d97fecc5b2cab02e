// Carries out one client's requests. A write is answered only once it's on disk.
import error
import net
import rate_limit
import tasks
import server/config
import server/rules
import server/saved_state
import ./admins { Admin }
import ./batches { StepResult }
import ./protocol { Lookup, Request, Step, Write }
import ./queries { Queries }
import ./refusals { Refusal }
import ./replies
import ./space { Space, TooLarge }
import ./state { database, State }
import ./values { Name, RowKey, Version }

pub type Session { version: Version? = none, admin: Admin? = none, queries: Queries = Queries() }
  // Its filters and cursors rely on this.
  claim every method { old @version is none or @version == old @version }

pub fn Session.new() -> Session { Session {} }

// Returns the reply, which is a JSON object.
pub fn Session.respond(
  edit self,
  request: Request,
  socket: net.Conn,
  admin_tokens: config.Tokens,
) -> Text fails Refusal {
  // A session becomes an administrator's only by signing in, and no other may change the versions.
  claim old @admin is not none or @admin is none or admins.sign_in returned _
  claim if old @admin is none { State.migrate never called and State.retire never called }

  // It reads and writes what the client asked for, in the version that the client announced.
  claim before State.get(_, table, version, key) {
    old @version == version and request.has_step(:get(Lookup { table, key }))
  }

  claim before State.insert(_, table, version, key, row) {
    old @version == version and request.has_step(:insert(Write { table, key, row }))
  }

  claim before State.update(_, table, version, key, row) {
    old @version == version
      and (request.has_step(:update(Write { table, key, row }))
        or request.increments(table, key, row))
  }

  claim before State.put(_, table, version, key, row) {
    old @version == version and request.has_step(:put(Write { table, key, row }))
  }

  claim before State.delete(_, table, version, key) {
    old @version == version and request.has_step(:delete(Lookup { table, key }))
  }

  claim before batches.run(_, version, steps) {
    old @version == version and request is :batch(batch) and steps == batch.steps
  }

  claim before Queries.prepare(_, _, version, asked) {
    old @version == version and request == :prepare(asked)
  }

  claim before Queries.open(_, _, version, asked) {
    old @version == version and request == :open(asked)
  }

  claim if succeeds and request is :hello(hello) { @version == hello.version }

  // **A served version.** Any request but these five is refused without one, whatever it names.
  claim if request is not :versions | :hello(_) | :sign_in(_) | :migrate(_) | :retire(_) {
    if old @version is some(announced) {
      any saved_state.Database<State>.state(_) returned state {
        if announced < state.oldest <= state.newest() { fails Refusal { error: :retired, .. } }
      }
    } else {
      fails Refusal { error: :no_version, .. }
    }
  }

  // No write is confirmed without being saved.
  claim if succeeds and request is :insert(_) | :update(_) | :delete(_) | :migrate(_) | :retire(_) {
    save returned _
  }

  claim if succeeds and request is :put(_) { saved_state.Database.change returned _ }

  // **Whole or not at all.** A batch is one change, which the store saves before it's answered. A
  // request tries no other after one that was saved, or that may have been.
  claim before commit_within(_, _, _) {
    commit_within never returned _ and report_unsaved never called
  }

  claim if succeeds and request is :batch(_) { saved_state.Database.change returned _ }

  if request.needs_version() { database.state().check_served(@announced()) }

  match request {
    :versions => {
      state = database.state()
      replies.versions(state.oldest, state.newest())
    }
    :hello(hello) => @announce(hello.version)
    :describe(describe) => replies.columns(database.state().view(describe.table, @announced()))
    :get(get) => replies.row(database.state().get(get.table, @announced(), get.key))
    :insert(insert) => {
      version = @announced()
      save(state => state.insert(insert.table, version, insert.key, insert.row))
    }
    :update(update) => {
      version = @announced()
      save(state => state.update(update.table, version, update.key, update.row))
    }
    :put(put) => {
      version = @announced()
      replies.created(commit(state => state.put(put.table, version, put.key, put.row)))
    }
    :delete(delete) => {
      version = @announced()
      save(state => state.delete(delete.table, version, delete.key))
    }
    :batch(batch) => replies.results(commit_batch(@announced(), batch.steps))
    :prepare(prepare) => {
      @queries.prepare(database.state(), @announced(), prepare)
      replies.ok
    }
    :forget(forget) => {
      @queries.forget(forget.filter)
      replies.ok
    }
    :open(open) => {
      @queries.open(database.state(), @announced(), open)
      replies.ok
    }
    :fetch(fetch) => replies.page(@queries.fetch(database.state(), fetch))
    :close(close) => {
      @queries.close(close.cursor)
      replies.ok
    }
    :sign_in(sign_in) => {
      @admin = admins.sign_in(socket, sign_in.token, admin_tokens)
      replies.ok
    }
    :migrate(migration) => {
      admin = @signed_in_admin()
      save(state => state.migrate(admin, migration))
    }
    :retire(retire) => {
      admin = @signed_in_admin()
      save(state => state.retire(admin, retire.before))
    }
  }
}

// The most bytes of rows that the reply to this request can have.
pub fn Session.max_rows_size(self, request: Request) -> Int fails Refusal {
  match request {
    :get(get) => database.state().view(get.table, @announced()).max_json_size()
    :batch(batch) => batches.max_json_size(database.state(), @announced(), batch.steps)
    :fetch(fetch) => @queries.max_page_size(fetch)
    else => 0
  }
}

fn Session.announce(edit self, version: Version) -> Text {
  if @version is some(earlier) {
    fail Refusal(:version_fixed, "this session speaks version {earlier}")
  }

  state = database.state()
  state.check_served(version)
  @version = version
  replies.tables(state.table_names(version))
}

fn Session.announced(self) -> Version {
  @version else fail Refusal(:no_version, "announce a version with hello first")
}

fn Session.signed_in_admin(self) -> Admin {
  @admin else fail Refusal(:forbidden, "sign in as an administrator first")
}

// Commits a change that has no result, and confirms it.
fn save(change: pure fn(edit State) fails Refusal uses nothing) -> Text fails Refusal {
  claim if succeeds { saved_state.Database.change returned _ }

  commit(change)
  replies.ok
}

// A short batch can write a hundred large rows, and run out of memory before the store can refuse
// them. In a task of its own, that ends the batch and not the connection.
fn commit_batch(version: Version, steps: [Step]) -> List<StepResult> fails Refusal {
  retouched = batches.retouched_rows(steps)
  space.paced(max_size => {
    tasks.isolated(
      () => commit_within(max_size, retouched, state => batches.run(edit state, version, steps))
    ) catch tasks.StopReport(stop) {
      fail report_unsaved(stop, is_unknown: stop.had_side_effect)
    }
  }) else fail report_unsaved("it was canceled before its turn", is_unknown: false)
}

fn commit<T: Copy + Owned>(change: pure fn(edit State) -> T fails Refusal uses nothing) -> T
    fails Refusal {
  claim if succeeds { saved_state.Database.change returned _ }

  space.paced(max_size => commit_within(max_size, Set(), change))
    else fail report_unsaved("it was canceled before its turn", is_unknown: false)
}

// Runs `change` on a draft of the State, which is discarded if it fails or writes too much.
fn commit_within<T: Copy + Owned>(
  max_size: Int,
  retouched: Set<(Name, RowKey)>,
  change: pure fn(edit State) -> T fails Refusal uses nothing,
) -> T fails Refusal | TooLarge {
  // The store only returns from a change once it's on disk.
  claim if succeeds { saved_state.Database.change returned _ }
  claim if fails TooLarge {} { saved_state.Database.change never returned _ }
  claim saved_state.Database.change.calls.size <= 1

  (outcome, turnover) = database.change(rules.no_caller(), (state, _) => {
    before = copy state
    outcome = change(edit state)
    turnover = state.turnover_since(before, retouched)
    if turnover.written > max_size { fail TooLarge {} }
    (outcome, turnover)
  }) catch error.Error(e) {
    fail report_unsaved(e, is_unknown: not e.had_no_effect())
  }

  Space.record(turnover)
  outcome
}

fn report_unsaved<E: Shown>(e: E, is_unknown: Bool) -> Refusal {
  claim if result.error is :unknown { Log.line called }

  if is_unknown or RefusalLog.take_turn(Clock.monotonic()) { Log.line("can't save a change: {e}") }
  if is_unknown {
    return Refusal(:unknown, "the write may or may not have been saved")
  }

  Refusal(:unavailable, "the server can't save that now")
}

// All sessions share one line a second, since a full server refuses as fast as its clients retry.
shared port RefusalLog = LogTurns { take_turn }
default RefusalLog = LogTurns {}

type LogTurns { window: rate_limit.Window = rate_limit.Window() }

fn LogTurns.take_turn(edit self, now: MonotonicTime) -> Bool {
  @window.try_take(rate_limit.WindowLimit { n: 1, per: 1s }, now) is :allowed
}
