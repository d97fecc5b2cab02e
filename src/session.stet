// Carries out one client's requests. A write is answered only once it's on disk.
import net
import server/config
import server/saved_state
import ./admins { Admin }
import ./batches
import ./commits { commit, commit_batch }
import ./protocol { Lookup, Request, Write }
import ./queries { Queries }
import ./refusals { Refusal }
import ./replies
import ./state { database, State }
import ./unsaved
import ./values { Version }

pub type Session { version: Version? = none, admin: Admin? = none, queries: Queries = Queries() }
  // Its filters and cursors rely on this.
  claim every method { old @version is none or @version == old @version }

pub fn Session.new() -> Session { Session {} }

// Returns the reply, which is a JSON object.
pub fn Session.respond(
  edit self,
  request: Request,
  socket: net.Conn,
  admin_tokens: config.Tokens,
) -> Text fails Refusal {
  // A session becomes an administrator's only by signing in, and no other may change the versions.
  claim old @admin is not none or @admin is none or admins.sign_in returned _
  claim if old @admin is none { State.migrate never called and State.retire never called }

  // It reads and writes what the client asked for, in the version that the client announced.
  claim before State.get(_, table, version, key) {
    old @version == version and request.has_step(:get(Lookup { table, key }))
  }

  claim before State.insert(_, table, version, key, row) {
    old @version == version and request.has_step(:insert(Write { table, key, row }))
  }

  claim before State.update(_, table, version, key, row) {
    old @version == version
      and (request.has_step(:update(Write { table, key, row }))
        or request.increments(table, key, row))
  }

  claim before State.put(_, table, version, key, row) {
    old @version == version and request.has_step(:put(Write { table, key, row }))
  }

  claim before State.delete(_, table, version, key) {
    old @version == version and request.has_step(:delete(Lookup { table, key }))
  }

  claim before batches.run(_, version, steps) {
    old @version == version and request is :batch(batch) and steps == batch.steps
  }

  claim before Queries.prepare(_, _, version, asked) {
    old @version == version and request == :prepare(asked)
  }

  claim before Queries.open(_, _, version, asked) {
    old @version == version and request == :open(asked)
  }

  claim if succeeds and request is :hello(hello) { @version == hello.version }

  // **A served version.** Any request but these five is refused without one, whatever it names.
  claim if request is not :versions | :hello(_) | :sign_in(_) | :migrate(_) | :retire(_) {
    if old @version is some(announced) {
      any saved_state.Database<State>.state(_) returned state {
        if announced < state.oldest <= state.newest() { fails Refusal { error: :retired, .. } }
      }
    } else {
      fails Refusal { error: :no_version, .. }
    }
  }

  // No write is confirmed without being saved.
  claim if succeeds and request.is_write() { saved_state.Database.change returned _ }

  // **Whole or not at all.** A batch is one change to the store. A request tries no other after one
  // that was saved, or that may have been.
  claim before commits.attempt(_, _, _) {
    commits.attempt never returned _ and unsaved.report never called
  }

  if request.needs_version() { database.state().check_served(@announced()) }

  match request {
    :versions => {
      state = database.state()
      replies.versions(state.oldest, state.newest())
    }
    :hello(hello) => @announce(hello.version)
    :describe(describe) => replies.columns(database.state().view(describe.table, @announced()))
    :get(get) => replies.row(database.state().get(get.table, @announced(), get.key))
    :insert(insert) => {
      version = @announced()
      commit(state => state.insert(insert.table, version, insert.key, insert.row))
      replies.ok
    }
    :update(update) => {
      version = @announced()
      commit(state => state.update(update.table, version, update.key, update.row))
      replies.ok
    }
    :put(put) => {
      version = @announced()
      replies.created(commit(state => state.put(put.table, version, put.key, put.row)))
    }
    :delete(delete) => {
      version = @announced()
      commit(state => state.delete(delete.table, version, delete.key))
      replies.ok
    }
    :batch(batch) => replies.results(commit_batch(@announced(), batch.steps))
    :prepare(prepare) => {
      @queries.prepare(database.state(), @announced(), prepare)
      replies.ok
    }
    :forget(forget) => {
      @queries.forget(forget.filter)
      replies.ok
    }
    :open(open) => {
      @queries.open(database.state(), @announced(), open)
      replies.ok
    }
    :fetch(fetch) => replies.page(@queries.fetch(database.state(), fetch))
    :close(close) => {
      @queries.close(close.cursor)
      replies.ok
    }
    :sign_in(sign_in) => {
      @admin = admins.sign_in(socket, sign_in.token, admin_tokens)
      replies.ok
    }
    :migrate(migration) => {
      admin = @signed_in_admin()
      commit(state => state.migrate(admin, migration))
      replies.ok
    }
    :retire(retire) => {
      admin = @signed_in_admin()
      commit(state => state.retire(admin, retire.before))
      replies.ok
    }
  }
}

// The most bytes of rows that the reply to this request can have.
pub fn Session.max_rows_size(self, request: Request) -> Int fails Refusal {
  match request {
    :get(get) => database.state().view(get.table, @announced()).max_json_size()
    :batch(batch) => batches.max_json_size(database.state(), @announced(), batch.steps)
    :fetch(fetch) => @queries.max_page_size(fetch)
    else => 0
  }
}

fn Session.announce(edit self, version: Version) -> Text {
  if @version is some(earlier) {
    fail Refusal(:version_fixed, "this session speaks version {earlier}")
  }

  state = database.state()
  state.check_served(version)
  @version = version
  replies.tables(state.table_names(version))
}

fn Session.announced(self) -> Version {
  @version else fail Refusal(:no_version, "announce a version with hello first")
}

fn Session.signed_in_admin(self) -> Admin {
  @admin else fail Refusal(:forbidden, "sign in as an administrator first")
}
