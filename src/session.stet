// Carries out one client's requests. A write is answered only once it's on disk.
import net
import server/config
import server/saved_state
import ./admins { Admin }
import ./batches
import ./commits { commit, commit_batch }
import ./protocol { Lookup, Request, Write }
import ./queries { Queries }
import ./refusals { Refusal }
import ./replies
import ./state { database, State }
import ./unsaved
import ./values { Version }

pub type Session { version: Version? = none, admin: Admin? = none, queries: Queries = Queries() }
  // Its filters and cursors rely on this.
  claim every method { old @version is none or @version == old @version }

pub fn Session.new() -> Session { Session {} }

// Returns the reply, which is a JSON object.
pub fn Session.respond(
  edit self,
  request: Request,
  socket: net.Conn,
  admin_tokens: config.Tokens,
) -> Text fails Refusal {
  // A session becomes an administrator's only by signing in, and no other may change the versions.
  claim old @admin is not none or @admin is none or admins.sign_in returned _
  claim if old @admin is none { State.migrate never called and State.retire never called }

  // Rows, filters and cursors are only reached in the version that the client announced.
  claim before Session.respond_in(_, version, asked) {
    old @version == version and identical(asked, request)
  }

  claim never uses State.get except [Session.respond_in]
  claim never uses State.insert except [Session.respond_in]
  claim never uses State.update except [Session.respond_in]
  claim never uses State.put except [Session.respond_in]
  claim never uses State.delete except [Session.respond_in]
  claim never uses batches.run except [Session.respond_in]
  claim never uses Queries.prepare except [Session.respond_in]
  claim never uses Queries.open except [Session.respond_in]

  claim if succeeds and request is :hello(hello) { @version == hello.version }

  // **A served version.** Any request but these five is refused without one, whatever it names.
  claim if request is not :versions | :hello(_) | :sign_in(_) | :migrate(_) | :retire(_) {
    if old @version is some(announced) {
      any saved_state.Database<State>.state(_) returned state {
        if announced < state.oldest <= state.newest() { fails Refusal { error: :retired, .. } }
      }
    } else {
      fails Refusal { error: :no_version, .. }
    }
  }

  // No write is confirmed without being saved.
  claim if succeeds and request.is_write() { saved_state.Database.change returned _ }

  // **Whole or not at all.** A batch is one change to the store. A request tries no other after one
  // that was saved, or that may have been.
  claim before commits.attempt(_, _, _) {
    commits.attempt never returned _ and unsaved.report never called
  }

  match request {
    :versions => {
      state = database.state()
      return replies.versions(state.oldest, state.newest())
    }
    :hello(hello) => return @announce(hello.version)
    :sign_in(sign_in) => @admin = admins.sign_in(socket, sign_in.token, admin_tokens)
    :migrate(migration) => {
      admin = @signed_in_admin()
      commit(state => state.migrate(admin, migration))
    }
    :retire(retire) => {
      admin = @signed_in_admin()
      commit(state => state.retire(admin, retire.before))
    }
    else => return @respond_in(@served_version(), request)
  }

  replies.ok
}

// Answers a request that needs a version.
fn Session.respond_in(edit self, version: Version, request: Request) -> Text fails Refusal {
  // It reads and writes what the client asked for, in that version.
  claim before State.get(_, table, used, key) {
    used == version and request.has_step(:get(Lookup { table, key }))
  }

  claim before State.insert(_, table, used, key, row) {
    used == version and request.has_step(:insert(Write { table, key, row }))
  }

  claim before State.update(_, table, used, key, row) {
    used == version
      and (request.has_step(:update(Write { table, key, row }))
        or request.increments(table, key, row))
  }

  claim before State.put(_, table, used, key, row) {
    used == version and request.has_step(:put(Write { table, key, row }))
  }

  claim before State.delete(_, table, used, key) {
    used == version and request.has_step(:delete(Lookup { table, key }))
  }

  claim before batches.run(_, used, steps) {
    used == version and request is :batch(batch) and steps == batch.steps
  }

  claim before Queries.prepare(_, _, used, asked) { used == version and request == :prepare(asked) }

  claim before Queries.open(_, _, used, asked) { used == version and request == :open(asked) }

  match request {
    :describe(describe) => return replies.columns(database.state().view(describe.table, version))
    :get(get) => return replies.row(database.state().get(get.table, version, get.key))
    :insert(insert) => commit(state => state.insert(insert.table, version, insert.key, insert.row))
    :update(update) => commit(state => state.update(update.table, version, update.key, update.row))
    :put(put) =>
      return replies.created(commit(state => state.put(put.table, version, put.key, put.row)))
    :delete(delete) => commit(state => state.delete(delete.table, version, delete.key))
    :batch(batch) => return replies.results(commit_batch(version, batch.steps))
    :prepare(prepare) => @queries.prepare(database.state(), version, prepare)
    :forget(forget) => @queries.forget(forget.filter)
    :open(open) => @queries.open(database.state(), version, open)
    :fetch(fetch) => return replies.page(@queries.fetch(database.state(), fetch))
    :close(close) => @queries.close(close.cursor)
    :versions | :hello(_) | :sign_in(_) | :migrate(_) | :retire(_) =>
      panic("`respond` answers the requests that need no version")
  }

  replies.ok
}

// The most bytes that the rows in the reply to this request can take in JSON. It refuses nothing,
// since `respond` does that.
pub fn Session.max_reply_size(self, request: Request) -> Int {
  version = @version else return 0
  match request {
    :get(get) => database.state().view(get.table, version).max_json_size() catch _ { 0 }
    :batch(batch) => batches.max_json_size(database.state(), version, batch.steps)
    :fetch(fetch) => @queries.max_page_size(fetch)
    else => 0
  }
}

fn Session.announce(edit self, version: Version) -> Text {
  if @version is some(earlier) {
    fail Refusal(:version_fixed, "this session speaks version {earlier}")
  }

  state = database.state()
  state.check_served(version)
  @version = version
  replies.tables(state.table_names(version))
}

// This is the session's one check of its version, and it comes before any other refusal. It doesn't
// guard against a retirement that's saved while a write waits. `State.view` and `batches.run` do
// that, by checking again inside the write's own change.
fn Session.served_version(self) -> Version {
  version = @version else fail Refusal(:no_version, "announce a version with hello first")
  database.state().check_served(version)
  version
}

fn Session.signed_in_admin(self) -> Admin {
  @admin else fail Refusal(:forbidden, "sign in as an administrator first")
}
