// The stored data, and the rules that every change to it has to follow.
import server/saved_state
import server/store
import ./admins { Admin }
import ./migrations { Migration }
import ./refusals { Refusal }
import ./values { Version }

pub type State { migrations: store.Table<Version, Migration> = store.Table() }
pub State is store.Tables

pub const database = saved_state.Database<State>.new()

pub State is saved_state.Stored {
  fn rules(before: State, after: State, edit tx: saved_state.Tx) {
    history_is_fixed = after.migrations.all_old_rows(before.migrations, _ => false)
    tx.guard_rule("a version never changes once it's registered", history_is_fixed)
  }
}

pub fn State.newest(self) -> Version { @migrations.size() }

// A migration carries its own number, so one that's sent twice is only applied once.
pub fn State.migrate(edit self, _by: Admin, migration: Migration) {
  if migration.version != @newest() + 1 {
    fail Refusal(:conflict, "the next migration is number {@newest() + 1}")
  }

  @migrations.insert(migration.version, migration)
}
