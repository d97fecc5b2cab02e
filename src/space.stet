// Keeps the data folder in proportion to the rows.
//
// The store adds each row that's written to its log, and rewrites the log a little at each change.
// Large changes outrun that, and it doesn't notice deletes. So this counts the bytes in the log,
// and has the store finish a rewrite once there are too many. Large writes wait for that.
import io
import tasks
import ./state { database, Turnover }
import ./turns { Turn, wait_for_turn }

pub data Limits {
  max_small_write: Int = 256 << 10,
  slack: Int = 64 << 20,  // how large the log may be even with no rows
}

// The sizes are estimates, and leave out a change whose outcome is unknown.
pub type Ledger {
  limits: Limits,
  live: Int,
  stale: Int,      // what's in the log, but has been replaced or removed
  rewritten: Int,  // what was live after the last rewrite
}

pub shared port Space = Ledger { max_small_write, stale_size, is_overdue, record, record_rewrite }

const overdue = tasks.Notify.new()

// An earlier run may have left any amount of stale data in the folder.
pub fn Ledger.new(folder: Path, limits: Limits) -> Ledger {
  live = database.state().stored_size()
  folder_size = io.list(folder).sum(file => file.stat.size)
  Ledger { limits, live, stale: max(folder_size - live, 0), rewritten: live }
}

fn Ledger.max_small_write(self) -> Int { @limits.max_small_write }
fn Ledger.stale_size(self) -> Int { @stale }

// During a rewrite there are two logs, and each may have the rows once or twice more than this
// counts. That comes to nine times the rows and twice the slack, with room for the write that went
// over. New rows count too, since the store starts a rewrite for them, and one that's left lagging
// behind large changes takes much memory from whichever write finishes it.
fn Ledger.is_overdue(self) -> Bool {
  @live + @stale > 3 * max(min(@live, @rewritten), 0) + @limits.slack
}

fn Ledger.record(edit self, turnover: Turnover) {
  @live += turnover.written - turnover.replaced
  @stale += turnover.replaced
  if @is_overdue() { overdue.wake_all() }
}

fn Ledger.record_rewrite(edit self, erased: Int) {
  @stale -= erased
  @rewritten = @live
}

// Waits until a large write may go. They go one at a time, so that each is counted before the next
// is let in, and it keeps the Turn until then. Returns none if the task is canceled first.
pub fn wait_for_room() -> Turn? {
  turn = try wait_for_turn()

  // `keep_reclaiming` logs a failure, and the store refuses this write if it doesn't fit.
  reclaim() catch _ {}
  turn
}

// Small writes and deletes don't wait for a rewrite, so this starts one for them.
pub fn keep_reclaiming() {
  while not tasks.is_canceled() and overdue.wait_until(() => Space.is_overdue()) {
    {
      _turn = wait_for_turn() else return
      reclaim()
    } catch e {
      if tasks.is_canceled() { return }
      Log.line("can't rewrite the log: {e}")
      _ = tasks.sleep(1m)
    }
  }
}

// What small writes make stale in the meantime may be in the new log too, so it stays counted.
fn reclaim() {
  if not Space.is_overdue() { return }

  size = Space.stale_size()
  database.erase_removed_data()
  Space.record_rewrite(size)
}
