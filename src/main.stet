// ADMIN_TOKEN=TOKEN tables --listen HOST:PORT [--data DIR]
//
// A row server whose clients each speak their own version of the schema. README.md has the
// protocol.
import cli
import net
import system
import tasks
import server/config
import server/listener
import server/saved_state
import ./admins
import ./space { Ledger, Space }
import ./state { database }
import ./talk

data Options is cli.Cli {
  listen: net.Address,  // where clients connect
  data: cli.File?,      // the folder that holds the tables (data by default)
}

fn serve(address: net.Address, admin_tokens: config.Tokens) {
  has_listened = listener.serve(
    address.host,
    address.port,
    talk.options,
    port => Console.line("listening on {address.line_with_port(port)}"),
    connection => talk.handle_connection(edit connection, admin_tokens),
    talk.send_goodbye,
    background: space.keep_reclaiming,
  )
  if not has_listened { tasks.quit(1) }
}

// The exit code is 2 for a bad setting, 3 if the data is in use, 4 if it's damaged, and 1 for any
// other failure.
fn main() { run(space.Limits {}) }

fn run(limits: space.Limits) {
  system.private_file_modes()  // so that this machine's other users can't read what it saves
  options = cli.read<Options>("tables")
  admin_tokens = admins.tokens_from_env()
  data: Path = options.data?.path() else "data"

  // A row stores every column that its table has ever had, so a batch of them can have any size.
  store_options = saved_state.Options { max_change_bytes: system.no_limit }
  with saved_state.Store = database.open_in(data, store_options) {
    with Space = Ledger(data, limits) {
      database.upkeep().run(() => serve(options.listen, admin_tokens))
    }
  }
}
