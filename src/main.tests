// Starts the real main on a simulated network, disk and clock, and tests how it starts and stops.
// The tests of what it serves are in scenes/, a file for each subject.
import server/scenarios { checkpoint, send_sigterm, start }
import /test/requests { admin_token, ok, sign_in }
import ./scenes/fixtures { create_people, drop_a_widened_column }
import ./scenes/helpers { become_admin, confirm_migration, read_row, send, speak }

with scenarios

const server_settings: List<Text> = ["ADMIN_TOKEN={admin_token}", "--listen", "127.0.0.1:8090"]

// Its data folder starts with these files, and the connection "admin" is signed in.
pub fn with_server(files: [(Str, [u8])] = [], scenario: fn()) {
  scenarios.run(main, settings: server_settings, files: files, () => {
    become_admin("admin")
    scenario()
  })
}

fn main_with_little_slack() -> u8 {
  run(space.Limits { max_small_write: 100, slack: 0 }) catch e {
    Log.line("{e}")
    return 1
  }

  0
}

// On this server a write of over 100 bytes is large, and few rewrites make the log overdue.
pub fn with_little_slack(scenario: fn()) {
  scenarios.run(main_with_little_slack, settings: server_settings, () => {
    become_admin("admin")
    scenario()
  })
}

// ## Starting and stopping

test "the server doesn't start with a token of 15 bytes, and does with one of 16" {
  with_server(() => {
    drop_a_widened_column()
    send_sigterm()

    since = checkpoint()
    start(["ADMIN_TOKEN={admin_token[..15]}"])
    expect since.exit_codes() == [2]
    expect not since.output().contains("listening")

    start(["ADMIN_TOKEN={admin_token[..16]}"])
    expect send("owner", sign_in(admin_token[..16])) == ok
    speak("reader", 2, ["stock"])
    expect read_row("reader", "stock", "a") == `{"item":"nut","n":1000}`
  })
}

test "a token needs 16 bytes, and with fewer the server says so, hides it, and touches nothing" {
  secret = each("7", "é", "😀").repeat(each(0..=17))
  scenarios.run(main, autostart: false, () => {
    since = checkpoint()
    start(["ADMIN_TOKEN={secret}", "--listen", "127.0.0.1:8090"])
    if secret.size >= 16 {
      expect send("owner", sign_in(secret)) == ok
      return
    }

    expect since.exit_codes() == [2] and since.output() == ""
    expect since.was_logged("at least 16 bytes")
    expect secret.is_empty() or not since.was_logged(secret)
    expect scenarios.main_host().edit_disk(disk => disk.changes_tried) == 0
  })
}

test "a shutdown doesn't wait for an idle client" {
  with_server(() => {
    confirm_migration(1, "people", create_people)
    since = checkpoint()
    send_sigterm()
    expect since.exit_codes() == [0]
    expect checkpoint().at - since.at < 1000
  })
}
