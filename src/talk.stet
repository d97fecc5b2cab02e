// Handles one connection: it reads each line, parses it, and sends the reply.
import json
import net
import tasks
import server/config
import server/listener
import ./protocol
import ./refusals { Refusal }
import ./session { Session }

// The widest row fits, even if each of its bytes is escaped, so any row can be written back.
const max_line_size = 4 << 20

pub const options: listener.Options = listener.Options {
  idle_timeout: 10m,
  request_read_timeout: 60s,
  shutdown_timeout: 4s,
  files_per_connection: 0,
  memory_per_connection: 256 << 10,  // That's for ordinary filters. The largest take 11 MB.
  limits: tasks.Limits { cpu: :per_slice(10s) },  // A batch may need any memory that's free.
}

pub fn handle_connection(edit connection: listener.Connection, admin_tokens: config.Tokens) {
  var session = Session()
  loop {
    connection.mark_idle()  // A shutdown doesn't wait for a connection that is between requests.

    // `send` holds a reply back if the next request has arrived, and that one may take long.
    connection.flush()
    line = connection.read_line(max_line_size)
    var reply = answer(edit connection, edit session, line, admin_tokens) catch Refusal(refusal) {
      connection.send(refusal_line(refusal))
      if refusal.ends_connection() { return }
      continue
    }

    reply.push('\n')
    connection.send(reply)
  }
}

fn answer(
  edit connection: listener.Connection,
  edit session: Session,
  line: [u8],
  admin_tokens: config.Tokens,
) -> Text {
  request = protocol.parse(line)

  // A reply is built from a copy of its rows, in a text that grows by doubling.
  memory = 3 * session.max_reply_size(request)

  // Large replies take turns when memory is short. But if it's the stored rows that leave no room,
  // waiting wouldn't help, and most replies are far smaller than they could be.
  if config.has_memory_for_growth(memory) { connection.reserve_memory(memory) }
  session.respond(request, connection.socket, admin_tokens)
}

pub fn send_goodbye(socket: net.Conn, reason: listener.EndReason) {
  refusal = match reason {
    :full => Refusal(:unavailable, "the server is full")
    :too_long => Refusal(:limit, "a request may have at most {max_line_size} bytes")
    :draining | :idle | :stopped(_) | :closed | :aborted => return
  }

  _ = Net.write(socket, refusal_line(refusal))
}

fn refusal_line(refusal: Refusal) -> Text { "{json.encode(refusal)}\n" }
