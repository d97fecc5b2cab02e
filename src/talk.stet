// Handles one connection: it reads each line, parses it, and sends the reply.
import json
import net
import tasks
import server/listener
import ./protocol { Request }
import ./refusals { Refusal }
import ./session { Session }

// The widest row fits, even if each of its bytes is escaped, so any row can be written back.
const max_line_size = 4 << 20

pub const options: listener.Options = listener.Options {
  idle_timeout: 10m,
  request_read_timeout: 60s,
  shutdown_timeout: 4s,
  files_per_connection: 0,
  limits: tasks.Limits { cpu: :per_slice(10s), memory: 128 << 20 },
}

pub fn handle_connection(edit connection: listener.Connection) {
  var session = Session()
  loop {
    connection.mark_idle()  // A shutdown doesn't wait for a connection that is between requests.
    line = connection.read_line(max_line_size)

    // The client may be speaking another protocol, so its later lines mustn't run as requests.
    // allow(mass-assignment): the administrator sets every field of a Migration.
    request = json.decode_strict<Request>(line) catch e {
      return connection.send(refusal_line(Refusal(:bad_request, "{e}")))
    }

    reply = "{session.respond(request)}\n" catch refusal { refusal_line(refusal) }
    connection.send(reply)
  }
}

pub fn send_goodbye(socket: net.Conn, reason: listener.EndReason) {
  refusal = match reason {
    :full => Refusal(:unavailable, "the server is full")
    :too_long => Refusal(:limit, "a request may have at most {max_line_size} bytes")
    :draining | :idle | :stopped(_) | :closed | :aborted => return
  }

  _ = Net.write(socket, refusal_line(refusal))
}

fn refusal_line(refusal: Refusal) -> Text { "{json.encode(refusal)}\n" }
