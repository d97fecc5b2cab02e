// What the scripts use to start the built server and talk to it.
import exec
import io
import json
import net
import tasks
import server/listener

pub const ok: Str = `{"ok":true}`

pub type Client { socket: net.Conn, connection: listener.Connection }

pub fn Client.new(port: net.Port) -> Client {
  socket = net.connect("127.0.0.1", port)
  connection = listener.wrap_outgoing(socket.id(), 60s)
  Client { socket, connection }
}

pub fn Client.ask(edit self, request: Str) -> Text {
  @send(request)
  @read_reply()
}

pub fn Client.send(edit self, request: Str) {
  @connection.send("{request}\n")
  @connection.flush()
}

pub fn Client.read_reply(edit self) -> Text { @connection.read_line(8 << 20).utf8_lossy() }

pub fn Client.close_sending_side(self) { Net.shutdown(@socket.id()) }

pub fn Client.confirm(edit self, request: Str, expected: Str = ok) {
  reply = @ask(request)
  if reply != expected {
    panic("{request.first_bytes(100)} gave {reply.first_bytes(200)}")
  }
}

pub fn speaking(port: net.Port, version: Int) -> Client {
  var client = Client(port)
  reply = client.ask(json.object().put("op", "hello").put("version", version).finish())
  if not reply.starts_with(`{"tables":`) { panic("hello gave {reply}") }
  client
}

pub fn signed_in(port: net.Port) -> Client {
  var admin = Client(port)
  admin.confirm(`{"op":"sign_in","token":"0123456789abcdef0123456789abcdef"}`)
  admin
}

pub fn migration(version: Int, table: Str, change: Str) -> Text {
  json.object()
    .put("op", "migrate")
    .put("version", version)
    .put("table", table)
    .raw("change", change)
    .finish()
}

pub fn write(op: Str, table: Str, key: Str, row: Str) -> Text {
  json.object().put("op", op).put("table", table).put("key", key).raw("row", row).finish()
}

pub fn start_server(port: net.Port, memory_limit: Setting = "256M") -> exec.Child {
  program = Env.get("PROGRAM") else panic("PROGRAM isn't set")
  command = exec.any_program(program, ["--listen", "127.0.0.1:{port}", "--data", "data-{port}"])
  token = exec.EnvVar { name: "ADMIN_TOKEN", value: "0123456789abcdef0123456789abcdef" }
  memory = exec.EnvVar { name: "STET_MEMORY", value: memory_limit }
  :started(server) = exec.start(command, exec.Start {
    output: :pipe,
    error: :inherit,
    settings: [token, memory],
  }) else panic("the server didn't start")

  if Exec.stream(server, :output)?.next() is none { panic("the server didn't start") }
  server
}

pub fn batch(steps: [Text]) -> Text {
  json.object().put("op", "batch").raw_list("steps", steps).finish()
}

pub fn about(op: Str, table: Str, key: Str) -> json.Writer {
  json.object().put("op", op).put("table", table).put("key", key)
}

// The bytes in the data folder of the server at this port.
pub fn folder_size(port: net.Port) -> Int {
  files = tasks.uncanceled(10s, () => io.list("data-{port}")) catch e { panic("{e}") }
  files.sum(file => file.stat.size)
}

// Runs `work`, and panics if that folder ever has more bytes.
pub fn keep_folder_within<E>(port: net.Port, max_size: Int, work: fn() fails E) fails E {
  tasks.cancel_when(
    work,
    () => while tasks.sleep(2ms) is :woke {
      size = folder_size(port)
      if size > max_size {
        panic("the data folder has {size} bytes, which is over {max_size}")
      }
    },
  )
}
