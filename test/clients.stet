// What the scripts use to start the built server and talk to it.
//
// A script runs in an empty folder, with the program's path in PROGRAM and a free port in PORT.
import exec
import io
import net
import tasks
import server/listener
import ./requests { admin_token, hello, ok, sign_in }

pub type Client { socket: net.Conn, connection: listener.Connection }

pub fn Client.new(port: net.Port) -> Client {
  socket = net.connect("127.0.0.1", port)
  connection = listener.wrap_outgoing(socket.id(), 60s)
  Client { socket, connection }
}

pub fn Client.ask(edit self, request: Str) -> Text {
  @send(request)
  @read_reply()
}

pub fn Client.send(edit self, request: Str) {
  @connection.send("{request}\n")
  @connection.flush()
}

pub fn Client.read_reply(edit self) -> Text { @connection.read_line(8 << 20).utf8_lossy() }

pub fn Client.close_sending_side(self) { Net.shutdown(@socket.id()) }

pub type Expected = exactly(Str) | starting_with(Str)

// Any reply to a batch that's accepted.
pub const accepted: Expected = :starting_with(`{"results":[`)

pub fn Expected.is_met_by(self, reply: Str) -> Bool {
  match self {
    :exactly(whole) => reply == whole
    :starting_with(start) => reply.starts_with(start)
  }
}

// Sends the request, and panics unless its reply is as expected.
pub fn Client.confirm(edit self, request: Str, expected: Expected = :exactly(ok)) {
  reply = @ask(request)
  if not expected.is_met_by(reply) {
    panic("{request.first_bytes(100)} gave {reply.first_bytes(200)}")
  }
}

pub fn speaking(port: net.Port, version: Int) -> Client {
  var client = Client(port)
  client.confirm(hello(version), :starting_with(`{"tables":`))
  client
}

pub fn signed_in(port: net.Port) -> Client {
  var admin = Client(port)
  admin.confirm(sign_in(admin_token))
  admin
}

pub fn start_server(port: net.Port, memory_limit: Setting = "256M") -> exec.Child {
  program = Env.get("PROGRAM") else panic("PROGRAM isn't set")
  command = exec.any_program(program, ["--listen", "127.0.0.1:{port}", "--data", "data-{port}"])
  token = exec.EnvVar { name: "ADMIN_TOKEN", value: admin_token }
  memory = exec.EnvVar { name: "STET_MEMORY", value: memory_limit }
  :started(server) = exec.start(command, exec.Start {
    output: :pipe,
    error: :inherit,
    settings: [token, memory],
  }) else panic("the server didn't start")

  if Exec.stream(server, :output)?.next() is none { panic("the server didn't start") }
  server
}

pub fn kill(server: exec.Child) { _ = exec.stop(server, :kill, 10s) }

// The bytes in the data folder of the server at this port.
pub fn folder_size(port: net.Port) -> Int {
  files = tasks.uncanceled(10s, () => io.list("data-{port}")) catch e { panic("{e}") }
  files.sum(file => file.stat.size)
}

// Runs `work`, and panics if that folder ever has more bytes.
pub fn keep_folder_within<E>(port: net.Port, max_size: Int, work: fn() fails E) fails E {
  tasks.cancel_when(
    work,
    () => while tasks.sleep(2ms) is :woke {
      size = folder_size(port)
      if size > max_size {
        panic("the data folder has {size} bytes, which is over {max_size}")
      }
    },
  )
}
