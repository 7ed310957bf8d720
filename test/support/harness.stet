// Starts the built server and calls it, for the scripts. The program's path is in PROGRAM.
import exec
import net
import tasks
import server/listener

pub fn check(holds: Bool, what: Literal) {
  if not holds { panic(what) }
}

pub fn send(edit connection: listener.Connection, request: Str) -> Text {
  connection.send("{request}\n")
  connection.read_line(1 << 16).utf8_lossy()
}

fn authenticate(edit connection: listener.Connection, caller: Str) {
  check(send(edit connection, "AUTH the-test-token-of-{caller}") == "OK", "couldn't sign in")
}

// The connection stays open until the script ends.
pub fn sign_in(port: net.Port, caller: Str) -> listener.Connection {
  var connection = listener.wrap_outgoing(net.connect("127.0.0.1", port).into_id(), 60s)
  authenticate(edit connection, caller)
  connection
}

pub fn with_call<T: Owned>(
  port: net.Port,
  caller: Str,
  talk: fn(edit listener.Connection) -> T fails listener.EndReason,
) -> T {
  socket = net.connect("127.0.0.1", port)
  var connection = listener.wrap_outgoing(socket.id(), 60s)
  authenticate(edit connection, caller)
  talk(edit connection)
}

// Sends one request, on a connection of its own.
pub fn ask(port: net.Port, caller: Str, request: Str) -> Text {
  with_call(port, caller, connection => send(edit connection, request))
}

pub fn number_in(word: Str?) -> Int { word?.to_int() else panic("a reply is malformed") }

// With no `memory`, the limit is the machine's.
pub fn launch(port: net.Port, folder: Str, memory: Setting?, log: exec.Stdio) -> exec.Child {
  program = Env.get("PROGRAM") else panic("PROGRAM isn't set")
  command = exec.any_program(program, ["--listen", "127.0.0.1:{port}", "--data", folder])
  var variables: List<exec.EnvVar> = [
    exec.EnvVar { name: "OPERATORS", value: "desk:the-test-token-of-desk" },
    exec.EnvVar { name: "PLAYERS", value: "feed:the-test-token-of-feed" },
  ]
  if memory is some(limit) {
    variables.push(exec.EnvVar { name: "STET_MEMORY", value: limit })
  }

  options = exec.Start { output: :pipe, error: log, settings: variables }
  :started(server) = exec.start(command, options) else panic("the server didn't start")
  server
}

// Returns once the server is listening.
pub fn start(
  port: net.Port,
  folder: Str = "data",
  memory: Setting? = "1G",
  log: exec.Stdio = :inherit,
) -> exec.Child {
  server = launch(port, folder, memory, log)
  check(Exec.stream(server, :output)?.next() is not none, "the server didn't start")
  server
}

pub fn stop(server: exec.Child) {
  check(exec.stop(server, :term, 10s) is :exited(0), "the server didn't stop cleanly")
}

pub fn kill(server: exec.Child) {
  check(exec.stop(server, :kill, 10s) is :killed(_), "the server had already stopped")
}

// Returns all that the server writes to a pipe, once it has ended.
pub fn read_all(server: exec.Child, stream: exec.Stream) -> Text {
  pipe = Exec.stream(server, stream) else panic("it isn't a pipe")
  var written = List<u8>()
  while pipe.next() is some(chunk) { written.extend(chunk) }
  written.utf8_lossy()
}

// Sends the requests on several connections at once, and returns their replies in order.
pub fn send_all(port: net.Port, caller: Str, requests: [Text]) -> List<Text> {
  share = requests.size / 50 + 1
  tasks
    .map_index(requests.size.ceil_div(share), i => with_call(port, caller, connection => {
      requests[i * share..].first_items(share).map(request => send(edit connection, request))
    }))
    .flatten()
}

// Sends an operator's commands, which all have to get OK.
pub fn command_all(port: net.Port, lines: [Text]) {
  check(send_all(port, "desk", lines).all(reply => reply == "OK"), "a command was refused")
}

// A lineup that came too late is released after its caller has had filler.
pub fn wait_for_releases(port: net.Port) {
  for _ in 0..300 {
    if ask(port, "desk", "OPEN") == "OK 0" { return }
    _ = tasks.sleep(100ms)
  }
}

// Returns the first word of each row that LIST or OPEN gives.
pub fn list_all(port: net.Port, command: Str) -> List<Text> {
  with_call(port, "desk", connection => {
    var keys = List<Text>()
    loop {
      count =
        number_in(send(edit connection, "{command} {keys.last() else ""}").strip_prefix("OK "))
      if count == 0 { return keys }
      for _ in 0..count {
        keys.push(connection.read_line(1 << 16).utf8_lossy().cut(' ').0)
      }
    }
  })
}

// Returns none if the reply isn't a lineup.
pub fn id_in(reply: Str) -> Text? { (try reply.strip_prefix("LINEUP ")).cut(' ').0 }

pub fn id_of(lineup: Str) -> Text { id_in(lineup) else panic("a reply isn't a lineup") }

pub const dates = "2020-01-01T00:00:00Z 9999-01-01T00:00:00Z"

pub fn regions(count: Size) -> Text { List.filled_by(count, i => "r{i}").join(",") }
