// Starts the built server and calls it, for the scripts. The program's path is in PROGRAM.
import exec
import net
import server/listener

pub fn check(holds: Bool, what: Literal) {
  if not holds { panic(what) }
}

pub fn send(edit connection: listener.Connection, request: Str) -> Text {
  connection.send("{request}\n")
  connection.read_line(1 << 16).utf8_lossy()
}

pub fn with_call<T: Owned>(
  port: net.Port,
  caller: Str,
  talk: fn(edit listener.Connection) -> T fails listener.EndReason,
) -> T {
  socket = net.connect("127.0.0.1", port)
  var connection = listener.wrap_outgoing(socket.id(), 60s)
  check(send(edit connection, "AUTH the-test-token-of-{caller}") == "OK", "couldn't sign in")
  talk(edit connection)
}

pub fn number_in(word: Str?) -> Int { word?.to_int() else panic("a reply is malformed") }

pub fn start(port: net.Port, folder: Str = "data", memory: Setting = "1G") -> exec.Child {
  program = Env.get("PROGRAM") else panic("PROGRAM isn't set")
  command = exec.any_program(program, ["--listen", "127.0.0.1:{port}", "--data", folder])
  variables: List<exec.EnvVar> = [
    exec.EnvVar { name: "STET_MEMORY", value: memory },
    exec.EnvVar { name: "OPERATORS", value: "desk:the-test-token-of-desk" },
    exec.EnvVar { name: "PLAYERS", value: "feed:the-test-token-of-feed" },
  ]
  options = exec.Start { output: :pipe, error: :inherit, settings: variables }
  :started(server) = exec.start(command, options) else panic("the server didn't start")
  check(Exec.stream(server, :output)?.next() is not none, "the server didn't start")
  server
}

pub fn stop(server: exec.Child) {
  check(exec.stop(server, :term, 10s) is :exited(0), "the server didn't stop cleanly")
}
