// Runs the built server on real sockets and a real disk.
//
// This starts in an empty folder, with the program's path in PROGRAM and a free port in PORT.
import exec
import net
import settings

fn main() {
  program = Env.get("PROGRAM") else panic("PROGRAM isn't set")
  port = settings.port("PORT") else panic("PORT isn't set")
  command = exec.any_program(program, ["--listen", "127.0.0.1:{port}"])
  tokens: List<exec.EnvVar> = [
    exec.EnvVar { name: "OPERATORS", value: "desk:the-test-token-of-desk" },
    exec.EnvVar { name: "PLAYERS", value: "feed:the-test-token-of-feed" },
  ]
  :started(server) = exec.start(command, exec.Start {
    output: :pipe,
    error: :inherit,
    settings: tokens,
  }) else panic("the server didn't start")

  if Exec.stream(server, :output)?.next() is none { panic("the server didn't start") }

  client = net.connect("127.0.0.1", port)
  client.add("AUTH the-test-token-of-desk\n".bytes)
  if (client.next() else []) != "OK\n" { panic("wrong reply") }
  if exec.stop(server, :term, 10s) is not :exited(0) { panic("the server didn't stop cleanly") }
}
