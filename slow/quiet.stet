// Fills a small server's memory with campaigns and open breaks, and then leaves it alone.
//
// README.md says how to run this.
import settings
import tasks
import ../test/support/harness {
  ask, check, command_all, dates, id_in, list_all, regions, send, send_all, start, stop, with_call,
}

fn main() {
  port = settings.port("PORT") else panic("PORT isn't set")
  first = start(port, "quiet", "64M")
  lines =
    List.filled_by(10_000, n => "CAMPAIGN c{n} k{n % 30} 15 1000 1000000 {dates} * {regions(30)}")
  command_all(port, lines)
  ids = with_call(port, "feed", connection => {
    var opened = List<Text>()
    while id_in(send(edit connection, "BREAK hi r1 120 1000")) is some(id) { opened.push(id) }
    opened
  })

  Console.print("{ids.size} breaks were opened")
  check(ids.size >= 1_000, "few breaks were opened")
  _ = tasks.sleep(30s)
  stop(first)

  second = start(port, "quiet", "64M")
  _ = tasks.sleep(30s)
  check(list_all(port, "OPEN") == ids, "the open breaks aren't those that were opened")
  settled = send_all(port, "feed", ids.map(id => "END {id} 120000"))
  check(settled.all(reply => reply == "OK shown=8 released=0"), "wrong settlement")
  check(id_in(ask(port, "feed", "BREAK hi r1 120 1000")) is not none, "no lineup")
  stop(second)
}
