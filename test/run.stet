// Runs the built server on real sockets, cores and disk, for what a simulation can't show: a crowd
// of calls at the largest sizes, a search that the clock has to stop, a restart after a crash, and
// a limit on memory.
//
// This starts in an empty folder, with the program's path in PROGRAM and a free port in PORT.
import exec
import net
import random
import settings
import tasks
import server/listener

const campaign_count = 10_000
const feed_count = 200

fn check(holds: Bool, what: Literal) {
  if not holds { panic(what) }
}

fn send(edit connection: listener.Connection, request: Str) -> Text {
  connection.send("{request}\n")
  connection.read_line(1 << 16).utf8_lossy()
}

fn with_call<T: Owned>(
  port: net.Port,
  caller: Str,
  talk: fn(edit listener.Connection) -> T fails listener.EndReason,
) -> T {
  socket = net.connect("127.0.0.1", port)
  var connection = listener.wrap_outgoing(socket.id(), 60s)
  check(send(edit connection, "AUTH the-test-token-of-{caller}") == "OK", "couldn't sign in")
  talk(edit connection)
}

// A campaign's name is its number. Category 0 outbids the rest, which makes the search hard.
fn category_of(campaign: Int) -> Int { campaign % 8 }

fn add_campaigns(port: net.Port) {
  _ = tasks.map_index(50, first => with_call(port, "desk", connection => {
    var rng = random.new(first)
    for number in first..campaign_count by 50 {
      seconds = [6, 10, 15, 20, 30, 45][rng.below(6)]
      price = seconds * (rng.below(1_000) + if category_of(number) == 0 { 3_000 } else { 500 })
      terms =
        "{category_of(number)} {seconds} {price} 1 2000-01-01T00:00:00Z 9000-01-01T00:00:00Z * *"
      check(send(edit connection, "CAMPAIGN {number} {terms}") == "OK", "a campaign was refused")
    }
  }))
}

fn number_in(word: Str?) -> Int { word?.to_int() else panic("a reply is malformed") }

// Asks for the longest break, and plays part of it. Returns the campaigns that were shown.
fn play(
  edit connection: listener.Connection,
  deadline: Duration,
  played_seconds: Int,
) -> List<Int> {
  asked = Clock.monotonic()
  reply = send(edit connection, "BREAK hi north 600 {deadline.ms()}")

  // The allowance is for a busy machine. The simulated tests check the deadline exactly.
  check(Clock.monotonic() - asked < deadline + 500ms, "a reply was late")
  if reply == "FILLER 600" { return [] }

  words = reply.words().list()
  ["LINEUP", id, .., filler] = words else panic("a reply is malformed")
  var shown = List<Int>(), seconds = 0, previous = -1
  for word in words[2..words.size - 1] {
    (name, length) = word.cut(':')
    campaign = number_in(name)
    check(category_of(campaign) != previous, "rivals are side by side")
    previous = category_of(campaign)
    seconds += number_in(length)
    if seconds <= played_seconds { shown.push(campaign) }
  }

  check(seconds + number_in(filler.strip_prefix("filler=")) == 600, "a break's length is wrong")
  settled = "OK shown={shown.size} released={words.size - 3 - shown.size}"
  check(send(edit connection, "END {id} {1_000 * played_seconds}") == settled, "wrong settlement")
  shown
}

fn check_counts(edit connection: listener.Connection, shown: [Int]) {
  once = Set.of(shown)
  check(once.size == shown.size, "a campaign went past its quota")
  for number in 0..campaign_count {
    expected = "OK quota=1 shown={Int(once.has(number))} held=0"
    check(send(edit connection, "STATUS {number}") == expected, "a campaign's counts are wrong")
  }
}

// Returns the campaigns that were shown.
fn run_match(port: net.Port) -> List<Int> {
  add_campaigns(port)
  var shown = with_call(port, "feed", connection => play(edit connection, 2s, 600))
  check(not shown.is_empty(), "a hard search gave no lineup")

  // The first wicket gives too little time for every feed to be served, and the second gives more.
  for deadline in [50ms, 5s] {
    shown_by_feed = tasks.map_index(feed_count, feed => {
      with_call(port, "feed", connection => play(edit connection, deadline, 45 + feed))
    })

    shown.append(shown_by_feed.flatten())
  }

  check(shown.size > feed_count, "few spots were shown")

  // A lineup that came too late is released after its caller has had filler.
  for _ in 0..300 {
    if with_call(port, "desk", connection => send(edit connection, "OPEN")) == "OK 0" { break }
    _ = tasks.sleep(100ms)
  }

  with_call(port, "desk", connection => check_counts(edit connection, shown))
  shown
}

fn start(port: net.Port, folder: Str = "data", memory: Setting = "1G") -> exec.Child {
  program = Env.get("PROGRAM") else panic("PROGRAM isn't set")
  command = exec.any_program(program, ["--listen", "127.0.0.1:{port}", "--data", folder])
  variables: List<exec.EnvVar> = [
    exec.EnvVar { name: "STET_MEMORY", value: memory },
    exec.EnvVar { name: "OPERATORS", value: "desk:the-test-token-of-desk" },
    exec.EnvVar { name: "PLAYERS", value: "feed:the-test-token-of-feed" },
  ]
  options = exec.Start { output: :pipe, error: :inherit, settings: variables }
  :started(server) = exec.start(command, options) else panic("the server didn't start")
  check(Exec.stream(server, :output)?.next() is not none, "the server didn't start")
  server
}

fn stop(server: exec.Child) {
  check(exec.stop(server, :term, 10s) is :exited(0), "the server didn't stop cleanly")
}

// Asks for breaks until it's refused, and ends none. Returns their ids.
fn ask_until_refused(edit connection: listener.Connection, seconds: Int) -> List<Text> {
  var ids = List<Text>()
  loop {
    reply = send(edit connection, "BREAK hi north {seconds} 10000")
    if reply == "FILLER {seconds}" or reply == "ERR full" { return ids }
    ids.push((reply.strip_prefix("LINEUP ") else panic("a reply is malformed")).cut(' ').0)
  }
}

// A player that never ends its breaks fills a small server's memory. Each stop folds the log.
fn hoard(port: net.Port, name_size: Size, spots: Int) {
  folder = "hoard-{name_size}-{spots}"
  first = start(port, folder, "64M")
  with_call(port, "desk", connection => {
    for i in 0..spots {
      names = "{i.zero_pad(name_size)} {(i % 30).zero_pad(name_size)}"
      terms = "1 {1_000 + i} 1000000 2000-01-01T00:00:00Z 9000-01-01T00:00:00Z * *"
      check(send(edit connection, "CAMPAIGN {names} {terms}") == "OK", "a campaign was refused")
    }
  })

  ids_by_feed =
    tasks.map_index(16, _ => with_call(port, "feed", it => ask_until_refused(edit it, spots)))
  check(ids_by_feed.flatten().size * spots >= 10_000, "few spots were held")
  stop(first)

  second = start(port, folder, "64M")
  _ = tasks.map(ids_by_feed, ids => with_call(port, "feed", connection => {
    for id in ids {
      check(
        send(edit connection, "END {id} 0") == "OK shown=0 released={spots}",
        "wrong settlement",
      )
    }
  }))

  reply = with_call(port, "feed", connection => send(edit connection, "BREAK hi north 1 10000"))
  check(reply.starts_with("LINEUP "), "calls are still refused")
  stop(second)
}

fn main() {
  port = settings.port("PORT") else panic("PORT isn't set")
  first = start(port)
  shown = run_match(port)
  _ = exec.stop(first, :kill, 10s)

  // The first restart replays the log, and the second reads the tables that it was folded into.
  for _ in 0..2 {
    server = start(port)
    with_call(port, "desk", connection => check_counts(edit connection, shown))
    stop(server)
  }

  // Short names put many spots in the log before it's folded, and long ones make large rows.
  for name_size in [1, 12, 32] {
    for spots in [2, 20, 600] { hoard(port, name_size, spots) }
  }
}
