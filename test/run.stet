// Runs the built server on real sockets, cores and disk, for what a simulation can't show: a crowd
// of calls at the largest sizes, a search that the clock has to stop, a restart after a crash, and
// a second server on the same data.
//
// This starts in an empty folder, with the program's path in PROGRAM and a free port in PORT.
import exec
import net
import random
import settings
import tasks
import server/listener
import ./support/harness {
  ask, check, command_all, dates, id_of, kill, launch, number_in, read_all, send, start, stop,
  wait_for_releases, with_call,
}

const campaign_count = 10_000
const feed_count = 200

// A campaign's name is its number. Category 0 outbids the rest, which makes the search hard.
fn category_of(campaign: Int) -> Int { campaign % 8 }

fn add_campaigns(port: net.Port) {
  _ = tasks.map_index(50, first => with_call(port, "desk", connection => {
    var rng = random.new(first)
    for number in first..campaign_count by 50 {
      seconds = [6, 10, 15, 20, 30, 45][rng.below(6)]
      price = seconds * (rng.below(1_000) + if category_of(number) == 0 { 3_000 } else { 500 })
      terms = "{category_of(number)} {seconds} {price} 1 {dates} * *"
      check(send(edit connection, "CAMPAIGN {number} {terms}") == "OK", "a campaign was refused")
    }
  }))
}

// Asks for the longest break, and plays part of it. Returns the campaigns that were shown.
fn play(
  edit connection: listener.Connection,
  deadline: Duration,
  played_seconds: Int,
) -> List<Int> {
  asked = Clock.monotonic()
  reply = send(edit connection, "BREAK hi north 600 {deadline.ms()}")

  // The allowance is for a busy machine. The simulated tests check the deadline exactly.
  check(Clock.monotonic() - asked < deadline + 500ms, "a reply was late")
  if reply == "FILLER 600" { return [] }

  words = reply.words().list()
  ["LINEUP", id, .., filler] = words else panic("a reply is malformed")
  var shown = List<Int>(), seconds = 0, previous = -1
  for word in words[2..words.size - 1] {
    (name, length) = word.cut(':')
    campaign = number_in(name)
    check(category_of(campaign) != previous, "rivals are side by side")
    previous = category_of(campaign)
    seconds += number_in(length)
    if seconds <= played_seconds { shown.push(campaign) }
  }

  check(seconds + number_in(filler.strip_prefix("filler=")) == 600, "a break's length is wrong")
  settled = "OK shown={shown.size} released={words.size - 3 - shown.size}"
  check(send(edit connection, "END {id} {1_000 * played_seconds}") == settled, "wrong settlement")
  shown
}

fn check_counts(edit connection: listener.Connection, shown: [Int]) {
  once = Set.of(shown)
  check(once.size == shown.size, "a campaign went past its quota")
  for number in 0..campaign_count {
    expected = "OK quota=1 shown={Int(once.has(number))} held=0"
    check(send(edit connection, "STATUS {number}") == expected, "a campaign's counts are wrong")
  }
}

// Returns the campaigns that were shown.
fn run_match(port: net.Port) -> List<Int> {
  add_campaigns(port)
  var shown = with_call(port, "feed", connection => play(edit connection, 2s, 600))
  check(not shown.is_empty(), "a hard search gave no lineup")

  // The first wicket gives too little time for every feed to be served, and the second gives more.
  for deadline in [50ms, 5s] {
    shown_by_feed = tasks.map_index(feed_count, feed => {
      with_call(port, "feed", connection => play(edit connection, deadline, 45 + feed))
    })

    shown.append(shown_by_feed.flatten())
  }

  check(shown.size > feed_count, "few spots were shown")
  wait_for_releases(port)
  with_call(port, "desk", connection => check_counts(edit connection, shown))
  shown
}

fn start_twice(port: net.Port) {
  first = start(port, "shared")
  campaigns = ["fizz cola 20 900 500", "vault bank 15 600 500", "zoom cars 10 300 500"]
  command_all(port, campaigns.map(words => "CAMPAIGN {words} {dates} * *"))

  second = launch(port + 1, "shared", "1G", :pipe)
  check(read_all(second, :output) == "", "a second server said that it was listening")
  check(exec.stop(second, :kill, 10s) is :exited(3), "a second server didn't exit with 3")

  reply = ask(port, "feed", "BREAK hi north 20 1000")
  check(reply == "LINEUP {id_of(reply)} fizz:20 filler=0", "the first server was disturbed")
  stop(first)
}

fn main() {
  port = settings.port("PORT") else panic("PORT isn't set")
  first = start(port)
  shown = run_match(port)
  kill(first)

  // The first restart replays the log, and the second reads the tables that it was folded into.
  for _ in 0..2 {
    server = start(port)
    with_call(port, "desk", connection => check_counts(edit connection, shown))
    stop(server)
  }

  start_twice(port)
}
