// Runs the built server on real sockets, cores and disk, for what a simulation can't show: a crowd
// of calls at the largest sizes, a search that the clock has to stop, a restart after a crash, and
// a limit on memory.
//
// This starts in an empty folder, with the program's path in PROGRAM and a free port in PORT.
import exec
import net
import random
import settings
import tasks
import server/listener
import ./support/harness {
  ask, check, command_all, dates, id_of, kill, launch, number_in, read_all, send, start, stop,
  wait_for_releases, with_call,
}

const campaign_count = 10_000
const feed_count = 200

// A campaign's name is its number. Category 0 outbids the rest, which makes the search hard.
fn category_of(campaign: Int) -> Int { campaign % 8 }

fn add_campaigns(port: net.Port) {
  _ = tasks.map_index(50, first => with_call(port, "desk", connection => {
    var rng = random.new(first)
    for number in first..campaign_count by 50 {
      seconds = [6, 10, 15, 20, 30, 45][rng.below(6)]
      price = seconds * (rng.below(1_000) + if category_of(number) == 0 { 3_000 } else { 500 })
      terms = "{category_of(number)} {seconds} {price} 1 {dates} * *"
      check(send(edit connection, "CAMPAIGN {number} {terms}") == "OK", "a campaign was refused")
    }
  }))
}

// Asks for the longest break, and plays part of it. Returns the campaigns that were shown.
fn play(
  edit connection: listener.Connection,
  deadline: Duration,
  played_seconds: Int,
) -> List<Int> {
  asked = Clock.monotonic()
  reply = send(edit connection, "BREAK hi north 600 {deadline.ms()}")

  // The allowance is for a busy machine. The simulated tests check the deadline exactly.
  check(Clock.monotonic() - asked < deadline + 500ms, "a reply was late")
  if reply == "FILLER 600" { return [] }

  words = reply.words().list()
  ["LINEUP", id, .., filler] = words else panic("a reply is malformed")
  var shown = List<Int>(), seconds = 0, previous = -1
  for word in words[2..words.size - 1] {
    (name, length) = word.cut(':')
    campaign = number_in(name)
    check(category_of(campaign) != previous, "rivals are side by side")
    previous = category_of(campaign)
    seconds += number_in(length)
    if seconds <= played_seconds { shown.push(campaign) }
  }

  check(seconds + number_in(filler.strip_prefix("filler=")) == 600, "a break's length is wrong")
  settled = "OK shown={shown.size} released={words.size - 3 - shown.size}"
  check(send(edit connection, "END {id} {1_000 * played_seconds}") == settled, "wrong settlement")
  shown
}

fn check_counts(edit connection: listener.Connection, shown: [Int]) {
  once = Set.of(shown)
  check(once.size == shown.size, "a campaign went past its quota")
  for number in 0..campaign_count {
    expected = "OK quota=1 shown={Int(once.has(number))} held=0"
    check(send(edit connection, "STATUS {number}") == expected, "a campaign's counts are wrong")
  }
}

// Returns the campaigns that were shown.
fn run_match(port: net.Port) -> List<Int> {
  add_campaigns(port)
  var shown = with_call(port, "feed", connection => play(edit connection, 2s, 600))
  check(not shown.is_empty(), "a hard search gave no lineup")

  // The first wicket gives too little time for every feed to be served, and the second gives more.
  for deadline in [50ms, 5s] {
    shown_by_feed = tasks.map_index(feed_count, feed => {
      with_call(port, "feed", connection => play(edit connection, deadline, 45 + feed))
    })

    shown.append(shown_by_feed.flatten())
  }

  check(shown.size > feed_count, "few spots were shown")
  wait_for_releases(port)
  with_call(port, "desk", connection => check_counts(edit connection, shown))
  shown
}

// Asks for breaks until it's refused, and ends none. Returns their ids.
fn ask_until_refused(edit connection: listener.Connection, seconds: Int) -> List<Text> {
  var ids = List<Text>()
  loop {
    reply = send(edit connection, "BREAK hi north {seconds} 10000")
    if reply == "FILLER {seconds}" or reply == "ERR full" { return ids }
    ids.push(id_of(reply))
  }
}

// A player that never ends its breaks fills a small server's memory. Returns each feed's ids.
fn fill_memory(port: net.Port, folder: Str, name_size: Size, spots: Int) -> List<List<Text>> {
  first = start(port, folder, "64M")
  command_all(port, List.filled_by(spots, i => {
    names = "{i.zero_pad(name_size)} {(i % 30).zero_pad(name_size)}"
    "CAMPAIGN {names} 1 {1_000 + i} 1000000 {dates} * *"
  }))

  ids_by_feed =
    tasks.map_index(16, _ => with_call(port, "feed", it => ask_until_refused(edit it, spots)))
  check(ids_by_feed.flatten().size * spots >= 10_000, "few spots were held")
  stop(first)
  ids_by_feed
}

// Those breaks can still be ended. Each stop folds the log.
fn hoard(port: net.Port, name_size: Size, spots: Int) {
  folder = "hoard-{name_size}-{spots}"
  ids_by_feed = fill_memory(port, folder, name_size, spots)
  second = start(port, folder, "64M")
  _ = tasks.map(ids_by_feed, ids => with_call(port, "feed", connection => {
    for id in ids {
      check(
        send(edit connection, "END {id} 0") == "OK shown=0 released={spots}",
        "wrong settlement",
      )
    }
  }))

  reply = ask(port, "feed", "BREAK hi north 1 10000")
  check(reply.starts_with("LINEUP "), "calls are still refused")
  stop(second)
}

// Skips the first of a hoarded break's spots, which go from the highest number down to 0.
fn skip_first(edit connection: listener.Connection, id: Str, spots: Int, left: Int) {
  order = List.filled_by(left - 1, i => "{(left - 2 - i).zero_pad(32)}:1 ").join("")
  expected = if left == 1 {
    "FILLER {spots}"
  } else {
    "LINEUP {id} {order}filler={spots - left + 1}"
  }

  check(send(edit connection, "SKIP {id} {(left - 1).zero_pad(32)}") == expected, "wrong skip")
}

// A skip in each of those breaks has one fold save them all again. Then each feed skips the whole
// of one break, and the server is killed, so that those skips are replayed.
fn skip_in_hoard(port: net.Port, spots: Int) {
  folder = "skip-{spots}"
  ids_by_feed = fill_memory(port, folder, 32, spots).filter(ids => not ids.is_empty())
  second = start(port, folder, "64M")
  _ = tasks.map(ids_by_feed, ids => with_call(port, "feed", connection => {
    for id in ids { skip_first(edit connection, id, spots, spots) }
  }))

  stop(second)

  third = start(port, folder, "64M")
  _ = tasks.map(ids_by_feed, ids => with_call(port, "feed", connection => {
    for left in reverse 1..spots { skip_first(edit connection, ids[0], spots, left) }
  }))

  kill(third)

  fourth = start(port, folder, "64M")
  played = ids_by_feed.sum(ids => ids.size - 1)
  _ = tasks.map(ids_by_feed, ids => with_call(port, "feed", connection => {
    for at, id in ids {
      expected = if at == 0 { "ERR missing" } else { "OK shown={spots - 1} released=0" }
      check(send(edit connection, "END {id} {1_000 * (spots - 1)}") == expected, "wrong settlement")
    }
  }))

  with_call(port, "desk", connection => {
    for i in 0..spots {
      expected = "OK quota=1000000 shown={if i == spots - 1 { 0 } else { played }} held=0"
      check(
        send(edit connection, "STATUS {i.zero_pad(32)}") == expected,
        "a campaign's counts are wrong",
      )
    }
  })

  stop(fourth)
}

// Asks for a break for a new audience, and plays it. Returns false if it got filler.
fn play_to(edit connection: listener.Connection, name: Str, spots: Int, played_ms: Int) -> Bool {
  reply = send(edit connection, "BREAK {name} {name} {spots} 10000")
  if reply == "FILLER {spots}" { return false }
  id = id_of(reply)
  check(send(edit connection, "END {id} {played_ms}").starts_with("OK "), "a break wasn't ended")
  true
}

// Has 16 feeds name up to `most` audiences each, until they're refused. Returns how many they did.
fn name_audiences(port: net.Port, round: Int, spots: Int, played_ms: Int, most: Int) -> Int {
  tasks
    .map_index(16, feed => with_call(port, "feed", connection => {
      for i in 0..most {
        if not play_to(edit connection, "{round}-{feed}-{i}".pad_end(32, '-'), spots, played_ms) {
          return i
        }
      }

      most
    }))
    .sum()
}

// Keeps calling, so that the server is never quiet, and returns whether it's served in the end.
fn is_served_again(port: net.Port, spots: Int) -> Bool {
  with_call(port, "feed", connection => {
    for _ in 0..300 {
      if play_to(edit connection, "again", spots, 0) { return true }
      _ = tasks.sleep(100ms)
    }

    false
  })
}

// A player that names ever more audiences fills a small server's memory with what they've seen.
fn roam(port: net.Port, spots: Int, played_ms: Int) {
  folder = "roam-{spots}-{played_ms}"
  first = start(port, folder, "64M")
  names = List.filled_by(spots, i => i.zero_pad(32))
  terms = "1 1000 1000000000 {dates} * *"
  command_all(port, names.map(name => "CAMPAIGN {name} {name} {terms}"))
  command_all(port, names.map(name => "CAP {name} 1 86400"))
  if played_ms < 1_000 * spots {
    // Most of these spots are released, so they mustn't take memory for good.
    for round in 0..3 {
      _ = name_audiences(port, round, spots, played_ms, 20)
      check(is_served_again(port, spots), "released spots have used up the memory")
    }

    return stop(first)
  }

  named = name_audiences(port, 0, spots, played_ms, 10_000)
  check(named * spots >= 10_000, "few spots were counted")
  check(named < 16 * 10_000, "no call was refused")
  kill(first)

  second = start(port, folder, "64M")
  audience = "0-0-0".pad_end(32, '-')
  seen = ask(port, "desk", "SEEN {0.zero_pad(32)} {audience} {audience}")
  check(seen.starts_with("OK cap=1 span=86400 counted=1 "), "a count was lost")
  command_all(port, names.map(name => "UNCAP {name}"))
  check(is_served_again(port, spots), "UNCAP freed no memory")

  // As many again fit, over and over, if they stop counting.
  command_all(port, names.map(name => "CAP {name} 1 1"))
  for round in 1..=3 {
    _ = name_audiences(port, round, spots, played_ms, named / 16)
    check(is_served_again(port, spots), "spots that no longer count have piled up")
  }

  stop(second)
}

fn start_twice(port: net.Port) {
  first = start(port, "shared")
  campaigns = ["fizz cola 20 900 500", "vault bank 15 600 500", "zoom cars 10 300 500"]
  command_all(port, campaigns.map(words => "CAMPAIGN {words} {dates} * *"))

  second = launch(port + 1, "shared", "1G", :pipe)
  check(read_all(second, :output) == "", "a second server said that it was listening")
  check(exec.stop(second, :kill, 10s) is :exited(3), "a second server didn't exit with 3")

  reply = ask(port, "feed", "BREAK hi north 20 1000")
  check(reply == "LINEUP {id_of(reply)} fizz:20 filler=0", "the first server was disturbed")
  stop(first)
}

fn main() {
  port = settings.port("PORT") else panic("PORT isn't set")
  first = start(port)
  shown = run_match(port)
  kill(first)

  // The first restart replays the log, and the second reads the tables that it was folded into.
  for _ in 0..2 {
    server = start(port)
    with_call(port, "desk", connection => check_counts(edit connection, shown))
    stop(server)
  }

  start_twice(port)

  // Short names put many spots in the log before it's folded, and long ones make large rows.
  for name_size in [1, 12, 32] {
    for spots in [2, 20, 600] { hoard(port, name_size, spots) }
  }

  for spots in [2, 20, 600] { skip_in_hoard(port, spots) }
  for spots in [1, 20, 600] { roam(port, spots, 1_000 * spots) }
  roam(port, 600, 1_000)
}
