// Fills a small server's memory with one kind of data at a time, and checks that it keeps serving
// and starts again. mixes.stet fills it with all of them at once.
//
// This starts in an empty folder, with the program's path in PROGRAM and a free port in PORT.
import exec
import net
import settings
import tasks
import server/listener
import ./support/harness {
  ask, check, command_all, dates, id_in, id_of, kill, launch, list_all, read_all, regions, send,
  send_all, start, stop, with_call,
}

const campaign_count = 10_000

// ## Campaigns

fn colas(quota: Int, reach: Str) -> List<Text> {
  List.filled_by(campaign_count, n => "CAMPAIGN c{n} cola 10 100 {quota} {dates} * {reach}")
}

// Sends each line, and returns whether it was accepted.
fn offer_all(port: net.Port, lines: [Text]) -> List<Bool> {
  replies = send_all(port, "desk", lines)
  check(replies.all(reply => reply == "OK" or reply == "ERR full"), "a campaign had a wrong reply")
  replies.map(reply => reply == "OK")
}

fn add_until_full(port: net.Port, region_count: Size, is_killed: Bool) {
  folder = "added-{region_count}-{is_killed}"
  lines = colas(1_000_000, regions(region_count))
  first = start(port, folder, "64M")
  check(ask(port, "desk", lines[0]) == "OK", "the first campaign was refused")
  id = id_of(ask(port, "feed", "BREAK hi r1 10 10000"))
  were_accepted = [true] + offer_all(port, lines[1..])
  if is_killed { kill(first) } else { stop(first) }

  second = start(port, folder, "64M")
  accepted = List.filled_by(campaign_count, n => n).filter(n => were_accepted[n]).map(n => "c{n}")
  check(list_all(port, "LIST") == accepted.sorted(), "the campaigns aren't those that got OK")
  check(ask(port, "feed", "END {id} 10000") == "OK shown=1 released=0", "wrong settlement")
  check(id_in(ask(port, "feed", "BREAK hi r1 10 10000")) is not none, "there's no room for a break")
  stop(second)
}

fn revise_until_full(port: net.Port) {
  (narrow, wide) = (colas(1_000_000, "*"), colas(2_000, regions(300)))
  first = start(port, "revised", "64M")
  command_all(port, narrow)
  were_accepted = offer_all(port, wide)
  kill(first)

  second = start(port, "revised", "64M")
  for n, reply in send_all(port, "desk", List.filled_by(campaign_count, n => "STATUS c{n}")) {
    quota = if were_accepted[n] { 2_000 } else { 1_000_000 }
    check(
      reply == "OK quota={quota} shown=0 held=0",
      "a campaign doesn't have the terms that got OK",
    )
  }

  check(were_accepted[0] and were_accepted[1], "the first new terms were refused")
  check(ask(port, "desk", wide[0].replace("9999-", "2021-")) == "OK", "a campaign can't be stopped")
  refused = wide[were_accepted.find(false) else panic("no terms were refused")]
  check(ask(port, "desk", refused) == "ERR full", "a restart made room")
  check(ask(port, "desk", "REMOVE c1") == "OK", "a campaign can't be removed")
  check(ask(port, "desk", refused) == "OK", "REMOVE made no room")
  stop(second)
}

fn start_with_too_much(port: net.Port, region_count: Size) {
  first = start(port, "large", "1G")
  command_all(port, colas(1_000, regions(region_count)))
  stop(first)

  second = launch(port, "large", "64M", :pipe)
  check(read_all(second, :error).contains("raise STET_MEMORY"), "it didn't say what to raise")
  check(read_all(second, :output) == "", "it said that it was listening")
  check(exec.stop(second, :kill, 10s) is :exited(1), "it didn't exit with 1")

  third = start(port, "large", "1G")
  check(list_all(port, "LIST").size == campaign_count, "campaigns were lost")
  stop(third)
}

// Data that's over the estimate but still loads can be trimmed, under the lower limit.
fn trim_after_lowering(port: net.Port) {
  first = start(port, "lowered", "1G")
  command_all(port, colas(1_000_000, regions(100)))
  stop(first)

  second = start(port, "lowered", "64M", :pipe)
  check(ask(port, "feed", "BREAK hi r1 10 1000") == "FILLER 10", "a call got more than filler")
  check(ask(port, "desk", "CAP c0 1 600") == "OK", "a cap was refused")
  command_all(port, List.filled_by(3_000, n => "REMOVE c{7_000 + n}"))
  check(
    ask(port, "feed", "BREAK hi r1 10 1000").words().list() is ["LINEUP", _, _, "filler=0"],
    "REMOVE made no room for a break",
  )

  _ = Exec.signal(second, :term, false)
  check(read_all(second, :error).contains("raise STET_MEMORY"), "it didn't say what to raise")
  stop(second)
}

fn fill_with_campaigns(port: net.Port) {
  for region_count in [100, 300] {
    for is_killed in [false, true] { add_until_full(port, region_count, is_killed) }
  }

  revise_until_full(port)
  trim_after_lowering(port)

  // The first of these can be loaded, but would leave no memory to work in.
  for region_count in [450, 800] { start_with_too_much(port, region_count) }
}

// ## Open breaks

// Asks for breaks until it's refused, and ends none. Returns their ids.
fn ask_until_refused(edit connection: listener.Connection, seconds: Int) -> List<Text> {
  var ids = List<Text>()
  loop {
    reply = send(edit connection, "BREAK hi north {seconds} 10000")
    if reply == "FILLER {seconds}" or reply == "ERR full" { return ids }
    ids.push(id_of(reply))
  }
}

// A player that never ends its breaks fills a small server's memory. Returns each feed's ids.
fn open_until_full(port: net.Port, folder: Str, name_size: Size, spots: Int) -> List<List<Text>> {
  first = start(port, folder, "64M")
  command_all(port, List.filled_by(spots, i => {
    names = "{i.zero_pad(name_size)} {(i % 30).zero_pad(name_size)}"
    "CAMPAIGN {names} 1 {1_000 + i} 1000000 {dates} * *"
  }))

  ids_by_feed =
    tasks.map_index(16, _ => with_call(port, "feed", it => ask_until_refused(edit it, spots)))
  check(ids_by_feed.flatten().size * spots >= 10_000, "few spots were held")
  stop(first)
  ids_by_feed
}

// Those breaks can still be ended. Each stop folds the log.
fn hoard(port: net.Port, name_size: Size, spots: Int) {
  folder = "hoard-{name_size}-{spots}"
  ids_by_feed = open_until_full(port, folder, name_size, spots)
  second = start(port, folder, "64M")
  _ = tasks.map(ids_by_feed, ids => with_call(port, "feed", connection => {
    for id in ids {
      check(
        send(edit connection, "END {id} 0") == "OK shown=0 released={spots}",
        "wrong settlement",
      )
    }
  }))

  reply = ask(port, "feed", "BREAK hi north 1 10000")
  check(reply.starts_with("LINEUP "), "calls are still refused")
  stop(second)
}

// Skips the first of a hoarded break's spots, which go from the highest number down to 0.
fn skip_first(edit connection: listener.Connection, id: Str, spots: Int, left: Int) {
  order = List.filled_by(left - 1, i => "{(left - 2 - i).zero_pad(32)}:1 ").join("")
  expected = if left == 1 {
    "FILLER {spots}"
  } else {
    "LINEUP {id} {order}filler={spots - left + 1}"
  }

  check(send(edit connection, "SKIP {id} {(left - 1).zero_pad(32)}") == expected, "wrong skip")
}

// A skip in each of those breaks has one fold save them all again. Then each feed skips the whole
// of one break, and the server is killed, so that those skips are replayed.
fn skip_in_hoard(port: net.Port, spots: Int) {
  folder = "skip-{spots}"
  ids_by_feed = open_until_full(port, folder, 32, spots).filter(ids => not ids.is_empty())
  second = start(port, folder, "64M")
  _ = tasks.map(ids_by_feed, ids => with_call(port, "feed", connection => {
    for id in ids { skip_first(edit connection, id, spots, spots) }
  }))

  stop(second)

  third = start(port, folder, "64M")
  _ = tasks.map(ids_by_feed, ids => with_call(port, "feed", connection => {
    for left in reverse 1..spots { skip_first(edit connection, ids[0], spots, left) }
  }))

  kill(third)

  fourth = start(port, folder, "64M")
  played = ids_by_feed.sum(ids => ids.size - 1)
  _ = tasks.map(ids_by_feed, ids => with_call(port, "feed", connection => {
    for at, id in ids {
      expected = if at == 0 { "ERR missing" } else { "OK shown={spots - 1} released=0" }
      check(send(edit connection, "END {id} {1_000 * (spots - 1)}") == expected, "wrong settlement")
    }
  }))

  with_call(port, "desk", connection => {
    for i in 0..spots {
      expected = "OK quota=1000000 shown={if i == spots - 1 { 0 } else { played }} held=0"
      check(
        send(edit connection, "STATUS {i.zero_pad(32)}") == expected,
        "a campaign's counts are wrong",
      )
    }
  })

  stop(fourth)
}

fn fill_with_breaks(port: net.Port) {
  // Short names put many spots in the log before it's folded, and long ones make large rows.
  for name_size in [1, 12, 32] {
    for spots in [2, 20, 600] { hoard(port, name_size, spots) }
  }

  for spots in [2, 20, 600] { skip_in_hoard(port, spots) }
}

// ## Spots that count toward caps

// Asks for a break for a new audience, and plays it. Returns false if it got filler.
fn play_to(edit connection: listener.Connection, name: Str, spots: Int, played_ms: Int) -> Bool {
  reply = send(edit connection, "BREAK {name} {name} {spots} 10000")
  if reply == "FILLER {spots}" { return false }
  id = id_of(reply)
  check(send(edit connection, "END {id} {played_ms}").starts_with("OK "), "a break wasn't ended")
  true
}

// Has 16 feeds name up to `most` audiences each, until they're refused. Returns how many they did.
fn name_audiences(port: net.Port, round: Int, spots: Int, played_ms: Int, most: Int) -> Int {
  tasks
    .map_index(16, feed => with_call(port, "feed", connection => {
      for i in 0..most {
        if not play_to(edit connection, "{round}-{feed}-{i}".pad_end(32, '-'), spots, played_ms) {
          return i
        }
      }

      most
    }))
    .sum()
}

// Keeps calling, so that the server is never quiet, and returns whether it's served in the end.
fn is_served_again(port: net.Port, spots: Int) -> Bool {
  with_call(port, "feed", connection => {
    for _ in 0..300 {
      if play_to(edit connection, "again", spots, 0) { return true }
      _ = tasks.sleep(100ms)
    }

    false
  })
}

// A player that names ever more audiences fills a small server's memory with what they've seen.
fn roam(port: net.Port, spots: Int, played_ms: Int) {
  folder = "roam-{spots}-{played_ms}"
  first = start(port, folder, "64M")
  names = List.filled_by(spots, i => i.zero_pad(32))
  terms = "1 1000 1000000000 {dates} * *"
  command_all(port, names.map(name => "CAMPAIGN {name} {name} {terms}"))
  command_all(port, names.map(name => "CAP {name} 1 86400"))
  if played_ms < 1_000 * spots {
    // Most of these spots are released, so they mustn't take memory for good.
    for round in 0..3 {
      _ = name_audiences(port, round, spots, played_ms, 20)
      check(is_served_again(port, spots), "released spots have used up the memory")
    }

    return stop(first)
  }

  named = name_audiences(port, 0, spots, played_ms, 10_000)
  check(named * spots >= 10_000, "few spots were counted")
  check(named < 16 * 10_000, "no call was refused")
  kill(first)

  second = start(port, folder, "64M")
  audience = "0-0-0".pad_end(32, '-')
  seen = ask(port, "desk", "SEEN {0.zero_pad(32)} {audience} {audience}")
  check(seen.starts_with("OK cap=1 span=86400 counted=1 "), "a count was lost")
  command_all(port, names.map(name => "UNCAP {name}"))
  check(is_served_again(port, spots), "UNCAP freed no memory")

  // As many again fit, over and over, if they stop counting.
  command_all(port, names.map(name => "CAP {name} 1 1"))
  for round in 1..=3 {
    _ = name_audiences(port, round, spots, played_ms, named / 16)
    check(is_served_again(port, spots), "spots that no longer count have piled up")
  }

  stop(second)
}

fn fill_with_audiences(port: net.Port) {
  for spots in [1, 20, 600] { roam(port, spots, 1_000 * spots) }
  roam(port, 600, 1_000)
}

fn main() {
  port = settings.port("PORT") else panic("PORT isn't set")
  fill_with_campaigns(port)
  fill_with_breaks(port)
  fill_with_audiences(port)
}
