// Plays days of cricket through the built server, with small quotas and with large, and then with
// every campaign capped too. It checks every lineup and every count, and prints what each day cost.
//
// This starts in an empty folder, with the program's path in PROGRAM and a free port in PORT.
import exec
import io
import net
import random
import settings
import tasks
import server/listener
import ./support/harness { check, id_in, number_in, send, sign_in, start, stop, wait_for_releases }

const campaign_count = 3_000
const category_count = 30
const language_count = 10
const region_count = 50
const break_count = 100
const cap_showings = 2
const cap_span = 600

// An empty list of languages or regions means all of them.
data Campaign {
  category: Int,
  seconds: Int,
  price: Int,
  quota: Int,
  languages: List<Int>,
  regions: List<Int>,
  is_capped: Bool = false,
  shown: Int = 0,
}

// One stream, and what it heard in the latest break.
type Feed {
  connection: listener.Connection,
  language: Int,
  region: Int,
  lineup: Text = "",
  settled: Text = "",
  waited: Duration = 0s,
  seen: Map<Int, Int> = Map(),  // The showings of each campaign.
}

data Score {
  served: Int = 0,
  billed: Int = 0,
  asking: Duration = 0s,
  reporting: Duration = 0s,
  waits: List<Duration> = [],
}

fn draw_reach(edit rng: random.Rng, count: Size, most: Int) -> List<Int> {
  if rng.chance(0.5) { return [] }
  rng.sample(List.filled_by(count, i => i), 1 + rng.below(most))
}

// Category 0 has a seventh of the campaigns, and pays about twice as much for each second.
fn draw_campaign(edit rng: random.Rng, least_quota: Int, most_quota: Int) -> Campaign {
  category = if rng.below(7) == 0 { 0 } else { 1 + rng.below(category_count - 1) }
  seconds = 6 + rng.below(25)
  Campaign {
    category,
    seconds,
    price: seconds * (700 + rng.below(601)) * if category == 0 { 2 } else { 1 },
    quota: least_quota + rng.below(most_quota - least_quota + 1),
    languages: draw_reach(edit rng, language_count, 4),
    regions: draw_reach(edit rng, region_count, 8),
  }
}

fn reach_text(prefix: Str, reach: [Int]) -> Text {
  if reach.is_empty() { "*" } else { reach.map(number => "{prefix}-{number}").join(",") }
}

// Each has eight hours left and has shown nothing, so the earlier it began, the further it's
// behind.
fn add_campaigns(edit desk: listener.Connection, edit rng: random.Rng, campaigns: [Campaign]) {
  now = Clock.now()
  for number, it in campaigns {
    dates = "{now - Duration.from_seconds(60 + rng.below(24 * 3_600))} {now + 8h}"
    reach = "{reach_text("language", it.languages)} {reach_text("region", it.regions)}"
    terms = "category-{it.category} {it.seconds} {it.price} {it.quota} {dates} {reach}"
    check(send(edit desk, "CAMPAIGN ad-{number} {terms}") == "OK", "a campaign was refused")
    if not it.is_capped { continue }
    check(send(edit desk, "CAP ad-{number} {cap_showings} {cap_span}") == "OK", "a cap was refused")
  }
}

fn covers(reach: [Int], number: Int) -> Bool { reach.is_empty() or reach.has(number) }

// Checks what a feed was told, and counts the spots that it showed. Returns their price.
fn audit(edit feed: Feed, edit campaigns: [Campaign], length: Int, played: Int) -> Int {
  words = feed.lineup.words().list()
  ["LINEUP", _, .., filler] = words else panic("a reply is malformed")
  var billed = 0, shown = 0, seconds = 0, previous = -1
  for word in words[2..words.size - 1] {
    number = number_in(word.cut(':').0.strip_prefix("ad-"))
    edit campaign = campaigns[number]
    check(
      not campaign.is_capped or (feed.seen.get(number) else 0) < cap_showings,
      "a cap was passed",
    )
    check(campaign.category != previous, "rivals are side by side")
    check(covers(campaign.languages, feed.language), "a spot aired in the wrong language")
    check(covers(campaign.regions, feed.region), "a spot aired in the wrong region")
    previous = campaign.category
    seconds += campaign.seconds
    if seconds <= played {
      campaign.shown += 1
      feed.seen.increment(number)
      shown += 1
      billed += campaign.price
    }
  }

  check(seconds + number_in(filler.strip_prefix("filler=")) == length, "a break's length is wrong")
  check(feed.settled == "OK shown={shown} released={words.size - 3 - shown}", "wrong settlement")
  billed
}

fn play_break(
  edit feeds: [Feed],
  edit campaigns: [Campaign],
  edit rng: random.Rng,
  edit score: Score,
) {
  length = 30 + rng.below(121)
  played = if rng.chance(0.5) { rng.below(length) } else { length }
  wicket = Clock.monotonic()
  tasks.each(edit feeds, (_, feed) => {
    request = "BREAK language-{feed.language} region-{feed.region} {length} 200"
    feed.lineup = send(edit feed.connection, request)
    feed.waited = Clock.monotonic() - wicket
  })

  resumed = Clock.monotonic()
  tasks.each(edit feeds, (_, feed) => {
    if id_in(feed.lineup) is some(id) {
      feed.settled = send(edit feed.connection, "END {id} {1_000 * played}")
    }
  })

  score.asking += resumed - wicket
  score.reporting += Clock.monotonic() - resumed
  for edit feed in feeds {
    score.waits.push(feed.waited)
    if feed.lineup == "FILLER {length}" { continue }
    score.served += 1
    score.billed += audit(edit feed, edit campaigns, length, played)
  }
}

fn check_counts(edit desk: listener.Connection, campaigns: [Campaign]) {
  for number, it in campaigns {
    check(it.shown <= it.quota, "a campaign went past its quota")
    expected = "OK quota={it.quota} shown={it.shown} held=0"
    check(send(edit desk, "STATUS ad-{number}") == expected, "a campaign's counts are wrong")
  }
}

// The day is played in less than a cap's span, so every spot that was shown still counts.
fn check_seen(edit desk: listener.Connection, feed: Feed) {
  for number, count in feed.seen {
    reply = send(edit desk, "SEEN ad-{number} language-{feed.language} region-{feed.region}")
    check(reply.contains(" counted={count} "), "an audience's count is wrong")
  }
}

fn play_day(port: net.Port, least_quota: Int, most_quota: Int, is_capped: Bool) -> Score {
  var rng = random.new(least_quota), desk = sign_in(port, "desk"), score = Score {}
  var campaigns = List.filled_by(campaign_count, _ => Campaign {
    ..draw_campaign(edit rng, least_quota, most_quota),
    is_capped,
  })

  add_campaigns(edit desk, edit rng, campaigns)
  var feeds = List.filled_by(language_count * region_count, i => Feed {
    connection: sign_in(port, "feed"),
    language: i % language_count,
    region: i / language_count,
  })

  for _ in 0..break_count { play_break(edit feeds, edit campaigns, edit rng, edit score) }
  wait_for_releases(port)
  check_counts(edit desk, campaigns)
  if is_capped {
    for i in 0..feeds.size by 99 { check_seen(edit desk, feeds[i]) }
  }

  score
}

fn report(score: Score) {
  waits = score.waits.sorted()
  Console.print("  served {score.served} of {waits.size} calls, and billed {score.billed}")
  Console.print("  asking took {score.asking.ms()} ms, and reporting {score.reporting.ms()} ms")
  Console.print(
    "  half had an answer in {waits[waits.size / 2]}, and all in {waits[waits.size - 1]}"
  )
}

// Prints the server's peak memory, if this system tells it, and its CPU time.
fn stop_and_measure(server: exec.Child) {
  status = io.read("/proc/{Exec.pid(server)}/status") catch _ { [] }
  for line in status.utf8_lossy().lines() {
    if line.strip_prefix("VmHWM:") is some(peak) { Console.print("  peak memory {peak.trim()}") }
  }

  check(Exec.signal(server, :term, false) is :done, "the server couldn't be stopped")
  _ = tasks.limit_waits(10s, () => Exec.wait_without_reaping(server))
  if Exec.resource_usage(server) is :ok(user, system, _) {
    Console.print(
      "  CPU time {user / 1_000} ms in the server, and {system / 1_000} ms in the system"
    )
  }

  stop(server)
}

fn main() {
  port = settings.port("PORT") else panic("PORT isn't set")
  for (least_quota, most_quota, is_capped) in [
    (5, 200, false),
    (1_000, 9_000, false),
    (5, 200, true),
    (1_000, 9_000, true),
  ] {
    server = start(port, "data-{least_quota}-{is_capped}", memory: none)
    Console.print(
      "quotas of {least_quota} to {most_quota}{if is_capped { ", with caps" } else { "" }}:"
    )
    score = play_day(port, least_quota, most_quota, is_capped)
    check(score.served > 0, "no call had a lineup")
    report(score)
    stop_and_measure(server)
  }
}
