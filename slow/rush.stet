// Times rushes and lone calls on the built server, in markets where one category pays well. It
// needs four cores to itself, so it can't run beside the scripts in test/.
//
// README.md says how to run this.
import net
import random
import settings
import tasks
import server/listener
import ../test/support/harness { check, command_all, dates, id_of, send, sign_in, start, stop }

const feed_count = 500

data Campaign { name: Text, category: Text, seconds: Int, price: Int }

fn flat_market() -> List<Campaign> {
  List.filled_by(3_000, n => {
    (category, rate) = if n % 7 == 0 { (0, 2_000) } else { (1 + n % 29, 1_000) }
    seconds = 6 + n % 25
    Campaign { name: "ad-{n}", category: "k{category}", seconds, price: rate * seconds }
  })
}

fn small_market() -> List<Campaign> {
  List.filled_by(90, n => {
    (category, rate) = [("game", 1_000), ("cola", 100), ("bank", 100)][n / 30]
    seconds = 10 + 10 * (n / 10 % 3)
    Campaign { name: "{category}-{seconds}-{n % 10}", category, seconds, price: rate * seconds }
  })
}

// One or two categories outbid the rest, in a market of the day's size.
fn draw_market(edit rng: random.Rng) -> List<Campaign> {
  (shortest, longest) = [(6, 30), (1, 30), (5, 60), (1, 150)][rng.below(4)]
  (categories, leaders) = ([3, 8, 30][rng.below(3)], 1 + rng.below(2))
  (factor, spread) = ([2, 3, 100][rng.below(3)], [1, 20, 600][rng.below(3)])
  List.filled_by(3_000, n => {
    (category, seconds) = (rng.below(categories), shortest + rng.below(longest - shortest + 1))
    rate = (1_000 + rng.below(spread)) * if category < leaders { factor } else { 1 }
    Campaign { name: "ad-{n}", category: "k{category}", seconds, price: rate * seconds }
  })
}

type Feed { connection: listener.Connection, lineup: Text = "" }
type Match { feeds: List<Feed>, prices: Map<Text, Int> }

fn with_match(
  port: net.Port,
  folder: Str,
  market: [Campaign],
  play: fn(edit Match) fails listener.EndReason,
) {
  server = start(port, folder)
  lines =
    market.map(it => "CAMPAIGN {it.name} {it.category} {it.seconds} {it.price} 1000000 {dates} * *")
  command_all(port, lines)
  var game = Match {
    feeds: List.filled_by(feed_count, _ => Feed { connection: sign_in(port, "feed") }),
    prices: Map.of(market, it => (copy it.name, it.price)),
  }

  play(edit game)
  stop(server)
}

// Has this many feeds ask at once, and ends their breaks at 0. Returns the least that one paid.
fn Match.ask(edit self, count: Size, seconds: Int, deadline_ms: Int) -> Int {
  tasks.each(edit @feeds[..count], (i, feed) => {
    feed.lineup = send(edit feed.connection, "BREAK l{i % 10} r{i / 10} {seconds} {deadline_ms}")
  })

  tasks.each(edit @feeds[..count], (_, feed) => {
    id = id_of(feed.lineup)
    check(send(edit feed.connection, "END {id} 0").starts_with("OK "), "a break wasn't ended")
  })

  paid = @feeds[..count].map(feed => {
    words = feed.lineup.words().list()
    words[2..words.size - 1].sum(word => @prices[word.cut(':').0])
  })

  _ = tasks.sleep(300ms)
  paid.min() else panic("a feed asked")
}

fn main() {
  port = settings.port("PORT") else panic("PORT isn't set")
  with_match(port, "flat", flat_market(), game => {
    check(game.ask(1, 60, 200) == 114_000 and game.ask(1, 75, 200) == 138_000, "it isn't the best")
    for (seconds, least) in [(90, 159_600), (150, 262_200), (600, 1_048_800)] {
      check(game.ask(1, seconds, 200) >= least, "a lone call's lineup paid little")
    }

    for deadline_ms in [200, 100] {
      for _ in 0..10 {
        check(game.ask(feed_count, 120, deadline_ms) >= 210_900, "a lineup in a rush paid little")
      }
    }
  })

  with_match(port, "small", small_market(), game => {
    check(game.ask(1, 180, 100) == 144_000, "it isn't the best")
    check(game.ask(1, 240, 100) >= 176_700, "a lone call's lineup paid little")
  })

  // Every feed gets a lineup, and up to 150 seconds, one that's close to what a lone call gets.
  for seed in 0..20 {
    var rng = random.new(seed)
    with_match(port, "drawn-{seed}", draw_market(edit rng), game => {
      for seconds in [30 + 6 * seed, 150, 600] {
        (alone, least) = (game.ask(1, seconds, 200), game.ask(feed_count, seconds, 200))
        Console.print("market {seed}, {seconds} s: {alone} alone, and at least {least} in a rush")
        check(seconds > 150 or 100 * least >= 95 * alone, "a lineup in a rush paid little")
      }
    })
  }
}
