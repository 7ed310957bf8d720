// Whatever mix of campaigns, breaks and caps fills a small server's memory, it never runs out, and
// starts again. Each mix is drawn from a seed. Set MIXES to try more of them.
//
// This starts in an empty folder, with the program's path in PROGRAM and a free port in PORT.
import net
import random
import settings
import tasks
import ./support/harness {
  check, command_all, dates, id_of, kill, list_all, read_all, send, send_all, start, stop,
  with_call,
}

const campaign_count = 10_000
const feed_count = 16

// What one server's campaigns and breaks are like. Every spot is one second long.
data Shape {
  name_size: Size,
  list_size: Size,  // The bytes in a campaign's regions.
  region_size: Size,
  has_own_regions: Bool,
  quota: Int,  // With a small one, breaks change every campaign's counts.
  spots: Int,
  is_capped: Bool,
}

fn pick(edit rng: random.Rng, choices: [Int]) -> Int { choices[rng.below(choices.size)] }

fn draw_shape(edit rng: random.Rng) -> Shape {
  Shape {
    name_size: pick(edit rng, [1, 32]),
    list_size: pick(edit rng, [0, 130, 530, 1_100, 3_900]),
    region_size: pick(edit rng, [1, 32]),
    has_own_regions: rng.chance(0.3),
    quota: pick(edit rng, [4, 1_000_000]),
    spots: pick(edit rng, [2, 8, 600]),
    is_capped: rng.chance(0.5),
  }
}

fn Shape.name(self, n: Int) -> Text { n.zero_pad(@name_size) }

fn Shape.campaign(self, n: Int, price: Int) -> Text {
  var regions = if @list_size == 0 { "*" } else { "north" }
  var next = if @has_own_regions { 1_000 * n } else { 0 }
  while regions.size < @list_size {
    regions.add(",{next.to_radix(36, @region_size)}")
    next += 1
  }

  "CAMPAIGN {@name(n)} {@name(n % 30)} 1 {price} {@quota} {dates} * {regions}"
}

// What the server has accepted.
data Held { campaigns: Set<Int> = Set(), lineups: List<Text> = [], audiences: Int = 0 }

fn Held.add_campaigns(edit self, port: net.Port, shape: Shape, count: Size) {
  numbers = List.filled_by(count, n => n).filter(n => not @campaigns.has(n))
  for at, reply in send_all(port, "desk", numbers.map(n => shape.campaign(n, 1_000))) {
    check(reply == "OK" or reply == "ERR full", "a campaign had a wrong reply")
    if reply == "OK" { @campaigns.add(numbers[at]) }
  }

  if shape.is_capped {
    command_all(port, @campaigns.map(n => "CAP {shape.name(n)} 1 86400"))
  }
}

// Asks for breaks, each for a new audience, until it's refused.
fn Held.open_breaks(edit self, port: net.Port, shape: Shape) {
  first = @audiences
  opened = tasks.map_index(feed_count, feed => with_call(port, "feed", connection => {
    var lineups = List<Text>()
    loop {
      language = shape.name(first + feed + feed_count * lineups.size)
      reply = send(edit connection, "BREAK {language} north {shape.spots} 10000")
      if reply == "FILLER {shape.spots}" or reply == "ERR full" { return lineups }
      lineups.push(reply)
    }
  }))

  @audiences += 1_000_000
  @lineups.append(opened.flatten())
}

fn Held.skip_first_spots(edit self, port: net.Port) {
  skips = @lineups.map(lineup => "SKIP {id_of(lineup)} {lineup.words().list()[2].cut(':').0}")
  @lineups = send_all(port, "feed", skips).filter(reply => not reply.starts_with("FILLER "))
}

fn Held.end_breaks(edit self, port: net.Port, played_ms: Int) {
  replies = send_all(port, "feed", @lineups.map(lineup => "END {id_of(lineup)} {played_ms}"))
  check(replies.all(reply => reply.starts_with("OK ")), "a break wasn't ended")
  @lineups.clear()
}

// Removes those from this number on, unless they're held.
fn Held.remove_campaigns(edit self, port: net.Port, shape: Shape, first: Int) {
  numbers = @campaigns.keys().filter(n => n >= first)
  for at, reply in send_all(port, "desk", numbers.map(n => "REMOVE {shape.name(n)}")) {
    check(reply == "OK" or reply == "ERR held", "a removal had a wrong reply")
    if reply == "OK" { @campaigns.swap_remove(numbers[at]) }
  }
}

fn Held.take_step(edit self, port: net.Port, shape: Shape, edit rng: random.Rng) {
  match rng.below(7) {
    0 => @add_campaigns(port, shape, campaign_count)
    1 => @skip_first_spots(port)
    2 => @end_breaks(port, 0)
    3 => @end_breaks(port, 600_000)
    4 => @remove_campaigns(port, shape, 600)
    5 => command_all(port, @campaigns.map(n => "UNCAP {shape.name(n)}"))
    else => {
      price = 1 + rng.below(1_000)
      command_all(port, @campaigns.map(n => shape.campaign(n, price)))
    }
  }

  @open_breaks(port, shape)
}

fn play(port: net.Port, seed: Int) {
  var rng = random.new(seed), held = Held {}
  shape = draw_shape(edit rng)
  Console.print("mix {seed}: {shape}")
  for life in 0..3 {
    server = start(port, "mix-{seed}", "64M", :pipe)
    check(list_all(port, "LIST").size == held.campaigns.size, "the campaigns have changed")
    if life == 0 {
      held.add_campaigns(port, shape, pick(edit rng, [600, campaign_count, campaign_count]))
      held.open_breaks(port, shape)
      check(not held.lineups.is_empty(), "the campaigns left no room for a break")
    }

    if life == 2 { held.end_breaks(port, 0) } else { held.take_step(port, shape, edit rng) }

    // A stop folds the log, as a quiet spell does.
    is_killed = life < 2 and rng.chance(0.5)
    _ = Exec.signal(server, if is_killed { :kill } else { :term }, false)
    check(not read_all(server, :error).contains("out of memory"), "the server ran out of memory")
    if is_killed { kill(server) } else { stop(server) }
  }
}

fn main() {
  port = settings.port("PORT") else panic("PORT isn't set")
  for seed in 0..(Env.get("MIXES")?.to_int() else 8) { play(port, seed) }
}
