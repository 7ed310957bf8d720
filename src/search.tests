import random
import ./samples { names, offer, worth_of }

test "the first lineup takes what pays most for each second, and skips rivals it can't part" {
  offers = [
    offer("zoom", "car", 30, 30),
    offer("fizz", "cola", 10, 90),
    offer("pop", "cola", 10, 80),
    offer("buzz", "cola", 10, 70),
    offer("vault", "bank", 10, 20),
  ]
  expect names(Search(offers, 45).lineup()) == "fizz vault pop"
  expect names(Search(offers, 9).lineup()) == ""
  expect names(Search([], 45).lineup()) == ""
}

fn finish(offers: [Offer], seconds: Seconds) -> Lineup {
  var search = Search(offers, seconds)
  search.advance(1_000_000)
  expect search.is_finished
  search.lineup()
}

test "the search finds what a greedy choice misses" {
  offers = [offer("a", "cola", 20, 50), offer("b", "bank", 15, 30), offer("c", "car", 15, 29)]
  expect names(Search(offers, 30).lineup()) == "a"
  expect names(finish(offers, 30)) == "b c"
}

// The plain model, which tries every running order.
fn most_possible(offers: [Offer], seconds: Int, previous: Str) -> Int {
  var most = 0
  for at, first in offers {
    if first.spot.seconds > seconds or first.spot.category == previous { continue }
    var others = copy offers
    _ = others.remove(at)
    rest = most_possible(others, seconds - first.spot.seconds, first.spot.category)
    most = max(most, first.worth + rest)
  }

  most
}

// There are few lengths, categories and prices, so that offers often tie or crowd each other out.
fn draw_offers(edit rng: random.Rng, count: Size) -> List<Offer> {
  (lengths, categories) = (1 + rng.below(4), 1 + rng.below(4))
  var offers = List<Offer>()
  for i in 0..count {
    category = rng.below(categories)
    price = 1 + rng.below(if category == 0 { 30 } else { 6 })
    offers.push(offer("c{i}", "{category}", [5, 3, 8, 2][rng.below(lengths)], price))
  }

  offers
}

test "a finished search is worth as much as the best of all running orders" {
  set_time_limit(120s)
  var rng = random.new(1)
  for _ in 0..1_500 {
    offers = draw_offers(edit rng, rng.below(10))
    seconds = 1 + rng.below(22)
    expect worth_of(finish(offers, seconds), offers) == most_possible(offers, seconds, "")
  }
}

test "after any step there's a lineup, and it never gets worse" (seed: u16) {
  var rng = random.new(seed)
  offers = draw_offers(edit rng, 14)
  var search = Search(offers, 1 + rng.below(40)), worth = 0
  for _ in 0..60 {
    now_worth = worth_of(search.lineup(), offers)
    expect now_worth >= worth
    worth = now_worth
    search.advance(1)
  }
}

test "a break that can't be filled exactly doesn't prolong a search among equal rates" {
  offers = List.filled_by(300, i => offer("c{i}", "{i % 7}", 5 + 5 * (i % 6), 5 + 5 * (i % 6)))
  expect finish(offers, 123).filler() == 3
}

test "a category that outbids all the others doesn't drown the search" {
  var offers = List.filled_by(100, i => offer("game-{i}", "games", 10 + 5 * (i % 3), 900 + i))
  offers.extend([offer("vault", "bank", 10, 5), offer("zoom", "car", 15, 4)])
  expect names(finish(offers, 180)) == "game-99 vault game-98 zoom game-97"
}
