import random

// The plain model, which tries every set. Returns the most worth, and how many sets have it.
fn best_of_all(items: [Candidate], seconds: Int) -> (Int, Int) {
  var most = 0, count = 0
  for mask in 1..1 << items.size {
    var chosen = List<Candidate>()
    for at, item in items {
      if (mask >> at) & 1 == 1 { chosen.push(item) }
    }

    is_parted =
      chosen.all(it => 2 * chosen.count(other => other.category == it.category) <= chosen.size + 1)
    if not is_parted or chosen.sum(it => it.seconds) > seconds { continue }
    worth = chosen.sum(it => it.worth)
    if worth > most { (most, count) = (worth, 0) }
    if worth == most { count += 1 }
  }

  (most, count)
}

// Large worths that differ by little are lost in the table's rounding, but mustn't be in the walk.
fn draw_items(edit rng: random.Rng, seconds: Seconds) -> List<Candidate> {
  categories = 1 + rng.below(4)
  (base, spread) = [(100, 4), (100, 1_000), (399 * units.max_price, 4)][rng.below(3)]
  var items = List<Candidate>()
  for i in 0..rng.below(10) {
    items.push(Candidate {
      worth: base + rng.below(spread),
      seconds: 1 + rng.below(min(seconds, 20)),
      number: u16(i),
      category: u16(rng.below(categories)),
    })
  }

  items.sorted_by(item => item.seconds)
}

// Any prices will do.
fn draw_prices(edit rng: random.Rng, items: [Candidate]) -> Prices {
  item = rng.choice(items) else return Prices {}
  second = rng.below(item.worth / item.seconds + 1)
  if rng.below(3) == 0 { return Prices { second } }
  Prices { leader: u16(rng.below(4)), second, toll: rng.below(item.worth) }
}

test "it finds the best of all sets if that's within the slack, and whether it's tied" (seed: u32) {
  var rng = random.new(seed), knapsack = Knapsack()
  for _ in 0..4 {
    seconds: Seconds = 1 + rng.below(50)
    items = draw_items(edit rng, seconds)
    prices = draw_prices(edit rng, items)
    (most, count) = best_of_all(items, seconds)
    loss = prices.ceiling(items, seconds) - most
    slack = [loss, 9 * loss, loss / 9][rng.below(3)]
    expect loss >= 0 and knapsack.solve(items, prices, slack, seconds)

    best = knapsack.best
    expect best.picks.sum(item => item.worth) == best.worth
    expect best_of_all(best.picks, seconds).0 == best.worth
    if loss <= slack { expect best.worth == most and best.is_tied == (count > 1) }
  }
}

fn alike(count: Size, category: u16, worth: Int) -> List<Candidate> {
  List.filled_by(count, i => Candidate { worth: worth + i, seconds: 5, number: 0, category })
}

test "it gives up on a table that's too large, or a walk that's too long" {
  var knapsack = Knapsack()
  slack = 100_000
  expect not knapsack.solve(alike(60, 0, 900) + alike(60, 1, 100), Prices { leader: 0 }, slack, 600)

  crowded = alike(30, 0, 900) + alike(30, 1, 100)
  expect not knapsack.solve(crowded, Prices {}, slack, 100) and knapsack.crowding == 0
  expect knapsack.solve(crowded, Prices { leader: 0, second: 104, toll: 400 }, 400, 100)
  expect knapsack.best.picks.size == 20
}
