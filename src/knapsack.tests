import random

// The plain model, which tries every set. Returns the most worth, and how many sets have it.
fn best_of_all(items: [Candidate], seconds: Int) -> (Int, Int) {
  var most = 0, count = 0
  for mask in 1..1 << items.size {
    var chosen = List<Candidate>()
    for at, item in items {
      if (mask >> at) & 1 == 1 { chosen.push(item) }
    }

    is_parted =
      chosen.all(it => 2 * chosen.count(other => other.category == it.category) <= chosen.size + 1)
    if not is_parted or chosen.sum(it => it.seconds) > seconds { continue }
    worth = chosen.sum(it => it.worth)
    if worth > most { (most, count) = (worth, 0) }
    if worth == most { count += 1 }
  }

  (most, count)
}

// Large worths that differ by little are lost in the table's rounding, but mustn't be in the walk.
fn draw_items(edit rng: random.Rng, seconds: Seconds) -> List<Candidate> {
  categories = 1 + rng.below(4)
  (base, spread) = [(100, 4), (100, 1_000), (399 * units.max_price, 4)][rng.below(3)]
  var items = List<Candidate>()
  for i in 0..rng.below(10) {
    items.push(Candidate {
      worth: base + rng.below(spread),
      seconds: 1 + rng.below(min(seconds, 20)),
      number: u16(i),
      rank: u16(i),
      category: u16(rng.below(categories)),
    })
  }

  items.sorted_by(item => item.seconds)
}

test "it finds the best of all sets, and whether that's tied, whichever category leads" (
  seed: u32,
) {
  var rng = random.new(seed), knapsack = Knapsack()
  for _ in 0..4 {
    seconds: Seconds = 1 + rng.below(50)
    items = draw_items(edit rng, seconds)
    expect knapsack.solve(items, u16(rng.below(4)), seconds)

    (most, count) = best_of_all(items, seconds)
    best = knapsack.best
    expect best.worth == most and best.is_tied == (count > 1)
    expect best.picks.sum(item => item.worth) == most
    expect best_of_all(best.picks, seconds).0 == most
  }
}

fn alike(count: Size, category: u16, worth: Int) -> List<Candidate> {
  List.filled_by(count, i => Candidate {
    worth: worth + i,
    seconds: 5,
    number: 0,
    rank: 0,
    category,
  })
}

test "it gives up on a table that's too large, or a walk that's too long" {
  var knapsack = Knapsack()
  expect not knapsack.solve(alike(60, 0, 900) + alike(60, 1, 100), 0, 600)

  crowded = alike(30, 0, 900) + alike(30, 1, 100)
  expect not knapsack.solve(crowded, 2, 100) and knapsack.crowding == 0
  expect knapsack.solve(crowded, 0, 100) and knapsack.best.picks.size == 20
}
