// Markets in which some categories outbid the rest, and a plain model of what they can pay.
import random
import ./offers { Offer }
import ./samples { offer, pick }
import ./search { Search, shortlist }
import ./units { Seconds }

const length_sets: List<List<Int>> = [
  [10, 20, 30],
  [5, 10, 15, 20, 30, 60],
  [7, 11, 13, 47, 90],
  List.filled_by(25, i => 6 + i),
  List.filled_by(30, i => 1 + i),
  List.filled_by(120, i => 1 + i),
]

// `slope` is what each second of a spot's length adds to its rate, in thousandths.
data Category { lengths: List<Int>, rate: Int, slope: Int }

// Up to three categories pay more. Each may have its own lengths, and favor short or long spots,
// and the first may leave few spots to part its own.
pub fn draw_offers(edit rng: random.Rng, most: Size) -> List<Offer> {
  lengths = length_sets[rng.below(length_sets.size)]
  (leaders, spread) = (rng.below(4), pick(edit rng, [1, 1, 30, 600]))
  categories = List.filled_by(pick(edit rng, [2, 3, 5, 30]), number => Category {
    lengths: if rng.chance(0.3) { rng.sample(lengths, 1 + rng.below(3)) } else { lengths },
    rate: if number < leaders { pick(edit rng, [12, 20, 30, 1_000]) } else { 10 },
    slope: pick(edit rng, [0, 0, 0, -7, 20]),
  })

  first_share = pick(edit rng, [0, 14, 50, 97])
  List.filled_by(most / pick(edit rng, [1, 1, 4, 30]), n => {
    number = if rng.below(100) < first_share { 0 } else { rng.below(categories.size) }
    category = categories[number]
    seconds = pick(edit rng, category.lengths)
    rate = category.rate * (1_000 + category.slope * seconds + rng.below(spread))
    offer("c{number}-{n}", "{number}", seconds, rate * seconds)
  })
}

// No lineup is worth more than this, and the best is nearly always worth just as much.
pub fn most_possible(offers: [Offer], seconds: Seconds) -> Int {
  var search = Search(offers, seconds)
  search.advance(50_000)
  if search.is_finished { return search.worth() }

  kept = shortlist(offers, seconds)
  List.filled_by(5, category => most_parting(kept, seconds, "{category}")).min()
    else panic("there are five")
}

// Returns the most worth that fits, if only this category's spots have to be kept apart.
fn most_parting(offers: [Offer], seconds: Seconds, category: Str) -> Int {
  rivals = most_by_count(offers.filter(it => it.spot.category == category), seconds)
  others = most_by_count(offers.filter(it => it.spot.category != category), seconds)
  var most = 0
  for count, rival_row in rivals {
    for other_row in others[min(max(count - 1, 0), others.size)..] {
      for room in 0..=seconds {
        most = max(most, rival_row[room] + other_row[seconds - room])
      }
    }
  }

  most
}

// Row n has the most that n spots are worth in each number of seconds, or far below 0.
fn most_by_count(offers: [Offer], seconds: Seconds) -> List<List<Int>> {
  var rows: List<List<Int>> = [List.filled(seconds + 1, 0)]
  for it in offers.sorted_by(it => -it.spot.seconds) {
    if rows[rows.size - 1][seconds] >= 0 { rows.push(List.filled(seconds + 1, -(1 << 60))) }
    for count in reverse 1..rows.size {
      for room in it.spot.seconds..seconds + 1 {
        rows[count][room] =
          max(rows[count][room], rows[count - 1][room - it.spot.seconds] + it.worth)
      }
    }
  }

  rows
}
