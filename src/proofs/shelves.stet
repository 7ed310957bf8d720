// What it means for the shelves to be sound, and lemmas for the proof that they stay so.
part of shelves

spec fn Listings.has_size(self, size: Int) -> Bool {
  padded = size + block_size
  @numbers.size == size
    and @worths.size == padded
    and @categories.size == padded
    and @languages.size == padded
    and @regions.size == padded
}

spec fn are_in_a_row(shelves: [Shelf], size: Int) -> Bool {
  every j, shelf in shelves {
    shelf.start <= shelf.end <= size and every i in 0..j {
      shelves[i].end <= shelf.start and shelves[i].seconds < shelf.seconds
    }
  }
}

spec fn lists_each_once(numbers: [u16]) -> Bool {
  (every j, number in numbers {
    number < numbers.size and every i in 0..j { numbers[i] != number }
  })
    and every number in 0..numbers.size {
      any at in 0..numbers.size { numbers[at] == number }
    }
}

spec fn Listings.is_true_at(self, at: Int, places: [Place], shelves: [Shelf]) -> Bool {
  @numbers.get(at) is some(number)
    and places.get(number) is some(place)
    and shelves.get(place.shelf) is some(shelf)
    and shelf.start <= at < shelf.end
    and @worths.get(at) == place.worth
    and @categories.get(at) == place.category
}

spec fn is_ahead(a: Place, b: Place) -> Bool {
  a.worth > b.worth or (a.worth == b.worth and a.rank < b.rank)
}

spec fn is_ordered(numbers: [u16], places: [Place]) -> Bool {
  every j in 0..numbers.size {
    every i in 0..j {
      if places.get(numbers[i]) is some(a)
          and places.get(numbers[j]) is some(b)
          and a.shelf == b.shelf {
        is_ahead(a, b)
      }
    }
  }
}

spec fn have_own_ranks(places: [Place]) -> Bool {
  every j in 0..places.size {
    every i in 0..j { places[i].rank != places[j].rank }
  }
}

// Where the item at this position was, before one was moved.
spec fn source(at: Int, from: Int, to: Int) -> Int {
  if at == to {
    from
  } else if from <= at < to {
    at + 1
  } else if to < at <= from {
    at - 1
  } else {
    at
  }
}

proof fn moving_keeps_each_once(before: [u16], from: Int, to: Int, after: [u16]) {
  require lists_each_once(before),
    0 <= from < before.size,
    0 <= to < before.size,
    after.size == before.size
  require every at in 0..after.size { after[at] == before[source(at, from, to)] }
  claim lists_each_once(after)

  prove every at in 0..before.size { after[source(at, to, from)] == before[at] }
}

pub proof fn picks_are_listed(
  shelves: Shelves,
  found: [Candidate],
  picks: [Candidate],
  seconds: Int,
) {
  require shelves.lists_all(found, seconds), knapsack.are_among(picks, found)
  claim shelves.lists_all(picks, seconds)

  prove every pick in picks { found.has(pick) } by { prove picks.count(it => it == pick) >= 1 }
}

// What's true of the picks' numbers is true of their campaigns' names.
pub proof fn picks_can_air(
  shelves: Shelves,
  campaigns: Map<Name, Campaign>,
  best: Best,
  chosen: [Offer],
  seconds: Int,
) {
  require shelves.describes(campaigns),
    shelves.lists_all(best.picks, seconds),
    best.can_air(seconds)
  require chosen.size == best.picks.size,
    every i, pick in best.picks { is_offer_of(chosen[i], pick, campaigns) }
  claim ordering.can_air(chosen, seconds)

  picks = best.picks

  prove every j in 0..picks.size {
    every i in 0..j { chosen[i].spot.campaign != chosen[j].spot.campaign }
  }

  prove every name: Name { chosen.count(offer => offer.spot.campaign == name) <= 1 }
  prove every category: Name {
    2 * chosen.count(offer => offer.spot.category == category) <= chosen.size + 1
  } by {
    if chosen.find_where(offer => offer.spot.category == category) is some(first) {
      rival = picks[first].category
      prove every i, pick in picks {
        if chosen[i].spot.category == category { pick.category == rival }
      }

      prove every n in 0..=picks.size {
        chosen[..n].count(offer => offer.spot.category == category)
          <= picks[..n].count(pick => pick.category == rival)
      }
    }
  }
}

pub proof fn same_terms_are_described(
  shelves: Shelves,
  before: Map<Name, Campaign>,
  after: Map<Name, Campaign>,
) {
  require shelves.describes(before), after.size == before.size
  require every number in 0..after.size {
    after.value_at(number).terms == before.value_at(number).terms
  }

  claim shelves.describes(after)
}
