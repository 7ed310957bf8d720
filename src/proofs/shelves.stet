// What it means for the shelves to be sound, and lemmas for the proof that they stay so.
part of shelves

spec fn Listings.has_size(self, size: Int) -> Bool {
  padded = size + block_size
  @numbers.size == size
    and @worths.size == padded
    and @categories.size == padded
    and @languages.size == padded
    and @regions.size == padded
}

spec fn are_in_a_row(shelves: [Shelf], size: Int) -> Bool {
  every j, shelf in shelves {
    shelf.start <= shelf.end <= size and every i in 0..j {
      shelves[i].end <= shelf.start and shelves[i].seconds < shelf.seconds
    }
  }
}

spec fn lists_each_once(numbers: [u16]) -> Bool {
  (every j, number in numbers {
    number < numbers.size and every i in 0..j { numbers[i] != number }
  })
    and every number in 0..numbers.size {
      any at in 0..numbers.size { numbers[at] == number }
    }
}

spec fn Listings.is_true_at(self, at: Int, places: [Place], shelves: [Shelf]) -> Bool {
  @numbers.get(at) is some(number)
    and places.get(number) is some(place)
    and shelves.get(place.shelf) is some(shelf)
    and shelf.start <= at < shelf.end
    and @worths.get(at) == place.worth
    and @categories.get(at) == place.category
}

spec fn is_ahead(a: Place, b: Place) -> Bool {
  a.worth > b.worth or (a.worth == b.worth and a.rank < b.rank)
}

spec fn is_ordered(numbers: [u16], places: [Place]) -> Bool {
  every j in 0..numbers.size {
    every i in 0..j {
      if places.get(numbers[i]) is some(a)
          and places.get(numbers[j]) is some(b)
          and a.shelf == b.shelf {
        is_ahead(a, b)
      }
    }
  }
}

spec fn have_own_ranks(places: [Place]) -> Bool {
  every j in 0..places.size {
    every i in 0..j { places[i].rank != places[j].rank }
  }
}

// Where the item at this position was, before one was moved.
spec fn source(at: Int, from: Int, to: Int) -> Int {
  if at == to {
    from
  } else if from <= at < to {
    at + 1
  } else if to < at <= from {
    at - 1
  } else {
    at
  }
}

proof fn moving_keeps_each_once(before: [u16], from: Int, to: Int, after: [u16]) {
  require lists_each_once(before),
    0 <= from < before.size,
    0 <= to < before.size,
    after.size == before.size
  require every at in 0..after.size { after[at] == before[source(at, from, to)] }
  claim lists_each_once(after)

  prove every at in 0..before.size { after[source(at, to, from)] == before[at] }
}
