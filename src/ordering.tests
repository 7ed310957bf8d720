import ./samples { names, offer }
import ./units { Name }

// The plain version, which counts every category for each spot.
fn plain_arrange(chosen: [Offer], seconds: Seconds) -> Lineup {
  var waiting = chosen.sorted_by(offer => -offer.worth), lineup = Lineup(seconds)
  while not waiting.is_empty() {
    offer = waiting.remove(plain_pick_next(waiting, lineup.spots.last()?.category))
    if not lineup.add(offer.spot) { panic("the chosen spots don't make a lineup") }
  }

  lineup
}

// Returns the first spot that can air next and still leave a way to order the rest.
fn plain_pick_next(waiting: [Offer], previous: Name?) -> Size {
  var counts = Map<Str, Int>()
  for offer in waiting { counts.increment(offer.spot.category) }

  // A category with over half of the spots needs every other place, starting with this one.
  urgent = waiting.find_where(offer => 2 * counts[offer.spot.category] > waiting.size)
  urgent
    else waiting.find_where(offer => previous != offer.spot.category)
    else panic("only rivals are left")
}

test "the most valuable spots go first" {
  chosen: List<Offer> = [
    offer("c", "car", 5, 1),
    offer("a", "cola", 5, 3),
    offer("b", "bank", 5, 2),
  ]
  expect names(arrange(chosen, 15)) == "a b c"
  expect names(arrange([], 15)) == ""
}

test "a cheaper spot moves up to come between rivals" {
  chosen: List<Offer> = [
    offer("fizz", "cola", 5, 9),
    offer("pop", "cola", 5, 8),
    offer("vault", "bank", 5, 2),
    offer("zoom", "car", 5, 1),
  ]
  expect names(arrange(chosen, 20)) == "fizz vault pop zoom"
}

test "the most valuable spot waits if it's needed between rivals" {
  chosen: List<Offer> = [
    offer("vault", "bank", 5, 9),
    offer("fizz", "cola", 5, 2),
    offer("pop", "cola", 5, 1),
  ]
  expect names(arrange(chosen, 15)) == "fizz vault pop"
}

test "any seven spots of three categories are all placed, if their rivals can be kept apart" {
  for code in 0..3.pow(7) {
    categories = List.filled_by(7, i => code / 3.pow(i) % 3)
    for size in 1..=7 {
      largest = [0, 1, 2].map(kind => categories[..size].count(it => it == kind)).max() else 0
      if not can_keep_apart(largest, size) { continue }
      chosen = List.filled_by(size, i => offer("c{i}", "{categories[i]}", 5, 9 - i))
      expect arrange(chosen, 35).spots.size == size
      expect arrange(chosen, 35) == plain_arrange(chosen, 35)
    }
  }
}

test "spots that can't air together get no order" {
  (fizz, pop, vault) =
    (offer("fizz", "cola", 5, 9), offer("pop", "cola", 5, 8), offer("vault", "bank", 5, 2))
  expect try_arrange([fizz, pop], 15) is none
  expect try_arrange([fizz, vault, fizz], 15) is none
  expect try_arrange([fizz, vault, pop], 14) is none
}
