// Puts the chosen spots in order. Valuable ones go first, since an early return cuts off the end.
import ./lineup { Lineup, Spot }
import ./offers { Offer }
import ./units { Name, Seconds }

// Returns whether rivals can be kept apart among `total` spots, if the largest category has
// `largest` of them. Each gap between those needs a spot of another category.
pub fn can_keep_apart(largest: Int, total: Int) -> Bool { largest - 1 <= total - largest }

spec fn rivals(offers: [Offer], category: Name) -> Int {
  offers.count(offer => offer.spot.category == category)
}

// The spots fit in the break, none comes twice, and no category has too many to keep apart.
pub spec fn can_air(chosen: [Offer], seconds: Int) -> Bool {
  chosen.sum(offer => offer.spot.seconds) <= seconds
    and (every name: Name { chosen.count(offer => offer.spot.campaign == name) <= 1 })
    and every category: Name { 2 * rivals(chosen, category) <= chosen.size + 1 }
}

pub fn arrange(take chosen: List<Offer>, seconds: Seconds) -> Lineup {
  proved require can_air(chosen, seconds)
  claim never panics
  claim result.seconds == seconds

  try_arrange(chosen, seconds) else panic("the chosen spots don't make a lineup")
}

// Returns none if the spots can't air together.
pub fn try_arrange(take chosen: List<Offer>, seconds: Seconds) -> Lineup? {
  claim never panics

  // **Ordering.** Spots that can air together always get an order, with none lost or added.
  claim if can_air(old chosen, seconds) { result is not none }
  claim if result is some(lineup) {
    lineup.seconds == seconds and every spot: Spot {
      lineup.spots.count(it => it == spot) == (old chosen).count(offer => offer.spot == spot)
    }
  }

  spec all = chosen
  var waiting = chosen, lineup = Lineup(seconds)
  waiting.sort_by(offer => -offer.worth)
  while not waiting.is_empty() {
    invariant every spot: Spot {
      lineup.spots.count(it => it == spot) + waiting.count(offer => offer.spot == spot)
        == all.count(offer => offer.spot == spot)
    }

    invariant lineup.spots.sum(spot => spot.seconds) + waiting.sum(offer => offer.spot.seconds)
      == all.sum(offer => offer.spot.seconds)
    invariant every name: Name {
      lineup.spots.count(spot => spot.campaign == name)
          + waiting.count(offer => offer.spot.campaign == name)
        == all.count(offer => offer.spot.campaign == name)
    }

    invariant if can_air(all, seconds) { can_follow(waiting, lineup) }

    at = try pick_next(waiting, lineup)
    spec next = waiting[at].spot
    prove waiting.count(offer => offer.spot.campaign == next.campaign) >= 1
    prove if can_air(all, seconds) {
      lineup.spots.count(spot => spot.campaign == next.campaign) == 0
    }

    prove if can_air(all, seconds) {
      every spot in lineup.spots { spot.campaign != next.campaign }
    }

    offer = waiting.remove(at)
    prove waiting.sum(it => it.spot.seconds) >= 0

    if not lineup.add(take offer.spot) { return none }
  }

  lineup
}

// The last spot's rivals can't go first, so there's one place fewer for them.
spec fn can_follow(waiting: [Offer], lineup: Lineup) -> Bool {
  every category: Name {
    2 * rivals(waiting, category) <= waiting.size + Int(lineup.spots.last()?.category != category)
  }
}

// Returns the first spot that can air next and still leave a way to order the rest.
fn pick_next(waiting: [Offer], lineup: Lineup) -> Size? {
  claim if result is some(at) { at < waiting.size }
  claim if can_follow(waiting, lineup) and not waiting.is_empty() {
    result is some(at)
      and lineup.spots.last()?.category != waiting[at].spot.category
      and every other: Name {
        other == waiting[at].spot.category or 2 * rivals(waiting, other) <= waiting.size
      }
  }

  // A category with over half of the spots needs every other place, starting with this one.
  find_majority(waiting) else waiting.find_where(offer => {
    not (lineup.spots.last() is some(last) and last.category == offer.spot.category)
  })
}

// Returns the first spot in a category that has over half of them. Only the category that's left
// when unlike spots cancel out can have so many.
fn find_majority(waiting: [Offer]) -> Size? {
  claim if result is some(at) { at < waiting.size }
  claim every category: Name {
    (2 * rivals(waiting, category) > waiting.size)
      == (result is some(at) and waiting[at].spot.category == category)
  }

  var left_over = 0, lead = 0
  for at, offer in waiting {
    invariant 0 <= lead <= at and 0 <= left_over and (lead == 0 or left_over < at)
    invariant every category: Name {
      2 * rivals(waiting[..at], category)
        <= at + if lead > 0 and waiting[left_over].spot.category == category { lead } else { -lead }
    }

    if lead == 0 { left_over = at }
    lead += if offer.spot.category == waiting[left_over].spot.category { 1 } else { -1 }
  }

  if lead == 0 { return none }
  category = waiting[left_over].spot.category[..]
  if 2 * waiting.count(offer => offer.spot.category == category) <= waiting.size { return none }
  waiting.find_where(offer => offer.spot.category == category)
}
