// Puts the chosen spots in order. Valuable ones go first, since an early return cuts off the end.
import ./lineup { Lineup }
import ./offers { Offer }
import ./units { Seconds }

// Returns whether rivals can be kept apart among `total` spots, if the largest category has
// `largest` of them. Each gap between those needs a spot of another category.
pub fn can_keep_apart(largest: Int, total: Int) -> Bool { largest - 1 <= total - largest }

// The spots have to fit in the break, and it has to be possible to keep their rivals apart.
pub fn arrange(take chosen: List<Offer>, seconds: Seconds) -> Lineup {
  claim result.seconds == seconds

  var waiting = chosen, lineup = Lineup(seconds)
  waiting.sort_by(offer => -offer.worth)
  while not waiting.is_empty() {
    offer = waiting.remove(pick_next(waiting, lineup))
    if not lineup.add(take offer.spot) { panic("the chosen spots don't make a lineup") }
  }

  lineup
}

// Returns the first spot that can air next and still leave a way to order the rest.
fn pick_next(waiting: [Offer], lineup: Lineup) -> Size {
  // A category with over half of the spots needs every other place, starting with this one.
  find_majority(waiting)
    else waiting.find_where(offer => {
      not (lineup.spots.last() is some(last) and last.category == offer.spot.category)
    })
    else panic("only rivals are left")
}

// Returns the first spot in a category that has over half of them. Only the category that's left
// when unlike spots cancel out can have so many.
fn find_majority(waiting: [Offer]) -> Size? {
  var left_over = 0, lead = 0
  for at, offer in waiting {
    if lead == 0 { left_over = at }
    lead += if offer.spot.category == waiting[left_over].spot.category { 1 } else { -1 }
  }

  if lead == 0 { return none }
  category = waiting[left_over].spot.category[..]
  if 2 * waiting.count(offer => offer.spot.category == category) <= waiting.size { return none }
  waiting.find_where(offer => offer.spot.category == category)
}
