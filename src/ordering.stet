// Puts the chosen spots in order. Valuable ones go first, since an early return cuts off the end.
import ./lineup { Lineup }
import ./offers { Offer }
import ./units { Name, Seconds }

// Returns whether rivals can be kept apart among `total` spots, if the largest category has
// `largest` of them. Each gap between those needs a spot of another category.
pub fn can_keep_apart(largest: Int, total: Int) -> Bool { largest - 1 <= total - largest }

// The spots have to fit in the break, and it has to be possible to keep their rivals apart.
pub fn arrange(chosen: [Offer], seconds: Seconds) -> Lineup {
  claim result.seconds == seconds

  var waiting = chosen.sorted_by(offer => -offer.worth), lineup = Lineup(seconds)
  while not waiting.is_empty() {
    offer = waiting.remove(pick_next(waiting, lineup.spots.last()?.category))
    if not lineup.add(offer.spot) { panic("the chosen spots don't make a lineup") }
  }

  lineup
}

// Returns the first spot that can air next and still leave a way to order the rest.
fn pick_next(waiting: [Offer], previous: Name?) -> Size {
  var counts = Map<Str, Int>()
  for offer in waiting { counts.increment(offer.spot.category) }

  // A category with over half of the spots needs every other place, starting with this one.
  urgent = waiting.find_where(offer => 2 * counts[offer.spot.category] > waiting.size)
  urgent
    else waiting.find_where(offer => previous != offer.spot.category)
    else panic("only rivals are left")
}
