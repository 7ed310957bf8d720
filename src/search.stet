// Chooses the spots for a break.
import ./lineup { Lineup }
import ./offers { Offer, Worth }
import ./ordering { arrange, can_keep_apart }
import ./units { Seconds }

// An offer as the search sees it. Categories are numbered from 0.
data Item { seconds: Seconds, worth: Worth, category: Size }

// A set of items that fits in the break.
type Selection {
  room: Int,
  worth: Int = 0,
  picks: List<Size> = [],
  counts: List<Int>,  // The number of picks in each category.
}

fn Selection.push(edit self, at: Size, item: Item) {
  @picks.push(at)
  @room -= item.seconds
  @worth += item.worth
  @counts[item.category] += 1
}

pub type Search { seconds: Seconds, offers: List<Offer>, best: Selection }

pub fn Search.new(offers: [Offer], seconds: Seconds) -> Search {
  var ranked = copy offers
  ranked.sort_with((a, b) => a.worth * b.spot.seconds > b.worth * a.spot.seconds)

  var categories = Map<Text, Size>(), items = List<Item>()
  for offer in ranked {
    category = categories.get_or_insert(offer.spot.category, categories.size)
    items.push(Item { seconds: offer.spot.seconds, worth: offer.worth, category })
  }

  empty = Selection { room: seconds, counts: List.filled(categories.size, 0) }
  Search { seconds, offers: ranked, best: fill_greedily(empty, items) }
}

// Keeps adding the first item that fits and has no more rivals than can be kept apart.
fn fill_greedily(take start: Selection, items: [Item]) -> Selection {
  var selection = start, unused = List<Size>.filled_by(items.size, at => at)
  loop {
    place = unused.find_where(at => {
      items[at].seconds <= selection.room
        and can_keep_apart(selection.counts[items[at].category] + 1, selection.picks.size + 1)
    }) else return selection

    at = unused.remove(place)
    selection.push(at, items[at])
  }
}

// Returns the best lineup so far.
pub fn Search.lineup(self) -> Lineup { arrange(@best.picks.map(at => @offers[at]), @seconds) }
