// When one category outbids the rest, as fantasy games do in cricket, a bound that ignores rivals
// is far too high, and the search drowns in lineups that can't air. So that category gets a
// handicap (a Lagrange multiplier): its spots pay a toll, which goes to the spots that part them.
//
// A lineup that can air has at most one more spot in a category than outside it, so its worth is at
// most its adjusted worth plus one toll. That holds for any toll, so a poor choice only costs time.
import ./offers { Offer }
import ./ordering { can_keep_apart }
import ./units { Name, Seconds }

const bisections = 12

pub data Handicap { category: Name?, toll: Int }

pub fn Handicap.adjusted_worth(self, offer: Offer) -> Int {
  if @category == offer.spot.category { offer.worth - @toll } else { offer.worth + @toll }
}

// Returns the offers' positions, with the most adjusted worth for each second first.
pub fn Handicap.rank(self, offers: [Offer]) -> List<Size> {
  worths = offers.map(offer => @adjusted_worth(offer))
  var order = List<Size>.filled_by(offers.size, at => at)
  order.sort_with((a, b) => worths[a] * offers[b].spot.seconds > worths[b] * offers[a].spot.seconds)
  order
}

pub const no_handicap = Handicap { category: none, toll: 0 }

// Returns about the smallest handicap at which no category crowds the break.
pub fn choose(offers: [Offer], seconds: Seconds) -> Handicap {
  category = no_handicap.crowding_category(offers, seconds) else return no_handicap
  var low = 0, high: Int = offers.map(offer => offer.worth).max() else panic("an offer is crowding")
  for _ in 0..bisections {
    toll = (low + high) / 2
    is_crowded = Handicap { category, toll }.crowding_category(offers, seconds) == category
    if is_crowded { low = toll } else { high = toll }
  }

  Handicap { category, toll: high }
}

// Fills the break in order of rank, and returns the category that then has too many spots.
fn Handicap.crowding_category(self, offers: [Offer], seconds: Seconds) -> Name? {
  var room: Int = seconds, total = 0, counts = Map<Name, Int>()
  for at in @rank(offers) {
    if room <= 0 or @adjusted_worth(offers[at]) <= 0 { break }
    room -= offers[at].spot.seconds
    total += 1
    counts.increment(offers[at].spot.category)
  }

  for category, count in counts {
    if not can_keep_apart(count, total) { return category }
  }

  none
}
