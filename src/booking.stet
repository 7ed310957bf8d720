// Plans a lineup. Workers plan from the offers as they were, so the clerk confirms each plan before
// it holds the spots.
import ./books { Books }
import ./lineup { Lineup }
import ./offers { Offer, Slot }
import ./search { Search }
import ./units { Seconds }

const steps_per_round = 20_000  // These take about a tenth of a millisecond.

// Searches in rounds, for as long as `may_continue` allows, and returns the best lineup so far.
pub fn plan(offers: [Offer], seconds: Seconds, may_continue: fn() -> Bool) -> Lineup {
  var search = Search(offers, seconds)
  loop {
    search.advance(steps_per_round)
    if search.is_finished or not may_continue() { return search.lineup() }
  }
}

// Since the plan was made, another call may have taken a campaign's last showing, or an operator
// may have changed its terms. If so, this plans again from what's really left. Other orders
// wait for that search, so it gets one round.
pub fn confirm(edit books: Books, slot: Slot, take planned: Lineup, now: Moment) -> Lineup {
  if planned.spots.all(spot => books.ledger.is_on_offer(spot, slot, now)) { return planned }
  plan(books.offers(slot, now), slot.seconds, () => false)
}
