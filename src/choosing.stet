// Plans a lineup. The planner finds the best one for most calls, and the rest get a draft, and a
// search that can be stopped at any point.
import ./books { Books }
import ./draft
import ./lineup { Lineup }
import ./offers { Offer, Slot }
import ./search { Search }
import ./stock { Found }
import ./time_budget { TimeBudget }
import ./units { Seconds }

const steps_per_round = 20_000  // These take about a tenth of a millisecond.
const steps_per_look = 500
const most_steps_on_a_tie = 5 * steps_per_round

// Searches in rounds, for as long as `may_continue` allows, and returns the best lineup so far. A
// search that's stopped may be far from the best, so there's a draft to fall back on.
pub fn plan(
  offers: [Offer],
  seconds: Seconds,
  draft_time: Duration,
  may_continue: fn() -> Bool,
) -> Lineup {
  claim result.seconds == seconds

  (drafted, worth) = draft.of_offers(offers, seconds, draft_time)
  var search = Search(offers, seconds)
  loop {
    search.advance(steps_per_round)
    if search.is_finished or not may_continue() { break }
  }

  if search.worth() >= worth { search.lineup() } else { drafted }
}

// Which of several equal lineups the planner finds depends on the calls before. This returns the
// one that the search would, unless that takes long.
pub fn break_tie(offers: [Offer], seconds: Seconds, take found: Found) -> Lineup {
  claim result.seconds == seconds or result == (old found).lineup

  var search = Search(offers, seconds)
  for _ in 0..most_steps_on_a_tie by steps_per_look {
    if search.worth() == found.worth { return search.lineup() }
    search.advance(steps_per_look)
  }

  found.lineup
}

// Returns none if the planner gives up, or has had its share of the time.
pub fn find_best(edit books: Books, edit budget: TimeBudget, slot: Slot, now: Moment) -> Found? {
  claim if result is some(found) { found.lineup.seconds == slot.seconds }
  claim identical(books.ledger, (old books).ledger)

  if not budget.start_call() { return none }
  start = Clock.monotonic()
  found = books.best_lineup(slot, now)
  budget.charge_planner(Clock.monotonic() - start, gave_up: found is none)
  found
}

// Since a worker made its plan, another call may have taken a campaign's last showing or
// reached its cap, or an operator may have changed its terms. If so, this plans again from what's
// really left. Other orders wait for that, so there's no search.
pub fn confirm(
  edit books: Books,
  edit budget: TimeBudget,
  slot: Slot,
  take planned: Lineup,
  now: Moment,
) -> Lineup {
  claim result.seconds == slot.seconds
  claim identical(books.ledger, (old books).ledger)

  if planned.seconds == slot.seconds and books.ledger.are_on_offer(planned.spots, slot, now) {
    return planned
  }

  if take find_best(edit books, edit budget, slot, now) is some(found) { return found.lineup }
  books.draft(slot, now, budget.draft_time())
}
