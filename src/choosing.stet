// Chooses how a call gets its lineup. It's the first of these that applies:
//
// 1. The planner finds the best lineup, for most calls in a few microseconds. If several are worth
//    as much and nobody else is waiting, a short search breaks the tie.
// 2. If the planner gives up and there's time to spare, the call goes to a worker. That makes a
//    draft, searches for as long as it may, and hands the better of the two back to be confirmed.
// 3. The clerk makes a draft itself, which is nearly always the best lineup too.
//
// The clerk's time budget says when to skip the planner, and when there's time to spare.
import tasks
import server/listener
import ./books { Books }
import ./desk { Assignment, Call, Desk, TicketId }
import ./draft
import ./lineup { Lineup }
import ./offers { Offer, Slot }
import ./search { Search }
import ./stock { Found }
import ./time_budget { TimeBudget }
import ./units { Seconds }

const steps_per_round = 20_000  // These take about a tenth of a millisecond.
const steps_per_look = 500
const most_steps_on_a_tie = 5 * steps_per_round

// ## On the clerk

// Returns none if the call has gone to a worker.
pub fn for_call(
  edit books: Books,
  edit budget: TimeBudget,
  ticket: TicketId,
  call: Call,
  now: Moment,
  is_alone: Bool,
) -> Lineup? {
  claim if result is some(lineup) { lineup.seconds == call.slot.seconds }

  if take try_planner(edit books, edit budget, call.slot, now) is some(found) {
    // A tie isn't worth making anyone else wait for.
    if not (found.is_tied and is_alone and not Desk.has_orders()) { return found.lineup }
    return break_tie(books.offers(call.slot, now), call.slot.seconds, found)
  }

  if budget.is_at_ease() {
    if Desk.assign(Assignment { ticket, call, offers: books.offers(call.slot, now) }) {
      return none
    }
  }

  books.draft(call.slot, now, budget.draft_time())
}

// Since a worker made its plan, another call may have taken a campaign's last showing or
// reached its cap, or an operator may have changed its terms. If so, this plans again from what's
// really left. Other orders wait for that, so there's no search.
pub fn confirm(
  edit books: Books,
  edit budget: TimeBudget,
  slot: Slot,
  take planned: Lineup,
  now: Moment,
) -> Lineup {
  claim result.seconds == slot.seconds
  claim identical(books.ledger, (old books).ledger)

  if planned.seconds == slot.seconds and books.ledger.are_on_offer(planned.spots, slot, now) {
    return planned
  }

  if take try_planner(edit books, edit budget, slot, now) is some(found) { return found.lineup }
  books.draft(slot, now, budget.draft_time())
}

// Returns none if the planner gives up, or has had its share of the time.
fn try_planner(edit books: Books, edit budget: TimeBudget, slot: Slot, now: Moment) -> Found? {
  claim if result is some(found) { found.lineup.seconds == slot.seconds }
  claim identical(books.ledger, (old books).ledger)

  if not budget.start_call() { return none }
  start = Clock.monotonic()
  found = books.best_lineup(slot, now)
  budget.charge_planner(Clock.monotonic() - start, gave_up: found is none)
  found
}

// Which of several equal lineups the planner finds depends on the calls before. This returns the
// one that the search would, unless that takes long.
fn break_tie(offers: [Offer], seconds: Seconds, take found: Found) -> Lineup {
  claim result.seconds == seconds or result == (old found).lineup

  var search = Search(offers, seconds)
  for _ in 0..most_steps_on_a_tie by steps_per_look {
    if search.worth() == found.worth { return search.lineup() }
    search.advance(steps_per_look)
  }

  found.lineup
}

// ## On a worker

pub fn on_worker(call: Call, offers: [Offer]) -> Lineup {
  draft_time = time_budget.worker_draft_time(call.due - Clock.monotonic())

  // Another call's first lineup matters more than a slightly better one for this call.
  search_or_draft(offers, call.slot.seconds, draft_time, () => {
    tasks.sleep(0s) is :woke
      and Clock.monotonic() < call.search_until
      and not Desk.has_searches()
      and not listener.is_stopping()
  })
}

// Searches in rounds, for as long as `may_continue` allows, and returns the best lineup so far. A
// search that's stopped may be far from the best, so there's a draft to fall back on.
fn search_or_draft(
  offers: [Offer],
  seconds: Seconds,
  draft_time: Duration,
  may_continue: fn() -> Bool,
) -> Lineup {
  claim result.seconds == seconds

  (drafted, worth) = draft.of_offers(offers, seconds, draft_time)
  var search = Search(offers, seconds)
  loop {
    search.advance(steps_per_round)
    if search.is_finished or not may_continue() { break }
  }

  if search.worth() >= worth { search.lineup() } else { drafted }
}
