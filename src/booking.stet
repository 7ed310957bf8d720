// Plans a lineup and holds its spots. Many calls plan at once, each from a snapshot of the counts,
// and then take turns to hold what they chose.
import server/rules
import ./access { Caller }
import ./lineup { Lineup }
import ./offers { Offer, Slot }
import ./search { Search }
import ./state { database, OpenBreak, Settlement, State }
import ./units { BreakId, Seconds }

const steps_per_round = 20_000  // These take about a tenth of a millisecond.

pub data Booking { id: BreakId, lineup: Lineup }

// Searches in rounds, for as long as `may_continue` allows, and returns the best lineup so far.
pub fn plan(offers: [Offer], seconds: Seconds, may_continue: fn() -> Bool) -> Lineup {
  var search = Search(offers, seconds)
  loop {
    search.advance(steps_per_round)
    if search.is_finished or not may_continue() { return search.lineup() }
  }
}

// Holds the planned spots, and returns once that's on disk. Returns none if there's nothing to air,
// or if the change's turn comes after `due`.
pub fn book(player: Str, slot: Slot, planned: Lineup, due: MonotonicTime) -> Booking? {
  if planned.spots.is_empty() { return none }
  database.change(rules.no_caller(), (state, tx) => {
    if Clock.monotonic() >= due { return none }
    lineup = confirm(state, slot, planned, tx.now)
    if lineup.spots.is_empty() { return none }
    id = tx.new_id()
    state.open_break(id, OpenBreak { player, audience: slot.audience, booked: tx.now, lineup })
    Booking { id, lineup }
  })
}

// Since the plan was made, another call may have taken a campaign's last showing, or an operator
// may have changed its terms. If so, this plans again from what's really left. Other changes
// wait for that search, so it gets one round.
fn confirm(state: State, slot: Slot, planned: Lineup, now: Moment) -> Lineup {
  if planned.spots.all(spot => state.is_on_offer(spot, slot, now)) { return planned }
  plan(state.offers(slot, now), slot.seconds, () => false)
}

pub fn end(caller: Caller, id: BreakId, played_ms: Size) -> Settlement {
  database.change(rules.no_caller(), (state, tx) => {
    tx.allow_when_full()
    state.end_break(caller, id, played_ms)
  })
}
