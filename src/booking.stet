// Plans a lineup and holds its spots. Many calls plan at once, each from a snapshot of the counts,
// and then take turns to hold what they chose.
import cores
import tasks
import server/rules
import ./access { Caller }
import ./lineup { Lineup }
import ./offers { Slot }
import ./search { Search }
import ./state { database, OpenBreak, Settlement, State }
import ./units { BreakId }

// Other changes wait for a search inside a change, so it gets about a tenth of a millisecond.
const quick_steps = 20_000
const steps_per_round = 100_000

pub data Booking { id: BreakId, lineup: Lineup }

// Returns the best lineup that's found by `search_until`, or none if there wasn't time for any.
pub fn plan(slot: Slot, search_until: MonotonicTime) -> Lineup? {
  offers = database.state().offers(slot, Clock.now())
  var search = try cores.compute(() => advanced(Search(offers, slot.seconds), quick_steps))
  tasks.limit_waits(search_until - Clock.monotonic(), () => {
    while not search.is_finished {
      search = cores.compute(() => advanced(search, steps_per_round)) else break
    }
  })

  search.lineup()
}

fn advanced(take start: Search, steps: Size) -> Search {
  var search = start
  search.advance(steps)
  search
}

// Holds the planned spots, and returns once that's on disk. Returns none if there's nothing to air,
// or if the change's turn comes after `due`.
pub fn book(player: Str, slot: Slot, planned: Lineup, due: MonotonicTime) -> Booking? {
  if planned.spots.is_empty() { return none }
  database.change(rules.no_caller(), (state, tx) => {
    if Clock.monotonic() >= due { return none }
    lineup = confirm(state, slot, planned, tx.now)
    if lineup.spots.is_empty() { return none }
    id = tx.new_id()
    state.open_break(id, OpenBreak { player, audience: slot.audience, booked: tx.now, lineup })
    Booking { id, lineup }
  })
}

// Since the plan was made, another call may have taken a campaign's last showing, or an operator
// may have changed its terms. If so, this plans again from what's really left.
fn confirm(state: State, slot: Slot, planned: Lineup, now: Moment) -> Lineup {
  if planned.spots.all(spot => state.is_on_offer(spot, slot, now)) { return planned }
  advanced(Search(state.offers(slot, now), slot.seconds), quick_steps).lineup()
}

pub fn end(caller: Caller, id: BreakId, played_ms: Size) -> Settlement {
  database.change(rules.no_caller(), (state, tx) => {
    tx.allow_when_full()
    state.end_break(caller, id, played_ms)
  })
}
