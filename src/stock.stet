// What a ledger's campaigns can offer a call, and the lineups that the planner or a draft makes of
// that. It keeps the shelves and the planner from one call to the next.
import ./draft
import ./ledger { Ledger }
import ./lineup { Lineup, Spot }
import ./offers { Offer, Slot }
import ./ordering
import ./planner { Planner }
import ./shelves { offer_of, picks_can_air, Shelves }

pub type Stock {
  pub readonly shelves: Shelves? = none,  // They are made when a call needs them.
  planner: Planner = Planner(),
}

pub fn Stock.new() -> Stock { Stock {} }

// The shelves go by these campaigns' terms and counts.
pub spec fn Stock.is_current(self, ledger: Ledger) -> Bool {
  shelves = @shelves else return true
  shelves.is_priced(ledger.campaigns) and shelves.describes(ledger.campaigns)
}

pub spec fn Stock.is_priced_at(self, now: Moment) -> Bool {
  @shelves is some(shelves) and shelves.priced_from == now
}

fn move_to(edit shelves: Shelves?, ledger: Ledger, now: Moment) -> edit Shelves {
  if shelves is none { shelves = Shelves(ledger.campaigns, now) }
  edit current = shelves else panic("they were just made")
  current.move_to(now, ledger.campaigns)
  current
}

// Returns the offers that the best lineup may need, in the order of their names.
pub fn Stock.offers(edit self, ledger: Ledger, slot: Slot, now: Moment) -> List<Offer> {
  proved require @is_current(ledger)
  claim never panics
  claim @is_current(ledger) and @is_priced_at(now)

  move_to(edit @shelves, ledger, now).offers(slot, ledger.campaigns, ledger.caps)
}

// A lineup that no other is worth more than.
pub data Found { lineup: Lineup, worth: Int, is_tied: Bool }

// Returns none if it would take too long to find.
pub fn Stock.best_lineup(edit self, ledger: Ledger, slot: Slot, now: Moment) -> Found? {
  proved require @is_current(ledger)
  claim never panics except ["deep recursion"]
  claim @is_current(ledger) and @is_priced_at(now)
  claim if result is some(found) { found.lineup.seconds == slot.seconds }

  edit shelves = move_to(edit @shelves, ledger, now)
  filter = shelves.filter(slot, ledger.campaigns, ledger.caps)
  var best = try @planner.find_best(edit shelves, filter)
  best.picks.sort_by(pick => -pick.worth)
  var is_tied = best.is_tied
  for at in 1..best.picks.size {
    if best.picks[at - 1].worth == best.picks[at].worth { is_tied = true }
  }

  chosen = best.picks.map(pick => offer_of(pick, ledger.campaigns))
  proof picks_can_air(shelves, ledger.campaigns, best, chosen, slot.seconds)
  lineup = ordering.arrange(chosen, slot.seconds)
  Found { lineup, worth: best.worth, is_tied }
}

// Returns a lineup that's nearly always the best, in about this much time at most.
pub fn Stock.draft(edit self, ledger: Ledger, slot: Slot, now: Moment, time: Duration) -> Lineup {
  proved require @is_current(ledger)
  claim @is_current(ledger) and result.seconds == slot.seconds

  candidates = move_to(edit @shelves, ledger, now).candidates(slot, ledger.campaigns, ledger.caps)
  picks = draft.choose(candidates, slot.seconds, time)
  draft.arrange(picks.map(pick => offer_of(pick, ledger.campaigns)), slot.seconds)
}

// ## Keeping up with the ledger

// A campaign has been added, removed or given new terms.
pub fn Stock.clear(edit self) { @shelves = none }

// Brings the shelves up to date, if only these spots' campaigns are out of date.
pub fn Stock.reprice(edit self, ledger: Ledger, spots: [Spot]) {
  proved require if @shelves is some(stale) { is_priced_but_for(stale, ledger, spots) }
  claim @is_current(ledger)

  edit current = @shelves else return
  for done, spot in spots {
    invariant is_priced_but_for(current, ledger, spots[done..])

    number = ledger.campaigns.position(spot.campaign) else panic("a lineup's campaigns exist")
    current.reprice(number, ledger.campaigns.value_at(number))
  }
}

spec fn is_priced_but_for(shelves: Shelves, ledger: Ledger, spots: [Spot]) -> Bool {
  shelves.describes(ledger.campaigns) and every number in 0..ledger.campaigns.size {
    spots.any(spot => spot.campaign == ledger.campaigns.key_at(number))
      or shelves.has_priced(number, ledger.campaigns.value_at(number))
  }
}
