// The clerk's ledger, and all that has to keep up with it. Each change here is made to the ledger,
// passed on to the footprint, the count toward a fold and the stock, and logged for the next save.
part saving

import system
import ./access { Caller }
import ./campaigns { Terms }
import ./caps { Cap }
import ./footprint { Footprint }
import ./ids { Ids }
import ./journal
import ./ledger { is_ended, is_opened, is_same, is_skipped, Ledger, Settlement }
import ./lineup { Lineup }
import ./memory
import ./offers { Offer, Slot }
import ./rejection { Rejection }
import ./shelves { same_terms_are_described }
import ./state { OpenBreak, Page, State }
import ./stock { Found, Stock }
import ./unfolded { Unfolded }
import ./units { BreakId, Name }

pub type Books {
  pub readonly ledger: Ledger,
  stock: Stock = Stock(),
  saved: ProofOnly<Ledger>,  // The ledger as it was last loaded or saved.
  unsaved: Page = Page {},
  page_count: Size,  // The store's log has this many pages, unless the ledger is stale.
  footprint: Footprint,
  unfolded: Unfolded,
  ids: Ids,
}
  // **Logging.** Every change since the last save is on the page that the next one writes.
  claim journal.leads(@saved, @unsaved, @ledger)
  claim every method except [save, fold, reload, reload_if_stale] { identical(@saved, old @saved) }

  // **Pricing.** The shelves never go by a campaign's old terms or counts.
  claim @stock.is_current(@ledger)

pub fn Books.new(state: State, memory_limit: Size = system.no_limit) -> Books {
  claim every stored: Ledger {
    if journal.stores(state, stored) { is_same(result.ledger, stored) }
  }

  claim identical(result.saved, result.ledger)

  ledger = journal.load(state) catch _ { panic("the store only has what the journal wrote") }
  ids = Ids(ledger.breaks)
  proof journal.empty_page_leads_nowhere(Page {}, ledger, ledger)
  Books {
    saved: proof_only(ledger),
    footprint: Footprint(ledger, memory_limit),
    unfolded: Unfolded.loaded(state, ledger, ids.boundary()),
    ledger,
    page_count: state.log.size(),
    ids,
  }
}

// ## Offers and lineups, which stock.stet describes

pub fn Books.offers(edit self, slot: Slot, now: Moment) -> List<Offer> {
  claim never panics
  claim @stock.is_priced_at(now)

  @stock.offers(@ledger, slot, now)
}

pub fn Books.best_lineup(edit self, slot: Slot, now: Moment) -> Found? {
  claim never panics except ["deep recursion"]
  claim @stock.is_priced_at(now)
  claim if result is some(found) { found.lineup.seconds == slot.seconds }

  @stock.best_lineup(@ledger, slot, now)
}

pub fn Books.draft(edit self, slot: Slot, now: Moment, time: Duration) -> Lineup {
  claim result.seconds == slot.seconds

  @stock.draft(@ledger, slot, now, time)
}

// ## Changes, which last once they're saved

pub fn Books.set_campaign(edit self, name: Name, terms: Terms) {
  // However full the memory is, a campaign can be stopped, or given any terms with the same lists.
  claim if (old @ledger).campaigns.get(name) is some(was)
      and was.terms.languages == terms.languages
      and was.terms.regions == terms.regions {
    succeeds == (was.shown + was.held <= terms.quota)
  }

  claim if fails { identical(self, old self) }

  growth = memory.of_campaign(terms) - footprint.of_campaign(@ledger, name)
  if not @footprint.allows_growth(growth, @ledger) { fail Rejection.full }

  @ledger.set_campaign(name, terms)
  @footprint.change_campaigns(growth)
  @stock.clear()
  @unfolded.set_campaign()
  journal.write(edit @unsaved, :set_campaign(name, terms))
}

pub fn Books.remove_campaign(edit self, name: Name) {
  freed = footprint.of_campaign(@ledger, name)
  @ledger.remove_campaign(name)
  @footprint.change_campaigns(-freed)
  @stock.clear()
  journal.write(edit @unsaved, :remove_campaign(name))
}

pub fn Books.set_cap(edit self, name: Name, cap: Cap?) {
  claim succeeds == (old @ledger).campaigns.has(name)
  claim if succeeds {
    ledger.is_cap_set(old @ledger, name, cap, @ledger)
  } else {
    identical(@ledger, old @ledger)
  }

  @ledger.set_cap(name, cap)
  journal.write(edit @unsaved, :set_cap(name, cap))
}

// Returns false if any more breaks could leave too little memory to fold or load them.
pub fn Books.has_memory_for_breaks(self) -> Bool { @footprint.allows_breaks(@ledger) }

pub fn Books.open_break(edit self, id: BreakId, take open: OpenBreak) {
  proved require every spot in open.lineup.spots { journal.is_current(spot, @ledger) }
  claim succeeds == (old @ledger).has_room_for((old open).player)
  claim if succeeds {
    not (old @ledger).breaks.has(id) and is_opened(old @ledger, id, old open, @ledger)
  } else {
    identical(@ledger, old @ledger)
  }

  @ledger.open_break(id, open)
  prove every number in 0..@ledger.campaigns.size {
    @ledger.campaigns.value_at(number).terms == (old @ledger).campaigns.value_at(number).terms
  }

  proof if @stock.shelves is some(stocked) {
    same_terms_are_described(stocked, (old @ledger).campaigns, @ledger.campaigns)
  }

  opened = @ledger.breaks[id]
  @footprint.hold(opened.lineup.spots, @ledger)
  @unfolded.open_break(opened.lineup.spots, @ledger)
  @stock.reprice(@ledger, opened.lineup.spots)
  journal.write(edit @unsaved, journal.opening(id, opened))
}

pub fn Books.end_break(edit self, caller: Caller, id: BreakId, played_ms: Size) -> Settlement {
  claim succeeds == ((old @ledger).breaks.get(id) is some(open) and caller.may_manage(open.player))
  claim if succeeds {
    lineup = (old @ledger).breaks[id].lineup
    result.shown == lineup.completed(played_ms)
      and result.released == lineup.spots.size - result.shown
      and is_ended(old @ledger, id, result.shown, @ledger)
  } else {
    identical(@ledger, old @ledger)
  }

  (lineup, settlement) = @ledger.end_break(caller, id, played_ms)
  @footprint.let_go(lineup.spots.size)
  @unfolded.end_break(id, lineup.spots, @ledger)

  // A spot that was shown already counted toward its campaign's promise.
  @stock.reprice(@ledger, lineup.spots[settlement.shown..])
  journal.write(edit @unsaved, :end_break(id, played_ms))
  settlement
}

// Returns the lineup that's left.
pub fn Books.skip_spot(edit self, player: Str, id: BreakId, name: Name) -> Lineup {
  claim succeeds == (old @ledger).may_skip(player, id, name)
  claim if succeeds {
    was = (old @ledger).breaks[id].lineup
    result.seconds == was.seconds
      and result.spots == was.spots_without(name)
      and is_skipped(old @ledger, id, name, @ledger)
  } else {
    identical(@ledger, old @ledger)
  }

  (spot, rest) = @ledger.skip_spot(player, id, name)
  @footprint.let_go(1)
  @unfolded.skip_spot(id, spot, rest.spots.size, @ledger)
  @stock.reprice(@ledger, [spot])
  journal.write(edit @unsaved, :skip_spot(id, name))
  rest
}

pub fn Books.new_id(edit self, now: Moment) -> BreakId { @ids.next(now) }
