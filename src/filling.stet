// Takes a break from its request to its end.
import server/rules
import ./access { Caller }
import ./offers { Slot }
import ./protocol
import ./search { Search }
import ./state { database, OpenBreak, Settlement }
import ./units { BreakId }

// Other changes wait for a search inside a change, so it gets about a tenth of a millisecond.
const quick_steps = 20_000

// Returns the reply, once its spots are held on disk.
pub fn fill(player: Str, slot: Slot) -> Text {
  database.change(rules.no_caller(), (state, tx) => {
    var search = Search(state.offers(slot, tx.now), slot.seconds)
    search.advance(quick_steps)
    lineup = search.lineup()
    if lineup.spots.is_empty() { return protocol.filler_only(slot.seconds) }
    id = tx.new_id()
    state.open_break(id, OpenBreak { player, audience: slot.audience, booked: tx.now, lineup })
    protocol.booked(id, lineup)
  })
}

pub fn end(caller: Caller, id: BreakId, played_ms: Size) -> Settlement {
  database.change(rules.no_caller(), (state, tx) => {
    tx.allow_when_full()
    state.end_break(caller, id, played_ms)
  })
}
