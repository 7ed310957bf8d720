// What has changed since a fold was last tried, and whether that's enough for the next one.
import ./campaigns { Campaign }
import ./ledger { Ledger }
import ./lineup { Spot }
import ./memory
import ./state { State }
import ./units { BreakId, Name }

// A fold takes time for each row, and most for an open break, so it waits for a log to match.
const least_log_to_fold = 256 << 10
const most_log_to_keep = 2 << 20
const log_per_campaign = 100
const log_per_break = 2_000

// New terms are short in the log, but cost a fold a whole row. So each counts as this many bytes
// more.
const log_per_new_terms = 1_500

pub type Unfolded {
  new_from: BreakId,  // Breaks with earlier ids may have rows.
  logged_bytes: Int = 0,
  new_terms: Int = 0,

  // The memory of the rows that breaks make the fold add, change or remove. A row takes several
  // times more during that than afterward, so a fold mustn't wait for too many.
  row_memory: Int = 0,
  changed: Set<BreakId> = Set(),
  recounted: Set<Name> = Set(),
}

pub fn Unfolded.new(take new_from: BreakId) -> Unfolded { Unfolded { new_from } }

// If the store has a log, any open break may have changed in it.
pub fn Unfolded.loaded(state: State, ledger: Ledger, take new_from: BreakId) -> Unfolded {
  if state.log.size() == 0 { return Unfolded { new_from } }
  Unfolded {
    new_from,
    logged_bytes: state.log.all().map(row => row.read(page => page.entries.size)).sum(),
    row_memory: memory.of_breaks(ledger.breaks.size, ledger.count_spots()),
  }
}

pub fn Unfolded.is_due(self, ledger: Ledger, memory_limit: Size) -> Bool {
  allowance = log_per_campaign * ledger.campaigns.size + log_per_break * ledger.breaks.size
  enough = min(least_log_to_fold + allowance, most_log_to_keep)
  @logged_bytes + log_per_new_terms * @new_terms >= enough or @row_memory > memory_limit / 8
}

// ## Changes

pub fn Unfolded.add_page(edit self, bytes: Size) { @logged_bytes += bytes }
pub fn Unfolded.set_campaign(edit self) { @new_terms += 1 }

pub fn Unfolded.open_break(edit self, spots: [Spot], ledger: Ledger) {
  @row_memory += memory.of_breaks(1, spots.size)
  @recount(spots, ledger.campaigns)
}

pub fn Unfolded.end_break(edit self, id: BreakId, spots: [Spot], ledger: Ledger) {
  if id >= @new_from {
    @row_memory -= memory.of_breaks(1, spots.size)  // It will never have a row.
    return
  }

  @change(id, spots.size)
  @recount(spots, ledger.campaigns)
}

pub fn Unfolded.skip_spot(edit self, id: BreakId, spot: Spot, spots_left: Size, ledger: Ledger) {
  @change(id, spots_left + 1)
  @recount([spot], ledger.campaigns)
}

fn Unfolded.change(edit self, id: BreakId, spots: Size) {
  if id < @new_from and @changed.add(id) { @row_memory += memory.of_breaks(1, spots) }
}

// A campaign's row is written whole when its counts change.
fn Unfolded.recount(edit self, spots: [Spot], campaigns: Map<Name, Campaign>) {
  for spot in spots {
    if @recounted.add(spot.campaign) {
      @row_memory += memory.of_campaign(campaigns[spot.campaign].terms)
    }
  }
}
