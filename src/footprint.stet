// The memory that a ledger counts as, by memory.stet's estimates. It's told of each change, so that
// a call needn't look at every campaign and break.
import ./ledger { Ledger }
import ./lineup { Spot }
import ./memory
import ./units { Name }

pub type Footprint {
  pub readonly limit: Size,
  campaign_bytes: Int,
  held_spots: Int,  // In all the open breaks.
  marks: Int,       // Those that take memory. One that's been released does until a sweep.
}

pub fn Footprint.new(ledger: Ledger, limit: Size) -> Footprint {
  var campaign_bytes = 0
  for _, campaign in ledger.campaigns { campaign_bytes += memory.of_campaign(campaign.terms) }
  Footprint {
    limit,
    campaign_bytes,
    held_spots: ledger.count_spots(),
    marks: ledger.caps.count_marks(),
  }
}

// Returns 0 if there's no such campaign.
pub fn of_campaign(ledger: Ledger, name: Name) -> Int {
  if ledger.campaigns.get(name) is some(campaign) { memory.of_campaign(campaign.terms) } else { 0 }
}

pub fn Footprint.allows_breaks(self, ledger: Ledger) -> Bool {
  @use(ledger, 0).allows_breaks(@limit)
}

// Returns whether the campaigns may take this many bytes more.
pub fn Footprint.allows_growth(self, growth: Int, ledger: Ledger) -> Bool {
  growth <= 0 or @use(ledger, growth).allows_campaigns(@limit)
}

fn Footprint.use(self, ledger: Ledger, growth: Int) -> memory.Use {
  others = memory.of_breaks(ledger.breaks.size, @held_spots)
    + memory.of_marks(ledger.caps.seen.size, @marks)
  memory.Use { campaigns: @campaign_bytes + growth, others }
}

// ## Changes

pub fn Footprint.change_campaigns(edit self, growth: Int) { @campaign_bytes += growth }

pub fn Footprint.hold(edit self, spots: [Spot], ledger: Ledger) {
  @held_spots += spots.size
  @marks += spots.count(spot => ledger.caps.by_campaign.has(spot.campaign))
}

// This many spots have been shown or released.
pub fn Footprint.let_go(edit self, spots: Size) { @held_spots -= spots }

pub fn Footprint.recount_marks(edit self, ledger: Ledger) { @marks = ledger.caps.count_marks() }
