// Shares the clerk's time among the calls that are waiting, so that none gets filler because those
// before it were slow to plan.

const most_credit = 5ms  // This lets a stray slow call go by.

// A draft takes about as long, so a planner that's this quick is never skipped.

const least_earned = 25us

// Less would cost worth, and one caller's hopeless deadline mustn't do that to the others.
const least_draft_time = 150us
const most_draft_time = 1ms
const least_share_to_search = 2ms

pub type Pace {
  share: Duration = forever,       // The time that's left for each waiting order.
  credit: Duration = most_credit,  // What the planner may still spend.
}

pub fn Pace.new() -> Pace { Pace {} }

// This many orders have to be served within that time.
pub fn Pace.set(edit self, orders: Size, time_left: Duration) {
  require orders > 0

  @share = max(time_left, 0s) / orders
}

// Each call earns the planner a little time. In a market where it takes much more, most calls in a
// rush go straight to a draft.
pub fn Pace.start_call(edit self) -> Bool {
  @credit = min(@credit + max(@share / 8, least_earned), most_credit)
  @credit > 0s
}

pub fn Pace.charge_planner(edit self, spent: Duration) {
  @credit = max(@credit - spent, -most_credit)
}

// The rest of a share is for holding the lineup and saving it.
pub fn Pace.draft_time(self) -> Duration {
  min(max(@share / 5 * 3, least_draft_time), most_draft_time)
}

// Even handing a search to a worker takes longer than a draft.
pub fn Pace.has_time_to_search(self) -> Bool { @share >= least_share_to_search }
