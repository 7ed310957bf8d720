// Shares the clerk's time among the calls that are waiting, so that none gets filler because those
// before it were slow to plan.

const most_credit = 5ms    // This lets a stray slow call go by.
const least_earned = 25us  // A draft takes about as long, so skipping such a planner saves nothing.
const weight_of_waste = 8

// Less would cost worth, and one caller's hopeless deadline mustn't do that to the others.
const least_draft_time = 150us
const most_draft_time = 1ms

const most_orders_at_ease = 4
const least_share_at_ease = 2ms

pub type TimeBudget {
  orders: Size = 1,
  share: Duration = forever,       // The time that's left for each of them.
  credit: Duration = most_credit,  // What the planner may still spend.
}

pub fn TimeBudget.new() -> TimeBudget { TimeBudget {} }

// This many orders have to be served within that time.
pub fn TimeBudget.set(edit self, orders: Size, time_left: Duration) {
  require orders > 0

  (@orders, @share) = (orders, max(time_left, 0s) / orders)
}

// There's time for everything, including a search. Even handing one to a worker takes longer than a
// draft does.
pub fn TimeBudget.is_at_ease(self) -> Bool {
  @orders <= most_orders_at_ease and @share >= least_share_at_ease
}

// Returns whether this call gets the planner. Each call earns it a little time, so in a market
// where it takes much more, most calls in a rush go straight to a draft.
pub fn TimeBudget.start_call(edit self) -> Bool {
  @credit = min(@credit + max(@share / 8, least_earned), most_credit)
  @credit > 0s or @is_at_ease()
}

pub fn TimeBudget.charge_planner(edit self, spent: Duration, gave_up: Bool) {
  @credit = max(@credit - if gave_up { weight_of_waste * spent } else { spent }, -most_credit)
}

// The rest of a share is for holding the lineup and saving it.
pub fn TimeBudget.draft_time(self) -> Duration {
  min(max(@share / 5 * 3, least_draft_time), most_draft_time)
}

// A worker has no share to keep to. But its draft can't be stopped, and has to leave time for the
// search, which ends halfway to the deadline.
pub fn worker_draft_time(time_left: Duration) -> Duration { time_left / 8 }
