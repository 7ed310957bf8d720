// Finds a call's best lineup in a few microseconds, for most calls. It takes from the shelves only
// the offers whose margins are within some slack of 0 (see prices.stet), and has the knapsack
// choose among them. If that choice is within the slack of the ceiling, no other offer could
// improve on it. If not, it tries again with more slack.
//
// What it remembers from earlier calls only makes it quicker, and never changes the best worth.
import ./knapsack { Best, Knapsack, max_candidates }
import ./prices { Candidate, no_leader, Prices, Slack }
import ./shelves { Filter, picks_are_listed, Shelves }

const long_walk = 1_000
const slack_steps = 4_096  // The usual slack is kept in these parts of the price of a second.

type UsualSlack = Int where 0 <= it <= 5 * slack_steps

// Its lists are kept from one call to the next, so that it seldom allocates.
pub type Planner {
  prices: Prices = Prices { leader: 0 },  // The leader is the category that last crowded a break.
  usual_slack: UsualSlack = slack_steps / 4,
  knapsack: Knapsack = Knapsack(),
  leaders: List<Candidate> = [],
  others: List<Candidate> = [],
  candidates: List<Candidate> = [],
}

pub fn Planner.new() -> Planner { Planner {} }

// Returns none if that would take too long.
pub fn Planner.find_best(edit self, edit shelves: Shelves, filter: Filter) -> Best? {
  proved require shelves.serves(filter)

  claim never panics except ["deep recursion"]

  // **Planning.** Its set is made of listed campaigns, with none twice, and can air.
  claim if result is some(best) {
    best.can_air(filter.seconds) and shelves.lists_all(best.picks, filter.seconds)
  }

  leader = @prices.leader
  is_found =
    @solve(edit shelves, filter) or (@prices.leader != leader and @solve(edit shelves, filter))
  proof if is_found {
    picks_are_listed(shelves, @candidates, @knapsack.best.picks, filter.seconds)
  }

  if is_found { @knapsack.best } else { none }
}

spec fn Planner.has_chosen(self, filter: Filter) -> Bool {
  @knapsack.best.can_air(filter.seconds) and knapsack.are_among(@knapsack.best.picks, @candidates)
}

fn Planner.solve(edit self, edit shelves: Shelves, filter: Filter) -> Bool {
  proved require shelves.serves(filter)
  claim shelves.is_shortlist(@candidates, filter.seconds)
  claim if result { @has_chosen(filter) }

  @update_prices(shelves, filter)
  prices = @prices
  step = prices.second / slack_steps + 1
  var slack: Slack = step * @usual_slack
  loop {
    shelves.shortlist(filter, prices, slack, edit @candidates)
    if not @choose(prices, slack, filter) {
      @usual_slack /= 2  // Too much of it may be the cause, and would fail the next call too.
      return false
    }

    loss = @knapsack.ceiling - @knapsack.best.worth
    if loss <= slack {
      @learn_slack(loss / step)
      return true
    }

    slack = if prices.second == 0 { loss } else { min(loss, 4 * slack + 64 * step) }
  }
}

// Keeps the last call's prices, unless a fresh guess gives a lower ceiling.
fn Planner.update_prices(edit self, shelves: Shelves, filter: Filter) {
  proved require shelves.serves(filter)
  claim never panics

  shelves.tops(filter, @prices.leader, edit @leaders, edit @others)
  @candidates.clear()
  @candidates.extend(@leaders)
  @candidates.extend(@others)
  guessed = prices.guess(@prices.leader, edit @leaders, edit @others, filter.seconds)
  if guessed.ceiling(@candidates, filter.seconds) <= @prices.ceiling(@candidates, filter.seconds) {
    @prices = guessed
  }
}

fn Planner.choose(edit self, prices: Prices, slack: Slack, filter: Filter) -> Bool {
  proved require every candidate in @candidates { candidate.seconds <= filter.seconds }
  claim if result { @has_chosen(filter) }

  if @candidates.size > max_candidates { return false }

  // With no toll, the leader's rivals are seldom a problem, and the table is far smaller without
  // them.
  leaderless = Prices { ..prices, leader: no_leader }
  is_solved = (prices.toll == 0 and @knapsack.solve(@candidates, leaderless, slack, filter.seconds))
    or @knapsack.solve(@candidates, prices, slack, filter.seconds)
  if @knapsack.steps > long_walk and @knapsack.crowding is some(category) {
    @prices.leader = category
  }

  is_solved
}

// It settles where about three calls in four need no second try.
fn Planner.learn_slack(edit self, needed: Int) {
  if needed <= @usual_slack {
    @usual_slack -= @usual_slack.ceil_div(12)
  } else if @usual_slack < 4 * slack_steps {
    @usual_slack += @usual_slack / 4 + 1
  }
}
