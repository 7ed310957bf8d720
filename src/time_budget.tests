// Serves a rush in which the planner always takes `cost`, and each draft takes half of the time
// that it's given. Returns how long that took, and how many calls the planner had.
fn rush(
  calls: Size,
  deadline: Duration,
  cost: Duration,
  does_planner_succeed: Bool,
) -> (Duration, Int) {
  var budget = TimeBudget(), spent = 0s, planned = 0
  for left in reverse 1..calls + 1 {
    budget.set(left, deadline - spent)
    spent += 20us
    if budget.start_call() {
      budget.charge_planner(cost, gave_up: not does_planner_succeed)
      spent += cost
      planned += 1
      if does_planner_succeed { continue }
    }

    spent += budget.draft_time() / 2
  }

  (spent, planned)
}

test "however slow the planner is, a rush is served by its deadline" {
  deadline = each(100ms, 200ms, 10s)
  cost = each(10us, 100us, 400us, 2ms)
  expect rush(each(1, 50, 500), deadline, cost, each(false, true)).0 < deadline
}

test "the planner has every call if it's quick, or if there's time" {
  expect rush(500, each(1ms, 20ms, 200ms), 25us, true).1 == 500
  expect rush(500, 10s, 2ms, true).1 == 500
}

test "a lone call gets the planner and a search, whatever came before" {
  var budget = TimeBudget()
  budget.charge_planner(1h, gave_up: true)
  budget.set(1, 9ms)
  expect budget.start_call() and budget.is_at_ease()
}
