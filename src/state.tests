const terms = Terms {
  category: "cola",
  seconds: 20,
  price: 7,
  quota: 1_000_000,
  starts: Moment.epoch(),
  ends: Moment.epoch() + 10h,
  languages: :all,
  regions: :all,
}

fn break_of_fizz(player: Str) -> OpenBreak {
  var lineup = Lineup(30)
  expect lineup.add(Spot { campaign: "fizz", category: "cola", seconds: 20 })
  audience = Audience { language: "hi", region: "north" }
  OpenBreak { player, audience, booked: Moment.epoch(), lineup }
}

// Returns whether the rules allow this edit, to a State in which fizz has been shown once, and is
// in the break "playing".
fn is_allowed(make_edit: fn(edit State) fails Rejection) -> Bool {
  var before = State {}
  before.set_campaign("fizz", terms)
  for id in ["over", "playing"] { before.open_break(id, break_of_fizz("north")) }
  _ = before.end_break(:operator, "over", 20_000)

  var after = copy before, tx = saved_state.fake_tx("", Moment.epoch())
  make_edit(edit after)
  saved_state.run_rules(before, after, edit tx)
  tx.broken_rule is none
}

test "holds and open breaks can only change together" {
  expect is_allowed(state => state.open_break("next", break_of_fizz("north")))
  expect not is_allowed(state => state.edit_campaign("fizz", it => it.hold()))
  expect not is_allowed(state => state.edit_campaign("fizz", it => it.settle(false)))
  expect not is_allowed(state => state.breaks.insert("next", break_of_fizz("north")))
  expect not is_allowed(state => state.breaks.remove("playing"))
  expect not is_allowed(state => state.campaigns.remove("fizz"))
}

test "a showing can't be counted without a break, or forgotten" {
  expect is_allowed(state => { _ = state.end_break(:operator, "playing", 20_000) })
  expect not is_allowed(state => {
    state.edit_campaign("fizz", it => it.hold())
    state.edit_campaign("fizz", it => it.settle(true))
  })

  expect not is_allowed(state => {
    state.campaigns.put("fizz", Campaign(terms))
    state.edit_campaign("fizz", it => it.hold())
  })
}

test "a player that never ends its breaks is stopped, and the others aren't" {
  var state = State {}
  state.set_campaign("fizz", terms)
  for i in 0..10_000 { state.open_break("{i}", break_of_fizz("north")) }
  expect state.open_break("next", break_of_fizz("north")) fails :full
  state.open_break("next", break_of_fizz("south"))
}

test "there's room for 10,000 campaigns, which are listed 100 at a time" {
  var state = State {}
  for i in 10_000..20_000 { state.set_campaign("{i}", terms) }
  expect state.set_campaign("more", terms) fails :full
  state.set_campaign("10000", terms)

  page = state.campaigns_after("10099")
  expect page.size == 100 and page[0].0 == "10100"
}
