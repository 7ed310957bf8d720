import ./campaigns { Terms }
import ./lineup { Spot }

const terms = Terms {
  category: "cola",
  seconds: 20,
  price: 7,
  quota: 1_000_000,
  starts: Moment.epoch(),
  ends: Moment.epoch() + 10h,
  languages: :all,
  regions: :all,
}

fn break_of_fizz(player: Str) -> OpenBreak {
  var lineup = Lineup(30)
  expect lineup.add(Spot { campaign: "fizz", category: "cola", seconds: 20 })
  audience = Audience { language: "hi", region: "north" }
  OpenBreak { player, audience, booked: Moment.epoch(), lineup }
}

fn State.hold_fizz(edit self) { expect @campaigns.update("fizz", it => it.hold()) }
fn State.settle_fizz(edit self) { expect @campaigns.update("fizz", it => it.settle(false)) }

// Returns whether the rules allow this edit, to a State in which fizz is in the break "playing".
fn is_allowed(make_edit: fn(edit State)) -> Bool {
  var before = State {}
  before.campaigns.insert("fizz", Campaign(terms))
  before.hold_fizz()
  before.breaks.insert("playing", break_of_fizz("north"))

  var after = copy before, tx = saved_state.fake_tx("", Moment.epoch())
  make_edit(edit after)
  saved_state.run_rules(before, after, edit tx)
  tx.broken_rule is none
}

test "holds and open breaks can only change together" {
  expect is_allowed(state => {
    state.hold_fizz()
    state.breaks.insert("next", break_of_fizz("north"))
  })

  expect is_allowed(state => {
    state.settle_fizz()
    state.breaks.remove("playing")
  })

  expect not is_allowed(state => state.hold_fizz())
  expect not is_allowed(state => state.settle_fizz())
  expect not is_allowed(state => state.breaks.insert("next", break_of_fizz("north")))
  expect not is_allowed(state => state.breaks.remove("playing"))
  expect not is_allowed(state => state.campaigns.remove("fizz"))
}
