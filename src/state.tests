import ./campaigns { Terms }
import ./journal { Entry }
import ./lineup { Spot }
import ./samples { break_of_fizz, campaign_with, terms }

fn State.hold_fizz(edit self) { expect @campaigns.update("fizz", it => it.hold()) }
fn State.settle_fizz(edit self) { expect @campaigns.update("fizz", it => it.settle(false)) }

// Adds a page with these entries to the log.
fn State.add_page(edit self, entries: [Entry]) {
  var page = Page {}
  for entry in entries { journal.write(edit page, entry) }
  @log.insert(@log.size(), page)
}

// Returns a State in which fizz has been shown once, and is in the break "playing".
fn sample() -> State {
  var state = State {}
  state.campaigns.insert("fizz", campaign_with(terms, 1, 1))
  state.breaks.insert("playing", break_of_fizz("north"))
  state
}

// Returns the rule that this edit breaks, or "" if it's allowed.
fn broken_rule(before: State, make_edit: fn(edit State)) -> Text {
  var after = copy before, tx = saved_state.fake_tx("", Moment.epoch())
  make_edit(edit after)
  saved_state.run_rules(before, after, edit tx)
  tx.broken_rule?.text() else ""
}

const holds_rule = "a campaign holds one showing for each open break that it's in"
const counts_rule = "a showing is counted only as its hold ends, and stays counted"

test "holds and open breaks can only change together" {
  var opened = sample(), ended = sample()
  opened.add_page([journal.opening("next", break_of_fizz("north"))])
  expect broken_rule(opened, state => {
    state.log.clear()
    state.hold_fizz()
    state.breaks.insert("next", break_of_fizz("north"))
  }) == ""

  ended.add_page([:end_break("playing", 0)])
  expect broken_rule(ended, state => {
    state.log.clear()
    state.settle_fizz()
    state.breaks.remove("playing")
  }) == ""

  expect broken_rule(sample(), state => state.hold_fizz()) == holds_rule
  expect broken_rule(sample(), state => state.settle_fizz()) == holds_rule
  expect broken_rule(sample(), state => state.breaks.insert("next", break_of_fizz("north")))
    == holds_rule
  expect broken_rule(sample(), state => state.breaks.remove("playing")) == holds_rule
  expect broken_rule(sample(), state => state.campaigns.remove("fizz")) == holds_rule
}

test "a showing can't be counted without a break, or forgotten" {
  shown = each(0, 2)
  expect broken_rule(sample(), state => state.campaigns.put("fizz", campaign_with(terms, shown, 1)))
    == counts_rule
}

test "a fold has to save just the showings that the log reports" {
  var logged = sample()
  logged.add_page([:end_break("playing", 20_000), journal.opening("cut", break_of_fizz("north"))])
  logged.add_page([:end_break("cut", 19_999), journal.opening("whole", break_of_fizz("north"))])
  logged.add_page([
    :set_campaign("fizz", Terms { ..terms, seconds: 30 }),
    :end_break("whole", 20_000),
  ])
  shown = each(0..6)
  expect broken_rule(logged, state => {
    state.log.clear()
    state.breaks.clear()
    state.campaigns.put("fizz", campaign_with(terms, shown, 0))
  }) == if shown == 3 { "" } else { counts_rule }
}

test "a fold can't count a skipped spot, and measures a report along what's left" {
  var logged = sample(), open = break_of_fizz("north")
  expect open.lineup.add(Spot { campaign: "zoom", category: "cars", seconds: 10 })
  logged.campaigns.insert("zoom", Campaign(Terms { ..terms, category: "cars", seconds: 10 }))
  if each(false, true) {
    logged.add_page([journal.opening("both", open)])
  } else {
    logged.breaks.insert("both", open)
    for name in ["fizz", "zoom"] { expect logged.campaigns.update(name, it => it.hold()) }
  }

  logged.add_page([:skip_spot("both", "fizz"), :end_break("both", each(10_000, 30_000))])
  (fizz_shown, zoom_shown) = (each(1, 2), each(0, 1))
  expect broken_rule(logged, state => {
    state.log.clear()
    state.breaks.remove("both")
    state.campaigns.put("fizz", campaign_with(terms, fizz_shown, 1))
    state.campaigns.put("zoom", campaign_with(terms, zoom_shown, 0))
  }) == if (fizz_shown, zoom_shown) == (1, 1) { "" } else { counts_rule }
}

test "a campaign's showings are only forgotten if the log says that it was removed" {
  var logged = sample()
  logged.add_page([:end_break("playing", 20_000)])
  (was_removed, is_added_again) = (each(false, true), each(false, true))
  if was_removed { logged.add_page([:remove_campaign("fizz")]) }
  if is_added_again { logged.add_page([:set_campaign("fizz", terms)]) }
  expect broken_rule(logged, state => {
    state.log.clear()
    state.breaks.clear()
    if is_added_again {
      state.campaigns.put("fizz", Campaign(terms))
    } else {
      state.campaigns.remove("fizz")
    }
  }) == if was_removed { "" } else { counts_rule }
}

test "a page can be added to the log, but a report in it can't be dropped, changed or skipped" {
  var logged = sample()
  logged.add_page([:end_break("playing", 20_000)])
  expect broken_rule(logged, state => state.add_page([:remove_campaign("fizz")])) == ""
  expect broken_rule(logged, state => state.log.clear()) == counts_rule
  expect broken_rule(logged, state => state.log.put(0, Page {})) == counts_rule
  expect broken_rule(logged, state => state.log.put(0, Page { entries: [0xff] })) == counts_rule
}
