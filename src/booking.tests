import ./campaigns { Terms }
import ./offers { Audience }
import ./samples { names }

const slot = Slot { audience: Audience { language: "hi", region: "north" }, seconds: 20 }

const terms = Terms {
  category: "cola",
  seconds: 20,
  price: 9,
  quota: 1,
  starts: Moment.epoch(),
  ends: Moment.epoch() + 10h,
  languages: :all,
  regions: :all,
}

test "a plan is replaced if its campaign's terms no longer allow it" {
  var state = State()
  state.set_campaign("fizz", terms)
  planned = Search(state.offers(slot, terms.starts), slot.seconds).lineup()
  state.set_campaign("pop", Terms { ..terms, price: 1 })
  expect names(confirm(state, slot, planned, terms.starts)) == "fizz"

  for revised in [
    Terms { ..terms, quota: 0 },
    Terms { ..terms, seconds: 21 },
    Terms { ..terms, regions: :only(["south"]) },
    Terms { ..terms, ends: terms.starts + 1s },
  ] {
    state.set_campaign("fizz", revised)
    expect names(confirm(state, slot, planned, terms.starts)) == "pop"
  }

  state.set_campaign("fizz", Terms { ..terms, seconds: 15 })
  expect confirm(state, slot, planned, terms.starts).filler() == 5
}
