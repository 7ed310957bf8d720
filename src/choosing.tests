import random
import ./campaigns { Terms }
import ./caps { Cap }
import ./markets
import ./name_list { NameList }
import ./samples { flat_market, names, small_market, worth_of }
import ./state { OpenBreak, State }

const slot = Slot { audience: samples.audience, seconds: 20 }
const terms = Terms { ..samples.terms, price: 9, quota: 1 }

fn confirm_alone(edit books: Books, planned: Lineup, now: Moment) -> Lineup {
  var budget = TimeBudget()
  confirm(edit books, edit budget, slot, planned, now)
}

test "a plan is replaced if its campaign's terms no longer allow it" {
  var books = Books(State())
  books.set_campaign("fizz", terms)
  planned = Search(books.offers(slot, terms.starts), slot.seconds).lineup()
  books.set_campaign("pop", Terms { ..terms, price: 1 })
  expect names(confirm_alone(edit books, planned, terms.starts)) == "fizz"

  for revised in [
    Terms { ..terms, quota: 0 },
    Terms { ..terms, seconds: 21 },
    Terms { ..terms, regions: :only(NameList.of(["south"])) },
    Terms { ..terms, ends: terms.starts + 1s },
  ] {
    books.set_campaign("fizz", revised)
    expect names(confirm_alone(edit books, planned, terms.starts)) == "pop"
  }

  books.set_campaign("fizz", Terms { ..terms, seconds: 15 })
  expect confirm_alone(edit books, planned, terms.starts).filler() == 5
}

test "a plan is replaced if another call has since brought its audience to a cap" {
  var books = Books(State())
  books.set_campaign("fizz", Terms { ..terms, quota: 9 })
  books.set_campaign("pop", Terms { ..terms, price: 1 })
  books.set_cap("fizz", Cap { showings: 1, span: 5 })
  now = terms.starts
  planned = Search(books.offers(slot, now), slot.seconds).lineup()
  books.open_break("other", OpenBreak {
    player: "south",
    audience: slot.audience,
    booked: now,
    lineup: planned,
  })

  expect names(confirm_alone(edit books, planned, now + 5s - 1us)) == "pop"
  expect names(confirm_alone(edit books, planned, now + 5s)) == "fizz"
}

test "a plan for a break of another length is replaced" {
  var books = Books(State())
  books.set_campaign("fizz", terms)
  planned = Search(books.offers(slot, terms.starts), 30).lineup()
  expect confirm_alone(edit books, planned, terms.starts).seconds == 20
}

test "a search that's stopped gives its best so far, and one with more time does better" {
  var books = Books(State()), rng = random.new(3)
  for i in 0..200 {
    seconds = [6, 10, 15, 20, 30, 45][rng.below(6)]
    rate = rng.below(1_000) + if i % 2 == 0 { 3_000 } else { 500 }
    books.set_campaign("c{i}", Terms {
      ..terms,
      category: "{i % 2}",
      seconds,
      price: rate * seconds,
    })
  }

  offers = books.offers(Slot { ..slot, seconds: 180 }, terms.starts)
  worths = [1, 20].map(limit => {
    var rounds = 0
    lineup = search_or_draft(offers, 180, 0s, () => {
      rounds += 1
      rounds < limit
    })

    expect rounds == limit
    var search = Search(offers, 180)
    search.advance(limit * steps_per_round)
    expect worth_of(lineup, offers) >= search.worth()
    search.worth()
  })

  expect 0 < worths[0] < worths[1]
}

test "a tie is broken as the search breaks it" {
  var books = Books(State())
  for (name, seconds) in [("a", 10), ("b", 10), ("c", 20), ("d", 5), ("e", 15), ("f", 5)] {
    books.set_campaign(name, Terms { ..terms, category: name, seconds, price: seconds })
  }

  found = books.best_lineup(slot, terms.starts) else panic("the planner gave up")
  offers = books.offers(slot, terms.starts)
  expect found.is_tied and names(break_tie(offers, 20, found)) == "a b"
  expect names(search_or_draft(offers, 20, 20ms, () => true)) == "a b"
}

test "when one category pays well, a search that's stopped at once is still close to the best" {
  (flat, small) = (flat_market(), small_market())
  for (seconds, best) in [(90, 168_000), (120, 222_000), (150, 276_000), (600, 1_104_000)] {
    expect worth_of(search_or_draft(flat, seconds, 20ms, () => false), flat) >= 95 * best
  }

  expect worth_of(search_or_draft(small, 240, 20ms, () => false), small) >= 95 * 186_000
}

test "whichever categories pay best, a search that's stopped at once has 95% of the best" {
  set_time_limit(120s)
  var rng = random.new(each(0..60))
  offers = markets.draw_offers(edit rng, 1_200)
  seconds: Seconds = 1 + rng.below(if rng.chance(0.8) { 150 } else { 300 })
  worth = worth_of(search_or_draft(offers, seconds, 20ms, () => false), offers)
  expect 100 * worth >= 95 * markets.most_possible(offers, seconds)
}
