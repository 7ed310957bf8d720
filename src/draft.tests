import random
import ./markets
import ./samples { flat_market, offer }
import ./search

fn drafted_worth(offers: [Offer], seconds: Seconds, time: Duration) -> Int {
  (lineup, worth) = of_offers(search.shortlist(offers, seconds), seconds, time)
  expect samples.worth_of(lineup, offers) == worth
  worth
}

test "with nothing that fits there's only filler, and with only rivals there's one spot" {
  time = each(0s, 1s)
  offers = [offer("fizz", "cola", 10, 9), offer("pop", "cola", 20, 10)]
  expect drafted_worth([], 30, time) == 0 and drafted_worth(offers, 9, time) == 0
  expect drafted_worth(offers, 30, time) == 1_000
}

test "parting one category's spots doesn't let another crowd the break" {
  var offers = List.filled_by(2, i => offer("a{i}", "a", 30, 300))
  offers.extend(List.filled_by(3, i => offer("b{i}", "b", 20, 199)))
  offers.extend([offer("long", "c", 47, 460), offer("short", "d", 13, 120)])
  expect drafted_worth(offers, 60, 1s) == 58_000
}

test "the largest worths add up" {
  offers = List.filled_by(900, i => Offer {
    ..offer("c{i}", "{i % 3 / 2}", 1, 1),
    worth: 400 * units.max_price,
  })

  expect drafted_worth(offers, 600, each(0s, 1s)) == 600 * 400 * units.max_price
}

test "a draft is close to the best in a small market, and can air however little time it has" (
  seed: u32,
) {
  var rng = random.new(seed)
  offers = markets.draw_offers(edit rng, 14)
  seconds: Seconds = 1 + rng.below(150)
  most = markets.most_possible(offers, seconds)
  expect 95 * most <= 100 * drafted_worth(offers, seconds, 1s) <= 100 * most
  expect drafted_worth(offers, seconds, 0s) <= most
}

test "a long break that's mostly filled greedily is still close to the best" {
  expect drafted_worth(flat_market(), 600, 50us) >= 95 * 1_104_000
}

test "the greedy start doesn't spend scarce partings on short spots" {
  var offers = List.filled_by(20, i => offer("parting-{i}", "other", 1, 1))
  for i in 0..60 {
    offers.extend([offer("short-{i}", "game", 2, 600), offer("long-{i}", "game", 28, 2_800)])
  }

  expect 100 * drafted_worth(offers, 600, 1us) >= 95 * drafted_worth(offers, 600, 1s)
}
