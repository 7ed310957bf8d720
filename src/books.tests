import random
import ./campaigns { Reach }
import ./name_list { NameList }
import ./offers { Audience }
import ./plain { Plain }
import ./samples { pick, worth_of }
import ./search

// How varied one run's campaigns are. With few of everything, offers often tie or crowd each other.
data Market {
  campaigns: Int,
  categories: Int,
  lengths: Int,
  prices: Int,
  names: Int,  // Of languages and regions. Over 63 of them have to share bits.
  longest_break: Int,
  caps: Int = 0,  // In four of the campaigns that are added or changed.
}

fn draw_market(edit rng: random.Rng) -> Market {
  Market {
    campaigns: pick(edit rng, [3, 12, 60]),
    categories: pick(edit rng, [1, 2, 4, 30]),
    lengths: pick(edit rng, [1, 3, 25]),
    prices: pick(edit rng, [1, 5, 100_000, units.max_price / 2]),
    names: pick(edit rng, [2, 5, 150]),
    longest_break: pick(edit rng, [12, 40, 90]),
    caps: pick(edit rng, [0, 1, 4]),
  }
}

fn Market.draw_reach(self, edit rng: random.Rng) -> Reach {
  if rng.below(2) == 0 { return :all }
  :only(
    NameList.of(List<Name>.filled_by(1 + rng.below(@names / 4 + 1), _ => "n{rng.below(@names)}"))
  )
}

// Some haven't started, and some end soon.
fn Market.draw_terms(self, edit rng: random.Rng, now: Moment) -> Terms {
  category = rng.below(@categories)
  starts = now + Duration.from_seconds(200 - rng.below(3_000))
  Terms {
    category: "{category}",
    seconds: 6 + rng.below(@lengths),
    price: (1 + rng.below(@prices)) * if category == 0 { 2 } else { 1 },
    quota: rng.below(pick(edit rng, [3, 40])),
    starts,
    ends: max(starts, now) + Duration.from_seconds(1 + rng.below(2_000)),
    languages: @draw_reach(edit rng),
    regions: @draw_reach(edit rng),
  }
}

fn draw_cap(edit rng: random.Rng) -> Cap {
  Cap { showings: 1 + rng.below(2), span: 1 + rng.below(600) }
}

fn Market.draw_slot(self, edit rng: random.Rng) -> Slot {
  audience = Audience { language: "n{rng.below(@names + 1)}", region: "n{rng.below(@names + 1)}" }
  Slot { audience, seconds: 1 + rng.below(@longest_break) }
}

// Makes the same changes to the books and to the plain model, while the clock goes forward and
// sometimes back. For each call, `choose` compares them and returns the lineup to hold.
fn play(seed: Int, choose: fn(edit Books, Plain, Slot, Moment) -> Lineup) {
  var rng = random.new(seed), books = Books(State()), plain = Plain()
  var now = Moment.epoch() + 10h
  market = draw_market(edit rng)
  regular = market.draw_slot(edit rng).audience  // It asks often enough to reach caps.
  for step in 0..market.campaigns + 48 {
    name: Name = "c{rng.below(2 * market.campaigns)}"
    match if step < market.campaigns {
      0
    } else {
      rng.below(if market.caps == 0 { 19 } else { 21 })
    } {
      0 => {
        terms = market.draw_terms(edit rng, now)
        books.set_campaign(name, terms) catch _ { continue }
        plain.set_campaign(name, terms)
        if rng.below(4) >= market.caps { continue }
        cap = draw_cap(edit rng)
        books.set_cap(name, cap)
        plain.set_cap(name, cap)
      }
      1 => {
        books.remove_campaign(name) catch _ { continue }
        plain.remove_campaign(name)
      }
      2..=4 => now += Duration.from_ms(rng.below(200_000) - 40_000)
      5..=8 => {
        id = rng.choice(books.ledger.breaks.keys()) else continue
        played_ms = rng.below(40_000)
        expect books.end_break(:operator, id, played_ms)
          == plain.end_break(:operator, id, played_ms)
      }
      16..=18 => {
        id = rng.choice(books.ledger.breaks.keys()) else continue
        spot = rng.choice(books.ledger.breaks[id].lineup.spots) else continue
        expect (books.skip_spot("north", id, spot.campaign) catch _ { continue })
          == plain.skip_spot("north", id, spot.campaign)
      }
      19 | 20 => {
        cap: Cap? = if rng.below(2) == 0 { none } else { draw_cap(edit rng) }
        books.set_cap(name, cap) catch _ { continue }
        plain.set_cap(name, cap)
      }
      else => {
        var slot = market.draw_slot(edit rng)
        if market.caps > 0 and rng.below(4) > 0 { slot.audience = regular }
        lineup = choose(edit books, plain, slot, now)
        open = OpenBreak { player: "north", audience: slot.audience, booked: now, lineup }
        books.open_break("{step}", open)
        plain.open_break("{step}", open)
        for spot in open.lineup.spots.first_items(2) {
          expect books.ledger.standing(spot.campaign, slot.audience, now)
            == plain.standing(spot.campaign, slot.audience, now)
        }
      }
    }
  }

  // Once the marks have been swept, the estimate is the one that a restart would make.
  var swept = copy books.ledger, kept = copy books.footprint
  swept.sweep(now)
  kept.recount_marks(swept)
  expect kept == Footprint(swept, kept.limit)
}

test "the shelves give the shortlist that a look at every campaign does" (seed: u32) {
  play(seed, (edit books, plain, slot, now) => {
    expected = search.shortlist(plain.offers(slot, now), slot.seconds)
    expect books.offers(slot, now) == expected.sorted_by(offer => offer.spot.campaign[..])
    search.Search(expected, slot.seconds).lineup()
  })
}

test "the planner gives the lineup that a finished search does, or one that ties with it" (
  seed: u32,
) {
  play(seed, (edit books, plain, slot, now) => {
    offers = plain.offers(slot, now)
    var full = search.Search(offers, slot.seconds)
    full.advance(200_000)
    found = books.best_lineup(slot, now) else return full.lineup()
    expect worth_of(found.lineup, offers) == found.worth and found.worth >= full.worth()
    if full.is_finished {
      expect found.worth == full.worth()
      if not found.is_tied { expect found.lineup == full.lineup() }
    }

    found.lineup
  })
}

test "a draft has only spots that are on offer, and 95% of the best worth" (seed: u32) {
  play(seed, (edit books, plain, slot, now) => {
    offers = plain.offers(slot, now)
    lineup = books.draft(slot, now, 1ms)
    expect 100 * worth_of(lineup, offers) >= 95 * (books.best_lineup(slot, now)?.worth else 0)
    lineup
  })
}

test "in a market like a real day's, the planner answers every call, whichever category leads" {
  var rng = random.new(5), books = Books(State()), plain = Plain()
  now = Moment.epoch() + 100h
  market = Market {
    campaigns: 0,
    categories: 1,
    lengths: 25,
    prices: 1,
    names: 10,
    longest_break: 0,
  }

  for i in 0..600 {
    var terms = market.draw_terms(edit rng, now)
    category = if i % 7 == 6 { 29 } else { rng.below(29) }
    terms.category = "{category}"
    terms.price = terms.seconds * (700 + rng.below(600)) * if category == 29 { 2 } else { 1 }
    terms = Terms {
      ..terms,
      quota: 5 + rng.below(20),
      starts: now - 1m * rng.below(1_400),
      ends: now + 8h,
    }

    books.set_campaign("c{i}", terms)
    plain.set_campaign("c{i}", terms)
  }

  for call in 0..40 {
    slot = Slot {
      ..Market { ..market, longest_break: 1 }.draw_slot(edit rng),
      seconds: 150 - 3 * call,
    }

    found = books.best_lineup(slot, now) else panic("the planner gave up")
    var full = search.Search(plain.offers(slot, now), slot.seconds)
    full.advance(200_000)
    expect if full.is_finished { found.worth == full.worth() } else { found.worth >= full.worth() }

    open = OpenBreak { player: "north", audience: slot.audience, booked: now, lineup: found.lineup }
    books.open_break("{call}", open)
    plain.open_break("{call}", open)
  }
}

// ## Memory

fn terms_for(region_count: Size) -> Terms {
  regions = NameList.of(List<Name>.filled_by(region_count, i => "r{i}"))
  Terms { ..samples.terms, seconds: 10, regions: :only(regions) }
}

// Opens a break of c0, and returns its id.
fn Books.open_one(edit self) -> BreakId {
  var lineup = Lineup(10)
  expect lineup.add(offers.spot_of("c0", terms_for(1)))
  audience = Audience { language: "hi", region: "r0" }
  id = @new_id(Moment.epoch())
  @open_break(id, OpenBreak { player: "north", audience, booked: Moment.epoch(), lineup })
  id
}

test "campaigns that fill the memory leave room for breaks, and can still be changed or removed" {
  var books = Books(State(), memory_limit: 7_000_000), count = 0
  loop {
    books.set_campaign("c{count}", terms_for(100)) catch :full { break }
    count += 1
  }

  expect count > 100 and books.ledger.campaigns.size == count and books.has_memory_for_breaks()
  expect books.set_campaign("c1", terms_for(300)) fails :full
  expect books.ledger.campaign("c1").terms == terms_for(100)
  books.remove_campaign("c1")
  books.set_campaign("other", terms_for(100))

  while books.has_memory_for_breaks() { _ = books.open_one() }
  books.set_campaign("c0", Terms { ..terms_for(100), category: "a-longer-name", price: 1 })
  books.set_campaign("c0", terms_for(99))
  expect books.set_campaign("c0", terms_for(100)) fails :full
}

test "a fold comes due for many new terms, however much memory there is" {
  var books = Books(State())
  for _ in 0..174 { books.set_campaign("c0", terms_for(1)) }
  expect not books.is_fold_due()
  books.set_campaign("c0", terms_for(1))
  expect books.is_fold_due()
}

test "a fold comes due for a break that changes the counts of many large campaigns" {
  var books = Books(State(), memory_limit: 16 << 20), lineup = Lineup(600)
  for i in 0..100 {
    terms = Terms { ..terms_for(800), category: "k{i}", seconds: 1 }
    books.set_campaign("c{i}", terms)
    expect lineup.add(offers.spot_of("c{i}", terms))
  }

  books.put_off_fold()
  audience = Audience { language: "hi", region: "r0" }
  id = books.new_id(Moment.epoch())
  books.open_break(id, OpenBreak { player: "north", audience, booked: Moment.epoch(), lineup })
  expect books.is_fold_due()
}

test "a fold comes due for many open breaks, but not for those that have ended since the last" {
  var books = Books(State(), memory_limit: 7_000_000)
  books.set_campaign("c0", terms_for(1))
  for _ in 0..400 { _ = books.end_break(:operator, books.open_one(), 0) }
  expect not books.is_fold_due()

  ids = List.filled_by(400, _ => books.open_one())
  expect books.is_fold_due()
  books.put_off_fold()
  expect not books.is_fold_due()

  is_skipped = each(false, true)
  for id in ids {
    if is_skipped {
      _ = books.skip_spot("north", id, "c0")
    } else {
      _ = books.end_break(:operator, id, 0)
    }
  }

  expect books.is_fold_due()
}
