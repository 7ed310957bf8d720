import codec
import random
import server/saved_state
import ./audit
import ./name_list { NameList }
import ./offers { Slot }
import ./rejection { Rejection }
import ./samples

const terms = Terms { ..samples.terms, quota: 9, languages: :only(NameList.of(["hi", "ta"])) }
const slot = Slot { audience: samples.audience, seconds: 60 }

// Makes one change, and logs it unless it's rejected.
fn change(edit ledger: Ledger, edit page: Page, edit rng: random.Rng, id: Str) {
  name: Name = "c{rng.below(6)}"
  match rng.below(11) {
    0 | 1 => {
      next = Terms { ..terms, category: "{rng.below(3)}", seconds: 5 + rng.below(20) }
      ledger.set_campaign(name, next)
      write(edit page, :set_campaign(name, next))
    }
    2 => {
      ledger.remove_campaign(name)
      write(edit page, :remove_campaign(name))
    }
    3 | 4 => {
      cap: Cap? = if rng.below(4) == 0 { none } else { Cap { showings: 2, span: 1 + rng.below(9) } }
      ledger.set_cap(name, cap)
      write(edit page, :set_cap(name, cap))
    }
    5 => {
      var lineup = Lineup(slot.seconds)
      for each_name, campaign in ledger.campaigns {
        offer = offers.offer(each_name, campaign, slot, terms.starts) else continue
        _ = lineup.add(offer.spot)
      }

      open = OpenBreak { player: "north", audience: slot.audience, booked: terms.starts, lineup }
      ledger.open_break(id, open)
      write(edit page, opening(id, open))
    }
    6..=8 => {
      playing = rng.choice(ledger.breaks.keys()) else "none"
      _ = ledger.skip_spot("north", playing, name)
      write(edit page, :skip_spot(playing, name))
    }
    else => {
      ended = rng.choice(ledger.breaks.keys()) else "none"
      played_ms = 10_000 * rng.below(8)
      _ = ledger.end_break(:operator, ended, played_ms)
      write(edit page, :end_break(ended, played_ms))
    }
  }
}

test "the ledger is loaded as it was, whenever the log is folded" (seed: u16) {
  var rng = random.new(seed), ledger = Ledger(), state = State()
  for batch in 0..28 {
    var page = Page {}
    for i in 0..rng.below(6) {
      change(edit ledger, edit page, edit rng, "{batch}-{i}") catch _ {}
    }

    add_page(edit state, page)
    if rng.below(5) == 0 {
      before = copy state
      fold(edit state, ledger)
      var tx = saved_state.fake_tx("", Moment.epoch())
      saved_state.run_rules(before, state, edit tx)
      expect tx.broken_rule is none
      expect state.log.size() == 0
    }

    loaded = load(state)
    expect loaded.campaigns == ledger.campaigns and loaded.breaks == ledger.breaks
    expect loaded.caps.by_campaign == ledger.caps.by_campaign
    expect loaded.caps.seen == ledger.caps.seen
  }
}

fn break_of(name: Name, ledger: Ledger) -> OpenBreak {
  var lineup = Lineup(slot.seconds)
  expect lineup.add(offers.spot_of(name, ledger.campaigns[name].terms))
  OpenBreak { player: "north", audience: slot.audience, booked: terms.starts, lineup }
}

test "a fold replaces a break whose id has been used again" {
  var ledger = Ledger(), state = State()
  for name in ["fizz", "pop"] { ledger.set_campaign(name, terms) }
  ledger.open_break("id", break_of("fizz", ledger))
  fold(edit state, ledger)
  _ = ledger.end_break(:operator, "id", 0)
  ledger.open_break("id", break_of("pop", ledger))
  fold(edit state, ledger)
  expect load(state).breaks == ledger.breaks
}

test "a log that makes no sense isn't loaded" {
  var ledger = Ledger(), state = State(), page = Page {}
  ledger.set_campaign("fizz", Terms { ..terms, quota: 1 })
  fold(edit state, ledger)
  open = break_of("fizz", ledger)
  write(edit page, opening("first", open))
  match each(0..3) {
    0 => page.entries.truncate(page.entries.size - 1)
    1 => write(edit page, opening("first", open))
    else => write(edit page, opening("past the quota", open))
  }

  add_page(edit state, page)
  expect load(state) fails Damaged {}
}

// A page as servers have saved it, with each kind of entry. To the store it's only bytes, so
// `stet accept` wouldn't notice if a rename made it unreadable. Never change it.
const saved_page: List<Str> = [
  "c2e66e4466697a7a887701d8136e4e5e8d0d8f5cab7cb403dbc0e1581c0068c461080744636f6c61",
  "c1691462426869427461140009c2e66e43706f70887701d8136e4e5e8d0d8f5cab7cb403dbc0e158",
  "1c0068c461080744636f6c61c1691462426869427461140009c78ca2456669727374456e6f727468",
  "426869456e6f72746800183c614466697a7ac78ca2467365636f6e64456e6f727468426869456e6f",
  "72746800183c614466697a7ac253ca45666972737419204ec14a6143706f70",
]

fn sample_page() -> Page {
  Page { entries: codec.from_hex(saved_page.join("")) else panic("it's hex") }
}

test "a page that an earlier build saved still loads" {
  var state = State()
  add_page(edit state, sample_page())
  loaded = load(state)
  fizz = loaded.campaign("fizz")
  expect loaded.campaigns.size == 1 and (fizz.terms, fizz.shown, fizz.held) == (terms, 1, 1)
  expect loaded.breaks == Map.of_pairs([("second", break_of("fizz", loaded))])
  expect loaded.caps.by_campaign.is_empty() and loaded.caps.seen.is_empty()
}

test "a damaged page is refused, or loads with the counts that the audit finds" (at: u8, byte: u8) {
  var state = State(), page = sample_page()
  page.entries[at % page.entries.size] = byte
  add_page(edit state, page)
  loaded = load(state) catch _ { return }
  counts = audit.saved_counts(state) else panic("the audit refuses a page that loads")
  for name, campaign in loaded.campaigns {
    found = counts.get(name) else audit.Counts { shown: 0, held: 0 }
    expect (found.shown, found.held) == (campaign.shown, campaign.held)
  }
}

// These are only bytes to the store too. The page changes fizz's cap and takes pop's off. The row
// has two marks of fizz, of which the break "second" holds one. Never change them.
const saved_cap_page = "c284ae4466697a7a82292dc0ab0305c284ae43706f70e0"
const saved_marks = "815fe1624466697a7aa202fa9bcec91b0046c323e01b0046c323467365636f6e64"

test "caps and marks that an earlier build saved still load, and damaged marks don't" {
  var ledger = Ledger(), state = State()
  for name in ["fizz", "pop"] {
    ledger.set_campaign(name, terms)
    ledger.set_cap(name, Cap { showings: 2, span: 600 })
  }

  for id in ["first", "second"] { ledger.open_break(id, break_of("fizz", ledger)) }
  _ = ledger.end_break(:operator, "first", 20_000)
  fold(edit state, ledger)

  seen = codec.from_hex(saved_marks) else panic("it's hex")
  state.audiences.put(slot.audience, Packed { seen })
  add_page(edit state, Page { entries: codec.from_hex(saved_cap_page) else panic("it's hex") })
  loaded = load(state).caps
  expect loaded.by_campaign == Map.of_pairs([("fizz", Cap { showings: 3, span: 5 })])
  expect loaded.seen == ledger.caps.seen

  state.audiences.put(slot.audience, Packed { seen: seen[..seen.size - 1] })
  expect load(state) fails Damaged {}
}

// This page skips fizz in the break "second". Never change it.
const saved_skip_page = "c25972467365636f6e644466697a7a"

test "a skip that an earlier build saved still loads, and can't be replayed twice" {
  var state = State()
  skip = Page { entries: codec.from_hex(saved_skip_page) else panic("it's hex") }
  add_page(edit state, sample_page())
  add_page(edit state, skip)
  loaded = load(state)
  fizz = loaded.campaign("fizz")
  expect loaded.breaks.is_empty() and (fizz.shown, fizz.held) == (1, 0)

  add_page(edit state, skip)
  expect load(state) fails Rejection.missing
  expect audit.saved_counts(state) is none
}
