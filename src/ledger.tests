import random
import ./plain { Plain }
import ./samples { audience, break_of_fizz, terms }

test "a player that never ends its breaks is stopped, and the others aren't" {
  var ledger = Ledger()
  ledger.set_campaign("fizz", terms)
  for i in 0..10_000 { ledger.open_break("{i}", break_of_fizz("north")) }
  expect ledger.open_break("next", break_of_fizz("north")) fails :full
  ledger.open_break("next", break_of_fizz("south"))

  // A restart doesn't forget them.
  ledger = Ledger.of(ledger.campaigns, ledger.breaks, Caps()) else panic("it's sound")
  expect ledger.open_break("last", break_of_fizz("north")) fails :full

  _ = ledger.end_break(:operator, "0", 0)
  ledger.open_break("last", break_of_fizz("north"))

  // A break whose last spot is skipped makes room too.
  _ = ledger.skip_spot("north", "1", "fizz")
  ledger.open_break("one more", break_of_fizz("north"))
  expect ledger.open_break("too many", break_of_fizz("north")) fails :full
}

test "a ledger can't be made from holds and breaks that don't match" {
  var idle = Ledger()
  idle.set_campaign("fizz", terms)
  var once = copy idle
  once.open_break("first", break_of_fizz("north"))
  var twice = copy once
  twice.open_break("second", break_of_fizz("south"))

  ledgers: List<Ledger> = [idle, once, twice]
  (holding, playing) = (each(0..3), each(0..3))
  made = Ledger.of(ledgers[holding].campaigns, ledgers[playing].breaks, Caps())
  expect (made is not none) == (holding == playing)
  expect Ledger.of(Map(), once.breaks, Caps()) is none
}

test "there's room for 10,000 campaigns, which are listed 100 at a time" {
  var ledger = Ledger()
  for i in reverse 10_000..20_000 { ledger.set_campaign("{i}", terms) }
  expect ledger.set_campaign("more", terms) fails :full
  ledger.set_campaign("10000", terms)

  page = ledger.campaigns_after("10099")
  expect page.map(row => copy row.0) == List<Name>.filled_by(100, i => "{10_100 + i}")
}

// Returns why a call was rejected, or what it returned.
fn outcome(call: fn() -> Text fails Rejection) -> Text {
  call() catch reason { "ERR {reason.name}" }
}

test "any commands have the answers that the plain tables give" (seed: u16) {
  var rng = random.new(seed), ledger = Ledger(), plain = Plain()
  callers: List<Caller> = [:operator, :player("north"), :player("south")]
  for step in 0..110 {
    name: Name = "c{rng.below(6)}"
    caller = callers[rng.below(3)]
    player = ["north", "south"][rng.below(2)]
    match rng.below(8) {
      0 | 1 => {
        next = Terms { ..terms, category: "{rng.below(3)}", quota: rng.below(5) }
        expect outcome(() => {
          ledger.set_campaign(name, next)
          ""
        })
          == outcome(() => {
            plain.set_campaign(name, next)
            ""
          })
      }
      2 => {
        expect outcome(() => {
          ledger.remove_campaign(name)
          ""
        })
          == outcome(() => {
            plain.remove_campaign(name)
            ""
          })
      }
      3 => {
        var lineup = Lineup(60)
        for offer in plain.offers(offers.Slot { audience, seconds: 60 }, terms.starts) {
          _ = lineup.add(offer.spot)
        }

        open = OpenBreak { player, audience, booked: terms.starts, lineup }
        ledger.open_break("{step % 16}-{step}", open)
        plain.open_break("{step % 16}-{step}", open)
      }
      4 | 5 => {
        id = rng.choice(ledger.breaks.keys()) else "none"
        expect outcome(() => "{ledger.skip_spot(player, id, name).1.spots}")
          == outcome(() => "{plain.skip_spot(player, id, name).spots}")
      }
      else => {
        id = rng.choice(ledger.breaks.keys()) else "none"
        played_ms = 10_000 * rng.below(8)
        expect outcome(() => "{ledger.end_break(caller, id, played_ms).1}")
          == outcome(() => "{plain.end_break(caller, id, played_ms)}")
      }
    }

    after = ["", "3", "{name}"][rng.below(3)]
    expect ledger.campaigns_after(after) == plain.campaigns_after(after)
    expect ledger.breaks_after(caller, after) == plain.breaks_after(caller, after)
  }
}
