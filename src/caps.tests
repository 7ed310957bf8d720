const start = Moment.epoch() + 10h
const hindi = Audience { language: "hi", region: "north" }

fn break_of(names: [Name], after: Duration = 0s, audience: Audience = hindi) -> OpenBreak {
  var lineup = Lineup(600)
  for name in names {
    expect lineup.add(Spot { campaign: name, category: name, seconds: 10 })
  }

  OpenBreak { player: "north", audience, booked: start + after, lineup }
}

fn capped(showings: CapShowings, span: Span) -> Caps {
  var caps = Caps()
  caps.set("fizz", Cap { showings, span })
  caps
}

// Returns fizz's count and its wait.
fn Caps.fizz_at(self, after: Duration, audience: Audience = hindi) -> (Int, Int) {
  standing = @standing(audience, "fizz", start + after) else panic("it has a cap")
  (standing.counted, standing.wait)
}

test "a spot counts for exactly one span, whether it's held or shown" {
  var caps = capped(1, 5)
  caps.book("a", break_of(["fizz"]))
  if each(false, true) { caps.settle("a", break_of(["fizz"]), 1) }
  expect caps.fizz_at(0s) == (1, 5)
  expect caps.fizz_at(1s - 1us) == (1, 5)
  expect caps.fizz_at(1s) == (1, 4)
  expect caps.fizz_at(5s - 1us) == (1, 1)
  expect caps.fizz_at(5s) == (0, 0)
  expect caps.fizz_at(-1h) == (1, 3_605)  // The clock has been set back.
}

test "an audience is a language and a region together" {
  var caps = capped(1, 5)
  caps.book("a", break_of(["fizz"]))
  (language, region) = each(("ta", "north"), ("hi", "south"), ("north", "hi"))
  expect caps.fizz_at(0s, Audience { language, region }) == (0, 0)
}

test "a release frees its own spot's place, and not that of one booked at the same moment" {
  var caps = Caps()
  open = break_of(["pop", "fizz"])
  caps.book("before any cap", open)
  caps.set("fizz", Cap { showings: 1, span: 5 })
  caps.book("before UNCAP", open)
  caps.set("fizz", none)
  caps.set("fizz", Cap { showings: 2, span: 5 })
  for id in ["kept", "released"] { caps.book(id, open) }
  expect caps.fizz_at(0s) == (2, 5)

  for id in ["before any cap", "before UNCAP"] { caps.settle(id, open, 0) }
  expect caps.fizz_at(0s) == (2, 5)
  caps.settle("released", open, 1)
  expect caps.fizz_at(0s) == (1, 0)
  expect caps.standing(hindi, "pop", start) is none
}

test "the wait goes by when spots stop counting, and not by when they were booked" {
  var caps = Caps()
  for at, span in [600, 5, 60, 60] {
    caps.set("fizz", Cap { showings: 100, span })
    caps.book("{at}", break_of(["fizz"]))
  }

  for (showings, wait) in [(1, 600), (2, 60), (3, 60), (4, 5), (5, 0)] {
    caps.set("fizz", Cap { showings, span: 1 })
    expect caps.fizz_at(0s) == (4, wait)
  }
}

test "a sweep leaves only the marks that still count, and is due just when it would free some" {
  var caps = capped(3, 5)
  tamil = Audience { language: "ta", region: "north" }
  caps.book("early", break_of(["fizz"], audience: tamil))
  caps.book("late", break_of(["fizz"], 2s))
  expect not caps.is_sweep_due(start + 5s - 1us) and caps.is_sweep_due(start + 5s)
  caps.sweep(start + 5s)
  expect caps.seen.keys() == [hindi] and caps.count_marks() == 1 and caps.fizz_at(5s) == (1, 0)
  expect not caps.is_sweep_due(start + 5s)

  // Ending a break whose mark has been swept frees nothing else.
  caps.book("again", break_of(["fizz"], 5s, tamil))
  caps.settle("early", break_of(["fizz"], audience: tamil), 0)
  expect caps.fizz_at(5s, tamil) == (1, 0)
  caps.sweep(start + 5s)

  if each(false, true) {
    caps.set("fizz", none)
  } else {
    caps.settle("late", break_of(["fizz"], 2s), 0)
    caps.settle("again", break_of(["fizz"], 5s, tamil), 0)
  }

  expect caps.is_sweep_due(start + 5s)
  caps.sweep(start + 5s)
  expect caps.seen.is_empty() and not caps.is_sweep_due(start + 24h)
}

test "a skip frees one spot's place, and leaves the rest of its break counting" {
  var caps = capped(2, 5)
  caps.set("pop", Cap { showings: 2, span: 5 })
  for id in ["kept", "skipped"] { caps.book(id, break_of(["pop", "fizz"])) }
  caps.release("booked before the cap", hindi, "fizz")
  expect caps.fizz_at(0s) == (2, 5)

  caps.sweep(start)
  caps.release("skipped", hindi, "fizz")
  expect caps.fizz_at(0s) == (1, 0) and caps.standing(hindi, "pop", start)?.counted == 2
  expect caps.is_sweep_due(start)
}
