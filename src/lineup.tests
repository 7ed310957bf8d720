const fizz = Spot { campaign: "fizz", category: "cola", seconds: 20 }
const pop = Spot { campaign: "pop", category: "cola", seconds: 10 }
const vault = Spot { campaign: "vault", category: "bank", seconds: 15 }

fn lineup_of(seconds: Seconds, spots: [Spot]) -> Lineup {
  var lineup = Lineup(seconds)
  for spot in spots { expect lineup.add(spot) }
  lineup
}

test "spots may fill a break exactly, and not a second more" {
  expect lineup_of(45, [fizz, vault, pop]).filler() == 0

  var short = lineup_of(44, [fizz, vault])
  expect not short.add(pop)
  expect short.filler() == 9
}

test "a spot can't follow its rival, or air twice" {
  var lineup = lineup_of(100, [fizz])
  expect not lineup.add(pop)
  expect lineup.add(vault)
  expect not lineup.add(fizz)
}

test "a spot is complete only at its last millisecond" {
  lineup = lineup_of(60, [fizz, vault])
  for (played_ms, count) in [
    (0, 0),
    (19_999, 0),
    (20_000, 1),
    (34_999, 1),
    (35_000, 2),
    (99_000, 2),
  ] {
    expect lineup.completed(played_ms) == count
  }

  expect Lineup(60).completed(60_000) == 0
}

test "a skipped spot's seconds go to the filler, and the later spots move up" {
  var lineup = lineup_of(50, [fizz, vault, pop])
  expect lineup.skip("fizz") == fizz
  expect lineup.spots == [vault, pop] and lineup.filler() == 25
  expect lineup.completed(15_000) == 1
  expect lineup.skip("fizz") fails :missing
}

test "a spot can't be skipped while it parts two rivals" {
  var lineup = lineup_of(50, [fizz, vault, pop])
  expect lineup.skip("vault") fails :rivals
  expect lineup.spots == [fizz, vault, pop]

  _ = lineup.skip(each("fizz", "pop"))
  expect lineup.skip("vault") == vault
}
