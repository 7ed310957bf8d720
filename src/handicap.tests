import ./samples { offer }

test "there's no handicap unless a category crowds the break" {
  offers = [offer("a", "cola", 10, 9), offer("b", "bank", 10, 8), offer("c", "cola", 10, 7)]
  expect choose(offers, 30) == no_handicap
  expect choose([], 30) == no_handicap
}

test "the toll is just enough to let another category in" {
  offers = [offer("a", "cola", 10, 90), offer("b", "cola", 10, 80), offer("c", "bank", 10, 20)]
  chosen = choose(offers, 20)
  expect chosen.category == "cola" and 3_000 <= chosen.toll <= 3_005
}
