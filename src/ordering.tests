import ./samples { names, offer }

test "the most valuable spots go first" {
  chosen = [offer("c", "car", 5, 1), offer("a", "cola", 5, 3), offer("b", "bank", 5, 2)]
  expect names(arrange(chosen, 15)) == "a b c"
  expect names(arrange([], 15)) == ""
}

test "a cheaper spot moves up to come between rivals" {
  chosen = [
    offer("fizz", "cola", 5, 9),
    offer("pop", "cola", 5, 8),
    offer("vault", "bank", 5, 2),
    offer("zoom", "car", 5, 1),
  ]
  expect names(arrange(chosen, 20)) == "fizz vault pop zoom"
}

test "the most valuable spot waits if it's needed between rivals" {
  chosen = [offer("vault", "bank", 5, 9), offer("fizz", "cola", 5, 2), offer("pop", "cola", 5, 1)]
  expect names(arrange(chosen, 15)) == "fizz vault pop"
}

test "any seven spots of three categories are all placed, if their rivals can be kept apart" {
  for code in 0..3.pow(7) {
    categories = List.filled_by(7, i => code / 3.pow(i) % 3)
    for size in 1..=7 {
      largest = [0, 1, 2].map(kind => categories[..size].count(it => it == kind)).max() else 0
      if not can_keep_apart(largest, size) { continue }
      chosen = List.filled_by(size, i => offer("c{i}", "{categories[i]}", 5, 9 - i))
      expect arrange(chosen, 35).spots.size == size
    }
  }
}
