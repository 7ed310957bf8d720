import ./samples { names, offer }

test "the first lineup takes what pays most for each second, and skips rivals it can't part" {
  offers = [
    offer("zoom", "car", 30, 30),
    offer("fizz", "cola", 10, 90),
    offer("pop", "cola", 10, 80),
    offer("buzz", "cola", 10, 70),
    offer("vault", "bank", 10, 20),
  ]
  expect names(Search(offers, 45).lineup()) == "fizz vault pop"
  expect names(Search(offers, 9).lineup()) == ""
  expect names(Search([], 45).lineup()) == ""
}
