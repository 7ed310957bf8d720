test "a table with fewer rows than items is still an upper bound" {
  items = List.filled_by(300, at => Item {
    seconds: 10,
    worth: 1_000 - at,
    adjusted_worth: 1_000 - at,
    category: at,
  })

  ceiling = Ceiling(items, 25)
  expect ceiling.most(0, 25) == 1_999
  for at, item in items { expect item.worth <= ceiling.most(at, 19) <= item.worth + 2 }
}
