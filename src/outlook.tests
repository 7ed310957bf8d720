test "a table with fewer rows than contenders is still an upper bound" {
  contenders = List.filled_by(300, at => Contender {
    seconds: 10,
    worth: 1_000 - at,
    adjusted_worth: 1_000 - at,
    category: at,
  })

  outlook = Outlook(contenders, 25)
  expect outlook.most(0, 25) == 1_999
  for at, contender in contenders {
    expect contender.worth <= outlook.most(at, 19) <= contender.worth + 2
  }
}
