import ./samples { break_of_fizz }

test "ids keep their order after a load, even if the clock goes back, with a boundary between" {
  now = Moment.epoch() + 10h
  var ids = Ids(Map())
  first = ids.next(now)
  ids = Ids(Map.of_pairs([(copy first, break_of_fizz("north"))]))
  boundary = ids.boundary()
  expect first < boundary <= ids.next(now + each(-1h, 0s, 1h))
}
