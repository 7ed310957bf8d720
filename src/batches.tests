test "a batch needs as much of the disk as its neediest order" {
  rising: List<Need> = [:nothing, :reserve, :room]
  (a, b) = (each(0..3), each(0..3))
  expect greater_need(rising[a], rising[b]) == rising[max(a, b)]
}
