test "a list has just its own names, and no part of one" (names: List<Name>, other: Name) {
  expect NameList.of(names).has(other) == names.has(other)
  expect names.all(name => NameList.of(names).has(name))
  expect ["r", "1", "r11", "r2"].all(name => not NameList.of(["r1", "r12", "r21"]).has(name))
}
