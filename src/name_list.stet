// A campaign's list of languages or regions. It's kept as one text, which takes about a tenth of
// the memory that a text for each name would. A fold may have to copy every campaign's at once.
import ./units { Name }

pub type NameList { text: Text }  // With commas between them.

pub fn NameList.of(names: [Name]) -> NameList { join(names) }

fn join(names: [Text]) -> NameList {
  var text = names.join(",")
  text.shrink_to_fit()
  NameList { text }
}

pub fn NameList.byte_count(self) -> Size { @text.size }
pub fn NameList.list(self) -> List<Str> { @text.split(',').list() }

pub fn NameList.has(self, name: Name) -> Bool {
  claim result == @list().has(name)

  @text.split(',').has(name)
}

// It's saved as a list, as it always has been.
pub NameList is StandIn {
  fn stand_in(self) -> List<Text> { @text.split(',').map(name => copy name) }
  fn from_stand_in(take names: List<Text>) -> NameList? { join(names) }
}

test "a list has just its own names, and no part of one" (names: List<Name>, other: Name) {
  expect NameList.of(names).has(other) == names.has(other)
  expect names.all(name => NameList.of(names).has(name))
  expect ["r", "1", "r11", "r2"].all(name => not NameList.of(["r1", "r12", "r21"]).has(name))
}
