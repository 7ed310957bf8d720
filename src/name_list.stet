// A campaign's list of languages or regions. It's kept as one text, which takes about a tenth of
// the memory that a text for each name would. A fold may have to copy every campaign's at once.
import ./units { Name }

pub type NameList { text: Text }  // With commas between them.

pub fn NameList.of(names: [Name]) -> NameList { join(names) }

spec fn is_split(list: NameList, names: [Text]) -> Bool {
  names.map(name => name.bytes) == list.text.bytes.parts(',')
}

fn join(names: [Text]) -> NameList {
  // It undoes a split, so a list that's saved reads back as it was.
  claim every list: NameList {
    if is_split(list, names) { result == list }
  }

  var text = names.join(",")
  prove every list: NameList {
    if is_split(list, names) { text == list.text }
  } by {
    parts_rejoin(list.text.bytes, names.map(name => name.bytes), [','])
  }

  text.shrink_to_fit()
  NameList { text }
}

pub fn NameList.byte_count(self) -> Size { @text.size }
pub fn NameList.list(self) -> List<Str> { @text.split(',').list() }

spec fn is_at(text: [u8], name: [u8], at: Int) -> Bool {
  appears_at(text, name, at)
    and (at == 0 or text.get(at - 1) == ',')
    and (at + name.size == text.size or text.get(at + name.size) == ',')
}

// A call may ask this of hundreds of campaigns, and splitting the text takes ten times as long.
pub fn NameList.has(self, name: Name) -> Bool {
  // The whole of one of its names is this one.
  claim result == any at in 0..@text.size { is_at(@text.bytes, name.bytes, at) }

  text = @text.bytes
  var from: Size = 0
  loop {
    // The name isn't in the list anywhere before `from`.
    invariant from <= text.size and every at in 0..from { not is_at(text, name.bytes, at) }

    start = from + (text[from..].find_bytes(name) else return false)
    end = start + name.size
    is_whole = (start == 0 or text[start - 1] == ',') and (end == text.size or text[end] == ',')
    if is_whole { return true }
    from = start + 1
  }
}

// It's saved as a list, as it always has been.
pub NameList is StandIn {
  fn stand_in(self) -> List<Text> {
    claim is_split(self, result)

    @text.split(',').map(name => copy name)
  }

  fn from_stand_in(take names: List<Text>) -> NameList? { join(names) }
}
