// An upper bound on what the rest of a search's items can add, which lets it skip most branches.
import ./offers { Worth }
import ./units { Seconds }

// An offer as the search sees it. Categories are numbered from 0.
pub data Item { seconds: Seconds, worth: Worth, adjusted_worth: Int, category: Size }

const max_rows = 128

// Row r has the most adjusted worth that fits in each number of seconds, from item `r * stride` on,
// if rivals could be side by side. A stride over 1 loosens the bound, but keeps the table small.
pub type Ceiling { stride: Int, rows: List<List<Int>> }

pub fn Ceiling.new(items: [Item], seconds: Seconds) -> Ceiling {
  stride = items.size / max_rows + 1
  var most = List.filled(seconds + 1, 0), rows = List<List<Int>>()
  for at, item in reverse items {
    for room in reverse item.seconds..seconds + 1 {
      most[room] = max(most[room], most[room - item.seconds] + item.adjusted_worth)
    }

    if at % stride == 0 { rows.push(most) }
  }

  rows.reverse()
  Ceiling { stride, rows }
}

pub fn Ceiling.most(self, first: Size, room: Int) -> Int { @rows[first / @stride][room] }
