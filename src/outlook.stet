// An upper bound on what the rest of a search's contenders can add, which lets it skip most
// branches.
import ./offers { Worth }
import ./units { Seconds }

// An offer as the search sees it. Categories are numbered from 0.
pub data Contender { seconds: Seconds, worth: Worth, adjusted_worth: Int, category: Size }

const max_rows = 128

// Row r has the most adjusted worth that fits in each number of seconds, from contender
// `r * stride` on, if rivals could be side by side. A stride over 1 loosens the bound, but keeps
// the table small.
pub type Outlook { stride: Int, rows: List<List<Int>> }

pub fn Outlook.new(contenders: [Contender], seconds: Seconds) -> Outlook {
  stride = contenders.size / max_rows + 1
  var most = List.filled(seconds + 1, 0), rows = List<List<Int>>()
  for at, contender in reverse contenders {
    for room in reverse contender.seconds..seconds + 1 {
      most[room] = max(most[room], most[room - contender.seconds] + contender.adjusted_worth)
    }

    if at % stride == 0 { rows.push(most) }
  }

  rows.reverse()
  Outlook { stride, rows }
}

pub fn Outlook.most(self, first: Size, room: Int) -> Int { @rows[first / @stride][room] }
