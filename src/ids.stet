// Makes the ids of breaks. Each has 32 hex digits: the time, and then some that can't be guessed.
import codec
import ./state { OpenBreak }
import ./units { BreakId }

const stamp_digits = 14
const secret_size = 9

pub type Ids {
  last_stamp: Int,         // The time in the latest id.
  secrets: List<u8> = [],  // Random bytes for the next ids.
}

// Its ids sort after those of all these breaks, even if the clock has gone back.
pub fn Ids.new(breaks: Map<BreakId, OpenBreak>) -> Ids {
  var last_stamp = 0
  for id, _ in breaks {
    stamp = id.first_bytes(stamp_digits).parse_digits(16) else panic("an id begins with a time")
    last_stamp = max(last_stamp, stamp)
  }

  Ids { last_stamp }
}

pub fn Ids.next(edit self, now: Moment) -> BreakId {
  if @secrets.is_empty() { @secrets = Random.bytes(256 * secret_size) }
  @last_stamp = max(@last_stamp + 1, now.micros())
  var id = @last_stamp.hex(stamp_digits)
  rest = @secrets.size - secret_size
  codec.add_hex(edit id, @secrets[rest..])
  @secrets.truncate(rest)
  id
}

// Every id so far sorts before this, and no later one does.
pub fn Ids.boundary(self) -> BreakId { (@last_stamp + 1).hex(stamp_digits) }
