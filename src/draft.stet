// Drafts a lineup for a call that the planner has given up on. It's nearly always the best one, and
// ties don't slow it down, but unlike the planner's it isn't known to be.
//
// It first packs the break as if there were no rivals. If a category then has too many spots, it
// packs that category and the rest in separate tables, by how many spots each has, and joins the
// best two rows that can air together. If those tables would take too long, it fills part of the
// break greedily, and makes them for what's left.
import ./knapsack { find_crowding }
import ./lineup { Lineup }
import ./memory
import ./offers { Offer }
import ./ordering
import ./packing { Cost, Packing, Shape, Pile, pile_up }
import ./prices { Candidate }
import ./units { Seconds }

const most_leaders = 3
const most_spoiled_tries = 16
const visits_per_us = 700
const bisections = 10

type Picks = List<Candidate>

fn worth_of(picks: [Candidate]) -> Int { picks.sum(pick => pick.worth) }

// Returns a set that can air, in about this much time on a typical machine. The candidates have to
// be in order of length, and then of worth.
pub fn choose(candidates: [Candidate], seconds: Seconds, time: Duration) -> Picks {
  piles = pile_up(candidates, seconds)
  var unparted = Picks()
  Packing(piles, Shape { seconds, counts_spots: false }).unpack(0, seconds, edit unparted)
  var leader = find_crowding(unparted) else return unparted

  // Parting one category's spots may let another crowd the break.
  var best = Picks(), tried = List<u16>(), visits = min(time, 10s).micros() * visits_per_us
  loop {
    tried.push(leader)
    spoiler = part(candidates, leader, seconds, edit visits, edit best)
    leader = spoiler else return best
    if tried.has(leader) or tried.size == most_leaders or visits <= 0 { return best }
  }
}

// The same for offers in any order. Returns them as a lineup, with its worth.
pub fn of_offers(offers: [Offer], seconds: Seconds, time: Duration) -> (Lineup, Int) {
  picks = choose(to_candidates(offers), seconds, time)
  (arrange(picks.map(pick => offers[pick.number]), seconds), worth_of(picks))
}

fn to_candidates(offers: [Offer]) -> List<Candidate> {
  var categories = Map<Str, Size>(), candidates = List<Candidate>()
  for number, offer in offers {
    category = u16(categories.get_or_insert(offer.spot.category, categories.size))
    candidates.push(Candidate {
      worth: offer.worth,
      seconds: offer.spot.seconds,
      number: u16(number),
      category,
    })
  }

  candidates.sort_by(it => (it.seconds, -it.worth))
  candidates
}

pub fn arrange(take chosen: List<Offer>, seconds: Seconds) -> Lineup {
  claim result.seconds == seconds

  ordering.try_arrange(chosen, seconds) else panic("a draft only keeps a set that can air")
}

// The offers in the leading category and outside it, and the room that's left for them.
type Sides { leaders: List<Pile>, others: List<Pile>, room: Int }

// Replaces `best` if it finds a better set. Returns a category that crowded a still better one.
fn part(
  candidates: [Candidate],
  leader: u16,
  seconds: Seconds,
  edit visits: Int,
  edit best: Picks,
) -> u16? {
  leaders = candidates.filter(it => it.category == leader)
  others = candidates.filter(it => it.category != leader)
  most_spots = most_parted(leaders, others, seconds)
  var sides = Sides {
    leaders: pile_up(leaders, seconds, most_spots),
    others: pile_up(others, seconds),
    room: seconds,
  }

  start = sides.shorten(most_spots, visits)
  visits -= sides.cost(most_spots - start.size / 2).visits
  sides.join(start, most_spots - start.size / 2, edit best)
}

// Returns how many of the leader's spots can fit, with others between them.
fn most_parted(leaders: [Candidate], others: [Candidate], seconds: Seconds) -> Int {
  var room: Int = seconds
  for count, spot in leaders {
    if count > 0 { room -= (others.get(count - 1) else return count).seconds }
    room -= spot.seconds
    if room < 0 { return count }
  }

  leaders.size
}

// ## The tables

fn Sides.cost(self, most_spots: Int) -> Cost {
  a = Shape { seconds: @room, most_spots }.cost(@leaders)
  b = Shape { seconds: @room }.cost(@others)
  Cost { cells: a.cells + b.cells, visits: a.visits + b.visits }
}

// A row of each table, and the most that they're worth together.
data Rows { leaders: Size, others: Size, worth: F32 }

// With so few to spare, no category can have too many.
fn Rows.is_even(self) -> Bool { @others <= @leaders + 1 }

fn Sides.join(self, start: [Candidate], most_spots: Int, edit best: Picks) -> u16? {
  leaders = Packing(@leaders, Shape { seconds: @room, most_spots })
  others = Packing(@others, Shape { seconds: @room })
  var spoiler: u16? = none
  for tries, rows in rank_rows(leaders, others) {
    if tries >= most_spoiled_tries and not rows.is_even() { continue }
    (led, rest) = (leaders.row(rows.leaders), others.row(rows.others))
    var split = 0
    for at, worth in led {
      if worth + rest[@room - at] == rows.worth { split = at }
    }

    var picks = copy start
    leaders.unpack(rows.leaders, split, edit picks)
    others.unpack(rows.others, @room - split, edit picks)
    if worth_of(picks) <= worth_of(best) { break }
    if find_crowding(picks) is some(category) {
      spoiler = spoiler else category
      continue
    }

    best = picks
    break
  }

  spoiler
}

// Returns the pairs of rows that have enough spots to part the leader's, with the most worth first,
// down to the best one that's even.
simd fn rank_rows(leaders: Packing, others: Packing) -> List<Rows> {
  var found = List<Rows>(), even = Rows { leaders: 0, others: 0, worth: 0.0 }
  for count in 0..leaders.rows() {
    // Reversed, it goes by the seconds that it leaves for the others.
    reversed = leaders.row(count).reversed()
    room = reversed.partition_point(worth => worth >= 0.0)
    for other_count in max(count - 1, 0)..others.rows() {
      worth = most_together(reversed[..room], others.row(other_count))
      rows = Rows { leaders: count, others: other_count, worth }
      if worth < 0.0 { break }
      if worth <= even.worth { continue }
      if rows.is_even() { even = rows } else { found.push(rows) }
    }
  }

  found.retain(rows => rows.worth > even.worth)
  found.sort_by(rows => -rows.worth)
  found.push(even)
  found
}

inline fn most_together(a: [F32], b: [F32]) -> F32 {
  require a.size <= b.size

  var most = [F32(-1); 8], at: Size = 0
  while at + 8 <= a.size {
    (some_a, some_b) = (a[at..at + 8], b[at..at + 8])
    for k in 0..8 { most[k] = packing.larger(some_a[k] + some_b[k], most[k]) }
    at += 8
  }

  var found = F32(-1)
  for k in 0..8 { found = packing.larger(most[k], found) }
  for i in at..a.size { found = packing.larger(a[i] + b[i], found) }
  found
}

// ## The greedy start

// If the tables would cost too much, this takes pairs of spots off the piles, one from each side.
// It then aims well under the limits, since every call in a rush of long breaks would reach them.
fn Sides.shorten(edit self, most_spots: Int, most_visits: Int) -> Picks {
  most_cells = memory.for_a_draft(memory.limit()) / packing.bytes_per_cell
  most = Cost { cells: most_cells, visits: most_visits }
  var start = Picks()
  if @cost(most_spots).is_within(most) { return start }

  (second, aim) = (@price_of_a_second(), Cost { ..most, visits: most_visits / 3 })
  while not @cost(most_spots - start.size / 2).is_within(aim) {
    next_look = @room * 9 / 10
    loop {
      (led, other) = @take_pair(second) else return start
      start.extend([led, other])
      if @room <= next_look { break }
    }
  }

  start
}

// Returns about the highest price at which the pairs that are worth it would nearly fill the room.
fn Sides.price_of_a_second(self) -> F64 {
  var low = 0.0, high = 0.0
  for pile in @leaders + @others { high = max(high, F64(pile[0].worth) / F64(pile[0].seconds)) }

  for _ in 0..bisections {
    second = (low + high) / 2.0
    var trial = copy self
    while trial.take_pair(second) is not none {}
    is_filled =
      5 * trial.room <= @room or trial.best_pair(second, 2 * units.max_seconds) is not none
    if is_filled { low = second } else { high = second }
  }

  low
}

// Returns the piles of a pair that fits in `room` and is worth it at this price, with the best
// of the leader's spots that it can have.
fn Sides.best_pair(self, second: F64, room: Int) -> (Size, Size)? {
  (led, led_margin) = try best_pile(@leaders, second, room - (try @others.last())[0].seconds)
  (other, other_margin) = try best_pile(@others, second, room - @leaders[led][0].seconds)
  if led_margin + other_margin > 0.0 { (led, other) } else { none }
}

fn best_pile(piles: [Pile], second: F64, room: Int) -> (Size, F64)? {
  var best: (Size, F64)? = none
  for at, pile in piles {
    margin = F64(pile[0].worth) - second * F64(pile[0].seconds)
    if pile[0].seconds <= room and not (best is some((_, most)) and most >= margin) {
      best = (at, margin)
    }
  }

  best
}

fn Sides.take_pair(edit self, second: F64) -> (Candidate, Candidate)? {
  (led, other) = try @best_pair(second, @room)
  @room -= @leaders[led][0].seconds + @others[other][0].seconds
  (take_first(edit @leaders, led), take_first(edit @others, other))
}

fn take_first(edit piles: List<Pile>, at: Size) -> Candidate {
  first = piles[at][0]
  if piles[at].size == 1 { _ = piles.remove(at) } else { piles[at] = piles[at][1..] }
  first
}
