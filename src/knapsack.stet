// Finds the best set among a few candidates, by dynamic programming. A table gives the least loss
// for each amount of room, while keeping apart the rivals of the leading category. A walk back
// through the table then finds the best set whose other rivals can be kept apart too.
//
// A set's *loss* is how far its worth is below the ceiling (see prices.stet). Only small losses
// matter, so a cell needs just 16 bits. Cells are rounded down, and the walk is exact.
import ./ordering { can_keep_apart }

part proofs/knapsack

import ./offers { Amount }
import ./prices { Candidate, Prices, Slack }
import ./units { Seconds }

pub const max_candidates = 400

const lanes = 32
const max_cells = 1 << 20
const max_steps = 20_000
const first_reach = 32        // In cells' units. It allows for their rounding.
const hopeless: u16 = 0xffff  // This stands for any loss that's as large or larger.

pub data Best {
  picks: List<Candidate> = [],
  worth: Int = 0,
  is_tied: Bool = false,  // Another set is worth as much.
}

// The picks fit in the break, their rivals can be kept apart, and `worth` is theirs.
pub spec fn Best.can_air(self, seconds: Int) -> Bool {
  @picks.sum(pick => pick.seconds) <= seconds
    and @worth == @picks.sum(pick => pick.worth)
    and every category: u16 { not is_crowded(@picks, category) }
}

spec fn is_crowded(picks: [Candidate], category: u16) -> Bool {
  2 * picks.count(pick => pick.category == category) > picks.size + 1
}

// Each pick is one of the candidates, and none is picked twice.
pub spec fn are_among(picks: [Candidate], candidates: [Candidate]) -> Bool {
  every candidate: Candidate {
    picks.count(it => it == candidate) <= candidates.count(it => it == candidate)
  }
}

// A candidate, and what it costs to take it or to leave it out.
data Item { candidate: Candidate, is_leader: Bool, taking: Taking, leaving: Leaving }

type Taking = Int where 0 <= it <= 601 * 400 * units.max_price
type Leaving = Int where 0 <= it <= max_leaving

const max_leaving = 800 * units.max_price

// Its lists are kept from one call to the next, so that it seldom allocates.
pub type Knapsack {
  items: List<Item> = [],  // The leader's come last.
  toll: Amount = 0,
  unit_bits: UnitBits = 0,
  rows: Size = 0,
  width: Size = 0,

  // There's a row of padding, and then a layer for each count of items. Row r and column s are for
  // the sets that fit in s seconds, and have spots enough to part r more of the leader's.
  cells: List<u16> = [],
  columns: List<u16> = [],  // The column of each cell in a layer.

  trial: List<Candidate> = [],
  most_loss: Int = 0,  // A set that loses more is of no interest.
  pub readonly ceiling: Slack = 0,
  pub readonly best: Best = Best {},
  pub readonly steps: Int = 0,
  pub readonly crowding: u16? = none,  // Another category, whose rivals spoiled a set in the walk.
}

type UnitBits = Int where 0 <= it <= 45

pub fn Knapsack.new() -> Knapsack { Knapsack {} }

// Returns false if this would take too long. Otherwise `best` is the best set, provided that it
// loses no more than `slack`. If it loses more, `best` is some set that can air.
//
// The candidates have to fit in the break, and be in order of length.
pub fn Knapsack.solve(
  edit self,
  candidates: [Candidate],
  prices: Prices,
  slack: Slack,
  seconds: Seconds,
) -> Bool {
  require candidates.size <= max_candidates
  proved require every candidate in candidates { candidate.seconds <= seconds }
  claim never panics except ["deep recursion"]

  // However good or bad the table is, the set that it leads to can air.
  claim @best.can_air(seconds) and are_among(@best.picks, candidates)

  @trial.clear()
  (@toll, @steps, @crowding, @unit_bits) = (prices.toll, 0, none, 0)
  @best.picks.clear()
  (@best.worth, @best.is_tied) = (0, false)
  @ceiling = prices.ceiling(candidates, seconds)
  @rows = @set_items(candidates, prices, seconds) + 1
  @width = (seconds + 1).round_up(lanes)
  if (@items.size + 1) * @rows * @width > max_cells { return false }

  while slack >> @unit_bits >= 1 << 14 { @unit_bits += 1 }
  @fill_table(prices.second)

  // The table's least loss is nearly always the answer, so the walk looks close to that first.
  least = Int(@cells[@items.size * @rows * @width + @width + seconds])
  var reach = first_reach
  loop {
    // Each walk puts back all that it tried, and only replaces the best set with one that can air.
    invariant @trial.is_empty() and @best.can_air(seconds) and are_in(@best.picks, @items)

    @most_loss = min(least + reach, Int(hopeless - 1)) << @unit_bits
    @walk(@items.size, 0, seconds, 0)
    if @steps > max_steps { return false }
    if @best.worth > 0 or least + reach >= Int(hopeless) { return true }
    reach *= 4
  }
}

// Returns how many of the leader's spots can fit, with others between them.
fn Knapsack.set_items(
  edit self,
  candidates: [Candidate],
  prices: Prices,
  seconds: Seconds,
) -> Size {
  proved require every candidate in candidates { candidate.seconds <= seconds }
  require candidates.size <= max_candidates
  claim never panics
  claim @items.size == candidates.size and result <= candidates.size
  claim every item in @items {
    item.candidate.seconds <= seconds and (result > 0 or not item.is_leader)
  }

  claim every candidate: Candidate {
    copies(@items, candidate) == candidates.count(it => it == candidate)
  }

  others = candidates.count(candidate => not prices.is_leader(candidate))
  blank = Item {
    candidate: candidates.first() else Candidate.blank(),
    is_leader: false,
    taking: 0,
    leaving: 0,
  }

  @items.truncate(candidates.size)
  @items.grow_to(candidates.size, blank)
  var next_other = 0, next_leader = others
  for done, candidate in candidates {
    invariant @items.size == candidates.size
    invariant next_other == candidates[..done].count(it => not prices.is_leader(it))
    invariant next_leader == others + done - next_other
    invariant next_other <= others <= next_leader <= candidates.size
    invariant every i in 0..next_other {
      not @items[i].is_leader and @items[i].candidate.seconds <= seconds
    }

    invariant every i in others..next_leader { @items[i].candidate.seconds <= seconds }
    invariant every one: Candidate {
      copies(@items[..next_other], one) + copies(@items[others..next_leader], one)
        == candidates[..done].count(it => it == one)
    }

    (margin, is_leader) = (prices.margin(candidate), prices.is_leader(candidate))
    at = if is_leader { next_leader } else { next_other }
    @items[at] = Item { candidate, is_leader, taking: max(-margin, 0), leaving: max(margin, 0) }
    next_leader += Int(is_leader)
    next_other += Int(not is_leader)
  }

  var room: Int = seconds
  for count, item in @items[others..] {
    invariant 0 <= room <= seconds and (count > 0 or room == seconds)

    if count > others { return count }
    room -= item.candidate.seconds
    if count > 0 { room -= @items[count - 1].candidate.seconds }
    if room < 0 { return count }
  }

  @items.size - others
}

// ## The table

fn to_cell(loss: Int, unit_bits: UnitBits) -> u16 { u16(min(loss >> unit_bits, Int(hopeless))) }

simd fn Knapsack.fill_table(edit self, second: Amount) {
  proved require @has_shape(1)
  claim never panics
  claim @has_table(1)

  (width, size, bits) = (@width, @rows * @width, @unit_bits)
  @cells.grow_to(width + (@items.size + 1) * size, hopeless)
  if @columns.get(width - 1) != u16(width - 1) or @columns.get(width) != 0 { @columns.clear() }
  while @columns.size <= size { @columns.push(u16(@columns.size % width)) }

  // With no spots, every second is lost. So is a toll, unless one of the leader's is still to come.
  @cells[width..width + size].fill(hopeless)
  for row in 0..min(@rows, 2) {
    for room in 0..width {
      cell = to_cell(second * room + (1 - row) * @toll, bits)
      if cell == hopeless { break }
      @cells[(row + 1) * width + room] = cell
    }
  }

  for n, item in @items {
    end = width + (n + 1) * size
    step = Step {
      seconds: item.candidate.seconds,
      taking: to_cell(item.taking, bits),
      leaving: to_cell(item.leaving, bits),
      columns: @columns,
    }

    if item.is_leader {
      step.add_leader(edit @cells[end..], @cells[..end], size, width)
    } else {
      step.add_other(
        edit @cells[end..],
        @cells[..end],
        size,
        width,
        to_cell(item.taking + @toll, bits),
      )
    }
  }
}

// One item, as the table sees it.
type Step { seconds: Seconds, taking: u16, leaving: u16, columns: [u16] }

// A leader's spot needs another to part it, and the last row has no place for one.
inline fn Step.add_leader(self, edit layer: [u16], earlier: [u16], size: Size, width: Size) {
  without = earlier[earlier.size - size..]
  beside = earlier[earlier.size - size + width - @seconds..]
  @choose(edit layer[..size - width], without, beside, @taking)
  @choose(edit layer[size - width..size], without[size - width..], beside, hopeless)
}

// In the first row there's nothing for the spot to part, so its toll is lost.
inline fn Step.add_other(
  self,
  edit layer: [u16],
  earlier: [u16],
  size: Size,
  width: Size,
  taking_spare: u16,
) {
  without = earlier[earlier.size - size..]
  beside = earlier[earlier.size - size - @seconds..]
  @choose(edit layer[..width], without, beside, taking_spare)
  @choose(edit layer[width..size], without[width..], beside, @taking)
}

// Gives each cell the better of leaving the item out, and adding it to what fits beside it.
inline fn Step.choose(self, edit out: [u16], without: [u16], beside: [u16], taking: u16) {
  require out.size <= without.size, out.size <= beside.size, out.size <= @columns.size

  (columns, length, leaving) = (@columns, u16(@seconds), @leaving)
  var at: Size = 0
  while at + lanes <= out.size {
    (rooms, rest, kept) = (columns[at..at + lanes], beside[at..at + lanes], without[at..at + lanes])
    var least = [hopeless; lanes]
    for k in 0..lanes {
      // These sums stop at `hopeless`. Written this way, they stay in 16-bit lanes.
      fitted = min(rest[k], hopeless - taking) + taking
      left = min(kept[k], hopeless - leaving) + leaving
      least[k] = min(if rooms[k] >= length { fitted } else { hopeless }, left)
    }

    for k in 0..lanes { out[at + k] = least[k] }
    at += lanes
  }
}

// ## The walk

// Tries each way to add to the trial from the first `count` items, unless it would lose too much.
fn Knapsack.walk(edit self, count: Size, row: Size, room: Int, loss_so_far: Int) {
  decreases count
  proved require count <= @items.size, room >= 0, are_in(@trial, @items[count..])
  proved require @has_table(1), row < @rows, room < @width, @trial.size + count <= @items.size
  proved require 0 <= @steps <= max_steps + max_candidates,
    0 <= loss_so_far <= most_loss_ever,
    @most_loss <= most_loss_ever
  claim never panics except ["deep recursion"]
  claim 0 <= @steps <= max_steps + 2 * max_candidates and @most_loss <= old @most_loss
  spec seconds = room + (old @trial).sum(pick => pick.seconds)
  claim @trial == old @trial and @items == old @items
  claim if (old @best).can_air(seconds) { @best.can_air(seconds) }
  claim if are_in((old @best).picks, @items) { are_in(@best.picks, @items) }

  var loss = loss_so_far, left = count
  while @steps <= max_steps {
    invariant @trial == old @trial and @items == old @items
    invariant left <= count and are_in(@trial, @items[left..])
    invariant @has_table(1)
      and 0 <= @steps <= max_steps + 2 * max_candidates
      and @most_loss <= old @most_loss
    invariant 0 <= loss <= loss_so_far + (count - left) * max_leaving
    invariant if (old @best).can_air(seconds) { @best.can_air(seconds) }
    invariant if are_in((old @best).picks, @items) { are_in(@best.picks, @items) }

    before = left
    choice = @next_choice(edit left, row, room, edit loss)
    @steps += before - left
    (next_row, taken) = choice else return @judge_trial()
    candidate = @items[left].candidate
    @trial.push(candidate)

    // allow(deep-input): it goes one deeper for each spot, and a break has 600 at most
    @walk(left, next_row, room - candidate.seconds, taken)
    @trial.pop()
    proof cell_is_inside(left, @items.size, row, @rows, @width)
    if loss + @loss_at((left * @rows + row + 1) * @width + room) > @most_loss { return }
  }
}

fn Knapsack.loss_at(self, cell: Int) -> Int { Int(@cells[cell]) << @unit_bits }

// Leaves items out, up to and including one that's worth trying. Returns the row and the loss that
// taking that one would lead to.
inline fn Knapsack.next_choice(
  self,
  edit left: Size,
  row: Size,
  room: Int,
  edit loss: Int,
) -> (Size, Int)? {
  proved require @has_table(1), left <= @items.size, row < @rows, 0 <= room < @width
  proved require 0 <= loss <= most_loss_ever + (max_candidates - left) * max_leaving
  claim never panics
  claim old loss <= loss <= old loss + (old left - left) * max_leaving
  claim if result is some((next_row, taken)) { next_row < @rows and 0 <= taken <= @most_loss }
  claim left <= old left and (result is none or left < old left)
  claim if result is not none {
    left < @items.size and @items[left].candidate.seconds <= room
  }

  size = @rows * @width
  var cell = left * size + (row + 1) * @width + room
  while left > 0 {
    invariant left <= old left and cell == left * size + (row + 1) * @width + room
    invariant old loss <= loss <= old loss + (old left - left) * max_leaving

    left -= 1
    cell -= size
    item = @items[left]
    rows_on = if item.is_leader { 1 } else if row > 0 { -1 } else { 0 }
    taken = loss + item.taking + if rows_on == 0 { @toll } else { 0 }
    loss += item.leaving
    seconds = item.candidate.seconds
    if seconds > room or row + rows_on == @rows { continue }
    if taken + @loss_at(cell + rows_on * @width - seconds) <= @most_loss {
      return (row + rows_on, taken)
    }
  }

  none
}

fn Knapsack.judge_trial(edit self) {
  proved require @trial.size <= max_candidates, 0 <= @steps <= max_steps + max_candidates
  claim never panics
  claim @steps == old @steps + @trial.size and @most_loss <= old @most_loss
  claim (@best.picks == old @best.picks and @best.worth == old @best.worth)
    or (@best.picks == @trial and @best.can_air(@trial.sum(pick => pick.seconds)))

  @steps += @trial.size
  worth = @trial.sum(pick => pick.worth)
  if @ceiling - worth > @most_loss or @trial.is_empty() { return }
  if find_crowding(@trial) is some(category) {
    @crowding = category
    return
  }

  @best.is_tied = worth == @best.worth
  @most_loss = @ceiling - worth - Int(@best.is_tied)
  if @best.is_tied { return }
  @best.worth = worth
  @best.picks.clear()
  @best.picks.extend(@trial)
}

// Returns the category whose rivals can't be kept apart. It would have over half of the picks, so
// it's the one that's left when unlike picks cancel out.
pub fn find_crowding(picks: [Candidate]) -> u16? {
  claim every category: u16 { is_crowded(picks, category) == (result == category) }

  var left_over: u16 = 0, lead = 0
  for at, pick in picks {
    invariant 0 <= lead <= at
    invariant every category: u16 {
      2 * picks[..at].count(it => it.category == category)
        <= at + if category == left_over { lead } else { -lead }
    }

    if lead == 0 { left_over = pick.category }
    lead += if pick.category == left_over { 1 } else { -1 }
  }

  if can_keep_apart(picks.count(pick => pick.category == left_over), picks.size) {
    none
  } else {
    left_over
  }
}
