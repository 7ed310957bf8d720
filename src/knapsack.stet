// Finds the best set among a few candidates, by dynamic programming. A table gives the most worth
// for each amount of room, while keeping apart the rivals of one category, the *leader*. A walk
// back through the table then finds the best set whose other rivals can be kept apart too.
import ./ordering { can_keep_apart }
import ./shelves { Candidate }
import ./units { Seconds }

const lanes = 16
const max_cells = 1 << 19
const max_steps = 20_000
const impossible = -F32.infinity()

// Cells count worth in units that are rounded up, and large enough that an F32 adds them exactly.
const exact_bits = 23

pub data Best {
  picks: List<Candidate> = [],
  worth: Int = 0,
  is_tied: Bool = false,  // Another set is worth as much.
}

// Its lists are kept from one call to the next, so that it seldom allocates.
pub type Knapsack {
  items: List<Candidate> = [],  // The leader's come last.
  leader: u16 = 0,
  unit_bits: Int = 0,
  width: Size = 0,
  layer_size: Size = 0,

  // Layer n is for the first n items. In it, row r and column s have the most worth that fits in s
  // seconds, and has spots enough to part r more of the leader's. There's a row of padding first.
  cells: List<F32> = [],
  columns: List<F32> = [],  // The column of each cell in a layer.

  trial: List<Candidate> = [],
  least_units: F32 = 0.0,  // A set with fewer can't match the best so far.
  pub readonly best: Best = Best {},
  pub readonly steps: Int = 0,
  pub readonly crowding: u16? = none,  // A category that spoiled some set in the walk.
}

pub fn Knapsack.new() -> Knapsack { Knapsack {} }

// Sets `best`, and returns true. Returns false if that would take too long. The candidates have to
// fit in the break, and be in order of length.
pub fn Knapsack.solve(edit self, candidates: [Candidate], leader: u16, seconds: Seconds) -> Bool {
  (@leader, @steps, @crowding, @least_units) = (leader, 0, none, 0.0)
  @best.picks.clear()
  (@best.worth, @best.is_tied) = (0, false)
  @items.clear()
  for item in candidates {
    if item.category != leader { @items.push(item) }
  }

  others = @items.size
  for item in candidates {
    if item.category == leader { @items.push(item) }
  }

  rows = max(most_leaders(@items[others..], @items[..others], seconds), 1) + 1
  @width = (seconds + 1).round_up(lanes)
  @layer_size = rows * @width
  if (@items.size + 1) * @layer_size > max_cells { return false }

  @unit_bits = 0
  total = @items.sum(item => item.worth)
  while total >> @unit_bits >= 1 << exact_bits { @unit_bits += 1 }
  @fill_table()
  @walk(@items.size, 0, seconds, 0, 0.0)
  @steps <= max_steps
}

// Returns how many of the leader's spots can fit, with others between them.
fn most_leaders(leaders: [Candidate], others: [Candidate], seconds: Seconds) -> Int {
  var room: Int = seconds
  for count, item in leaders {
    room -= item.seconds
    if count > 0 { room -= (others.get(count - 1) else return count).seconds }
    if room < 0 { return count }
  }

  leaders.size
}

fn units_of(worth: Int, unit_bits: Int) -> F32 { F32(-(-worth >> unit_bits)) }

simd fn Knapsack.fill_table(edit self) {
  (width, size) = (@width, @layer_size)
  @cells.grow_to(width + (@items.size + 1) * size, 0.0)
  if @columns.get(width - 1) != F32(width - 1) or @columns.get(width) != 0.0 { @columns.clear() }
  while @columns.size < size { @columns.push(F32(@columns.size % width)) }

  // With no other spots, there's a place for just one of the leader's.
  @cells[..3 * width].fill(0.0)
  @cells[3 * width..width + size].fill(impossible)

  for n, item in @items {
    end = width + (n + 1) * size
    step = Step {
      seconds: item.seconds,
      units: units_of(item.worth, @unit_bits),
      columns: @columns,
    }

    step.add_layer(edit @cells[end..], @cells[..end], size, width, item.category == @leader)
  }
}

// One item, as the table sees it.
type Step { seconds: Seconds, units: F32, columns: [F32] }

// A leader's spot uses up a spot that parts it, and any other spot gives one.
inline fn Step.add_layer(
  self,
  edit layer: [F32],
  earlier: [F32],
  size: Size,
  width: Size,
  is_leader: Bool,
) {
  without = earlier[earlier.size - size..]
  shifted = earlier[earlier.size - size - @seconds..]
  if is_leader {
    @choose(edit layer[..size - width], without, shifted[width..])
    layer[size - width..size].copy_from(without[size - width..])
  } else {
    @choose(edit layer[..width], without, shifted)
    @choose(edit layer[width..size], without[width..], shifted)
  }
}

// Gives each cell the better of leaving the item out, and adding it to what fits beside it.
inline fn Step.choose(self, edit out: [F32], without: [F32], beside: [F32]) {
  require out.size <= without.size, out.size <= beside.size, out.size <= @columns.size

  columns = @columns
  length = F32(@seconds)
  var at: Size = 0
  while at + lanes <= out.size {
    var best = [F32(0); lanes]
    for k in 0..lanes {
      taken = if columns[at + k] >= length { beside[at + k] + @units } else { impossible }
      best[k] = if taken > without[at + k] { taken } else { without[at + k] }
    }

    for k in 0..lanes { out[at + k] = best[k] }
    at += lanes
  }
}

fn Knapsack.cell(self, layer: Int, row: Int, room: Int) -> F32 {
  @cells[layer * @layer_size + (row + 1) * @width + room]
}

// Tries each way to add to the trial from the first `count` items, the most promising first.
fn Knapsack.walk(edit self, count: Int, row: Int, room: Int, worth: Int, units: F32) {
  for n in reverse 0..count {
    @steps += 1
    if @steps > max_steps or units + @cell(n + 1, row, room) < @least_units { return }

    item = @items[n]
    next_row = if item.category == @leader { row + 1 } else { max(row - 1, 0) }
    if item.seconds > room or (next_row + 1) * @width > @layer_size { continue }
    gained = units + units_of(item.worth, @unit_bits)
    promise = gained + @cell(n, next_row, room - item.seconds)
    if promise < @least_units { continue }

    is_better_without = promise < units + @cell(n, row, room)
    if is_better_without { @walk(n, row, room, worth, units) }
    @trial.push(item)
    @walk(n, next_row, room - item.seconds, worth + item.worth, gained)
    @trial.pop()
    if is_better_without { return }
  }

  @judge_trial(worth)
}

fn Knapsack.judge_trial(edit self, worth: Int) {
  if worth < @best.worth or @trial.is_empty() { return }
  for item in @trial {
    if can_keep_apart(@trial.count(other => other.category == item.category), @trial.size) {
      continue
    }

    if item.category != @leader { @crowding = item.category }
    return
  }

  @best.is_tied = worth == @best.worth
  @least_units = units_of(worth + Int(@best.is_tied), @unit_bits)
  if @best.is_tied { return }
  @best.worth = worth
  @best.picks.clear()
  @best.picks.extend(@trial)
}
