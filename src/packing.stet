// A table of the most that each number of spots can be worth in each number of seconds, if rivals
// could be side by side. Of two spots with the same length, a best set never has just the poorer,
// so the table only has to choose how many to take from each pile.
//
// Its cells are floats, so it may not tell apart two sets that differ by a millionth.
import ./prices { Candidate }
import ./units

// Offers of one length, with the most worth first. It's never empty.
pub type Pile = [Candidate]

pub const bytes_per_cell = 4  // Each is an F32.

const lanes = 16
const impossible = -F32.infinity()

// Returns the piles, longest first, with just the offers that fit. `candidates` has to be in
// order of length, and then of worth.
pub fn pile_up(
  candidates: [Candidate],
  seconds: Int,
  most_spots: Int = units.max_seconds,
) -> List<Pile> {
  var piles = List<Pile>(), end = candidates.size
  while end > 0 {
    length = candidates[end - 1].seconds
    start = candidates[..end].partition_point(it => it.seconds < length)
    pile = candidates[start..end].first_items(min(seconds / length, most_spots))
    if not pile.is_empty() { piles.push(pile) }
    end = start
  }

  piles
}

// What a table has to hold. It has a row for each number of spots, or else one for any number.
pub data Shape { seconds: Int, most_spots: Int = units.max_seconds, counts_spots: Bool = true }

// Returns how many rows on a set is after it takes this many more spots.
fn Shape.rows_for(self, spots: Int) -> Int {
  if @counts_spots { spots } else { 0 }
}

fn Shape.width(self) -> Size { @seconds + lanes }

fn Shape.rows_after(self, rows: Int, pile: Pile) -> Int {
  min(rows + @rows_for(pile.size), min(@seconds / pile[0].seconds, @most_spots) + 1)
}

// How many cells a table has, and about how many vectors of them are visited to make it.
pub data Cost { cells: Int, visits: Int }

pub fn Cost.is_within(self, most: Cost) -> Bool { @cells <= most.cells and @visits <= most.visits }

pub fn Shape.cost(self, piles: [Pile]) -> Cost {
  var rows = 1, cells = 0, visits = 0
  for pile in piles {
    visits += rows * (pile.size + 1) * (4 + @width() / lanes) / 3
    rows = @rows_after(rows, pile)
    cells += rows * @width()
  }

  Cost { cells, visits: visits + cells / lanes }
}

pub type Packing {
  shape: Shape,
  piles: [Pile],
  layers: List<List<F32>>,  // For no piles, and then for each one more.
}

pub fn Packing.new(piles: [Pile], shape: Shape) -> Packing {
  var layers: List<List<F32>> = [List.filled(shape.width(), F32(0))], shortest = 0
  for pile in piles {
    layers.push(add_pile(layers[layers.size - 1], shortest, pile, shape))
    shortest = pile[0].seconds
  }

  Packing { shape, piles, layers }
}

// None of the spots so far is under `shortest` seconds, so a row's first cells can be skipped.
simd fn add_pile(before: [F32], shortest: Int, pile: Pile, shape: Shape) -> List<F32> {
  (width, length, step) = (shape.width(), pile[0].seconds, shape.rows_for(1))
  rows = shape.rows_after(before.size / width, pile)
  var after = List<F32>()
  after.reserve(rows * width)
  after.extend(before)
  after.grow_to(rows * width, impossible)
  for row in 0..before.size / width {
    var worth = F32(0), to_row = row, column = row * shortest
    from = before[row * width + column..(row + 1) * width]
    for candidate in pile {
      (worth, to_row, column) = (worth + F32(candidate.worth), to_row + step, column + length)
      if column > shape.seconds or to_row >= rows { break }
      raise(edit after[to_row * width + column..(to_row + 1) * width], from, worth)
    }
  }

  after
}

// A row ends with padding, so this can leave out its last few cells.
inline fn raise(edit cells: [F32], from: [F32], worth: F32) {
  require cells.size <= from.size

  var at: Size = 0
  while at + lanes <= cells.size {
    (kept, rest) = (cells[at..at + lanes], from[at..at + lanes])
    var most = [F32(0); lanes]
    for k in 0..lanes { most[k] = larger(rest[k] + worth, kept[k]) }
    for k in 0..lanes { cells[at + k] = most[k] }
    at += lanes
  }
}

pub inline fn larger(a: F32, b: F32) -> F32 {
  if a > b { a } else { b }
}

pub fn Packing.rows(self) -> Size { @layers[@piles.size].size / @shape.width() }

// Returns the most worth for each number of seconds, which is below 0 if that many spots can't fit.
pub fn Packing.row(self, spots: Size) -> [F32] {
  from self

  @layers[@piles.size][spots * @shape.width()..][..@shape.seconds + 1]
}

// Adds the spots behind one cell to `picks`.
pub fn Packing.unpack(self, spots: Size, seconds: Int, edit picks: List<Candidate>) {
  width = @shape.width()
  var row: Int = spots, room = seconds
  for at, pile in reverse @piles {
    (before, length) = (@layers[at], pile[0].seconds)
    var most = before.get(row * width + room) else impossible, best_count = 0, worth = F32(0)
    for done, candidate in pile {
      (from_row, rest) = (row - @shape.rows_for(done + 1), room - (done + 1) * length)
      if from_row < 0 or rest < 0 { break }
      worth += F32(candidate.worth)
      total = (before.get(from_row * width + rest) else continue) + worth
      if total > most { (most, best_count) = (total, done + 1) }
    }

    picks.extend(pile[..best_count])
    (row, room) = (row - @shape.rows_for(best_count), room - best_count * length)
  }
}
