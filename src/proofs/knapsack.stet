// Terms and lemmas for the proofs that the knapsack stays inside its table, and picks no item
// twice.
part of knapsack

spec fn copies(items: [Item], candidate: Candidate) -> Int {
  items.count(item => item.candidate == candidate)
}

spec fn are_in(picks: [Candidate], items: [Item]) -> Bool {
  every candidate: Candidate {
    picks.count(it => it == candidate) <= copies(items, candidate)
  }
}

// The table has a column for each second, and a second row if it has any of the leader's spots.
spec fn Knapsack.has_shape(self, seconds: Int) -> Bool {
  @items.size <= max_candidates
    and 1 <= @rows <= max_candidates + 1
    and 0 < seconds < @width <= units.max_seconds + lanes
    and (@items.size + 1) * @rows * @width <= max_cells
    and every item in @items {
      item.candidate.seconds < @width and (@rows > 1 or not item.is_leader)
    }
}

spec fn Knapsack.has_table(self, seconds: Int) -> Bool {
  @has_shape(seconds) and @cells.size >= @width + (@items.size + 1) * @rows * @width
}

// No loss that the walk follows is larger, so adding a few can't overflow.
const most_loss_ever = 1 << 61

proof fn cell_is_inside(layer: Int, layers: Int, row: Int, rows: Int, width: Int) {
  require 0 <= layer <= layers, 0 <= row < rows, width > 0
  claim 0 <= layer * rows * width and width <= (row + 1) * width
  claim layer * rows * width + (row + 1) * width <= (layers + 1) * rows * width
}
