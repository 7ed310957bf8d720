import random

// The plain model, which tries every set. Returns -1 if that many spots can't fit.
fn most_of_all(items: [Candidate], spots: Int?, seconds: Int) -> Int {
  var most = -1
  for mask in 0..1 << items.size {
    var chosen = List<Candidate>()
    for at, item in items {
      if (mask >> at) & 1 == 1 { chosen.push(item) }
    }

    if chosen.size != (spots else chosen.size) or chosen.sum(it => it.seconds) > seconds {
      continue
    }

    most = max(most, chosen.sum(it => it.worth))
  }

  most
}

test "each cell has the most that its spots can be worth, and unpacks to such a set" (seed: u32) {
  var rng = random.new(seed)
  items = List
    .filled_by(rng.below(9), i => Candidate {
      worth: 100 + rng.below(20),
      seconds: 1 + rng.below(4) * rng.below(6),
      number: u16(i),
      category: 0,
    })
    .sorted_by(it => (it.seconds, -it.worth))

  shape = Shape { seconds: rng.below(50), counts_spots: rng.below(2) == 1 }
  table = Packing(pile_up(items, shape.seconds), shape)
  room = rng.below(shape.seconds + 1)
  expect most_of_all(items, table.rows(), room) == -1 or not shape.counts_spots
  for spots in 0..table.rows() {
    most = most_of_all(items, if shape.counts_spots { spots } else { none }, room)
    expect (table.row(spots)[room] < 0.0) == (most < 0)
    if most < 0 { continue }

    var picks = List<Candidate>()
    table.unpack(spots, room, edit picks)
    expect table.row(spots)[room] == F32(most) and picks.sum(it => it.worth) == most
    expect picks.sum(it => it.seconds) <= room and (picks.size == spots or not shape.counts_spots)
    expect Set.of(picks.map(it => it.number)).size == picks.size
  }
}
