// Chooses the spots for a break, by branch and bound. The search starts from a greedy choice and
// can be stopped after any step, so there's always a best lineup so far.
import ./ceiling { Ceiling, Item }
import ./handicap { no_handicap }
import ./lineup { Lineup }
import ./offers { Offer }
import ./ordering { can_keep_apart, try_arrange }
import ./units { Seconds }

// A set of items that fits in the break. Its rivals may still need more spots to keep them apart.
type Selection {
  room: Int,
  worth: Int = 0,
  adjusted_worth: Int = 0,
  picks: List<Size> = [],
  counts: List<Int>,  // The number of picks in each category.
}

fn Selection.push(edit self, at: Size, items: [Item]) {
  @picks.push(at)
  @room -= items[at].seconds
  @worth += items[at].worth
  @adjusted_worth += items[at].adjusted_worth
  @counts[items[at].category] += 1
}

fn Selection.pop(edit self, items: [Item]) -> Size? {
  at = try @picks.pop()
  @room += items[at].seconds
  @worth -= items[at].worth
  @adjusted_worth -= items[at].adjusted_worth
  @counts[items[at].category] -= 1
  at
}

fn Selection.can_air(self, items: [Item]) -> Bool {
  @picks.all(at => can_keep_apart(@counts[items[at].category], @picks.size))
}

pub type Search {
  seconds: Seconds,
  offers: Frozen<List<Offer>>,
  items: List<Item>,  // One for each offer.
  ceiling: Frozen<Ceiling>,
  toll: Int,
  best: Selection,
  trial: Selection,  // What this branch has taken of the items before `next`.
  next: Size = 0,
  pub readonly is_finished: Bool = false,  // No lineup is worth more than the best so far.
}

pub fn Search.new(offers: [Offer], seconds: Seconds) -> Search {
  kept = shortlist(offers, seconds)
  scoring = handicap.choose(kept, seconds)
  ranked = scoring.rank(kept).map(at => kept[at])
  var categories = Map<Text, Size>(), items = List<Item>()
  for offer in ranked {
    category = categories.get_or_insert(offer.spot.category, categories.size)
    items.push(Item {
      seconds: offer.spot.seconds,
      worth: offer.worth,
      adjusted_worth: scoring.adjusted_worth(offer),
      category,
    })
  }

  empty = Selection { room: seconds, counts: List.filled(categories.size, 0) }
  Search {
    seconds,
    offers: Frozen.of(ranked),
    items,
    ceiling: Frozen.of(Ceiling(items, seconds)),
    toll: scoring.toll,
    best: fill_greedily(empty, items),
    trial: empty,
  }
}

// The offers of one length that are on the shortlist so far.
type Shelf { total: Int = 0, largest: Int = 0, by_category: Map<Text, Int> = Map() }

// Returns the offers that the best lineup may need.
//
// Say that a break has room for n spots of some length. An offer of that length isn't needed if n
// better ones are in its own category, since one of them is free to take its place. Nor is it
// needed if n better ones are outside their largest category, since a lineup has at most one other
// category that can't take another spot.
pub fn shortlist(offers: [Offer], seconds: Seconds) -> List<Offer> {
  var kept = List<Offer>(), shelves = Map<Int, Shelf>()
  for at in no_handicap.rank(offers) {
    spot = offers[at].spot
    places = seconds / spot.seconds
    edit shelf = shelves.get_or_insert(spot.seconds, Shelf {})
    if shelf.total - shelf.largest >= places { continue }
    edit rivals = shelf.by_category.get_or_insert(spot.category, 0)
    if rivals >= places { continue }

    rivals += 1
    shelf.largest = max(shelf.largest, rivals)
    shelf.total += 1
    kept.push(offers[at])
  }

  kept
}

// Keeps adding the first item that fits and has no more rivals than can be kept apart.
fn fill_greedily(take start: Selection, items: [Item]) -> Selection {
  var selection = start, unused = List<Size>.filled_by(items.size, at => at)
  loop {
    place = unused.find_where(at => {
      items[at].seconds <= selection.room
        and can_keep_apart(selection.counts[items[at].category] + 1, selection.picks.size + 1)
    }) else return selection

    selection.push(unused.remove(place), items)
  }
}

pub fn Search.advance(edit self, steps: Size) {
  claim @best.worth >= old @best.worth

  for _ in 0..steps {
    if @is_finished { return }
    if @next < @items.size and @is_promising() { @take_next() } else { @backtrack() }
  }
}

fn Search.is_promising(self) -> Bool {
  @trial.adjusted_worth + @toll + @ceiling.most(@next, @trial.room) > @best.worth
}

fn Search.take_next(edit self) {
  if @items[@next].seconds <= @trial.room {
    @trial.push(@next, @items)
    if @trial.worth > @best.worth and @trial.can_air(@items) { @best = @trial }
  }

  @next += 1
}

// Goes on to the branch that leaves out the latest pick.
fn Search.backtrack(edit self) {
  if @trial.pop(@items) is some(at) { @next = at + 1 } else { @is_finished = true }
}

pub fn Search.worth(self) -> Int { @best.worth }

// Returns the best lineup so far.
pub fn Search.lineup(self) -> Lineup {
  try_arrange(@best.picks.map(at => @offers[at]), @seconds)
    else panic("the search only keeps a set that can air")
}
