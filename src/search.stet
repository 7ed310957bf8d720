// Chooses the spots for a break, by branch and bound. The search starts from a greedy choice and
// can be stopped after any step, so there's always a best lineup so far.
import ./handicap { no_handicap }
import ./lineup { Lineup }
import ./offers { Offer }
import ./ordering { can_keep_apart, try_arrange }
import ./outlook { Contender, Outlook }
import ./units { Seconds }

// A set of contenders that fits in the break. Its rivals may still need more spots to keep them
// apart.
type Selection {
  room: Int,
  worth: Int = 0,
  adjusted_worth: Int = 0,
  picks: List<Size> = [],
  counts: List<Int>,  // The number of picks in each category.
}

fn Selection.push(edit self, at: Size, contenders: [Contender]) {
  @picks.push(at)
  @room -= contenders[at].seconds
  @worth += contenders[at].worth
  @adjusted_worth += contenders[at].adjusted_worth
  @counts[contenders[at].category] += 1
}

fn Selection.pop(edit self, contenders: [Contender]) -> Size? {
  at = try @picks.pop()
  @room += contenders[at].seconds
  @worth -= contenders[at].worth
  @adjusted_worth -= contenders[at].adjusted_worth
  @counts[contenders[at].category] -= 1
  at
}

fn Selection.can_air(self, contenders: [Contender]) -> Bool {
  @picks.all(at => can_keep_apart(@counts[contenders[at].category], @picks.size))
}

pub type Search {
  seconds: Seconds,
  offers: Frozen<List<Offer>>,
  contenders: List<Contender>,  // One for each offer.
  outlook: Frozen<Outlook>,
  toll: Int,
  best: Selection,
  trial: Selection,  // What this branch has taken of the contenders before `next`.
  next: Size = 0,
  pub readonly is_finished: Bool = false,  // No lineup is worth more than the best so far.
}

pub fn Search.new(offers: [Offer], seconds: Seconds) -> Search {
  kept = shortlist(offers, seconds)
  scoring = handicap.choose(kept, seconds)
  ranked = scoring.rank(kept).map(at => kept[at])
  var categories = Map<Text, Size>(), contenders = List<Contender>()
  for offer in ranked {
    category = categories.get_or_insert(offer.spot.category, categories.size)
    contenders.push(Contender {
      seconds: offer.spot.seconds,
      worth: offer.worth,
      adjusted_worth: scoring.adjusted_worth(offer),
      category,
    })
  }

  empty = Selection { room: seconds, counts: List.filled(categories.size, 0) }
  Search {
    seconds,
    offers: Frozen.of(ranked),
    contenders,
    outlook: Frozen.of(Outlook(contenders, seconds)),
    toll: scoring.toll,
    best: fill_greedily(empty, contenders),
    trial: empty,
  }
}

// The offers of one length that are on the shortlist so far.
type LengthCounts { total: Int = 0, largest: Int = 0, by_category: Map<Text, Int> = Map() }

// Returns the offers that the best lineup may need.
//
// Say that a break has room for n spots of some length. An offer of that length isn't needed if n
// better ones are in its own category, since one of them is free to take its place. Nor is it
// needed if n better ones are outside their largest category, since a lineup has at most one other
// category that can't take another spot.
pub fn shortlist(offers: [Offer], seconds: Seconds) -> List<Offer> {
  var kept = List<Offer>(), by_length = Map<Int, LengthCounts>()
  for at in no_handicap.rank(offers) {
    spot = offers[at].spot
    places = seconds / spot.seconds
    edit counts = by_length.get_or_insert(spot.seconds, LengthCounts {})
    if counts.total - counts.largest >= places { continue }
    edit rivals = counts.by_category.get_or_insert(spot.category, 0)
    if rivals >= places { continue }

    rivals += 1
    counts.largest = max(counts.largest, rivals)
    counts.total += 1
    kept.push(offers[at])
  }

  kept
}

// Keeps adding the first contender that fits and has no more rivals than can be kept apart.
fn fill_greedily(take start: Selection, contenders: [Contender]) -> Selection {
  var selection = start, unused = List<Size>.filled_by(contenders.size, at => at)
  loop {
    place = unused.find_where(at => {
      contenders[at].seconds <= selection.room
        and can_keep_apart(selection.counts[contenders[at].category] + 1, selection.picks.size + 1)
    }) else return selection

    selection.push(unused.remove(place), contenders)
  }
}

pub fn Search.advance(edit self, steps: Size) {
  claim @best.worth >= old @best.worth

  for _ in 0..steps {
    if @is_finished { return }
    if @next < @contenders.size and @is_promising() { @take_next() } else { @backtrack() }
  }
}

fn Search.is_promising(self) -> Bool {
  @trial.adjusted_worth + @toll + @outlook.most(@next, @trial.room) > @best.worth
}

fn Search.take_next(edit self) {
  if @contenders[@next].seconds <= @trial.room {
    @trial.push(@next, @contenders)
    if @trial.worth > @best.worth and @trial.can_air(@contenders) { @best = @trial }
  }

  @next += 1
}

// Goes on to the branch that leaves out the latest pick.
fn Search.backtrack(edit self) {
  if @trial.pop(@contenders) is some(at) { @next = at + 1 } else { @is_finished = true }
}

pub fn Search.worth(self) -> Int { @best.worth }

// Returns the best lineup so far.
pub fn Search.lineup(self) -> Lineup {
  try_arrange(@best.picks.map(at => @offers[at]), @seconds)
    else panic("the search only keeps a set that can air")
}
