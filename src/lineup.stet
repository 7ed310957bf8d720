// The spots of one break, in the order that they air. Other modules can't write its fields, so no
// planner can make one that breaks these rules.
import server/store
import ./rejection { Rejection }
import ./units { Name, Seconds }

pub data Spot { campaign: Name, category: Name, seconds: Seconds }

pub type Lineup { pub readonly seconds: Seconds, pub readonly spots: List<Spot> = [] }
  // **Length.** The spots never run over the break.
  claim @spots.sum(spot => spot.seconds) <= @seconds

  // **Rivals.** Neighbors are never in the same category.
  claim every at in 1..@spots.size { @spots[at - 1].category != @spots[at].category }

  // Viewers don't see one campaign twice in a break.
  // allow(slow-guard): a break has 600 spots at most
  claim every at in 0..@spots.size {
    every earlier in 0..at { @spots[earlier].campaign != @spots[at].campaign }
  }

pub Lineup is store.Row

// Returns a lineup that's all filler.
pub fn Lineup.new(seconds: Seconds) -> Lineup { Lineup { seconds } }

// Returns the seconds of filler that follow the last spot.
pub fn Lineup.filler(self) -> Int {
  claim result >= 0 and @spots.sum(spot => spot.seconds) + result == @seconds

  @seconds - @spots.sum(spot => spot.seconds)
}

// Puts a spot at the end, or returns false if it can't go there.
pub fn Lineup.add(edit self, take spot: Spot) -> Bool {
  claim @seconds == old @seconds
  claim @spots == if result { old @spots + [old spot] } else { old @spots }

  // It only refuses a spot that would break one of the rules.
  claim result
    == ((old @spots).sum(it => it.seconds) + old spot.seconds <= @seconds
      and (old @spots).last()?.category != old spot.category
      and every other in old @spots { other.campaign != old spot.campaign })

  if spot.seconds > @filler() { return false }
  if @spots.last() is some(last) and last.category == spot.category { return false }
  if @spots.any(other => other.campaign == spot.campaign) { return false }
  @spots.push(spot)
  true
}

pub spec fn Lineup.spots_without(self, name: Name) -> [Spot] {
  @spots.filter(spot => spot.campaign != name)
}

// The campaign has a spot, and it isn't between two rivals.
pub spec fn Lineup.may_skip(self, name: Name) -> Bool {
  @spots.any(spot => spot.campaign == name) and every at in 1..@spots.size - 1 {
    if @spots[at].campaign == name { @spots[at - 1].category != @spots[at + 1].category }
  }
}

// Takes a campaign's spot out and returns it. The later spots move up.
pub fn Lineup.skip(edit self, name: Name) -> Spot {
  claim succeeds == (old self).may_skip(name)
  claim if succeeds {
    result.campaign == name
      and @seconds == old @seconds
      and @spots == (old self).spots_without(name)
      and @filler() == (old self).filler() + result.seconds
  } else {
    identical(self, old self)
  }

  at = @spots.find_where(spot => spot.campaign == name) else fail Rejection.missing
  if 0 < at < @spots.size - 1 and @spots[at - 1].category == @spots[at + 1].category {
    fail Rejection.rivals
  }

  @spots.remove(at)
}

// Returns how many spots had finished when the break had played for that long.
pub fn Lineup.completed(self, played_ms: Size) -> Size {
  claim result <= @spots.size

  // **Completion.** Every spot that's counted played to its end, and the next one didn't.
  claim 1000 * @spots[..result].sum(spot => spot.seconds) <= played_ms
  claim if result < @spots.size {
    1000 * @spots[..result + 1].sum(spot => spot.seconds) > played_ms
  }

  var end_ms = 0
  for at, spot in @spots {
    end_ms += 1000 * spot.seconds
    if end_ms > played_ms { return at }
  }

  @spots.size
}
