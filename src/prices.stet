// Prices show which offers a break's best lineup may need.
//
// Put a price on each second of the break, and a toll on the spots of the leading category, which
// is paid to the spots that part them (see handicap.stet). An offer's *margin* is its worth at
// those prices. No lineup is worth more than the *ceiling*: the price of the break, one toll, and
// all the margins over 0. One that has an offer with a margin below 0 is at least that far short of
// it.
//
// That holds for any prices and any leader, so a poor guess at them only costs time.
import ./offers { Amount }
import ./units { Seconds }

// An offer, in numbers. `number` leads back to the offer: from the shelves it's the campaign's
// position in the ledger, and in `draft.of_offers` it's the offer's position in that list.
pub data Candidate { worth: Amount, seconds: Seconds, number: u16, category: u16 }

pub fn Candidate.blank() -> Candidate { Candidate { worth: 0, seconds: 1, number: 0, category: 0 } }

// The margins of this many candidates can be added up without overflow.
pub const max_summed = 10_000

// How far below the ceiling to look. It never needs to be more than the ceiling.
pub type Slack = Int where 0 <= it < 1 << 59

pub const no_leader: u16 = 0xffff  // There are fewer categories than this.

pub data Prices { leader: u16 = no_leader, second: Amount = 0, toll: Amount = 0 }

pub fn Prices.is_leader(self, candidate: Candidate) -> Bool { candidate.category == @leader }

pub fn Prices.margin(self, candidate: Candidate) -> Int {
  toll = (2 * Int(@is_leader(candidate)) - 1) * @toll
  candidate.worth - @second * candidate.seconds - toll
}

// Returns the margins over 0, added up.
pub fn Prices.surplus(self, candidates: [Candidate]) -> Int {
  require candidates.size <= max_summed
  claim never panics
  claim 0 <= result <= 800 * units.max_price * candidates.size

  candidates.sum(candidate => max(@margin(candidate), 0))
}

pub fn Prices.ceiling(self, candidates: [Candidate], seconds: Seconds) -> Int {
  require candidates.size <= max_summed

  @second * seconds + @toll + @surplus(candidates)
}

// Fills the break greedily, and sets the prices by the last spots to go in. It uses up the list.
pub fn guess(
  leader: u16,
  edit leaders: List<Candidate>,
  edit others: List<Candidate>,
  seconds: Seconds,
) -> Prices {
  claim never panics

  var prices = Prices { leader }, room: Int = seconds, free_places = 1, round = 0
  while room > 0 {
    invariant round >= 0
      and 0 <= free_places <= round + 1
      and round + room <= seconds + min(round, 2)

    // The first rounds take nothing. They only bring the price near to the best rate.
    round += 1
    is_trial = round <= 2
    lead = find_top(leaders, prices.second)
    other = find_top(others, prices.second)
    if lead is some(at) and not (other is some(rival) and pays_more(others[rival], leaders[at])) {
      if free_places > 0 and not (is_trial and other is not none) {
        prices = Prices { leader, second: leaders[at].worth / leaders[at].seconds }
        if is_trial { continue }
        free_places -= 1
        room -= leaders.swap_remove(at).seconds
      } else {
        parting = other else return Prices { leader, toll: leaders[at].worth }
        (a, b) = (leaders[at], others[parting])
        second = (a.worth + b.worth) / (a.seconds + b.seconds)
        prices = Prices { leader, second, toll: a.worth - second * a.seconds }
        if is_trial { continue }
        room -= leaders.swap_remove(at).seconds + others.swap_remove(parting).seconds
      }
    } else {
      at = other else return Prices { leader }
      prices = Prices { leader, second: others[at].worth / others[at].seconds }
      if is_trial { continue }
      free_places += 1
      room -= others.swap_remove(at).seconds
    }
  }

  prices
}

fn find_top(candidates: [Candidate], second: Amount) -> Int? {
  candidates.find_max_by(candidate => candidate.worth - second * candidate.seconds)
}

fn pays_more(a: Candidate, b: Candidate) -> Bool { a.worth * b.seconds >= b.worth * a.seconds }

// **Ceiling.** No set of the candidates that can air is worth more, whatever the prices are.
pub proof fn ceiling_is_never_beaten(
  prices: Prices,
  picks: [Candidate],
  rest: [Candidate],
  candidates: [Candidate],
  seconds: Seconds,
) {
  require candidates.size <= max_summed, is_permutation(picks + rest, candidates)
  require picks.sum(pick => pick.seconds) <= seconds
  require 2 * picks.count(pick => pick.category == prices.leader) <= picks.size + 1
  claim picks.sum(pick => pick.worth) <= prices.ceiling(candidates, seconds)

  worth_by_margins(prices, picks)

  // The picks' margins over 0 are among the candidates'.
  permutation_sum(picks + rest, candidates, it => max(prices.margin(it), 0))
}

proof fn worth_by_margins(prices: Prices, picks: [Candidate]) {
  claim picks.sum(pick => pick.worth)
    <= picks.sum(pick => max(prices.margin(pick), 0))
      + prices.second * picks.sum(pick => pick.seconds)
      + prices.toll * (2 * picks.count(pick => pick.category == prices.leader) - picks.size)

  if not picks.is_empty() { worth_by_margins(prices, picks[..picks.size - 1]) }
}
