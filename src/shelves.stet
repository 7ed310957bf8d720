// The campaigns, sorted so that a call only has to look at the few that it might air. There's a
// shelf for each length of spot, with the most worth first, and then the first by name. It has to
// be told when a campaign's showings change, and made again when any terms do.
part proofs/shelves

import masks
import ./campaigns { Campaign, Reach }
import ./caps { Caps }
import ./knapsack { Best }
import ./ordering
import ./offers { Amount, Audience, Offer, Slot }
import ./prices { Candidate, Prices, Slack }
import ./state { max_campaigns }
import ./units { Name, Seconds }

// Each language or region that a campaign names has a bit. If there are more, they share by a hash,
// so that remembering them takes no more memory.
const named_bits = 63
const unnamed_bit = u64(1) << named_bits

const block_size = 32

// A range of the listings.
data Shelf { seconds: Seconds, start: Size, end: Size }

// The shelves, one after another, and then a block of padding. Each field has a list of its own, so
// that a block can be tested at once.
type Listings {
  worths: List<Amount> = [],  // 0 for a campaign that can't air now.
  languages: List<u64> = [],
  regions: List<u64> = [],
  categories: List<u16> = [],
  numbers: List<u16> = [],  // Positions in the ledger.
}

// What else is known of a campaign. `rank` is its position in the order of names.
data Place { worth: Amount, ends: Moment, shelf: u16, category: u16, rank: u16 }

pub type Shelves {
  shelves: List<Shelf>,  // Shortest first.
  listings: Listings,
  places: List<Place>,  // By number, as is the next.
  lasts_until: List<Moment>,
  languages: Map<Text, u64>,
  regions: Map<Text, u64>,
  rivals: List<u16>,  // Scratch space: a count for each category, which is 0 between uses.
  pub readonly priced_from: Moment,  // Every worth is right from then, and until the next.
  priced_until: Moment,
}
  claim @lasts_until.size == @places.size and @listings.has_size(@places.size)
  claim are_in_a_row(@shelves, @places.size)
  claim every place in @places {
    place.category < @rivals.size and (place.worth == 0 or place.worth >= 100)
  }

  // **Listing.** Each campaign is listed once, on its own shelf, and each shelf is in order.
  claim lists_each_once(@listings.numbers)
  claim every at in 0..@places.size { @listings.is_true_at(at, @places, @shelves) }
  claim is_ordered(@listings.numbers, @places)
  claim have_own_ranks(@places)

// Each campaign is on the shelf for its length, and rivals have the same category number.
pub spec fn Shelves.describes(self, campaigns: Map<Name, Campaign>) -> Bool {
  @places.size == campaigns.size and every j, place in @places {
    terms = campaigns.value_at(j).terms
    @shelves.get(place.shelf)?.seconds == terms.seconds and every i in 0..@places.size {
      if campaigns.value_at(i).terms.category == terms.category {
        @places[i].category == place.category
      }
    }
  }
}

// Every campaign has its true worth at this time, and will be repriced before that changes.
pub spec fn Shelves.is_priced(self, campaigns: Map<Name, Campaign>) -> Bool {
  @places.size == campaigns.size
    and every number in 0..campaigns.size { @has_priced(number, campaigns.value_at(number)) }
}

pub spec fn Shelves.has_priced(self, number: Int, campaign: Campaign) -> Bool {
  0 <= number < @places.size
    and offers.is_worth(campaign, @places[number].worth, @priced_from, @lasts_until[number])
    and @priced_until <= @lasts_until[number]
}

fn mask_of(reach: Reach, edit bits: Map<Text, u64>) -> u64 {
  :only(names) = reach else return ~u64(0)
  var mask: u64 = 0
  for name in names.list() {
    if bits.size <= named_bits {
      _ = bits.get_or_insert(name, u64(1) << (bits.size % named_bits))
    }

    mask |= bit_of(name, bits)
  }

  mask
}

fn bit_of(name: Str, bits: Map<Text, u64>) -> u64 {
  if bits.get(name) is some(bit) { return bit }
  if bits.size <= named_bits { return unnamed_bit }
  var hash: u64 = 0
  for byte in name.bytes { hash = hash *% 131 +% u64(byte) }
  u64(1) << Int(hash % named_bits)
}

// Gives each campaign its rank. Returns their numbers by length, then by worth, and then by rank.
fn put_in_order(edit places: [Place], campaigns: Map<Name, Campaign>) -> List<u16> {
  require places.size == campaigns.size <= max_campaigns
  claim never panics
  claim result.size == places.size and lists_each_once(result) and have_own_ranks(places)
  claim every i, place in places { place.worth == (old places)[i].worth }
  claim every j in 0..result.size {
    every i in 0..j {
      (a, b) =
        (campaigns.value_at(result[i]).terms.seconds, campaigns.value_at(result[j]).terms.seconds)
      a < b or (a == b and is_ahead(places[result[i]], places[result[j]]))
    }
  }

  var numbers = List<u16>.filled_by(campaigns.size, number => u16(number))
  numbers.sort_by(number => campaigns.key_at(number)[..])
  prove lists_each_once(numbers)
  for rank, number in numbers {
    invariant every i in 0..rank { places[numbers[i]].rank == i }

    places[number].rank = u16(rank)
  }

  numbers.sort_by_int(number => -places[number].worth)
  prove every j in 0..numbers.size {
    every i in 0..j { is_ahead(places[numbers[i]], places[numbers[j]]) }
  }

  numbers.sort_by_int(number => campaigns.value_at(number).terms.seconds)
  numbers
}

pub fn Shelves.new(campaigns: Map<Name, Campaign>, now: Moment) -> Shelves {
  require campaigns.size <= max_campaigns
  claim never panics
  claim result.is_priced(campaigns) and result.priced_from == now
  claim result.describes(campaigns)

  var places = List<Place>(), lasts_until = List<Moment>()
  for number in 0..campaigns.size {
    invariant places.size == number and lasts_until.size == number
    invariant every place in places { place.worth == 0 or place.worth >= 100 }
    invariant every i in 0..number {
      offers.is_worth(campaigns.value_at(i), places[i].worth, now, lasts_until[i])
    }

    campaign = campaigns.value_at(number)
    (worth, until) = offers.quote(campaign, now)
    places.push(Place { worth, ends: campaign.terms.ends, shelf: 0, category: 0, rank: 0 })
    lasts_until.push(until)
  }

  numbers = put_in_order(edit places, campaigns)
  spec ranked = places
  var shelves = List<Shelf>(), listings = Listings {}
  var languages = Map<Text, u64>(), regions = Map<Text, u64>(), categories = Map<Str, Int>()
  for at, number in numbers {
    invariant places.size == ranked.size and every i, place in places {
      place.worth == ranked[i].worth and place.rank == ranked[i].rank
    }

    invariant listings.worths.size == at and listings.categories.size == at
    invariant listings.languages.size == at and listings.regions.size == at
    invariant are_in_a_row(shelves, at) and (shelves.last()?.end else 0) == at
    invariant if shelves.last() is some(last) {
      at > 0 and last.seconds == campaigns.value_at(numbers[at - 1]).terms.seconds
    }

    invariant categories.size <= at and every _, id in categories { 0 <= id < categories.size }
    invariant every i in 0..at {
      (place, its_terms) = (places[numbers[i]], campaigns.value_at(numbers[i]).terms)
      shelves.get(place.shelf) is some(shelf)
        and shelf.start <= i < shelf.end
        and shelf.seconds == its_terms.seconds
        and listings.worths[i] == place.worth
        and listings.categories[i] == place.category
        and categories.get(its_terms.category) == Int(place.category)
    }

    terms = campaigns.value_at(number).terms
    if shelves.last()?.seconds != terms.seconds {
      shelves.push(Shelf { seconds: terms.seconds, start: at, end: at })
    }

    shelves[shelves.size - 1].end += 1
    places[number].shelf = u16(shelves.size - 1)
    places[number].category = u16(categories.get_or_insert(terms.category, categories.size))
    listings.worths.push(places[number].worth)
    listings.languages.push(mask_of(terms.languages, edit languages))
    listings.regions.push(mask_of(terms.regions, edit regions))
    listings.categories.push(places[number].category)
  }

  listings.numbers = numbers
  listings.worths.grow_by(block_size, 0)
  listings.languages.grow_by(block_size, 0)
  listings.regions.grow_by(block_size, 0)
  listings.categories.grow_by(block_size, 0)
  Shelves {
    shelves,
    listings,
    places,
    priced_until: lasts_until.min() else now,
    lasts_until,
    languages,
    regions,
    rivals: List.filled(categories.size, 0),
    priced_from: now,
  }
}

// ## Keeping the worths right

// Moves a campaign to where it now belongs.
pub fn Shelves.reprice(edit self, number: Size, campaign: Campaign) {
  require number < @places.size
  claim never panics
  claim @places.size == old @places.size and @priced_from == old @priced_from
  claim @shelves == old @shelves
    and @places[number] == Place { ..(old @places)[number], worth: @places[number].worth }
  claim @has_priced(number, campaign) and @priced_until <= old @priced_until
  claim every other in 0..@places.size {
    other == number
      or (@places[other] == (old @places)[other]
        and @lasts_until[other] == (old @lasts_until)[other])
  }

  (worth, until) = offers.quote(campaign, @priced_from)
  @lasts_until[number] = until
  @priced_until = min(@priced_until, until)

  place = @places[number]
  if worth == place.worth { return }
  prove any at in 0..@places.size { @listings.numbers[at] == number }
  from = @count_ahead(place)
  prove every at in 0..@places.size {
    if @listings.numbers[at] == number { at == from }
  }

  prove from < @places.size and @listings.numbers[from] == number
  ahead = @count_ahead(Place { ..place, worth })
  to = if ahead > from { ahead - 1 } else { ahead }
  spec was = @listings
  move(edit @listings.worths, from, to)
  move(edit @listings.languages, from, to)
  move(edit @listings.regions, from, to)
  move(edit @listings.categories, from, to)
  move(edit @listings.numbers, from, to)
  @listings.worths[to] = worth
  @places[number].worth = worth
  proof moving_keeps_each_once(was.numbers, from, to, @listings.numbers)
}

// Returns how many listings belong before this place.
fn Shelves.count_ahead(self, place: Place) -> Size {
  require place.shelf < @shelves.size
  spec shelf = @shelves[place.shelf]
  claim never panics
  claim shelf.start <= result <= shelf.end
  claim every at in shelf.start..shelf.end {
    is_ahead(@places[@listings.numbers[at]], place) == (at < result)
  }

  Shelf { start, end, .. } = @shelves[place.shelf]
  prove every at in start..end {
    @places[@listings.numbers[at]].shelf == place.shelf
      and @listings.worths[at] == @places[@listings.numbers[at]].worth
  }

  prove every j in start..end {
    every i in start..j {
      is_ahead(@places[@listings.numbers[i]], @places[@listings.numbers[j]])
    }
  }

  first = start + @listings.worths[start..end].partition_point(worth => worth > place.worth)
  if @listings.worths[first] != place.worth { return first }
  equal = @listings.worths[first..end].partition_point(worth => worth == place.worth)
  first + @listings.numbers[first..first + equal].partition_point(
    other => @places[other].rank < place.rank
  )
}

fn move<T: Plain>(edit items: [T], from: Size, to: Size) {
  require from < items.size, to < items.size
  claim every at in 0..items.size { identical(items[at], (old items)[source(at, from, to)]) }

  moved = items[from]
  if to > from {
    items.copy_items(from + 1, from, to - from)
  } else {
    items.copy_items(to, to + 1, from - to)
  }

  items[to] = moved
}

// Reprices the campaigns that time has changed.
pub fn Shelves.move_to(edit self, now: Moment, campaigns: Map<Name, Campaign>) {
  require campaigns.size == @places.size
  claim never panics
  claim @priced_from == now
  claim if (old self).is_priced(campaigns) { @is_priced(campaigns) }
  claim if (old self).describes(campaigns) { @describes(campaigns) }

  has_gone_back = now < @priced_from
  @priced_from = now
  if not has_gone_back and now < @priced_until { return }

  for number in 0..campaigns.size {
    invariant if (old self).is_priced(campaigns) {
      every i in 0..campaigns.size {
        if i < number {
          offers.is_worth(campaigns.value_at(i), @places[i].worth, now, @lasts_until[i])
        } else {
          @places[i] == (old @places)[i] and @lasts_until[i] == (old @lasts_until)[i]
        }
      }
    }

    if has_gone_back or @lasts_until[number] <= now { @reprice(number, campaigns.value_at(number)) }
  }

  @priced_until = @lasts_until.min() else now
}

// ## Finding a call's offers

// What one call needs of a campaign.
pub type Filter {
  pub readonly seconds: Seconds,
  language: u64,
  region: u64,
  ends: Moment,
  audience: read Audience,
  campaigns: read Map<Name, Campaign>,
  has_shared_bits: Bool,
  is_at_cap: List<Bool>,  // By number. It's empty if the audience has reached no cap.
}

pub spec fn Shelves.serves(self, filter: Filter) -> Bool { filter.campaigns.size == @places.size }

// The call is at the time that the shelves were last moved to.
pub fn Shelves.filter(self, slot: Slot, campaigns: Map<Name, Campaign>, caps: Caps) -> Filter {
  from slot, campaigns

  reached = caps.reached(slot.audience, @priced_from)
  var is_at_cap = List.filled(if reached.is_empty() { 0 } else { campaigns.size }, false)
  for name in reached {
    if campaigns.position(name) is some(number) { is_at_cap[number] = true }
  }

  Filter {
    seconds: slot.seconds,
    language: bit_of(slot.audience.language, @languages),
    region: bit_of(slot.audience.region, @regions),
    ends: @priced_from + Duration.from_seconds(slot.seconds),
    audience: slot.audience,
    campaigns,
    has_shared_bits: max(@languages.size, @regions.size) > named_bits,
    is_at_cap,
  }
}

// The candidate is one of the campaigns, as the shelves have it, and is short enough for the break.
pub spec fn Shelves.lists(self, candidate: Candidate, seconds: Int) -> Bool {
  @places.get(candidate.number) is some(place)
    and candidate.worth == place.worth >= 100
    and candidate.category == place.category
    and @shelves.get(place.shelf)?.seconds == candidate.seconds
    and candidate.seconds <= seconds
}

pub spec fn Shelves.lists_all(self, picks: [Candidate], seconds: Int) -> Bool {
  every j, pick in picks {
    @lists(pick, seconds) and every i in 0..j { picks[i].number != pick.number }
  }
}

// Each is listed and fits, none comes twice, and they're in order of length.
pub spec fn Shelves.is_shortlist(self, found: [Candidate], seconds: Int) -> Bool {
  @lists_all(found, seconds) and every j, candidate in found {
    every i in 0..j { found[i].seconds <= candidate.seconds }
  }
}

// Returns a bit for each listing in a block that seems to reach the audience, and is worth enough.
inline fn Listings.sift(self, at: Size, end: Size, filter: Filter, least: Int) -> u64 {
  claim every k in 0..64 {
    if has_bit(result, k) { k < block_size and at + k < end and @worths[at + k] >= least }
  }

  worths = @worths[at..at + block_size]
  languages = @languages[at..at + block_size]
  regions = @regions[at..at + block_size]
  (language, region) = (filter.language, filter.region)
  found = masks.bitmask_x32(k => worths[k] >= least)
    & masks.bitmask_x32(k => languages[k] & language != 0)
    & masks.bitmask_x32(k => regions[k] & region != 0)
  u64(found) & ((u64(1) << min(end - at, block_size)) - 1)
}

// Returns a bit for each listing in a block that's in the category, and worth less than `limit`.
inline fn Listings.rivals_under(self, at: Size, category: u16, limit: Int) -> u64 {
  worths = @worths[at..at + block_size]
  categories = @categories[at..at + block_size]
  u64(masks.bitmask_x32(k => worths[k] < limit) & masks.bitmask_x32(k => categories[k] == category))
}

// Returns the offer of a listing that has been sifted, unless a closer look rules it out.
inline fn Shelves.candidate(self, shelf: Shelf, at: Size, filter: Filter) -> Candidate? {
  number = @listings.numbers[at]
  if @places[number].ends < filter.ends { return none }
  if filter.is_at_cap.get(number) == true { return none }
  if filter.has_shared_bits
      and not offers.reaches(filter.campaigns.value_at(number).terms, filter.audience) {
    return none
  }

  Candidate {
    worth: @listings.worths[at],
    seconds: shelf.seconds,
    number,
    category: @listings.categories[at],
  }
}

// Finds the best few offers of each length, both in the leading category and outside it. They're
// only for a guess at the prices, so it doesn't take a closer look.
pub simd fn Shelves.tops(
  self,
  filter: Filter,
  leader: u16,
  edit leaders: List<Candidate>,
  edit others: List<Candidate>,
) {
  proved require @serves(filter)
  claim never panics
  claim leaders.size + others.size <= prices.max_summed

  leaders.clear()
  others.clear()
  depth = 1 + filter.seconds / (8 * @shelves.size + 1)
  for index, shelf in @shelves {
    invariant leaders.size <= index * depth and others.size <= index * depth
    invariant index <= 600 and every later in @shelves[index..] { index < later.seconds }

    if shelf.seconds > filter.seconds { break }
    (most_leaders, most_others) = (leaders.size + depth, others.size + depth)
    var block = shelf.start
    while block < shelf.end and others.size < most_others and @listings.worths[block] > 0 {
      found = @listings.sift(block, shelf.end, filter, 1)
      led = @listings.rivals_under(block, leader, Int.max_value())
      @add_first(shelf, block, found & led, filter, edit leaders, most_leaders)
      @add_first(shelf, block, found & ~led, filter, edit others, most_others)
      block += block_size
    }
  }
}

inline fn Shelves.add_first(
  self,
  shelf: Shelf,
  block: Size,
  sifted: u64,
  filter: Filter,
  edit found: List<Candidate>,
  most: Size,
) {
  var mask = sifted
  while mask != 0 and found.size < most {
    if @candidate(shelf, block + masks.first_set_bit(mask), filter) is some(it) { found.push(it) }
    mask = masks.clear_first_set_bit(mask)
  }
}

// Finds the offers that the best lineup may need, as search.shortlist would among those whose
// margins are no more than `slack` below 0. They're in order of length.
pub simd fn Shelves.shortlist(
  edit self,
  filter: Filter,
  prices: Prices,
  slack: Slack,
  edit found: List<Candidate>,
) {
  proved require @serves(filter)
  claim never panics
  claim @is_shortlist(found, filter.seconds)

  found.clear()
  for index, shelf in @shelves {
    invariant @rivals.size == old @rivals.size
    invariant (old self).is_shortlist(found, filter.seconds)
    invariant every it in found { @places[it.number].shelf < index }

    if shelf.seconds > filter.seconds { break }
    prove every at in shelf.start..shelf.end { @places[@listings.numbers[at]].shelf == index }
    start = found.size
    floor = prices.second * shelf.seconds - slack
    (least_leader, least_other) = (floor + prices.toll, max(floor - prices.toll, 1))
    places = filter.seconds / shelf.seconds
    var block = shelf.start, largest = 0
    while block < shelf.end
        and @listings.worths[block] >= least_other
        and found.size - start - largest < places {
      invariant @rivals.size == old @rivals.size and block >= shelf.start
      invariant (old self).is_shortlist(found, filter.seconds)
      invariant every it in found { @places[it.number].shelf <= index }
      invariant every p in block..shelf.end {
        every it in found { it.number != @listings.numbers[p] }
      }

      var mask = @listings.sift(block, shelf.end, filter, least_other)
        & ~@listings.rivals_under(block, prices.leader, least_leader)
      while mask != 0 and found.size - start - largest < places {
        invariant @rivals.size == old @rivals.size
        invariant (old self).is_shortlist(found, filter.seconds)
        invariant every it in found { @places[it.number].shelf <= index }
        invariant every k in 0..64 {
          if has_bit(mask, k) {
            k < block_size and block + k < shelf.end and @listings.worths[block + k] > 0
          }
        }

        invariant every p in block..shelf.end {
          if p >= block + block_size or has_bit(mask, p - block) {
            every it in found { it.number != @listings.numbers[p] }
          }
        }

        at = block + masks.first_set_bit(mask)
        mask = masks.clear_first_set_bit(mask)
        candidate = @candidate(shelf, at, filter) else continue
        edit rivals = @rivals[candidate.category]
        if rivals >= places { continue }
        rivals += 1
        largest = max(largest, rivals)
        found.push(candidate)
      }

      block += block_size
    }

    for candidate in found[start..] { @rivals[candidate.category] = 0 }
  }
}

pub spec fn is_offer_of(
  offer: Offer,
  candidate: Candidate,
  campaigns: Map<Name, Campaign>,
) -> Bool {
  candidate.number < campaigns.size
    and offer.worth == candidate.worth
    and offer.spot.campaign == campaigns.key_at(candidate.number)
    and offer.spot.category == campaigns.value_at(candidate.number).terms.category
    and offer.spot.seconds == campaigns.value_at(candidate.number).terms.seconds
}

pub fn offer_of(candidate: Candidate, campaigns: Map<Name, Campaign>) -> Offer {
  require candidate.number < campaigns.size, candidate.worth >= 100
  claim never panics
  claim is_offer_of(result, candidate, campaigns)

  spot =
    offers.spot_of(campaigns.key_at(candidate.number), campaigns.value_at(candidate.number).terms)
  Offer { spot, worth: candidate.worth }
}

// Returns the whole shortlist, in order of length and then of worth.
pub fn Shelves.candidates(
  edit self,
  slot: Slot,
  campaigns: Map<Name, Campaign>,
  caps: Caps,
) -> List<Candidate> {
  require campaigns.size == @places.size
  claim never panics
  claim @is_shortlist(result, slot.seconds)

  var found = List<Candidate>()
  @shortlist(@filter(slot, campaigns, caps), Prices {}, 0, edit found)
  found
}

// Returns the whole shortlist as offers, in the order of their names.
pub fn Shelves.offers(
  edit self,
  slot: Slot,
  campaigns: Map<Name, Campaign>,
  caps: Caps,
) -> List<Offer> {
  require campaigns.size == @places.size
  claim never panics

  var found = @candidates(slot, campaigns, caps)
  found.sort_by_int(candidate => @places[candidate.number].rank)
  found.map(candidate => offer_of(candidate, campaigns))
}
