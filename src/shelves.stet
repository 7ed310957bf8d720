// The campaigns, sorted so that a call only has to look at the few that it might air. There's a
// shelf for each length of spot, with the most worth first. It has to be told when a campaign's
// showings change, and made again when any terms do.
import ./campaigns { Campaign, Reach }
import ./offers { Audience, Offer, Slot }
import ./units { Name, Seconds }

// Each language or region that a campaign names has a bit. If there are more, they share.
const named_bits = 63
const unnamed_bit = u64(1) << named_bits

// A campaign on its shelf. `number` is its position in the ledger, and `rank` in the order of
// names.
data Listing {
  worth: Int,  // 0 if it can't air now.
  languages: u64,
  regions: u64,
  ends: Moment,
  number: u16,
  rank: u16,
  category: u16,
}

// Of two campaigns with the same worth, the first by name is preferred.
fn Listing.is_ahead_of(self, worth: Int, rank: u16) -> Bool {
  @worth > worth or (@worth == worth and @rank < rank)
}

type Shelf { seconds: Seconds, listings: List<Listing> = [] }

// What it takes to find a campaign's listing.
data Place { worth: Int, shelf: u16, rank: u16 }

pub type Shelves {
  shelves: List<Shelf>,  // Shortest first.
  places: List<Place>,   // By number, as is the next.
  lasts_until: List<Moment>,
  languages: Map<Name, u64>,
  regions: Map<Name, u64>,
  rivals: List<Int>,    // Scratch space: a count for each category, which is 0 between uses.
  priced_from: Moment,  // Every worth is right from then, and until the next.
  priced_until: Moment,
}

fn mask_of(reach: Reach, edit bits: Map<Name, u64>) -> u64 {
  :only(names) = reach else return ~u64(0)
  var mask: u64 = 0
  for name in names {
    mask |= bits.get_or_insert(name, u64(1) << (bits.size % named_bits))
  }

  mask
}

pub fn Shelves.new(campaigns: Map<Name, Campaign>, now: Moment) -> Shelves {
  var lengths = campaigns.map((_, campaign) => campaign.terms.seconds)
  lengths.sort_by_int(seconds => seconds)
  lengths.dedup()

  var shelves = lengths.map(seconds => Shelf { seconds })
  var places = List.filled(campaigns.size, Place { worth: 0, shelf: 0, rank: 0 })
  var lasts_until = List.filled(campaigns.size, now)
  var languages = Map<Name, u64>(), regions = Map<Name, u64>(), categories = Map<Str, Int>()
  var by_name = List<Int>.filled_by(campaigns.size, number => number)
  by_name.sort_by(number => campaigns.key_at(number)[..])
  for rank, number in by_name {
    campaign = campaigns.value_at(number)
    (worth, until) = offers.quote(campaign, now)
    shelf = lengths.partition_point(seconds => seconds < campaign.terms.seconds)
    places[number] = Place { worth, shelf: u16(shelf), rank: u16(rank) }
    lasts_until[number] = until
    shelves[shelf].listings.push(Listing {
      worth,
      languages: mask_of(campaign.terms.languages, edit languages),
      regions: mask_of(campaign.terms.regions, edit regions),
      ends: campaign.terms.ends,
      number: u16(number),
      rank: u16(rank),
      category: u16(categories.get_or_insert(campaign.terms.category, categories.size)),
    })
  }

  for edit shelf in shelves {
    shelf.listings.shrink_to_fit()
    shelf.listings.sort_by_int(listing => -listing.worth)
  }

  Shelves {
    shelves,
    places,
    priced_until: lasts_until.min() else now,
    lasts_until,
    languages,
    regions,
    rivals: List.filled(categories.size, 0),
    priced_from: now,
  }
}

// ## Keeping the worths right

// Moves a campaign to where it now belongs.
pub fn Shelves.reprice(edit self, number: Size, campaign: Campaign) {
  (worth, until) = offers.quote(campaign, @priced_from)
  @lasts_until[number] = until
  @priced_until = min(@priced_until, until)

  edit place = @places[number]
  if worth == place.worth { return }
  edit listings = @shelves[place.shelf].listings
  from = listings.partition_point(other => other.is_ahead_of(place.worth, place.rank))
  var to = listings.partition_point(other => other.is_ahead_of(worth, place.rank))
  moved = Listing { ..listings[from], worth }
  if to > from {
    to -= 1
    listings.copy_items(from + 1, from, to - from)
  } else {
    listings.copy_items(to, to + 1, from - to)
  }

  listings[to] = moved
  place.worth = worth
}

// Reprices the campaigns that time has changed.
pub fn Shelves.move_to(edit self, now: Moment, campaigns: Map<Name, Campaign>) {
  has_gone_back = now < @priced_from
  @priced_from = now
  if not has_gone_back and now < @priced_until { return }

  for number in 0..campaigns.size {
    if has_gone_back or @lasts_until[number] <= now { @reprice(number, campaigns.value_at(number)) }
  }

  @priced_until = @lasts_until.min() else now
}

// ## Finding a call's offers

// An offer, in numbers.
pub data Candidate { worth: Int, seconds: Seconds, number: u16, rank: u16, category: u16 }

// What one call needs of a campaign.
pub type Filter {
  pub readonly seconds: Seconds,
  language: u64,
  region: u64,
  ends: Moment,
  audience: read Audience,
  campaigns: read Map<Name, Campaign>,
  has_shared_bits: Bool,
}

// The call is at the time that the shelves were last moved to.
pub fn Shelves.filter(self, slot: Slot, campaigns: Map<Name, Campaign>) -> Filter {
  from slot, campaigns

  Filter {
    seconds: slot.seconds,
    language: @languages.get(slot.audience.language) else unnamed_bit,
    region: @regions.get(slot.audience.region) else unnamed_bit,
    ends: @priced_from + Duration.from_seconds(slot.seconds),
    audience: slot.audience,
    campaigns,
    has_shared_bits: max(@languages.size, @regions.size) > named_bits,
  }
}

inline fn Filter.accepts(self, listing: Listing) -> Bool {
  is_likely = (listing.languages & @language != 0)
    & (listing.regions & @region != 0)
    & (listing.ends >= @ends)
  is_likely
    and (not @has_shared_bits
      or offers.reaches(@campaigns.value_at(listing.number).terms, @audience))
}

// Finds the offers that the best lineup may need, as search.shortlist would among all of them.
pub fn Shelves.shortlist(edit self, filter: Filter, edit found: List<Candidate>) {
  found.clear()
  for shelf in @shelves {
    if shelf.seconds > filter.seconds { break }
    places = filter.seconds / shelf.seconds
    start = found.size
    var largest = 0
    for listing in shelf.listings {
      if listing.worth == 0 { break }
      if not filter.accepts(listing) { continue }
      edit rivals = @rivals[listing.category]
      if rivals >= places { continue }

      rivals += 1
      largest = max(largest, rivals)
      Listing { worth, number, rank, category, .. } = listing
      found.push(Candidate { worth, seconds: shelf.seconds, number, rank, category })
      if found.size - start - largest >= places { break }
    }

    for candidate in found[start..] { @rivals[candidate.category] = 0 }
  }
}

// Returns the shortlist as offers, in the order of their names.
pub fn Shelves.offers(edit self, slot: Slot, campaigns: Map<Name, Campaign>) -> List<Offer> {
  var found = List<Candidate>()
  @shortlist(@filter(slot, campaigns), edit found)
  found.sort_by_int(candidate => candidate.rank)
  found.map(candidate => Offer {
    spot: offers.spot_of(
      campaigns.key_at(candidate.number),
      campaigns.value_at(candidate.number).terms,
    ),
    worth: candidate.worth,
  })
}
