// The campaigns, their caps and the open breaks, as they're kept in memory. Other modules can't
// write its fields.
import sorted
import ./access { Caller }
import ./campaigns { Campaign, Terms }
import ./caps { Cap, Caps, Standing }
import ./lineup { Lineup, Spot }
import ./offers { Audience, Slot }
import ./rejection { Rejection }
import ./state { max_campaigns, OpenBreak }
import ./units { BreakId, Name }

const max_open_breaks = 10_000  // For each player.
const page_size = 100

pub type Ledger {
  pub readonly campaigns: Map<Name, Campaign>,
  pub readonly breaks: Map<BreakId, OpenBreak>,
  pub readonly caps: Caps,
  open_by_player: Map<Text, Int>,
}
  // **Holds.** A campaign holds one showing for each open break that it's in, and no others.
  claim holds_match(@campaigns, @breaks)

  claim every player: Text {
    (@open_by_player.get(player) else 0) == breaks_of(@breaks, player)
  }

  claim @campaigns.size <= max_campaigns

  // **Counting.** Only ending a break counts a showing, and only removing a campaign forgets any.
  claim every method except [end_break, remove_campaign] {
    every name: Name {
      counts(@campaigns.get(name)).0 == counts((old @campaigns).get(name)).0
    }
  }

pub fn Ledger.new() -> Ledger {
  Ledger { campaigns: Map(), breaks: Map(), caps: Caps(), open_by_player: Map() }
}

// Returns none if there are too many campaigns, or their holds don't match the open breaks.
pub fn Ledger.of(
  take campaigns: Map<Name, Campaign>,
  take breaks: Map<BreakId, OpenBreak>,
  take caps: Caps,
) -> Ledger? {
  claim if result is some(made) {
    identical(made.campaigns, old campaigns)
      and identical(made.breaks, old breaks)
      and identical(made.caps, old caps)
  }

  claim (result is not none)
    == (old campaigns.size <= max_campaigns and holds_match(old campaigns, old breaks))

  if campaigns.size > max_campaigns { return none }
  var open_by_player = Map<Text, Int>(), holds = Map<Name, Int>()
  for at in 0..breaks.size {
    spec done = breaks.values()[..at]

    invariant every player: Text {
      (open_by_player.get(player) else 0) == done.count(open => open.player == player)
    }

    invariant every name: Name {
      (holds.get(name) else 0) == done.count(open => is_in(open.lineup.spots, name))
    }

    open = breaks.value_at(at)
    open_by_player.get_or_insert(open.player, 0) += 1
    count_holds(edit holds, open.lineup)
  }

  if not (every name, campaign in campaigns { campaign.held == (holds.get(name) else 0) }) {
    return none
  }

  if not (every name, count in holds { count == 0 or campaigns.has(name) }) { return none }
  Ledger { campaigns, breaks, caps, open_by_player }
}

fn count_holds(edit holds: Map<Name, Int>, lineup: Lineup) {
  claim every name: Name {
    (holds.get(name) else 0) == ((old holds).get(name) else 0) + Int(is_in(lineup.spots, name))
  }

  for spot in lineup.spots { holds.get_or_insert(spot.campaign, 0) += 1 }
}

// The showings that are shown, and those that are held.
spec fn counts(campaign: Campaign?) -> (Int, Int) {
  (campaign?.shown else 0, campaign?.held else 0)
}

spec fn is_in(spots: [Spot], name: Name) -> Bool { spots.any(spot => spot.campaign == name) }

spec fn breaks_with(breaks: Map<BreakId, OpenBreak>, name: Name) -> Int {
  breaks.values().count(open => is_in(open.lineup.spots, name))
}

pub spec fn holds_match(campaigns: Map<Name, Campaign>, breaks: Map<BreakId, OpenBreak>) -> Bool {
  every name: Name { counts(campaigns.get(name)).1 == breaks_with(breaks, name) }
}

spec fn breaks_of(breaks: Map<BreakId, OpenBreak>, player: Str) -> Int {
  breaks.values().count(open => open.player == player)
}

spec fn differ_only_at<K: Key + Equal + Owned, V: Equal + Owned>(
  a: Map<K, V>,
  b: Map<K, V>,
  key: K,
) -> Bool {
  every other: K { other == key or a.get(other) == b.get(other) }
}

// They have the same campaigns, caps and open breaks, in any order.
pub spec fn is_same(a: Ledger, b: Ledger) -> Bool {
  a.campaigns == b.campaigns and a.breaks == b.breaks and caps.is_same(a.caps, b.caps)
}

pub proof fn same_by_parts(a: Ledger, b: Ledger) {
  require every name: Name {
    a.campaigns.get(name)?.terms == b.campaigns.get(name)?.terms
      and counts(a.campaigns.get(name)) == counts(b.campaigns.get(name))
  }

  require every id: BreakId { a.breaks.get(id) == b.breaks.get(id) }
  require caps.is_same(a.caps, b.caps)
  claim is_same(a, b)
}

// The order of the open breaks doesn't change how many there are of any kind.
pub proof fn same_breaks_count_alike(a: Ledger, b: Ledger) {
  require is_same(a, b)
  claim every player: Text { a.has_room_for(player) == b.has_room_for(player) }
  claim every name: Name { a.may_remove(name) == b.may_remove(name) }

  permutation_of_equal_maps(a.breaks, b.breaks)
}

pub proof fn holds_match_in_any_order(
  ledger: Ledger,
  campaigns: Map<Name, Campaign>,
  breaks: Map<BreakId, OpenBreak>,
) {
  require campaigns == ledger.campaigns, breaks == ledger.breaks
  claim holds_match(campaigns, breaks)

  permutation_of_equal_maps(ledger.breaks, breaks)
}

// ## Campaigns

pub fn Ledger.campaign(self, name: Name) -> Campaign {
  @campaigns.get(name) else fail Rejection.missing
}

pub spec fn Ledger.may_set(self, name: Name, terms: Terms) -> Bool {
  campaign = @campaigns.get(name) else return @campaigns.size < max_campaigns
  campaign.shown + campaign.held <= terms.quota
}

pub spec fn is_set(before: Ledger, name: Name, terms: Terms, after: Ledger) -> Bool {
  after.campaigns.get(name)?.terms == terms
    and counts(after.campaigns.get(name)) == counts(before.campaigns.get(name))
    and differ_only_at(before.campaigns, after.campaigns, name)
    and after.breaks == before.breaks
    and caps.is_same(before.caps, after.caps)
}

// Adds a campaign, or gives it new terms and keeps its counts and its cap.
pub fn Ledger.set_campaign(edit self, name: Name, terms: Terms) {
  claim succeeds == (old self).may_set(name, terms)
  claim if succeeds { is_set(old self, name, terms, self) } else { identical(self, old self) }

  if edit @campaigns.get(name) is some(campaign) { return campaign.revise(terms) }
  if @campaigns.size >= max_campaigns { fail Rejection.full }
  @campaigns[name] = Campaign(terms)
}

pub spec fn Ledger.may_remove(self, name: Name) -> Bool {
  @campaigns.has(name) and breaks_with(@breaks, name) == 0
}

pub spec fn is_removed(before: Ledger, name: Name, after: Ledger) -> Bool {
  not after.campaigns.has(name)
    and differ_only_at(before.campaigns, after.campaigns, name)
    and after.breaks == before.breaks
    and caps.is_set(before.caps, name, none, after.caps)
}

pub fn Ledger.remove_campaign(edit self, name: Name) {
  claim succeeds == (old self).may_remove(name)
  claim if succeeds { is_removed(old self, name, self) } else { identical(self, old self) }

  if @campaign(name).held > 0 { fail Rejection.held }
  @campaigns.swap_remove(name)
  @caps.set(name, none)
}

pub spec fn is_cap_set(before: Ledger, name: Name, cap: Cap?, after: Ledger) -> Bool {
  caps.is_set(before.caps, name, cap, after.caps)
    and after.campaigns == before.campaigns
    and after.breaks == before.breaks
}

// Gives a campaign a cap, or with none takes it off.
pub fn Ledger.set_cap(edit self, name: Name, cap: Cap?) {
  claim identical(@campaigns, old @campaigns)  // The shelves go by their positions.
  claim succeeds == (old @campaigns).has(name)
  claim if succeeds { is_cap_set(old self, name, cap, self) } else { identical(self, old self) }

  if not @campaigns.has(name) { fail Rejection.missing }
  @caps.set(name, cap)
}

// Forgets the spots that no longer count toward a cap.
pub fn Ledger.sweep(edit self, now: Moment) {
  claim identical(@campaigns, old @campaigns) and identical(@breaks, old @breaks)
  claim caps.is_swept(old @caps, now, @caps)

  @caps.sweep(now)
}

// Returns none if the campaign has no cap.
pub fn Ledger.standing(self, name: Name, audience: Audience, now: Moment) -> Standing? {
  if not @campaigns.has(name) { fail Rejection.missing }
  @caps.standing(audience, name, now)
}

pub fn Ledger.campaigns_after(self, after: Str) -> List<(Name, Campaign)> {
  page_of(@campaigns, (name, _) => name > after)
}

pub spec fn Ledger.is_on_offer(self, spot: Spot, slot: Slot, now: Moment) -> Bool {
  @campaigns.get(spot.campaign) is some(campaign)
    and offers.offer(spot.campaign, campaign, slot, now)?.spot == spot
    and not @caps.is_at_cap(slot.audience, spot.campaign, now)
}

pub fn Ledger.are_on_offer(self, spots: [Spot], slot: Slot, now: Moment) -> Bool {
  claim result == every spot in spots { @is_on_offer(spot, slot, now) }

  if not @caps.allow(slot.audience, spots, now) { return false }
  spots.all(spot => {
    campaign = @campaigns.get(spot.campaign) else return false
    offers.may_air(campaign, slot, now)
      and spot.category == campaign.terms.category
      and spot.seconds == campaign.terms.seconds
  })
}

// Returns the first rows that are wanted, in the order of their keys.
fn page_of<K: Key + Ordered + Copy, V: Copy>(
  rows: Map<K, V>,
  is_wanted: fn(K, V) -> Bool,
) -> List<(K, V)> {
  var wanted = List<Int>()
  for at in 0..rows.size {
    if is_wanted(rows.key_at(at), rows.value_at(at)) { wanted.push(at) }
  }

  first = sorted.smallest(wanted, page_size, (a, b) => rows.key_at(a) < rows.key_at(b))
  first.map(at => (copy rows.key_at(at), copy rows.value_at(at)))
}

// ## Breaks

pub spec fn Ledger.has_room_for(self, player: Str) -> Bool {
  breaks_of(@breaks, player) < max_open_breaks
}

spec fn has_same_terms(a: Ledger, b: Ledger) -> Bool {
  every name: Name { a.campaigns.get(name)?.terms == b.campaigns.get(name)?.terms }
}

// The break is recorded as given, and holds one showing for each of its spots. Those with a cap
// count toward it. Nothing else changes.
pub spec fn is_opened(before: Ledger, id: BreakId, open: OpenBreak, after: Ledger) -> Bool {
  after.breaks.get(id) == open
    and caps.is_booked(before.caps, id, open, after.caps)
    and differ_only_at(before.breaks, after.breaks, id)
    and has_same_terms(before, after)
    and every name: Name {
      was = counts(before.campaigns.get(name))
      counts(after.campaigns.get(name)) == (was.0, was.1 + Int(is_in(open.lineup.spots, name)))
    }
}

// Holds a showing for each spot. They all have to be on offer.
pub fn Ledger.open_break(edit self, take id: BreakId, take open: OpenBreak) {
  require not @breaks.has(id)

  claim @campaigns.keys() == (old @campaigns).keys()  // The shelves go by their positions.

  // It's only refused if the player has too many breaks open.
  claim succeeds == (old self).has_room_for((old open).player)

  // **Holding.** It holds one showing for each spot and no others, and counts none as shown.
  claim if succeeds {
    is_opened(old self, old id, old open, self)
  } else {
    identical(self, old self)
  }

  spec spots = open.lineup.spots
  edit count = @open_by_player.get_or_insert(open.player, 0)
  if count >= max_open_breaks { fail Rejection.full }
  count += 1
  for at, spot in open.lineup.spots {
    invariant every name: Name {
      was = counts((old @campaigns).get(name))
      counts(@campaigns.get(name)) == (was.0, was.1 + Int(is_in(spots[..at], name)))
    }

    invariant every name: Name {
      @campaigns.get(name)?.terms == (old @campaigns).get(name)?.terms
    }

    @campaigns[spot.campaign].hold()
  }

  @caps.book(id, open)
  @breaks.put(id, open)
}

// Returns how many spots the open breaks have in all.
pub fn Ledger.count_spots(self) -> Int {
  var count = 0
  for _, open in @breaks { count += open.lineup.spots.size }
  count
}

// Returns a page of the breaks that the caller may end, oldest first.
pub fn Ledger.breaks_after(self, caller: Caller, after: Str) -> List<(BreakId, OpenBreak)> {
  page_of(@breaks, (id, open) => id > after and caller.may_manage(open.player))
}

pub data Settlement { shown: Size, released: Size }

// The break is gone, and so are its holds. Its first spots count as shown, and the rest no longer
// count toward a cap. Nothing else changes.
pub spec fn is_ended(before: Ledger, id: BreakId, shown: Int, after: Ledger) -> Bool {
  before.breaks.get(id) is some(open)
    and 0 <= shown <= open.lineup.spots.size
    and not after.breaks.has(id)
    and caps.is_settled(before.caps, id, open, shown, after.caps)
    and differ_only_at(before.breaks, after.breaks, id)
    and has_same_terms(before, after)
    and every name: Name {
      (was, spots) = (counts(before.campaigns.get(name)), open.lineup.spots)
      counts(after.campaigns.get(name))
        == (was.0 + Int(is_in(spots[..shown], name)), was.1 - Int(is_in(spots, name)))
    }
}

// Counts the spots that had finished after `played_ms`, and releases the rest.
pub fn Ledger.end_break(
  edit self,
  caller: Caller,
  id: BreakId,
  played_ms: Size,
) -> (Lineup, Settlement) {
  claim @campaigns.keys() == (old @campaigns).keys()  // The shelves go by their positions.

  // An open break can always be ended by its own player or an operator, and by nobody else.
  claim never panics
  claim succeeds
    == ((old @breaks).get(id) is some(open)
      and (caller is :operator or caller == :player(open.player)))

  // **Settling.** A break ends once. A spot that finished is shown, and any other is free again.
  claim if succeeds {
    (lineup, settlement) = result
    lineup == (old @breaks)[id].lineup
      and settlement.shown == lineup.completed(played_ms)
      and settlement.shown + settlement.released == lineup.spots.size
      and is_ended(old self, id, settlement.shown, self)
  } else {
    identical(self, old self)
  }

  if not (@breaks.get(id) is some(found) and caller.may_manage(found.player)) {
    fail Rejection.missing
  }

  open = @breaks.swap_remove(id) else panic("the break was just found")
  @open_by_player[open.player] -= 1
  shown = open.lineup.completed(played_ms)
  for at, spot in open.lineup.spots {
    invariant every name: Name {
      (was, spots) = (counts((old @campaigns).get(name)), open.lineup.spots)
      counts(@campaigns.get(name))
        == (
          was.0 + Int(is_in(spots[..min(at, shown)], name)),
          was.1 - Int(is_in(spots[..at], name)),
        )
    }

    invariant every name: Name {
      @campaigns.get(name)?.terms == (old @campaigns).get(name)?.terms
    }

    @campaigns[spot.campaign].settle(at < shown)
  }

  @caps.settle(id, open, shown)
  settlement = Settlement { shown, released: open.lineup.spots.size - shown }
  (open.lineup, settlement)
}

// The break has lost just this campaign's spot, and is closed if that was its last. The spot's hold
// is gone, and it no longer counts toward a cap. Nothing is shown, and nothing else changes.
pub spec fn is_skipped(before: Ledger, id: BreakId, name: Name, after: Ledger) -> Bool {
  before.breaks.get(id) is some(open)
    and is_left_of(open, name, after.breaks.get(id))
    and caps.is_released(before.caps, id, open.audience, name, after.caps)
    and differ_only_at(before.breaks, after.breaks, id)
    and has_same_terms(before, after)
    and every other: Name {
      was = counts(before.campaigns.get(other))
      counts(after.campaigns.get(other)) == (was.0, was.1 - Int(other == name))
    }
}

spec fn is_left_of(open: OpenBreak, name: Name, left: OpenBreak?) -> Bool {
  spots = open.lineup.spots_without(name)
  rest = left else return spots.is_empty()
  not spots.is_empty()
    and (rest.lineup.spots == spots and rest.lineup.seconds == open.lineup.seconds)
    and (rest.player == open.player and rest.audience == open.audience)
    and rest.booked == open.booked
}

pub spec fn Ledger.may_skip(self, player: Str, id: BreakId, name: Name) -> Bool {
  @breaks.get(id) is some(open) and open.player == player and open.lineup.may_skip(name)
}

// Releases one spot of a player's open break. Returns that spot, and the lineup that's left.
//
// Nobody else may skip it, since the player wouldn't know, and its report would bill the wrong
// spots.
pub fn Ledger.skip_spot(edit self, player: Str, id: BreakId, name: Name) -> (Spot, Lineup) {
  claim @campaigns.keys() == (old @campaigns).keys()  // The shelves go by their positions.
  claim never panics

  // **Skipping.** A spot can be skipped once, by its break's own player.
  claim succeeds == (old self).may_skip(player, id, name)
  claim if succeeds { is_skipped(old self, id, name, self) } else { identical(self, old self) }
  claim if succeeds { not @may_skip(player, id, name) }
  claim if succeeds {
    (spot, rest) = result
    was = (old @breaks)[id].lineup
    spot.campaign == name and rest.seconds == was.seconds and rest.spots == was.spots_without(name)
  }

  claim every other: Name {
    other == name or identical(@campaigns.get(other), (old @campaigns).get(other))
  }

  edit open = @breaks.get(id) else fail Rejection.missing
  if open.player != player { fail Rejection.missing }
  spec spots = open.lineup.spots
  spot = open.lineup.skip(name)
  prove every other: Name {
    is_in(open.lineup.spots, other) == (other != name and is_in(spots, other))
  }

  prove every other: Name {
    breaks_with(@breaks, other) == breaks_with(old @breaks, other) - Int(other == name)
  }

  @campaigns[name].settle(was_completed: false)
  @caps.release(id, open.audience, name)

  rest = copy open.lineup
  if rest.spots.is_empty() {
    @open_by_player[open.player] -= 1
    @breaks.swap_remove(id)
  }

  (spot, rest)
}

// Whatever is then reported of its break, a skipped spot is neither billed nor released again.
pub proof fn skipped_spot_is_never_shown(
  before: Ledger,
  id: BreakId,
  name: Name,
  skipped: Ledger,
  shown: Int,
  ended: Ledger,
) {
  require is_skipped(before, id, name, skipped), is_ended(skipped, id, shown, ended)

  spec was = counts(before.campaigns.get(name))
  claim counts(ended.campaigns.get(name)) == (was.0, was.1 - 1)
}
