// The campaigns and the open breaks, as they're kept in memory. Other modules can't write its
// fields.
import sorted
import ./access { Caller }
import ./campaigns { Campaign, Terms }
import ./lineup { Lineup, Spot }
import ./offers { Slot }
import ./rejection { Rejection }
import ./state { max_campaigns, OpenBreak }
import ./units { BreakId, Name }

const max_open_breaks = 10_000  // For each player.
const page_size = 100

pub type Ledger {
  pub readonly campaigns: Map<Name, Campaign>,
  pub readonly breaks: Map<BreakId, OpenBreak>,
  open_by_player: Map<Text, Int>,
}
  // **Holds.** A campaign holds one showing for each open break that it's in, and no others.
  claim every name: Name { counts(@campaigns.get(name)).1 == breaks_with(@breaks, name) }

  claim every player: Text {
    (@open_by_player.get(player) else 0) == breaks_of(@breaks, player)
  }

pub fn Ledger.new() -> Ledger {
  Ledger { campaigns: Map(), breaks: Map(), open_by_player: Map() }
}

// Returns none if the campaigns' holds don't match the open breaks.
pub fn Ledger.of(
  take campaigns: Map<Name, Campaign>,
  take breaks: Map<BreakId, OpenBreak>,
) -> Ledger? {
  claim if result is some(made) {
    identical(made.campaigns, old campaigns) and identical(made.breaks, old breaks)
  }

  claim (result is not none) == every name: Name {
    counts((old campaigns).get(name)).1 == breaks_with(old breaks, name)
  }

  var open_by_player = Map<Text, Int>(), holds = Map<Name, Int>()
  for at in 0..breaks.size {
    spec done = breaks.values()[..at]

    invariant every player: Text {
      (open_by_player.get(player) else 0) == done.count(open => open.player == player)
    }

    invariant every name: Name {
      (holds.get(name) else 0) == done.count(open => is_in(open.lineup.spots, name))
    }

    open = breaks.value_at(at)
    open_by_player.get_or_insert(open.player, 0) += 1
    count_holds(edit holds, open.lineup)
  }

  if not (every name, campaign in campaigns { campaign.held == (holds.get(name) else 0) }) {
    return none
  }

  if not (every name, count in holds { count == 0 or campaigns.has(name) }) { return none }
  Ledger { campaigns, breaks, open_by_player }
}

fn count_holds(edit holds: Map<Name, Int>, lineup: Lineup) {
  claim every name: Name {
    (holds.get(name) else 0) == ((old holds).get(name) else 0) + Int(is_in(lineup.spots, name))
  }

  for at, spot in lineup.spots {
    invariant every name: Name {
      (holds.get(name) else 0)
        == ((old holds).get(name) else 0) + Int(is_in(lineup.spots[..at], name))
    }

    holds.get_or_insert(spot.campaign, 0) += 1
  }
}

// The showings that are shown, and those that are held.
spec fn counts(campaign: Campaign?) -> (Int, Int) {
  (campaign?.shown else 0, campaign?.held else 0)
}

spec fn is_in(spots: [Spot], name: Name) -> Bool { spots.any(spot => spot.campaign == name) }

spec fn breaks_with(breaks: Map<BreakId, OpenBreak>, name: Name) -> Int {
  breaks.values().count(open => is_in(open.lineup.spots, name))
}

spec fn breaks_of(breaks: Map<BreakId, OpenBreak>, player: Str) -> Int {
  breaks.values().count(open => open.player == player)
}

// ## Campaigns

pub fn Ledger.campaign(self, name: Name) -> Campaign {
  @campaigns.get(name) else fail Rejection.missing
}

// Adds a campaign, or gives it new terms and keeps its counts.
pub fn Ledger.set_campaign(edit self, name: Name, terms: Terms) {
  claim every other: Name {
    counts(@campaigns.get(other)) == counts((old @campaigns).get(other))
  }

  if edit @campaigns.get(name) is some(campaign) { return campaign.revise(terms) }
  if @campaigns.size >= max_campaigns { fail Rejection.full }
  @campaigns[name] = Campaign(terms)
}

pub fn Ledger.remove_campaign(edit self, name: Name) {
  claim if succeeds { counts((old @campaigns).get(name)).1 == 0 }
  claim every other: Name {
    (succeeds and other == name) or identical(@campaigns.get(other), (old @campaigns).get(other))
  }

  if @campaign(name).held > 0 { fail Rejection.held }
  @campaigns.swap_remove(name)
}

pub fn Ledger.campaigns_after(self, after: Str) -> List<(Name, Campaign)> {
  page_of(@campaigns, (name, _) => name > after)
}

pub fn Ledger.are_on_offer(self, spots: [Spot], slot: Slot, now: Moment) -> Bool {
  claim if result {
    every spot in spots {
      @campaigns.get(spot.campaign) is some(campaign)
        and offers.offer(spot.campaign, campaign, slot, now)?.spot == spot
    }
  }

  spots.all(spot => {
    campaign = @campaigns.get(spot.campaign) else return false
    offers.may_air(campaign, slot, now)
      and spot.category == campaign.terms.category
      and spot.seconds == campaign.terms.seconds
  })
}

// Returns the first rows that are wanted, in the order of their keys.
fn page_of<K: Key + Ordered + Copy, V: Copy>(
  rows: Map<K, V>,
  is_wanted: fn(K, V) -> Bool,
) -> List<(K, V)> {
  var wanted = List<Int>()
  for at in 0..rows.size {
    if is_wanted(rows.key_at(at), rows.value_at(at)) { wanted.push(at) }
  }

  first = sorted.smallest(wanted, page_size, (a, b) => rows.key_at(a) < rows.key_at(b))
  first.map(at => (copy rows.key_at(at), copy rows.value_at(at)))
}

// ## Breaks

// Holds a showing for each spot. They all have to be on offer.
pub fn Ledger.open_break(edit self, take id: BreakId, take open: OpenBreak) {
  require not @breaks.has(id)

  // **Holding.** It holds one showing for each spot and no others, and counts none as shown.
  spec spots = (old open).lineup.spots
  claim every name: Name {
    was = counts((old @campaigns).get(name))
    counts(@campaigns.get(name)) == (was.0, was.1 + Int(succeeds and is_in(spots, name)))
  }

  edit count = @open_by_player.get_or_insert(open.player, 0)
  if count >= max_open_breaks { fail Rejection.full }
  count += 1
  for at, spot in open.lineup.spots {
    invariant every name: Name {
      was = counts((old @campaigns).get(name))
      counts(@campaigns.get(name)) == (was.0, was.1 + Int(is_in(spots[..at], name)))
    }

    @campaigns[spot.campaign].hold()
  }

  @breaks.put(id, open)
}

// Returns a page of the breaks that the caller may end, oldest first.
pub fn Ledger.breaks_after(self, caller: Caller, after: Str) -> List<(BreakId, OpenBreak)> {
  page_of(@breaks, (id, open) => id > after and caller.may_manage(open.player))
}

pub data Settlement { shown: Size, released: Size }

spec fn is_settled(before: Campaign?, after: Campaign?, was_completed: Bool) -> Bool {
  before is some(was)
    and after is some(now)
    and now.held == was.held - 1
    and now.shown == was.shown + Int(was_completed)
}

// Counts the spots that had finished after `played_ms`, and releases the rest.
pub fn Ledger.end_break(
  edit self,
  caller: Caller,
  id: BreakId,
  played_ms: Size,
) -> (Lineup, Settlement) {
  // **Settling.** A break ends once. A spot that finished is shown, and any other is free again.
  claim if succeeds { (old @breaks).has(id) and not @breaks.has(id) }
  claim if succeeds and (old @breaks).get(id) is some(open) {
    result.1.shown == open.lineup.completed(played_ms) and every at, spot in open.lineup.spots {
      is_settled(
        (old @campaigns).get(spot.campaign),
        @campaigns.get(spot.campaign),
        at < result.1.shown,
      )
    }
  }

  // No other campaign is counted or released.
  claim every name: Name {
    (succeeds and (old @breaks).get(id) is some(open) and is_in(open.lineup.spots, name))
      or identical(@campaigns.get(name), (old @campaigns).get(name))
  }

  if not (@breaks.get(id) is some(found) and caller.may_manage(found.player)) {
    fail Rejection.missing
  }

  open = @breaks.swap_remove(id) else panic("the break was just found")
  @open_by_player[open.player] -= 1
  shown = open.lineup.completed(played_ms)
  for at, spot in open.lineup.spots {
    invariant every i, other in open.lineup.spots {
      if i < at {
        is_settled((old @campaigns).get(other.campaign), @campaigns.get(other.campaign), i < shown)
      } else {
        identical(@campaigns.get(other.campaign), (old @campaigns).get(other.campaign))
      }
    }

    invariant every name: Name {
      is_in(open.lineup.spots, name) or identical(@campaigns.get(name), (old @campaigns).get(name))
    }

    @campaigns[spot.campaign].settle(at < shown)
  }

  settlement = Settlement { shown, released: open.lineup.spots.size - shown }
  (open.lineup, settlement)
}
