// The stored data, and the rules that every change to it has to follow.
import server/saved_state
import server/store
import ./access { Caller }
import ./campaigns { Campaign, Terms }
import ./lineup { Lineup, Spot }
import ./offers { Audience, Offer, Slot }
import ./rejection { Rejection }
import ./units { BreakId, Name }

pub const max_campaigns = 10_000
const max_open_breaks = 10_000  // For each player.
const page_size = 100

// A break whose end hasn't been reported. Each of its spots holds one showing of its campaign.
pub data OpenBreak { player: Text, audience: Audience, booked: Moment, lineup: Lineup }

pub data BreakIndexes { player: store.Index<Text>, campaign: store.Index<Text> }

pub BreakIndexes is store.Indexes<BreakId, OpenBreak> {
  fn add_keys(edit self, _id: BreakId, open: OpenBreak) {
    @player.add(open.player)
    for spot in open.lineup.spots { @campaign.add(spot.campaign) }
  }
}

// The changes that were saved together, as journal.stet writes them.
pub data Page { entries: List<u8> = [] }

pub data State {
  campaigns: store.Table<Name, Campaign> = store.Table(max_rows: max_campaigns),
  breaks: store.Table<BreakId, OpenBreak, store.InMemory, BreakIndexes> = store.Table(),
  log: store.Table<Int, Page> = store.Table(),  // What has happened since. It counts from 0.
}

pub State is store.Tables

pub const database = saved_state.Database<State>.new()

pub fn State.new() -> State { State {} }

pub State is saved_state.Stored {
  // This runs after every change, and nothing is saved if a rule is broken.
  fn rules(before: State, after: State, edit tx: saved_state.Tx) {
    holds_match = after.campaigns.all_changes(
      before.campaigns,
      (name, _, _) => after.holds_match(name),
    )
      and after.breaks.all_changes(
        before.breaks,
        (_, was, now) => after.is_held(was) and after.is_held(now),
      )
    tx.guard_rule("a campaign holds one showing for each open break that it's in", holds_match)

    shown_was_held = after.campaigns.all_changes(before.campaigns, (_, was, now) => {
      campaign = now else return true
      newly_shown = campaign.shown - (was?.shown else 0)
      newly_shown == 0 or 0 < newly_shown <= (was?.held else 0) - campaign.held
    })

    tx.guard_rule("a showing is counted only as its hold ends, and stays counted", shown_was_held)
  }
}

fn State.holds_match(self, name: Name) -> Bool {
  (@campaigns.get(name)?.held else 0) == @breaks.count_by(it => it.campaign, name)
}

fn State.is_held(self, row: OpenBreak?) -> Bool {
  open = row else return true
  open.lineup.spots.all(spot => @holds_match(spot.campaign))
}

// ## Campaigns

pub fn State.campaign(self, name: Name) -> Campaign {
  @campaigns.get(name) else fail Rejection.missing
}

// Adds a campaign, or gives it new terms and keeps its counts.
pub fn State.set_campaign(edit self, name: Name, terms: Terms) {
  if edit @campaigns.get_to_edit(name) is some(campaign) { return campaign.revise(terms) }
  if @campaigns.size() >= max_campaigns { fail Rejection.full }
  @campaigns.insert(name, Campaign(terms))
}

pub fn State.remove_campaign(edit self, name: Name) {
  if @campaign(name).held > 0 { fail Rejection.held }
  @campaigns.remove(name)
}

pub fn State.campaigns_after(self, name: Str) -> List<(Name, Campaign)> {
  @campaigns.all().after(name).limit(page_size).to_list()
}

pub fn State.offers(self, slot: Slot, now: Moment) -> List<Offer> {
  var found = List<Offer>()
  for row in @campaigns.all() {
    if offers.offer(row.key(), row.value(), slot, now) is some(offer) { found.push(offer) }
  }

  found
}

pub fn State.is_on_offer(self, spot: Spot, slot: Slot, now: Moment) -> Bool {
  campaign = @campaigns.get(spot.campaign) else return false
  offers.offer(spot.campaign, campaign, slot, now)?.spot == spot
}

fn State.edit_campaign(edit self, name: Name, make_edit: fn(edit Campaign)) {
  var campaign = @campaigns.get(name) else panic("a lineup's campaigns exist")
  make_edit(edit campaign)
  @campaigns.put(name, campaign)
}

// ## Breaks

// Holds a showing for each spot. They all have to be on offer.
pub fn State.open_break(edit self, id: BreakId, open: OpenBreak) {
  if @breaks.count_by(it => it.player, open.player) >= max_open_breaks { fail Rejection.full }
  for spot in open.lineup.spots { @edit_campaign(spot.campaign, campaign => campaign.hold()) }
  @breaks.insert(id, open)
}

// Returns a page of the breaks that the caller may end, oldest first.
pub fn State.breaks_after(self, caller: Caller, id: Str) -> List<(BreakId, OpenBreak)> {
  match caller {
    :operator => @breaks.all().after(id).limit(page_size).to_list()
    :player(name) =>
      @breaks.all_with_key(it => it.player, name).after(id).limit(page_size).to_list()
  }
}

pub data Settlement { shown: Size, released: Size }

spec fn is_settled(before: Campaign?, after: Campaign?, was_completed: Bool) -> Bool {
  before is some(was)
    and after is some(now)
    and now.held == was.held - 1
    and now.shown == was.shown + Int(was_completed)
}

fn State.settle(edit self, name: Name, was_completed: Bool) {
  claim is_settled((old @campaigns).get(name), @campaigns.get(name), was_completed)
  claim every other: Name {
    other == name or identical(@campaigns.get(other), (old @campaigns).get(other))
  }

  @edit_campaign(name, campaign => campaign.settle(was_completed))
}

// Counts the spots that had finished after `played_ms`, and releases the rest.
pub fn State.end_break(edit self, caller: Caller, id: BreakId, played_ms: Size) -> Settlement {
  // **Settling.** A break ends once. A spot that finished is shown, and any other is free again.
  claim if succeeds { (old @breaks).has(id) and not @breaks.has(id) }
  claim if succeeds and (old @breaks).get(id) is some(open) {
    result.shown == open.lineup.completed(played_ms) and every at, spot in open.lineup.spots {
      is_settled(
        (old @campaigns).get(spot.campaign),
        @campaigns.get(spot.campaign),
        at < result.shown,
      )
    }
  }

  open = @breaks.get(id) else fail Rejection.missing
  if not caller.may_manage(open.player) { fail Rejection.missing }

  shown = open.lineup.completed(played_ms)
  for at, spot in open.lineup.spots {
    invariant every i, other in open.lineup.spots {
      if i < at {
        is_settled((old @campaigns).get(other.campaign), @campaigns.get(other.campaign), i < shown)
      } else {
        identical(@campaigns.get(other.campaign), (old @campaigns).get(other.campaign))
      }
    }

    @settle(spot.campaign, at < shown)
  }

  @breaks.remove(id)
  Settlement { shown, released: open.lineup.spots.size - shown }
}
