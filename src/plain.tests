// The plain model of the books, which works straight on tables and looks at every campaign for each
// call. The tests compare the server's own code with it.
import server/store
import ./access { Caller }
import ./campaigns { Campaign, Terms }
import ./caps { Cap, Standing }
import ./ledger { Settlement }
import ./lineup { Lineup }
import ./offers { Audience, Offer, Slot }
import ./rejection { Rejection }
import ./state { OpenBreak }
import ./units { BreakId, Name }

const max_campaigns = 10_000
const max_open_breaks = 10_000  // For each player.
const page_size = 100

data BreakIndexes { player: store.Index<Text> }

BreakIndexes is store.Indexes<BreakId, OpenBreak> {
  fn add_keys(edit self, _id: BreakId, open: OpenBreak) { @player.add(open.player) }
}

// A spot that was booked under a cap.
data Booked { id: BreakId, campaign: Name, audience: Audience, at: Moment, span: Duration }

pub type Plain {
  caps: Map<Name, Cap> = Map(),
  booked: List<Booked> = [],
  campaigns: store.Table<Name, Campaign> = store.Table(),
  breaks: store.Table<BreakId, OpenBreak, store.InMemory, BreakIndexes> = store.Table(),
}

pub fn Plain.new() -> Plain { Plain {} }

// ## Campaigns

pub fn Plain.campaign(self, name: Name) -> Campaign {
  @campaigns.get(name) else fail Rejection.missing
}

// Adds a campaign, or gives it new terms and keeps its counts.
pub fn Plain.set_campaign(edit self, name: Name, terms: Terms) {
  if edit @campaigns.get_to_edit(name) is some(campaign) { return campaign.revise(terms) }
  if @campaigns.size() >= max_campaigns { fail Rejection.full }
  @campaigns.insert(name, Campaign(terms))
}

pub fn Plain.remove_campaign(edit self, name: Name) {
  if @campaign(name).held > 0 { fail Rejection.held }
  @set_cap(name, none)
  @campaigns.remove(name)
}

pub fn Plain.set_cap(edit self, name: Name, cap: Cap?) {
  _ = @campaign(name)
  if cap is some(given) {
    @caps[name] = given
  } else {
    @caps.swap_remove(name)
    @booked.retain(spot => spot.campaign != name)
  }
}

fn Plain.counted(self, name: Name, audience: Audience, now: Moment) -> Size {
  @booked.count(it => it.campaign == name and it.audience == audience and now - it.at < it.span)
}

pub fn Plain.standing(self, name: Name, audience: Audience, now: Moment) -> Standing? {
  _ = @campaign(name)
  cap = try @caps.get(name)
  var wait = 0
  while @counted(name, audience, now + 1s * wait) >= cap.showings { wait += 1 }
  Standing { cap, counted: @counted(name, audience, now), wait }
}

pub fn Plain.campaigns_after(self, name: Str) -> List<(Name, Campaign)> {
  @campaigns.all().after(name).limit(page_size).to_list()
}

pub fn Plain.offers(self, slot: Slot, now: Moment) -> List<Offer> {
  var found = List<Offer>()
  for row in @campaigns.all() {
    if @caps.get(row.key()) is some(cap)
        and @counted(row.key(), slot.audience, now) >= cap.showings {
      continue
    }

    if offers.offer(row.key(), row.value(), slot, now) is some(offer) { found.push(offer) }
  }

  found
}

fn Plain.edit_campaign(edit self, name: Name, make_edit: fn(edit Campaign)) {
  var campaign = @campaigns.get(name) else panic("a lineup's campaigns exist")
  make_edit(edit campaign)
  @campaigns.put(name, campaign)
}

// ## Breaks

// Holds a showing for each spot. They all have to be on offer.
pub fn Plain.open_break(edit self, id: BreakId, open: OpenBreak) {
  if @breaks.count_by(it => it.player, open.player) >= max_open_breaks { fail Rejection.full }
  for spot in open.lineup.spots { @edit_campaign(spot.campaign, campaign => campaign.hold()) }
  for spot in open.lineup.spots {
    span = 1s * (@caps.get(spot.campaign) else continue).span
    @booked.push(Booked {
      id,
      campaign: spot.campaign,
      audience: open.audience,
      at: open.booked,
      span,
    })
  }

  @breaks.insert(id, open)
}

// Returns a page of the breaks that the caller may end, oldest first.
pub fn Plain.breaks_after(self, caller: Caller, id: Str) -> List<(BreakId, OpenBreak)> {
  match caller {
    :operator => @breaks.all().after(id).limit(page_size).to_list()
    :player(name) =>
      @breaks.all_with_key(it => it.player, name).after(id).limit(page_size).to_list()
  }
}

pub fn Plain.end_break(edit self, caller: Caller, id: BreakId, played_ms: Size) -> Settlement {
  open = @breaks.get(id) else fail Rejection.missing
  if not caller.may_manage(open.player) { fail Rejection.missing }

  shown = open.lineup.completed(played_ms)
  for at, spot in open.lineup.spots {
    @edit_campaign(spot.campaign, campaign => campaign.settle(at < shown))
    if at >= shown {
      @booked.retain(it => (it.id, it.campaign) != (id, spot.campaign))
    }
  }

  @breaks.remove(id)
  Settlement { shown, released: open.lineup.spots.size - shown }
}

// Returns the lineup that's left.
pub fn Plain.skip_spot(edit self, player: Str, id: BreakId, name: Name) -> Lineup {
  open = @breaks.get(id) else fail Rejection.missing
  if open.player != player { fail Rejection.missing }
  if not open.lineup.spots.any(spot => spot.campaign == name) { fail Rejection.missing }

  var lineup = Lineup(open.lineup.seconds)
  for spot in open.lineup.spots {
    if spot.campaign != name and not lineup.add(spot) { fail Rejection.rivals }
  }

  @edit_campaign(name, campaign => campaign.settle(false))
  @booked.retain(it => (it.id, it.campaign) != (id, name))
  if lineup.spots.is_empty() {
    @breaks.remove(id)
  } else {
    @breaks.put(id, OpenBreak { ..open, lineup })
  }

  lineup
}
