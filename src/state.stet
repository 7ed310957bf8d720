// The stored data, and the rules that every change to it has to follow.
import server/saved_state
import server/store
import ./campaigns { Campaign, Terms }
import ./rejection { Rejection }
import ./units { Name }

const max_campaigns = 10_000

pub type State {
  pub readonly campaigns: store.Table<Name, Campaign> = store.Table(max_rows: max_campaigns),
}

pub State is store.Tables

pub const database = saved_state.Database<State>.new()

pub State is saved_state.Stored {
  fn rules(_before: State, _after: State, edit _tx: saved_state.Tx) {}
}

// ## Campaigns

pub fn State.campaign(self, name: Name) -> Campaign {
  @campaigns.get(name) else fail Rejection.missing
}

// Adds a campaign, or gives it new terms and keeps its counts.
pub fn State.set_campaign(edit self, name: Name, terms: Terms) {
  if edit @campaigns.get_to_edit(name) is some(campaign) { return campaign.revise(terms) }
  if @campaigns.size() >= max_campaigns { fail Rejection.full }
  @campaigns.insert(name, Campaign(terms))
}
