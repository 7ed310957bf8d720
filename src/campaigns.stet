// One campaign, and the count of its showings. Other modules can't write its fields.
import server/store
import ./name_list { NameList }
import ./rejection { Rejection }
import ./units { Name, Price, Seconds, Showings }

// The languages or the regions that a campaign has bought.
pub type Reach = all | only(NameList)

// What the advertiser bought.
pub data Terms {
  category: Name,  // Campaigns in the same category are rivals.
  seconds: Seconds,
  price: Price,
  quota: Showings,  // Both the showings that were promised, and the most that may air.
  starts: Moment,
  ends: Moment,
  languages: Reach,
  regions: Reach,
} where starts < ends

pub type Campaign {
  pub readonly terms: Terms,
  pub readonly shown: Showings = 0,
  pub readonly held: Showings = 0,  // Spots in breaks that haven't ended.
}
  // **Quota.** Even if every held spot airs, the campaign stays within its quota.
  claim @shown + @held <= @terms.quota

pub Campaign is store.Row

pub fn Campaign.new(terms: Terms) -> Campaign { Campaign { terms } }

pub fn Campaign.revise(edit self, terms: Terms) {
  claim succeeds == (terms.quota >= old @shown + old @held)
  claim @shown == old @shown and @held == old @held

  if terms.quota < @shown + @held { fail Rejection.quota }
  @terms = terms
}

// Returns the showings that are neither shown nor held.
pub fn Campaign.left(self) -> Int {
  claim result >= 0 and @shown + @held + result == @terms.quota

  @terms.quota - @shown - @held
}

// Sets one showing aside for a break.
pub fn Campaign.hold(edit self) {
  require @left() > 0
  claim @held == old @held + 1 and @shown == old @shown and @terms == old @terms

  @held += 1
}

// Ends a hold. The showing is counted if its spot played to the end, and is free again if not.
pub fn Campaign.settle(edit self, was_completed: Bool) {
  require @held > 0
  claim @held == old @held - 1 and @terms == old @terms
  claim @shown == old @shown + Int(was_completed)
  claim @left() == old @left() + Int(not was_completed)

  @held -= 1
  if was_completed { @shown += 1 }
}
