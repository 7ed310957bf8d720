// Which campaigns may air in a break, and what each one's spot is worth.
import ./campaigns { Campaign, Reach, Terms }
import ./lineup { Spot }
import ./units { Name, Seconds }

pub data Audience { language: Name, region: Name }

pub Audience is Ordered

// A break that is to be filled.
pub data Slot { audience: Audience, seconds: Seconds }

// In hundredths of the unit of prices. It only ranks spots, and nobody is billed by it.
pub type Worth = Int where 100 <= it <= 400 * units.max_price

// A worth, or a price that's worked out from some. It may be 0.
pub type Amount = Int where 0 <= it <= 400 * units.max_price

pub data Offer { spot: Spot, worth: Worth }

const end_of_time = Moment.from_seconds(576_460_752_303)  // The latest that there is.

// This defines an offer. The server gets the same ones faster, from `quote` and the shelves.
pub fn offer(name: Name, campaign: Campaign, slot: Slot, now: Moment) -> Offer? {
  spec bought = campaign.terms

  // **Targeting.** No advertiser pays for an audience or a time that it didn't buy.
  claim if result is not none {
    (if bought.languages is :only(names) { names.has(slot.audience.language) })
      and (if bought.regions is :only(names) { names.has(slot.audience.region) })
      and bought.starts <= now
      and now + Duration.from_seconds(slot.seconds) <= bought.ends
      and campaign.shown + campaign.held < bought.quota
      and bought.seconds <= slot.seconds
  }

  // Nor is a campaign passed over for a break that it did buy.
  claim if (if bought.languages is :only(names) { names.has(slot.audience.language) })
      and (if bought.regions is :only(names) { names.has(slot.audience.region) })
      and bought.starts <= now < bought.ends
      and now + Duration.from_seconds(slot.seconds) <= bought.ends
      and campaign.shown + campaign.held < bought.quota
      and bought.seconds <= slot.seconds {
    result is not none
  }

  // **Pacing.** It never costs a campaign its price, or gives it more than four times that.
  claim if result is some(made) { 100 * bought.price <= made.worth <= 400 * bought.price }
  claim if result is some(made) { made.worth == worth_at(campaign, now) }

  // The rules on a lineup go by its spots, so a spot has to describe its campaign truly.
  claim if result is some(made) {
    made.spot.campaign == name
      and made.spot.category == bought.category
      and made.spot.seconds == bought.seconds
  }

  if not may_air(campaign, slot, now) { return none }
  Offer {
    spot: spot_of(name, campaign.terms),
    worth: campaign.terms.price * urgency(campaign, now),
  }
}

pub fn spot_of(name: Name, terms: Terms) -> Spot {
  Spot { campaign: name, category: terms.category, seconds: terms.seconds }
}

// The whole break has to be within the campaign's dates, since its spot may air anywhere in it.
pub fn may_air(campaign: Campaign, slot: Slot, now: Moment) -> Bool {
  terms = campaign.terms
  campaign.left() > 0
    and terms.seconds <= slot.seconds
    and terms.starts <= now < terms.ends
    and now + Duration.from_seconds(slot.seconds) <= terms.ends
    and reaches(terms, slot.audience)
}

pub fn reaches(terms: Terms, audience: Audience) -> Bool {
  covers(terms.languages, audience.language) and covers(terms.regions, audience.region)
}

fn covers(reach: Reach, name: Name) -> Bool {
  match reach {
    :all => true
    :only(names) => names.has(name)
  }
}

// Returns how fast the campaign has to air from now on to keep its promise, as a percentage of the
// even rate that was planned. Being ahead costs it nothing, and the cap keeps a cheap campaign
// that's nearly out of time from pushing out every other.
fn urgency(campaign: Campaign, now: Moment) -> Int {
  require campaign.left() > 0, now < campaign.terms.ends
  claim 100 <= result <= 400

  terms = campaign.terms
  needed = i128(campaign.left()) * (terms.ends - terms.starts).micros()
  planned = i128(terms.quota) * (terms.ends - now).micros()
  Int(max(100, min(100 * needed / planned, 400)))
}

// What a campaign is worth at some time, or 0 if it can't air then.
pub spec fn worth_at(campaign: Campaign, now: Moment) -> Int {
  terms = campaign.terms
  left = terms.quota - campaign.shown - campaign.held
  if left <= 0 or not terms.starts <= now < terms.ends { return 0 }
  terms.price * urgency_from(
    100 * left * (terms.ends - terms.starts).micros(),
    terms.quota * (terms.ends - now).micros(),
  )
}

// A campaign's urgency as the claims define it, apart from the code above.
spec fn urgency_from(needed: Int, planned: Int) -> Int {
  if planned <= 0 { 400 } else { max(100, min(needed / planned, 400)) }
}

// The campaign has this worth at `start`, and from then until `end`.
pub spec fn is_worth(campaign: Campaign, worth: Int, start: Moment, end: Moment) -> Bool {
  every time: Moment {
    if time == start or start <= time < end { worth_at(campaign, time) == worth }
  }
}

// Returns the worth that an offer of this campaign would have, or 0 if no break can have one. That
// stays the same until the time that's returned with it, unless the campaign changes.
pub fn quote(campaign: Campaign, now: Moment) -> (Amount, Moment) {
  claim never panics
  claim every name: Name, slot: Slot {
    if offer(name, campaign, slot, now) is some(made) { result.0 == made.worth }
  }

  claim is_worth(campaign, result.0, now, result.1)
  claim result.0 == 0 or result.0 >= 100

  terms = campaign.terms
  if campaign.left() == 0 or now >= terms.ends { return (0, end_of_time) }
  if now < terms.starts { return (0, terms.starts) }

  percent = urgency(campaign, now)
  prove percent == urgency_from(
    100 * campaign.left() * (terms.ends - terms.starts).micros(),
    terms.quota * (terms.ends - now).micros(),
  )

  if percent == 400 { return (terms.price * percent, terms.ends) }

  // The next percent is reached when this many microseconds are left.
  needed = i128(campaign.left()) * (terms.ends - terms.starts).micros()
  micros_left = Int(100 * needed / (i128(terms.quota) * (percent + 1)))
  prove every time: Moment {
    if now <= time < terms.ends - 1us * micros_left {
      worth_at(campaign, time) == terms.price * percent
    }
  } by {
    same_urgency(
      100 * needed,
      terms.quota,
      (terms.ends - now).micros(),
      (terms.ends - time).micros(),
      percent,
    )
  }

  (terms.price * percent, terms.ends - 1us * micros_left)
}

// As the time that's left runs down, the urgency stays the same until it's due for its next
// percent.
proof fn same_urgency(needed: Int, quota: Int, time_left: Int, later: Int, percent: Int) {
  require needed >= 0,
    quota > 0,
    0 < later <= time_left,
    percent == urgency_from(needed, quota * time_left)
  require percent == 400 or later > needed / (quota * (percent + 1))
  claim urgency_from(needed, quota * later) == percent

  // It can't fall as the time runs down.
  prove needed / (quota * time_left) <= needed / (quota * later)

  if percent < 400 { prove needed < later * (quota * (percent + 1)) }
}
