// Offers for tests.
import ./lineup { Lineup, Spot }
import ./offers { Offer }
import ./units { Name, Seconds }

pub fn offer(campaign: Name, category: Name, seconds: Seconds, price: Int) -> Offer {
  Offer { spot: Spot { campaign, category, seconds }, worth: 100 * price }
}

pub fn names(lineup: Lineup) -> Text { lineup.spots.map(spot => spot.campaign).join(" ") }
