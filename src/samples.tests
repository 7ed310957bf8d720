// Terms, breaks and offers that several modules' tests share.
import random
import ./campaigns { Campaign, Terms }
import ./lineup { Lineup, Spot }
import ./offers { Audience, Offer }
import ./state { OpenBreak }
import ./units { Name, Seconds }

pub const audience = Audience { language: "hi", region: "north" }

pub const terms = Terms {
  category: "cola",
  seconds: 20,
  price: 7,
  quota: 1_000_000,
  starts: Moment.epoch(),
  ends: Moment.epoch() + 10h,
  languages: :all,
  regions: :all,
}

pub fn campaign_with(bought: Terms, shown: Int, held: Int) -> Campaign {
  var campaign = Campaign(bought)
  for _ in 0..shown + held { campaign.hold() }
  for _ in 0..shown { campaign.settle(true) }
  campaign
}

pub fn break_of_fizz(player: Str) -> OpenBreak {
  var lineup = Lineup(30)
  expect lineup.add(Spot { campaign: "fizz", category: "cola", seconds: 20 })
  OpenBreak { player, audience, booked: Moment.epoch(), lineup }
}

pub fn pick(edit rng: random.Rng, choices: [Int]) -> Int { choices[rng.below(choices.size)] }

pub fn offer(campaign: Name, category: Name, seconds: Seconds, price: Int) -> Offer {
  Offer { spot: Spot { campaign, category, seconds }, worth: 100 * price }
}

pub fn names(lineup: Lineup) -> Text { lineup.spots.map(spot => spot.campaign).join(" ") }

// One category pays double, and every other pays the same for each second.
pub fn flat_market() -> List<Offer> {
  List.filled_by(3_000, n => {
    (category, rate) = if n % 7 == 0 { (0, 2_000) } else { (1 + n % 29, 1_000) }
    offer("ad-{n}", "k{category}", 6 + n % 25, rate * (6 + n % 25))
  })
}

pub fn small_market() -> List<Offer> {
  List.filled_by(90, n => {
    (category, rate) = [("game", 1_000), ("cola", 100), ("bank", 100)][n / 30]
    seconds = 10 + 10 * (n / 10 % 3)
    offer(
      "{category}-{seconds}-{n % 10}",
      Name.of(category) else panic("it's a name"),
      seconds,
      rate * seconds,
    )
  })
}

pub fn worth_of(lineup: Lineup, offers: [Offer]) -> Int {
  lineup.spots.sum(
    spot => offers.first_where(it => it.spot == spot)?.worth else panic("it's on offer")
  )
}
