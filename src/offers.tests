import ./name_list { NameList }
import ./samples { campaign_with }

const slot = Slot { audience: samples.audience, seconds: 60 }

// It promises 10 showings over 10 hours.
const terms = Terms { ..samples.terms, quota: 10 }

fn worth(campaign: Campaign, after: Duration) -> Int? {
  offer("fizz", campaign, slot, Moment.epoch() + after)?.worth
}

test "a campaign airs only to an audience whose language and region it bought" {
  cases = [
    ("hi", "north", true),
    ("hi", "south", false),
    ("ta", "north", false),
    ("north", "hi", false),
  ]
  for (language, region, is_offered) in cases {
    campaign = Campaign(Terms {
      ..terms,
      languages: :only(NameList.of(["en", language])),
      regions: :only(NameList.of([region])),
    })

    expect (worth(campaign, 0s) is not none) == is_offered
  }
}

test "a campaign airs only in a break that's wholly within its dates" {
  expect worth(Campaign(terms), -1ms) is none
  expect worth(Campaign(terms), 0s) is not none
  expect worth(Campaign(terms), 10h - 60s) is not none
  expect worth(Campaign(terms), 10h - 59s) is none
}

test "a campaign isn't offered if its spot is too long, or nothing is left of its quota" {
  expect worth(Campaign(Terms { ..terms, seconds: 60 }), 0s) is not none
  expect worth(Campaign(Terms { ..terms, seconds: 61 }), 0s) is none
  expect worth(Campaign(Terms { ..terms, quota: 0 }), 0s) is none
  expect worth(campaign_with(terms, 4, 5), 0s) is not none
  expect worth(campaign_with(terms, 4, 6), 0s) is none
}

test "a campaign is worth more the further it's behind, up to four times its price" {
  expect worth(campaign_with(terms, 9, 0), 5h) == 700  // It's ahead.
  expect worth(campaign_with(terms, 5, 0), 5h) == 700  // It's on pace.
  expect worth(campaign_with(terms, 2, 3), 5h) == 700  // What's held is about to air.
  expect worth(campaign_with(terms, 4, 0), 5h) == 840
  expect worth(campaign_with(terms, 0, 0), 5h) == 1_400
  expect worth(campaign_with(terms, 0, 0), 9h) == 2_800
}

test "the largest terms don't overflow" {
  ends = Moment.epoch() + 24h * 365 * 8_000
  campaign = Campaign(Terms { ..terms, price: units.max_price, quota: 1_000_000_000, ends })
  expect worth(campaign, 24h * 365 * 4_000) == 200 * units.max_price
  expect worth(campaign, 24h * 365 * 7_999) == 400 * units.max_price

  (quoted, until) = quote(campaign, Moment.epoch() + 24h * 365 * 4_000)
  expect quote(campaign, until - 1us).0 == quoted
  expect quote(campaign, until).0 == 201 * units.max_price
  expect quote(campaign, ends).1 > ends  // A campaign that's over never needs another look.
}

type Aired = Int where 0 <= it <= 9
type Elapsed = Int where 0 <= it <= 35_000

test "a quote is the offer's worth, up to the microsecond at which it runs out" (
  shown: Aired,
  seconds: Elapsed,
) {
  campaign = campaign_with(terms, shown, 0)
  (quoted, until) = quote(campaign, Moment.epoch() + Duration.from_seconds(seconds))
  expect quoted == worth(campaign, Duration.from_seconds(seconds))
  expect quote(campaign, until - 1us) == (quoted, until)
  expect quote(campaign, until).0 != quoted
}
