import ./campaigns { Campaign, Terms }
import ./caps { Caps }
import ./offers { Slot }
import ./samples
import ./units { Name }

test "a planner that has learned too much slack recovers" {
  var campaigns = Map<Name, Campaign>()
  for i in 0..1_000 {
    seconds = 1 + i % 25
    campaigns["c{i}"] = Campaign(Terms {
      ..samples.terms,
      category: "{i % 31}",
      seconds,
      price: seconds * (1_000_000 + 1_009 * i % 9_973),
      quota: 1,
    })
  }

  var shelves = Shelves(campaigns, Moment.epoch())
  var planner = Planner { usual_slack: 4 * slack_steps }
  slot = Slot { audience: samples.audience, seconds: 200 }
  filter = shelves.filter(slot, campaigns, Caps())
  expect planner.find_best(edit shelves, filter) is none
  for _ in 0..10 { _ = planner.find_best(edit shelves, filter) }
  expect planner.find_best(edit shelves, filter) is not none
}
