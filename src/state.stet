// The stored data, and the rules that every change to it has to follow.
import server/saved_state
import server/store
import ./audit
import ./campaigns { Campaign }
import ./caps { Cap }
import ./lineup { Lineup }
import ./offers { Audience }
import ./units { BreakId, Name }

pub const max_campaigns = 10_000

// A break whose end hasn't been reported. Each of its spots holds one showing of its campaign.
pub data OpenBreak { player: Text, audience: Audience, booked: Moment, lineup: Lineup }

pub data BreakIndexes { campaign: store.Index<Text> }

pub BreakIndexes is store.Indexes<BreakId, OpenBreak> {
  fn add_keys(edit self, _id: BreakId, open: OpenBreak) {
    for spot in open.lineup.spots { @campaign.add(spot.campaign) }
  }
}

// The changes that were saved together, as journal.stet writes them.
pub data Page { entries: List<u8> = [] }

// An audience's marks, as journal.stet writes them. A fold may have to save those of every
// audience, and the store takes over three times as long for rows that have a field for each.
pub data Packed { seen: List<u8> }

pub data State {
  campaigns: store.Table<Name, Campaign> = store.Table(max_rows: max_campaigns),
  breaks: store.Table<BreakId, OpenBreak, store.InMemory, BreakIndexes> = store.Table(),
  caps: store.Table<Name, Cap> = store.Table(),
  audiences: store.Table<Audience, Packed> = store.Table(),
  log: store.Table<Int, Page> = store.Table(),  // What has happened since. It counts from 0.
}

pub State is store.Tables

pub const database = saved_state.Database<State>.new()

pub fn State.new() -> State { State {} }

pub State is saved_state.Stored {
  // This runs after every change, and nothing is saved if a rule is broken.
  fn rules(before: State, after: State, edit tx: saved_state.Tx) {
    holds_match = touched_campaigns(before, after).all(name => after.holds_match(name))
    tx.guard_rule("a campaign holds one showing for each open break that it's in", holds_match)

    // A fold saves many breaks that opened and ended since the last one, so this counts the log
    // too.
    counts_stay = only_adds_a_page(before, after) or has_same_counts(before, after)
    tx.guard_rule("a showing is counted only as its hold ends, and stays counted", counts_stay)
  }
}

// A page has no counts in it to get wrong. It only says what happened to which breaks.
fn only_adds_a_page(before: State, after: State) -> Bool {
  after.campaigns.all_changes(before.campaigns, (_, _, _) => false)
    and after.breaks.all_changes(before.breaks, (_, _, _) => false)
    and after.log.all_changes(
      before.log,
      (number, was, _) => was is none and number == before.log.size(),
    )
}

fn has_same_counts(before: State, after: State) -> Bool {
  audit.saved_counts(before) is some(counts) and audit.saved_counts(after) == counts
}

fn State.holds_match(self, name: Name) -> Bool {
  (@campaigns.get(name)?.held else 0) == @breaks.count_by(it => it.campaign, name)
}

// Returns the campaigns whose rows or open breaks have changed. Counting one's breaks takes time
// for each of them, so a fold mustn't do that for every spot.
fn touched_campaigns(before: State, after: State) -> Set<Name> {
  var names = Set<Name>()
  _ = after.campaigns.all_changes(before.campaigns, (name, _, _) => {
    names.add(name)
    true
  })

  _ = after.breaks.all_changes(before.breaks, (_, was, now) => {
    add_campaigns(edit names, was)
    add_campaigns(edit names, now)
    true
  })

  names
}

fn add_campaigns(edit names: Set<Name>, row: OpenBreak?) {
  open = row else return
  for spot in open.lineup.spots { names.add(spot.campaign) }
}
