// Works out each campaign's counts from what's saved, for the store's rules. It doesn't use the
// ledger or the journal's replay, so a slip in either can't pass by being made twice.
import bytes
import ./journal { Entry }
import ./state { State }

pub data Counts { shown: Int, held: Int }

data Account { seconds: Int = 0, counts: Counts = Counts { shown: 0, held: 0 } }

// A spot of an open break. `account` is a position among the tally's accounts.
data Airing { account: Size, seconds: Int }

type Tally {
  accounts: Map<Text, Account> = Map(),  // None is removed, so their positions last.
  playing: Map<Text, List<Airing>> = Map(),
}

// Returns the counts that the tables and the log add up to, for each campaign that has any. Returns
// none if the log makes no sense.
pub fn saved_counts(state: State) -> Map<Text, Counts>? {
  var tally = Tally {}
  for row in state.campaigns.all() {
    tally.accounts[row.key()] = row.read(it => Account {
      seconds: it.terms.seconds,
      counts: Counts { shown: it.shown, held: it.held },
    })
  }

  for row in state.log.all() {
    page = row.value()
    var at = 0
    while at < page.entries.size {
      try tally.add(try bytes.try_decode_at<Entry>(page.entries, edit at), state)
    }
  }

  var found = Map<Text, Counts>()
  for name, account in tally.accounts {
    if account != Account { seconds: account.seconds } { found[name] = account.counts }
  }

  found
}

fn Tally.add(edit self, entry: Entry, state: State) -> ()? {
  match entry {
    :set_campaign(name, terms) => @accounts.get_or_insert(name, Account {}).seconds = terms.seconds
    :remove_campaign(name) => @accounts[name] = Account {}
    :set_cap(_, _) => {}
    :open_break(id, _, _, _, _, _, campaigns) => {
      var airings = List<Airing>()
      airings.reserve(campaigns.size)
      for name in campaigns {
        account = try @accounts.position(name)
        @accounts.value_at(account).counts.held += 1
        airings.push(Airing { account, seconds: @accounts.value_at(account).seconds })
      }

      @playing[id] = airings
    }
    :end_break(id, played_ms) => {
      var ends_ms = 0
      for airing in try @take_airings(id, state) {
        ends_ms += 1000 * airing.seconds
        edit counts = @accounts.value_at(airing.account).counts
        counts.held -= 1
        counts.shown += Int(ends_ms <= played_ms)
      }
    }
    :skip_spot(id, name) => {
      account = try @accounts.position(name)
      var airings = try @take_airings(id, state)
      airings.remove(try airings.find_where(airing => airing.account == account))
      @accounts.value_at(account).counts.held -= 1
      @playing[id] = airings
    }
  }

  ()
}

// A break that the log hasn't mentioned yet was opened before the last fold.
fn Tally.take_airings(edit self, id: Str, state: State) -> List<Airing>? {
  if take @playing.swap_remove(id) is some(logged) { return logged }
  var airings = List<Airing>()
  for spot in (try state.breaks.get(id)).lineup.spots {
    airings.push(Airing { account: try @accounts.position(spot.campaign), seconds: spot.seconds })
  }

  airings
}
