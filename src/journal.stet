// Saves the ledger in the store. Rewriting a row for every spot is slow, so each batch of changes
// is saved as one page of a log. Now and then the log is folded into the tables, which empties it.
import bytes { Bytes }
import ./campaigns { Terms }
import ./ledger { Ledger }
import ./lineup { Lineup }
import ./offers { Audience }
import ./state { OpenBreak, Page, State }
import ./units { Name, Seconds }

// One change to the ledger. A break's spots are as their campaigns' terms were at the time.
pub type Entry =
  | set_campaign(name: Name, terms: Terms)
  | remove_campaign(name: Name)
  | open_break(
    id: Str,
    player: Str,
    language: Str,
    region: Str,
    booked: Moment,
    seconds: Seconds,
    campaigns: List<Str>,
  )
  | end_break(id: Str, played_ms: Size)

pub Entry is Bytes

pub fn write(edit page: Page, entry: Entry) { bytes.encode_to(entry, edit page.entries) }

pub fn opening(id: Str, open: OpenBreak) -> Entry {
  var campaigns = List<Str>()
  campaigns.reserve(open.lineup.spots.size)
  for spot in open.lineup.spots { campaigns.push(spot.campaign) }
  :open_break(
    id, open.player, open.audience.language, open.audience.region, open.booked, open.lineup.seconds,
    campaigns,
  )
}

// Returns the ledger that the tables and the log add up to.
pub fn load(state: State) -> Ledger {
  var ledger = Ledger.of(state.campaigns.all().to_map(), state.breaks.all().to_map())
    else panic("the store keeps holds in step with breaks")
  for row in state.log.all() {
    page = row.value()
    var at = 0
    while at < page.entries.size {
      entry = bytes.try_decode_at<Entry>(page.entries, edit at) else panic("a page reads back")
      replay(edit ledger, entry) catch _ { panic("only changes that were accepted are logged") }
    }
  }

  ledger
}

fn replay(edit ledger: Ledger, entry: Entry) {
  match entry {
    :set_campaign(name, terms) => ledger.set_campaign(name, terms)
    :remove_campaign(name) => ledger.remove_campaign(name)
    :open_break(id, player, language, region, booked, seconds, campaigns) => {
      var lineup = Lineup(seconds)
      for name in campaigns {
        // allow(slow-guard): a name has 32 bytes at most
        spot = offers.spot_of(name, ledger.campaign(name).terms)
        if not lineup.add(spot) { panic("the logged spots don't make a lineup") }
      }

      // allow(slow-guard): a name has 32 bytes at most
      audience = Audience { language, region }
      ledger.open_break(id, OpenBreak { player, audience, booked, lineup })
    }
    :end_break(id, played_ms) => _ = ledger.end_break(:operator, id, played_ms)
  }
}

// Makes the tables match the ledger, which has to hold just what they and the log do.
pub fn fold(edit state: State, ledger: Ledger) {
  state.log.clear()
  for name in state.campaigns.all().keys() {
    if not ledger.campaigns.has(name) { state.campaigns.remove(name) }
  }

  for name, campaign in ledger.campaigns {
    is_saved = state.campaigns.read(name, saved => saved == campaign) else false
    if not is_saved { state.campaigns.put(name, campaign) }
  }

  for id in state.breaks.all().keys() {
    if not ledger.breaks.has(id) { state.breaks.remove(id) }
  }

  for id, open in ledger.breaks {
    if not state.breaks.has(id) { state.breaks.insert(id, open) }
  }
}
