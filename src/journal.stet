// Saves the ledger in the store. Rewriting a row for every spot is slow, so each batch of changes
// is saved as one page of a log. Now and then the log is folded into the tables, which empties it.
part proofs/journal

import bytes { Bytes }
import server/store
import ./campaigns { Terms }
import ./caps { Cap, Caps, Seen }
import ./ledger { is_cap_set, is_ended, is_opened, is_removed, is_same, is_set, is_skipped, Ledger }
import ./lineup { Lineup, Spot }
import ./offers { Audience }
import ./rejection { Rejection }
import ./state { OpenBreak, Packed, Page, State }
import ./units { BreakId, Name, Seconds }

// One change to the ledger. A break's spots are as their campaigns' terms and caps were at the
// time.
pub type Entry =
  | set_campaign(name: Name, terms: Terms)
  | remove_campaign(name: Name)
  | open_break(
    id: Str,
    player: Str,
    language: Str,
    region: Str,
    booked: Moment,
    seconds: Seconds,
    campaigns: List<Str>,
  )
  | end_break(id: Str, played_ms: Size)
  | set_cap(name: Name, cap: Cap?)
  | skip_spot(id: Str, name: Name)

pub Entry is Bytes

// A spot is as its campaign's terms are now, so its campaign's name is enough to log it by.
pub spec fn is_current(spot: Spot, ledger: Ledger) -> Bool {
  ledger.campaigns.get(spot.campaign) is some(campaign)
    and spot.category == campaign.terms.category
    and spot.seconds == campaign.terms.seconds
    and campaign.shown + campaign.held < campaign.terms.quota
}

spec fn lists(campaigns: [Str], spots: [Spot], ledger: Ledger) -> Bool {
  campaigns.size == spots.size
    and every at, spot in spots { spot.campaign == campaigns[at] and is_current(spot, ledger) }
}

// The entry says all that changed between these two ledgers.
pub spec fn records(entry: Entry, before: Ledger, after: Ledger) -> Bool {
  match entry {
    :set_campaign(name, terms) => before.may_set(name, terms) and is_set(before, name, terms, after)
    :remove_campaign(name) => before.may_remove(name) and is_removed(before, name, after)
    :open_break(id, player, language, region, booked, seconds, campaigns) => after.breaks.get(id)
        is some(open)
      and (open.player == player and open.booked == booked and open.lineup.seconds == seconds)
      and (open.audience.language == language and open.audience.region == region)
      and lists(campaigns, open.lineup.spots, before)
      and not before.breaks.has(id)
      and before.has_room_for(player)
      and is_opened(before, id, open, after)
    :end_break(id, played_ms) => before.breaks.get(id) is some(open)
      and is_ended(before, id, open.lineup.completed(played_ms), after)
    :set_cap(name, cap) => before.campaigns.has(name) and is_cap_set(before, name, cap, after)
    :skip_spot(id, name) => before.breaks.get(id) is some(open)
      and before.may_skip(open.player, id, name)
      and is_skipped(before, id, name, after)
  }
}

// A page's entries, with where each one starts and the ledger before it. The last offset and the
// last ledger are those at the page's end.
spec data History { entries: List<Entry>, offsets: List<Int>, ledgers: List<Ledger> }

spec fn History.is_told_by(self, page: [u8]) -> Bool {
  count = @entries.size
  @offsets.size == count + 1
    and @ledgers.size == count + 1
    and @offsets[0] == 0
    and @offsets[count] == page.size
    and every i in 0..count {
      0 <= @offsets[i] < @offsets[i + 1] <= page.size
        and bytes.spells(page[@offsets[i]..@offsets[i + 1]], @entries[i])
        and records(@entries[i], @ledgers[i], @ledgers[i + 1])
    }
}

spec fn History.runs(self, before: Ledger, page: [u8], after: Ledger) -> Bool {
  @is_told_by(page) and is_same(before, @ledgers[0]) and is_same(after, @ledgers[@entries.size])
}

// The page records every change between these two ledgers, in order, and has nothing else.
pub spec fn leads(before: Ledger, page: Page, after: Ledger) -> Bool {
  opaque
  any history: History { history.runs(before, page.entries, after) }
}

pub fn write(edit page: Page, entry: Entry) {
  claim every start: Ledger, before: Ledger, after: Ledger {
    if leads(start, old page, before) and records(entry, before, after) {
      leads(start, page, after)
    }
  }

  spec was = page
  bytes.encode_to(entry, edit page.entries)
  prove every start: Ledger, before: Ledger, after: Ledger {
    if leads(start, was, before) and records(entry, before, after) { leads(start, page, after) }
  } by {
    one_more_entry(start, was, before, entry, page, after)
  }
}

pub fn opening(id: Str, open: OpenBreak) -> Entry {
  claim every before: Ledger, after: Ledger {
    if not before.breaks.has(id)
        and before.has_room_for(open.player)
        and is_opened(before, id, open, after)
        and open.lineup.spots.all(spot => is_current(spot, before)) {
      records(result, before, after)
    }
  }

  var campaigns = List<Str>()
  campaigns.reserve(open.lineup.spots.size)
  for at, spot in open.lineup.spots {
    invariant campaigns.size == at
      and every i in 0..at { campaigns[i] == open.lineup.spots[i].campaign }

    campaigns.push(spot.campaign)
  }

  :open_break(
    id, open.player, open.audience.language, open.audience.region, open.booked, open.lineup.seconds,
    campaigns,
  )
}

spec fn tables_hold(state: State, ledger: Ledger) -> Bool {
  (every name: Name { state.campaigns.row(name) == ledger.campaigns.get(name) })
    and (every id: BreakId { state.breaks.row(id) == ledger.breaks.get(id) })
    and (every name: Name { state.caps.row(name) == ledger.caps.by_campaign.get(name) })
    and every audience: Audience {
      packs(state.audiences.row(audience), ledger.caps.seen.get(audience))
    }
}

spec fn packs(row: Packed?, seen: Seen?) -> Bool {
  packed = row else return seen is none
  seen is some(it) and bytes.spells(packed.seen, it)
}

// The ledger that the tables hold, and then the one after each page.
spec data Stages { ledgers: List<Ledger> }

spec fn Stages.are_in(self, state: State) -> Bool {
  @ledgers.size == state.log.size() + 1
    and tables_hold(state, @ledgers[0])
    and every number in 0..state.log.size() {
      state.log.row(number) is some(page) and leads(@ledgers[number], page, @ledgers[number + 1])
    }
}

spec fn Stages.end_in(self, state: State, ledger: Ledger) -> Bool {
  @are_in(state) and is_same(ledger, @ledgers[state.log.size()])
}

// The tables and the log add up to this ledger.
pub spec fn stores(state: State, ledger: Ledger) -> Bool {
  opaque
  any stages: Stages { stages.end_in(state, ledger) }
}

// Returns the ledger that the tables and the log add up to.
pub fn load(state: State) -> Ledger {
  // **Reading back.** What was stored is accepted, and gives the same ledger.
  claim every saved: Ledger {
    if stores(state, saved) { succeeds and is_same(result, saved) }
  }

  var ledger = load_tables(state) else fail Damaged {}
  for number in 0..state.log.size() {
    invariant every stages: Stages {
      if stages.are_in(state) { is_same(ledger, stages.ledgers[number]) }
    }

    page = state.log.get(number) else fail Damaged {}
    prove every stages: Stages {
      if stages.are_in(state) { leads(ledger, page, stages.ledgers[number + 1]) }
    } by {
      same_both_ways(ledger, stages.ledgers[number])
    }

    replay_page(edit ledger, page)
  }

  prove every saved: Ledger, stages: Stages {
    if stages.end_in(state, saved) { is_same(ledger, saved) }
  } by {
    same_as_one(ledger, saved, stages.ledgers[state.log.size()])
  }

  ledger
}

fn load_tables(state: State) -> Ledger? {
  claim every saved: Ledger {
    if tables_hold(state, saved) { result is some(loaded) and is_same(loaded, saved) }
  }

  (campaigns, breaks) = (state.campaigns.all().to_map(), state.breaks.all().to_map())
  prove every saved: Ledger {
    if tables_hold(state, saved) { campaigns == saved.campaigns and breaks == saved.breaks }
  }

  prove every saved: Ledger {
    if tables_hold(state, saved) { ledger.holds_match(campaigns, breaks) }
  } by {
    ledger.holds_match_in_any_order(saved, campaigns, breaks)
  }

  Ledger.of(campaigns, breaks, try load_caps(state))
}

fn load_caps(state: State) -> Caps? {
  claim every saved: Ledger {
    if tables_hold(state, saved) { result is some(loaded) and caps.is_same(loaded, saved.caps) }
  }

  found = Caps.of(state.caps.all().to_map(), try unpack(state.audiences.all().to_map()))
  prove every saved: Ledger {
    if tables_hold(state, saved) { caps.is_same(found, saved.caps) }
  } by {
    caps.same_by_rows(found, saved.caps)
  }

  found
}

fn unpack(rows: Map<Audience, Packed>) -> Map<Audience, Seen>? {
  claim every saved: Map<Audience, Seen> {
    if (every audience: Audience { packs(rows.get(audience), saved.get(audience)) }) {
      result is some(found)
        and every audience: Audience { found.get(audience) == saved.get(audience) }
    }
  }

  var audiences = Map<Audience, Seen>()
  for audience, packed in rows {
    invariant every other: Audience {
      if rows.has(other) and not _rest.has(other) {
        audiences.has(other) and every seen: Seen {
          if bytes.spells(rows[other].seen, seen) { audiences[other] == seen }
        }
      } else {
        not audiences.has(other)
      }
    }

    audiences[audience] = try bytes.try_decode<Seen>(packed.seen)
  }

  audiences
}

pub fn add_page(edit state: State, page: Page) {
  claim every before: Ledger, after: Ledger {
    if stores(old state, before) and leads(before, page, after) { stores(state, after) }
  }

  spec was = state
  state.log.insert(state.log.size(), page)
  prove every before: Ledger, after: Ledger {
    if stores(was, before) and leads(before, page, after) { stores(state, after) }
  } by {
    one_more_page(was, before, page, state, after)
  }
}

// What's saved makes no sense. Nothing that this program saves can cause that.
pub data Damaged {}

fn replay_page(edit ledger: Ledger, page: Page) {
  claim every after: Ledger {
    if leads(old ledger, page, after) { succeeds and is_same(ledger, after) }
  }

  var at = 0
  spec var done = 0
  while at < page.entries.size {
    invariant done >= 0 and every history: History {
      if history.is_told_by(page.entries) and is_same(old ledger, history.ledgers[0]) {
        done <= history.entries.size
          and at == history.offsets[done]
          and is_same(ledger, history.ledgers[done])
      }
    }

    spec before = ledger
    entry = bytes.try_decode_at<Entry>(page.entries, edit at) else fail Damaged {}
    prove every history: History {
      if history.is_told_by(page.entries) and is_same(old ledger, history.ledgers[0]) {
        done < history.entries.size
          and at == history.offsets[done + 1]
          and records(entry, before, history.ledgers[done + 1])
      }
    } by {
      prove entry == history.entries[done]
      same_both_ways(before, history.ledgers[done])
      any_order(entry, history.ledgers[done], before, history.ledgers[done + 1])
    }

    replay(edit ledger, entry)
    prove every after: Ledger {
      if records(entry, before, after) { is_same(ledger, after) }
    } by {
      one_outcome(entry, before, ledger, after)
    }

    spec done += 1
  }

  prove every after: Ledger, history: History {
    if history.runs(old ledger, page.entries, after) { is_same(ledger, after) }
  } by {
    same_as_one(ledger, after, history.ledgers[done])
  }
}

fn replay(edit ledger: Ledger, entry: Entry) {
  claim never panics
  claim if succeeds { records(entry, old ledger, ledger) }
  claim every after: Ledger {
    if records(entry, old ledger, after) { succeeds }
  }

  match entry {
    :set_campaign(name, terms) => ledger.set_campaign(name, terms)
    :remove_campaign(name) => ledger.remove_campaign(name)
    :open_break(id, player, language, region, booked, seconds, campaigns) => {
      if ledger.breaks.has(id) { fail Damaged {} }
      lineup = lineup_of(campaigns, seconds, ledger) else fail Damaged {}
      audience = Audience {
        language: Name.of(language) else fail Damaged {},
        region: Name.of(region) else fail Damaged {},
      }

      ledger.open_break(id, OpenBreak { player, audience, booked, lineup })
    }
    :end_break(id, played_ms) => _ = ledger.end_break(:operator, id, played_ms)
    :set_cap(name, cap) => ledger.set_cap(name, cap)
    :skip_spot(id, name) => {
      // The log doesn't say who skipped it, and earlier builds let operators do that.
      player = (ledger.breaks.get(id) else fail Rejection.missing).player
      _ = ledger.skip_spot(player, id, name)
    }
  }
}

fn lineup_of(campaigns: [Str], seconds: Seconds, ledger: Ledger) -> Lineup? {
  claim if result is some(lineup) {
    lineup.seconds == seconds and lists(campaigns, lineup.spots, ledger)
  }

  claim every logged: Lineup {
    if logged.seconds == seconds and lists(campaigns, logged.spots, ledger) { result == logged }
  }

  var lineup = Lineup(seconds)
  for at, word in campaigns {
    invariant lineup.seconds == seconds and lists(campaigns[..at], lineup.spots, ledger)
    invariant every logged: Lineup {
      if lists(campaigns, logged.spots, ledger) { lineup.spots == logged.spots[..at] }
    }

    name = try Name.of(word)
    campaign = try ledger.campaigns.get(name)
    if campaign.left() == 0 or not lineup.add(offers.spot_of(name, campaign.terms)) { return none }
  }

  lineup
}

// Makes the tables match the ledger, which has to hold just what they and the log do.
pub fn fold(edit state: State, ledger: Ledger) {
  claim stores(state, ledger) and state.log.size() == 0

  state.log.clear()
  copy_rows(edit state.campaigns, ledger.campaigns)
  copy_rows(edit state.breaks, ledger.breaks)
  copy_rows(edit state.caps, ledger.caps.by_campaign)
  copy_rows(edit state.audiences, pack(ledger.caps.seen))
  prove Stages { ledgers: [ledger] }.end_in(state, ledger)
}

fn pack(audiences: Map<Audience, Seen>) -> Map<Audience, Packed> {
  claim every audience: Audience { packs(result.get(audience), audiences.get(audience)) }

  var rows = Map<Audience, Packed>()
  for audience, seen in audiences { rows[audience] = Packed { seen: bytes.encode(seen) } }
  rows
}

// It leaves the rows that are right alone, so that the store needn't write them again.
fn copy_rows<K: store.SavedKey + Key, V: Copy + Owned + Equal, By: store.Indexes<K, V>>(
  edit table: store.Table<K, V, store.InMemory, By>,
  rows: Map<K, V>,
) {
  claim every key: K { table.row(key) == rows.get(key) }

  keys = table.all().keys()
  for done, key in keys {
    invariant every other: K {
      if table.row(other) is not none { rows.has(other) or keys[done..].has(other) }
    }

    if not rows.has(key) { table.remove(key) }
  }

  for key, row in rows {
    invariant every other: K { _rest.has(other) or table.row(other) == rows.get(other) }

    is_saved = table.read(key, saved => saved == row) else false
    if not is_saved { table.put(key, row) }
  }
}
