// Lemmas for the proof that the tables and the log read back as the ledger was.
part of journal

// An entry leaves no doubt about the ledger that follows it.
proof fn one_outcome(entry: Entry, before: Ledger, a: Ledger, b: Ledger) {
  require records(entry, before, a), records(entry, before, b)
  claim is_same(a, b)

  if entry is :open_break(id, _, _, _, _, _, _) {
    prove a.breaks[id].lineup.spots == b.breaks[id].lineup.spots
    prove a.breaks.get(id) == b.breaks.get(id)
  }

  ledger.same_by_parts(a, b)
}

// Nor does it depend on the order of a ledger's rows, which a fold changes.
proof fn any_order(entry: Entry, a: Ledger, b: Ledger, after: Ledger) {
  require is_same(a, b), records(entry, a, after)
  claim records(entry, b, after)

  ledger.same_breaks_count_alike(a, b)
  caps.any_layout(a.caps, b.caps, after.caps)
  prove records(entry, b, after) by { cases entry }
}

proof fn same_both_ways(a: Ledger, b: Ledger) {
  require is_same(a, b)
  claim is_same(b, a)
}

proof fn same_as_one(a: Ledger, b: Ledger, one: Ledger) {
  require is_same(a, one), is_same(b, one)
  claim is_same(a, b)
}

pub proof fn empty_page_leads_nowhere(page: Page, a: Ledger, b: Ledger) {
  require page.entries.is_empty()
  claim leads(a, page, b) == is_same(a, b)

  prove if is_same(a, b) {
    History { entries: [], offsets: [0], ledgers: [a] }.runs(a, page.entries, b)
  }
}

proof fn one_more_entry(
  start: Ledger,
  was: Page,
  before: Ledger,
  entry: Entry,
  page: Page,
  after: Ledger,
) {
  require leads(start, was, before), records(entry, before, after)
  require was.entries.size < page.entries.size, was.entries.is_prefix_of(page.entries)
  require bytes.spells(page.entries[was.entries.size..], entry)
  claim leads(start, page, after)

  prove every history: History {
    if history.runs(start, was.entries, before) { leads(start, page, after) }
  } by {
    any_order(entry, before, history.ledgers[history.entries.size], after)
    longer = History {
      entries: history.entries + [entry],
      offsets: history.offsets + [page.entries.size],
      ledgers: history.ledgers + [after],
    }

    prove longer.runs(start, page.entries, after)
  }
}

pub proof fn leads_from_same(a: Ledger, b: Ledger, page: Page, after: Ledger) {
  require is_same(a, b), leads(a, page, after)
  claim leads(b, page, after)

  prove every history: History {
    if history.runs(a, page.entries, after) { history.runs(b, page.entries, after) }
  } by {
    same_both_ways(a, b)
    same_as_one(b, history.ledgers[0], a)
  }
}

proof fn one_more_page(was: State, before: Ledger, page: Page, state: State, after: Ledger) {
  require stores(was, before), leads(before, page, after)
  require identical(state.campaigns, was.campaigns), identical(state.breaks, was.breaks)
  require identical(state.caps, was.caps), identical(state.audiences, was.audiences)
  require state.log.size() == was.log.size() + 1,
    identical(state.log.row(was.log.size()), some(page))
  require every number in 0..was.log.size() {
    identical(state.log.row(number), was.log.row(number))
  }

  claim stores(state, after)

  prove every stages: Stages {
    if stages.end_in(was, before) { stores(state, after) }
  } by {
    leads_from_same(before, stages.ledgers[was.log.size()], page, after)
    prove Stages { ledgers: stages.ledgers + [after] }.end_in(state, after)
  }
}

// This is where it all starts: a new store holds an empty ledger.
pub proof fn new_store_is_empty() {
  claim stores(State(), Ledger())

  prove Stages { ledgers: [Ledger()] }.end_in(State(), Ledger())
}
