// Lemmas for the proof that the tables and the log read back as the ledger was.
part of journal

// An entry leaves no doubt about the ledger that follows it.
proof fn one_outcome(entry: Entry, before: Ledger, a: Ledger, b: Ledger) {
  require records(entry, before, a), records(entry, before, b)
  claim is_same(a, b)

  if entry is :open_break(id, _, _, _, _, _, _) {
    prove a.breaks[id].lineup.spots == b.breaks[id].lineup.spots
    prove a.breaks.get(id) == b.breaks.get(id)
  }

  ledger.same_by_parts(a, b)
}

// Nor does it depend on the order of a ledger's rows, which a fold changes.
proof fn any_order(entry: Entry, a: Ledger, b: Ledger, after: Ledger) {
  require is_same(a, b), records(entry, a, after)
  claim records(entry, b, after)

  ledger.same_breaks_count_alike(a, b)
}

pub proof fn empty_page_leads_nowhere(page: Page, a: Ledger, b: Ledger) {
  require page.entries.is_empty()
  claim leads(a, page, b) == is_same(a, b)

  prove if is_same(a, b) {
    History { entries: [], offsets: [0], ledgers: [a] }.runs(a, page.entries, b)
  }
}

proof fn one_more_entry(
  start: Ledger,
  was: Page,
  before: Ledger,
  entry: Entry,
  page: Page,
  after: Ledger,
) {
  require leads(start, was, before), records(entry, before, after)
  require was.entries.size < page.entries.size, was.entries.is_prefix_of(page.entries)
  require bytes.spells(page.entries[was.entries.size..], entry)
  claim leads(start, page, after)

  prove every history: History {
    if history.runs(start, was.entries, before) { leads(start, page, after) }
  } by {
    any_order(entry, before, history.ledgers[history.entries.size], after)
    longer = History {
      entries: history.entries + [entry],
      offsets: history.offsets + [page.entries.size],
      ledgers: history.ledgers + [after],
    }

    prove longer.runs(start, page.entries, after)
  }
}
