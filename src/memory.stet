// How much the server may take on, so that it can always fold its log and load its data again.
//
// These estimates cover the ledger, the store and a fold that rewrites every row. They only go by
// what's held, so they're the same after a restart. test/mixes.stet tries them on the built server.
import runtime
import system
import tasks
import ./campaigns { Reach, Terms }

const per_campaign = 1_700  // With its cap.
const per_listed_byte = 7
const per_break = 1_500
const per_spot = 800
const per_audience = 1_500
const per_mark = 550
const per_search = 1_000_000
const for_the_program = 6_000_000  // Its code, the log and a batch.

// The runtime may stop the clerk once three quarters of the limit is in use, and connections need
// some of that. Campaigns get less, so that they always leave room for breaks.
const most_percent_in_use = 70
const percent_for_all = 65
const percent_for_campaigns = 55

// This is STET_MEMORY, or else the container's or the machine's.
pub fn limit() -> Size {
  Size.of(runtime.read(:memory_limit) else system.no_limit) else panic("it's a size")
}

// This is measured, for data that's past the estimates but may still be served.
pub fn is_nearly_used_up() -> Bool {
  _ = tasks.sleep(20ms)  // The runtime only takes a sample every 10 ms.
  runtime.read(:memory) is some(used) and used > limit() / 100 * most_percent_in_use
}

pub fn log_shortage() {
  Log.line("memory is short, so calls get filler until there's less data, or you raise STET_MEMORY")
}

pub fn of_campaign(terms: Terms) -> Int {
  per_campaign + per_listed_byte * (listed_bytes(terms.languages) + listed_bytes(terms.regions))
}

fn listed_bytes(reach: Reach) -> Int {
  if reach is :only(names) { names.byte_count() } else { 0 }
}

pub fn of_breaks(breaks: Int, spots: Int) -> Int { per_break * breaks + per_spot * spots }

// That's for the spots that count toward caps.
pub fn of_marks(audiences: Int, marks: Int) -> Int { per_audience * audiences + per_mark * marks }

fn share(limit: Size, percent: Int) -> Int { (limit - for_the_program) / 100 * percent }

// In bytes.
pub data Use { campaigns: Int, others: Int }

pub fn Use.allows_breaks(self, limit: Size) -> Bool {
  @campaigns + @others <= share(limit, percent_for_all)
}

pub fn Use.allows_campaigns(self, limit: Size) -> Bool {
  @allows_breaks(limit) and @campaigns <= share(limit, percent_for_campaigns)
}

// Searches and drafts take their memory from what the data has to leave free.
pub fn searches_that_fit(limit: Size) -> Int { limit / 16 / per_search }
pub fn for_a_draft(limit: Size) -> Int { limit / 8 }
