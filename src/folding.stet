// Decides when the clerk folds the log into the tables. Every order waits while it does.
import error
import ./books { Books }

pub fn fold(edit books: Books) {
  books.fold(Clock.now()) catch e {
    if e is error.Error(failure) { Log.line("can't fold the log into the tables: {failure}") }
  }
}

pub fn fold_if_needed(edit books: Books, is_idle: Bool) {
  if books.is_fold_due() or (is_idle and books.has_work_for_fold(Clock.now())) { fold(edit books) }
}

// Calls that get filler add nothing to the log, so no fold would come due while they kept coming.
// This leaves four fifths of the time for orders.
pub fn sweep_if_short(edit books: Books, edit next_sweep: MonotonicTime) {
  if not books.ledger.caps.is_sweep_due(Clock.now()) or books.has_memory_for_breaks() { return }
  start = Clock.monotonic()
  if start < next_sweep { return }
  fold(edit books)
  finished = Clock.monotonic()
  next_sweep = finished + 4 * (finished - start)
}
