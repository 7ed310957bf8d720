// The one task that reads and changes the books. It serves orders in batches, so that many share a
// sync, and it answers none of a batch until the batch is on disk.
import ./batches { Batch }
import ./books { Books }
import ./desk { Desk, Order }
import ./folding
import ./memory
import ./time_budget { TimeBudget }

const orders_per_visit = 16  // Taking several at once keeps the desk free for the connections.
const least_batch_time = 250us
const most_batch_time = 10ms
const quiet_time = 10s  // After this long with no orders, a fold is unlikely to keep one waiting.

// Runs until the desk is stopped and has no orders left.
pub fn keep_books(edit books: Books) {
  var budget = TimeBudget(), batch_time = least_batch_time
  var had_memory = books.has_memory_for_breaks(), next_sweep = Clock.monotonic()
  loop {
    is_quiet =
      not desk.orders_changed.wait_until(quiet_time, () => Desk.has_orders() or Desk.is_stopped())
    books.reload_if_stale()
    batches.release_unsent(edit books)
    folding.sweep_if_short(edit books, edit next_sweep)
    batch = serve_for(edit books, edit budget, batch_time)

    // A batch is as long as a save, so a slow disk gets fewer syncs and a quick one answers sooner.
    start = Clock.monotonic()
    batches.finish(edit books, batch)
    Desk.close_batch()
    batch_time = min(max(Clock.monotonic() - start, least_batch_time), most_batch_time)

    has_memory = books.has_memory_for_breaks()
    if had_memory and not has_memory { memory.log_shortage() }
    had_memory = has_memory

    is_over = Desk.is_stopped() and not Desk.has_orders()
    folding.fold_if_needed(edit books, is_idle: is_quiet or is_over)
    if is_over { return }
  }
}

// Serves orders until there are no more or the time is up.
fn serve_for(edit books: Books, edit budget: TimeBudget, time: Duration) -> Batch {
  until = Clock.monotonic() + time
  var batch = Batch()
  loop {
    orders = Desk.take_orders(orders_per_visit)
    if orders.is_empty() { return batch }
    is_alone = orders.size == 1 and batch.is_empty()
    set_budget(edit budget, orders)
    for order in take orders { batch.serve(edit books, edit budget, order, is_alone) }
    if Clock.monotonic() >= until { return batch }
  }
}

// It goes by the call that's due first, which may be last in the line.
fn set_budget(edit budget: TimeBudget, taken: [Order]) {
  var (waiting, first) = Desk.backlog()
  for order in taken { first = order.earlier_due(first) }
  if first is some(due) { budget.set(waiting + taken.size, due - Clock.monotonic()) }
}
