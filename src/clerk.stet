// The one task that reads and changes the books. It serves orders in batches, so that many share a
// sync, and it answers none of a batch until the batch is on disk.
import error
import tasks
import ./access { Caller }
import ./booking
import ./books { Books, Stale }
import ./desk { Answer, Assignment, Call, Desk, Job, Order, TicketId }
import ./lineup { Lineup }
import ./ledger { Ledger }
import ./memory
import ./offers { Audience }
import ./pace { Pace }
import ./units { BreakId, Name }
import ./protocol { Command }
import ./state { database, OpenBreak }

const orders_per_visit = 16  // Taking several at once keeps the desk free for the connections.
const least_batch_time = 250us
const most_batch_time = 10ms
const quiet_time = 10s  // After this long with no orders, a fold is unlikely to keep one waiting.

// What a job needs from the disk. A full one keeps a reserve, so that breaks can still end.
type Need = nothing | reserve | room

fn need_of(job: Job) -> Need {
  match job {
    :run(_, :status(_) | :list_campaigns(_) | :list_breaks(_) | :seen(_, _)) => :nothing
    :release(_) | :run(_, :end_break(_, _) | :skip_spot(_, _)) => :reserve
    :run(_, :remove_campaign(_) | :set_cap(_, none)) => :reserve
    :fill(_) | :hold(_, _) | :run(_, :set_campaign(_, _) | :set_cap(_, some(_))) => :room
  }
}

// Orders that have been served, and whose answers are waiting for a save.
type Batch { served: List<(Order, Answer)> = [], need: Need = :nothing }

// Runs until the desk is stopped and has no orders left. A panic, as in planning a lineup, costs
// only the batch that it's in, since the books can be loaded again from the store.
pub fn run() {
  var was_unprovoked = false
  loop {
    loads = Desk.loads()
    tasks.isolated(keep_books) catch tasks.StopReport(report) {
      is_short = report.reason is :memory
      if is_short and Desk.loads() == 0 { quit_for_memory() }
      Log.line("the clerk dropped a batch: {report}")

      // If this keeps happening with no caller's order in hand, starting again won't cure it. But a
      // fold that a crowd of connections left no memory for can wait.
      may_pass = is_short and Desk.loads() > loads and not Desk.is_stopped()
      is_unprovoked = not Desk.drop_batch() and not may_pass
      if is_unprovoked and was_unprovoked {
        if is_short { quit_for_memory() }
        tasks.quit(1)
      }

      was_unprovoked = is_unprovoked
      continue
    }

    return
  }
}

fn quit_for_memory() -> never {
  Log.line("the data is too large for the memory limit, so raise STET_MEMORY")
  tasks.quit(1)
}

fn log_shortage() {
  Log.line("memory is short, so calls get filler until there's less data, or you raise STET_MEMORY")
}

// Data that was saved under a higher limit may not fit. It's better to find that out before the
// server says that it's listening, so this then does the fold that would come soon anyway.
fn open_books() -> Books {
  var books = Books(database.state(), memory.limit())
  if Desk.loads() > 0 {
    books.put_off_fold()  // It may be what stopped the clerk.
  } else if not books.has_memory_for_breaks() {
    if memory.is_nearly_used_up() { quit_for_memory() }
    log_shortage()
    if books.has_work_for_fold(Clock.now()) { fold(edit books) }
  }

  Desk.count_load()
  books
}

fn keep_books() {
  var books = open_books(), pace = Pace(), batch_time = least_batch_time
  var had_memory = books.has_memory_for_breaks(), next_sweep = Clock.monotonic()
  loop {
    is_quiet =
      not desk.orders_changed.wait_until(quiet_time, () => Desk.has_orders() or Desk.is_stopped())
    books.reload_if_stale()
    release_unsent(edit books)
    sweep_if_short(edit books, edit next_sweep)
    batch = serve_for(edit books, edit pace, batch_time)

    // A batch is as long as a save, so a slow disk gets fewer syncs and a quick one answers sooner.
    start = Clock.monotonic()
    finish(edit books, batch)
    Desk.close_batch()
    batch_time = min(max(Clock.monotonic() - start, least_batch_time), most_batch_time)

    has_memory = books.has_memory_for_breaks()
    if had_memory and not has_memory { log_shortage() }
    had_memory = has_memory

    is_over = Desk.is_stopped() and not Desk.has_orders()
    if books.is_fold_due() or ((is_quiet or is_over) and books.has_work_for_fold(Clock.now())) {
      fold(edit books)
    }

    if is_over { return }
  }
}

// Releases the breaks that a failure has left open. If it can't, it tries again before the next
// batch.
fn release_unsent(edit books: Books) {
  claim before Books.end_break(_, _, id, played_ms) {
    played_ms == 0 and any Desk.list_unsent returned unsent { unsent.has(id) }
  }

  ids = Desk.list_unsent()
  if ids.is_empty() { return }
  for id in ids {
    if not books.ledger.breaks.has(id) { continue }
    _ = books.end_break(:operator, id, 0) catch _ { panic("an operator can end any open break") }
  }

  {
    books.save(may_use_reserve: true)
    books.check_fresh()  // A break that's missing may be in a save that's still under way.
  } catch e {
    if e is error.Error(failure) {
      Log.line("can't release the breaks that weren't sent: {failure}")
    }

    return books.reload()
  }

  Desk.clear_unsent()
}

// Calls that get filler add nothing to the log, so no fold would come due while they kept coming.
// This leaves four fifths of the time for orders.
fn sweep_if_short(edit books: Books, edit next_sweep: MonotonicTime) {
  if not books.ledger.caps.is_sweep_due(Clock.now()) or books.has_memory_for_breaks() { return }
  start = Clock.monotonic()
  if start < next_sweep { return }
  fold(edit books)
  finished = Clock.monotonic()
  next_sweep = finished + 4 * (finished - start)
}

fn fold(edit books: Books) {
  books.fold(Clock.now()) catch e {
    if e is error.Error(failure) { Log.line("can't fold the log into the tables: {failure}") }
  }
}

// Serves orders until there are no more or the time is up.
fn serve_for(edit books: Books, edit pace: Pace, time: Duration) -> Batch {
  until = Clock.monotonic() + time
  var batch = Batch {}
  loop {
    orders = Desk.take_orders(orders_per_visit)
    if orders.is_empty() { return batch }
    is_alone = orders.size == 1 and batch.served.is_empty()
    set_pace(edit pace, orders)
    for order in take orders { batch.serve(edit books, edit pace, order, is_alone) }
    if Clock.monotonic() >= until { return batch }
  }
}

// It goes by the call that's due first, which may be last in the line.
fn set_pace(edit pace: Pace, taken: [Order]) {
  var (waiting, first) = Desk.backlog()
  for order in taken { first = order.earlier_due(first) }
  if first is some(due) { pace.set(waiting + taken.size, due - Clock.monotonic()) }
}

fn Batch.serve(edit self, edit books: Books, edit pace: Pace, take order: Order, is_alone: Bool) {
  answer = answer_to(edit books, edit pace, order, is_alone) catch reason {
    :reply("ERR {reason.name}")
  } else return

  if Int(need_of(order.job)) > Int(@need) { @need = need_of(order.job) }
  @served.push((order, answer))
}

fn Batch.booked_ids(self) -> List<BreakId> {
  @served.filter_map(((_, answer)) => if answer is :booked(id, _) { id } else { none })
}

// Saves the batch, and posts its answers.
fn finish(edit books: Books, take batch: Batch) {
  // **Durability.** A batch is only answered once it has been saved.
  claim before post_answers(_) { last Books.save returned _ }
  claim before Desk.post(posted) {
    last Books.save returned _ or every (_, answer) in posted { answer is :unserved }
  }

  // A save that fails or is stopped may still go through.
  Desk.add_unsent(batch.booked_ids())
  books.save(batch.need is not :room) catch e {
    had_no_effect = match e {
      Stale(_) => true
      error.Error(failure) => {
        Log.line("can't save a change: {failure}")
        failure.had_no_effect()
      }
    }

    // allow(may-not-terminate): each try has less need, and one with none has nothing to save
    return recover(edit books, batch, had_no_effect)
  }

  post_answers(batch)
}

fn post_answers(take batch: Batch) {
  var answers = List<(TicketId, Answer)>()
  answers.reserve(batch.served.size)
  for (order, answer) in take batch.served { answers.push((order.ticket, answer)) }
  Desk.post(answers)
}

// Undoes a batch that couldn't be saved. Its orders that need less of the disk get another try,
// unless they'd then be done twice.
fn recover(edit books: Books, failed: Batch, had_no_effect: Bool) {
  books.reload()
  var again = Batch {}, pace = Pace()
  for (order, _) in failed.served {
    need = need_of(order.job)
    if need is :nothing or (had_no_effect and need != failed.need) {
      again.serve(edit books, edit pace, order, is_alone: false)
    } else if order.job is :release(id) {
      Log.line("break {id} was never sent, and may still hold its spots")
      Desk.add_unsent([id])
    } else {
      Desk.post([(order.ticket, :unserved)])
    }
  }

  finish(edit books, again)
}

// The break that was opened is this call's, has its length, and has only spots on offer for it.
spec fn is_booked(before: Ledger, call: Call, now: Moment, id: BreakId, after: Ledger) -> Bool {
  after.breaks.get(id) is some(open)
    and not before.breaks.has(id)
    and ledger.is_opened(before, id, open, after)
    and open.player == call.player
    and open.audience == call.slot.audience
    and open.lineup.seconds == call.slot.seconds
    and every spot in open.lineup.spots { before.is_on_offer(spot, call.slot, now) }
}

// Returns none if the order has gone on to a worker.
fn answer_to(edit books: Books, edit pace: Pace, order: Order, is_alone: Bool) -> Answer? {
  // **Booking.** The lineup that a call is sent is the one that's held for it. A call that gets any
  // other answer holds nothing.
  claim if order.job is :fill(call) | :hold(call, _) {
    if succeeds and result is some(:booked(id, reply)) {
      books.ledger.breaks.get(id) is some(open)
        and reply == protocol.booked(id, open.lineup)
        and any Clock.now returned now {
          is_booked((old books).ledger, call, now, id, books.ledger)
        }
    } else {
      ledger.is_same((old books).ledger, books.ledger)
    }
  }

  // A lineup that nobody got is never billed, and its spots all go back.
  claim if order.job is :release(id) and (old books).ledger.breaks.has(id) {
    succeeds and ledger.is_ended((old books).ledger, id, 0, books.ledger)
  }

  // A command is run as it was given, and with its own caller's rights.
  claim before run_command(_, caller, command) {
    order.job is :release(_)
      or (order.job is :run(asker, asked) and caller == asker and command == asked)
  }

  match order.job {
    :fill(call) | :hold(call, _) if Clock.monotonic() >= call.due => :unserved
    :fill(_) | :hold(_, _) if not books.has_memory_for_breaks() => :unserved
    :fill(call) => {
      now = Clock.now()
      hold(
        edit books,
        call,
        try plan(edit books, edit pace, order.ticket, call, now, is_alone),
        now,
      )
    }
    :hold(call, planned) => {
      now = Clock.now()
      hold(edit books, call, booking.confirm(edit books, edit pace, call.slot, planned, now), now)
    }
    :release(id) => :reply(run_command(edit books, :operator, :end_break(id, 0)))
    :run(caller, command) => :reply(run_command(edit books, caller, command))
  }
}

// Returns none if a worker is to search for the lineup.
fn plan(
  edit books: Books,
  edit pace: Pace,
  ticket: TicketId,
  call: Call,
  now: Moment,
  is_alone: Bool,
) -> Lineup? {
  claim if result is some(lineup) { lineup.seconds == call.slot.seconds }

  if take booking.find_best(edit books, edit pace, call.slot, now) is some(found) {
    // A tie isn't worth making anyone else wait for.
    if not (found.is_tied and is_alone and not Desk.has_orders()) { return found.lineup }
    return booking.break_tie(books.offers(call.slot, now), call.slot.seconds, found)
  }

  if pace.is_at_ease() {
    if Desk.assign(Assignment { ticket, call, offers: books.offers(call.slot, now) }) {
      return none
    }
  }

  books.draft(call.slot, now, pace.draft_time())
}

fn hold(edit books: Books, call: Call, take lineup: Lineup, now: Moment) -> Answer {
  proved require lineup.seconds == call.slot.seconds
  spec is_valid = not (old lineup).spots.is_empty()
    and every spot in (old lineup).spots { (old books).ledger.is_on_offer(spot, call.slot, now) }

  // A lineup that's on offer is held, unless its player has too many breaks open.
  claim (succeeds and result is :booked(_, _))
    == (is_valid and (old books).ledger.has_room_for(call.player))
  claim if succeeds and result is :booked(id, reply) {
    books.ledger.breaks.get(id)?.lineup == old lineup
      and is_booked((old books).ledger, call, now, id, books.ledger)
      and reply == protocol.booked(id, old lineup)
  } else {
    ledger.is_same((old books).ledger, books.ledger)
  }

  // **Caps.** No booking takes any audience's count past its cap, or adds to one that's past it.
  claim every audience: Audience, name: Name {
    if books.ledger.caps.by_campaign.get(name) is some(cap) {
      books.ledger.caps.counted(audience, name, now)
        <= max(cap.showings, (old books).ledger.caps.counted(audience, name, now))
    }
  }

  if lineup.spots.is_empty() { return :unserved }

  // The shelves only propose a spot. Its campaign's own terms decide.
  if not books.ledger.are_on_offer(lineup.spots, call.slot, now) {
    Log.line("a lineup was dropped, since it had a spot that isn't on offer")
    return :unserved
  }

  id = books.new_id(now)
  reply = protocol.booked(id, lineup)
  booked = now.round_down(1ms)
  books.open_break(id, OpenBreak {
    player: call.player,
    audience: call.slot.audience,
    booked,
    lineup,
  })

  :booked(id, reply)
}

fn run_command(edit books: Books, caller: Caller, command: Command) -> Text {
  spec was = (old books).ledger

  // **Reporting.** END settles the break by the time that it gives, and says what it did.
  claim if command is :end_break(id, _) {
    succeeds == (was.breaks.get(id) is some(open) and caller.may_manage(open.player))
  }

  claim if succeeds and command is :end_break(id, played_ms) {
    lineup = was.breaks[id].lineup
    shown = lineup.completed(played_ms)
    ledger.is_ended(was, id, shown, books.ledger)
      and result == "OK shown={shown} released={lineup.spots.size - shown}"
  }

  // SKIP takes out just that spot, and its reply is what's left of the break.
  claim if command is :skip_spot(id, name) {
    succeeds == (caller is :player(player) and was.may_skip(player, id, name))
  }

  claim if succeeds and command is :skip_spot(id, name) {
    ledger.is_skipped(was, id, name, books.ledger)
      and if books.ledger.breaks.get(id) is some(open) {
        result == protocol.booked(id, open.lineup)
      } else {
        result == "FILLER {was.breaks[id].lineup.seconds}"
      }
  }

  // **Ownership.** Whatever the command, only a break's own player changes which spots it's to
  // play. Anyone else leaves it as it was, or ends it.
  claim every id, open in was.breaks {
    books.ledger.breaks.get(id) == open
      or caller == :player(open.player)
      or (command is :end_break(ended, _) and ended == id and not books.ledger.breaks.has(id))
  }

  // An operator's CAP or UNCAP of a campaign is done as it was given.
  claim if command is :set_cap(name, cap) {
    succeeds == (caller is :operator and was.campaigns.has(name))
      and if succeeds { ledger.is_cap_set(was, name, cap, books.ledger) }
  }

  // A rejection changes nothing, and a player can only list and end breaks, and skip their spots.
  claim if fails { identical(books.ledger, was) }
  claim if succeeds {
    caller is :operator or command is :list_breaks(_) | :end_break(_, _) | :skip_spot(_, _)
  }

  match command {
    :set_campaign(name, terms) => {
      caller.check_operator()
      books.set_campaign(name, terms)
      "OK"
    }
    :status(name) => {
      caller.check_operator()
      "OK {protocol.counts(books.ledger.campaign(name))}"
    }
    :remove_campaign(name) => {
      caller.check_operator()
      books.remove_campaign(name)
      "OK"
    }
    :set_cap(name, cap) => {
      caller.check_operator()
      books.set_cap(name, cap)
      "OK"
    }
    :seen(name, audience) => {
      caller.check_operator()
      "OK {protocol.standing(books.ledger.standing(name, audience, Clock.now()))}"
    }
    :list_campaigns(after) => {
      caller.check_operator()
      protocol.campaign_listing(books.ledger.campaigns_after(after))
    }
    :list_breaks(after) => protocol.break_listing(books.ledger.breaks_after(caller, after))
    :end_break(id, played_ms) => {
      settlement = books.end_break(caller, id, played_ms)
      "OK shown={settlement.shown} released={settlement.released}"
    }
    :skip_spot(id, name) => protocol.remaining(id, books.skip_spot(caller.player_name(), id, name))
  }
}
