// Where connections leave orders for the clerk and collect their answers, and where the clerk
// leaves searches for the workers. All cores share it.
import tasks
import ./access { Caller }
import ./lineup { Lineup }
import ./offers { Offer, Slot }
import ./protocol { Command }
import ./units { BreakId }

const max_waiting_orders = 10_000
const max_waiting_searches = 4

pub const orders_changed = tasks.Notify.new()
pub const searches_changed = tasks.Notify.new()
pub const stage_changed = tasks.Notify.new()
const answer_posted = tasks.Notify.new()

pub type TicketId = distinct Int

// A player's request for a break.
pub data Call { player: Text, slot: Slot, search_until: MonotonicTime, due: MonotonicTime }

pub type Job =
  | fill(Call)
  | hold(Call, planned: Lineup)  // A worker has searched for this call.
  | release(BreakId)             // No caller has seen this lineup.
  | run(Caller, Command)

pub data Order { ticket: TicketId, job: Job }

pub fn Order.earlier_due(self, other: MonotonicTime?) -> MonotonicTime? {
  if @job is :fill(call) | :hold(call, _) { min(call.due, other else call.due) } else { other }
}

pub data Assignment { ticket: TicketId, call: Call, offers: List<Offer> }

pub type Answer =
  | booked(id: BreakId, reply: Text)
  | reply(Text)
  | unserved  // There's nothing to air, or no time, or the disk has failed.

pub fn Answer.into_reply(take self) -> Text? {
  match take self {
    :booked(_, reply) | :reply(reply) => reply
    :unserved => none
  }
}

// How far the clerk has got. It's kept here so that it outlasts a panic in the clerk.
pub type Stage =
  | first_load  // The books have never been loaded, so the server isn't listening yet.
  | serving
  | reload  // The clerk was stopped as it served, and hasn't loaded the books again yet.

pub locked port Desk = Tickets {
  submit,
  has_answer,
  collect,
  abandon,
  has_orders,
  take_orders,
  backlog,
  post,
  close_batch,
  drop_batch,
  add_unsent,
  list_unsent,
  clear_unsent,
  assign,
  next_search,
  has_searches,
  hand_back,
  set_stage,
  stage,
  stop,
  is_stopped,
}

// A ticket is open for as long as its caller is waiting. A lineup that isn't collected is released.
pub type Tickets {
  issued: Int = 0,
  orders: Deque<Order> = Deque(),
  searches: Deque<Assignment> = Deque(),
  answers: Map<TicketId, Answer?> = Map(),
  clerk_stage: Stage = :first_load,
  was_stopped: Bool = false,

  // What the clerk has taken for its batch, in case it panics.
  taken_tickets: List<TicketId> = [],
  taken_releases: List<Order> = [],

  // Breaks that may be open in the store, though no caller has had them and no order will release
  // them. They're kept here so that they outlast a panic in the clerk.
  unsent: Set<BreakId> = Set(),
}
  claim every ticket, _ in @answers { Int(ticket) <= @issued }

pub fn Tickets.new() -> Tickets { Tickets {} }

// Returns the key that's woken when this ticket has an answer.
pub fn answered(ticket: TicketId) -> tasks.Notify { answer_posted.derive(Int(ticket)) }

fn Tickets.enqueue(edit self, take order: Order, is_urgent: Bool) {
  if @orders.is_empty() { orders_changed.wake_all() }
  if is_urgent { @orders.push_front(order) } else { @orders.push_back(order) }
}

fn Tickets.discard(edit self, ticket: TicketId, answer: Answer?) {
  if answer is some(:booked(id, _)) { @enqueue(Order { ticket, job: :release(id) }, true) }
}

// ## For connections

// Returns none for a call if too many orders are waiting. Commands can't pile up, since a
// connection never gives up on one.
fn Tickets.submit(edit self, take job: Job) -> TicketId? {
  // No two callers have the same ticket.
  claim if result is some(ticket) {
    Int(ticket) > old @issued
      and Int(ticket) == @issued
      and not (old @answers).has(ticket)
      and @answers.get(ticket) is some(none)
  }

  if job is :fill(_) and @orders.size >= max_waiting_orders { return none }
  @issued += 1
  ticket = TicketId(@issued)
  @answers[ticket] = none
  @enqueue(Order { ticket, job }, false)
  ticket
}

fn Tickets.has_answer(self, ticket: TicketId) -> Bool { @answers.get(ticket) is some(some(_)) }

// Closes the ticket, and returns its answer if it has one.
fn Tickets.collect(edit self, ticket: TicketId) -> Answer? { try @answers.swap_remove(ticket) }

fn Tickets.abandon(edit self, ticket: TicketId) { @discard(ticket, @collect(ticket)) }

// ## For the clerk

fn Tickets.has_orders(self) -> Bool { not @orders.is_empty() }

// Returns the oldest orders, skipping those whose callers have stopped waiting.
fn Tickets.take_orders(edit self, most: Size) -> List<Order> {
  var taken = List<Order>()
  while taken.size < most {
    order = @orders.pop_front() else break
    if order.job is :release(_) {
      @taken_releases.push(order)
    } else if @answers.has(order.ticket) {
      @taken_tickets.push(order.ticket)
    } else {
      continue
    }

    taken.push(order)
  }

  taken
}

// Returns how many orders are waiting, and when the first of their calls is due.
fn Tickets.backlog(self) -> (Size, MonotonicTime?) {
  var first: MonotonicTime? = none
  for order in @orders { first = order.earlier_due(first) }
  (@orders.size, first)
}

fn Tickets.post(edit self, take answers: List<(TicketId, Answer)>) {
  // A ticket only gets an answer that was posted for it.
  claim every ticket: TicketId {
    @answers.get(ticket) == (old @answers).get(ticket) or any posted in old answers {
      posted.0 == ticket and @answers.get(ticket) == some(some(posted.1))
    }
  }

  // A lineup that a caller may collect isn't left among those that the clerk will release.
  claim every (_, answer) in old answers {
    if answer is :booked(id, _) { not @unsent.has(id) }
  }

  for (ticket, answer) in take answers {
    if answer is :booked(id, _) { @unsent.swap_remove(id) }
    if edit @answers.get(ticket) is some(place) {
      place = answer
      answered(ticket).wake_all()
    } else {
      @discard(ticket, answer)
    }
  }
}

// The clerk has dealt with every order that it took.
fn Tickets.close_batch(edit self) {
  @taken_tickets.clear()
  @taken_releases.clear()
}

// The clerk has panicked, so its batch's callers go unserved, and its releases go back in the line.
// Returns whether the batch had any callers.
fn Tickets.drop_batch(edit self) -> Bool {
  claim every ticket: TicketId {
    @answers.get(ticket) == (old @answers).get(ticket)
      or @answers.get(ticket) is some(some(:unserved))
  }

  had_callers = not @taken_tickets.is_empty()
  for ticket in replace(edit @taken_tickets, []) {
    if not @has_answer(ticket) { @post([(ticket, :unserved)]) }
  }

  for order in take replace(edit @taken_releases, []) { @enqueue(order, true) }
  had_callers
}

fn Tickets.add_unsent(edit self, take ids: List<BreakId>) {
  for id in take ids { @unsent.add(id) }
}

fn Tickets.list_unsent(self) -> List<BreakId> { @unsent.keys() }
fn Tickets.clear_unsent(edit self) { @unsent.clear() }

// Returns false if the workers are behind.
fn Tickets.assign(edit self, take search: Assignment) -> Bool {
  if @searches.size >= max_waiting_searches { return false }
  @searches.push_back(search)
  searches_changed.wake_all()
  true
}

// ## For workers

fn Tickets.next_search(edit self) -> Assignment? { @searches.pop_front() }
fn Tickets.has_searches(self) -> Bool { not @searches.is_empty() }

// The call has already had its turn in the line.
fn Tickets.hand_back(edit self, ticket: TicketId, take call: Call, take planned: Lineup) {
  @enqueue(Order { ticket, job: :hold(call, planned) }, true)
}

// ## For starting and stopping

fn Tickets.set_stage(edit self, stage: Stage) {
  @clerk_stage = stage
  stage_changed.wake_all()
}

fn Tickets.stage(self) -> Stage { @clerk_stage }

fn Tickets.stop(edit self) {
  @was_stopped = true
  orders_changed.wake_all()
  searches_changed.wake_all()
}

fn Tickets.is_stopped(self) -> Bool { @was_stopped }
