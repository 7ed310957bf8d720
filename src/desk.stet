// Where connections leave orders for the workers, and collect their answers. All cores share it.
import tasks
import ./booking { Booking }
import ./offers { Slot }
import ./rejection { Rejection }

const max_waiting_orders = 10_000

pub const orders_changed = tasks.Notify.new()
const answer_posted = tasks.Notify.new()

pub type TicketId = distinct Int
pub data Order { player: Text, slot: Slot, search_until: MonotonicTime, due: MonotonicTime }
pub type Answer = booked(Booking) | filler | rejected(Rejection)

pub locked port Desk = Tickets {
  submit,
  has_answer,
  close,
  next_order,
  has_orders,
  post,
  stop,
  is_stopped,
}

// A ticket is open for as long as its caller is waiting. Each answer is either refused by `post` or
// returned by `close`, so exactly one task has to deal with it.
pub type Tickets {
  issued: Int = 0,
  waiting: Deque<(TicketId, Order)> = Deque(),
  answers: Map<TicketId, Answer?> = Map(),
  was_stopped: Bool = false,
}

pub fn Tickets.new() -> Tickets { Tickets {} }

// Returns the key that's woken when this ticket has an answer.
pub fn answered(ticket: TicketId) -> tasks.Notify { answer_posted.derive(Int(ticket)) }

// ## For connections

// Returns none if too many orders are waiting.
fn Tickets.submit(edit self, order: Order) -> TicketId? {
  if @waiting.size >= max_waiting_orders { return none }
  @issued += 1
  ticket = TicketId(@issued)
  @answers[ticket] = none
  @waiting.push_back((ticket, order))
  orders_changed.wake_all()
  ticket
}

fn Tickets.has_answer(self, ticket: TicketId) -> Bool { @answers.get(ticket) is some(some(_)) }

fn Tickets.close(edit self, ticket: TicketId) -> Answer? { try @answers.swap_remove(ticket) }

// ## For workers

// Returns the oldest order whose caller is still waiting.
fn Tickets.next_order(edit self) -> (TicketId, Order)? {
  loop {
    (ticket, order) = try @waiting.pop_front()
    if @answers.has(ticket) { return (ticket, order) }
  }
}

fn Tickets.has_orders(self) -> Bool { not @waiting.is_empty() }

// Returns false if the caller has stopped waiting.
fn Tickets.post(edit self, ticket: TicketId, answer: Answer) -> Bool {
  if not @answers.has(ticket) { return false }
  @answers[ticket] = answer
  answered(ticket).wake_all()
  true
}

fn Tickets.stop(edit self) {
  @was_stopped = true
  orders_changed.wake_all()
}

fn Tickets.is_stopped(self) -> Bool { @was_stopped }
