// Answers a call by its deadline. A save can't be interrupted, so a worker plans and books the
// break while the connection's own task only waits. If the answer comes too late, the caller has
// had filler, and the worker releases the spots.
import error
import queue
import tasks
import server/listener
import ./booking { Booking }
import ./offers { Slot }
import ./rejection { Rejection }

const max_waiting_orders = 10_000
const max_save_wait = 60s
const answer_posted = tasks.Notify.new()

pub data Order {
  ticket: Int,
  player: Text,
  slot: Slot,
  search_until: MonotonicTime,
  due: MonotonicTime,
}

pub type Answer = booked(Booking) | filler | rejected(Rejection)

pub shared port Orders = queue.Queue<Order> { handle }
pub shared port Tickets = TicketBoard { open, has_answer, post, close }

pub fn new_orders() -> queue.Queue<Order> { queue.Queue<Order>.new(max_waiting_orders) }

fn orders(take request: queue.Request<Order>) -> queue.Response<Order> { Orders.handle(request) }

// ## Tickets

// A ticket is open for as long as its caller is waiting. Each answer is either refused by `post` or
// returned by `close`, so exactly one task has to deal with it.
pub type TicketBoard { issued: Int = 0, answers: Map<Int, Answer?> = Map() }

pub fn new_tickets() -> TicketBoard { TicketBoard {} }

fn TicketBoard.open(edit self) -> Int {
  @issued += 1
  @answers[@issued] = none
  @issued
}

fn TicketBoard.has_answer(self, ticket: Int) -> Bool { @answers.get(ticket) is some(some(_)) }

fn TicketBoard.post(edit self, ticket: Int, answer: Answer) -> Bool {
  if not @answers.has(ticket) { return false }
  @answers[ticket] = answer
  answer_posted.derive(ticket).wake_all()
  true
}

fn TicketBoard.close(edit self, ticket: Int) -> Answer? { try @answers.swap_remove(ticket) }

// However a wait ends, an answer that wasn't collected is undone.
unique type Ticket { number: Int } cleanup abandon(number)

fn abandon(ticket: Int) {
  if Tickets.close(ticket) is some(answer) { undo(answer) }
}

// ## The caller's side

// The search leaves time to save its lineup, and the wait leaves time to send it.
fn search_time(deadline: Duration) -> Duration { max(deadline / 2, deadline - 100ms) }
fn wait_time(deadline: Duration) -> Duration { deadline - min(deadline / 10, 10ms) }

pub fn fill(
  edit connection: listener.Connection,
  player: Str,
  slot: Slot,
  deadline: Duration,
) -> Answer {
  now = Clock.monotonic()
  ticket = Ticket { number: Tickets.open() }
  number = ticket.number
  due = now + wait_time(deadline)
  order = Order { ticket: number, player, slot, search_until: now + search_time(deadline), due }
  if not queue.try_put(orders, order) { return :filler }

  outcome =
    connection.wait_for(answer_posted.derive(number), due - now, () => Tickets.has_answer(number))

  // A caller that has hung up would never report what aired.
  if outcome is :peer_closed { fail listener.EndReason.closed }
  Tickets.close(ticket.number) else :filler
}

// ## The workers' side

pub fn run_workers() {
  tasks.workers(
    () => queue.pop(orders),
    order => {
      answer = work_on(order)
      if not Tickets.post(order.ticket, answer) { undo(answer) }
    },
  )
}

fn work_on(order: Order) -> Answer {
  Order { player, slot, search_until, due, .. } = order
  if Clock.monotonic() >= due { return :filler }
  planned = tasks.limit_waits(due - Clock.monotonic(), () => booking.plan(slot, search_until))
    else return :filler

  // A save that's canceled may or may not happen, and then nothing could release its spots.
  booked = tasks.uncanceled(max_save_wait, () => booking.book(player, slot, planned, due)) catch e {
    match e {
      Rejection(reason) => return :rejected(reason)

      // The stream needs something to show, even if the disk has failed.
      error.Error(failure) => {
        Log.line("can't book a break: {failure}")
        return :filler
      }
    }
  }

  :booked(booked else return :filler)
}

// Releases the spots of a lineup that no caller has seen.
fn undo(answer: Answer) {
  :booked(unsent) = answer else return
  _ = tasks.uncanceled(max_save_wait, () => booking.end(:operator, unsent.id, 0)) catch e {
    return Log.line("break {unsent.id} was never sent, and may still hold its spots: {e}")
  }
}
