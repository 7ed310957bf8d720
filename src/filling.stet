// Answers a call by its deadline. A save can't be interrupted, so a worker plans and books the
// break while the connection's own task only waits. If the answer comes too late, the caller has
// had filler, and the worker releases the spots.
import error
import tasks
import server/listener
import ./booking
import ./desk { Answer, Desk, Order, TicketId }
import ./offers { Slot }
import ./rejection { Rejection }
import ./state { database }

const workers_per_core = 64
const max_save_wait = 60s

// ## The caller's side

// However a wait ends, an answer that wasn't collected is undone.
unique type Ticket { id: TicketId } cleanup abandon(id)

fn abandon(id: TicketId) {
  if Desk.close(id) is some(answer) { undo(answer) }
}

// The search leaves time to save its lineup, and the wait leaves time to send it.
fn search_time(deadline: Duration) -> Duration { max(deadline / 2, deadline - 100ms) }
fn wait_time(deadline: Duration) -> Duration { deadline - min(deadline / 10, 10ms) }

pub fn fill(
  edit connection: listener.Connection,
  player: Str,
  slot: Slot,
  deadline: Duration,
) -> Answer {
  now = Clock.monotonic()
  due = now + wait_time(deadline)
  order = Order { player, slot, search_until: now + search_time(deadline), due }
  ticket = Ticket { id: Desk.submit(order) else return :filler }
  outcome =
    connection.wait_for(desk.answered(ticket.id), due - now, () => Desk.has_answer(ticket.id))

  // A caller that has hung up would never report what aired.
  if outcome is :peer_closed { fail listener.EndReason.closed }
  Desk.close(ticket.id) else :filler
}

// ## The workers' side

// Runs until the desk is stopped.
pub fn run_workers() {
  tasks.cancel_when(
    () => tasks.workers(
      max_tasks: workers_per_core,
      () => desk.orders_changed.wait_for_item(() => Desk.next_order()),
      ((ticket, order)) => {
        answer = work_on(order)
        if not Desk.post(ticket, answer) { undo(answer) }
      },
    ),
    () => {
      _ = desk.orders_changed.wait_until(forever, () => Desk.is_stopped())
    },
  )
}

fn work_on(order: Order) -> Answer {
  Order { player, slot, search_until, due } = order
  offers = database.state().offers(slot, Clock.now())

  // Another call's first lineup matters more than a slightly better one for this call.
  planned = booking.plan(offers, slot.seconds, () => {
    tasks.sleep(0s) is :woke and Clock.monotonic() < search_until and not Desk.has_orders()
  })

  // A save that's canceled may or may not happen, and then nothing could release its spots.
  booked = tasks.uncanceled(max_save_wait, () => booking.book(player, slot, planned, due)) catch e {
    match e {
      Rejection(reason) => return :rejected(reason)

      // The stream needs something to show, even if the disk has failed.
      error.Error(failure) => {
        Log.line("can't book a break: {failure}")
        return :filler
      }
    }
  }

  :booked(booked else return :filler)
}

// Releases the spots of a lineup that no caller has seen.
fn undo(answer: Answer) {
  :booked(unsent) = answer else return
  _ = tasks.uncanceled(max_save_wait, () => booking.end(:operator, unsent.id, 0)) catch e {
    return Log.line("break {unsent.id} was never sent, and may still hold its spots: {e}")
  }
}
