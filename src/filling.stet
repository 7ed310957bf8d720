// Answers a call by its deadline. A save can't be interrupted, so the clerk books the break while
// the connection's own task only waits. If the answer comes too late, the caller has had filler,
// and the clerk releases the spots.
import tasks
import server/listener
import ./access { Caller }
import ./choosing
import ./desk { Answer, Assignment, Call, Desk, TicketId }
import ./memory
import ./offers { Slot }
import ./protocol { Command, Deadline }

const most_workers_per_core = 64

// ## The caller's side

// However a wait ends, a lineup that wasn't collected is released.
unique type Ticket { id: TicketId } cleanup Desk.abandon(id)

fn Ticket.collect(take self) -> Answer {
  answer = Desk.collect(@id)
  @cancel_cleanup()
  answer else :unserved
}

// The search leaves time to save its lineup, and the wait leaves time to send it.
fn search_time(deadline: Duration) -> Duration { deadline / 2 }
fn wait_time(deadline: Duration) -> Duration { deadline - min(deadline / 10, 10ms) }

pub fn fill(
  edit connection: listener.Connection,
  take player: Text,
  take slot: Slot,
  deadline: Deadline,
) -> Answer {
  // **Time to save.** The search and the save each get a third of the deadline or more, so a longer
  // deadline makes up for a slower disk.
  claim before Desk.submit(job) {
    job is :fill(call)
      and any Clock.monotonic returned asked {
        asked + deadline / 3 <= call.search_until
          and call.search_until + deadline / 3 <= call.due
          and call.due <= asked + deadline
      }
  }

  now = Clock.monotonic()
  due = now + wait_time(deadline)
  call = Call { player, slot, search_until: now + search_time(deadline), due }
  ticket = Ticket { id: Desk.submit(:fill(call)) else return :unserved }
  outcome =
    connection.wait_for(desk.answered(ticket.id), due - now, () => Desk.has_answer(ticket.id))

  // A caller that has hung up would never report what aired.
  if outcome is :peer_closed { fail listener.EndReason.closed }
  ticket.collect()
}

// Any other request has no deadline.
pub fn run(caller: Caller, take command: Command) -> Answer {
  ticket = Ticket {
    id: Desk.submit(:run(caller, command)) else panic("only a call is turned away"),
  }

  _ = desk.answered(ticket.id).wait_until(forever, () => Desk.has_answer(ticket.id))
  ticket.collect()
}

// ## The workers' side

// Runs until the desk is stopped.
pub fn run_workers() {
  tasks.cancel_when(
    () => tasks.workers(
      max_tasks: memory.searches_that_fit(memory.limit()).clamp(1, most_workers_per_core),
      () => desk.searches_changed.wait_for_item(() => Desk.next_search()),
      search => work_on(search),
    ),
    () => {
      _ = desk.searches_changed.wait_until(forever, () => Desk.is_stopped())
    },
  )
}

fn work_on(search: Assignment) {
  Assignment { ticket, call, offers } = search
  Desk.hand_back(ticket, call, choosing.on_worker(call, offers))
}
