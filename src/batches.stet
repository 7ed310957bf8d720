// Saves a batch of orders that have been served, and only then posts their answers. It also undoes
// what a failed save leaves behind.
import error
import ./answering { answer_to }
import ./books { Books, Stale }
import ./desk { Answer, Desk, Job, Order, TicketId }
import ./time_budget { TimeBudget }
import ./units { BreakId }

// What a job needs from the disk. A full one keeps a reserve, so that breaks can still end.
type Need = nothing | reserve | room

fn need_of(job: Job) -> Need {
  match job {
    :run(_, :status(_) | :list_campaigns(_) | :list_breaks(_) | :seen(_, _)) => :nothing
    :release(_) | :run(_, :end_break(_, _) | :skip_spot(_, _)) => :reserve
    :run(_, :remove_campaign(_) | :set_cap(_, none)) => :reserve
    :fill(_) | :hold(_, _) | :run(_, :set_campaign(_, _) | :set_cap(_, some(_))) => :room
  }
}

table greater_need(a: Need, b: Need) -> Need {
  :room    | _        => :room
  _        | :room    => :room
  :nothing | :nothing => :nothing
  _        | _        => :reserve
}

// Orders that have been served, and whose answers are waiting for a save.
pub type Batch { served: List<(Order, Answer)> = [], need: Need = :nothing }

pub fn Batch.new() -> Batch { Batch {} }
pub fn Batch.is_empty(self) -> Bool { @served.is_empty() }

pub fn Batch.serve(
  edit self,
  edit books: Books,
  edit budget: TimeBudget,
  take order: Order,
  is_alone: Bool,
) {
  answer = answer_to(edit books, edit budget, order, is_alone) catch reason {
    :reply("ERR {reason.name}")
  } else return

  @need = greater_need(@need, need_of(order.job))
  @served.push((order, answer))
}

pub fn Batch.booked_ids(self) -> List<BreakId> {
  @served.filter_map(((_, answer)) => if answer is :booked(id, _) { id } else { none })
}

// Saves the batch, and posts its answers.
pub fn finish(edit books: Books, take batch: Batch) {
  // **Durability.** A batch is only answered once it has been saved.
  claim before post_answers(_) { last Books.save returned _ }
  claim before Desk.post(posted) {
    last Books.save returned _ or every (_, answer) in posted { answer is :unserved }
  }

  // A save that fails or is stopped may still go through.
  Desk.add_unsent(batch.booked_ids())
  books.save(batch.need is not :room) catch e {
    had_no_effect = match e {
      Stale(_) => true
      error.Error(failure) => {
        Log.line("can't save a change: {failure}")
        failure.had_no_effect()
      }
    }

    // allow(may-not-terminate): each try has less need, and one with none has nothing to save
    return recover(edit books, batch, had_no_effect)
  }

  post_answers(batch)
}

fn post_answers(take batch: Batch) {
  var answers = List<(TicketId, Answer)>()
  answers.reserve(batch.served.size)
  for (order, answer) in take batch.served { answers.push((order.ticket, answer)) }
  Desk.post(answers)
}

// Undoes a batch that couldn't be saved. Its orders that need less of the disk get another try,
// unless they'd then be done twice.
fn recover(edit books: Books, failed: Batch, had_no_effect: Bool) {
  books.reload()
  var again = Batch(), budget = TimeBudget()
  for (order, _) in failed.served {
    need = need_of(order.job)
    if need is :nothing or (had_no_effect and need != failed.need) {
      again.serve(edit books, edit budget, order, is_alone: false)
    } else if order.job is :release(id) {
      Log.line("break {id} was never sent, and may still hold its spots")
      Desk.add_unsent([id])
    } else {
      Desk.post([(order.ticket, :unserved)])
    }
  }

  finish(edit books, again)
}

// Releases the breaks that a failure has left open. If it can't, it tries again before the next
// batch.
pub fn release_unsent(edit books: Books) {
  claim before Books.end_break(_, _, id, played_ms) {
    played_ms == 0 and any Desk.list_unsent returned unsent { unsent.has(id) }
  }

  ids = Desk.list_unsent()
  if ids.is_empty() { return }
  for id in ids {
    if not books.ledger.breaks.has(id) { continue }
    _ = books.end_break(:operator, id, 0) catch _ { panic("an operator can end any open break") }
  }

  {
    books.save(may_use_reserve: true)
    books.check_fresh()  // A break that's missing may be in a save that's still under way.
  } catch e {
    if e is error.Error(failure) {
      Log.line("can't release the breaks that weren't sent: {failure}")
    }

    return books.reload()
  }

  Desk.clear_unsent()
}
