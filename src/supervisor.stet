// Starts the clerk, and starts it again if a panic or a lack of memory stops it. That costs only
// the batch that it was serving, since the books can be loaded again from the store.
import tasks
import ./books { Books }
import ./clerk
import ./desk { Desk, Stage }
import ./folding
import ./memory
import ./state { database }

// How things stood when the clerk was stopped.
data Crash { stage: Stage, is_out_of_memory: Bool, had_callers: Bool, is_shutting_down: Bool }

// Starting again may cure it if a caller's order could be to blame, since that has been dropped. So
// may putting off a fold that a crowd of connections left no memory for.
fn Crash.may_pass(self) -> Bool {
  @had_callers or (@is_out_of_memory and @stage is :serving and not @is_shutting_down)
}

fn Crash.is_fatal(self, previous: Crash?) -> Bool {
  not @may_pass() and previous is some(earlier) and not earlier.may_pass()
}

// Runs until the desk is stopped and has no orders left, or else ends the program.
pub fn run() {
  var previous: Crash? = none
  loop {
    tasks.isolated(start_clerk) catch tasks.StopReport(report) {
      crash = clear_up(report)
      if crash.is_fatal(previous) {
        if crash.is_out_of_memory { quit_for_memory() }
        tasks.quit(1)
      }

      previous = crash
      continue
    }

    return
  }
}

fn clear_up(report: tasks.StopReport) -> Crash {
  (stage, is_out_of_memory) = (Desk.stage(), report.reason is :memory)
  if is_out_of_memory and stage is :first_load { quit_for_memory() }
  if stage is :serving { Desk.set_stage(:reload) }

  Log.line("the clerk dropped a batch: {report}")
  is_shutting_down = Desk.is_stopped()
  Crash { stage, is_out_of_memory, had_callers: Desk.drop_batch(), is_shutting_down }
}

fn start_clerk() {
  var books = Books(database.state(), memory.limit())
  if Desk.stage() is :first_load {
    check_fit(edit books)
  } else {
    books.put_off_fold()  // It may be what stopped the clerk.
  }

  Desk.set_stage(:serving)
  clerk.keep_books(edit books)
}

// Data that was saved under a higher limit may not fit. It's better to find that out before the
// server says that it's listening, so this then does the fold that would come soon anyway.
fn check_fit(edit books: Books) {
  if books.has_memory_for_breaks() { return }
  if memory.is_nearly_used_up() { quit_for_memory() }
  memory.log_shortage()
  if books.has_work_for_fold(Clock.now()) { folding.fold(edit books) }
}

fn quit_for_memory() -> never {
  Log.line("the data is too large for the memory limit, so raise STET_MEMORY")
  tasks.quit(1)
}
