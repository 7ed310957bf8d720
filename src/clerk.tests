import system { FakeDisk }
import server/saved_state
import ./batches { finish, release_unsent }
import ./campaigns { Terms }
import ./desk { Answer, Call, Job, TicketId, Tickets }
import ./lineup { Lineup }
import ./offers { Slot }
import ./protocol { Command }
import ./samples
import ./state { database, OpenBreak }
import ./units { Seconds }

with Fs, Disk, FileInfo, FileControl = FakeDisk.new()

pub const terms = Terms { ..samples.terms, quota: 5 }

fn serve_waiting(edit books: Books) -> Batch {
  var budget = TimeBudget()
  serve_for(edit books, edit budget, 1s)
}

// Serves the commands as one batch, and returns their replies.
fn serve_together(edit books: Books, commands: [Command]) -> List<Text> {
  tickets =
    commands.map(command => Desk.submit(:run(:operator, command)) else panic("there's room"))
  batch = serve_waiting(edit books)
  finish(edit books, batch)
  tickets.map(ticket => (Desk.collect(ticket) else panic("it's answered")).into_reply() else "down")
}

test "a batch that can't be saved is undone, and its orders that need less room get another try" {
  with saved_state.Store = database.open_in("data"), Desk = Tickets() {
    database.upkeep().run(() => {
      var books = Books(database.state()), stale = Books(database.state())
      expect serve_together(edit books, [:set_campaign("fizz", terms), :set_campaign("pop", terms)])
        == ["OK", "OK"]

      // These books never saw that save, so the store refuses their page.
      commands: List<Command> = [
        :set_campaign("zoom", terms),
        :remove_campaign("pop"),
        :status("zoom"),
        :status("fizz"),
      ]
      expect serve_together(edit stale, commands)
        == ["down", "OK", "ERR missing", "OK quota=5 shown=0 held=0"]

      books.reload_if_stale()
      expect books.ledger.campaigns.keys() == ["fizz"]
    })
  }
}

pub fn wait_for_answer(ticket: TicketId) -> Answer {
  expect desk.answered(ticket).wait_until(5s, () => Desk.has_answer(ticket))
  Desk.collect(ticket) else panic("it's answered")
}

pub fn submit(job: Job) -> TicketId { Desk.submit(job) else panic("there's room") }

pub fn fill_job(seconds: Seconds = 20) -> Job {
  slot = Slot { audience: samples.audience, seconds }
  due = Clock.monotonic() + 1s
  :fill(Call { player: "north", slot, search_until: due, due })
}

test "an unsent break is released even if its save lands after the books were loaded" {
  with saved_state.Store = database.open_in("data"), Desk = Tickets() {
    database.upkeep().run(() => {
      var books = Books(database.state())
      running = Terms { ..terms, ends: Clock.now() + 10h }
      expect serve_together(edit books, [:set_campaign("fizz", running)]) == ["OK"]
      sent = submit(fill_job())
      first = serve_waiting(edit books)
      finish(edit books, first)
      :booked(sent_id, _) = wait_for_answer(sent) else panic("it's on offer")

      // The clerk is stopped in its next save, and starts again before that has landed.
      _ = submit(fill_job())
      Desk.add_unsent(serve_waiting(edit books).booked_ids())
      var restarted = Books(database.state())
      books.save(may_use_reserve: false)

      for _ in 0..2 { release_unsent(edit restarted) }
      expect Desk.list_unsent().is_empty()
      expect Books(database.state()).ledger.breaks.keys() == [sent_id]
    })
  }
}

test "in a rush that the planner gives up on, the clerk drafts each lineup, close to the best" {
  set_time_limit(120s)
  with Desk = Tickets() {
    var books = Books(state.State())
    market = samples.flat_market()
    for offer in market {
      books.set_campaign(offer.spot.campaign, Terms {
        ..terms,
        category: offer.spot.category,
        seconds: offer.spot.seconds,
        price: offer.worth / 100,
        quota: 1_000,
        ends: Clock.now() + 1_000_000h,
      })
    }

    for _ in 0..2 * orders_per_visit { _ = submit(fill_job(120)) }
    batch = serve_waiting(edit books)
    expect batch.booked_ids().size == 2 * orders_per_visit and not Desk.has_searches()
    for _, open in books.ledger.breaks {
      expect samples.worth_of(open.lineup, market) >= 95 * 222_000
    }
  }
}

// Every call waits for a fold, so it can't take time for each pair of breaks.
test "a fold that ends very many breaks is quick" {
  set_time_limit(60s)
  with saved_state.Store = database.open_in("data") {
    database.upkeep().run(() => {
      count = 400_000
      var books = Books(database.state()), lineup = Lineup(20)
      books.set_campaign("fizz", Terms { ..terms, quota: count })
      expect lineup.add(offers.spot_of("fizz", terms))
      ids = List.filled_by(count, _ => books.new_id(terms.starts))
      for i, id in ids {
        books.open_break(id, OpenBreak {
          player: "{i % 40}",
          audience: samples.audience,
          booked: terms.starts,
          lineup,
        })
      }

      books.save(may_use_reserve: false)
      books.fold(terms.starts)
      for id in ids { _ = books.end_break(:operator, id, 20_000) }
      books.save(may_use_reserve: false)
      books.fold(terms.starts)
      expect database.state().campaigns.get("fizz")?.shown == count
    })
  }
}
