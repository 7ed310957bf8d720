import system { FakeDisk }
import server/saved_state
import ./campaigns { Terms }
import ./desk { Tickets }

with Fs, Disk, FileInfo, FileControl = FakeDisk.new()

const terms = Terms {
  category: "cola",
  seconds: 20,
  price: 7,
  quota: 5,
  starts: Moment.epoch(),
  ends: Moment.epoch() + 10h,
  languages: :all,
  regions: :all,
}

// Serves the commands as one batch, and returns their replies.
fn serve_together(edit books: Books, commands: [Command]) -> List<Text> {
  tickets =
    commands.map(command => Desk.submit(:run(:operator, command)) else panic("there's room"))
  batch = serve_for(edit books, 1s)
  finish(edit books, batch)
  tickets.map(ticket => (Desk.collect(ticket) else panic("it's answered")).into_reply() else "down")
}

test "a batch that can't be saved is undone, and its orders that need less room get another try" {
  with saved_state.Store = database.open_in("data"), Desk = Tickets() {
    database.upkeep().run(() => {
      var books = Books(database.state()), stale = Books(database.state())
      expect serve_together(edit books, [:set_campaign("fizz", terms), :set_campaign("pop", terms)])
        == ["OK", "OK"]

      // These books never saw that save, so the store refuses their page.
      commands: List<Command> = [
        :set_campaign("zoom", terms),
        :remove_campaign("pop"),
        :status("zoom"),
        :status("fizz"),
      ]
      expect serve_together(edit stale, commands)
        == ["down", "OK", "ERR missing", "OK quota=5 shown=0 held=0"]

      books.reload_if_stale()
      expect books.ledger.campaigns.keys() == ["fizz"]
    })
  }
}
