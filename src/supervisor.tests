import sim
import system { FakeDisk }
import server/rules
import server/saved_state
import ./campaigns { Terms }
import ./clerk { fill_job, submit, terms, wait_for_answer }
import ./desk { Tickets }
import ./filling
import ./state { Page }

with Fs, Disk, FileInfo, FileControl = FakeDisk.new()

// This stands in for a bug. The clerk draws random bytes for the first lineup that it holds.
shared type Tripwire { is_set: Bool = false }

Tripwire is Random {
  fn below(self, n: Int) -> Int { max(n - 1, 0) }

  fn bytes(self, n: Int) -> List<u8> {
    if @is_set { panic("a planted bug") }
    List.filled(n, 7)
  }
}

test "a panic costs only its own batch, none of which is saved" with Random = Tripwire {} {
  sim.allow_panics(3)
  running = Terms { ..terms, ends: Clock.now() + 10h }
  with saved_state.Store = database.open_in("data"), Desk = Tickets() {
    database.upkeep().run(() => {
      _ = tasks.all(run, () => {
        expect filling.run(:operator, :set_campaign("fizz", running)) is :reply("OK")

        Random.is_set = true
        for _ in 0..3 {
          batch = [submit(:run(:operator, :set_campaign("pop", running))), submit(fill_job())]
          for ticket in batch { expect wait_for_answer(ticket) is :unserved }
        }

        Random.is_set = false
        expect wait_for_answer(submit(fill_job())) is :booked(_, _)
        expect filling.run(:operator, :list_campaigns(""))
          is :reply("OK 1\nfizz quota=5 shown=0 held=1")
        Desk.stop()
      })
    })
  }
}

test "the server ends if its books can't be loaded" {
  sim.allow_panics(2)
  with saved_state.Store = database.open_in("data"), Desk = Tickets() {
    database.upkeep().run(() => {
      database.change(rules.no_caller(), (state, _) => state.log.insert(0, Page {
        entries: [0xff],
      }))
    })

    tasks.each_index(1, _ => run())
  }

  expect tasks.Exit.quit(1) called
}

test "only two crashes running that nothing may cure are fatal" {
  bug = Crash {
    stage: :serving,
    is_out_of_memory: false,
    had_callers: false,
    is_shutting_down: false,
  }

  crowded = Crash { ..bug, is_out_of_memory: true }
  lasting =
    each(bug, Crash { ..crowded, stage: :reload }, Crash { ..crowded, is_shutting_down: true })
  passing = each(crowded, Crash { ..lasting, had_callers: true })

  expect lasting.is_fatal(lasting) and lasting.is_fatal(bug)
  expect not lasting.is_fatal(none) and not lasting.is_fatal(passing)
  expect not passing.is_fatal(lasting) and not passing.is_fatal(passing)
}
