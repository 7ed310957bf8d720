// Keeps the store in step with the books: saving a page of the log, folding it, and loading again.
part of books

import server/rules
import server/saved_state
import ./state { database }

// A change that failed was saved after all, so the ledger is out of date.
pub data Stale {}

// Returns once the changes are on disk. If it fails, the books have to be reloaded.
pub fn Books.save(edit self, may_use_reserve: Bool) {
  claim if succeeds {
    is_same(@saved, @ledger) and @unsaved.entries.is_empty()
  } else {
    identical(self, old self)
  }

  claim if succeeds and not (old @unsaved).entries.is_empty() {
    saved_state.Database.change returned _
  }

  proof if @unsaved.entries.is_empty() {
    journal.empty_page_leads_nowhere(@unsaved, @saved, @ledger)
  }

  if @unsaved.entries.is_empty() { return }
  database.change(rules.no_caller(), (state, tx) => {
    claim if succeeds { Books.add_page returned _ }

    if may_use_reserve { tx.allow_when_full() }
    @add_page(edit state)
  })

  @page_count += 1
  @unfolded.add_page(@unsaved.entries.size)
  @unsaved.entries.clear()
  @saved = proof_only(@ledger)
}

fn Books.add_page(self, edit state: State) {
  // **Saving.** If the store had the ledger as it was last saved, it now has the ledger as it is.
  claim if succeeds and journal.stores(old state, @saved) { journal.stores(state, @ledger) }

  if state.log.size() != @page_count { fail Stale {} }
  journal.add_page(edit state, @unsaved)
}

// Goes back to what's on disk.
pub fn Books.reload(edit self) {
  claim any saved_state.Database<State>.state returned state {
    every stored: Ledger {
      if journal.stores(state, stored) { is_same(@ledger, stored) }
    }
  }

  self = Books(State(), @footprint.limit)  // There may not be memory for two ledgers.
  self = Books(database.state(), @footprint.limit)
}

pub fn Books.reload_if_stale(edit self) {
  if database.state().log.size() != @page_count { @reload() }
}

// Fails if a save that these books don't know of has gone through, or is about to. It saves
// nothing, but only a change waits for those before it.
pub fn Books.check_fresh(self) {
  database.change(rules.no_caller(), (state, tx) => {
    claim identical(state, old state)

    tx.allow_when_full()
    if state.log.size() != @page_count { fail Stale {} }
  })
}

pub fn Books.has_work_for_fold(self, now: Moment) -> Bool {
  @page_count > 0 or @ledger.caps.is_sweep_due(now)
}

pub fn Books.is_fold_due(self) -> Bool { @unfolded.is_due(@ledger, @footprint.limit) }

// No fold comes due until as much has changed again.
pub fn Books.put_off_fold(edit self) { @unfolded = Unfolded(@ids.boundary()) }

// It also forgets the spots that no longer count toward a cap. If it fails, the log still has every
// change.
pub fn Books.fold(edit self, now: Moment) {
  require @unsaved.entries.is_empty()

  // What's taken as saved only changes by a sweep that the store has, or by loading it again.
  claim identical(@saved, old @saved)
    or if succeeds {
      saved_state.Database.change returned _
        and identical(@saved, @ledger)
        and identical(@ledger.campaigns, (old @ledger).campaigns)
        and identical(@ledger.breaks, (old @ledger).breaks)
        and caps.is_swept((old @ledger).caps, now, @ledger.caps)
    } else {
      Books.reload returned _
    }

  is_sweeping = @ledger.caps.is_sweep_due(now)
  if is_sweeping {
    @ledger.sweep(now)
    @footprint.recount_marks(@ledger)
    @saved = proof_only(@ledger)
    proof journal.empty_page_leads_nowhere(@unsaved, @saved, @ledger)
  }

  @unfolded = Unfolded(@ids.boundary())  // The count starts again, whether or not this succeeds.
  database.change(rules.no_caller(), (state, _) => {
    claim if succeeds { journal.stores(state, @ledger) }

    if state.log.size() != @page_count { fail Stale {} }
    journal.fold(edit state, @ledger)
  }) catch e {
    if is_sweeping {
      @reload()  // The log has no entry for a sweep.
      @put_off_fold()
    }

    fail e
  }

  @page_count = 0
}
