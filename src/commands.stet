// Runs every request but BREAK on the books, and words its reply.
import ./access { Caller }
import ./books { Books }
import ./ledger
import ./protocol { Command }

pub fn run_command(edit books: Books, caller: Caller, command: Command) -> Text {
  spec was = (old books).ledger

  // **Reporting.** END settles the break by the time that it gives, and says what it did.
  claim if command is :end_break(id, _) {
    succeeds == (was.breaks.get(id) is some(open) and caller.may_manage(open.player))
  }

  claim if succeeds and command is :end_break(id, played_ms) {
    lineup = was.breaks[id].lineup
    shown = lineup.completed(played_ms)
    ledger.is_ended(was, id, shown, books.ledger)
      and result == "OK shown={shown} released={lineup.spots.size - shown}"
  }

  // SKIP takes out just that spot, and its reply is what's left of the break.
  claim if command is :skip_spot(id, name) {
    succeeds == (caller is :player(player) and was.may_skip(player, id, name))
  }

  claim if succeeds and command is :skip_spot(id, name) {
    ledger.is_skipped(was, id, name, books.ledger)
      and if books.ledger.breaks.get(id) is some(open) {
        result == protocol.booked(id, open.lineup)
      } else {
        result == "FILLER {was.breaks[id].lineup.seconds}"
      }
  }

  // **Ownership.** Whatever the command, only a break's own player changes which spots it's to
  // play. Anyone else leaves it as it was, or ends it.
  claim every id, open in was.breaks {
    books.ledger.breaks.get(id) == open
      or caller == :player(open.player)
      or (command is :end_break(ended, _) and ended == id and not books.ledger.breaks.has(id))
  }

  // An operator's CAP or UNCAP of a campaign is done as it was given.
  claim if command is :set_cap(name, cap) {
    succeeds == (caller is :operator and was.campaigns.has(name))
      and if succeeds { ledger.is_cap_set(was, name, cap, books.ledger) }
  }

  // A rejection changes nothing, and a player can only list and end breaks, and skip their spots.
  claim if fails { identical(books.ledger, was) }
  claim if succeeds {
    caller is :operator or command is :list_breaks(_) | :end_break(_, _) | :skip_spot(_, _)
  }

  match command {
    :set_campaign(name, terms) => {
      caller.check_operator()
      books.set_campaign(name, terms)
      "OK"
    }
    :status(name) => {
      caller.check_operator()
      "OK {protocol.counts(books.ledger.campaign(name))}"
    }
    :remove_campaign(name) => {
      caller.check_operator()
      books.remove_campaign(name)
      "OK"
    }
    :set_cap(name, cap) => {
      caller.check_operator()
      books.set_cap(name, cap)
      "OK"
    }
    :seen(name, audience) => {
      caller.check_operator()
      "OK {protocol.standing(books.ledger.standing(name, audience, Clock.now()))}"
    }
    :list_campaigns(after) => {
      caller.check_operator()
      protocol.campaign_listing(books.ledger.campaigns_after(after))
    }
    :list_breaks(after) => protocol.break_listing(books.ledger.breaks_after(caller, after))
    :end_break(id, played_ms) => {
      settlement = books.end_break(caller, id, played_ms)
      "OK shown={settlement.shown} released={settlement.released}"
    }
    :skip_spot(id, name) => protocol.remaining(id, books.skip_spot(caller.player_name(), id, name))
  }
}
