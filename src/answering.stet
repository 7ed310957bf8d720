// Works out the answer to one order. For a call, that holds its lineup in the books.
import ./books { Books }
import ./choosing
import ./commands { run_command }
import ./desk { Answer, Call, Order }
import ./ledger { Ledger }
import ./lineup { Lineup }
import ./offers { Audience }
import ./protocol
import ./state { OpenBreak }
import ./time_budget { TimeBudget }
import ./units { BreakId, Name }

// The break that was opened is this call's, has its length, and has only spots on offer for it.
spec fn is_booked(before: Ledger, call: Call, now: Moment, id: BreakId, after: Ledger) -> Bool {
  after.breaks.get(id) is some(open)
    and not before.breaks.has(id)
    and ledger.is_opened(before, id, open, after)
    and open.player == call.player
    and open.audience == call.slot.audience
    and open.lineup.seconds == call.slot.seconds
    and every spot in open.lineup.spots { before.is_on_offer(spot, call.slot, now) }
}

// Returns none if the order has gone on to a worker.
pub fn answer_to(
  edit books: Books,
  edit budget: TimeBudget,
  order: Order,
  is_alone: Bool,
) -> Answer? {
  // **Booking.** The lineup that a call is sent is the one that's held for it. A call that gets any
  // other answer holds nothing.
  claim if order.job is :fill(call) | :hold(call, _) {
    if succeeds and result is some(:booked(id, reply)) {
      books.ledger.breaks.get(id) is some(open)
        and reply == protocol.booked(id, open.lineup)
        and any Clock.now returned now {
          is_booked((old books).ledger, call, now, id, books.ledger)
        }
    } else {
      ledger.is_same((old books).ledger, books.ledger)
    }
  }

  // A lineup that nobody got is never billed, and its spots all go back.
  claim if order.job is :release(id) and (old books).ledger.breaks.has(id) {
    succeeds and ledger.is_ended((old books).ledger, id, 0, books.ledger)
  }

  // A command is run as it was given, and with its own caller's rights.
  claim before run_command(_, caller, command) {
    order.job is :release(_)
      or (order.job is :run(asker, asked) and caller == asker and command == asked)
  }

  match order.job {
    :fill(call) | :hold(call, _) if Clock.monotonic() >= call.due => :unserved
    :fill(_) | :hold(_, _) if not books.has_memory_for_breaks() => :unserved
    :fill(call) => {
      now = Clock.now()
      hold(
        edit books,
        call,
        try choosing.for_call(edit books, edit budget, order.ticket, call, now, is_alone),
        now,
      )
    }
    :hold(call, planned) => {
      now = Clock.now()
      hold(
        edit books,
        call,
        choosing.confirm(edit books, edit budget, call.slot, planned, now),
        now,
      )
    }
    :release(id) => :reply(run_command(edit books, :operator, :end_break(id, 0)))
    :run(caller, command) => :reply(run_command(edit books, caller, command))
  }
}

fn hold(edit books: Books, call: Call, take lineup: Lineup, now: Moment) -> Answer {
  proved require lineup.seconds == call.slot.seconds
  spec is_valid = not (old lineup).spots.is_empty()
    and every spot in (old lineup).spots { (old books).ledger.is_on_offer(spot, call.slot, now) }

  // A lineup that's on offer is held, unless its player has too many breaks open.
  claim (succeeds and result is :booked(_, _))
    == (is_valid and (old books).ledger.has_room_for(call.player))
  claim if succeeds and result is :booked(id, reply) {
    books.ledger.breaks.get(id)?.lineup == old lineup
      and is_booked((old books).ledger, call, now, id, books.ledger)
      and reply == protocol.booked(id, old lineup)
  } else {
    ledger.is_same((old books).ledger, books.ledger)
  }

  // **Caps.** No booking takes any audience's count past its cap, or adds to one that's past it.
  claim every audience: Audience, name: Name {
    if books.ledger.caps.by_campaign.get(name) is some(cap) {
      books.ledger.caps.counted(audience, name, now)
        <= max(cap.showings, (old books).ledger.caps.counted(audience, name, now))
    }
  }

  if lineup.spots.is_empty() { return :unserved }

  // The shelves only propose a spot. Its campaign's own terms decide.
  if not books.ledger.are_on_offer(lineup.spots, call.slot, now) {
    Log.line("a lineup was dropped, since it had a spot that isn't on offer")
    return :unserved
  }

  id = books.new_id(now)
  reply = protocol.booked(id, lineup)
  booked = now.round_down(1ms)
  books.open_break(id, OpenBreak {
    player: call.player,
    audience: call.slot.audience,
    booked,
    lineup,
  })

  :booked(id, reply)
}
