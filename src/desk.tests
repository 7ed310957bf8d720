import ./offers { Audience }

fn order() -> Order {
  slot = Slot { audience: Audience { language: "hi", region: "north" }, seconds: 20 }
  Order { player: "north", slot, search_until: Clock.monotonic(), due: Clock.monotonic() }
}

fn Tickets.submit_one(edit self) -> TicketId { @submit(order()) else panic("there's room") }

test "an answer is collected once, or refused if its caller has left" {
  var tickets = Tickets()
  (early, late) = (tickets.submit_one(), tickets.submit_one())
  expect tickets.post(early, :filler) and tickets.has_answer(early) and not tickets.has_answer(late)
  expect tickets.close(early) is some(:filler)
  expect tickets.close(early) is none
  expect tickets.close(late) is none
  expect not tickets.post(late, :filler)
}

test "orders are served in turn, skipping those whose callers have left, and can't pile up" {
  var tickets = Tickets(), ids = List<TicketId>()
  for _ in 0..10_000 { ids.push(tickets.submit_one()) }
  expect tickets.submit(order()) is none

  _ = tickets.close(ids[0])
  expect tickets.next_order() is some((id, _)) and id == ids[1]
}
