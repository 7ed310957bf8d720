import ./offers { Audience }

fn call() -> Call {
  slot = Slot { audience: Audience { language: "hi", region: "north" }, seconds: 20 }
  Call { player: "north", slot, search_until: Clock.monotonic(), due: Clock.monotonic() }
}

fn Tickets.submit_one(edit self) -> TicketId { @submit(:fill(call())) else panic("there's room") }

test "a lineup is collected once, or released if its caller has left" {
  var tickets = Tickets()
  (early, late, gone) = (tickets.submit_one(), tickets.submit_one(), tickets.submit_one())
  expect tickets.take_orders(9).size == 3

  tickets.post([(early, :booked("a", "")), (gone, :booked("c", ""))])
  expect tickets.has_answer(early) and not tickets.has_answer(late)
  expect tickets.collect(early) is some(:booked("a", _))
  expect tickets.collect(early) is none
  tickets.abandon(early)
  expect not tickets.has_orders()

  expect tickets.collect(late) is none
  tickets.post([(late, :booked("b", ""))])
  expect tickets.take_orders(9) is [Order { job: :release("b"), .. }]
  tickets.abandon(gone)
  expect tickets.take_orders(9) is [Order { job: :release("c"), .. }]
}

test "orders are served in turn, skipping those whose callers have left, and calls can't pile up" {
  var tickets = Tickets(), ids = List<TicketId>()
  for _ in 0..10_000 { ids.push(tickets.submit_one()) }
  expect tickets.submit(:fill(call())) is none
  expect tickets.submit(:run(:operator, :end_break("a", 0))) is not none

  tickets.abandon(ids[0])
  expect tickets.take_orders(2).map(order => order.ticket) == ids[1..3]
}

test "only a few searches wait for a worker, and one that's done goes to the front of the line" {
  var tickets = Tickets()
  (_, ticket) = (tickets.submit_one(), tickets.submit_one())
  search = Assignment { ticket, call: call(), offers: [] }
  for _ in 0..4 { expect tickets.assign(search) }
  expect not tickets.assign(search)

  tickets.hand_back(ticket, call(), Lineup(20))
  expect tickets.take_orders(1) is [Order { job: :hold(_, _), .. }]
}
