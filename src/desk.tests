import ./samples

fn call() -> Call {
  slot = Slot { audience: samples.audience, seconds: 20 }
  Call { player: "north", slot, search_until: Clock.monotonic(), due: Clock.monotonic() }
}

fn Tickets.submit_one(edit self) -> TicketId { @submit(:fill(call())) else panic("there's room") }

test "a lineup is collected once, or released if its caller has left" {
  var tickets = Tickets()
  (early, late, gone) = (tickets.submit_one(), tickets.submit_one(), tickets.submit_one())
  expect tickets.take_orders(9).size == 3

  tickets.post([(early, :booked("a", "")), (gone, :booked("c", ""))])
  expect tickets.has_answer(early) and not tickets.has_answer(late)
  expect tickets.collect(early) is some(:booked("a", _))
  expect tickets.collect(early) is none
  tickets.abandon(early)
  expect not tickets.has_orders()

  expect tickets.collect(late) is none
  tickets.post([(late, :booked("b", ""))])
  expect tickets.take_orders(9) is [Order { job: :release("b"), .. }]
  tickets.abandon(gone)
  expect tickets.take_orders(9) is [Order { job: :release("c"), .. }]
}

test "orders are served in turn, skipping those whose callers have left, and calls can't pile up" {
  var tickets = Tickets(), ids = List<TicketId>()
  for _ in 0..10_000 { ids.push(tickets.submit_one()) }
  expect tickets.submit(:fill(call())) is none
  expect tickets.submit(:run(:operator, :end_break("a", 0))) is not none

  tickets.abandon(ids[0])
  expect tickets.take_orders(2).map(order => order.ticket) == ids[1..3]
}

test "only a few searches wait for a worker, and one that's done goes to the front of the line" {
  var tickets = Tickets()
  (_, ticket) = (tickets.submit_one(), tickets.submit_one())
  search = Assignment { ticket, call: call(), offers: [] }
  for _ in 0..4 { expect tickets.assign(search) }
  expect not tickets.assign(search)

  tickets.hand_back(ticket, call(), Lineup(20))
  expect tickets.take_orders(1) is [Order { job: :hold(_, _), .. }]
}

test "a batch that's dropped leaves no caller waiting, and loses no release" {
  var tickets = Tickets()
  (done, gone) = (tickets.submit_one(), tickets.submit_one())
  _ = tickets.take_orders(9)
  tickets.close_batch()
  tickets.post([(gone, :booked("a", ""))])
  tickets.abandon(gone)

  (answered, dropped, waiting) = (tickets.submit_one(), tickets.submit_one(), tickets.submit_one())
  expect tickets.take_orders(3).size == 3
  tickets.post([(answered, :booked("b", ""))])
  expect tickets.drop_batch()
  expect tickets.collect(answered) is some(:booked("b", _))
  expect tickets.collect(dropped) is some(:unserved)
  expect not tickets.has_answer(done) and not tickets.has_answer(waiting)

  expect tickets.take_orders(1) is [Order { job: :release("a"), .. }]
  expect not tickets.drop_batch()
  expect tickets.take_orders(9).size == 2
}
