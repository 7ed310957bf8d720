// Opening and ending breaks, and keeping their counts whatever fails.
import tasks
import time
import server/scenarios { checkpoint, close, set_disk_fault, wait }
import ../main {
  add_campaigns, add_usual, ask, reconnect, restart_after_power_loss, send, set_campaign, sign_in,
  status, with_one_showing_each, with_server,
}

with scenarios

test "a call stays open through the longest break, and then its spots count as shown" {
  with_one_showing_each(() => {
    (id, order) = ask("north", 600)
    expect order == "fizz:20 vault:15 pop:10 filler=555"
    expect status("pop") == "OK quota=1 shown=0 held=1"

    wait(10m)
    expect send("north", "END {id} 600000") == "OK shown=3 released=0"
    expect status("pop") == "OK quota=1 shown=1 held=0"
    expect ask("north", 45) == ("", "FILLER 45")
  })
}

test "an early return releases the spot that was cut off and those after it, for another region" {
  with_one_showing_each(() => {
    (id, _) = ask("north", 45)
    expect ask("south", 45).1 == "FILLER 45"

    expect send("north", "END {id} 34999") == "OK shown=1 released=2"
    expect send("north", "END {id} 45000") == "ERR missing"
    expect status("fizz") == "OK quota=1 shown=1 held=0"
    expect status("vault") == "OK quota=1 shown=0 held=0"
    expect ask("south", 45).1 == "vault:15 pop:10 filler=20"
  })
}

test "a dropped call's spots stay held through a power failure, until its player reports" {
  with_one_showing_each(() => {
    sign_in("dropped", "north")
    (id, _) = ask("dropped", 45)
    close("dropped")
    wait(1m)
    restart_after_power_loss()
    expect ask("north", 45).1 == "FILLER 45"
    expect send("north", "END {id} 35000") == "OK shown=2 released=1"
  })
}

test "only a player asks for a break, and only that player or an operator ends it" {
  with_one_showing_each(() => {
    expect ask("desk", 45).1 == "ERR denied"
    (id, _) = ask("north", 45)
    expect send("south", "END {id} 0") == "ERR missing"
    expect send("desk", "END {id} 0") == "OK shown=0 released=3"
  })
}

test "new terms can't undercut what's held, and don't change a break that's playing" {
  with_one_showing_each(() => {
    (id, _) = ask("north", 45)
    expect set_campaign("fizz cola 20 900 0") == "ERR quota"
    expect set_campaign("fizz cola 5 900 2") == "OK"
    expect send("north", "END {id} 19000") == "OK shown=0 released=3"
  })
}

test "calls that come at once share a quota, and those that miss it get the next best" {
  with_server(() => {
    add_campaigns(["fizz cola 30 900 2", "vault bank 30 500 1"])
    for i in 0..4 { sign_in("feed-{i}", "north") }
    orders = simulate(only: [], () => tasks.map_index(4, i => ask("feed-{i}", 30).1))
    expect orders.sorted()
      == ["FILLER 30", "fizz:30 filler=0", "fizz:30 filler=0", "vault:30 filler=0"]
  })
}

test "calls with too many offers for the planner go to the workers, and still share the quotas" {
  set_time_limit(120s)
  with_server(() => {
    for i in 0..450 { expect set_campaign("c{i} {i % 3} 2 9 1") == "OK" }
    orders = tasks.map(["north", "south"], who => ask(who, 600).1)
    expect orders.map(order => order.count(":2 ")).sorted() == [150, 300]
    expect Set.of(orders.join(" ").words().list()).size == 450 + 2  // Each has its own filler.
  })
}

test "when a break is ended twice at once, it counts once" {
  with_one_showing_each(() => {
    (id, _) = ask("north", 45)
    replies =
      simulate(only: [], () => tasks.map(["north", "desk"], who => send(who, "END {id} 20000")))
    expect replies.sorted() == ["ERR missing", "OK shown=1 released=2"]
  })
}

test "a player can list its own open breaks, and an operator everyone's" {
  with_one_showing_each(() => {
    (first, _) = ask("north", 20)
    (second, _) = ask("south", 30)
    expect send("south", "OPEN").words().list()
        is ["OK", "1", id, "south", "hi", "north", booked, "vault:15", "pop:10", "filler=5"]
      and id == second
      and time.parse(booked) is not none
    expect send("desk", "OPEN").starts_with("OK 2\n{first} north ")
    expect send("desk", "OPEN {first}").starts_with("OK 1\n{second} south ")
    expect send("north", "OPEN {first}") == "OK 0"
  })
}

// These run many times, each with a different crash, power loss or disk fault inside `simulate`.
test "whatever fails, a lineup that was sent is held, and a quota of one airs only once" {
  with_server(() => {
    add_campaigns(["fizz cola 20 900 1"])
    ids = simulate(() => tasks.map(["north", "south"], who => ask(who, 20).0))
    wait(10s)  // A slow disk may still be saving the release of a lineup that came too late.

    reconnect("north")
    sent = (ids + [ask("north", 20).0]).filter(id => id != "")
    expect sent.size <= 1
    reconnect("desk")
    open = send("desk", "OPEN")
    expect open.starts_with("OK 1\n") and sent.all(id => open.contains(id))
  })
}

test "whatever fails, a lineup stays held, and short of a crash, filler holds nothing" {
  set_time_limit(120s)
  with_one_showing_each(() => {
    set_disk_fault(each(:ok, :slow(1s)))
    since = checkpoint()
    (id, order) = simulate(() => {
      reply = ask("north", 45)
      _ = status("fizz")  // This wakes the clerk while a save may still be under way.
      wait(3s)
      reply
    })

    set_disk_fault(:ok)
    wait(1m)

    // After a crash, the server can't know which lineups it sent.
    has_crashed = since.output().contains("listening on")
    restart_after_power_loss()
    counts = status("fizz")
    if id != "" { expect counts == "OK quota=1 shown=0 held=1" }
    if order == "FILLER 45" and not has_crashed { expect counts == "OK quota=1 shown=0 held=0" }
  })
}

test "whatever fails, a report that's sent again counts exactly once" {
  with_one_showing_each(() => {
    (id, _) = ask("north", 45)
    reply = simulate(() => send("north", "END {id} 20000"))

    reconnect("desk")
    again = send("desk", "END {id} 20000")
    expect again == "ERR missing"
      or (again == "OK shown=1 released=2" and not reply.starts_with("OK"))
    expect send("desk", "LIST")
      == "OK 3\nfizz quota=1 shown=1 held=0\npop quota=1 shown=0 held=0\nvault quota=1 shown=0 held=0"
  })
}

test "the store accepts a fold, and then the next, of a campaign that's removed and added again" {
  with_server(() => {
    since = checkpoint()
    add_usual([:fizz, :vault, :pop], quota: 1)
    (id, _) = ask("north", 45)
    wait(11s)
    expect send("north", "END {id} 35000") == "OK shown=2 released=1"
    wait(11s)
    expect send("desk", "REMOVE fizz") == "OK"
    add_campaigns(["fizz cola 20 900 1"])
    wait(11s)
    expect not since.was_logged("can't fold")

    restart_after_power_loss()
    expect send("desk", "LIST")
      == "OK 3\nfizz quota=1 shown=0 held=0\npop quota=1 shown=0 held=0\nvault quota=1 shown=1 held=0"
  })
}

test "whatever fails while the log is folded into the tables, no count changes" {
  with_one_showing_each(() => {
    (first, _) = ask("north", 20)
    expect send("north", "END {first} 20000") == "OK shown=1 released=0"
    (second, _) = ask("north", 45)
    simulate(() => wait(11s))

    reconnect("desk")
    expect send("desk", "LIST")
      == "OK 3\nfizz quota=1 shown=1 held=0\npop quota=1 shown=0 held=1\nvault quota=1 shown=0 held=1"
    expect send("desk", "END {second} 15000") == "OK shown=1 released=1"
  })
}

test "ids keep their order when the clock goes back, even across a restart" {
  with_server(() => {
    add_campaigns(["fizz cola 20 900 9"])
    (first, _) = ask("north", 20)
    scenarios.move_clock(-1h)
    (second, _) = ask("north", 20)
    restart_after_power_loss()
    expect first.size == 32 and first < second < ask("north", 20).0
  })
}

test "a read doesn't see or share the failure of the writes that came with it" {
  with_one_showing_each(() => {
    set_disk_fault(:full)
    replies = simulate(only: [], () => tasks.all(() => ask("north", 45).1, () => status("fizz")))
    expect replies == ("FILLER 45", "OK quota=1 shown=0 held=0")
  })
}
