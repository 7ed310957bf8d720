// Caps on how often one audience sees a campaign.
import tasks
import server/scenarios { set_disk_fault, wait }
import ../main {
  add_campaigns, any_time, ask, book, operate, reconnect, restart_after_power_loss, seen_fizz, send,
  sign_in, status, Usual, with_plenty, with_server,
}

with scenarios

fn end(id: Str, played_ms: Int) {
  expect send("desk", "END {id} {played_ms}").starts_with("OK ")
}

test "a command on caps that's rejected changes nothing" {
  with_plenty([], () => {
    for (who, request, word) in [
      ("desk", "CAP fizz 0 600", "bad"),
      ("desk", "CAP fizz 101 600", "bad"),
      ("desk", "CAP fizz 1 0", "bad"),
      ("desk", "CAP fizz 1 86401", "bad"),
      ("desk", "SEEN fizz * north", "bad"),
      ("desk", "CAP fizz 1", "args"),
      ("desk", "UNCAP", "args"),
      ("desk", "SEEN fizz hi", "args"),
      ("desk", "CAP nobody 1 600", "missing"),
      ("desk", "UNCAP nobody", "missing"),
      ("desk", "SEEN nobody hi north", "missing"),
      ("north", "CAP fizz 1 600", "denied"),
      ("north", "UNCAP fizz", "denied"),
      ("north", "SEEN fizz hi north", "denied"),
    ] {
      expect send(who, request) == "ERR {word}"
    }

    expect seen_fizz() == "OK cap=none"
    operate(["UNCAP fizz", "CAP fizz 100 86400"])
    expect send("north", "UNCAP fizz") == "ERR denied"
    expect seen_fizz() == "OK cap=100 span=86400 counted=0 wait=0"
  })
}

test "caps and counts survive a power failure, before or after a fold, and can still be released" {
  with_plenty(["CAP fizz 3 600", "CAP vault 1 5", "UNCAP vault"], () => {
    end(book(:fizz), 20_000)
    end(book(:fizz), 19_999)
    open = book(:fizz)
    wait(each(0s, 11s))
    restart_after_power_loss()
    expect seen_fizz() == "OK cap=3 span=600 counted=2 wait=0"
    expect send("desk", "SEEN vault hi north") == "OK cap=none"
    expect send("desk", "END {open} 0") == "OK shown=0 released=1"
    expect seen_fizz() == "OK cap=3 span=600 counted=1 wait=0"
  })
}

test "a campaign at its cap isn't on offer to that audience, and still is to others" {
  with_plenty(["CAP fizz 2 600"], () => {
    for campaign in [Usual.fizz, :fizz, :vault] { end(book(campaign), 20_000) }
    expect seen_fizz() == "OK cap=2 span=600 counted=2 wait=600"
    expect send("desk", "SEEN fizz ta north") == "OK cap=2 span=600 counted=0 wait=0"
    for audience in ["ta north", "hi south"] {
      expect send("north", "BREAK {audience} 20 1000").ends_with(" fizz:20 filler=0")
    }
  })
}

test "a held spot counts for every player, and a released one stops counting at once" {
  with_plenty(["CAP fizz 1 600", "CAP zoom 1 600"], () => {
    (id, order) = ask("north", 30)
    expect order == "fizz:20 zoom:10 filler=0"
    expect ask("south", 30).1 == "vault:15 filler=15"
    expect send("north", "END {id} 25000") == "OK shown=1 released=1"
    expect ask("north", 30).1 == "vault:15 zoom:10 filler=5"
  })
}

test "calls that come at once share a cap, which holds across a crash" {
  with_plenty(["CAP fizz 3 600"], () => {
    for i in 0..50 { sign_in("feed-{i}", "north") }
    calls = tasks.map_index(50, i => ask("feed-{i}", 20))
    fizzes = calls.filter(call => call.1 == "fizz:20 filler=0")
    expect fizzes.size == 3 and calls.count(call => call.1 == "vault:15 filler=5") == 47

    restart_after_power_loss()
    expect seen_fizz().contains(" counted=3 ")
    _ = book(:vault)
    expect send("north", "END {fizzes[1].0} 0") == "OK shown=0 released=1"
    _ = book(:fizz)
  })
}

test "a spot stops counting after one span, even if its break is still open" {
  with_plenty(["CAP fizz 1 5"], () => {
    first = book(:fizz)
    wait(4s)
    _ = book(:vault)
    wait(1s)
    _ = book(:fizz)

    played_ms = each(20_000, 0)
    end(first, played_ms)
    expect status("fizz") == "OK quota=500 shown={played_ms / 20_000} held=1"
    expect seen_fizz() == "OK cap=1 span=5 counted=1 wait=5"
  })
}

test "a new number of showings applies at once, and a new span only to later spots" {
  with_plenty(["CAP fizz 3 600"], () => {
    for _ in 0..3 {
      end(book(:fizz), 20_000)
      wait(10s)
    }

    operate(["CAP fizz 2 5"])
    expect seen_fizz() == "OK cap=2 span=5 counted=3 wait=580"
    wait(575s)
    _ = book(:vault)
    wait(5s)
    _ = book(:fizz)
  })
}

test "CAMPAIGN keeps a cap and its counts, and UNCAP and REMOVE forget them" {
  with_plenty([], () => {
    first = book(:fizz)
    operate(["CAP fizz 1 600"])
    second = book(:fizz)
    end(first, 0)
    add_campaigns(["fizz cola 20 950 500"])
    _ = book(:vault)

    operate(["UNCAP fizz", "CAP fizz 1 600"])
    fourth = book(:fizz)
    end(second, 0)
    _ = book(:vault)

    end(fourth, 20_000)
    operate(["REMOVE fizz"])
    add_campaigns(["fizz cola 20 900 500"])
    expect seen_fizz() == "OK cap=none"
    operate(["CAP fizz 1 600"])
    expect seen_fizz() == "OK cap=1 span=600 counted=0 wait=0"
  })
}

test "an audience that has reached every cap gets filler" {
  with_plenty(["CAP fizz 1 600", "CAP vault 1 600", "CAP zoom 1 600"], () => {
    for order in ["fizz:20 filler=0", "vault:15 filler=5", "zoom:10 filler=10", "FILLER 20"] {
      expect ask("north", 20).1 == order
    }
  })
}

test "calls that go to the workers share the caps too" {
  set_time_limit(120s)
  with_server(() => {
    for i in 0..450 {
      operate(["CAMPAIGN c{i} {i % 3} 2 9 9 {any_time} * *", "CAP c{i} 1 600"])
    }

    orders = tasks.map(["north", "south"], who => ask(who, 600).1)
    expect orders.map(order => order.count(":2 ")).sorted() == [150, 300]
    expect Set.of(orders.join(" ").words().list()).size == 450 + 2  // Each has its own filler.
  })
}

test "a lineup that nobody got doesn't use up a cap" {
  with_plenty(["CAP fizz 1 600"], () => {
    set_disk_fault(:slow(1s))
    expect ask("north", 20).1 == "FILLER 20"
    set_disk_fault(each(:ok, :full, :error))
    wait(3s)
    set_disk_fault(:ok)
    _ = book(:fizz)
  })
}

test "whatever fails, a cap of one is used once, by a break that's open" {
  with_plenty(["CAP fizz 1 600"], () => {
    orders = simulate(() => tasks.map(["north", "south"], who => ask(who, 20).1))
    wait(10s)  // A slow disk may still be saving the release of a lineup that came too late.

    reconnect("north")
    expect (orders + [ask("north", 20).1]).count(order => order.starts_with("fizz")) <= 1
    reconnect("desk")
    expect seen_fizz().contains(" counted=1 ")
    expect status("fizz") == "OK quota=500 shown=0 held=1"
  })
}

test "spots that no longer count leave the disk, even with no more requests, and the rest stay" {
  with_plenty(["CAP fizz 1 60", "CAP zoom 1 600"], () => {
    end(book(:fizz), 20_000)
    expect send("north", "BREAK ta north 30 200").ends_with(" fizz:20 zoom:10 filler=0")
    wait(30s)
    expect scenarios.stored_rows("audiences").size == 2

    set_disk_fault(each(:ok, :full))
    wait(1m)
    set_disk_fault(:ok)
    expect send("desk", "SEEN zoom ta north").contains(" counted=1 ")
    wait(11s)
    expect scenarios.stored_rows("audiences").size == 1
    wait(10m)
    expect scenarios.stored_rows("audiences").is_empty()
  })
}

test "whatever fails while spots are swept, those that still count are kept" {
  with_plenty(["CAP fizz 3 5"], () => {
    end(book(:fizz), 20_000)
    operate(["CAP fizz 3 86400"])
    end(book(:fizz), 20_000)
    open = book(:fizz)
    simulate(() => wait(11s))

    reconnect("desk")
    expect seen_fizz() == "OK cap=3 span=86400 counted=2 wait=0"
    expect send("desk", "END {open} 0") == "OK shown=0 released=1"
    expect seen_fizz() == "OK cap=3 span=86400 counted=1 wait=0"
  })
}
