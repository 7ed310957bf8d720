// These tests run the real main on a simulated network, disk and clock.
import tasks
import time
import server/scenarios {
  checkpoint, close, send_sigterm, power_loss, set_disk_fault, start, wait, write_bytes,
}
import ./protocol

with scenarios

// These dates are so far apart that the campaign is running whenever a test is.
const any_time = "1970-01-01T00:00:00Z 9000-01-01T00:00:00Z"

const settings: List<Str> = [
  "--listen",
  "127.0.0.1:8090",
  "OPERATORS=desk:the-test-token-of-desk",
  "PLAYERS=north:the-test-token-of-north,south:the-test-token-of-south",
]

const callers: List<Str> = ["desk", "north", "south"]

// Starts the server, with a connection signed in for the operator and for each player.
fn with_server(scenario: fn()) {
  scenarios.run(main, settings: settings, () => {
    for caller in callers { sign_in(caller, caller) }
    scenario()
  })
}

// Opens the named connection.
fn sign_in(connection: Str, caller: Str) {
  expect send(connection, "AUTH the-test-token-of-{caller}") == "OK"
}

// Replaces a caller's connection, which a simulated fault may have broken.
fn reconnect(caller: Str) {
  close(caller)
  sign_in(caller, caller)
}

fn start_again() {
  start([])
  for caller in callers { reconnect(caller) }
}

fn restart_after_power_loss() {
  power_loss()
  start_again()
}

// Sends a request on the named connection, which stays open. Returns the reply, which is empty if
// there wasn't one.
fn send(connection: Str, request: Str) -> Text {
  write_bytes(connection, "{request}\n", 10s).bytes().utf8_lossy().trim_end()
}

// Takes the name, category, seconds, price and quota of a campaign for every audience.
fn set_campaign(words: Str) -> Text { send("desk", "CAMPAIGN {words} {any_time} * *") }

fn status(name: Str) -> Text { send("desk", "STATUS {name}") }

fn add_campaigns(all: [Str]) {
  for words in all { expect set_campaign(words) == "OK" }
}

fn operate(commands: [Str]) {
  for command in commands { expect send("desk", command) == "OK" }
}

// The campaigns that most tests use, in the order that they air.
table Usual | category: Str | seconds: Int | price: Int {
  fizz      | "cola"        | 20           | 900
  vault     | "bank"        | 15           | 600
  pop       | "cola"        | 10           | 400
  zoom      | "cars"        | 10           | 300
}

fn add_usual(campaigns: [Usual], quota: Int) {
  for it in campaigns {
    expect set_campaign("{it.name} {it.category} {it.seconds} {it.price} {quota}") == "OK"
  }
}

// Starts the server with three campaigns that one break uses up, and of which two are rivals.
fn with_one_showing_each(scenario: fn()) {
  with_server(() => {
    add_usual([:fizz, :vault, :pop], quota: 1)
    scenario()
  })
}

// Starts the server with three campaigns that don't run out, and runs these commands.
fn with_plenty(commands: [Str], scenario: fn()) {
  with_server(() => {
    add_usual([:fizz, :vault, :zoom], quota: 500)
    operate(commands)
    scenario()
  })
}

// Asks for a break. Returns its id and its running order, or no id and the whole reply.
fn ask(connection: Str, seconds: Int) -> (Text, Text) {
  reply = send(connection, "BREAK hi north {seconds} 200")
  (id, order) = (reply.strip_prefix("LINEUP ") else return ("", reply)).cut(' ')
  (id, order else panic("a lineup has a running order"))
}

// ## Campaigns

test "a campaign can be added and revised, and survives a power failure" {
  with_server(() => {
    expect status("fizz") == "ERR missing"
    expect set_campaign("fizz cola 20 900 5") == "OK"
    expect set_campaign("fizz cola 20 900 7") == "OK"

    restart_after_power_loss()
    expect status("fizz") == "OK quota=7 shown=0 held=0"
  })
}

test "a campaign that can't be saved isn't added" {
  with_server(() => {
    set_disk_fault(:full)
    expect set_campaign("fizz cola 20 900 5") == "ERR down"
    set_disk_fault(:ok)
    expect status("fizz") == "ERR missing"
  })
}

test "a campaign can be removed, unless it's in an open break" {
  with_one_showing_each(() => {
    (id, _) = ask("north", 20)
    expect send("desk", "REMOVE fizz") == "ERR held"
    expect send("desk", "REMOVE vault") == "OK"
    expect send("desk", "REMOVE vault") == "ERR missing"
    expect send("desk", "LIST") == "OK 2\nfizz quota=1 shown=0 held=1\npop quota=1 shown=0 held=0"

    expect send("north", "END {id} 20000") == "OK shown=1 released=0"
    expect send("desk", "REMOVE fizz") == "OK"
    expect send("desk", "LIST pop") == "OK 0"
  })
}

test "a list starts after any name, and the wrong number of words leaves the connection open" {
  with_plenty([], () => {
    expect send("desk", "LIST g")
      == "OK 2\nvault quota=500 shown=0 held=0\nzoom quota=500 shown=0 held=0"
    for request in ["LIST a b", "OPEN a b", "REMOVE"] { expect send("desk", request) == "ERR args" }
    expect status("fizz") == "OK quota=500 shown=0 held=0"
  })
}

test "a campaign that's stopped leaves later breaks, and still counts in one that was open" {
  with_break([], id => {
    operate(["CAMPAIGN fizz cola 20 900 500 2020-01-01T00:00:00Z 2021-01-01T00:00:00Z * *"])
    expect ask("north", 50).1 == "vault:15 zoom:10 filler=25"
    expect send("north", "END {id} 999999999") == "OK shown=3 released=0"
    expect status("fizz") == "OK quota=500 shown=1 held=0"
  })
}

// ## Breaks

test "a call stays open through the longest break, and then its spots count as shown" {
  with_one_showing_each(() => {
    (id, order) = ask("north", 600)
    expect order == "fizz:20 vault:15 pop:10 filler=555"
    expect status("pop") == "OK quota=1 shown=0 held=1"

    wait(10m)
    expect send("north", "END {id} 600000") == "OK shown=3 released=0"
    expect status("pop") == "OK quota=1 shown=1 held=0"
    expect ask("north", 45) == ("", "FILLER 45")
  })
}

test "an early return releases the spot that was cut off and those after it, for another region" {
  with_one_showing_each(() => {
    (id, _) = ask("north", 45)
    expect ask("south", 45).1 == "FILLER 45"

    expect send("north", "END {id} 34999") == "OK shown=1 released=2"
    expect send("north", "END {id} 45000") == "ERR missing"
    expect status("fizz") == "OK quota=1 shown=1 held=0"
    expect status("vault") == "OK quota=1 shown=0 held=0"
    expect ask("south", 45).1 == "vault:15 pop:10 filler=20"
  })
}

test "a dropped call's spots stay held through a power failure, until its player reports" {
  with_one_showing_each(() => {
    sign_in("dropped", "north")
    (id, _) = ask("dropped", 45)
    close("dropped")
    wait(1m)
    restart_after_power_loss()
    expect ask("north", 45).1 == "FILLER 45"
    expect send("north", "END {id} 35000") == "OK shown=2 released=1"
  })
}

test "only a player asks for a break, and only that player or an operator ends it" {
  with_one_showing_each(() => {
    expect ask("desk", 45).1 == "ERR denied"
    (id, _) = ask("north", 45)
    expect send("south", "END {id} 0") == "ERR missing"
    expect send("desk", "END {id} 0") == "OK shown=0 released=3"
  })
}

test "new terms can't undercut what's held, and don't change a break that's playing" {
  with_one_showing_each(() => {
    (id, _) = ask("north", 45)
    expect set_campaign("fizz cola 20 900 0") == "ERR quota"
    expect set_campaign("fizz cola 5 900 2") == "OK"
    expect send("north", "END {id} 19000") == "OK shown=0 released=3"
  })
}

test "calls that come at once share a quota, and those that miss it get the next best" {
  with_server(() => {
    add_campaigns(["fizz cola 30 900 2", "vault bank 30 500 1"])
    for i in 0..4 { sign_in("feed-{i}", "north") }
    orders = simulate(only: [], () => tasks.map_index(4, i => ask("feed-{i}", 30).1))
    expect orders.sorted()
      == ["FILLER 30", "fizz:30 filler=0", "fizz:30 filler=0", "vault:30 filler=0"]
  })
}

test "calls with too many offers for the planner go to the workers, and still share the quotas" {
  set_time_limit(120s)
  with_server(() => {
    for i in 0..450 { expect set_campaign("c{i} {i % 3} 2 9 1") == "OK" }
    orders = tasks.map(["north", "south"], who => ask(who, 600).1)
    expect orders.map(order => order.count(":2 ")).sorted() == [150, 300]
    expect Set.of(orders.join(" ").words().list()).size == 450 + 2  // Each has its own filler.
  })
}

test "when a break is ended twice at once, it counts once" {
  with_one_showing_each(() => {
    (id, _) = ask("north", 45)
    replies =
      simulate(only: [], () => tasks.map(["north", "desk"], who => send(who, "END {id} 20000")))
    expect replies.sorted() == ["ERR missing", "OK shown=1 released=2"]
  })
}

test "a player can list its own open breaks, and an operator everyone's" {
  with_one_showing_each(() => {
    (first, _) = ask("north", 20)
    (second, _) = ask("south", 30)
    expect send("south", "OPEN").words().list()
        is ["OK", "1", id, "south", "hi", "north", booked, "vault:15", "pop:10", "filler=5"]
      and id == second
      and time.parse(booked) is not none
    expect send("desk", "OPEN").starts_with("OK 2\n{first} north ")
    expect send("desk", "OPEN {first}").starts_with("OK 1\n{second} south ")
    expect send("north", "OPEN {first}") == "OK 0"
  })
}

// These run many times, each with a different crash, power loss or disk fault inside `simulate`.
test "whatever fails, a lineup that was sent is held, and a quota of one airs only once" {
  with_server(() => {
    add_campaigns(["fizz cola 20 900 1"])
    ids = simulate(() => tasks.map(["north", "south"], who => ask(who, 20).0))
    wait(10s)  // A slow disk may still be saving the release of a lineup that came too late.

    reconnect("north")
    sent = (ids + [ask("north", 20).0]).filter(id => id != "")
    expect sent.size <= 1
    reconnect("desk")
    open = send("desk", "OPEN")
    expect open.starts_with("OK 1\n") and sent.all(id => open.contains(id))
  })
}

test "whatever fails, a lineup stays held, and short of a crash, filler holds nothing" {
  with_one_showing_each(() => {
    set_disk_fault(each(:ok, :slow(1s)))
    since = checkpoint()
    (id, order) = simulate(() => {
      reply = ask("north", 45)
      _ = status("fizz")  // This wakes the clerk while a save may still be under way.
      wait(3s)
      reply
    })

    set_disk_fault(:ok)
    wait(1m)

    // After a crash, the server can't know which lineups it sent.
    has_crashed = since.output().contains("listening on")
    restart_after_power_loss()
    counts = status("fizz")
    if id != "" { expect counts == "OK quota=1 shown=0 held=1" }
    if order == "FILLER 45" and not has_crashed { expect counts == "OK quota=1 shown=0 held=0" }
  })
}

test "whatever fails, a report that's sent again counts exactly once" {
  with_one_showing_each(() => {
    (id, _) = ask("north", 45)
    reply = simulate(() => send("north", "END {id} 20000"))

    reconnect("desk")
    again = send("desk", "END {id} 20000")
    expect again == "ERR missing"
      or (again == "OK shown=1 released=2" and not reply.starts_with("OK"))
    expect send("desk", "LIST")
      == "OK 3\nfizz quota=1 shown=1 held=0\npop quota=1 shown=0 held=0\nvault quota=1 shown=0 held=0"
  })
}

test "the store accepts a fold, and then the next, of a campaign that's removed and added again" {
  with_server(() => {
    since = checkpoint()
    add_usual([:fizz, :vault, :pop], quota: 1)
    (id, _) = ask("north", 45)
    wait(11s)
    expect send("north", "END {id} 35000") == "OK shown=2 released=1"
    wait(11s)
    expect send("desk", "REMOVE fizz") == "OK"
    add_campaigns(["fizz cola 20 900 1"])
    wait(11s)
    expect not since.was_logged("can't fold")

    restart_after_power_loss()
    expect send("desk", "LIST")
      == "OK 3\nfizz quota=1 shown=0 held=0\npop quota=1 shown=0 held=0\nvault quota=1 shown=1 held=0"
  })
}

test "whatever fails while the log is folded into the tables, no count changes" {
  with_one_showing_each(() => {
    (first, _) = ask("north", 20)
    expect send("north", "END {first} 20000") == "OK shown=1 released=0"
    (second, _) = ask("north", 45)
    simulate(() => wait(11s))

    reconnect("desk")
    expect send("desk", "LIST")
      == "OK 3\nfizz quota=1 shown=1 held=0\npop quota=1 shown=0 held=1\nvault quota=1 shown=0 held=1"
    expect send("desk", "END {second} 15000") == "OK shown=1 released=1"
  })
}

test "ids keep their order when the clock goes back, even across a restart" {
  with_server(() => {
    add_campaigns(["fizz cola 20 900 9"])
    (first, _) = ask("north", 20)
    scenarios.move_clock(-1h)
    (second, _) = ask("north", 20)
    restart_after_power_loss()
    expect first.size == 32 and first < second < ask("north", 20).0
  })
}

test "a read doesn't see or share the failure of the writes that came with it" {
  with_one_showing_each(() => {
    set_disk_fault(:full)
    replies = simulate(only: [], () => tasks.all(() => ask("north", 45).1, () => status("fizz")))
    expect replies == ("FILLER 45", "OK quota=1 shown=0 held=0")
  })
}

// ## Audiences, dates and pacing

// Returns the server's own date.
fn today() -> Moment { Moment.from_ms(checkpoint().at) }

test "a call only gets the campaigns that bought both its language and its region" {
  with_server(() => {
    for words in [
      "both cola 10 900 9 {any_time} hi,ta north,east",
      "hindi bank 10 800 9 {any_time} hi *",
      "northern car 10 700 9 {any_time} * north",
    ] {
      expect send("desk", "CAMPAIGN {words}") == "OK"
    }

    for (audience, ending) in [
      ("hi north", " both:10 hindi:10 northern:10 filler=0"),
      ("ta east", " both:10 filler=20"),
      ("hi south", " hindi:10 filler=20"),
      ("en north", " northern:10 filler=20"),
    ] {
      expect send("north", "BREAK {audience} 30 200").ends_with(ending)
    }

    for audience in ["en east", "ta south", "north hi"] {
      expect send("north", "BREAK {audience} 30 200") == "FILLER 30"
    }

    expect send("desk", "LIST")
      == "OK 3\nboth quota=9 shown=0 held=2\nhindi quota=9 shown=0 held=2\nnorthern quota=9 shown=0 held=2"
  })
}

test "a call only gets a campaign if its whole break is within the campaign's dates" {
  with_server(() => {
    starts = today() + 1h
    expect send("desk", "CAMPAIGN fizz cola 20 900 9 {starts} {starts + 1h} * *") == "OK"
    for (time, seconds, order) in [
      (-1s, 20, "FILLER 20"),
      (0s, 20, "fizz:20 filler=0"),
      (59m, 61, "FILLER 61"),
      (59m, 55, "fizz:20 filler=35"),
      (1h, 20, "FILLER 20"),
      (30m, 20, "fizz:20 filler=0"),  // The clock has been set back.
      (-1m, 20, "FILLER 20"),
    ] {
      scenarios.move_clock(starts + time - today())
      expect ask("north", seconds).1 == order
    }

    expect status("fizz") == "OK quota=9 shown=0 held=3"
  })
}

test "a campaign that falls behind beats a dearer one, until it has caught up" {
  with_server(() => {
    now = today()
    expect send("desk", "CAMPAIGN cheap cola 20 100 10 {now} {now + 10h} * *") == "OK"
    expect set_campaign("dear bank 20 150 1000") == "OK"
    expect ask("north", 20).1 == "dear:20 filler=0"

    // At half time it counts double, and each showing that's held takes a tenth of that away.
    scenarios.move_clock(5h)
    calls = List.filled_by(4, _ => ask("north", 20))
    expect calls.map(call => call.1.cut(':').0).join(" ") == "cheap cheap cheap dear"

    // A spot that aired still counts toward its pace, and one that was released doesn't.
    expect send("north", "END {calls[0].0} 20000") == "OK shown=1 released=0"
    expect ask("north", 20).1 == "dear:20 filler=0"
    expect send("north", "END {calls[1].0} 0") == "OK shown=0 released=1"
    expect ask("north", 20).1 == "cheap:20 filler=0"
  })
}

test "however far a campaign is behind, it counts for four times its price at most" {
  with_server(() => {
    now = today()
    expect send("desk", "CAMPAIGN late cola 20 100 1000 {now - 100h} {now + 1h} * *") == "OK"
    for (price, first) in [(401, "dear"), (390, "late")] {
      expect set_campaign("dear bank 20 {price} 1000") == "OK"
      expect ask("north", 20).1 == "{first}:20 filler=0"
    }
  })
}

// ## Caps

fn seen_fizz() -> Text { send("desk", "SEEN fizz hi north") }

// Asks for 20 seconds, which have to go to this campaign. Returns the break's id.
fn book(campaign: Usual) -> Text {
  (id, order) = ask("north", 20)
  expect order == "{campaign.name}:{campaign.seconds} filler={20 - campaign.seconds}"
  id
}

fn end(id: Str, played_ms: Int) {
  expect send("desk", "END {id} {played_ms}").starts_with("OK ")
}

test "a command on caps that's rejected changes nothing" {
  with_plenty([], () => {
    for (who, request, word) in [
      ("desk", "CAP fizz 0 600", "bad"),
      ("desk", "CAP fizz 101 600", "bad"),
      ("desk", "CAP fizz 1 0", "bad"),
      ("desk", "CAP fizz 1 86401", "bad"),
      ("desk", "SEEN fizz * north", "bad"),
      ("desk", "CAP fizz 1", "args"),
      ("desk", "UNCAP", "args"),
      ("desk", "SEEN fizz hi", "args"),
      ("desk", "CAP nobody 1 600", "missing"),
      ("desk", "UNCAP nobody", "missing"),
      ("desk", "SEEN nobody hi north", "missing"),
      ("north", "CAP fizz 1 600", "denied"),
      ("north", "UNCAP fizz", "denied"),
      ("north", "SEEN fizz hi north", "denied"),
    ] {
      expect send(who, request) == "ERR {word}"
    }

    expect seen_fizz() == "OK cap=none"
    operate(["UNCAP fizz", "CAP fizz 100 86400"])
    expect send("north", "UNCAP fizz") == "ERR denied"
    expect seen_fizz() == "OK cap=100 span=86400 counted=0 wait=0"
  })
}

test "caps and counts survive a power failure, before or after a fold, and can still be released" {
  with_plenty(["CAP fizz 3 600", "CAP vault 1 5", "UNCAP vault"], () => {
    end(book(:fizz), 20_000)
    end(book(:fizz), 19_999)
    open = book(:fizz)
    wait(each(0s, 11s))
    restart_after_power_loss()
    expect seen_fizz() == "OK cap=3 span=600 counted=2 wait=0"
    expect send("desk", "SEEN vault hi north") == "OK cap=none"
    expect send("desk", "END {open} 0") == "OK shown=0 released=1"
    expect seen_fizz() == "OK cap=3 span=600 counted=1 wait=0"
  })
}

test "a campaign at its cap isn't on offer to that audience, and still is to others" {
  with_plenty(["CAP fizz 2 600"], () => {
    for campaign in [Usual.fizz, :fizz, :vault] { end(book(campaign), 20_000) }
    expect seen_fizz() == "OK cap=2 span=600 counted=2 wait=600"
    expect send("desk", "SEEN fizz ta north") == "OK cap=2 span=600 counted=0 wait=0"
    for audience in ["ta north", "hi south"] {
      expect send("north", "BREAK {audience} 20 1000").ends_with(" fizz:20 filler=0")
    }
  })
}

test "a held spot counts for every player, and a released one stops counting at once" {
  with_plenty(["CAP fizz 1 600", "CAP zoom 1 600"], () => {
    (id, order) = ask("north", 30)
    expect order == "fizz:20 zoom:10 filler=0"
    expect ask("south", 30).1 == "vault:15 filler=15"
    expect send("north", "END {id} 25000") == "OK shown=1 released=1"
    expect ask("north", 30).1 == "vault:15 zoom:10 filler=5"
  })
}

test "calls that come at once share a cap, which holds across a crash" {
  with_plenty(["CAP fizz 3 600"], () => {
    for i in 0..50 { sign_in("feed-{i}", "north") }
    calls = tasks.map_index(50, i => ask("feed-{i}", 20))
    fizzes = calls.filter(call => call.1 == "fizz:20 filler=0")
    expect fizzes.size == 3 and calls.count(call => call.1 == "vault:15 filler=5") == 47

    restart_after_power_loss()
    expect seen_fizz().contains(" counted=3 ")
    _ = book(:vault)
    expect send("north", "END {fizzes[1].0} 0") == "OK shown=0 released=1"
    _ = book(:fizz)
  })
}

test "a spot stops counting after one span, even if its break is still open" {
  with_plenty(["CAP fizz 1 5"], () => {
    first = book(:fizz)
    wait(4s)
    _ = book(:vault)
    wait(1s)
    _ = book(:fizz)

    played_ms = each(20_000, 0)
    end(first, played_ms)
    expect status("fizz") == "OK quota=500 shown={played_ms / 20_000} held=1"
    expect seen_fizz() == "OK cap=1 span=5 counted=1 wait=5"
  })
}

test "a new number of showings applies at once, and a new span only to later spots" {
  with_plenty(["CAP fizz 3 600"], () => {
    for _ in 0..3 {
      end(book(:fizz), 20_000)
      wait(10s)
    }

    operate(["CAP fizz 2 5"])
    expect seen_fizz() == "OK cap=2 span=5 counted=3 wait=580"
    wait(575s)
    _ = book(:vault)
    wait(5s)
    _ = book(:fizz)
  })
}

test "CAMPAIGN keeps a cap and its counts, and UNCAP and REMOVE forget them" {
  with_plenty([], () => {
    first = book(:fizz)
    operate(["CAP fizz 1 600"])
    second = book(:fizz)
    end(first, 0)
    add_campaigns(["fizz cola 20 950 500"])
    _ = book(:vault)

    operate(["UNCAP fizz", "CAP fizz 1 600"])
    fourth = book(:fizz)
    end(second, 0)
    _ = book(:vault)

    end(fourth, 20_000)
    operate(["REMOVE fizz"])
    add_campaigns(["fizz cola 20 900 500"])
    expect seen_fizz() == "OK cap=none"
    operate(["CAP fizz 1 600"])
    expect seen_fizz() == "OK cap=1 span=600 counted=0 wait=0"
  })
}

test "an audience that has reached every cap gets filler" {
  with_plenty(["CAP fizz 1 600", "CAP vault 1 600", "CAP zoom 1 600"], () => {
    for order in ["fizz:20 filler=0", "vault:15 filler=5", "zoom:10 filler=10", "FILLER 20"] {
      expect ask("north", 20).1 == order
    }
  })
}

test "calls that go to the workers share the caps too" {
  set_time_limit(120s)
  with_server(() => {
    for i in 0..450 {
      operate(["CAMPAIGN c{i} {i % 3} 2 9 9 {any_time} * *", "CAP c{i} 1 600"])
    }

    orders = tasks.map(["north", "south"], who => ask(who, 600).1)
    expect orders.map(order => order.count(":2 ")).sorted() == [150, 300]
    expect Set.of(orders.join(" ").words().list()).size == 450 + 2  // Each has its own filler.
  })
}

test "a lineup that nobody got doesn't use up a cap" {
  with_plenty(["CAP fizz 1 600"], () => {
    set_disk_fault(:slow(1s))
    expect ask("north", 20).1 == "FILLER 20"
    set_disk_fault(each(:ok, :full, :error))
    wait(3s)
    set_disk_fault(:ok)
    _ = book(:fizz)
  })
}

test "whatever fails, a cap of one is used once, by a break that's open" {
  with_plenty(["CAP fizz 1 600"], () => {
    orders = simulate(() => tasks.map(["north", "south"], who => ask(who, 20).1))
    wait(10s)  // A slow disk may still be saving the release of a lineup that came too late.

    reconnect("north")
    expect (orders + [ask("north", 20).1]).count(order => order.starts_with("fizz")) <= 1
    reconnect("desk")
    expect seen_fizz().contains(" counted=1 ")
    expect status("fizz") == "OK quota=500 shown=0 held=1"
  })
}

test "spots that no longer count leave the disk, even with no more requests, and the rest stay" {
  with_plenty(["CAP fizz 1 60", "CAP zoom 1 600"], () => {
    end(book(:fizz), 20_000)
    expect send("north", "BREAK ta north 30 200").ends_with(" fizz:20 zoom:10 filler=0")
    wait(30s)
    expect scenarios.stored_rows("audiences").size == 2

    set_disk_fault(each(:ok, :full))
    wait(1m)
    set_disk_fault(:ok)
    expect send("desk", "SEEN zoom ta north").contains(" counted=1 ")
    wait(11s)
    expect scenarios.stored_rows("audiences").size == 1
    wait(10m)
    expect scenarios.stored_rows("audiences").is_empty()
  })
}

test "whatever fails while spots are swept, those that still count are kept" {
  with_plenty(["CAP fizz 3 5"], () => {
    end(book(:fizz), 20_000)
    operate(["CAP fizz 3 86400"])
    end(book(:fizz), 20_000)
    open = book(:fizz)
    simulate(() => wait(11s))

    reconnect("desk")
    expect seen_fizz() == "OK cap=3 span=86400 counted=2 wait=0"
    expect send("desk", "END {open} 0") == "OK shown=0 released=1"
    expect seen_fizz() == "OK cap=3 span=86400 counted=1 wait=0"
  })
}

// ## Skips

const full_order = "fizz:20 vault:15 zoom:10 filler=5"

// Does as `with_plenty` does, and books a break with all three.
fn with_break(commands: [Str], scenario: fn(Str)) {
  with_plenty(commands, () => {
    (id, order) = ask("north", 50)
    expect order == full_order
    scenario(id)
  })
}

fn skip(id: Str, name: Str, connection: Str = "north") -> Text {
  send(connection, "SKIP {id} {name}")
}

test "a skipped spot is released at once, and the break goes on without it" {
  with_break([], id => {
    listed = send("north", "OPEN")
    wait(1s)
    expect skip(id, "vault") == "LINEUP {id} fizz:20 zoom:10 filler=20"
    expect status("vault") == "OK quota=500 shown=0 held=0"
    expect send("north", "OPEN") == listed.trim_suffix(full_order) + "fizz:20 zoom:10 filler=20"
    expect send("north", "END {id} 30000") == "OK shown=2 released=0"
    expect status("zoom") == "OK quota=500 shown=1 held=0"
  })
}

test "the played time is measured along the lineup that a skip leaves" {
  with_break([], id => {
    expect skip(id, "fizz") == "LINEUP {id} vault:15 zoom:10 filler=25"
    expect send("north", "END {id} 24999") == "OK shown=1 released=1"
    for name in ["fizz", "vault", "zoom"] {
      expect status(name) == "OK quota=500 shown={Int(name == "vault")} held=0"
    }
  })
}

test "a break whose spots have all been skipped is closed" {
  with_break([], id => {
    expect skip(id, "zoom") == "LINEUP {id} fizz:20 vault:15 filler=15"
    expect skip(id, "fizz") == "LINEUP {id} vault:15 filler=35"
    expect skip(id, "vault") == "FILLER 50"
    expect send("north", "OPEN") == "OK 0"
    expect send("north", "END {id} 50000") == "ERR missing"
  })
}

test "a campaign that's named filler is a spot like any other" {
  with_plenty([], () => {
    add_campaigns(["filler tea 5 100 500"])
    (id, order) = ask("north", 50)
    expect order == "fizz:20 vault:15 zoom:10 filler:5 filler=0"
    expect skip(id, "filler") == "LINEUP {id} {full_order}"
    expect skip(id, "filler") == "ERR missing"
  })
}

test "a skip frees a quota and a cap for another break, which the first one's end leaves alone" {
  with_break(["CAMPAIGN vault bank 15 600 1 {any_time} * *", "CAP fizz 1 600"], id => {
    expect ask("north", 50).1 == "zoom:10 filler=40"
    expect skip(id, "vault") == "LINEUP {id} fizz:20 zoom:10 filler=20"
    expect skip(id, "fizz") == "LINEUP {id} zoom:10 filler=40"
    expect seen_fizz() == "OK cap=1 span=600 counted=0 wait=0"
    expect ask("north", 50).1 == full_order

    expect send("north", "END {id} 50000") == "OK shown=1 released=0"
    expect status("vault") == "OK quota=1 shown=0 held=1"
    expect seen_fizz() == "OK cap=1 span=600 counted=1 wait=600"
  })
}

test "a skip keeps the other spots as they were booked, through a crash before or after a fold" {
  with_break([], id => {
    since = checkpoint()
    add_campaigns(["zoom cars 30 300 500"])
    wait(each(0s, 11s))
    expect skip(id, "vault") == "LINEUP {id} fizz:20 zoom:10 filler=20"
    wait(each(0s, 11s))
    restart_after_power_loss()
    expect send("desk", "OPEN").ends_with(" fizz:20 zoom:10 filler=20")
    expect skip(id, "vault") == "ERR missing"
    expect send("desk", "REMOVE vault") == "OK"
    expect send("desk", "END {id} 30000") == "OK shown=2 released=0"
    wait(11s)
    expect not since.was_logged("can't fold") and scenarios.stored_rows("log").is_empty()
  })
}

test "only a break's own player skips a spot, and a rejected skip changes nothing" {
  with_break([], id => {
    expect skip(id, "fizz", "south") == "ERR missing"
    expect skip(id, "nobody") == "ERR missing"
    expect skip("nothing", "fizz") == "ERR missing"
    expect skip(id, "Fizz") == "ERR bad"
    expect send("north", "SKIP {id}") == "ERR args"

    expect skip(id, "vault", "south") == "ERR missing"
    expect skip(id, "vault") == "LINEUP {id} fizz:20 zoom:10 filler=20"
    expect send("desk", "END {id} 30000") == "OK shown=2 released=0"
    expect skip(id, "fizz") == "ERR missing"
  })
}

test "an operator can't skip a spot, so a player's report is measured along what it played" {
  with_break([], id => {
    for which in [id, "nothing"] { expect skip(which, "fizz", "desk") == "ERR denied" }
    expect send("desk", "OPEN").ends_with(full_order)
    expect send("north", "END {id} 25000") == "OK shown=1 released=2"
    for name in ["fizz", "vault", "zoom"] {
      expect status(name) == "OK quota=500 shown={Int(name == "fizz")} held=0"
    }
  })
}

test "a skip never puts rivals side by side, going by their categories when they were booked" {
  with_one_showing_each(() => {
    operate(["CAP vault 1 600"])
    (id, _) = ask("north", 45)
    add_campaigns(["pop snacks 10 400 1"])
    expect skip(id, "vault") == "ERR rivals"
    expect skip(id, "vault", "desk") == "ERR denied"
    expect skip(id, "vault", "south") == "ERR missing"
    expect send("north", "OPEN").ends_with(" fizz:20 vault:15 pop:10 filler=0")
    expect status("vault") == "OK quota=1 shown=0 held=1"
    expect send("desk", "SEEN vault hi north") == "OK cap=1 span=600 counted=1 wait=600"

    expect skip(id, "pop") == "LINEUP {id} fizz:20 vault:15 filler=10"
    expect skip(id, "vault") == "LINEUP {id} fizz:20 filler=25"
  })
}

test "when a spot is skipped twice and its break is ended, all at once, it goes back or airs once" {
  with_break([], id => {
    expect ask("south", 50).1 == full_order
    for twin in ["twin", "third"] { sign_in(twin, "north") }
    (first, second, ended) = simulate(
      only: [],
      () => tasks.all(
        () => skip(id, "vault"),
        () => skip(id, "vault", "third"),
        () => send("twin", "END {id} 50000"),
      ),
    )

    was_skipped = ended == "OK shown=2 released=0"
    expect was_skipped or ended == "OK shown=3 released=0"
    expect [first, second].sorted() == [
      "ERR missing",
      if was_skipped { "LINEUP {id} fizz:20 zoom:10 filler=20" } else { "ERR missing" },
    ]
    expect status("vault") == "OK quota=500 shown={Int(not was_skipped)} held=1"
    expect send("south", "OPEN").ends_with(full_order)
  })
}

test "two skips at once can't bring rivals together, though either would be allowed" {
  with_plenty([], () => {
    add_campaigns(["pop cola 5 100 500"])
    (id, order) = ask("north", 50)
    expect order == "fizz:20 vault:15 zoom:10 pop:5 filler=0"
    sign_in("twin", "north")
    replies =
      simulate(only: [], () => tasks.all(() => skip(id, "vault"), () => skip(id, "zoom", "twin")))
    expect replies == ("LINEUP {id} fizz:20 zoom:10 pop:5 filler=15", "ERR rivals")
      or replies == ("ERR rivals", "LINEUP {id} fizz:20 vault:15 pop:5 filler=10")
  })
}

test "whatever fails, a skip that's sent again frees its spot exactly once, and no other break's" {
  with_break(["CAP vault 2 86400"], id => {
    expect ask("south", 50).1 == full_order
    reply = simulate(() => {
      first = skip(id, "vault")
      wait(11s)  // The log is folded.
      first
    })

    reconnect("desk")
    reconnect("north")
    again = skip(id, "vault")
    expect again == "ERR missing"
      or (again == "LINEUP {id} fizz:20 zoom:10 filler=20" and not reply.starts_with("LINEUP"))
    expect send("desk", "END {id} 50000") == "OK shown=2 released=0"
    expect status("vault") == "OK quota=500 shown=0 held=1"
    expect send("desk", "SEEN vault hi north") == "OK cap=2 span=86400 counted=1 wait=0"
    expect send("desk", "OPEN").ends_with(full_order)
  })
}

test "a player that hangs up before its skip is answered keeps the rest of its break" {
  with_break([], id => {
    set_disk_fault(:slow(1s))
    expect write_bytes("north", "SKIP {id} vault\n", 100ms).bytes() == ""
    close("north")
    wait(10s)
    expect send("desk", "OPEN").ends_with(" fizz:20 zoom:10 filler=20")
  })
}

// ## A full disk

test "a spot can be skipped on a full disk, but stays held if the disk refuses every write" {
  with_break([], id => {
    set_disk_fault(:full)
    expect skip(id, "vault") == "ERR down"
    expect status("vault") == "OK quota=500 shown=0 held=1"

    set_disk_fault(:ok)
    scenarios.main_host().edit_disk(disk => disk.free_bytes = 0)
    expect set_campaign("pop cola 20 900 5") == "ERR down"
    expect skip(id, "vault") == "LINEUP {id} fizz:20 zoom:10 filler=20"
    expect status("vault") == "OK quota=500 shown=0 held=0"
  })
}

test "on a full disk, a cap can be read and taken off, but not set" {
  with_plenty(["CAP fizz 2 600"], () => {
    _ = book(:fizz)
    scenarios.main_host().edit_disk(disk => disk.free_bytes = 0)
    expect send("desk", "CAP fizz 1 5") == "ERR down"
    expect seen_fizz() == "OK cap=2 span=600 counted=1 wait=0"
    operate(["UNCAP fizz"])
    expect seen_fizz() == "OK cap=none"
  })
}

test "a break can be ended on a full disk, and its counts survive a power failure" {
  with_one_showing_each(() => {
    (id, _) = ask("north", 45)
    scenarios.main_host().edit_disk(disk => disk.free_bytes = 0)
    expect set_campaign("zoom car 20 900 5") == "ERR down"
    expect send("north", "END {id} 20000") == "OK shown=1 released=2"
    expect ask("north", 45).1 == "FILLER 45"

    restart_after_power_loss()
    expect send("desk", "LIST")
      == "OK 3\nfizz quota=1 shown=1 held=0\npop quota=1 shown=0 held=0\nvault quota=1 shown=0 held=0"
  })
}

test "a fold that a full disk refuses loses nothing, and is done once there's room" {
  with_one_showing_each(() => {
    (id, _) = ask("north", 45)
    expect send("north", "END {id} 20000") == "OK shown=1 released=2"
    since = checkpoint()
    set_disk_fault(:full)
    wait(11s)
    expect since.was_logged("can't fold") and not scenarios.stored_rows("log").is_empty()

    set_disk_fault(:ok)
    wait(11s)
    expect scenarios.stored_rows("log").is_empty()
    expect status("fizz") == "OK quota=1 shown=1 held=0"
  })
}

test "if the disk refuses every write, a break stays open, and counts once when it's ended again" {
  with_one_showing_each(() => {
    (id, _) = ask("north", 45)
    set_disk_fault(:full)
    expect send("north", "END {id} 20000") == "ERR down"
    expect status("fizz") == "OK quota=1 shown=0 held=1"

    set_disk_fault(:ok)
    expect send("north", "END {id} 20000") == "OK shown=1 released=2"
    expect status("fizz") == "OK quota=1 shown=1 held=0"
  })
}

// ## Deadlines

test "if the disk is too slow, each call gets filler by its deadline, and nothing stays held" {
  with_one_showing_each(() => {
    set_disk_fault(:slow(3s))
    for _ in 0..2 {
      expect write_bytes("north", "BREAK hi north 45 200\n", 200ms).bytes() == "FILLER 45\n"
    }

    wait(20s)
    set_disk_fault(:ok)
    expect ask("north", 45).1 == "fizz:20 vault:15 pop:10 filler=0"
  })
}

// Filling 300 seconds from these is too much for the planner, and keeps a search busy for long.
fn add_hard_campaigns() {
  for i in 0..900 {
    (category, seconds) = (i % 2, 5 + i % 13)
    rate = 500 + i * 37 % 1_009 + 2_500 * category
    expect set_campaign("c{i} {category} {seconds} {rate * seconds} 9") == "OK"
  }
}

// Work takes next to no time in a scene. So that a search lasts this long, this freezes the server,
// and only lets it run for a moment now and then.
fn crawl(time: Duration) {
  wait(3ms)  // A request has to reach it first.
  for _ in 0..5 {
    wait(1ms)
    scenarios.main_host().pause(time / 5)
    wait(time / 5)
  }
}

// Returns the reply that a call has had by its deadline.
fn call_by(deadline: Duration, seconds: Int) -> Text {
  write_bytes("north", "BREAK hi north {seconds} {deadline.ms()}\n", deadline).bytes().utf8_lossy()
}

test "a long search leaves time to save its lineup on a slow disk" {
  set_time_limit(120s)
  with_server(() => {
    add_hard_campaigns()
    set_disk_fault(:slow(150ms))
    (reply, _) = tasks.all(() => call_by(2s, 300), () => crawl(1_900ms))
    expect reply.starts_with("LINEUP ")
  })
}

test "if the disk is full, a call gets filler" {
  with_one_showing_each(() => {
    set_disk_fault(:full)
    expect ask("north", 45).1 == "FILLER 45"
    set_disk_fault(:ok)
    expect status("fizz") == "OK quota=1 shown=0 held=0"
  })
}

test "a caller that hangs up before its lineup is ready holds nothing" {
  with_one_showing_each(() => {
    set_disk_fault(:slow(1s))
    expect write_bytes("north", "BREAK hi north 45 5000\n", 100ms).bytes() == ""
    close("north")
    wait(10s)
    expect status("fizz") == "OK quota=1 shown=0 held=0"
  })
}

test "when a save ends right at the deadline, the spots are held only if the caller got them" {
  with_one_showing_each(() => {
    set_disk_fault(:slow(each(188ms, 189ms, 190ms, 191ms)))
    (id, _) = simulate(only: [], () => ask("north", 45))
    wait(10s)
    expect status("fizz") == "OK quota=1 shown=0 held={Int(id != "")}"
  })
}

test "a lineup that came too late is released, even if the disk refuses that at first" {
  with_one_showing_each(() => {
    set_disk_fault(:slow(1s))
    expect ask("north", 45).1 == "FILLER 45"
    set_disk_fault(each(:full, :error))
    wait(3s)
    expect status("fizz").starts_with("OK ")

    set_disk_fault(:ok)
    expect ask("south", 45).1 == "fizz:20 vault:15 pop:10 filler=0"
  })
}

// ## Connections

fn shut_down_after(time: Duration) {
  since = checkpoint()
  wait(time)
  send_sigterm()
  expect since.exit_codes() == [0]
}

test "a shutdown answers a call that's being filled, and its break can be ended after a restart" {
  with_one_showing_each(() => {
    set_disk_fault(:slow(100ms))
    ((id, _), _) = tasks.all(() => ask("north", 45), () => shut_down_after(20ms))

    set_disk_fault(:ok)
    start_again()
    expect send("north", "END {id} 45000") == "OK shown=3 released=0"
  })
}

test "a shutdown doesn't drop a call that's waiting for a slow disk" {
  with_one_showing_each(() => {
    set_disk_fault(:slow(4s))
    (reply, _) = tasks.all(() => call_by(10s, 45), () => shut_down_after(20ms))
    expect reply.ends_with(" fizz:20 vault:15 pop:10 filler=0\n")
  })
}

test "a shutdown ends a search, whose caller gets the best lineup so far" {
  set_time_limit(120s)
  with_server(() => {
    add_hard_campaigns()
    (reply, _, _) = tasks.all(
      () => write_bytes("north", "BREAK hi north 300 10000\n", 4s),
      () => shut_down_after(3ms),
      () => crawl(4s),
    )
    expect reply.bytes().starts_with("LINEUP ")
  })
}

test "whenever a shutdown comes, a call is answered by its deadline, and holds just what it got" {
  set_time_limit(120s)
  with_one_showing_each(() => {
    deadline = each(200ms, 4s, protocol.max_deadline)
    set_disk_fault(:slow(deadline * each(1, 8, 12) / 10))
    (reply, _, _) = tasks.all(
      () => call_by(deadline, 45),
      () => shut_down_after(each(5ms, deadline / 2)),
      () => {
        // A scene kills the server after 30 s, so the disk recovers in time for the last fold.
        wait(2 * deadline)
        set_disk_fault(:ok)
      },
    )
    was_booked = reply.starts_with("LINEUP ")
    expect was_booked or reply == "FILLER 45\n"

    start_again()
    expect status("fizz") == "OK quota=1 shown=0 held={Int(was_booked)}"
  })
}

test "a connection that doesn't begin with a good token is closed" {
  with_server(() => {
    for first in ["AUTH wrong", "AUTH ", "STATUS fizz"] {
      reply = write_bytes(first, "{first}\nSTATUS fizz\n", 1s)
      expect reply.bytes() == "ERR denied\n" and reply.is_closed()
    }
  })
}

test "a player can't change or read the campaigns" {
  with_server(() => {
    expect set_campaign("fizz cola 20 900 5") == "OK"
    expect send("north", "CAMPAIGN fizz cola 20 900 9 {any_time} * *") == "ERR denied"
    for request in ["STATUS fizz", "REMOVE fizz", "LIST"] {
      expect send("north", request) == "ERR denied"
    }

    expect status("fizz") == "OK quota=5 shown=0 held=0"
  })
}

test "the server doesn't start if a player's token is also an operator's" {
  scenarios.run(main, autostart: false, settings: ["OPERATORS=a:same", "PLAYERS=b:same"], () => {
    result = scenarios.run_command("--listen 127.0.0.1:8090")
    expect result.exit_code == 2 and result.stderr.contains("can't share a token")
  })
}

test "lines that come in one write are answered in order, whatever their spaces and endings" {
  with_plenty([], () => {
    lines = "BREAK hi north 20 1000\r\n  BREAK  hi   north 5  1000  \nSTATUS fizz\nEND nothing 0\n"
    replies = write_bytes("north", lines, 10s).bytes().utf8_lossy()
    (id, rest) = replies.trim_prefix("LINEUP ").cut(' ')
    expect replies.starts_with("LINEUP ") and id.size == 32
    expect rest == "fizz:20 filler=0\nFILLER 5\nERR denied\nERR missing\n"
  })
}

test "a line that isn't a command closes the connection, and the lines after it aren't run" {
  with_server(() => {
    reply = write_bytes("desk", "HELLO\nSTATUS fizz\n", 1s)
    expect reply.bytes() == "ERR unknown\n" and reply.is_closed()
  })
}

test "a line that's too long closes the connection" {
  with_server(() => {
    reply = write_bytes("stranger", "STATUS {"a".repeat(5_000)}\n", 1s)
    expect reply.bytes() == "ERR long\n" and reply.is_closed()
  })
}
