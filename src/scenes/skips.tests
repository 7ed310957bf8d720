// Taking a spot out of an open break.
import tasks
import server/scenarios { checkpoint, close, set_disk_fault, wait, write_bytes }
import ../main {
  add_campaigns, any_time, ask, full_order, operate, reconnect, restart_after_power_loss, seen_fizz,
  send, sign_in, skip, status, with_break, with_one_showing_each, with_plenty,
}

with scenarios

test "a skipped spot is released at once, and the break goes on without it" {
  with_break([], id => {
    listed = send("north", "OPEN")
    wait(1s)
    expect skip(id, "vault") == "LINEUP {id} fizz:20 zoom:10 filler=20"
    expect status("vault") == "OK quota=500 shown=0 held=0"
    expect send("north", "OPEN") == listed.trim_suffix(full_order) + "fizz:20 zoom:10 filler=20"
    expect send("north", "END {id} 30000") == "OK shown=2 released=0"
    expect status("zoom") == "OK quota=500 shown=1 held=0"
  })
}

test "the played time is measured along the lineup that a skip leaves" {
  with_break([], id => {
    expect skip(id, "fizz") == "LINEUP {id} vault:15 zoom:10 filler=25"
    expect send("north", "END {id} 24999") == "OK shown=1 released=1"
    for name in ["fizz", "vault", "zoom"] {
      expect status(name) == "OK quota=500 shown={Int(name == "vault")} held=0"
    }
  })
}

test "a break whose spots have all been skipped is closed" {
  with_break([], id => {
    expect skip(id, "zoom") == "LINEUP {id} fizz:20 vault:15 filler=15"
    expect skip(id, "fizz") == "LINEUP {id} vault:15 filler=35"
    expect skip(id, "vault") == "FILLER 50"
    expect send("north", "OPEN") == "OK 0"
    expect send("north", "END {id} 50000") == "ERR missing"
  })
}

test "a campaign that's named filler is a spot like any other" {
  with_plenty([], () => {
    add_campaigns(["filler tea 5 100 500"])
    (id, order) = ask("north", 50)
    expect order == "fizz:20 vault:15 zoom:10 filler:5 filler=0"
    expect skip(id, "filler") == "LINEUP {id} {full_order}"
    expect skip(id, "filler") == "ERR missing"
  })
}

test "a skip frees a quota and a cap for another break, which the first one's end leaves alone" {
  with_break(["CAMPAIGN vault bank 15 600 1 {any_time} * *", "CAP fizz 1 600"], id => {
    expect ask("north", 50).1 == "zoom:10 filler=40"
    expect skip(id, "vault") == "LINEUP {id} fizz:20 zoom:10 filler=20"
    expect skip(id, "fizz") == "LINEUP {id} zoom:10 filler=40"
    expect seen_fizz() == "OK cap=1 span=600 counted=0 wait=0"
    expect ask("north", 50).1 == full_order

    expect send("north", "END {id} 50000") == "OK shown=1 released=0"
    expect status("vault") == "OK quota=1 shown=0 held=1"
    expect seen_fizz() == "OK cap=1 span=600 counted=1 wait=600"
  })
}

test "a skip keeps the other spots as they were booked, through a crash before or after a fold" {
  with_break([], id => {
    since = checkpoint()
    add_campaigns(["zoom cars 30 300 500"])
    wait(each(0s, 11s))
    expect skip(id, "vault") == "LINEUP {id} fizz:20 zoom:10 filler=20"
    wait(each(0s, 11s))
    restart_after_power_loss()
    expect send("desk", "OPEN").ends_with(" fizz:20 zoom:10 filler=20")
    expect skip(id, "vault") == "ERR missing"
    expect send("desk", "REMOVE vault") == "OK"
    expect send("desk", "END {id} 30000") == "OK shown=2 released=0"
    wait(11s)
    expect not since.was_logged("can't fold") and scenarios.stored_rows("log").is_empty()
  })
}

test "only a break's own player skips a spot, and a rejected skip changes nothing" {
  with_break([], id => {
    expect skip(id, "fizz", "south") == "ERR missing"
    expect skip(id, "nobody") == "ERR missing"
    expect skip("nothing", "fizz") == "ERR missing"
    expect skip(id, "Fizz") == "ERR bad"
    expect send("north", "SKIP {id}") == "ERR args"

    expect skip(id, "vault", "south") == "ERR missing"
    expect skip(id, "vault") == "LINEUP {id} fizz:20 zoom:10 filler=20"
    expect send("desk", "END {id} 30000") == "OK shown=2 released=0"
    expect skip(id, "fizz") == "ERR missing"
  })
}

test "an operator can't skip a spot, so a player's report is measured along what it played" {
  with_break([], id => {
    for which in [id, "nothing"] { expect skip(which, "fizz", "desk") == "ERR denied" }
    expect send("desk", "OPEN").ends_with(full_order)
    expect send("north", "END {id} 25000") == "OK shown=1 released=2"
    for name in ["fizz", "vault", "zoom"] {
      expect status(name) == "OK quota=500 shown={Int(name == "fizz")} held=0"
    }
  })
}

test "a skip never puts rivals side by side, going by their categories when they were booked" {
  with_one_showing_each(() => {
    operate(["CAP vault 1 600"])
    (id, _) = ask("north", 45)
    add_campaigns(["pop snacks 10 400 1"])
    expect skip(id, "vault") == "ERR rivals"
    expect skip(id, "vault", "desk") == "ERR denied"
    expect skip(id, "vault", "south") == "ERR missing"
    expect send("north", "OPEN").ends_with(" fizz:20 vault:15 pop:10 filler=0")
    expect status("vault") == "OK quota=1 shown=0 held=1"
    expect send("desk", "SEEN vault hi north") == "OK cap=1 span=600 counted=1 wait=600"

    expect skip(id, "pop") == "LINEUP {id} fizz:20 vault:15 filler=10"
    expect skip(id, "vault") == "LINEUP {id} fizz:20 filler=25"
  })
}

test "when a spot is skipped twice and its break is ended, all at once, it goes back or airs once" {
  with_break([], id => {
    expect ask("south", 50).1 == full_order
    for twin in ["twin", "third"] { sign_in(twin, "north") }
    (first, second, ended) = simulate(
      only: [],
      () => tasks.all(
        () => skip(id, "vault"),
        () => skip(id, "vault", "third"),
        () => send("twin", "END {id} 50000"),
      ),
    )

    was_skipped = ended == "OK shown=2 released=0"
    expect was_skipped or ended == "OK shown=3 released=0"
    expect [first, second].sorted() == [
      "ERR missing",
      if was_skipped { "LINEUP {id} fizz:20 zoom:10 filler=20" } else { "ERR missing" },
    ]
    expect status("vault") == "OK quota=500 shown={Int(not was_skipped)} held=1"
    expect send("south", "OPEN").ends_with(full_order)
  })
}

test "two skips at once can't bring rivals together, though either would be allowed" {
  with_plenty([], () => {
    add_campaigns(["pop cola 5 100 500"])
    (id, order) = ask("north", 50)
    expect order == "fizz:20 vault:15 zoom:10 pop:5 filler=0"
    sign_in("twin", "north")
    replies =
      simulate(only: [], () => tasks.all(() => skip(id, "vault"), () => skip(id, "zoom", "twin")))
    expect replies == ("LINEUP {id} fizz:20 zoom:10 pop:5 filler=15", "ERR rivals")
      or replies == ("ERR rivals", "LINEUP {id} fizz:20 vault:15 pop:5 filler=10")
  })
}

test "whatever fails, a skip that's sent again frees its spot exactly once, and no other break's" {
  with_break(["CAP vault 2 86400"], id => {
    expect ask("south", 50).1 == full_order
    reply = simulate(() => {
      first = skip(id, "vault")
      wait(11s)  // The log is folded.
      first
    })

    reconnect("desk")
    reconnect("north")
    again = skip(id, "vault")
    expect again == "ERR missing"
      or (again == "LINEUP {id} fizz:20 zoom:10 filler=20" and not reply.starts_with("LINEUP"))
    expect send("desk", "END {id} 50000") == "OK shown=2 released=0"
    expect status("vault") == "OK quota=500 shown=0 held=1"
    expect send("desk", "SEEN vault hi north") == "OK cap=2 span=86400 counted=1 wait=0"
    expect send("desk", "OPEN").ends_with(full_order)
  })
}

test "a player that hangs up before its skip is answered keeps the rest of its break" {
  with_break([], id => {
    set_disk_fault(:slow(1s))
    expect write_bytes("north", "SKIP {id} vault\n", 100ms).bytes() == ""
    close("north")
    wait(10s)
    expect send("desk", "OPEN").ends_with(" fizz:20 zoom:10 filler=20")
  })
}
