// Adding, changing, listing and removing campaigns.
import server/scenarios { set_disk_fault }
import ../main {
  ask, operate, restart_after_power_loss, send, set_campaign, status, with_break,
  with_one_showing_each, with_plenty, with_server,
}

with scenarios

test "a campaign can be added and revised, and survives a power failure" {
  with_server(() => {
    expect status("fizz") == "ERR missing"
    expect set_campaign("fizz cola 20 900 5") == "OK"
    expect set_campaign("fizz cola 20 900 7") == "OK"

    restart_after_power_loss()
    expect status("fizz") == "OK quota=7 shown=0 held=0"
  })
}

test "a campaign that can't be saved isn't added" {
  with_server(() => {
    set_disk_fault(:full)
    expect set_campaign("fizz cola 20 900 5") == "ERR down"
    set_disk_fault(:ok)
    expect status("fizz") == "ERR missing"
  })
}

test "a campaign can be removed, unless it's in an open break" {
  with_one_showing_each(() => {
    (id, _) = ask("north", 20)
    expect send("desk", "REMOVE fizz") == "ERR held"
    expect send("desk", "REMOVE vault") == "OK"
    expect send("desk", "REMOVE vault") == "ERR missing"
    expect send("desk", "LIST") == "OK 2\nfizz quota=1 shown=0 held=1\npop quota=1 shown=0 held=0"

    expect send("north", "END {id} 20000") == "OK shown=1 released=0"
    expect send("desk", "REMOVE fizz") == "OK"
    expect send("desk", "LIST pop") == "OK 0"
  })
}

test "a list starts after any name, and the wrong number of words leaves the connection open" {
  with_plenty([], () => {
    expect send("desk", "LIST g")
      == "OK 2\nvault quota=500 shown=0 held=0\nzoom quota=500 shown=0 held=0"
    for request in ["LIST a b", "OPEN a b", "REMOVE"] { expect send("desk", request) == "ERR args" }
    expect status("fizz") == "OK quota=500 shown=0 held=0"
  })
}

test "a campaign that's stopped leaves later breaks, and still counts in one that was open" {
  with_break([], id => {
    operate(["CAMPAIGN fizz cola 20 900 500 2020-01-01T00:00:00Z 2021-01-01T00:00:00Z * *"])
    expect ask("north", 50).1 == "vault:15 zoom:10 filler=25"
    expect send("north", "END {id} 999999999") == "OK shown=3 released=0"
    expect status("fizz") == "OK quota=500 shown=1 held=0"
  })
}
