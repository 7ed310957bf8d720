// What still works on a full disk.
import server/scenarios { checkpoint, set_disk_fault, wait }
import ../main {
  ask, book, operate, restart_after_power_loss, seen_fizz, send, set_campaign, skip, status,
  with_break, with_one_showing_each, with_plenty,
}

with scenarios

test "a spot can be skipped on a full disk, but stays held if the disk refuses every write" {
  with_break([], id => {
    set_disk_fault(:full)
    expect skip(id, "vault") == "ERR down"
    expect status("vault") == "OK quota=500 shown=0 held=1"

    set_disk_fault(:ok)
    scenarios.main_host().edit_disk(disk => disk.free_bytes = 0)
    expect set_campaign("pop cola 20 900 5") == "ERR down"
    expect skip(id, "vault") == "LINEUP {id} fizz:20 zoom:10 filler=20"
    expect status("vault") == "OK quota=500 shown=0 held=0"
  })
}

test "on a full disk, a cap can be read and taken off, but not set" {
  with_plenty(["CAP fizz 2 600"], () => {
    _ = book(:fizz)
    scenarios.main_host().edit_disk(disk => disk.free_bytes = 0)
    expect send("desk", "CAP fizz 1 5") == "ERR down"
    expect seen_fizz() == "OK cap=2 span=600 counted=1 wait=0"
    operate(["UNCAP fizz"])
    expect seen_fizz() == "OK cap=none"
  })
}

test "a break can be ended on a full disk, and its counts survive a power failure" {
  with_one_showing_each(() => {
    (id, _) = ask("north", 45)
    scenarios.main_host().edit_disk(disk => disk.free_bytes = 0)
    expect set_campaign("zoom car 20 900 5") == "ERR down"
    expect send("north", "END {id} 20000") == "OK shown=1 released=2"
    expect ask("north", 45).1 == "FILLER 45"

    restart_after_power_loss()
    expect send("desk", "LIST")
      == "OK 3\nfizz quota=1 shown=1 held=0\npop quota=1 shown=0 held=0\nvault quota=1 shown=0 held=0"
  })
}

test "a fold that a full disk refuses loses nothing, and is done once there's room" {
  with_one_showing_each(() => {
    (id, _) = ask("north", 45)
    expect send("north", "END {id} 20000") == "OK shown=1 released=2"
    since = checkpoint()
    set_disk_fault(:full)
    wait(11s)
    expect since.was_logged("can't fold") and not scenarios.stored_rows("log").is_empty()

    set_disk_fault(:ok)
    wait(11s)
    expect scenarios.stored_rows("log").is_empty()
    expect status("fizz") == "OK quota=1 shown=1 held=0"
  })
}

test "if the disk refuses every write, a break stays open, and counts once when it's ended again" {
  with_one_showing_each(() => {
    (id, _) = ask("north", 45)
    set_disk_fault(:full)
    expect send("north", "END {id} 20000") == "ERR down"
    expect status("fizz") == "OK quota=1 shown=0 held=1"

    set_disk_fault(:ok)
    expect send("north", "END {id} 20000") == "OK shown=1 released=2"
    expect status("fizz") == "OK quota=1 shown=1 held=0"
  })
}
