// Answering a call by its deadline.
import tasks
import server/scenarios { close, set_disk_fault, wait, write_bytes }
import ../main {
  add_hard_campaigns, ask, call_by, crawl, status, with_one_showing_each, with_server,
}

with scenarios

test "if the disk is too slow, each call gets filler by its deadline, and nothing stays held" {
  with_one_showing_each(() => {
    set_disk_fault(:slow(3s))
    for _ in 0..2 {
      expect write_bytes("north", "BREAK hi north 45 200\n", 200ms).bytes() == "FILLER 45\n"
    }

    wait(20s)
    set_disk_fault(:ok)
    expect ask("north", 45).1 == "fizz:20 vault:15 pop:10 filler=0"
  })
}

test "a long search leaves time to save its lineup on a slow disk" {
  set_time_limit(120s)
  with_server(() => {
    add_hard_campaigns()
    set_disk_fault(:slow(150ms))
    (reply, _) = tasks.all(() => call_by(2s, 300), () => crawl(1_900ms))
    expect reply.starts_with("LINEUP ")
  })
}

test "if the disk is full, a call gets filler" {
  with_one_showing_each(() => {
    set_disk_fault(:full)
    expect ask("north", 45).1 == "FILLER 45"
    set_disk_fault(:ok)
    expect status("fizz") == "OK quota=1 shown=0 held=0"
  })
}

test "a caller that hangs up before its lineup is ready holds nothing" {
  with_one_showing_each(() => {
    set_disk_fault(:slow(1s))
    expect write_bytes("north", "BREAK hi north 45 5000\n", 100ms).bytes() == ""
    close("north")
    wait(10s)
    expect status("fizz") == "OK quota=1 shown=0 held=0"
  })
}

test "when a save ends right at the deadline, the spots are held only if the caller got them" {
  with_one_showing_each(() => {
    set_disk_fault(:slow(each(188ms, 189ms, 190ms, 191ms)))
    (id, _) = simulate(only: [], () => ask("north", 45))
    wait(10s)
    expect status("fizz") == "OK quota=1 shown=0 held={Int(id != "")}"
  })
}

test "a lineup that came too late is released, even if the disk refuses that at first" {
  with_one_showing_each(() => {
    set_disk_fault(:slow(1s))
    expect ask("north", 45).1 == "FILLER 45"
    set_disk_fault(each(:full, :error))
    wait(3s)
    expect status("fizz").starts_with("OK ")

    set_disk_fault(:ok)
    expect ask("south", 45).1 == "fizz:20 vault:15 pop:10 filler=0"
  })
}
