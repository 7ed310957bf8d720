// Shutting down, signing in and reading lines.
import tasks
import server/scenarios { checkpoint, send_sigterm, set_disk_fault, wait, write_bytes }
import ../main {
  add_hard_campaigns, any_time, ask, call_by, crawl, send, set_campaign, start_again, status,
  with_one_showing_each, with_plenty, with_server,
}
import ../protocol

with scenarios

fn shut_down_after(time: Duration) {
  since = checkpoint()
  wait(time)
  send_sigterm()
  expect since.exit_codes() == [0]
}

test "a shutdown answers a call that's being filled, and its break can be ended after a restart" {
  with_one_showing_each(() => {
    set_disk_fault(:slow(100ms))
    ((id, _), _) = tasks.all(() => ask("north", 45), () => shut_down_after(20ms))

    set_disk_fault(:ok)
    start_again()
    expect send("north", "END {id} 45000") == "OK shown=3 released=0"
  })
}

test "a shutdown doesn't drop a call that's waiting for a slow disk" {
  with_one_showing_each(() => {
    set_disk_fault(:slow(4s))
    (reply, _) = tasks.all(() => call_by(10s, 45), () => shut_down_after(20ms))
    expect reply.ends_with(" fizz:20 vault:15 pop:10 filler=0\n")
  })
}

test "a shutdown ends a search, whose caller gets the best lineup so far" {
  set_time_limit(120s)
  with_server(() => {
    add_hard_campaigns()
    (reply, _, _) = tasks.all(
      () => write_bytes("north", "BREAK hi north 300 10000\n", 4s),
      () => shut_down_after(3ms),
      () => crawl(4s),
    )
    expect reply.bytes().starts_with("LINEUP ")
  })
}

test "whenever a shutdown comes, a call is answered by its deadline, and holds just what it got" {
  set_time_limit(120s)
  with_one_showing_each(() => {
    deadline = each(200ms, 4s, protocol.max_deadline)
    set_disk_fault(:slow(deadline * each(1, 8, 12) / 10))
    (reply, _, _) = tasks.all(
      () => call_by(deadline, 45),
      () => shut_down_after(each(5ms, deadline / 2)),
      () => {
        // A scene kills the server after 30 s, so the disk recovers in time for the last fold.
        wait(2 * deadline)
        set_disk_fault(:ok)
      },
    )
    was_booked = reply.starts_with("LINEUP ")
    expect was_booked or reply == "FILLER 45\n"

    start_again()
    expect status("fizz") == "OK quota=1 shown=0 held={Int(was_booked)}"
  })
}

test "a connection that doesn't begin with a good token is closed" {
  with_server(() => {
    for first in ["AUTH wrong", "AUTH ", "STATUS fizz"] {
      reply = write_bytes(first, "{first}\nSTATUS fizz\n", 1s)
      expect reply.bytes() == "ERR denied\n" and reply.is_closed()
    }
  })
}

test "a player can't change or read the campaigns" {
  with_server(() => {
    expect set_campaign("fizz cola 20 900 5") == "OK"
    expect send("north", "CAMPAIGN fizz cola 20 900 9 {any_time} * *") == "ERR denied"
    for request in ["STATUS fizz", "REMOVE fizz", "LIST"] {
      expect send("north", request) == "ERR denied"
    }

    expect status("fizz") == "OK quota=5 shown=0 held=0"
  })
}

test "lines that come in one write are answered in order, whatever their spaces and endings" {
  with_plenty([], () => {
    lines = "BREAK hi north 20 1000\r\n  BREAK  hi   north 5  1000  \nSTATUS fizz\nEND nothing 0\n"
    replies = write_bytes("north", lines, 10s).bytes().utf8_lossy()
    (id, rest) = replies.trim_prefix("LINEUP ").cut(' ')
    expect replies.starts_with("LINEUP ") and id.size == 32
    expect rest == "fizz:20 filler=0\nFILLER 5\nERR denied\nERR missing\n"
  })
}

test "a line that isn't a command closes the connection, and the lines after it aren't run" {
  with_server(() => {
    reply = write_bytes("desk", "HELLO\nSTATUS fizz\n", 1s)
    expect reply.bytes() == "ERR unknown\n" and reply.is_closed()
  })
}

test "a line that's too long closes the connection" {
  with_server(() => {
    reply = write_bytes("stranger", "STATUS {"a".repeat(5_000)}\n", 1s)
    expect reply.bytes() == "ERR long\n" and reply.is_closed()
  })
}
