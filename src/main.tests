// These tests run the real main on a simulated network, disk and clock.
import server/scenarios { power_loss, set_disk_fault, start, write_bytes }

with scenarios

// These dates are so far apart that the campaign is running whenever a test is.
const any_time = "1970-01-01T00:00:00Z 9000-01-01T00:00:00Z"

const settings: List<Str> = [
  "--listen",
  "127.0.0.1:8090",
  "OPERATORS=desk:the-test-token-of-desk",
  "PLAYERS=north:the-test-token-of-north,south:the-test-token-of-south",
]

// Starts the server, with a connection signed in for the operator and for each player.
fn with_server(scenario: fn()) {
  scenarios.run(main, settings: settings, () => {
    for name in ["desk", "north", "south"] { sign_in(name, name) }
    scenario()
  })
}

// Opens the named connection.
fn sign_in(connection: Str, caller: Str) {
  expect send(connection, "AUTH the-test-token-of-{caller}") == "OK"
}

// Sends a request on the named connection, which stays open. Returns the reply, which is empty if
// there wasn't one.
fn send(connection: Str, request: Str) -> Text {
  write_bytes(connection, "{request}\n", 10s).bytes().utf8_lossy().trim_end()
}

// Takes the name, category, seconds, price and quota of a campaign for every audience.
fn set_campaign(words: Str) -> Text { send("desk", "CAMPAIGN {words} {any_time} * *") }

fn status(name: Str) -> Text { send("desk", "STATUS {name}") }

// ## Campaigns

test "a campaign can be added and revised, and survives a power failure" {
  with_server(() => {
    expect status("fizz") == "ERR missing"
    expect set_campaign("fizz cola 20 900 5") == "OK"
    expect set_campaign("fizz cola 20 900 7") == "OK"

    power_loss()
    start([])
    sign_in("after", "desk")
    expect send("after", "STATUS fizz") == "OK quota=7 shown=0 held=0"
  })
}

test "a campaign that can't be saved isn't added" {
  with_server(() => {
    set_disk_fault(:full)
    expect set_campaign("fizz cola 20 900 5") == "ERR down"
    set_disk_fault(:ok)
    expect status("fizz") == "ERR missing"
  })
}

// ## Connections

test "a connection that doesn't begin with a good token is closed" {
  with_server(() => {
    for first in ["AUTH wrong", "AUTH ", "STATUS fizz"] {
      reply = write_bytes(first, "{first}\nSTATUS fizz\n", 1s)
      expect reply.bytes() == "ERR denied\n" and reply.is_closed()
    }
  })
}

test "a player can't set or read a campaign" {
  with_server(() => {
    expect set_campaign("fizz cola 20 900 5") == "OK"
    expect send("north", "CAMPAIGN fizz cola 20 900 9 {any_time} * *") == "ERR denied"
    expect send("north", "STATUS fizz") == "ERR denied"
    expect status("fizz") == "OK quota=5 shown=0 held=0"
  })
}

test "the server doesn't start if a player's token is also an operator's" {
  scenarios.run(main, autostart: false, settings: ["OPERATORS=a:same", "PLAYERS=b:same"], () => {
    result = scenarios.run_command("--listen 127.0.0.1:8090")
    expect result.exit_code == 2 and result.stderr.contains("can't share a token")
  })
}

test "a line that isn't a command closes the connection, and the lines after it aren't run" {
  with_server(() => {
    reply = write_bytes("desk", "HELLO\nSTATUS fizz\n", 1s)
    expect reply.bytes() == "ERR unknown\n" and reply.is_closed()
  })
}

test "a line that's too long closes the connection" {
  with_server(() => {
    reply = write_bytes("stranger", "STATUS {"a".repeat(5_000)}\n", 1s)
    expect reply.bytes() == "ERR long\n" and reply.is_closed()
  })
}
