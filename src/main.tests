// Helpers for the tests in scenes/, which run the real main on a simulated network, disk and clock.
import server/scenarios { close, power_loss, start, wait, write_bytes }

with scenarios

// These dates are so far apart that the campaign is running whenever a test is.
pub const any_time = "1970-01-01T00:00:00Z 9000-01-01T00:00:00Z"

const settings: List<Str> = [
  "--listen",
  "127.0.0.1:8090",
  "OPERATORS=desk:the-test-token-of-desk",
  "PLAYERS=north:the-test-token-of-north,south:the-test-token-of-south",
]

const callers: List<Str> = ["desk", "north", "south"]

// Starts the server, with a connection signed in for the operator and for each player.
pub fn with_server(scenario: fn()) {
  scenarios.run(main, settings: settings, () => {
    for caller in callers { sign_in(caller, caller) }
    scenario()
  })
}

// Opens the named connection.
pub fn sign_in(connection: Str, caller: Str) {
  expect send(connection, "AUTH the-test-token-of-{caller}") == "OK"
}

// Replaces a caller's connection, which a simulated fault may have broken.
pub fn reconnect(caller: Str) {
  close(caller)
  sign_in(caller, caller)
}

pub fn start_again() {
  start([])
  for caller in callers { reconnect(caller) }
}

pub fn restart_after_power_loss() {
  power_loss()
  start_again()
}

// Sends a request on the named connection, which stays open. Returns the reply, which is empty if
// there wasn't one.
pub fn send(connection: Str, request: Str) -> Text {
  write_bytes(connection, "{request}\n", 10s).bytes().utf8_lossy().trim_end()
}

// Takes the name, category, seconds, price and quota of a campaign for every audience.
pub fn set_campaign(words: Str) -> Text { send("desk", "CAMPAIGN {words} {any_time} * *") }

pub fn status(name: Str) -> Text { send("desk", "STATUS {name}") }

pub fn add_campaigns(all: [Str]) {
  for words in all { expect set_campaign(words) == "OK" }
}

pub fn operate(commands: [Str]) {
  for command in commands { expect send("desk", command) == "OK" }
}

// The campaigns that most tests use, in the order that they air.
pub table Usual | category: Str | seconds: Int | price: Int {
  fizz          | "cola"        | 20           | 900
  vault         | "bank"        | 15           | 600
  pop           | "cola"        | 10           | 400
  zoom          | "cars"        | 10           | 300
}

pub fn add_usual(campaigns: [Usual], quota: Int) {
  for it in campaigns {
    expect set_campaign("{it.name} {it.category} {it.seconds} {it.price} {quota}") == "OK"
  }
}

// Starts the server with three campaigns that one break uses up, and of which two are rivals.
pub fn with_one_showing_each(scenario: fn()) {
  with_server(() => {
    add_usual([:fizz, :vault, :pop], quota: 1)
    scenario()
  })
}

// Starts the server with three campaigns that don't run out, and runs these commands.
pub fn with_plenty(commands: [Str], scenario: fn()) {
  with_server(() => {
    add_usual([:fizz, :vault, :zoom], quota: 500)
    operate(commands)
    scenario()
  })
}

// Asks for a break. Returns its id and its running order, or no id and the whole reply.
pub fn ask(connection: Str, seconds: Int) -> (Text, Text) {
  reply = send(connection, "BREAK hi north {seconds} 200")
  (id, order) = (reply.strip_prefix("LINEUP ") else return ("", reply)).cut(' ')
  (id, order else panic("a lineup has a running order"))
}

pub fn seen_fizz() -> Text { send("desk", "SEEN fizz hi north") }

// Asks for 20 seconds, which have to go to this campaign. Returns the break's id.
pub fn book(campaign: Usual) -> Text {
  (id, order) = ask("north", 20)
  expect order == "{campaign.name}:{campaign.seconds} filler={20 - campaign.seconds}"
  id
}

pub const full_order = "fizz:20 vault:15 zoom:10 filler=5"

// Does as `with_plenty` does, and books a break with all three.
pub fn with_break(commands: [Str], scenario: fn(Str)) {
  with_plenty(commands, () => {
    (id, order) = ask("north", 50)
    expect order == full_order
    scenario(id)
  })
}

pub fn skip(id: Str, name: Str, connection: Str = "north") -> Text {
  send(connection, "SKIP {id} {name}")
}

// Filling 300 seconds from these is too much for the planner, and keeps a search busy for long.
pub fn add_hard_campaigns() {
  for i in 0..900 {
    (category, seconds) = (i % 2, 5 + i % 13)
    rate = 500 + i * 37 % 1_009 + 2_500 * category
    expect set_campaign("c{i} {category} {seconds} {rate * seconds} 9") == "OK"
  }
}

// Work takes next to no time in a scene. So that a search lasts this long, this freezes the server,
// and only lets it run for a moment now and then.
pub fn crawl(time: Duration) {
  wait(3ms)  // A request has to reach it first.
  for _ in 0..5 {
    wait(1ms)
    scenarios.main_host().pause(time / 5)
    wait(time / 5)
  }
}

// Returns the reply that a call has had by its deadline.
pub fn call_by(deadline: Duration, seconds: Int) -> Text {
  write_bytes("north", "BREAK hi north {seconds} {deadline.ms()}\n", deadline).bytes().utf8_lossy()
}

test "the server doesn't start if a player's token is also an operator's" {
  scenarios.run(main, autostart: false, settings: ["OPERATORS=a:same", "PLAYERS=b:same"], () => {
    result = scenarios.run_command("--listen 127.0.0.1:8090")
    expect result.exit_code == 2 and result.stderr.contains("can't share a token")
  })
}
