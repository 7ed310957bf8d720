// Audiences, dates and pacing.
import server/scenarios { checkpoint }
import ../main { any_time, ask, send, set_campaign, status, with_server }

with scenarios

// Returns the server's own date.
fn today() -> Moment { Moment.from_ms(checkpoint().at) }

test "a call only gets the campaigns that bought both its language and its region" {
  with_server(() => {
    for words in [
      "both cola 10 900 9 {any_time} hi,ta north,east",
      "hindi bank 10 800 9 {any_time} hi *",
      "northern car 10 700 9 {any_time} * north",
    ] {
      expect send("desk", "CAMPAIGN {words}") == "OK"
    }

    for (audience, ending) in [
      ("hi north", " both:10 hindi:10 northern:10 filler=0"),
      ("ta east", " both:10 filler=20"),
      ("hi south", " hindi:10 filler=20"),
      ("en north", " northern:10 filler=20"),
    ] {
      expect send("north", "BREAK {audience} 30 200").ends_with(ending)
    }

    for audience in ["en east", "ta south", "north hi"] {
      expect send("north", "BREAK {audience} 30 200") == "FILLER 30"
    }

    expect send("desk", "LIST")
      == "OK 3\nboth quota=9 shown=0 held=2\nhindi quota=9 shown=0 held=2\nnorthern quota=9 shown=0 held=2"
  })
}

test "a call only gets a campaign if its whole break is within the campaign's dates" {
  with_server(() => {
    starts = today() + 1h
    expect send("desk", "CAMPAIGN fizz cola 20 900 9 {starts} {starts + 1h} * *") == "OK"
    for (time, seconds, order) in [
      (-1s, 20, "FILLER 20"),
      (0s, 20, "fizz:20 filler=0"),
      (59m, 61, "FILLER 61"),
      (59m, 55, "fizz:20 filler=35"),
      (1h, 20, "FILLER 20"),
      (30m, 20, "fizz:20 filler=0"),  // The clock has been set back.
      (-1m, 20, "FILLER 20"),
    ] {
      scenarios.move_clock(starts + time - today())
      expect ask("north", seconds).1 == order
    }

    expect status("fizz") == "OK quota=9 shown=0 held=3"
  })
}

test "a campaign that falls behind beats a dearer one, until it has caught up" {
  with_server(() => {
    now = today()
    expect send("desk", "CAMPAIGN cheap cola 20 100 10 {now} {now + 10h} * *") == "OK"
    expect set_campaign("dear bank 20 150 1000") == "OK"
    expect ask("north", 20).1 == "dear:20 filler=0"

    // At half time it counts double, and each showing that's held takes a tenth of that away.
    scenarios.move_clock(5h)
    calls = List.filled_by(4, _ => ask("north", 20))
    expect calls.map(call => call.1.cut(':').0).join(" ") == "cheap cheap cheap dear"

    // A spot that aired still counts toward its pace, and one that was released doesn't.
    expect send("north", "END {calls[0].0} 20000") == "OK shown=1 released=0"
    expect ask("north", 20).1 == "dear:20 filler=0"
    expect send("north", "END {calls[1].0} 0") == "OK shown=0 released=1"
    expect ask("north", 20).1 == "cheap:20 filler=0"
  })
}

test "however far a campaign is behind, it counts for four times its price at most" {
  with_server(() => {
    now = today()
    expect send("desk", "CAMPAIGN late cola 20 100 1000 {now - 100h} {now + 1h} * *") == "OK"
    for (price, first) in [(401, "dear"), (390, "late")] {
      expect set_campaign("dear bank 20 {price} 1000") == "OK"
      expect ask("north", 20).1 == "{first}:20 filler=0"
    }
  })
}
