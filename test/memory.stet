// Fills a small server's memory, and checks that it keeps serving and starts again.
//
// This starts in an empty folder, with the program's path in PROGRAM and a free port in PORT.
import exec
import net
import settings
import ./support/harness {
  ask, check, command_all, dates, id_in, id_of, kill, launch, list_all, read_all, regions, send_all,
  start, stop,
}

const campaign_count = 10_000

fn colas(quota: Int, reach: Str) -> List<Text> {
  List.filled_by(campaign_count, n => "CAMPAIGN c{n} cola 10 100 {quota} {dates} * {reach}")
}

// Sends each line, and returns whether it was accepted.
fn offer_all(port: net.Port, lines: [Text]) -> List<Bool> {
  replies = send_all(port, "desk", lines)
  check(replies.all(reply => reply == "OK" or reply == "ERR full"), "a campaign had a wrong reply")
  replies.map(reply => reply == "OK")
}

fn add_until_full(port: net.Port, region_count: Size, is_killed: Bool) {
  folder = "added-{region_count}-{is_killed}"
  lines = colas(1_000_000, regions(region_count))
  first = start(port, folder, "64M")
  check(ask(port, "desk", lines[0]) == "OK", "the first campaign was refused")
  id = id_of(ask(port, "feed", "BREAK hi r1 10 10000"))
  were_accepted = [true] + offer_all(port, lines[1..])
  if is_killed { kill(first) } else { stop(first) }

  second = start(port, folder, "64M")
  accepted = List.filled_by(campaign_count, n => n).filter(n => were_accepted[n]).map(n => "c{n}")
  check(list_all(port, "LIST") == accepted.sorted(), "the campaigns aren't those that got OK")
  check(ask(port, "feed", "END {id} 10000") == "OK shown=1 released=0", "wrong settlement")
  check(id_in(ask(port, "feed", "BREAK hi r1 10 10000")) is not none, "there's no room for a break")
  stop(second)
}

fn revise_until_full(port: net.Port) {
  (narrow, wide) = (colas(1_000_000, "*"), colas(2_000, regions(300)))
  first = start(port, "revised", "64M")
  command_all(port, narrow)
  were_accepted = offer_all(port, wide)
  kill(first)

  second = start(port, "revised", "64M")
  for n, reply in send_all(port, "desk", List.filled_by(campaign_count, n => "STATUS c{n}")) {
    quota = if were_accepted[n] { 2_000 } else { 1_000_000 }
    check(
      reply == "OK quota={quota} shown=0 held=0",
      "a campaign doesn't have the terms that got OK",
    )
  }

  check(were_accepted[0] and were_accepted[1], "the first new terms were refused")
  check(ask(port, "desk", wide[0].replace("9999-", "2021-")) == "OK", "a campaign can't be stopped")
  refused = wide[were_accepted.find(false) else panic("no terms were refused")]
  check(ask(port, "desk", refused) == "ERR full", "a restart made room")
  check(ask(port, "desk", "REMOVE c1") == "OK", "a campaign can't be removed")
  check(ask(port, "desk", refused) == "OK", "REMOVE made no room")
  stop(second)
}

fn start_with_too_much(port: net.Port, region_count: Size) {
  first = start(port, "large", "1G")
  command_all(port, colas(1_000, regions(region_count)))
  stop(first)

  second = launch(port, "large", "64M", :pipe)
  check(read_all(second, :error).contains("raise STET_MEMORY"), "it didn't say what to raise")
  check(read_all(second, :output) == "", "it said that it was listening")
  check(exec.stop(second, :kill, 10s) is :exited(1), "it didn't exit with 1")

  third = start(port, "large", "1G")
  check(list_all(port, "LIST").size == campaign_count, "campaigns were lost")
  stop(third)
}

// Data that's over the estimate but still loads can be trimmed, under the lower limit.
fn trim_after_lowering(port: net.Port) {
  first = start(port, "lowered", "1G")
  command_all(port, colas(1_000_000, regions(100)))
  stop(first)

  second = start(port, "lowered", "64M", :pipe)
  check(ask(port, "feed", "BREAK hi r1 10 1000") == "FILLER 10", "a call got more than filler")
  check(ask(port, "desk", "CAP c0 1 600") == "OK", "a cap was refused")
  command_all(port, List.filled_by(3_000, n => "REMOVE c{7_000 + n}"))
  check(
    ask(port, "feed", "BREAK hi r1 10 1000").words().list() is ["LINEUP", _, _, "filler=0"],
    "REMOVE made no room for a break",
  )

  _ = Exec.signal(second, :term, false)
  check(read_all(second, :error).contains("raise STET_MEMORY"), "it didn't say what to raise")
  stop(second)
}

fn main() {
  port = settings.port("PORT") else panic("PORT isn't set")
  for region_count in [100, 300] {
    for is_killed in [false, true] { add_until_full(port, region_count, is_killed) }
  }

  revise_until_full(port)
  trim_after_lowering(port)

  // The first of these can be loaded, but would leave no memory to work in.
  for region_count in [450, 800] { start_with_too_much(port, region_count) }
}
