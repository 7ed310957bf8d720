// Parses a line into a request, and words the replies. README.md describes the commands.
import time
import ./campaigns { Campaign, Reach, Terms }
import ./caps { Cap, Standing }
import ./lineup { Lineup }
import ./name_list { NameList }
import ./offers { Audience, Slot }
import ./rejection { Rejection }
import ./state { OpenBreak }
import ./units { BreakId, CapShowings, Name, Price, Seconds, Showings, Span }

pub const max_deadline = 10s

const command_words: List<Str> = [
  "BREAK", "END", "SKIP", "OPEN", "CAMPAIGN", "STATUS", "LIST", "REMOVE", "CAP", "UNCAP", "SEEN",
]

pub type Deadline = Duration where 1ms <= it <= max_deadline

pub type Command =
  | set_campaign(name: Name, terms: Terms)
  | status(name: Name)
  | remove_campaign(name: Name)
  | list_campaigns(after: Text)
  | list_breaks(after: Text)
  | end_break(id: BreakId, played_ms: Size)
  | skip_spot(id: BreakId, name: Name)
  | set_cap(name: Name, cap: Cap?)
  | seen(name: Name, audience: Audience)

pub type Request = fill_break(slot: Slot, deadline: Deadline) | command(Command)

// Returns the token in a connection's first line.
pub fn parse_sign_in(line: [u8]) -> Str? { (try line.utf8()).strip_prefix("AUTH ") }

pub fn parse(line: [u8]) -> Request {
  text = line.utf8() else fail Rejection.unknown
  words = text.words().list()
  ["BREAK", language, region, seconds, deadline_ms] =
    words else return :command(parse_command(words))
  audience = parse_audience(language, region)
  :fill_break(Slot { audience, seconds: parse_seconds(seconds) }, parse_deadline(deadline_ms))
}

fn parse_command(words: [Str]) -> Command {
  match words {
    ["CAMPAIGN", name, ..] => :set_campaign(parse_name(name), parse_terms(words[2..]))
    ["STATUS", name] => :status(parse_name(name))
    ["REMOVE", name] => :remove_campaign(parse_name(name))
    ["LIST"] => :list_campaigns("")
    ["LIST", after] => :list_campaigns(after)
    ["OPEN"] => :list_breaks("")
    ["OPEN", after] => :list_breaks(after)
    ["END", id, played_ms] =>
      :end_break(id, Size.of(parse_number(played_ms)) else fail Rejection.bad)
    ["SKIP", id, name] => :skip_spot(id, parse_name(name))
    ["CAP", name, showings, span] => :set_cap(parse_name(name), parse_cap(showings, span))
    ["UNCAP", name] => :set_cap(parse_name(name), none)
    ["SEEN", name, language, region] => :seen(parse_name(name), parse_audience(language, region))
    [first, ..] if command_words.has(first) => fail Rejection.args
    else => fail Rejection.unknown
  }
}

fn parse_terms(words: [Str]) -> Terms {
  [category, seconds, price, quota, from, until, languages, regions] =
    words else fail Rejection.args
  starts = time.parse(from) else fail Rejection.bad
  ends = time.parse(until) else fail Rejection.bad
  if ends <= starts { fail Rejection.bad }

  Terms {
    category: parse_name(category),
    seconds: parse_seconds(seconds),
    price: Price.of(parse_number(price)) else fail Rejection.bad,
    quota: Showings.of(parse_number(quota)) else fail Rejection.bad,
    starts,
    ends,
    languages: parse_reach(languages),
    regions: parse_reach(regions),
  }
}

fn parse_cap(showings: Str, span: Str) -> Cap {
  Cap {
    showings: CapShowings.of(parse_number(showings)) else fail Rejection.bad,
    span: Span.of(parse_number(span)) else fail Rejection.bad,
  }
}

fn parse_audience(language: Str, region: Str) -> Audience {
  Audience { language: parse_name(language), region: parse_name(region) }
}

fn parse_reach(word: Str) -> Reach {
  if word == "*" {
    :all
  } else {
    :only(NameList.of(word.split(',').map(name => parse_name(name))))
  }
}

fn parse_deadline(word: Str) -> Deadline {
  Deadline.of(Duration.from_ms(parse_number(word))) else fail Rejection.bad
}

fn parse_name(word: Str) -> Name { Name.of(word) else fail Rejection.bad }
fn parse_number(word: Str) -> Int { word.parse_digits(10) else fail Rejection.bad }
fn parse_seconds(word: Str) -> Seconds { Seconds.of(parse_number(word)) else fail Rejection.bad }

// ## Replies

pub fn counts(campaign: Campaign) -> Text {
  "quota={campaign.terms.quota} shown={campaign.shown} held={campaign.held}"
}

pub fn standing(found: Standing?) -> Text {
  Standing { cap, counted, wait } = found else return "cap=none"
  "cap={cap.showings} span={cap.span} counted={counted} wait={wait}"
}

// A lineup with no spots holds nothing, so it has no id.
pub fn filler_only(seconds: Seconds) -> Text { "FILLER {seconds}" }

spec fn running_order(lineup: Lineup) -> [u8] {
  lineup.spots.flat_map(spot => "{spot.campaign}:{spot.seconds} ".bytes)
    + "filler={lineup.filler()}".bytes
}

pub fn booked(id: BreakId, lineup: Lineup) -> Text {
  // The reply has each of the lineup's spots, in order, and then its filler.
  claim result.bytes == "LINEUP {id} ".bytes + running_order(lineup)

  var reply = Text()
  reply.reserve(64 + 16 * lineup.spots.size)
  reply.add("LINEUP {id} ")
  add_running_order(edit reply, lineup)
  reply
}

// The reply to a skip.
pub fn remaining(id: BreakId, lineup: Lineup) -> Text {
  if lineup.spots.is_empty() { filler_only(lineup.seconds) } else { booked(id, lineup) }
}

fn add_running_order(edit line: Text, lineup: Lineup) {
  claim line.bytes == (old line).bytes + running_order(lineup)

  for spot in lineup.spots { line.add("{spot.campaign}:{spot.seconds} ") }
  line.add("filler={lineup.filler()}")
}

pub fn campaign_listing(rows: [(Name, Campaign)]) -> Text {
  listing(rows.map(((name, campaign)) => "{name} {counts(campaign)}"))
}

pub fn break_listing(rows: [(BreakId, OpenBreak)]) -> Text {
  listing(rows.map(((id, open)) => {
    Audience { language, region } = open.audience
    var line = "{id} {open.player} {language} {region} {open.booked} "
    add_running_order(edit line, open.lineup)
    line
  }))
}

fn listing(lines: [Text]) -> Text {
  var reply = "OK {lines.size}"
  for line in lines { reply.add("\n{line}") }
  reply
}
