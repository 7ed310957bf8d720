// The campaigns' caps, and the spots that count toward them for each audience. Other modules can't
// write its fields.
part proofs/caps

import bytes { Bytes }
import ./lineup { Lineup, Spot }
import ./offers { Audience }
import ./state { OpenBreak }
import ./units { BreakId, CapShowings, Name, Span }

pub data Cap { showings: CapShowings, span: Span }

pub Cap is Bytes

// A spot that was booked under a cap. `holder` is its break, until the spot has been shown.
pub data Mark { until: Moment, holder: BreakId? }

// One audience's marks, by campaign.
pub data Seen { marks: Map<Name, List<Mark>> = Map() }

pub Seen is Bytes

pub type Caps {
  pub readonly by_campaign: Map<Name, Cap> = Map(),
  pub readonly seen: Map<Audience, Seen> = Map(),
  sweep_from: Moment? = none,  // A sweep would free nothing before then.
}

pub fn Caps.new() -> Caps { Caps {} }

pub fn Caps.of(take by_campaign: Map<Name, Cap>, take seen: Map<Audience, Seen>) -> Caps {
  claim identical(result.by_campaign, old by_campaign) and identical(result.seen, old seen)

  Caps { by_campaign, sweep_from: first_expiry(seen), seen }
}

// ## Counts

pub spec fn Caps.marks(self, audience: Audience, name: Name) -> [Mark] {
  seen = @seen.get(audience) else return []
  seen.of(name)
}

spec fn Seen.of(self, name: Name) -> [Mark] { @marks.get(name) else [] }

// How many of a campaign's spots count for an audience at this time.
pub spec fn Caps.counted(self, audience: Audience, name: Name, now: Moment) -> Int {
  @marks(audience, name).count(mark => now < mark.until)
}

pub spec fn Caps.is_at_cap(self, audience: Audience, name: Name, now: Moment) -> Bool {
  @by_campaign.get(name) is some(cap) and @counted(audience, name, now) >= cap.showings
}

fn count_at(marks: [Mark], now: Moment) -> Size { marks.count(mark => now < mark.until) }

// Returns whether the audience is under the cap of each of these spots' campaigns that has one.
pub fn Caps.allow(self, audience: Audience, spots: [Spot], now: Moment) -> Bool {
  claim result == every spot in spots { not @is_at_cap(audience, spot.campaign, now) }

  seen = @seen.get(audience) else return true
  not spots.any(
    spot => seen.marks.get(spot.campaign) is some(marks) and @is_full(spot.campaign, marks, now)
  )
}

// Returns the campaigns whose caps the audience has reached.
pub fn Caps.reached(self, audience: Audience, now: Moment) -> List<Str> {
  from self
  claim never panics
  claim every name: Name { result.has(name) == @is_at_cap(audience, name, now) }

  var names = List<Str>()
  seen = @seen.get(audience) else return names
  for name, marks in seen.marks {
    if @is_full(name, marks, now) { names.push(name) }
  }

  names
}

fn Caps.is_full(self, name: Name, marks: [Mark], now: Moment) -> Bool {
  @by_campaign.get(name) is some(cap) and count_at(marks, now) >= cap.showings
}

// What SEEN reports. `wait` is in seconds.
pub data Standing { cap: Cap, counted: Size, wait: Int }

// Returns none if the campaign has no cap.
pub fn Caps.standing(self, audience: Audience, name: Name, now: Moment) -> Standing? {
  claim result?.cap == @by_campaign.get(name)
  claim if result is some(it) { it.counted == @counted(audience, name, now) }

  // The wait is the fewest whole seconds after which the count is under the cap.
  claim if result is some(it) {
    it.wait >= 0 and every later: Moment {
      if later >= now and (later - now).micros() % 1_000_000 == 0 {
        @is_at_cap(audience, name, later) == ((later - now).micros() < 1_000_000 * it.wait)
      }
    }
  }

  cap = try @by_campaign.get(name)
  marks = @seen.get(audience)?.marks.get(name) else return Standing { cap, counted: 0, wait: 0 }
  var opens = now
  for at, mark in marks {
    invariant opens == now or (opens > now and count_lasting(marks, opens) >= cap.showings)
    invariant every done in marks[..at] {
      done.until <= opens or count_lasting(marks, done.until) < cap.showings
    }

    if mark.until > opens and count_lasting(marks, mark.until) >= cap.showings {
      opens = mark.until
    }
  }

  prove every later: Moment {
    if later >= now {
      (marks.count(mark => later < mark.until) >= cap.showings) == (later < opens)
    }
  } by {
    next_to_expire(marks, later)
  }

  Standing { cap, counted: count_at(marks, now), wait: (opens - now).micros().ceil_div(1_000_000) }
}

fn count_lasting(marks: [Mark], until: Moment) -> Size { marks.count(mark => mark.until >= until) }

// ## Changes

// They have the same caps and marks, however those are laid out.
pub spec fn is_same(a: Caps, b: Caps) -> Bool {
  opaque
  a.by_campaign == b.by_campaign
    and every audience: Audience, name: Name { a.marks(audience, name) == b.marks(audience, name) }
}

// The campaign has this cap, and keeps its marks. With no cap, it has none. Nothing else changes.
pub spec fn is_set(before: Caps, name: Name, cap: Cap?, after: Caps) -> Bool {
  (every other: Name {
    after.by_campaign.get(other) == if other == name { cap } else { before.by_campaign.get(other) }
  })
    and every audience: Audience, other: Name {
      after.marks(audience, other)
        == if other == name and cap is none { [] } else { before.marks(audience, other) }
    }
}

// Gives a campaign a cap, or takes its cap off and forgets what counted toward it.
pub fn Caps.set(edit self, name: Name, cap: Cap?) {
  claim never panics
  claim is_set(old self, name, cap, self)

  if cap is some(given) {
    @by_campaign[name] = given
    return
  }

  @by_campaign.swap_remove(name)
  for at in 0..@seen.size {
    if @seen.value_at(at).marks.swap_remove(name) is not none { @sweep_from = Moment.epoch() }
  }
}

// Each of the break's capped spots has a mark, for its audience, that lasts for one span from its
// booking. Nothing else changes.
pub spec fn is_booked(before: Caps, id: BreakId, open: OpenBreak, after: Caps) -> Bool {
  after.by_campaign == before.by_campaign and every audience: Audience, name: Name {
    after.marks(audience, name)
      == if audience == open.audience and open.lineup.spots.any(spot => spot.campaign == name) {
        with_mark(before.marks(audience, name), before.by_campaign.get(name), id, open.booked)
      } else {
        before.marks(audience, name)
      }
  }
}

spec fn with_mark(marks: [Mark], cap: Cap?, id: BreakId, booked: Moment) -> [Mark] {
  given = cap else return marks
  marks + [Mark { until: booked + Duration.from_seconds(given.span), holder: id }]
}

pub fn Caps.book(edit self, id: BreakId, open: OpenBreak) {
  claim is_booked(old self, id, open, self)

  for at, spot in open.lineup.spots {
    invariant every audience: Audience, name: Name {
      was = (old self).marks(audience, name)
      @marks(audience, name)
        == if audience == open.audience and open.lineup.spots[..at].any(it => it.campaign == name) {
          with_mark(was, @by_campaign.get(name), id, open.booked)
        } else {
          was
        }
    }

    cap = @by_campaign.get(spot.campaign) else continue
    edit seen = @seen.get_or_insert(open.audience, Seen {})
    until = open.booked + Duration.from_seconds(cap.span)
    edit marks = seen.marks.get_or_insert(spot.campaign, [])
    if marks.is_empty() { marks.reserve(1) }  // Most never have a second.
    marks.push(Mark { until, holder: id })
    @sweep_from = min(@sweep_from else until, until)
  }
}

// The marks of the break's first spots stay, and its others are gone. Nothing else changes.
pub spec fn is_settled(
  before: Caps,
  id: BreakId,
  open: OpenBreak,
  shown: Int,
  after: Caps,
) -> Bool {
  spots = open.lineup.spots
  0 <= shown <= spots.size
    and after.by_campaign == before.by_campaign
    and every audience: Audience, name: Name {
      after.marks(audience, name)
        == if audience == open.audience and spots.any(spot => spot.campaign == name) {
          was_shown = spots[..shown].any(spot => spot.campaign == name)
          settled(before.marks(audience, name), id, was_shown)
        } else {
          before.marks(audience, name)
        }
    }
}

spec fn settled(marks: [Mark], id: BreakId, was_shown: Bool) -> [Mark] {
  if not was_shown { return marks.filter(mark => mark.holder != id) }
  marks.map(mark => if mark.holder == id { Mark { ..mark, holder: none } } else { mark })
}

// The break has ended, and this many of its spots were shown.
pub fn Caps.settle(edit self, id: BreakId, open: OpenBreak, shown: Size) {
  proved require shown <= open.lineup.spots.size
  claim never panics
  claim is_settled(old self, id, open, shown, self)

  edit seen = @seen.get(open.audience) else return
  seen.settle(id, open.lineup, shown)
  if shown < open.lineup.spots.size { @sweep_from = Moment.epoch() }
}

fn Seen.settle(edit self, id: BreakId, lineup: Lineup, shown: Size) {
  proved require shown <= lineup.spots.size
  claim never panics
  claim @is_settled_from(old self, id, lineup.spots, lineup.spots[..shown])

  for at, spot in lineup.spots {
    invariant @is_settled_from(old self, id, lineup.spots[..at], lineup.spots[..shown])

    edit marks = @marks.get(spot.campaign) else continue
    settle_marks(edit marks, id, at < shown)
  }
}

spec fn Seen.is_settled_from(
  self,
  before: Seen,
  id: BreakId,
  spots: [Spot],
  shown: [Spot],
) -> Bool {
  every name: Name {
    @of(name)
      == if spots.any(spot => spot.campaign == name) {
        settled(before.of(name), id, shown.any(spot => spot.campaign == name))
      } else {
        before.of(name)
      }
  }
}

fn settle_marks(edit marks: List<Mark>, id: BreakId, was_shown: Bool) {
  claim never panics
  claim marks == settled(old marks, id, was_shown)

  if not was_shown { return marks.retain(mark => mark.holder != id) }
  for edit mark in marks {
    if mark.holder == id { mark.holder = none }
  }
}

// The mark that the break holds for this campaign is gone. Nothing else changes.
pub spec fn is_released(
  before: Caps,
  id: BreakId,
  audience: Audience,
  name: Name,
  after: Caps,
) -> Bool {
  after.by_campaign == before.by_campaign and every viewers: Audience, other: Name {
    after.marks(viewers, other)
      == if viewers == audience and other == name {
        settled(before.marks(viewers, other), id, false)
      } else {
        before.marks(viewers, other)
      }
  }
}

// One spot has been taken out of a break for this audience.
pub fn Caps.release(edit self, id: BreakId, audience: Audience, name: Name) {
  claim never panics
  claim is_released(old self, id, audience, name, self)

  edit seen = @seen.get(audience) else return
  edit marks = seen.marks.get(name) else return
  settle_marks(edit marks, id, was_shown: false)
  @sweep_from = Moment.epoch()
}

// ## Sweeping

pub fn Caps.is_sweep_due(self, now: Moment) -> Bool { @sweep_from is some(time) and time <= now }

// Just the marks that no longer count are gone.
pub spec fn is_swept(before: Caps, now: Moment, after: Caps) -> Bool {
  after.by_campaign == before.by_campaign and every audience: Audience, name: Name {
    after.marks(audience, name) == before.marks(audience, name).filter(mark => now < mark.until)
  }
}

// Forgets the marks that no longer count, and frees the memory of those that are gone.
pub fn Caps.sweep(edit self, now: Moment) {
  claim is_swept(old self, now, self)

  for at in 0..@seen.size { @seen.value_at(at).sweep(now) }
  @seen.retain((_, seen) => not seen.marks.is_empty())
  @seen.shrink_to_fit()
  @sweep_from = first_expiry(@seen)
}

fn Seen.sweep(edit self, now: Moment) {
  claim every name: Name {
    @of(name) == (old self).of(name).filter(mark => now < mark.until)
  }

  for at in 0..@marks.size {
    invariant @marks.keys() == (old @marks).keys() and every i in 0..@marks.size {
      was = (old @marks).value_at(i)
      @marks.value_at(i)[..]
        == if i < at { was.filter(mark => now < mark.until)[..] } else { was[..] }
    }

    edit marks = @marks.value_at(at)
    marks.retain(mark => now < mark.until)
    marks.shrink_to_fit()
  }

  @marks.retain((_, marks) => not marks.is_empty())
  @marks.shrink_to_fit()
}

// Returns how many marks take memory. An empty list that hasn't been swept takes as much as one.
pub fn Caps.count_marks(self) -> Int {
  var count = 0
  for _, seen in @seen {
    for _, marks in seen.marks { count += max(marks.size, 1) }
  }

  count
}

fn first_expiry(audiences: Map<Audience, Seen>) -> Moment? {
  var first: Moment? = none
  for _, seen in audiences {
    for _, marks in seen.marks {
      for mark in marks { first = min(first else mark.until, mark.until) }
    }
  }

  first
}

// ## What follows from those

// **Release.** A spot that's released leaves its campaign's marks as they were before its booking.
pub proof fn release_undoes_booking(
  before: Caps,
  id: BreakId,
  open: OpenBreak,
  booked: Caps,
  shown: Int,
  after: Caps,
) {
  require is_booked(before, id, open, booked), is_settled(booked, id, open, shown, after)
  claim every audience: Audience, name: Name {
    if not open.lineup.spots[..shown].any(spot => spot.campaign == name)
        and before.marks(audience, name).all(mark => mark.holder != id) {
      after.marks(audience, name) == before.marks(audience, name)
    }
  }
}

// A sweep changes no count, then or later.
pub proof fn sweep_keeps_counts(before: Caps, now: Moment, after: Caps, later: Moment) {
  require is_swept(before, now, after), now <= later
  claim every audience: Audience, name: Name {
    after.counted(audience, name, later) == before.counted(audience, name, later)
  }
}
