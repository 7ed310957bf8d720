// Lemmas for the proofs of the wait, and that caps read back as they were.
part of caps

// The marks that count at some time all last as long as one of them.
proof fn next_to_expire(marks: [Mark], now: Moment) {
  claim marks.count(mark => now < mark.until) == 0 or any next in marks {
    now < next.until
      and marks.count(mark => mark.until >= next.until) >= marks.count(mark => now < mark.until)
  }

  if marks.filter(mark => now < mark.until).min_by(mark => mark.until) is some(next) {
    prove marks.has(next) and every mark in marks { mark.until <= now or mark.until >= next.until }
  }
}

// What a change leads to doesn't depend on how the marks were laid out.
pub proof fn any_layout(a: Caps, b: Caps, after: Caps) {
  require is_same(a, b)
  claim is_same(a, after) == is_same(b, after)
  claim every name: Name, cap: Cap? {
    if is_set(a, name, cap, after) { is_set(b, name, cap, after) }
  }

  claim every id: BreakId, open: OpenBreak {
    if is_booked(a, id, open, after) { is_booked(b, id, open, after) }
  }

  claim every id: BreakId, open: OpenBreak, shown: Int {
    if is_settled(a, id, open, shown, after) { is_settled(b, id, open, shown, after) }
  }
}

pub proof fn same_by_rows(a: Caps, b: Caps) {
  require a.by_campaign == b.by_campaign
  require every audience: Audience { a.seen.get(audience) == b.seen.get(audience) }
  claim is_same(a, b)
}
