// A month is billed in advance, on the terms that are known then. When it's over, each day whose
// terms turned out otherwise gets a credit for what was billed, and a correction for what was used.
import ./proration { MonthSize, Stretch, day_cents, days_cents, month_cents }
import ./terms { Terms }

pub data Settlement { credits: List<Stretch>, corrections: List<Stretch> }

pub spec fn covering(stretches: [Stretch], day: Int) -> Int {
  stretches.count(stretch => stretch.covers(day))
}

// Whether every stretch that covers a day has these terms.
pub spec fn has_terms(stretches: [Stretch], day: Int, terms: Terms) -> Bool {
  every stretch in stretches {
    if stretch.covers(day) { stretch.terms == terms }
  }
}

pub spec fn has_like_terms(stretches: [Stretch], day: Int, terms: Terms) -> Bool {
  every stretch in stretches {
    if stretch.covers(day) { stretch.terms.is_like(terms) }
  }
}

// Whether this settles a day that was billed once, and turned out to have the terms `used`.
pub spec fn Settlement.settles(self, billed: [Stretch], day: Int, used: Terms) -> Bool {
  billed.first_where(stretch => stretch.covers(day)) is some(was)
    and covering(billed, day) == 1
    and covering(@credits, day) == Int(not was.terms.is_like(used))
    and covering(@corrections, day) == Int(not was.terms.is_like(used))
    and has_terms(billed, day, was.terms)
    and has_terms(@credits, day, was.terms)
    and has_like_terms(@corrections, day, used)
}

spec fn part_on(stretch: Stretch, size: MonthSize, day: Int) -> Int {
  if stretch.covers(day) { day_cents(stretch.terms, size, day) } else { 0 }
}

// How much of these stretches' cents is for one day.
spec fn cents_on(stretches: [Stretch], size: MonthSize, day: Int) -> Int {
  stretches.sum(stretch => part_on(stretch, size, day))
}

// Whether these stretches bill each day of a month once, at their terms' price.
pub fn is_whole_month(billed: [Stretch], size: MonthSize) -> Bool {
  (every day in 0..size { billed.count(stretch => stretch.covers(day)) == 1 })
    and billed.all(stretch => {
      stretch.to <= size
        and stretch.cents == proration.share(stretch.terms, size, stretch.from, stretch.to)
    })
}

pub fn terms_on(stretches: [Stretch], day: Int) -> Terms {
  found = stretches.first_where(stretch => stretch.covers(day)) else panic("every day was billed")
  found.terms
}

// `billed` is read back from the invoice that billed the month, and `used` has each day's terms.
pub fn settle(billed: [Stretch], used: [Terms]) -> Settlement {
  require 28 <= used.size <= 31 and is_whole_month(billed, used.size)

  // A day whose terms changed is credited once and corrected once. Any other is left alone.
  claim every day, terms in used {
    covering(result.credits, day) == (if terms_on(billed, day).is_like(terms) { 0 } else { 1 })
  }

  // No day is charged under two plans, or under none.
  claim every day in 0..used.size {
    covering(billed, day) - covering(result.credits, day) + covering(result.corrections, day) == 1
  }

  // A credit is exactly what was billed for its days.
  claim every credit in result.credits {
    (every day in credit.from..credit.to { terms_on(billed, day) == credit.terms })
      and credit.cents == days_cents(credit.terms, used.size, credit.from, credit.to)
  }

  // A correction is for the terms that its days really had.
  claim every correction in result.corrections {
    correction.to <= used.size
      and correction.terms == used[correction.from]
      and (every day in correction.from..correction.to { correction.terms.is_like(used[day]) })
      and correction.cents
        == days_cents(correction.terms, used.size, correction.from, correction.to)
  }

  // Corrections are only cut where the terms change.
  claim every a in result.corrections {
    every b in result.corrections {
      if a.to == b.from { not a.terms.is_like(b.terms) }
    }
  }

  // All of that together, a day at a time.
  claim every day, terms in used { result.settles(billed, day, terms) }

  // No day is credited more than it was billed, and nor is the month.
  claim every day in 0..used.size {
    cents_on(result.credits, used.size, day) <= cents_on(billed, used.size, day)
  }

  claim result.credits.sum(credit => credit.cents) <= billed.sum(stretch => stretch.cents)

  // In the end, the month costs what it would have if every change had been known in advance.
  claim billed.sum(stretch => stretch.cents)
      - result.credits.sum(credit => credit.cents)
      + result.corrections.sum(correction => correction.cents)
    == month_cents(used)

  replacements = List.filled_by(used.size, day => {
    if terms_on(billed, day).is_like(used[day]) { none } else { some(used[day]) }
  })

  settled = Settlement {
    credits: credits_for(billed, used),
    corrections: proration.cut(replacements),
  }

  prove every day in 0..used.size { settled.settles(billed, day, used[day]) } by {
    only_one_covers(billed, day)
  }

  spec credits = settled.credits
  spec corrections = settled.corrections
  prove every day in 0..used.size { is_settled(billed, credits, corrections, used, day) } by {
    cents_on_same_terms(billed, terms_on(billed, day), used.size, day)
    cents_on_same_terms(credits, terms_on(billed, day), used.size, day)
    cents_on_same_terms(corrections, used[day], used.size, day)
  }

  proof total_by_days(billed, used.size)
  proof total_by_days(credits, used.size)
  proof total_by_days(corrections, used.size)
  proof settled_days_add_up(billed, credits, corrections, used, used.size)
  settled
}

// A credit is for days of one billed stretch, and has just its terms. That goes even for two with
// like terms, where an older build cut the month at a repeated price.
fn credits_for(billed: [Stretch], used: [Terms]) -> List<Stretch> {
  require 28 <= used.size <= 31
  claim every day in 0..used.size {
    covering(result, day) == billed.count(stretch => is_unused(stretch, used, day))
  }

  claim every credit in result {
    credit.to <= used.size
      and credit.cents == days_cents(credit.terms, used.size, credit.from, credit.to)
      and billed.any(stretch => {
        stretch.from <= credit.from and credit.to <= stretch.to and credit.terms == stretch.terms
      })
  }

  var credits = List<Stretch>()
  for stretch in billed {
    unused = List.filled_by(used.size, day => {
      if is_unused(stretch, used, day) { some(stretch.terms) } else { none }
    })

    credits.append(proration.cut(unused))
  }

  credits
}

// Whether `billed` has this day, and its terms turned out otherwise.
fn is_unused(billed: Stretch, used: [Terms], day: Int) -> Bool {
  billed.covers(day) and not billed.terms.is_like(used[day])
}

// ## From days to totals
// The claims about totals follow by adding up the same facts about each day.

spec fn is_settled(
  billed: [Stretch],
  credits: [Stretch],
  corrections: [Stretch],
  used: [Terms],
  day: Int,
) -> Bool {
  28 <= used.size <= 31
    and 0 <= day < used.size
    and cents_on(credits, used.size, day) <= cents_on(billed, used.size, day)
    and cents_on(billed, used.size, day)
        - cents_on(credits, used.size, day)
        + cents_on(corrections, used.size, day)
      == day_cents(used[day], used.size, day)
}

spec fn cents_before(stretches: [Stretch], size: MonthSize, end: Int) -> Int {
  range_list(0, end).sum(day => cents_on(stretches, size, day))
}

proof fn only_one_covers(stretches: [Stretch], day: Int) {
  require covering(stretches, day) == 1
  claim every a in stretches {
    every b in stretches {
      if a.covers(day) and b.covers(day) { a == b }
    }
  }
}

proof fn cents_on_same_terms(stretches: [Stretch], terms: Terms, size: MonthSize, day: Int) {
  require has_like_terms(stretches, day, terms)
  claim if covering(stretches, day) == 0 { cents_on(stretches, size, day) == 0 }
  claim if covering(stretches, day) == 1 {
    cents_on(stretches, size, day) == day_cents(terms, size, day)
  }

  if stretches.size > 0 {
    cents_on_same_terms(stretches[..stretches.size - 1], terms, size, day)
  }
}

proof fn stretch_by_days(stretch: Stretch, size: MonthSize, end: Int) {
  require end >= 0
  decreases end
  claim range_list(0, end).sum(day => part_on(stretch, size, day))
    == days_cents(stretch.terms, size, stretch.from, min(stretch.to, end))

  if end > 0 { stretch_by_days(stretch, size, end - 1) }
}

proof fn total_by_days(stretches: [Stretch], size: MonthSize) {
  require every stretch in stretches {
    stretch.to <= size
      and stretch.cents == days_cents(stretch.terms, size, stretch.from, stretch.to)
  }

  claim stretches.sum(stretch => stretch.cents) == cents_before(stretches, size, size)

  prove every stretch in stretches {
    stretch.cents == range_list(0, size).sum(day => part_on(stretch, size, day))
  } by {
    stretch_by_days(stretch, size, size)
  }

  sum_by_rows_or_columns(
    stretches,
    range_list(0, size),
    (stretch, day) => part_on(stretch, size, day),
    stretch => stretch.cents,
    day => cents_on(stretches, size, day),
  )
}

proof fn settled_days_add_up(
  billed: [Stretch],
  credits: [Stretch],
  corrections: [Stretch],
  used: [Terms],
  end: Int,
) {
  require 28 <= used.size <= 31 and 0 <= end <= used.size
  require every day in 0..end { is_settled(billed, credits, corrections, used, day) }
  decreases end
  claim cents_before(credits, used.size, end) <= cents_before(billed, used.size, end)
  claim cents_before(billed, used.size, end)
      - cents_before(credits, used.size, end)
      + cents_before(corrections, used.size, end)
    == range_list(0, end).sum(day => day_cents(used[day], used.size, day))

  if end > 0 {
    settled_days_add_up(billed, credits, corrections, used, end - 1)
  }
}
