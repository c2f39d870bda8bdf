// Cuts a billing month into stretches with constant terms, and prices them. Days are counted from
// 0, at the start of the month.
import ./pricing { Cents }
import ./terms { Terms }

pub type MonthSize = Int where 28 <= it <= 31
pub type Offset = Int where 0 <= it <= 31

// The days from `from` up to, but not including, `to`.
pub data Stretch { from: Offset, to: Offset, terms: Terms, cents: Cents } where from < to

pub fn Stretch.covers(self, day: Int) -> Bool { @from <= day < @to }

// Each day has a whole number of cents of its own, and a stretch costs the sum of its days. So
// however a month is cut and cut again, no cent is made or lost.
pub spec fn day_cents(terms: Terms, size: MonthSize, day: Int) -> Int {
  claim result >= 0
  claim if terms is :canceled { result == 0 }

  terms.monthly_cents() * (day + 1) / size - terms.monthly_cents() * day / size
}

pub spec fn days_cents(terms: Terms, size: MonthSize, from: Int, to: Int) -> Int {
  range_list(from, to).sum(day => day_cents(terms, size, day))
}

// What a month costs, given the terms of each of its days.
pub spec fn month_cents(days: [Terms]) -> Int {
  if days.size < 28 or days.size > 31 { return 0 }
  range_list(0, days.size).sum(day => day_cents(days[day], days.size, day))
}

proof fn days_add_up(terms: Terms, size: MonthSize, from: Int, to: Int) {
  require from <= to
  decreases to - from
  claim days_cents(terms, size, from, to)
    == terms.monthly_cents() * to / size - terms.monthly_cents() * from / size

  if from < to { days_add_up(terms, size, from, to - 1) }
}

pub fn share(terms: Terms, size: MonthSize, from: Offset, to: Offset) -> Cents {
  require from <= to <= size
  claim result == days_cents(terms, size, from, to)
  claim if from == 0 and to == size { result == terms.monthly_cents() }

  // Rounding moves it by less than a cent.
  claim (result * size - terms.monthly_cents() * (to - from)).abs() < size

  proof days_add_up(terms, size, from, to)
  monthly = terms.monthly_cents()
  monthly * to / size - monthly * from / size
}

fn are_alike(a: Terms?, b: Terms?) -> Bool {
  if a is some(ours) { b is some(theirs) and ours.is_like(theirs) } else { b is none }
}

// Returns a stretch for each run of days with like terms, on those of its first day. A day that's
// none is left out.
pub fn cut(days: [Terms?]) -> List<Stretch> {
  require 28 <= days.size <= 31
  claim every day, terms in days {
    result.count(stretch => stretch.covers(day)) == if terms is none { 0 } else { 1 }
  }

  claim every stretch in result {
    stretch.to <= days.size
      and days[stretch.from] == some(stretch.terms)
      and (every day in stretch.from..stretch.to { are_alike(days[stretch.from], days[day]) })
      and stretch.cents == days_cents(stretch.terms, days.size, stretch.from, stretch.to)
  }

  // The month is only cut where the terms change.
  claim every stretch in result {
    stretch.to == days.size or not are_alike(days[stretch.from], days[stretch.to])
  }

  var stretches = List<Stretch>(), from = 0
  for to in 1..days.size + 1 {
    invariant 0 <= from < to
    invariant every day in from..min(to, days.size) { are_alike(days[from], days[day]) }
    invariant to <= days.size or from == days.size
    invariant every day, terms in days {
      stretches.count(stretch => stretch.covers(day))
        == if day >= from or terms is none { 0 } else { 1 }
    }

    if to < days.size and are_alike(days[from], days[to]) { continue }
    if days[from] is some(terms) {
      stretches.push(Stretch { from, to, terms, cents: share(terms, days.size, from, to) })
    }

    from = to
  }

  stretches
}
