// Works out an invoice. Each one settles the month that has ended, and bills the next in advance.
part proofs/all_invoices, proofs/all_payments, proofs/dated_lines

import json { Json }
import sql { Row }
import time { Date }
import ./calendar { Month }
import ./explanation { Reason }
import ./history { History }
import ./proration { MonthSize, Stretch, days_cents, month_cents }
import ./settlement { Settlement }
import ./terms { Terms }

// A `credit` and a `correction` are for the month that has ended. The credit takes back what was
// billed for some days, and corrections charge the same days on the terms that they really had.
// An `advance` is for the month ahead.
pub table Kind | heading: Str       | sign: Int {
  credit       | "Credit"           | -1
  correction   | "Corrected charge" | 1
  advance      | "Charge"           | 1
}

pub Kind is Json
pub Kind is Row

pub data Line is Json {
  kind: Kind,
  first_day: Date,
  last_day: Date,
  days_in_month: MonthSize,
  terms: Terms,
  cents: Int,  // A credit's is negative.
  reasons: List<Reason>,
  explanation: Text,
}

// Credit that an invoice can't use up is carried to the next one. A final invoice refunds it
// instead, and only that has `refund_cents`.
pub data Summary is Row {
  number: Int,
  date: Date,
  total_cents: Int,
  credit_brought_cents: Size,
  due_cents: Size,
  credit_carried_cents: Size,
  final: Bool = false,
  refund_cents: Size? = none,
}

pub Summary is Json { omits_defaults = true }

pub data Invoice { summary: Summary, lines: List<Line> }

// ## What the claims say of lines

pub spec fn Line.covers(self, day: Date) -> Bool { @first_day <= day <= @last_day }

// How many lines of one kind cover a day.
pub spec fn covering(lines: [Line], kind: Kind, day: Date) -> Int {
  lines.count(line => line.kind == kind and line.covers(day))
}

// Whether every line of one kind that covers a day has these terms.
pub spec fn has_terms(lines: [Line], kind: Kind, day: Date, terms: Terms) -> Bool {
  every line in lines {
    if line.kind == kind and line.covers(day) { line.terms == terms }
  }
}

pub spec fn has_like_terms(lines: [Line], kind: Kind, day: Date, terms: Terms) -> Bool {
  every line in lines {
    if line.kind == kind and line.covers(day) { line.terms.is_like(terms) }
  }
}

// Whether no line of one kind follows straight on from another whose terms are like its own.
pub spec fn is_cut_at_changes(lines: [Line], kind: Kind) -> Bool {
  every a in lines {
    every b in lines {
      if a.kind == kind and b.kind == kind and time.days_between(a.last_day, b.first_day) == 1 {
        not a.terms.is_like(b.terms)
      }
    }
  }
}

// Whether a line is within a month, and its cents are just those of its days on its terms.
pub spec fn Line.is_priced_in(self, month: Month) -> Bool {
  (from, to) = (month.offset(@first_day), month.offset(@last_day) + 1)
  cents = days_cents(@terms, month.size, from, to)
  0 <= from < to <= month.size
    and @days_in_month == month.size
    and @cents == if @kind is :credit { -cents } else { cents }
}

pub spec fn cents_of(lines: [Line], kind: Kind) -> Int {
  lines.sum(line => if line.kind == kind { line.cents } else { 0 })
}

// Whether `lines` settle a day that was billed once in `billed`, and turned out to have the terms
// `used`. If those differ, it's credited once as it was billed, and charged once as it was used.
pub spec fn settles(lines: [Line], billed: [Line], day: Date, used: Terms) -> Bool {
  times = if has_like_terms(billed, :advance, day, used) { 0 } else { 1 }
  covering(billed, :advance, day) == 1
    and covering(lines, :credit, day) == times
    and covering(lines, :correction, day) == times
    and has_like_terms(lines, :correction, day, used)
    and every line in lines {
      if line.kind is :credit and line.covers(day) { has_terms(billed, :advance, day, line.terms) }
    }
}

// ## The next invoice

// The date of the invoice for a renewal, or of the final one if service ends before that.
pub fn date_for(history: History, renewal: Date) -> Date {
  claim every day: Date {
    (result <= day) == (renewal <= day or history.has_ended(day))
  }

  if history.last_day() is some(last) and last < renewal {
    last.plus_days(1) else panic("the renewal is later")
  } else {
    renewal
  }
}

// The invoice that follows `previous`, or a signup's first if that's none. It isn't told the time,
// so a preview and the invoice itself can only differ if the history or the prices have changed.
pub fn next(history: History, previous: Invoice?) -> Invoice uses nothing {
  spec totals = result.summary
  claim totals.number == (previous?.summary.number else history.earlier.invoices) + 1
  claim totals.total_cents == result.lines.sum(line => line.cents)

  // If service ends before its month, it's final. It's then dated the day after the last, and bills
  // nothing ahead.
  spec ahead = history.month(totals.number)
  claim totals.final == history.has_ended(ahead.first_day)
  claim if totals.final {
    history.last_day() is some(last_day)
      and time.days_between(last_day, totals.date) == 1
      and result.lines.all(line => line.kind is not :advance)
  }

  // Any other is dated the first day of its month, and bills each day of that once, on its terms.
  claim totals.final or totals.date == ahead.first_day
  claim every day: Date {
    covering(result.lines, :advance, day) == Int(ahead.has(day) and not totals.final)
  }

  claim every day: Date {
    if ahead.has(day) {
      has_like_terms(result.lines, :advance, day, history.terms_on(day))
    }
  }

  claim every line in result.lines {
    if line.kind is :advance { line.is_priced_in(ahead) }
  }

  // Its other lines settle each day of the month before.
  claim every line in result.lines {
    if line.kind is not :advance {
      previous is some(last) and line.is_priced_in(history.month(last.summary.number))
    }
  }

  claim every day: Date {
    if previous is some(last) and history.month(last.summary.number).has(day) {
      settles(result.lines, last.lines, day, history.terms_on(day))
    }
  }

  // An advance or a correction has the very terms of its first day, including `priced_on`.
  claim every line in result.lines {
    if line.kind is not :credit { line.terms == history.terms_on(line.first_day) }
  }

  // It reports no change that didn't happen, by a credit or by cutting any other line.
  claim every line in result.lines {
    every day: Date {
      if line.kind is :credit and line.covers(day) { not line.terms.is_like(history.terms_on(day)) }
    }
  }

  claim is_cut_at_changes(result.lines, :advance) and is_cut_at_changes(result.lines, :correction)

  // Its credits never come to more than that month was billed.
  claim if previous is some(last) {
    -cents_of(result.lines, :credit) <= cents_of(last.lines, :advance)
  }

  // Apart from what it bills ahead, its total is what that month cost, less what it was billed.
  spec settling_cents = totals.total_cents - cents_of(result.lines, :advance)
  claim if previous is none { settling_cents == 0 }
  claim if previous is some(last) {
    settling_cents
      == month_cents(history.terms_in(history.month(last.summary.number)))
        - cents_of(last.lines, :advance)
  }

  // No credit is lost or spent twice, and nothing is due while any is left.
  claim totals.credit_brought_cents == (previous?.summary.credit_carried_cents else 0)
  spec left = totals.credit_carried_cents + (totals.refund_cents else 0)
  claim totals.due_cents - left == totals.total_cents - totals.credit_brought_cents
  claim totals.due_cents == 0 or left == 0

  // A final invoice refunds all that's left, and no other refunds any.
  claim totals.final == (totals.refund_cents is not none)
  claim if totals.final { totals.credit_carried_cents == 0 }

  number = (previous?.summary.number else history.earlier.invoices) + 1
  month = history.month(number)
  final = history.has_ended(month.first_day)
  var lines = List<Line>()
  if previous is some(last) { lines = settling_lines(history, last) }
  spec settling = lines
  if not final {
    lines.append(advance_lines(history, month, is_first: previous is none))
  }

  total_cents = lines.sum(line => line.cents)
  prove total_cents - cents_of(lines, :advance) == settling.sum(line => line.cents)
  credit_brought_cents = previous?.summary.credit_carried_cents else 0
  balance = total_cents - credit_brought_cents
  credit_left = max(-balance, 0)
  summary = Summary {
    number,
    date: date_for(history, month.first_day),
    total_cents,
    credit_brought_cents,
    due_cents: max(balance, 0),
    credit_carried_cents: if final { 0 } else { credit_left },
    final,
    refund_cents: if final { credit_left } else { none },
  }

  Invoice { summary, lines }
}

fn advance_lines(history: History, month: Month, is_first: Bool) -> List<Line> {
  claim every line in result { line.kind is :advance and line.is_priced_in(month) }
  claim every day: Date { covering(result, :advance, day) == Int(month.has(day)) }
  claim every day: Date {
    if month.has(day) { has_like_terms(result, :advance, day, history.terms_on(day)) }
  }

  claim every line in result { line.terms == history.terms_on(line.first_day) }
  claim is_cut_at_changes(result, :advance)
  claim cents_of(result, :advance) == result.sum(line => line.cents)

  days = history.terms_in(month)
  stretches = proration.cut(days.map(terms => some(terms)))
  lines = stretches.map(stretch => {
    if is_first and stretch.from == 0 { return new_line(:advance, month, stretch, [:signup]) }
    before = history.terms_on(month.day(stretch.from - 1))
    var why = debit_reasons(history, month, stretch, before)
    if why.is_empty() { why.push(:renewal) }
    new_line(:advance, month, stretch, why)
  })

  proof lines_match_stretches(lines, :advance, stretches, month)
  lines
}

fn settling_lines(history: History, previous: Invoice) -> List<Line> {
  spec ended = history.month(previous.summary.number)
  claim every line in result { line.kind is not :advance and line.is_priced_in(ended) }
  claim every day: Date {
    if ended.has(day) { settles(result, previous.lines, day, history.terms_on(day)) }
  }

  claim every line in result {
    if line.kind is :correction { line.terms == history.terms_on(line.first_day) }
  }

  claim every line in result {
    every day: Date {
      if line.kind is :credit and line.covers(day) { not line.terms.is_like(history.terms_on(day)) }
    }
  }

  claim is_cut_at_changes(result, :correction)
  claim -cents_of(result, :credit) <= cents_of(previous.lines, :advance)
  claim cents_of(result, :advance) == 0
  claim result.sum(line => line.cents)
    == month_cents(history.terms_in(ended)) - cents_of(previous.lines, :advance)

  month = history.month(previous.summary.number)
  advances = previous.lines.filter(line => line.kind is :advance)
  billed = advances.map(line => line.stretch_in(month))
  used = history.terms_in(month)
  settled = settlement.settle(billed, used)

  credits = settled.credits.map(credit => {
    new_line(:credit, month, credit, credit_reasons(history, month, credit, used))
  })

  corrections = settled.corrections.map(stretch => {
    // If nothing changed from the day before, then something that was billed for didn't happen.
    is_cut = stretch.from > 0 and not used[stretch.from - 1].is_like(stretch.terms)
    before = if is_cut { used[stretch.from - 1] } else { settlement.terms_on(billed, stretch.from) }
    new_line(:correction, month, stretch, debit_reasons(history, month, stretch, before))
  })

  prove every line in credits { line.kind is :credit and line.is_priced_in(month) }
  prove every line in corrections { line.kind is :correction and line.is_priced_in(month) }
  proof lines_match_stretches(advances, :advance, billed, month)
  proof lines_match_stretches(credits, :credit, settled.credits, month)
  proof lines_match_stretches(corrections, :correction, settled.corrections, month)
  prove every day: Date {
    if month.has(day) {
      settles(credits + corrections, previous.lines, day, used[month.offset(day)])
    }
  } by {
    lines_settle_as_stretches(
      previous.lines,
      credits,
      corrections,
      billed,
      settled,
      month,
      day,
      used[month.offset(day)],
    )
  }

  prove every day: Date {
    if month.has(day) {
      every line in credits + corrections {
        if line.kind is :credit and line.covers(day) {
          not line.terms.is_like(used[month.offset(day)])
        }
      }
    }
  } by {
    only_changed_days_are_credited(
      credits + corrections,
      previous.lines,
      day,
      used[month.offset(day)],
    )
  }

  proof lines_are_cut_as_stretches(corrections, :correction, settled.corrections, month)
  credits + corrections
}

// Why an advance or a correction isn't on the terms `before`. One that resumes also says what has
// changed since the pause began.
fn debit_reasons(history: History, month: Month, stretch: Stretch, before: Terms) -> List<Reason> {
  first_day = month.day(stretch.from)
  why = explanation.reasons(before, stretch.terms, history, first_day)
  if not why.has(:resumed) { return why }

  before_pause = history.terms_on(history.last_unpaused_before(first_day))
  why + explanation.reasons(before_pause, stretch.terms, history, first_day)
}

// A credit's days were billed alike, but each may have turned out differently.
fn credit_reasons(history: History, month: Month, credit: Stretch, used: [Terms]) -> List<Reason> {
  claim every reason: Reason {
    result.has(reason) == any day in credit.from..credit.to {
      explanation.reasons(credit.terms, used[day], history, month.day(day)).has(reason)
    }
  }

  var why = List<Reason>()
  for day in credit.from..credit.to {
    invariant every reason: Reason {
      why.has(reason) == any done in credit.from..day {
        explanation.reasons(credit.terms, used[done], history, month.day(done)).has(reason)
      }
    }

    for reason in explanation.reasons(credit.terms, used[day], history, month.day(day)) {
      why.push_unique(reason)
    }
  }

  why
}

fn new_line(kind: Kind, month: Month, stretch: Stretch, reasons: [Reason]) -> Line {
  claim result.kind == kind and result.is_for(stretch, month)

  Line {
    kind,
    first_day: month.day(stretch.from),
    last_day: month.day(stretch.to - 1),
    days_in_month: month.size,
    terms: stretch.terms,
    cents: kind.sign * stretch.cents,
    reasons,
    explanation: explanation.explain(kind.heading, month, stretch, reasons),
  }
}

fn Line.stretch_in(self, month: Month) -> Stretch {
  claim if @kind is :advance { @is_for(result, month) }

  Stretch {
    from: month.offset(@first_day),
    to: month.offset(@last_day) + 1,
    terms: @terms,
    cents: @cents,
  }
}
