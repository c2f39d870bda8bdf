// Works out an invoice. Each one settles the month that has ended, and bills the next in advance.
import json { Json }
import sql { Row }
import time { Date }
import ./calendar { Month }
import ./explanation { Reason }
import ./history { History }
import ./proration { MonthSize, Stretch }
import ./settlement
import ./terms { Terms }

// A `credit` and a `correction` are for the month that has ended. The credit takes back what was
// billed for some days, and corrections charge the same days on the terms that they really had.
pub table Kind | heading: Str       | sign: Int {
  credit       | "Credit"           | -1
  correction   | "Corrected charge" | 1
  advance      | "Charge"           | 1
}

pub Kind is Json
pub Kind is Row

pub data Line is Json {
  kind: Kind,
  first_day: Date,
  last_day: Date,
  days_in_month: MonthSize,
  terms: Terms,
  cents: Int,  // A credit's is negative.
  reasons: List<Reason>,
  explanation: Text,
}

// Credit that an invoice can't use up is carried to the next one.
pub data Summary is Json, Row {
  number: Int,
  date: Date,
  total_cents: Int,
  credit_brought_cents: Size,
  due_cents: Size,
  credit_carried_cents: Size,
}

pub data Invoice { summary: Summary, lines: List<Line> }

// The invoice that follows `previous`, or the first if that's none. It isn't told the time, so a
// preview and the invoice itself can only differ if the history or the prices have changed.
pub fn next(history: History, previous: Invoice?) -> Invoice uses nothing {
  spec totals = result.summary
  claim totals.number == (previous?.summary.number else 0) + 1
  claim totals.total_cents == result.lines.sum(line => line.cents)

  // No credit is lost or spent twice, and nothing is due while any is left.
  claim totals.credit_brought_cents == (previous?.summary.credit_carried_cents else 0)
  claim totals.due_cents - totals.credit_carried_cents
    == totals.total_cents - totals.credit_brought_cents
  claim totals.due_cents == 0 or totals.credit_carried_cents == 0

  number = (previous?.summary.number else 0) + 1
  month = history.month(number)
  var lines = List<Line>()
  if previous is some(last) { lines = settling_lines(history, last) }
  lines.append(advance_lines(history, month, is_first: previous is none))

  total_cents = lines.sum(line => line.cents)
  credit_brought_cents = previous?.summary.credit_carried_cents else 0
  balance = total_cents - credit_brought_cents
  summary = Summary {
    number,
    date: month.first_day,
    total_cents,
    credit_brought_cents,
    due_cents: max(balance, 0),
    credit_carried_cents: max(-balance, 0),
  }

  Invoice { summary, lines }
}

fn advance_lines(history: History, month: Month, is_first: Bool) -> List<Line> {
  days = history.terms_in(month)
  proration.cut(days.map(terms => some(terms))).map(stretch => {
    if is_first and stretch.from == 0 { return new_line(:advance, month, stretch, [:signup]) }
    var why = explanation.reasons(history.terms_on(month.day(stretch.from - 1)), stretch.terms)
    if why.is_empty() { why.push(:renewal) }
    new_line(:advance, month, stretch, why)
  })
}

fn settling_lines(history: History, previous: Invoice) -> List<Line> {
  month = history.month(previous.summary.number)
  billed = previous.lines.filter(line => line.kind is :advance).map(line => line.stretch_in(month))
  used = history.terms_in(month)
  settled = settlement.settle(billed, used)

  var lines = List<Line>()
  for credit in settled.credits {
    var why = List<Reason>()
    for terms in used[credit.from..credit.to] {
      for reason in explanation.reasons(credit.terms, terms) { why.push_unique(reason) }
    }

    lines.push(new_line(:credit, month, credit, why))
  }

  for charge in settled.charges {
    // If nothing changed from the day before, then something that was billed for didn't happen.
    is_cut = charge.from > 0 and used[charge.from - 1] != charge.terms
    before = if is_cut { used[charge.from - 1] } else { settlement.terms_on(billed, charge.from) }
    lines.push(new_line(:correction, month, charge, explanation.reasons(before, charge.terms)))
  }

  lines
}

fn new_line(kind: Kind, month: Month, stretch: Stretch, reasons: [Reason]) -> Line {
  Line {
    kind,
    first_day: month.day(stretch.from),
    last_day: month.day(stretch.to - 1),
    days_in_month: month.size,
    terms: stretch.terms,
    cents: kind.sign * stretch.cents,
    reasons,
    explanation: explanation.explain(kind.heading, month, stretch, reasons),
  }
}

fn Line.stretch_in(self, month: Month) -> Stretch {
  Stretch {
    from: month.offset(@first_day),
    to: month.offset(@last_day) + 1,
    terms: @terms,
    cents: @cents,
  }
}
