// Carries what's proved of one invoice to all of those since a signup.
part of invoice

// How many lines of one kind cover a day, on terms like these.
pub spec fn times(lines: [Line], kind: Kind, day: Date, terms: Terms) -> Int {
  lines.count(line => line.kind == kind and line.covers(day) and line.terms.is_like(terms))
}

// How many times an invoice charges a day on these terms, less the times that it credits it.
pub spec fn Invoice.times_charged(self, day: Date, terms: Terms) -> Int {
  times(@lines, :advance, day, terms)
    - times(@lines, :credit, day, terms)
    + times(@lines, :correction, day, terms)
}

// No day is charged under two plans, and none is left out. Over all of the invoices, a day of a
// settled month stands charged once on the terms that it had, and never on any others. A later day
// has only what the latest invoice billed in advance.
//
// Each invoice is made from the history as it was then. All that's asked of those is that they
// agree about the months that had been settled. Three things could change a day of those:
// - A customer's request, which `history.past_is_kept` rules out.
// - A move of a coupon's last day. `history.coupon_moves_keep_the_past` shows that an earlier day
//   costs the same.
// - A price that's published or withdrawn. It's only tested that this can't reach a day that has
//   begun.
pub proof fn each_day_stands_charged_once(
  histories: [History],
  invoices: [Invoice],
  day: Date,
  terms: Terms,
) {
  require histories.size == invoices.size, invoices.size > 0
  require every at, invoice in invoices {
    next(histories[at], invoices.get(at - 1)) returns _
      and invoice == next(histories[at], invoices.get(at - 1))
  }

  require every at in 1..invoices.size {
    not invoices[at - 1].summary.final
      and histories[at].signup.since == histories[at - 1].signup.since
      and histories[at].earlier.invoices == histories[at - 1].earlier.invoices
      and (day >= invoices[at - 1].summary.date
        or histories[at].terms_on(day) == histories[at - 1].terms_on(day))
  }

  spec last = invoices.size - 1
  spec unsettled_from = histories[last].month(invoices[last].summary.number).first_day
  spec is_settled = histories[last].signup.since <= day < unsettled_from
  claim histories[last].signup.since <= unsettled_from
  claim invoices.sum(invoice => invoice.times_charged(day, terms))
    == Int(is_settled and terms.is_like(histories[last].terms_on(day)))
      + times(invoices[last].lines, :advance, day, terms)

  // After an ending, only days of service stand charged. A return starts no sooner than the final
  // invoice's date (src/main.stet), so no day is paid for twice.
  claim if invoices[last].summary.final and terms is not :canceled {
    invoices.sum(invoice => invoice.times_charged(day, terms)) == Int(
      histories[last].signup.since <= day < invoices[last].summary.date
        and terms.is_like(histories[last].terms_on(day))
    )
  }

  if last > 0 {
    each_day_stands_charged_once(histories[..last], invoices[..last], day, terms)
    next_invoice_settles_the_last(
      histories[last - 1],
      invoices.get(last - 2),
      invoices[last - 1],
      histories[last],
      invoices[last],
      day,
      terms,
    )
  }
}

proof fn next_invoice_settles_the_last(
  before: History,
  earlier: Invoice?,
  last: Invoice,
  history: History,
  issued: Invoice,
  day: Date,
  terms: Terms,
) {
  require next(before, earlier) returns _ and last == next(before, earlier)
  require next(history, last) returns _ and issued == next(history, last)
  require history.signup.since == before.signup.since
  require history.earlier.invoices == before.earlier.invoices and not last.summary.final

  spec renewal = history.month(issued.summary.number).first_day
  claim last.summary.date < renewal
  claim times(last.lines, :advance, day, terms)
      - times(issued.lines, :credit, day, terms)
      + times(issued.lines, :correction, day, terms)
    == Int(last.summary.date <= day < renewal and terms.is_like(history.terms_on(day)))

  spec ended = history.month(last.summary.number)
  prove ended.has(day) == (last.summary.date <= day < renewal)
  if ended.has(day) {
    settled_day_stands_once(issued.lines, last.lines, day, history.terms_on(day), terms)
  } else {
    prove every line in last.lines { not (line.kind is :advance and line.covers(day)) }
    prove every line in issued.lines { line.kind is :advance or not line.covers(day) }
  }
}

proof fn settled_day_stands_once(
  lines: [Line],
  billed: [Line],
  day: Date,
  used: Terms,
  terms: Terms,
) {
  require settles(lines, billed, day, used)
  claim times(billed, :advance, day, terms)
      - times(lines, :credit, day, terms)
      + times(lines, :correction, day, terms)
    == Int(terms.is_like(used))

  if billed.first_where(line => line.kind is :advance and line.covers(day)) is some(was) {
    // The credit has the terms that were billed, and so cancels them.
    times_on_same_terms(billed, :advance, day, was.terms, terms)
    times_on_same_terms(lines, :credit, day, was.terms, terms)

    // That leaves the correction's.
    times_on_same_terms(lines, :correction, day, used, terms)
  }
}

proof fn times_on_same_terms(lines: [Line], kind: Kind, day: Date, shared: Terms, terms: Terms) {
  require has_like_terms(lines, kind, day, shared)
  claim times(lines, kind, day, terms)
    == if terms.is_like(shared) { covering(lines, kind, day) } else { 0 }
}
