// Adds up what a customer pays over all of the invoices since a signup.
part of invoice

spec fn Invoice.paid_cents(self) -> Int { @summary.due_cents - (@summary.refund_cents else 0) }

// What has been paid by the time of this invoice, and not used yet.
spec fn Invoice.prepaid_cents(self) -> Int {
  cents_of(@lines, :advance) + @summary.credit_carried_cents
}

// Once a subscription has ended, all that was due less all that was refunded is what its days cost.
// Each invoice is made from the history as it was then. `months` has the terms of each month's
// days, as they were when it was settled.
pub proof fn payments_are_the_cost_of_service(
  histories: [History],
  invoices: [Invoice],
  months: [List<Terms>],
) {
  require histories.size == invoices.size, invoices.size == months.size + 1
  require every at, invoice in invoices {
    next(histories[at], invoices.get(at - 1)) returns _
      and invoice == next(histories[at], invoices.get(at - 1))
  }

  require every at, days in months {
    history = histories[at + 1]
    history.terms_in(history.month(invoices[at].summary.number)) returns _
      and days == history.terms_in(history.month(invoices[at].summary.number))
  }

  spec last = months.size
  spec paid = invoices.sum(invoice => invoice.paid_cents())
  spec cost = months.sum(days => month_cents(days))
  claim paid == cost + invoices[last].prepaid_cents()
  claim if invoices[last].summary.final { paid == cost }

  if last > 0 {
    payments_are_the_cost_of_service(histories[..last], invoices[..last], months[..last - 1])
  }
}
