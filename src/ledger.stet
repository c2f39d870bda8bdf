// Loads and saves one customer's history and invoices.
import json
import sql { Row }
import time { Date }
import server/auth { Owner }
import server/db { Tx }
import ./access { Books }
import ./catalog
import ./changes { ChangeRow }
import ./explanation { Reason }
import ./history { Earlier, History }
import ./invoice { Invoice, Kind, Line, Summary }
import ./pricing_lock
import ./proration { MonthSize }
import ./terms { Terms }

// All that the next invoice depends on.
pub data Ledger { history: History, latest: Invoice }

// The day after the open month, whether or not service lasts that long.
pub fn Ledger.renews_on(self) -> Date { @history.month(@latest.summary.number).renewal() }

// That's the renewal, or the day after the last if that's sooner. None follows a final invoice.
pub fn Ledger.next_invoice_on(self) -> Date? {
  if @latest.summary.final { none } else { invoice.date_for(@history, @renews_on()) }
}

// It has once its last day is over, even if the job hasn't issued the final invoice yet.
pub fn Ledger.has_ended(self, today: Date) -> Bool {
  @latest.summary.final or @history.has_ended(today)
}

// When the job next has work to do.
fn Ledger.due_at(self) -> Moment? { @next_invoice_on().map(day => day.start_of_day()) }

// This is both the preview, and the invoice that's issued when its day comes. If the job is late,
// it still comes before any move of a coupon's last day that has been made since then.
pub fn Ledger.next_invoice(self) -> Invoice uses nothing {
  require not @latest.summary.final
  claim if @next_invoice_on() returns day { day == some(result.summary.date) }
  claim if @renews_on() returns renewal { result.summary.final == @history.has_ended(renewal) }
  claim result == invoice.next(@history.with_coupons_as_of(result.summary.date), @latest)

  date = invoice.date_for(@history, @renews_on())
  invoice.next(@history.with_coupons_as_of(date), @latest)
}

data SubscriptionRow is Row {
  first_plan_id: Int,
  started_on: Date,
  invoices_before: Size,
  changes_before: Size,
}

// This is none if there's no subscription in these books.
pub fn load(edit tx: Tx, books: Books) -> Ledger? {
  row = try tx.one<SubscriptionRow>("select * from {books.subscription}")
  plan = catalog.find_plan(edit tx, row.first_plan_id) else panic("a foreign key keeps the plan")
  summary = tx.one<Summary>("select * from {books.invoices} order by number desc limit 1")
    else panic("a subscription is added with its first invoice")

  Ledger {
    history: History {
      ..history.sign_up(plan, row.started_on),
      changes: changes.load(edit tx, books, after: row.changes_before),
      earlier: Earlier {
        invoices: row.invoices_before,
        changes: row.changes_before,
        coupon_ids: changes.redeemed_ids(edit tx, books, up_to: row.changes_before),
      },
    },
    latest: with_lines(edit tx, books, summary),
  }
}

// Loads a ledger in order to add to it. The customer's other writes wait until this transaction
// ends. So does any change to a price or a coupon, even if there's no ledger yet.
pub fn lock_and_load(edit tx: Tx, customer: Owner) -> Ledger? {
  claim if succeeds and result is not none { last load returned found and found == result }
  claim before load(_, _) { pricing_lock.take_shared called }

  locked = tx.one<Int>("select customer_id from {access.subscription_of(customer)} for update")
  pricing_lock.take_shared(edit tx)
  if locked is none { return none }
  load(edit tx, access.books_of(customer))
}

// ## Signups

pub data AlreadySubscribed {}

// Saves a customer's first signup, with its invoice. There was no row to lock, so another signup of
// theirs may have got in first.
pub fn open(edit tx: Tx, customer: Owner, history: History) -> Ledger {
  claim before save_invoice(_, _, issued) { issued == invoice.next(history, none) }

  ledger = Ledger { history, latest: invoice.next(history, none) }
  _ = tx.execute_one<Int>("""
    insert into {access.subscription_of(customer)} (first_plan_id, started_on, renews_at)
    values ({history.signup.plan.id}, {history.signup.since}, {ledger.due_at()})
    on conflict (customer_id) do nothing returning customer_id
    """)
    else fail AlreadySubscribed {}

  ledger.save_signup(edit tx, customer)
  ledger
}

// Saves the signup of a customer who has had their final invoice, with the one that follows it.
pub fn reopen(edit tx: Tx, customer: Owner, history: History) -> Ledger {
  claim before save_invoice(_, _, issued) { issued == invoice.next(history, none) }

  ledger = Ledger { history, latest: invoice.next(history, none) }
  (plan_id, started_on, earlier) = (history.signup.plan.id, history.signup.since, history.earlier)
  tx.must_change("""
    update {access.subscription_of(customer)}
    set first_plan_id = {plan_id}, started_on = {started_on}, renews_at = {ledger.due_at()},
      last_day = null, invoices_before = {earlier.invoices}, changes_before = {earlier.changes}
    """)

  ledger.save_signup(edit tx, customer)
  ledger
}

// Saves any coupon that was given at the signup, and the first invoice since it.
fn Ledger.save_signup(self, edit tx: Tx, customer: Owner) {
  for at, change in @history.changes {
    number = @history.earlier.changes + at + 1
    tx.insert(access.changes_of(customer), changes.to_row(number, change))
  }

  save_invoice(edit tx, customer, @latest)
}

// ## Changes

// Saves the change that a request has just added to the history.
pub fn Ledger.save_last_change(self, edit tx: Tx, customer: Owner) -> ChangeRow {
  change = @history.changes.last() else panic("a request that succeeds adds a change")
  row = changes.to_row(@history.change_count(), change)
  tx.insert(access.changes_of(customer), row)
  if change.effect is :cancel(_) | :reinstate(_) { @save_schedule(edit tx, customer) }
  row
}

fn Ledger.save_schedule(self, edit tx: Tx, customer: Owner) {
  last_day = @history.last_day()
  tx.must_change(
    "update {access.subscription_of(customer)} set renews_at = {@due_at()}, last_day = {last_day}"
  )
}

// ## Invoices

fn Ledger.is_due(self, today: Date) -> Bool { @next_invoice_on() is some(day) and day <= today }

// Issues every invoice that's due by `today`. That's more than one only after a long outage.
pub fn Ledger.catch_up(edit self, edit tx: Tx, customer: Owner, today: Date) {
  claim @history == old @history

  // A subscription that has ended gets its final invoice. Any other is billed up to a later day.
  claim if succeeds { @latest.summary.final == (old self).has_ended(today) }
  claim if succeeds and not @latest.summary.final { today < @renews_on() }

  // None is issued before its day.
  claim before save_invoice(_, _, issued) { issued.summary.date <= today }
  claim if old @latest.summary.date <= today { @latest.summary.date <= today }

  // The first is the preview, and each of the others follows the one before it. None follows a
  // final one.
  claim before save_invoice(_, _, issued) {
    if save_invoice called {
      last save_invoice(_, _, previous) returned _
        and not previous.summary.final
        and issued == Ledger { history: old @history, latest: previous }.next_invoice()
    } else {
      not (old self).latest.summary.final and issued == (old self).next_invoice()
    }
  }

  if not @is_due(today) { return }
  while @is_due(today) {
    // Issuing a final invoice only records an ending that has already happened.
    invariant @history == old @history and @has_ended(today) == (old self).has_ended(today)
    invariant if save_invoice called {
      last save_invoice(_, _, previous) returned _ and previous == @latest
    } else {
      self == old self
    }

    @latest = @next_invoice()
    save_invoice(edit tx, customer, @latest)
  }

  @save_schedule(edit tx, customer)
}

data InvoiceRow is Row { summary: Summary, line_count: Int }

data LineRow is Row {
  invoice_number: Int,
  position: Int,
  kind: Kind,
  first_day: Date,
  last_day: Date,
  days_in_month: MonthSize,
  terms: json.AsText<Terms>,
  cents: Int,
  reasons: List<Reason>,
  explanation: Text,
}

pub fn with_lines(edit tx: Tx, books: Books, summary: Summary) -> Invoice {
  rows = tx.all<LineRow>(
    "select * from {books.lines} where invoice_number = {summary.number} order by position"
  )

  lines = rows.map(row => Line {
    kind: row.kind,
    first_day: row.first_day,
    last_day: row.last_day,
    days_in_month: row.days_in_month,
    terms: row.terms.value,
    cents: row.cents,
    reasons: row.reasons,
    explanation: row.explanation,
  })

  Invoice { summary, lines }
}

fn save_invoice(edit tx: Tx, customer: Owner, issued: Invoice) {
  var rows = List<LineRow>()
  for position, line in issued.lines {
    rows.push(LineRow {
      invoice_number: issued.summary.number,
      position,
      kind: line.kind,
      first_day: line.first_day,
      last_day: line.last_day,
      days_in_month: line.days_in_month,
      terms: json.AsText(line.terms),
      cents: line.cents,
      reasons: line.reasons,
      explanation: line.explanation,
    })
  }

  tx.insert(access.invoices_of(customer), InvoiceRow {
    summary: issued.summary,
    line_count: rows.size,
  })

  _ = tx.insert_all(access.lines_of(customer), rows)
}
