// What a customer can read about their subscription, and staff about anyone's.
import error
import format { Flat }
import json { Json }
import sql { Row }
import time { Date }
import server/db { Page, Tx }
import server/http { MaybeStaff, Staff }
import server/owned
import server/verbs { Verbs }
import ./access { Books }
import ./changes { ChangeRow }
import ./current_day
import ./history { Pause }
import ./invoice { Invoice, Line, Summary }
import ./ledger
import ./subscriptions
import ./terms { Terms }

pub fn add_routes(edit router: http.Router<Text>) {
  router.read("GET /subscriptions", list_subscriptions)
  router.query("GET /subscriptions/:id", show_subscription)
  router.query("GET /subscriptions/:id/changes", list_changes)
  router.query("GET /subscriptions/:id/invoices", list_invoices)
  router.query("GET /subscriptions/:id/invoices/:number", show_invoice)
  router.query("GET /subscriptions/:id/preview", preview)
  router.read("GET /refunds", list_refunds)
}

type Paging = owned.Wanted<100>

// The books of a subscription that exists, and that this user may see.
fn found_books(edit tx: Tx, user: MaybeStaff<Text>, id: Int) -> Books {
  books = access.visible_books(user, id)
  _ = error.found(tx.one<Int>("select customer_id from {books.subscription}"))
  books
}

// ## Subscriptions

data Listed is Json, Row { id: Int, name: Text, started_on: Date, last_day: Date? }

fn list_subscriptions(staff: Staff<Text>, paging: Paging) -> Page<Listed> {
  rows: sql.Rows<Listed> = """
    select account.id, account.name, subscription.started_on, subscription.last_day
    from {access.subscriptions_for_staff(staff)}
    join {access.accounts_for_staff(staff)} on account.id = subscription.customer_id
    """
  db.page<Listed>(rows, "id", paging.page())
}

// `terms` are today's, and `downgrades_to` is the plan that's waiting for the renewal. One that has
// ended has the plan of its last day.
data SubscriptionView is Json {
  id: Int,
  started_on: Date,
  renews_on: Date?,
  last_day: Date?,
  plan_id: Int,
  on_plan_since: Date,
  keeps_old_price: Bool,
  terms: Terms,
  downgrades_to: Int?,
  pauses: List<Pause>,
}

fn show_subscription(user: MaybeStaff<Text>, edit tx: Tx, id: Int) -> SubscriptionView {
  found = error.found(ledger.load(edit tx, access.visible_books(user, id)))
  today = current_day.for_ledger(found, current_day.by_clock())
  last_day = found.history.last_day()
  is_running = not found.has_ended(today)
  will_renew = is_running and not found.has_ended(found.renews_on())
  stay = found.history.stay_on(min(today, last_day else today))
  next_plan = found.history.stay_on(max(today, found.renews_on())).plan
  SubscriptionView {
    id,
    started_on: found.history.signup.since,
    renews_on: if will_renew { found.renews_on() } else { none },
    last_day,
    plan_id: stay.plan.id,
    on_plan_since: stay.since,
    keeps_old_price: is_running
      and stay.plan.price_for(stay.since, today).cents < stay.plan.list_price(today).cents,
    terms: found.history.terms_on(today),
    downgrades_to: if is_running and next_plan.id != stay.plan.id { next_plan.id } else { none },
    pauses: if is_running { found.history.pauses_ahead(today) } else { [] },
  }
}

fn list_changes(user: MaybeStaff<Text>, edit tx: Tx, id: Int, paging: Paging) -> Page<ChangeRow> {
  books = found_books(edit tx, user, id)
  tx.page<ChangeRow>(books.changes, "number desc", paging.page())
}

// ## Invoices

data InvoiceView is Json { summary: Flat<Summary>, lines: List<Line> }

fn view(take shown: Invoice) -> InvoiceView {
  InvoiceView { summary: Flat(shown.summary), lines: shown.lines }
}

fn list_invoices(user: MaybeStaff<Text>, edit tx: Tx, id: Int, paging: Paging) -> Page<Summary> {
  books = found_books(edit tx, user, id)
  tx.page<Summary>(books.invoices, "number desc", paging.page())
}

fn show_invoice(user: MaybeStaff<Text>, edit tx: Tx, id: Int, number: Int) -> InvoiceView {
  books = access.visible_books(user, id)
  summary = error.found(tx.one<Summary>("select * from {books.invoices} where number = {number}"))
  view(ledger.with_lines(edit tx, books, summary))
}

fn preview(user: MaybeStaff<Text>, edit tx: Tx, id: Int) -> InvoiceView {
  claim if succeeds {
    any ledger.load(_, _) returned some(found) {
      result.summary.value == found.next_invoice().summary
        and result.lines == found.next_invoice().lines
    }
  }

  current = error.found(ledger.load(edit tx, access.visible_books(user, id)))
  today = current_day.for_ledger(current, current_day.by_clock())
  if current.has_ended(today) { fail subscriptions.ended() }
  view(current.next_invoice())
}

// ## Refunds

data Refund is Json, Row { subscription_id: Int, number: Int, date: Date, refund_cents: Int }

// A customer has at least a day of service between two endings, so no two refunds tie.
fn list_refunds(staff: Staff<Text>, paging: Paging) -> Page<Refund> {
  rows: sql.Rows<Refund> = """
    select customer_id as subscription_id, number, date, refund_cents
    from {access.invoices_for_staff(staff)} where refund_cents > 0
    """
  db.page<Refund>(rows, "date desc, subscription_id desc", paging.page())
}
