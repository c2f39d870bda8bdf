// The routes by which a customer subscribes and asks for changes, and by which they or staff
// cancel. A subscription has the id of its customer's account.
import error
import json { Json }
import time { Date }
import server/auth { Owner }
import server/db { Tx }
import server/http { Created }
import server/verbs { Verbs }
import ./access { Customer, CustomerOrStaff }
import ./catalog
import ./changes { ChangeRow }
import ./coupon { Coupon }
import ./coupons { Code }
import ./current_day
import ./history { History, Refusal }
import ./ledger { Ledger }
import ./pricing { Plan }
import ./pricing_lock

pub fn add_routes(edit router: http.Router<Text>) {
  router.change("POST /subscriptions", subscribe)
  router.change("POST /subscriptions/:id/plan", choose_plan)
  router.change("POST /subscriptions/:id/pause", pause)
  router.change("POST /subscriptions/:id/resume", resume)
  router.change("POST /subscriptions/:id/coupons", redeem)
  router.change("POST /subscriptions/:id/cancel", cancel)
  router.change("POST /subscriptions/:id/reinstate", reinstate)
}

fn offered_plan(edit tx: Tx, id: Int) -> Plan {
  catalog.find_plan(edit tx, id) else fail error.not_found("There's no such plan.")
}

fn refused(refusal: Refusal) -> error.Error {
  match refusal {
    :same_plan =>
      error.conflict("That's your plan already, or will be at renewal.", code: "same_plan")
    :pause_too_early => error.bad_request("A pause has to start after today.", code: "too_early")
    :pause_ends_first => error.bad_request("last_day can't be before first_day.", code: "bad_days")
    :not_paused => error.conflict("No pause is running or still to come.", code: "not_paused")
    :coupon_expired => error.conflict("That coupon has expired.", code: "coupon_expired")
    :coupon_used => error.conflict("You've redeemed that coupon already.", code: "coupon_used")
    :last_day_is_for_staff => error.forbidden("Only staff can choose the last day.")
    :last_day_too_early => error.bad_request("last_day can't be before today.", code: "too_early")
    :already_canceled =>
      error.conflict("A cancellation is waiting already.", code: "already_canceled")
    :not_canceled => error.conflict("No cancellation is waiting.", code: "not_canceled")
    :canceled_by_staff => error.forbidden("Only staff can call off a cancellation by staff.")
  }
}

// ## Signing up and coming back

data Signup is Json { plan_id: Int, coupon: Code? = none }
data Subscribed is Json { id: Int, started_on: Date, renews_on: Date }

fn subscribe(caller: Customer, edit tx: Tx, signup: Signup) -> Created<Subscribed> {
  // The first invoice takes its turn with staff, as any other does.
  claim before catalog.find_plans(_, _) { pricing_lock.take_shared called }
  claim before coupons.find_by_code(_, _) { pricing_lock.take_shared called }

  clock_day = current_day.by_clock()
  found = ledger.lock_and_load(edit tx, caller.owner)
  plan = offered_plan(edit tx, signup.plan_id)
  coupon = if signup.coupon is some(code) {
    some(coupons.find_by_code(edit tx, code))
  } else {
    none
  }

  // This is refused first, even if the customer is still subscribed.
  if coupon is some(given) and given.has_expired(clock_day) { fail refused(:coupon_expired) }

  opened = match take found {
    none => sign_up(edit tx, caller.owner, plan, coupon, clock_day)
    some(current) => come_back(edit tx, caller.owner, current, plan, coupon, clock_day)
  }

  started_on = opened.history.signup.since
  Created(Subscribed { id: caller.id, started_on, renews_on: opened.renews_on() })
}

fn sign_up(edit tx: Tx, customer: Owner, plan: Plan, coupon: Coupon?, today: Date) -> Ledger {
  var new = history.sign_up(plan, today)
  redeem_at_signup(edit new, coupon)
  ledger.open(edit tx, customer, new) catch ledger.AlreadySubscribed(_) {
    fail already_subscribed()
  }
}

fn come_back(
  edit tx: Tx,
  customer: Owner,
  take current: Ledger,
  plan: Plan,
  coupon: Coupon?,
  clock_day: Date,
) -> Ledger {
  today = current_day.for_ledger(current, clock_day)
  if not current.has_ended(today) { fail already_subscribed() }

  // If the job is late, the final invoice still comes first.
  current.catch_up(edit tx, customer, today)

  var new = current.history.sign_up_again(plan, today, invoices: current.latest.summary.number)
  redeem_at_signup(edit new, coupon)
  ledger.reopen(edit tx, customer, new)
}

fn redeem_at_signup(edit new: History, coupon: Coupon?) {
  if coupon is some(given) {
    new.redeem(given, new.signup.since) catch refusal { fail refused(refusal) }
  }
}

fn already_subscribed() -> error.Error {
  error.conflict("You have a subscription already.", code: "already_subscribed")
}

// ## Changes

// This keeps a history, which is read for every invoice, to a sensible size. A resume, a lower
// plan and a cancellation are exempt, so that it traps nobody, and so are staff. A customer can't
// repeat those forever without a change that isn't exempt.
const max_changes_a_month = 100

// The answer to a change or a preview, once the last day is over.
pub fn ended() -> error.Error { error.conflict("The subscription has ended.", code: "ended") }

fn never_exempt(_: History, _: Date) -> Bool { false }

// Every change goes through here. `ask` is given the history, today and the next renewal.
// `is_exempt` is given the history and that renewal, and says whether it may go over the limit.
fn request(
  edit tx: Tx,
  customer: Owner,
  ask: fn(edit History, Date, Date) fails Refusal,
  is_exempt: fn(History, Date) -> Bool = never_exempt,
) -> Created<ChangeRow> {
  var current = error.found(ledger.lock_and_load(edit tx, customer))
  today = current_day.for_ledger(current, current_day.by_clock())
  if current.has_ended(today) { fail ended() }

  // If the job is late, the invoice that it owes still comes before this change.
  current.catch_up(edit tx, customer, today)

  renewal = current.renews_on()
  this_month =
    current.history.changes.count(change => change.requested_on >= current.latest.summary.date)
  if this_month >= max_changes_a_month and not is_exempt(current.history, renewal) {
    fail error.conflict("That's too many changes for one billing month.", code: "too_many_changes")
  }

  ask(edit current.history, today, renewal) catch refusal { fail refused(refusal) }
  Created(current.save_last_change(edit tx, customer))
}

// Reads a body that may be left out, since it needs no field. Like any other, it's refused if it
// has a field that `T` doesn't.
//
// Both parameters are the request's one body. An empty one isn't JSON, so `fields` would refuse it,
// and only the bytes can show that it's empty. Both wait to be read, so that a 404 comes first.
fn read_if_sent<T: http.Input>(body: http.Later<http.Body>, fields: http.Later<T>) -> T? {
  if body.read().bytes.is_empty() { none } else { fields.read() }
}

data NoFields is Json {}

data PlanChoice is Json { plan_id: Int }

fn choose_plan(caller: Customer, edit tx: Tx, id: Int, choice: PlanChoice) -> Created<ChangeRow> {
  customer = caller.as_subscriber(id)
  plan = offered_plan(edit tx, choice.plan_id)
  request(
    edit tx,
    customer,
    (past, today, renewal) => past.choose_plan(plan, today, renewal),
    is_exempt: (past, renewal) => plan.tier < past.stay_on(renewal).plan.tier,
  )
}

data NewPause is Json { first_day: Date, last_day: Date? = none }

fn pause(caller: Customer, edit tx: Tx, id: Int, new: NewPause) -> Created<ChangeRow> {
  customer = caller.as_subscriber(id)
  request(edit tx, customer, (past, today, _) => past.pause(new.first_day, new.last_day, today))
}

fn resume(
  caller: Customer,
  edit tx: Tx,
  id: Int,
  body: http.Later<http.Body>,
  fields: http.Later<NoFields>,
) -> Created<ChangeRow> {
  customer = caller.as_subscriber(id)
  _ = read_if_sent(body, fields)
  request(edit tx, customer, (past, today, _) => past.resume(today), is_exempt: (_, _) => true)
}

data Redemption is Json { code: Code }

fn redeem(caller: Customer, edit tx: Tx, id: Int, wanted: Redemption) -> Created<ChangeRow> {
  customer = caller.as_subscriber(id)
  coupon = coupons.find_by_code(edit tx, wanted.code)
  request(edit tx, customer, (past, today, _) => past.redeem(coupon, today))
}

data NewCancellation is Json { last_day: Date? = none }

fn cancel(
  caller: CustomerOrStaff,
  edit tx: Tx,
  id: Int,
  body: http.Later<http.Body>,
  new: http.Later<NewCancellation>,
) -> Created<ChangeRow> {
  customer = caller.for_subscriber(id)
  last_day = read_if_sent(body, new)?.last_day
  request(
    edit tx,
    customer,
    (past, today, renewal) => past.cancel(caller.asker(), last_day, today, renewal),
    is_exempt: (_, _) => true,
  )
}

fn reinstate(
  caller: CustomerOrStaff,
  edit tx: Tx,
  id: Int,
  body: http.Later<http.Body>,
  fields: http.Later<NoFields>,
) -> Created<ChangeRow> {
  customer = caller.for_subscriber(id)
  _ = read_if_sent(body, fields)
  asker = caller.asker()
  request(
    edit tx,
    customer,
    (past, today, _) => past.reinstate(asker, today),
    is_exempt: (_, _) => asker.is_staff,
  )
}
