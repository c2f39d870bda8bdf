// Compares invoices with the model, on histories that have so few amounts and plans, and such short
// waits, that prices repeat and coupons and pauses overlap. With no server, many can be tried.
// Their prices may spare after a cut, as those that an older build took still do.
import json
import time { Date }
import ./coupon { Coupon }
import ./history { History, Stay }
import ./invoice
import ./ledger { Ledger }
import ./model { Model, ModelCoupon, ModelLine, ModelPrice }
import ./pricing { Plan, Price }
import ./samples { by_staff, on, plan }

type OneOrTwo = Int where 1 <= it <= 2
type Soon = Int where 1 <= it <= 12
type Days = Int where 1 <= it <= 45
type Pick = Int where 0 <= it <= 3

type Step =
  | pass(Days)
  | choose(OneOrTwo)
  | pause(after: Soon, length: Days?)
  | resume
  | coupon(quarters_off: OneOrTwo, after: Soon?, length: Days)
  | move_coupon(Pick, days_left: Days)
  | price(plan: OneOrTwo, after: Days, dollars_a_day: OneOrTwo, spares: Bool)
  | withdraw
  | cancel(days_left: Days?)
  | reinstate

type Steps = List<Step> where 8 <= it.size <= 24

data Trial { model: Model, plans: List<Plan>, ledger: Ledger }

fn start() -> Trial {
  plans: List<Plan> = [plan(1, "Basic", 3100), plan(2, "Pro", 6200)]
  listed = plans.map(each => {
    ModelPrice { plan: each.id, starts_on: each.prices[0].starts_on, cents: each.prices[0].cents }
  })

  var model = Model { today: on("03-01"), listed }
  model.subscribe(1, [])
  past = history.sign_up(plans[0], model.today)
  Trial { model, plans, ledger: Ledger { history: past, latest: invoice.next(past, none) } }
}

// Gives the history each plan's latest prices, as loading it would.
fn reload(edit past: History, plans: [Plan]) {
  past.signup.plan = Frozen.of(plans[0])
  for edit change in past.changes {
    :change_plan(kind, stay) = change.effect else continue
    change.effect = :change_plan(kind, Stay { ..stay, plan: Frozen.of(plans[stay.plan.id - 1]) })
  }
}

// A customer who has left comes back as the step ends, so that there's always a next invoice.
fn Trial.come_back(edit self) {
  expect @ledger.latest.summary.final
  past = @ledger.history.sign_up_again(@plans[0], @model.today, @ledger.latest.summary.number)
  @ledger = Ledger { history: past, latest: invoice.next(past, none) }
}

// Moves the last day of one of the coupons that the customer has, if there are any.
fn Trial.move_coupon(edit self, pick: Int, last_day: Date) {
  held = copy @model.subscribers[0].coupons
  if held.is_empty() { return }
  picked = held[pick % held.size]
  if not @model.move_last_day(picked, last_day) { return }
  for edit change in @ledger.history.changes {
    if edit change.effect is :redeem(coupon) and coupon.code == picked.code {
      coupon.move_last_day(last_day, @model.today)
    }
  }
}

fn Trial.take_step(edit self, step: Step) {
  today = @model.today
  match step {
    :pass(days) => for _ in 0..days {
      @model.end_day()
      if @ledger.next_invoice_on() == some(@model.today) { @ledger.latest = @ledger.next_invoice() }
    }
    :choose(id) => if @model.subscribers[0].choose(id, today) {
      @ledger.history.choose_plan(@plans[id - 1], today, @ledger.renews_on())
    }
    :pause(after, length) => {
      (first, last) = (@model.in_days(after), length.map(days => @model.in_days(after + days - 1)))
      @model.subscribers[0].pauses.push((first, last))
      @ledger.history.pause(first, last, today)
    }
    :resume => if @model.subscribers[0].resume(today) { @ledger.history.resume(today) }
    :coupon(quarters_off, after, length) => {
      id = @ledger.history.change_count()
      (code, percent, delay) = ("C{id}", 25 * quarters_off, after else 0)
      (first_day, last_day) = (@model.in_days(delay), @model.in_days(delay + length - 1))
      @model.subscribers[0].coupons.push(ModelCoupon {
        code,
        percent,
        cents: 0,
        first_day,
        last_day,
      })

      @ledger.history.redeem(
        Coupon { id, code, off: :percent(percent), first_day, last_day },
        today,
      )
    }
    :move_coupon(pick, days_left) => @move_coupon(pick, @model.in_days(days_left - 1))
    :price(id, after, dollars_a_day, spares) => {
      (starts_on, cents) = (@model.in_days(after), 3100 * dollars_a_day)
      spares_before: Date? = if spares { starts_on } else { none }
      if not @model.add_price(ModelPrice { plan: id, starts_on, cents, spares_before }) { return }
      prices = @plans[id - 1].prices + [Price { starts_on, cents, spares_before }]
      @plans[id - 1].prices = prices.sorted_by(price => price.starts_on)
    }
    :withdraw => if @model.coming.pop() is some(gone) {
      @plans[gone.plan - 1].prices.retain(price => price.starts_on != gone.starts_on)
    }
    :cancel(days_left) => {
      last_day = days_left.map(days => @model.in_days(days - 1))
      expect @model.subscribers[0].cancel(true, last_day, today)
      @ledger.history.cancel(by_staff, last_day, today, @ledger.renews_on())
    }
    :reinstate => if @model.subscribers[0].reinstate(true, today) {
      @ledger.history.reinstate(by_staff, today)
    }
  }

  if @model.come_back(0, 1, none) { @come_back() }

  reload(edit @ledger.history, @plans)
}

test "each line of a busy history's invoices is the model's" (steps: Steps) {
  set_time_limit(5m)
  var trial = start()
  for step in steps {
    trial.take_step(step)
    lines = json.decode<List<ModelLine>>(json.encode(trial.ledger.next_invoice().lines))
    expect lines == trial.model.preview(0).lines
  }
}
