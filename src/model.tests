// A plain model of the billing rules, written from SPEC.md and README.md. It keeps no history,
// lives through one day at a time, and calls none of the program's code. Plans are numbered from 1.
import time { Date }

pub data ModelPrice { plan: Int, starts_on: Date, cents: Int, spares_before: Date? }
pub data ModelCoupon { percent: Int, cents: Int, last_day: Date }

// What a day turned out to be. `plan` is none if it was paused.
pub data ModelDay { date: Date, plan: Int?, cents: Int }

pub data Model {
  started_on: Date,
  today: Date,
  month: Int = 1,
  plan: Int,
  since: Date,
  waiting_plan: Int? = none,
  list_cents: List<Int> = [0, 3100, 6200, 9300],
  kept_cents: Int? = none,
  prices: List<ModelPrice> = [],
  pauses: List<(Date, Date)> = [],
  coupons: List<ModelCoupon> = [],
  past: List<ModelDay> = [],
}

pub fn Model.in_days(self, days: Int) -> Date {
  @today.plus_days(days) else panic("it's near 2027")
}

pub fn Model.month_start(self, number: Int) -> Date {
  @started_on.plus_months(number - 1) else panic("it's near 2027")
}

fn Model.switch_to(edit self, plan: Int) {
  @plan = plan
  @since = @today
  @kept_cents = none
  @waiting_plan = none
}

// These three return whether the request is accepted.
pub fn Model.choose(edit self, plan: Int) -> Bool {
  if plan == (@waiting_plan else @plan) { return false }
  if plan > @plan {
    @switch_to(plan)
  } else {
    @waiting_plan = if plan < @plan { plan } else { none }
  }

  true
}

pub fn Model.resume(edit self) -> Bool {
  today = @today
  was_paused = @pauses.any(pause => pause.1 >= today)
  @pauses.clear()
  was_paused
}

pub fn Model.publish(edit self, price: ModelPrice) -> Bool {
  if @prices.any(other => other.plan == price.plan and other.starts_on == price.starts_on) {
    return false
  }

  @prices.push(price)
  true
}

fn Model.monthly_cents(self) -> Int {
  listed = @list_cents[@plan]
  price = min(listed, @kept_cents else listed)
  var lowest = price
  for coupon in @coupons {
    if @today > coupon.last_day { continue }
    lowest = min(lowest, max(0, price - coupon.cents - (2 * price * coupon.percent + 100) / 200))
  }

  lowest
}

pub fn Model.end_day(edit self) {
  is_paused = @pauses.any(pause => pause.0 <= @today <= pause.1)
  monthly = if is_paused { 0 } else { @monthly_cents() }
  size = time.days_between(@month_start(@month), @month_start(@month + 1))
  gone = time.days_between(@month_start(@month), @today)
  cents = monthly * (gone + 1) / size - monthly * gone / size
  @past.push(ModelDay { date: @today, plan: if is_paused { none } else { @plan }, cents })

  @today = @in_days(1)
  if @today == @month_start(@month + 1) {
    @month += 1
    if @waiting_plan is some(plan) { @switch_to(plan) }
  }

  for price in copy @prices {
    if price.starts_on != @today { continue }
    is_spared = price.plan == @plan and price.spares_before is some(cutoff) and @since < cutoff
    if is_spared and @kept_cents is none { @kept_cents = @list_cents[@plan] }
    @list_cents[price.plan] = price.cents
  }
}
