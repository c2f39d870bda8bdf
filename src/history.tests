import ./coupon { Discount }
import ./pricing { Price }
import ./samples { by_customer, by_staff, on, plan }

fn basic() -> Plan { plan(1, "Basic", 1000) }
fn top() -> Plan { plan(3, "Top", 9000) }

// Those who were on it before March keep paying $20.
fn pro() -> Plan {
  plan(2, "Pro", 2000, [Price { starts_on: on("03-01"), cents: 5000, spares_before: on("03-01") }])
}

fn History.cost_on(self, month_and_day: Str) -> Int { @terms_on(on(month_and_day)).monthly_cents() }

test "an upgrade starts at once, and cancels a waiting downgrade" {
  var history = sign_up(pro(), on("02-01"))
  history.choose_plan(basic(), on("03-05"), on("04-01"))
  expect history.cost_on("03-31") == 2000 and history.cost_on("04-01") == 1000

  history.choose_plan(top(), on("03-10"), on("04-01"))
  expect ["03-09", "03-10", "04-01"].map(day => history.cost_on(day)) == [2000, 9000, 9000]
}

test "an old price survives a canceled downgrade, but not a switch away and back" {
  var history = sign_up(pro(), on("02-01"))
  expect history.choose_plan(pro(), on("03-04"), on("04-01")) fails :same_plan
  history.choose_plan(basic(), on("03-05"), on("04-01"))
  expect history.choose_plan(basic(), on("03-05"), on("04-01")) fails :same_plan
  history.choose_plan(pro(), on("03-06"), on("04-01"))
  expect history.cost_on("04-01") == 2000

  history.choose_plan(top(), on("04-10"), on("05-01"))
  history.choose_plan(pro(), on("04-10"), on("05-01"))
  expect history.cost_on("04-30") == 9000 and history.cost_on("05-01") == 5000
}

test "a pause covers its first and last days, and can't start today" {
  var history = sign_up(basic(), on("03-01"))
  expect history.pause(on("03-05"), none, on("03-05")) fails :pause_too_early
  expect history.pause(on("03-07"), on("03-06"), on("03-05")) fails :pause_ends_first
  history.pause(on("03-06"), on("03-08"), on("03-05"))
  expect ["03-05", "03-06", "03-08", "03-09"].map(day => history.cost_on(day)) == [1000, 0, 0, 1000]
  expect history.resume(on("03-09")) fails :not_paused
}

test "pauses may overlap, and resuming ends them all" {
  var history = sign_up(basic(), on("03-01"))
  history.pause(on("03-10"), none, on("03-01"))
  history.pause(on("03-08"), on("03-12"), on("03-01"))
  history.pause(on("05-01"), on("05-31"), on("03-01"))
  expect ["03-07", "03-08", "03-13"].map(day => history.cost_on(day)) == [1000, 0, 0]

  history.resume(on("03-20"))
  expect ["03-19", "03-20", "05-10"].map(day => history.cost_on(day)) == [0, 1000, 1000]
  expect history.resume(on("03-20")) fails :not_paused
}

test "the last day that wasn't paused is found behind pauses that adjoin, in any order" {
  var history = sign_up(basic(), on("03-01"))
  history.pause(on("03-05"), none, on("03-01"))
  history.resume(on("03-09"))
  for (first, last) in [("04-01", "06-30"), ("03-10", "03-31"), ("06-15", "09-30")] {
    history.pause(on(first), on(last), on("03-09"))
  }

  expect ["03-09", "10-01", "10-02"].map(day => history.last_unpaused_before(on(day)))
    == ["03-04", "03-09", "10-01"].map(on)
}

fn offer(id: Int, off: Discount, first_day: Str, last_day: Str) -> Coupon {
  Coupon { id, code: "C{id}", off, first_day: on(first_day), last_day: on(last_day) }
}

test "a coupon counts from when it's redeemed until it expires, and only once" {
  var history = sign_up(basic(), on("03-01"))
  quarter = offer(1, :percent(25), "03-01", "03-20")
  expect history.redeem(quarter, on("03-21")) fails :coupon_expired
  history.redeem(quarter, on("03-05"))
  expect history.redeem(quarter, on("03-06")) fails :coupon_used
  expect ["03-04", "03-05", "03-20", "03-21"].map(day => history.cost_on(day))
    == [1000, 750, 750, 1000]
}

test "each day gets its best coupon, which never takes off more than the price" {
  var history = sign_up(basic(), on("03-01"))
  history.redeem(offer(1, :percent(25), "03-01", "03-31"), on("03-01"))
  history.redeem(offer(2, :cents(5000), "03-10", "03-12"), on("03-01"))
  history.redeem(offer(3, :cents(250), "03-01", "03-31"), on("03-01"))
  expect ["03-09", "03-10", "03-13"].map(day => history.cost_on(day)) == [750, 0, 750]
  expect history.terms_on(on("03-13")) is :active(deal) and deal.coupon == some("C1")
}

test "a downgrade isn't spared by a cutoff that passed while it waited" {
  rise = Price { starts_on: on("04-10"), cents: 1500, spares_before: on("03-20") }
  var history = sign_up(top(), on("03-01"))
  history.choose_plan(plan(1, "Basic", 1000, [rise]), on("03-05"), on("04-01"))
  expect history.cost_on("04-09") == 1000 and history.cost_on("04-10") == 1500
}

test "the days after the last are canceled, even if they're paused" {
  var history = sign_up(basic(), on("03-01"))
  history.pause(on("03-10"), none, on("03-01"))
  history.cancel(by_customer, none, on("03-05"), on("04-01"))
  expect history.terms_on(on("03-31")) is :paused and history.terms_on(on("04-01")) is :canceled

  expect history.cancel(by_staff, on("03-04"), on("03-05"), on("04-01")) fails :last_day_too_early
  history.cancel(by_staff, on("03-05"), on("03-05"), on("04-01"))
  expect history.cost_on("03-05") == 1000 and history.terms_on(on("03-06")) is :canceled
  expect history.reinstate(by_customer, on("03-05")) fails :canceled_by_staff
}

test "a cancellation that's called off costs no kept price, coupon, pause or waiting downgrade" {
  var history = sign_up(pro(), on("02-01"))
  history.redeem(offer(1, :percent(25), "03-01", "03-15"), on("03-01"))
  history.pause(on("03-20"), on("03-25"), on("03-01"))
  history.choose_plan(basic(), on("03-01"), on("04-01"))
  history.cancel(by_staff, on("03-10"), on("03-05"), on("04-01"))
  history.reinstate(by_staff, on("03-10"))
  expect ["03-15", "03-16", "03-20", "04-01"].map(day => history.cost_on(day))
    == [1500, 2000, 0, 1000]
  expect history.reinstate(by_staff, on("03-10")) fails :not_canceled
}
