import ./coupon { Coupon }
import ./samples { active, on, plan }
import ./terms { Deal }

fn discounted(tier: Int, code: Str) -> Terms {
  :active(Deal {
    plan: "Pro",
    tier,
    priced_on: on("01-01"),
    price_cents: 620_000,
    coupon: code,
    discount_cents: 310_000,
  })
}

// The reasons on a day, for a customer whose coupon A lasts until 03-10.
fn why(before: Terms, after: Terms, day: Str = "03-11") -> List<Reason> {
  (first_day, last_day) = (on("03-01"), on("03-10"))
  var past = history.sign_up(plan(2, "Pro", 620_000), first_day)
  past.redeem(Coupon { id: 1, code: "A", off: :percent(50), first_day, last_day }, first_day)
  reasons(before, after, past, on(day))
}

test "each kind of change has its reason" {
  (basic, pro) = (active(1, "Basic", 3100), active(2, "Pro", 620_000))
  expect why(basic, pro) == [:upgrade] and why(pro, basic) == [:downgrade]
  expect why(basic, :paused) == [:paused] and why(:paused, pro) == [:resumed]
  expect why(:paused, :canceled) == [:canceled] and why(:canceled, :paused) == [:reinstated]
  expect why(basic, active(1, "Basic", 4000)) == [:price_change]
  expect why(discounted(2, "A"), pro) == [:coupon_ended]
  expect why(basic, discounted(2, "A")) == [:upgrade, :coupon_started]
  expect why(discounted(2, "A"), discounted(2, "B")) == [:coupon_ended, :coupon_started]
  expect why(discounted(2, "A"), discounted(2, "B"), "03-10") == [:coupon_replaced]
}

test "an explanation has all that's needed to check the amount" {
  march = calendar.month(on("03-01"), 1)
  stretch = Stretch { from: 10, to: 31, terms: discounted(2, "HALF"), cents: 210_000 }
  expect explain("Charge", march, stretch, [:upgrade, :coupon_started])
    == "Charge of $2,100.00 for Pro, 2027-03-11 to 2027-03-31: 21 of 31 days at $3,100.00 a month"
      + " ($6,200.00 less $3,100.00 with coupon HALF). Reason: upgrade, coupon started."
  expect explain("Charge", march, Stretch { from: 0, to: 1, terms: :paused, cents: 0 }, [:paused])
    == "Charge of $0.00 for a pause, 2027-03-01 to 2027-03-01: 1 of 31 days at no charge. Reason: paused."
}
