// Publishing and redeeming coupons.
import server/scenarios { day, move_clock }
import ../main { with_server }
import ./steps {
  add_coupons, add_customer, add_plan, add_plans, admin, half_off, issued, line_cents, problem,
  redeem, skip_to, subscribe, subscriber,
}

with main

test "only staff publish and list coupons" {
  with_server(() => {
    ann = add_customer("ann")
    expect ann.post("/coupons", half_off).status() == 403 and ann.get("/coupons").status() == 403
    for (body, status) in [
      (half_off, 201),
      (half_off.replace("half", "HALF")[..], 409),
      (`{"code":"A","off":{"percent":101},"last_day":"2027-04-10"}`, 400),
      (`{"code":"A B","off":{"cents":100},"last_day":"2027-04-10"}`, 400),
      (`{"code":"A","off":{"cents":100},"last_day":"2027-02-28"}`, 400),
      (`{"code":"A","off":{"cents":100},"first_day":"2027-02-28","last_day":"2027-04-10"}`, 400),
    ] {
      expect admin().post("/coupons", body).status() == status
    }

    expect admin().get("/coupons").json_at("items")
      == `[{"id":1,"code":"HALF","off":{"percent":50},"first_day":"2027-03-01","last_day":"2027-04-10"}]`
  })
}

test "a coupon counts from the day it's redeemed, and cuts the month when it expires" {
  with_server(() => {
    add_plans()
    _ = admin().post("/coupons", half_off)
    ann = subscriber("ann", 1)
    skip_to("03-11")
    expect redeem(ann, "nope").status() == 404
    expect redeem(ann, "Half").status() == 201 and redeem(ann, "HALF").contains("coupon_used")

    preview = ann.get("/subscriptions/2/preview")
    expect line_cents(preview) == [-2100, 1050, 516, 2067]
    expect preview.text_at("lines.3.reasons.0") == "coupon_ended"
  })
}

test "a coupon that's given at signup is on the first invoice, unless it has expired" {
  with_server(() => {
    add_plans()
    _ = admin().post("/coupons", half_off)
    (ann, bo) = (add_customer("ann"), add_customer("bo"))
    expect subscribe(ann, 1, "half").status() == 201
    expect line_cents(issued(1)) == [1550]
    expect line_cents(ann.get("/subscriptions/2/preview")) == [516, 2067]

    skip_to("04-11")
    expect subscribe(bo, 1, "half").contains("coupon_expired")
    expect bo.get("/subscriptions/3/invoices").status() == 404
  })
}

test "a percentage is rounded to the nearest cent, and a half goes to the customer" {
  with_server(() => {
    _ = add_plan("Odd", 1, 1005)
    add_coupons()
    _ = subscriber("ann", 1, "TEN")
    first = issued(1)
    expect first.int_at("lines.size") == 1 and first.int_at("lines.0.terms.discount_cents") == 101
    expect first.int_at("total_cents") == 904
  })
}

test "a new coupon or plan goes by the clock alone, even if that's behind" {
  with_server(() => {
    add_plans()
    add_coupons()
    ann = subscriber("ann", 1)
    skip_to("04-01")
    _ = issued(2)
    move_clock(-3 * day)

    late = admin().post("/coupons", `{"code":"LATE","off":{"percent":10},"last_day":"2027-03-30"}`)
    expect late.status() == 201 and late.text_at("first_day") == "2027-03-29"
    expect problem(redeem(ann, "LATE")) == "409 coupon_expired"
    expect add_plan("New", 4, 100).text_at("prices.0.starts_on") == "2027-03-29"
  })
}

test "a customer can't guess at codes for long" {
  with_server(() => {
    add_plans()
    ann = subscriber("ann", 1)
    for at in 0..199 { expect redeem(ann, "guess{at}").status() == 404 }
    expect redeem(ann, "another").status() == 429
  })
}
