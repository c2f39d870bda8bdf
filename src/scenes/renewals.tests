// Signing up, and the invoices that follow.
import server/scenarios { move_clock, wait }
import ../main { with_server }
import ../samples { on }
import ./steps {
  add_coupons, add_customer, add_plans, admin, choose, issued, problem, publish_price, restart_at,
  skip_to, subscribe, subscriber,
}

with main

test "a customer subscribes once, and is billed for the first month at once" {
  with_server(() => {
    add_plans()
    ann = add_customer("ann")
    expect ann.get("/subscriptions/2/invoices").status() == 404
    expect subscribe(admin(), 1).status() == 403
    expect subscribe(ann, 9).status() == 404
    expect subscribe(ann, 1).body == `{"id":2,"started_on":"2027-03-01","renews_on":"2027-04-01"}`
    expect subscribe(ann, 2).status() == 409

    expect ann.get("/subscriptions/2/invoices").int_at("items.size") == 1
    expect ann.get("/subscriptions/2/invoices/2").status() == 404
    first = ann.get("/subscriptions/2/invoices/1")
    expect first.int_at("due_cents") == 3100 and first.text_at("lines.0.terms.plan") == "Basic"
    expect first.text_at("lines.0.explanation")
      == "Charge of $31.00 for Basic, 2027-03-01 to 2027-03-31: 31 of 31 days at $31.00 a month."
        + " Reason: new subscription."
  })
}

test "a subscriber who signs up again is first told of an unknown or expired coupon" {
  with_server(() => {
    add_plans()
    add_coupons()
    ann = subscriber("ann", 1, "TEN")
    skip_to("03-21")
    expect subscribe(ann, 1, "NOPE").status() == 404
    expect problem(subscribe(ann, 1, "HALF")) == "409 coupon_expired"
    expect problem(subscribe(ann, 1, "TEN")) == "409 already_subscribed"
    expect ann.get("/subscriptions/2/preview").int_at("total_cents") == 2790

    // That goes by the clock alone, as it would for a newcomer.
    expect choose(ann, 2).text_at("requested_on") == "2027-03-21"
    move_clock(-13h)
    expect problem(subscribe(ann, 1, "HALF")) == "409 already_subscribed"
  })
}

test "staff read anyone's invoices, and a customer only their own" {
  with_server(() => {
    add_plans()
    (_, bo) = (subscriber("ann", 1), subscriber("bo", 2))
    for path in ["", "/changes", "/invoices", "/invoices/1", "/preview"] {
      expect bo.get("/subscriptions/2{path}").status() == 404
      expect admin().get("/subscriptions/3{path}").body == bo.get("/subscriptions/3{path}").body
    }
  })
}

test "an invoice is issued as its day begins, and is the same as its preview" {
  with_server(() => {
    add_plans()
    ann = subscriber("ann", 1)
    expect publish_price(on("03-21"), 6200).status() == 201
    preview = ann.get("/subscriptions/2/preview")
    expect preview.int_at("due_cents") == -1100 + 2200 + 6200

    restart_at(on("04-01").start_of_day() - 20s)
    wait(10s)
    expect ann.get("/subscriptions/2/invoices/2").status() == 404
    expect issued(2).body == preview.body
    expect ann.get("/subscriptions/2/preview").int_at("number") == 3
  })
}

test "after a long outage, each month that was missed gets its own invoice" {
  with_server(() => {
    add_plans()
    ann = subscriber("ann", 1)
    skip_to("06-15")
    expect issued(4).text_at("date") == "2027-06-01"
    expect ann.get("/subscriptions/2/invoices").int_at("items.size") == 4
  })
}
