// Canceling, the final invoice, and coming back.
import json
import server/scenarios { TestClient, move_clock, wait }
import ../main { with_server }
import ../samples { on }
import ./steps {
  add_coupons, add_customer, add_plans, admin, cancel, choose, closing, hold_job_off, issued,
  outline, path_of, pause, problem, publish_price, redeem, reinstate, resume, skip_to, subscribe,
  subscriber, with_catalog,
}

with main

test "a customer who cancels is served until the renewal, and then gets one final invoice" {
  with_server(() => {
    add_plans()
    ann = subscriber("ann", 2)
    _ = choose(ann, 1)
    expect cancel(ann, "03-31").status() == 403
    canceled = cancel(ann)
    expect canceled.status() == 201
    expect canceled.body
      == `{"number":2,"kind":"cancel","requested_on":"2027-03-01","first_day":"2027-03-01",`
        + `"last_day":"2027-03-31","by":2}`
    expect problem(cancel(ann)) == "409 already_canceled"
    expect problem(subscribe(ann, 1)) == "409 already_subscribed"

    skip_to("04-01")
    expect closing(issued(2)) == "2027-04-01: total 0, credit_brought 0, due 0, refund 0"
    expect outline(issued(2)).is_empty()
    shown = ann.get("/subscriptions/2")
    expect shown.int_at("plan_id") == 2 and shown.json_at("terms") == `{"status":"canceled"}`
    expect not shown.contains("renews_on")
    expect admin().get("/refunds").json_at("items") == "[]"
    for refused in [
      ann.get("/subscriptions/2/preview"),
      reinstate(ann),
      choose(ann, 3),
      cancel(admin()),
    ] {
      expect problem(refused) == "409 ended"
    }

    skip_to("06-01")
    wait(5s)
    expect ann.get("/subscriptions/2/invoices/3").status() == 404
  })
}

test "staff can end service today, and the days after it are refunded" {
  with_server(() => {
    add_plans()
    add_coupons()
    ann = subscriber("ann", 1, "TEN")
    skip_to("03-10")
    expect problem(cancel(admin(), "03-09")) == "400 too_early"
    expect cancel(admin(), "03-10").int_at("by") == 1
    expect reinstate(ann).status() == 403
    preview = ann.get("/subscriptions/2/preview")

    skip_to("03-11")
    expect issued(2).body == preview.body
    expect outline(preview)
      == ["credit 03-11 to 03-31 -1890 canceled", "correction 03-11 to 03-31 0 canceled"]
    expect closing(preview) == "2027-03-11: total -1890, credit_brought 0, due 0, refund 1890"
    expect admin().get("/refunds").json_at("items")
      == `[{"subscription_id":2,"number":2,"date":"2027-03-11","refund_cents":1890}]`
    expect ann.get("/refunds").status() == 403
  })
}

test "an upgrade doesn't call a cancellation off, and what's owed for it is due" {
  with_server(() => {
    add_plans()
    ann = subscriber("ann", 1)
    _ = cancel(admin(), "03-20")
    skip_to("03-06")
    _ = choose(ann, 3)
    skip_to("03-21")

    second = issued(2)
    expect closing(second) == "2027-03-21: total 1900, credit_brought 0, due 1900, refund 0"
    expect outline(second) == [
      "credit 03-06 to 03-31 -2600 upgrade+canceled",
      "correction 03-06 to 03-20 4500 upgrade",
      "correction 03-21 to 03-31 0 canceled",
    ]
    expect second.text_at("lines.2.explanation")
      == "Corrected charge of $0.00 for no service, 2027-03-21 to 2027-03-31: 11 of 31 days at no"
        + " charge. Reason: canceled."
  })
}

test "the credit that an endless pause carried is refunded" {
  with_server(() => {
    add_plans()
    ann = subscriber("ann", 2)
    _ = pause(ann, "03-11")
    skip_to("04-05")
    expect issued(2).int_at("credit_carried_cents") == 4200
    expect cancel(ann).text_at("last_day") == "2027-04-30"
    expect cancel(admin(), "04-10").status() == 201
    expect reinstate(ann).status() == 403

    skip_to("04-11")
    expect outline(issued(3))
      == ["credit 04-11 to 04-30 0 canceled", "correction 04-11 to 04-30 0 canceled"]
    expect closing(issued(3)) == "2027-04-11: total 0, credit_brought 4200, due 0, refund 4200"
  })
}

test "days that were billed as canceled are charged at the kept price once it's called off" {
  with_server(() => {
    add_plans()
    _ = subscriber("ann", 1)
    expect publish_price(on("03-15"), 5000, spares_before: on("03-15")).status() == 201
    _ = cancel(admin(), "04-10")
    skip_to("04-10")
    second = issued(2)
    expect not second.contains("final") and not second.contains("refund_cents")
    expect outline(second)
      == ["advance 04-01 to 04-10 1033 renewal", "advance 04-11 to 04-30 0 canceled"]
    expect reinstate(admin()).body
      == `{"number":2,"kind":"reinstate","requested_on":"2027-04-10","first_day":"2027-04-10","by":1}`
    expect problem(reinstate(admin())) == "409 not_canceled"

    skip_to("05-01")
    third = issued(3)
    expect third.text_at("date") == "2027-05-01" and third.int_at("total_cents") == 5167
    expect outline(third) == [
      "credit 04-11 to 04-30 0 reinstated",
      "correction 04-11 to 04-30 2067 reinstated",
      "advance 05-01 to 05-31 3100 renewal",
    ]
  })
}

test "a last day that's a renewal day is billed, on the plan that was waiting" {
  with_server(() => {
    add_plans()
    ann = subscriber("ann", 2)
    _ = cancel(admin(), "03-20")
    expect choose(ann, 1).text_at("first_day") == "2027-04-01"
    _ = cancel(admin(), "04-01")

    skip_to("04-02")
    expect outline(issued(2))
      == ["advance 04-01 to 04-01 103 downgrade", "advance 04-02 to 04-30 0 canceled"]
    expect closing(issued(3)) == "2027-04-02: total 0, credit_brought 0, due 0, refund 0"
    expect outline(issued(3)).is_empty()
  })
}

// Staff give Ann a last day of 12-31, and she brings it forward on 03-10.
fn leaves_sooner() -> TestClient {
  add_plans()
  ann = subscriber("ann", 1)
  _ = cancel(admin(), "03-31")
  expect problem(cancel(ann)) == "409 already_canceled"
  _ = cancel(admin(), "12-31")
  skip_to("03-10")
  canceled = cancel(ann)
  expect canceled.status() == 201
  expect canceled.text_at("last_day") == "2027-03-31" and canceled.int_at("by") == 2
  ann
}

test "a customer can bring staff's far-off last day forward, but still can't call it off" {
  with_server(() => {
    ann = leaves_sooner()
    expect problem(cancel(ann)) == "409 already_canceled" and reinstate(ann).status() == 403
    expect admin().get("/subscriptions").text_at("items.0.last_day") == "2027-03-31"
    skip_to("04-01")
    expect closing(issued(2)) == "2027-04-01: total 0, credit_brought 0, due 0, refund 0"
    expect outline(issued(2)).is_empty()
  })
}

test "staff call off a last day that was brought forward altogether" {
  with_server(() => {
    ann = leaves_sooner()
    expect reinstate(admin()).status() == 201
    expect not ann.get("/subscriptions/2").contains("last_day")
    expect cancel(ann).status() == 201 and reinstate(ann).status() == 201
  })
}

test "a last day on the renewal day can be brought forward, until that day has begun" {
  with_server(() => {
    add_plans()
    ann = subscriber("ann", 1)
    _ = cancel(admin(), "04-01")
    expect cancel(ann, "03-31").status() == 403
    expect cancel(ann).status() == 201

    _ = cancel(admin(), "04-01")
    hold_job_off()
    skip_to("04-01")
    expect problem(cancel(ann)) == "409 already_canceled"
  })
}

test "a cancellation needs no body, and a customer can call off their own" {
  with_server(() => {
    add_plans()
    ann = subscriber("ann", 1)
    preview = ann.get("/subscriptions/2/preview")
    expect ann.post("/subscriptions/2/cancel", "").status() == 201
    expect reinstate(ann).int_at("by") == 2
    skip_to("04-01")
    expect issued(2).body == preview.body
  })
}

test "a resume or a reinstatement that names a day is refused, and doesn't start today" {
  with_server(() => {
    add_plans()
    ann = subscriber("ann", 1)
    _ = pause(ann, "03-05", "04-30")
    skip_to("03-10")
    expect ann.post("/subscriptions/2/resume", `{"first_day":"2027-04-01"}`).status() == 400
    expect ann.get("/subscriptions/2/preview").int_at("total_cents") == -2700
    expect ann.post("/subscriptions/2/resume", `{}`).status() == 201

    _ = cancel(ann)
    expect ann.post("/subscriptions/2/reinstate", `{"last_day":"2027-04-30"}`).status() == 400
    expect ann.get("/subscriptions/2").text_at("last_day") == "2027-03-31"
    expect reinstate(ann).status() == 201
  })
}

test "once a subscription has ended, a 404 and then a bad body are still refused first" {
  with_server(() => {
    add_plans()
    (ann, bo) = (subscriber("ann", 1), add_customer("bo"))
    _ = cancel(admin(), "03-10")
    skip_to("03-11")
    expect choose(ann, 9).status() == 404 and redeem(ann, "NOPE").status() == 404
    expect ann.post("/subscriptions/2/resume", `{"x":1}`).status() == 400
    expect problem(resume(ann)) == "409 ended"
    expect bo.post("/subscriptions/2/resume", `{"x":1}`).status() == 404
  })
}

test "neither a late job nor a clock that's behind keeps a subscription from having ended" {
  with_server(() => {
    add_plans()
    ann = subscriber("ann", 1)
    _ = cancel(admin(), "03-10")
    is_job_late = each(true, false)
    if is_job_late { hold_job_off() }
    skip_to("03-11")
    if not is_job_late {
      _ = issued(2)
      move_clock(-13h)
    }

    for refused in [ann.get("/subscriptions/2/preview"), reinstate(admin())] {
      expect problem(refused) == "409 ended"
    }
  })
}

test "a canceled subscription shows its last day, and once it has ended, nothing that was to come" {
  with_server(() => {
    add_plans()
    ann = subscriber("ann", 2)
    expect publish_price(on("03-02"), 7000, spares_before: on("03-02"), plan_id: 2).status() == 201
    _ = choose(ann, 1)
    _ = pause(ann, "03-20")
    for (last_day, renews) in [("04-01", true), ("03-31", false)] {
      _ = cancel(admin(), last_day)
      shown = ann.get("/subscriptions/2")
      expect shown.text_at("last_day") == "2027-{last_day}"
        and shown.contains("renews_on") == renews
      expect shown.int_at("downgrades_to") == 1 and shown.int_at("pauses.size") == 1
    }

    _ = reinstate(admin())
    for path in ["/subscriptions", "/subscriptions/2"] {
      expect not admin().get(path).contains("last_day")
    }

    _ = cancel(ann)
    skip_to("04-05")
    expect ann.get("/subscriptions/2").body
      == `{"id":2,"started_on":"2027-03-01","last_day":"2027-03-31","plan_id":2,`
        + `"on_plan_since":"2027-03-01","keeps_old_price":false,"terms":{"status":"canceled"},`
        + `"pauses":[]}`
    expect admin().get("/subscriptions").json_at("items")
      == `[{"id":2,"name":"ann","started_on":"2027-03-01","last_day":"2027-03-31"}]`
    expect ann.get("/subscriptions/2/changes").int_at("items.size") == 6
  })
}

test "refunds are listed newest first, then by falling id, and a page at a time" {
  with_server(() => {
    add_plans()
    for who, last_day in ["03-11", "03-10", "03-11", "03-10"] {
      _ = subscriber("c{who}", 1)
      _ = admin()
        .post("{path_of(who)}/cancel", json.object().put("last_day", on(last_day)).finish())
    }

    skip_to("03-12")
    for who in 0..4 { _ = issued(2, path_of(who)) }
    first = admin().get("/refunds?limit=3")
    expect List.filled_by(3, at => first.int_at("items.{at}.subscription_id")) == [4, 2, 5]
    expect admin().get("/refunds?after={first.text_at("next")}").json_at("items")
      == `[{"subscription_id":3,"number":2,"date":"2027-03-11","refund_cents":2100}]`
  })
}

// ## Coming back

test "a customer who comes back within their old month starts afresh" {
  with_server(() => {
    add_plans()
    add_coupons()
    ann = subscriber("ann", 1, "TEN")
    _ = pause(ann, "03-20", "04-30")
    expect publish_price(on("03-05"), 6200, spares_before: on("03-05")).status() == 201
    _ = cancel(admin(), "03-10")
    skip_to("03-15")
    expect issued(2).int_at("refund_cents") == 1890
    expect problem(subscribe(ann, 1, "TEN")) == "409 coupon_used"
    expect subscribe(ann, 1).body == `{"id":2,"started_on":"2027-03-15","renews_on":"2027-04-15"}`
    expect issued(3).int_at("credit_brought_cents") == 0
    expect outline(issued(3)) == ["advance 03-15 to 04-14 6200 signup"]
    expect problem(redeem(ann, "TEN")) == "409 coupon_used"
    expect problem(reinstate(admin())) == "409 not_canceled"
    expect admin().get("/subscriptions").json_at("items")
      == `[{"id":2,"name":"ann","started_on":"2027-03-15"}]`

    skip_to("03-25")
    expect choose(ann, 3).int_at("number") == 4
    skip_to("04-15")
    fourth = issued(4)
    expect fourth.text_at("date") == "2027-04-15" and fourth.int_at("total_cents") == 11_400
    expect outline(fourth) == [
      "credit 03-25 to 04-14 -4200 upgrade",
      "correction 03-25 to 04-14 6300 upgrade",
      "advance 04-15 to 05-14 9300 renewal",
    ]
    for list in ["invoices", "changes"] {
      expect ann.get("/subscriptions/2/{list}").int_at("items.size") == 4
    }
  })
}

test "coming back first issues the invoices that a late job owes, and starts the count again" {
  with_catalog(() => {
    ann = subscriber("ann", 1)
    for _ in 0..100 { _ = cancel(admin(), "04-10") }
    hold_job_off()
    skip_to("04-11")
    expect subscribe(ann, 1).status() == 201
    expect [2, 3, 4].map(number => issued(number).text_at("date"))
      == ["2027-04-01", "2027-04-11", "2027-04-11"]
    expect issued(3).json_at("final") == "true"
    expect choose(ann, 2).int_at("number") == 101
  })
}

test "a clock that's behind can't bring a customer back on a day that they've paid for" {
  with_server(() => {
    add_plans()
    ann = subscriber("ann", 1)
    _ = cancel(admin(), "03-10")
    skip_to("03-11")
    _ = issued(2)
    move_clock(-13h)
    expect subscribe(ann, 1).text_at("started_on") == "2027-03-11"
  })
}
