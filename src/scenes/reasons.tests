// The reasons that a line gives after a pause, or when one coupon gives way to another.
import server/scenarios { Reply }
import ../main { with_server }
import ../samples { on }
import ./steps {
  add_coupons, add_plans, choose, issued, outline, pause, publish_price, redeem, resume, skip_to,
  subscriber,
}

with main

test "the line after a pause says that the plan changed during it" {
  with_server(() => {
    add_plans()
    ann = subscriber("ann", 2)
    _ = choose(ann, 1)
    _ = pause(ann, "03-20", "04-10")
    skip_to("04-01")

    second = issued(2)
    expect second.int_at("total_cents") == -333
    expect outline(second)[3..] == ["advance 04-11 to 04-30 2067 resumed+downgrade"]
    expect second.text_at("lines.3.explanation").ends_with("Reason: resumed, downgrade.")
  })
}

test "the correction after a long pause says all that changed during it" {
  with_server(() => {
    add_plans()
    add_coupons()
    ann = subscriber("ann", 1, "HALF")
    _ = pause(ann, "03-11", "06-30")
    expect publish_price(on("04-15"), 6200).status() == 201
    skip_to("05-11")
    _ = resume(ann)
    skip_to("06-01")
    expect outline(issued(4)) == [
      "credit 05-11 to 05-31 0 resumed",
      "correction 05-11 to 05-31 4200 resumed+price_change+coupon_ended",
      "advance 06-01 to 06-30 6200 renewal",
    ]
  })
}

test "a coupon that's outdone during a pause, and runs out during it, has ended" {
  with_server(() => {
    add_plans()
    add_coupons(ten_until: "03-12")
    ann = subscriber("ann", 1, "TEN")
    _ = pause(ann, "03-05", "03-15")
    skip_to("03-08")
    _ = redeem(ann, "HALF")

    preview = ann.get("/subscriptions/2/preview")
    expect preview.int_at("total_cents") == 1830
    expect outline(preview) == [
      "credit 03-05 to 03-12 -720 paused",
      "credit 03-13 to 03-20 -800 paused+coupon_started",
      "correction 03-05 to 03-15 0 paused",
      "correction 03-16 to 03-20 250 resumed+coupon_ended+coupon_started",
      "advance 04-01 to 04-30 3100 renewal",
    ]
  })
}

// Ann has TEN, and redeems HALF on 03-11. This is her second invoice.
fn after_a_better_coupon(ten_until: Str) -> Reply {
  add_plans()
  add_coupons(ten_until)
  ann = subscriber("ann", 1, "TEN")
  skip_to("03-11")
  _ = redeem(ann, "HALF")
  skip_to("04-01")
  issued(2)
}

test "a coupon that gives way to a better one is replaced, and hasn't ended" {
  with_server(() => {
    second = after_a_better_coupon(ten_until: "12-31")
    expect outline(second) == [
      "credit 03-11 to 03-20 -900 coupon_replaced",
      "correction 03-11 to 03-20 500 coupon_replaced",
      "advance 04-01 to 04-30 2790 renewal",
    ]
    expect second.int_at("total_cents") == 2390
    expect second.text_at("lines.0.explanation").ends_with("Reason: coupon replaced.")
  })
}

test "a coupon that gives way on its last day is replaced too" {
  with_server(() => {
    expect outline(after_a_better_coupon(ten_until: "03-11")) == [
      "credit 03-11 to 03-11 -90 coupon_replaced",
      "credit 03-12 to 03-20 -900 coupon_started",
      "correction 03-11 to 03-20 500 coupon_replaced",
      "advance 04-01 to 04-30 3100 renewal",
    ]
  })
}

test "a coupon that gives way after its last day has ended" {
  with_server(() => {
    second = after_a_better_coupon(ten_until: "03-10")
    expect outline(second) == [
      "credit 03-11 to 03-20 -1000 coupon_started",
      "correction 03-11 to 03-20 500 coupon_ended+coupon_started",
      "advance 04-01 to 04-30 3100 renewal",
    ]
    expect second.int_at("total_cents") == 2600
  })
}
