// Staff move a coupon's last day.
import tasks
import server/scenarios { day, move_clock }
import ../main { with_server }
import ./steps {
  add_coupons, add_customer, add_plans, admin, all_shown_for, cancel, choose, closing, half_id,
  hold_job_off, issued, move_coupon, outline, pause, problem, race_an_invoice, redeem, send_sql,
  skip_to, subscribe, subscriber, ten_id,
}

with main

test "only staff move a last day, and not to before today or the coupon's first day" {
  with_server(() => {
    add_plans()
    add_coupons()
    ann = subscriber("ann", 1)
    skip_to("03-10")
    _ = admin().post(
      "/coupons",
      `{"code":"MAY","off":{"cents":100},"first_day":"2027-05-01","last_day":"2027-05-31"}`,
    )
    expect problem(move_coupon(3, "03-09")) == "400 too_early"
    expect problem(move_coupon(3, "04-30")) == "400 bad_days"
    expect move_coupon(3, "05-01").status() == 200
    for body in [`{}`, `{"last_day":"2027-05-02","first_day":"2027-04-01"}`] {
      expect admin().post("/coupons/3/last_day", body).status() == 400
    }

    expect move_coupon(99, "05-01").status() == 404
    expect ann.post("/coupons/3/last_day", `{"last_day":"2027-05-02"}`).status() == 403
    listed = admin().get("/coupons")
    expect List.filled_by(3, at => listed.text_at("items.{at}.last_day"))
      == ["2027-12-31", "2027-03-20", "2027-05-01"]

    skip_to("03-21")
    expect problem(move_coupon(half_id, "03-20")) == "400 too_early"
  })
}

test "a coupon that's cut short ends for those who have it, and can't be redeemed after that" {
  with_server(() => {
    add_plans()
    add_coupons()
    ann = subscriber("ann", 1, "TEN")
    skip_to("03-10")
    moved = move_coupon(ten_id, "03-10")
    expect moved.status() == 200
    expect moved.body
      == `{"id":1,"code":"TEN","off":{"percent":10},"first_day":"2027-03-01","last_day":"2027-03-10"}`
    expect admin().get("/coupons").json_at("items.0") == moved.body
    expect ann.get("/subscriptions/2/changes").int_at("items.size") == 1
    preview = ann.get("/subscriptions/2/preview")
    expect preview.int_at("total_cents") == 3310
    expect outline(preview) == [
      "credit 03-11 to 03-31 -1890 coupon_ended",
      "correction 03-11 to 03-31 2100 coupon_ended",
      "advance 04-01 to 04-30 3100 renewal",
    ]

    skip_to("03-11")
    expect problem(subscribe(add_customer("bo"), 1, "TEN")) == "409 coupon_expired"
    skip_to("04-01")
    expect issued(2).body == preview.body
  })
}

test "a coupon that's extended lasts longer for those who have it" {
  with_server(() => {
    add_plans()
    add_coupons()
    ann = subscriber("ann", 1, "HALF")
    skip_to("03-20")
    _ = move_coupon(half_id, "04-10")
    expect problem(redeem(ann, "HALF")) == "409 coupon_used"
    skip_to("04-01")
    expect issued(2).int_at("total_cents") == 2033
    expect outline(issued(2)) == [
      "credit 03-21 to 03-31 -1100 coupon_started",
      "correction 03-21 to 03-31 550 coupon_started",
      "advance 04-01 to 04-10 516 renewal",
      "advance 04-11 to 04-30 2067 coupon_ended",
    ]
  })
}

test "when the better coupon is cut short, the other one counts again" {
  with_server(() => {
    add_plans()
    add_coupons()
    ann = subscriber("ann", 1, "TEN")
    skip_to("03-05")
    _ = redeem(ann, "HALF")
    _ = move_coupon(half_id, "03-14")
    preview = ann.get("/subscriptions/2/preview")
    expect preview.int_at("total_cents") == 2390
    expect outline(preview) == [
      "credit 03-05 to 03-14 -900 coupon_replaced",
      "correction 03-05 to 03-14 500 coupon_replaced",
      "advance 04-01 to 04-30 2790 renewal",
    ]
  })
}

test "a last day that's moved and moved back leaves no mark on the invoice" {
  with_server(() => {
    add_plans()
    add_coupons()
    _ = subscriber("ann", 1, "TEN")
    _ = move_coupon(ten_id, "03-15")
    skip_to("03-15")
    for _ in 0..2 { expect move_coupon(ten_id, "12-31").status() == 200 }
    skip_to("04-01")
    expect outline(issued(2)) == ["advance 04-01 to 04-30 2790 renewal"]
  })
}

test "a final invoice settles a coupon that was cut short" {
  with_server(() => {
    add_plans()
    add_coupons()
    _ = subscriber("ann", 1, "TEN")
    _ = cancel(admin(), "03-20")
    _ = move_coupon(ten_id, "03-10")
    skip_to("03-21")
    expect closing(issued(2)) == "2027-03-21: total -890, credit_brought 0, due 0, refund 890"
    expect outline(issued(2)) == [
      "credit 03-11 to 03-31 -1890 coupon_ended+canceled",
      "correction 03-11 to 03-20 1000 coupon_ended",
      "correction 03-21 to 03-31 0 canceled",
    ]
  })
}

test "a move changes nothing for a customer who has another coupon, or none" {
  with_server(() => {
    add_plans()
    add_coupons()
    _ = subscriber("ann", 1, "TEN")
    _ = subscriber("bo", 1)
    skip_to("03-10")
    before = [2, 3].map(all_shown_for)
    for last_day in ["03-10", "12-31"] {
      expect move_coupon(half_id, last_day).status() == 200
      expect [2, 3].map(all_shown_for) == before
    }

    skip_to("04-01")
    expect outline(issued(2)) == ["advance 04-01 to 04-30 2790 renewal"]
    expect outline(issued(2, "/subscriptions/3")) == ["advance 04-01 to 04-30 3100 renewal"]
  })
}

test "a coupon that an older build saved can be moved" {
  with_server(() => {
    add_plans()
    send_sql("""
      insert into coupon (code, cents_off, first_day, last_day)
      values ('OLD', 3100, '2026-01-01', '2026-01-31')
      """)
    expect move_coupon(1, "03-10").text_at("first_day") == "2026-01-01"
    _ = subscriber("ann", 1, "OLD")
    expect outline(issued(1))
      == ["advance 03-01 to 03-10 0 signup", "advance 03-11 to 03-31 2100 coupon_ended"]
  })
}

// ## Running a coupon again

test "a coupon that has expired can be run again" {
  with_server(() => {
    add_plans()
    add_coupons()
    ann = subscriber("ann", 1)
    skip_to("04-11")
    expect problem(redeem(ann, "HALF")) == "409 coupon_expired"
    _ = move_coupon(half_id, "04-20")
    redeemed = redeem(ann, "HALF")
    expect redeemed.status() == 201 and redeemed.text_at("first_day") == "2027-04-11"
    skip_to("05-01")
    expect issued(3).int_at("total_cents") == 2584
    expect outline(issued(3)) == [
      "credit 04-11 to 04-20 -1033 coupon_started",
      "correction 04-11 to 04-20 517 coupon_started",
      "advance 05-01 to 05-31 3100 renewal",
    ]
  })
}

test "running a coupon again gives it back to someone who had it, and changes no settled month" {
  with_server(() => {
    add_plans()
    add_coupons()
    ann = subscriber("ann", 1, "HALF")
    skip_to("04-11")
    second = issued(2)
    _ = move_coupon(half_id, "04-20")
    expect problem(redeem(ann, "HALF")) == "409 coupon_used"
    skip_to("05-01")
    expect outline(issued(3)) == [
      "credit 04-11 to 04-20 -1033 coupon_started",
      "correction 04-11 to 04-20 517 coupon_started",
      "advance 05-01 to 05-31 3100 renewal",
    ]
    expect issued(2).body == second.body
  })
}

test "a coupon that's run again months later counts only from the day of the move" {
  with_server(() => {
    add_plans()
    add_coupons()
    ann = subscriber("ann", 1, "HALF")
    skip_to("11-28")
    _ = issued(9)
    _ = move_coupon(half_id, "11-30")
    preview = ann.get("/subscriptions/2/preview")
    expect preview.int_at("total_cents") == 2945
    expect outline(preview) == [
      "credit 11-28 to 11-30 -310 coupon_started",
      "correction 11-28 to 11-30 155 coupon_started",
      "advance 12-01 to 12-31 3100 coupon_ended",
    ]

    skip_to("12-01")
    expect issued(10).body == preview.body
  })
}

test "a coupon that's run again in the month that it ran out leaves the days in between alone" {
  with_server(() => {
    add_plans()
    add_coupons()
    ann = subscriber("ann", 1, "HALF")
    skip_to("03-26")
    is_older_move = each(false, true)
    if is_older_move {
      moves = `[{"moved_on":"2027-03-26","old_last_day":"2027-03-20"}]`
      send_sql(
        "update coupon set last_day = '2027-04-10', moves = {moves}::text::jsonb where id = 2"
      )
    } else {
      _ = move_coupon(half_id, "04-10")
    }

    preview = ann.get("/subscriptions/2/preview")
    expect preview.int_at("total_cents") == 2283
    expect outline(preview) == [
      "credit 03-26 to 03-31 -600 coupon_started",
      "correction 03-26 to 03-31 300 coupon_started",
      "advance 04-01 to 04-10 516 renewal",
      "advance 04-11 to 04-30 2067 coupon_ended",
    ]

    skip_to("03-28")
    for last_day in ["03-28", "04-10"] { _ = move_coupon(half_id, last_day) }
    expect ann.get("/subscriptions/2/preview").body == preview.body
  })
}

test "a coupon that gives way between its old last day and the move has ended, and isn't replaced" {
  with_server(() => {
    add_plans()
    add_coupons()
    ann = subscriber("ann", 1, "HALF")
    _ = redeem(ann, "TEN")
    skip_to("03-26")
    _ = move_coupon(half_id, "04-30")
    expect outline(ann.get("/subscriptions/2/preview")) == [
      "credit 03-21 to 03-31 -1100 coupon_started",
      "correction 03-21 to 03-25 450 coupon_ended+coupon_started",
      "correction 03-26 to 03-31 300 coupon_replaced",
      "advance 04-01 to 04-30 1550 renewal",
    ]
  })
}

test "the line after a pause is compared with a settled day as it was settled" {
  with_server(() => {
    add_plans()
    add_coupons()
    ann = subscriber("ann", 1, "HALF")
    _ = pause(ann, "03-25", "04-15")
    skip_to("04-11")
    _ = issued(2)
    for last_day in ["04-12", "05-31"] { _ = move_coupon(half_id, last_day) }
    expect outline(ann.get("/subscriptions/2/preview")) == [
      "credit 04-16 to 04-30 -1550 coupon_started",
      "correction 04-16 to 04-30 775 resumed+coupon_started",
      "advance 05-01 to 05-31 1550 renewal",
    ]
  })
}

test "a coupon that's run again does nothing for a subscription that has ended, or for a return" {
  with_server(() => {
    add_plans()
    add_coupons()
    ann = subscriber("ann", 1, "HALF")
    _ = cancel(admin(), "03-25")
    preview = ann.get("/subscriptions/2/preview")
    hold_job_off()
    skip_to("03-26")
    _ = move_coupon(half_id, "04-30")
    expect problem(subscribe(ann, 1, "HALF")) == "409 coupon_used"
    _ = subscribe(ann, 1)
    expect issued(2).body == preview.body
    expect outline(issued(3)) == ["advance 03-26 to 04-25 3100 signup"]
  })
}

// ## Late jobs, clocks that are behind and races

test "a move on the renewal day comes after that day's invoice, even if the job is late" {
  with_server(() => {
    add_plans()
    add_coupons()
    ann = subscriber("ann", 1, "HALF")
    preview = ann.get("/subscriptions/2/preview")
    hold_job_off()
    skip_to("04-01")
    _ = move_coupon(half_id, "04-10")
    _ = cancel(ann)  // This issues the invoice.
    expect issued(2).body == preview.body
    expect outline(ann.get("/subscriptions/2/preview")) == [
      "credit 04-01 to 04-10 -1033 coupon_started",
      "correction 04-01 to 04-10 516 coupon_started",
    ]
  })
}

test "a clock that's behind can't end a coupon on a day that has been settled" {
  with_server(() => {
    add_plans()
    add_coupons()
    _ = subscriber("ann", 1, "TEN")
    skip_to("04-01")
    _ = issued(2)
    move_clock(-3 * day)
    expect problem(move_coupon(ten_id, "03-30")) == "400 too_early"
    expect move_coupon(ten_id, "04-01").status() == 200
  })
}

test "a clock that's behind can't put a move before the last one" {
  with_server(() => {
    add_plans()
    add_coupons()
    _ = subscriber("ann", 1, "TEN")
    skip_to("03-11")
    _ = (move_coupon(ten_id, "03-25"), move_coupon(half_id, "03-20"))
    move_clock(-13h)
    expect problem(move_coupon(ten_id, "03-10")) == "400 too_early"
    expect move_coupon(half_id, "03-10").status() == 200  // The same day again wasn't a move.
  })
}

test "a move that races a renewal waits for it, and so can't reach into the month that it settles" {
  with_server(() => {
    add_plans()
    add_coupons()
    ann = subscriber("ann", 1, "HALF")
    preview = ann.get("/subscriptions/2/preview")
    hold_job_off()
    skip_to("04-01")

    // To the server that's asked for the move, it's March 31 again.
    reply = race_an_invoice(() => expect choose(ann, 2).status() == 201, 13h, () => {
      move_coupon(half_id, "03-31")
    })

    expect problem(reply) == "400 too_early"
    expect issued(2).body == preview.body
  })
}

test "of two moves that race each other and a redemption, the one that stands is billed" {
  with_server(() => {
    add_plans()
    add_coupons()
    ann = subscriber("ann", 1)
    statuses = tasks.map_index(3, at => match at {
      0 => move_coupon(half_id, "03-10").status()
      1 => redeem(ann, "HALF").status()
      else => move_coupon(half_id, "03-25").status()
    })

    expect statuses == [200, 201, 200]
    last_day = admin().get("/coupons").text_at("items.1.last_day")
    expect last_day is "2027-03-10" | "2027-03-25"
    expect ann.get("/subscriptions/2/preview").text_at("lines.1.last_day") == last_day
  })
}
