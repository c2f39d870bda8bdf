// Changes of plan, pauses, and the limit on a month's changes.
import server/scenarios { move_clock }
import ../main { with_server }
import ../samples { on }
import ./steps {
  PlanId, add_plans, admin, cancel, choose, hold_job_off, issued, line_cents, pause, problem,
  publish_price, redeem, reinstate, resume, send_sql, skip_to, subscriber, with_catalog,
}

with main

test "an upgrade starts at once, and a downgrade at the next renewal" {
  with_server(() => {
    add_plans()
    ann = subscriber("ann", 2)
    expect choose(ann, 2).status() == 409 and choose(ann, 9).status() == 404
    expect choose(admin(), 3).status() == 403 and choose(subscriber("bo", 1), 3).status() == 404

    skip_to("03-11")
    expect choose(ann, 3).text_at("first_day") == "2027-03-11"
    expect choose(ann, 1).text_at("first_day") == "2027-04-01"
    preview = ann.get("/subscriptions/2/preview")
    expect line_cents(preview) == [-4200, 6300, 3100]
    expect preview.text_at("lines.2.reasons.0") == "downgrade"

    skip_to("04-01")
    expect issued(2).body == preview.body
  })
}

test "a change on the renewal day comes after that day's invoice, even if the job is late" {
  with_server(() => {
    add_plans()
    ann = subscriber("ann", 2)
    preview = ann.get("/subscriptions/2/preview")
    hold_job_off()
    skip_to("04-01")
    expect ann.get("/subscriptions/2/invoices/2").status() == 404
    expect choose(ann, 1).text_at("first_day") == "2027-05-01"
    expect issued(2).body == preview.body
  })
}

test "a clock that's behind can't put a change in a month that has been settled" {
  with_server(() => {
    add_plans()
    ann = subscriber("ann", 2)
    skip_to("04-01")
    _ = issued(2)
    move_clock(-13h)  // To this server, it's March 31 again.

    expect pause(ann, "04-01").status() == 400
    expect choose(ann, 3).text_at("first_day") == "2027-04-01"
    expect choose(ann, 1).text_at("first_day") == "2027-05-01"
    expect line_cents(ann.get("/subscriptions/2/preview")) == [-6200, 9300, 3100]
  })
}

test "a clock that's behind can't put a change before the last one" {
  with_server(() => {
    add_plans()
    ann = subscriber("ann", 1)
    skip_to("03-11")
    _ = choose(ann, 2)
    move_clock(-13h)

    expect ann.get("/subscriptions/2").int_at("plan_id") == 2
    expect choose(ann, 3).text_at("first_day") == "2027-03-11"
  })
}

test "paused days are credited, and resuming charges from that day" {
  with_server(() => {
    add_plans()
    ann = subscriber("ann", 1)
    expect resume(ann).status() == 409
    expect pause(ann, "03-01").status() == 400
    expect ann.post("/subscriptions/2/pause", `{"first_day":"2027-03-11","last_day":"9999-12-31"}`)
        .status()
      == 201
    expect line_cents(ann.get("/subscriptions/2/preview")) == [-2100, 0, 0]

    skip_to("03-21")
    expect resume(ann).status() == 201
    expect line_cents(ann.get("/subscriptions/2/preview")) == [-1000, 0, 3100]
  })
}

test "a subscription shows today's terms, what's to come and how it got there" {
  with_server(() => {
    add_plans()
    ann = subscriber("ann", 2)
    expect publish_price(on("03-02"), 7000, spares_before: on("03-02"), plan_id: 2).status() == 201
    _ = choose(ann, 1)
    _ = pause(ann, "03-20")
    skip_to("03-05")

    shown = ann.get("/subscriptions/2")
    expect shown.int_at("terms.price_cents") == 6200 and shown.json_at("keeps_old_price") == "true"
    expect shown.int_at("plan_id") == 2 and shown.int_at("downgrades_to") == 1
    expect shown.json_at("pauses") == `[{"first_day":"2027-03-20"}]`

    listed = ann.get("/subscriptions/2/changes")
    expect listed.text_at("items.0.kind") == "pause"
      and listed.text_at("items.1.kind") == "downgrade"
    expect ann.get("/subscriptions").status() == 403
    expect admin().get("/subscriptions").json_at("items")
      == `[{"id":2,"name":"ann","started_on":"2027-03-01"}]`
  })
}

// ## The monthly limit

test "a billing month has room for a hundred changes" {
  with_server(() => {
    add_plans()
    ann = subscriber("ann", 2)
    for at in 0..100 { expect choose(ann, 1 + at % 2).status() == 201 }
    expect choose(ann, 3).contains("too_many_changes")
    skip_to("04-01")
    expect choose(ann, 3).status() == 201
  })
}

test "at the limit, a customer can still resume and downgrade" {
  with_server(() => {
    add_plans()
    ann = subscriber("ann", 3)
    for _ in 0..100 { expect pause(ann, "03-02", "03-31").status() == 201 }

    skip_to("03-11")
    expect resume(ann).status() == 201
    again = resume(ann)
    expect again.status() == 409 and again.text_at("code") == "not_paused"
    for lower in [choose(ann, 2), choose(ann, 1)] {
      expect lower.status() == 201 and lower.text_at("first_day") == "2027-04-01"
    }

    for refused in [choose(ann, 2), choose(ann, 3), pause(ann, "03-02", "03-31")] {
      expect refused.status() == 409 and refused.text_at("code") == "too_many_changes"
    }
  })
}

type ChangesSoFar = Int where 97 <= it <= 100
type Wish = plan(PlanId) | pause | resume | coupon
type Wishes = List<Wish> where it.size <= 12

test "the limit counts every change, and refuses all but a resume or a lower plan" (
  plan: PlanId,
  so_far: ChangesSoFar,
  wishes: Wishes,
) {
  set_time_limit(5m)
  with_catalog(() => {
    ann = subscriber("ann", plan)
    send_sql("""
      insert into change select 2, n, 'pause', '2027-03-01', '2027-03-02'
      from generate_series(1, {Int(so_far)}::bigint) n
      """)

    var count = Int(so_far), at_renewal = plan, has_pause = true, has_coupon = false
    for wish in wishes {
      reply = match wish {
        :plan(id) => choose(ann, id)
        :pause => pause(ann, "03-02")
        :resume => resume(ann)
        :coupon => redeem(ann, "half")
      }

      answer = if reply.status() == 201 { "saved" } else { reply.text_at("code") }
      expect answer == match wish {
        :resume => if has_pause { "saved" } else { "not_paused" }
        :plan(id) if id < at_renewal => "saved"
        _ if count >= 100 => "too_many_changes"
        :plan(id) if id == at_renewal => "same_plan"
        :coupon if has_coupon => "coupon_used"
        else => "saved"
      }

      if answer != "saved" { continue }
      count += 1
      match wish {
        :plan(id) => at_renewal = id
        :pause | :resume => has_pause = wish is :pause
        :coupon => has_coupon = true
      }
    }
  })
}

test "at the limit a customer can cancel, and only staff can call it off" {
  with_server(() => {
    add_plans()
    (ann, bo) = (subscriber("ann", 1), subscriber("bo", 1))
    for _ in 0..100 { _ = pause(ann, "03-30", "03-31") }

    expect cancel(ann).status() == 201
    expect problem(reinstate(ann)) == "409 too_many_changes"
    expect reinstate(bo).status() == 404
    expect reinstate(admin()).status() == 201 and choose(admin(), 2).status() == 403
    expect cancel(bo).status() == 404 and cancel(bo, "03-31").status() == 404
    expect admin().post("/subscriptions/1/cancel", `{}`).status() == 404
  })
}

test "at the limit, that refusal comes before the one for calling off staff's cancellation" {
  with_server(() => {
    add_plans()
    ann = subscriber("ann", 1)
    for _ in 0..100 { _ = pause(ann, "03-30", "03-31") }

    _ = cancel(admin(), "03-10")
    expect problem(reinstate(ann)) == "409 too_many_changes"
    expect cancel(admin()).status() == 201
    expect ann.get("/subscriptions/2").text_at("last_day") == "2027-03-31"
  })
}

test "staff's cancellations count toward the monthly limit, but not toward an hourly one" {
  with_server(() => {
    add_plans()
    ann = subscriber("ann", 1)
    for _ in 0..201 { expect cancel(admin()).status() == 201 }
    for _ in 0..199 { expect problem(choose(ann, 2)) == "409 too_many_changes" }
    expect cancel(ann).status() == 429
  })
}
