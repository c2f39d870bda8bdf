// What has to hold of every route: access, privacy, strict bodies and no 500.
import server/access_test { Customer }
import server/request_search
import server/scenarios { anonymous, day, move_clock }
import server/two_worlds
import ../main
import ../samples { on }
import ./steps {
  add_customer, add_plan, admin, all_shown_for, cancel, choose, issued, move_coupon, pause,
  publish_price, redeem, resume, subscribe, subscriber, with_catalog, withdraw_price,
}

with main

fn set_up_customer(name: Str) -> Customer {
  customer = add_customer(name)

  // A plan of their own puts their name on their invoices, where a leak would show it.
  tier = Int(name.bytes[0])  // The names have different initials.
  plan_id = add_plan("Plan for {name}", tier, 1_234_567 * tier).int_at("id")
  _ = publish_price(on("03-21"), 4000, spares_before: on("03-01"), plan_id: plan_id)
  _ = publish_price(on("03-22"), 5000, plan_id: plan_id)
  _ = withdraw_price(on("03-22"), plan_id)
  _ = move_coupon(1, "04-20")

  signup = subscribe(customer, plan_id)
  path = "/subscriptions/{signup.int_at("id")}"
  _ = customer.post("{path}/plan", `{"plan_id":2}`)
  _ = customer.post("{path}/coupons", `{"code":"half"}`)
  _ = customer.post("{path}/pause", `{"first_day":"2027-03-10"}`)
  _ = customer.post("{path}/resume", "")
  _ = customer.post("{path}/pause", `{"first_day":"2027-03-20"}`)
  _ = customer.post("{path}/cancel", `{}`)
  _ = customer.post("{path}/reinstate", "")
  _ = customer.post("{path}/cancel", `{}`)
  _ = customer.get("{path}/invoices/1")
  _ = customer.get("{path}/changes?after={customer.get("{path}/changes?limit=1").text_at("next")}")
  Customer {
    people: [customer],
    staff: [admin()],
    staff_only: [
      "/accounts/*",
      "/coupons/*",
      "POST /plans",
      "/plans/:id/*",
      "GET /subscriptions",
      "/refunds",
    ],
  }
}

// This finds each route by itself, and fails if one customer can see or change another's data.
test "each route keeps customers apart" {
  set_time_limit(5m)
  access_test.run(with_catalog, set_up_customer, [
    :shared("GET /plans"),
    :shared_input("POST /subscriptions", "plan_id"),
    :shared_input("POST /subscriptions/:id/plan", "plan_id"),
  ])
}

test "nothing tells one customer whether another has subscribed" {
  set_time_limit(5m)
  two_worlds.run(with_catalog, worlds => {
    (ann, bo, cy) = (add_customer("ann"), subscriber("bo", 1), add_customer("cy"))
    _ = worlds.secretly(owner: ann, outsiders: [bo, cy, anonymous()], () => {
      subscribe(ann, 2, "half")
    })
  })
}

test "nothing tells one customer what another has changed, or been billed" {
  set_time_limit(5m)
  two_worlds.run(with_catalog, worlds => {
    (ann, bo) = (subscriber("ann", 1), subscriber("bo", 1))
    _ = worlds.secretly(owner: ann, outsiders: [bo, anonymous()], () => {
      _ = redeem(ann, "half")
      _ = pause(ann, "03-20")
      choose(ann, 3)
    })

    move_clock(31 * day)
    _ = (issued(2), issued(2, "/subscriptions/3"))
    _ = bo.post("/subscriptions/3/coupons", `{"code":"half"}`)
    for outsider in [bo, anonymous()] { _ = resume(outsider) }
    worlds.also_get(["/subscriptions/2/invoices/2", "/subscriptions/3/invoices/2"])
  })
}

// Each write to a subscription, and the fields of a request that works.
table Write | path: Str      | fields: Str {
  subscribe | ""             | `"plan_id":1`
  choose    | "/2/plan"      | `"plan_id":2`
  pause     | "/2/pause"     | `"first_day":"2027-03-10"`
  resume    | "/2/resume"    | ""
  redeem    | "/2/coupons"   | `"code":"half"`
  cancel    | "/2/cancel"    | ""
  reinstate | "/2/reinstate" | ""
}

test "a write to a subscription is refused if its body says more than the route would act on" {
  write = each(Write.all)
  with_catalog(() => {
    ann = if write is :subscribe { add_customer("ann") } else { subscriber("ann", 1) }
    if write is :resume { _ = pause(ann, "03-05") }

    if write is :reinstate { _ = cancel(ann) }
    (path, before) = ("/subscriptions{write.path}", all_shown_for(2))

    var bodies: List<Text> = [`"2027-04-01"`, `["2027-04-01"]`, "starts_on=2027-04-01"]
    for name in ["starts_on", "plan", "by", ""] {
      for value in [`"2027-04-01"`, "2", "null", `{}`] {
        fields = [copy write.fields, "\"{name}\":{value}"].filter(field => not field.is_empty())
        bodies.push("\{{fields.join(",")}\}")
      }
    }

    for body in bodies { expect ann.post(path, body).status() == 400 }
    expect all_shown_for(2) == before
    expect ann.post(path, "\{{write.fields}\}").status() == 201
  })
}

// A subscriber can't subscribe again, so the search needs some customers who haven't yet.
fn set_up_with_newcomers(name: Str) -> Customer {
  customer = set_up_customer(name)
  newcomers = List.filled_by(3, at => add_customer("{name}{at}"))
  Customer { ..customer, people: customer.people + newcomers }
}

test "no request gets a 500" (seed: request_search.Seed) {
  set_time_limit(5m)
  request_search.run(with_catalog, seed, set_up_with_newcomers)
}
