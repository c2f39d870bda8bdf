// A customer's requests that race each other or the job, and faults during a renewal.
import sim
import tasks
import server/scenarios { becomes_true, wait }
import ../main { with_server }
import ../samples { on }
import ./steps {
  add_customer, add_plans, admin, cancel, choose, half_off, issued, line_cents, pause, redeem,
  reinstate, restart_at, skip_to, subscribe, subscriber,
}

with main

test "of two returns that race each other and the final invoice, one is billed" {
  with_server(() => {
    add_plans()
    ann = subscriber("ann", 1)
    expect tasks.map_index(2, _ => cancel(ann).status()).sorted() == [201, 409]
    preview = ann.get("/subscriptions/2/preview")
    skip_to("04-01")

    statuses = tasks.map_index(3, at => {
      if at == 1 { reinstate(admin()).status() } else { subscribe(ann, 1).status() }
    })

    expect statuses.sorted() == [201, 409, 409] and statuses[1] == 409
    expect issued(2).body == preview.body
    expect ann.get("/subscriptions/2/invoices").int_at("items.size") == 3
  })
}

test "of two signups at once, one is billed" {
  with_server(() => {
    add_plans()
    ann = add_customer("ann")
    statuses = tasks.map_index(2, _ => subscribe(ann, 1).status())
    expect statuses.sorted() == [201, 409]
    expect ann.get("/subscriptions/2/invoices").int_at("items.size") == 1
  })
}

test "changes that race each other and the renewal are all billed, once" {
  with_server(() => {
    add_plans()
    _ = admin().post("/coupons", half_off)
    ann = subscriber("ann", 1)
    preview = ann.get("/subscriptions/2/preview")
    skip_to("04-01")

    statuses = tasks.map_index(4, at => match at {
      0 | 1 => choose(ann, 2).status()
      2 => redeem(ann, "half").status()
      else => pause(ann, "04-16").status()
    })

    expect statuses.sorted() == [201, 201, 201, 409]
    expect issued(2).body == preview.body
    expect ann.get("/subscriptions/2/invoices").int_at("items.size") == 2
    expect line_cents(ann.get("/subscriptions/2/preview")) == [-3100, 1033, 1034, 0, 0]
  })
}

// ## Faults

test "a retry doesn't change the plan twice, even if a reply is lost" {
  with_server(() => {
    add_plans()
    ann = subscriber("ann", 1).with_header("idempotency-key", "k")
    _ = simulate(only: [:lost_reply], () => choose(ann, 2))
    expect choose(ann, 2).status() == 201
    expect ann.get("/subscriptions/2/changes").int_at("items.size") == 1
  })
}

// Expects the invoice to be issued once and whole.
fn renew_despite(only: [sim.FaultKind] = sim.FaultKind.all, except: [sim.FaultKind] = []) {
  with_server(() => {
    add_plans()
    ann = subscriber("ann", 1)
    _ = choose(ann, 2)
    preview = ann.get("/subscriptions/2/preview")
    restart_at(on("04-01").start_of_day() - 5s)
    wait(on("04-01").start_of_day() - 200ms - Clock.now())

    simulate(only, except, () => wait(1s))
    expect becomes_true(30m, () => ann.get("/subscriptions/2/invoices/2").end is :status(200))
    expect issued(2).body == preview.body
    expect ann.get("/subscriptions/2/invoices").int_at("items.size") == 2
  })
}

// A renewal has more faults than one test gets to try, so these share them out.
test "a renewal survives a lost request" {
  set_time_limit(5m)
  renew_despite(only: [:lost_request])
}

test "a renewal survives a lost reply" {
  set_time_limit(5m)
  renew_despite(only: [:lost_reply])
}

test "a renewal survives a crash or a power loss" {
  set_time_limit(5m)
  renew_despite(only: [:crash, :power_loss])
}

test "a renewal survives every other fault" {
  set_time_limit(5m)
  renew_despite(except: [:lost_request, :lost_reply, :crash, :power_loss])
}
