// These tests run the real server beside an empty database, on a simulated network and clock. The
// clock starts on 2027-03-01, just after 09:00 UTC.
import error
import json
import keys { FakeKeys }
import sha256
import sim
import sql
import tasks
import time { Date }
import server/access_test { Customer }
import server/db { Schema }
import server/request_search
import server/scenarios {
  Reply, TestClient, anonymous, as_user, becomes_true, day, kill, move_clock, start, wait,
}
import server/test_db
import server/two_worlds
import ./invoice { Summary }
import ./pricing { Cents, Price }
import ./terms { Deal, Terms }
import ./model { Model, ModelCoupon, ModelInvoice, ModelPrice, ModelTerms, Subscriber }
import ./samples { on }

with scenarios

const admin_token: Str = "the admin's token for tests"

// The test database accepts any client, so its password is empty.
with Keys, KeyChecks =
  FakeKeys.with_keys([("DATABASE_URL", "".bytes), ("ADMIN_TOKEN", admin_token.bytes)])

fn with_server(scene: fn()) { test_db.run(main, database.Migrations.steps, scene) }

fn with_token(name: Str, token: Str) -> TestClient {
  as_user(name).with_header("authorization", "Bearer {token}")
}

fn admin() -> TestClient { with_token("admin", admin_token) }

fn add_account(name: Str, role: Str) -> TestClient {
  body = json.object().put("name", name).put("role", role).finish()
  id = admin().post("/accounts", body).int_at("id")
  with_token(name, admin().post("/accounts/{id}/token", "").text_at("token"))
}

fn add_customer(name: Str) -> TestClient { add_account(name, "customer") }

fn add_plan(name: Str, tier: Int, cents: Int) -> Reply {
  admin()
    .post("/plans", json.object().put("name", name).put("tier", tier).put("cents", cents).finish())
}

// These two are for Basic, unless they're given another plan.
fn publish_price(
  starts_on: Date,
  cents: Int,
  spares_before: Date? = none,
  plan_id: Int = 1,
) -> Reply {
  body = json.object()
    .put("starts_on", starts_on)
    .put("cents", cents)
    .put("spares_before", spares_before)
  admin().post("/plans/{plan_id}/prices", body.finish())
}

fn withdraw_price(starts_on: Date, plan_id: Int = 1) -> Reply {
  admin().delete("/plans/{plan_id}/prices/{starts_on}")
}

// Time passes quickest while the server is off.
fn restart_at(moment: Moment) {
  kill()
  wait(moment - Clock.now())
  start([])
}

// These two move the clock to noon on a later day.
fn skip_to_date(date: Date) { restart_at(date.start_of_day() + 12h) }

fn skip_to(month_and_day: Str) { skip_to_date(on(month_and_day)) }

// Writes to the database behind the server's back.
fn send_sql(statement: sql.Statement) {
  with db.Pool = db.new_pool(), db.Db = test_db.of_scene() {
    db.transaction(tx => tx.execute(statement))
  }
}

// Makes the job late, so that an invoice is only issued by a customer's request.
fn hold_job_off() { send_sql("update subscription set renews_at = '2028-01-01'") }

// ## Accounts

test "only staff hand out tokens, and a new token ends the last one" {
  with_server(() => {
    ann = add_customer("ann")
    expect anonymous().post("/accounts/2/token", "").status() == 401
    expect ann.post("/accounts/2/token", "").status() == 403
    expect admin().post("/accounts/2/token", "").status() == 201
    expect ann.post("/accounts/2/token", "").status() == 401
  })
}

test "asking for a token ignores the body and an idempotency key, so each is a new one" {
  with_server(() => {
    _ = add_customer("ann")
    staff = admin().with_header("idempotency-key", "k")
    replies = List.filled_by(2, _ => staff.post("/accounts/2/token", `{"x":1}`))
    expect replies.map(reply => reply.status()) == [201, 201]
    holders = replies.map(reply => with_token("ann", reply.text_at("token")))
    expect holders.map(holder => holder.get("/plans").status()) == [401, 200]
  })
}

test "nobody gets a token for the admin's account" {
  with_server(() => {
    (_, sam) = (add_customer("Ann"), add_account("Sam", "staff"))
    expect admin().post("/accounts/1/token", "").status() == 403
    expect sam.post("/accounts/1/token", "").status() == 403
    expect sam.post("/accounts/2/token", "").status() == 201
    expect sam.post("/accounts/3/token", "").status() == 201
  })
}

// Gives an account a token, as an older build would have for any of them.
fn store_token(id: Int, token: Str) -> TestClient {
  hash = sha256.sha256(token)
  send_sql("update account set token_hash = {hash} where id = {id}")
  with_token(token, token)
}

test "a token that was once issued for the admin's account doesn't sign in" {
  with_server(() => {
    _ = (add_customer("Ann"), add_account("Sam", "staff"))
    holders = [1, 2, 3].map(id => store_token(id, "stored{id}"))
    expect holders.map(holder => holder.get("/plans").status()) == [401, 200, 200]
    expect admin().get("/plans").status() == 200
  })
}

test "a new ADMIN_TOKEN ends the last one" {
  with_server(() => {
    kill()
    Keys.put("ADMIN_TOKEN", "the admin's next token".bytes)
    start([])
    expect admin().get("/plans").status() == 401
    expect with_token("admin", "the admin's next token").get("/plans").status() == 200
  })
}

test "only staff list the accounts, by rising id and a page at a time" {
  with_server(() => {
    (ann, sam) = (add_customer("Ann"), add_account("Sam", "staff"))
    expect ann.get("/accounts").status() == 403 and anonymous().get("/accounts").status() == 401
    expect sam.get("/accounts").json_at("items")
      == `[{"id":1,"name":"admin","role":"staff"},{"id":2,"name":"Ann","role":"customer"},`
        + `{"id":3,"name":"Sam","role":"staff"}]`

    first = sam.get("/accounts?limit=2")
    expect first.int_at("items.size") == 2
    expect sam.get("/accounts?after={first.text_at("next")}").json_at("items")
      == `[{"id":3,"name":"Sam","role":"staff"}]`
  })
}

// ## Plans and prices

test "only staff add plans, and each has its own name and tier" {
  with_server(() => {
    ann = add_customer("ann")
    expect ann.post("/plans", `{"name":"Basic","tier":1,"cents":3100}`).status() == 403
    expect add_plan("Basic", 1, 3100).status() == 201
    expect add_plan("Basic", 2, 3100).status() == 409
    expect add_plan("Pro", 1, 6200).status() == 409
    expect add_plan("Pro", 2, -1).status() == 400
    expect ann.get("/plans").json_at("items")
      == `[{"id":1,"name":"Basic","tier":1,"prices":[{"starts_on":"2027-03-01","cents":3100}]}]`
  })
}

test "a price can be published or withdrawn only before it starts" {
  with_server(() => {
    _ = add_plan("Basic", 1, 3100)
    for (body, status) in [
      (`{"starts_on":"2027-03-01","cents":4000}`, 400),
      (`{"starts_on":"2027-03-02","cents":4000,"spares_before":"2027-03-03"}`, 400),
      (`{"starts_on":"2027-03-02","cents":4000,"spares_before":"0000-01-01"}`, 400),
      (`{"starts_on":"2027-03-03","cents":5000}`, 201),
      (`{"starts_on":"2027-03-02","cents":4000,"spares_before":"2027-03-02"}`, 201),
      (`{"starts_on":"2027-03-02","cents":4500}`, 409),
    ] {
      expect admin().post("/plans/1/prices", body).status() == status
    }

    expect publish_price(on("04-01"), 1, plan_id: 2).status() == 404
    expect admin().get("/plans").int_at("items.0.prices.1.cents") == 4000

    skip_to("03-02")
    expect withdraw_price(on("03-02")).status() == 409
    expect withdraw_price(on("03-03")).status() == 204
    expect withdraw_price(on("03-03")).status() == 404
    expect admin().get("/plans").int_at("items.0.prices.size") == 2
  })
}

// ## Subscriptions and invoices

// Adds Basic, Pro and Top, whose ids are 1 to 3. In a month of 31 days, they cost $1 to $3 a day.
fn add_plans() {
  for at, name in ["Basic", "Pro", "Top"] { _ = add_plan(name, at + 1, 3100 * (at + 1)) }
}

fn subscribe(customer: TestClient, plan_id: Int, coupon: Str? = none) -> Reply {
  body = json.object().put("plan_id", plan_id).put("coupon", coupon)
  customer.post("/subscriptions", body.finish())
}

// Adds a customer, who subscribes. The first one's subscription is /subscriptions/2.
fn subscriber(name: Str, plan_id: Int, coupon: Str? = none) -> TestClient {
  customer = add_customer(name)
  expect subscribe(customer, plan_id, coupon).status() == 201
  customer
}

test "a customer subscribes once, and is billed for the first month at once" {
  with_server(() => {
    add_plans()
    ann = add_customer("ann")
    expect ann.get("/subscriptions/2/invoices").status() == 404
    expect subscribe(admin(), 1).status() == 403
    expect subscribe(ann, 9).status() == 404
    expect subscribe(ann, 1).body == `{"id":2,"started_on":"2027-03-01","renews_on":"2027-04-01"}`
    expect subscribe(ann, 2).status() == 409

    expect ann.get("/subscriptions/2/invoices").int_at("items.size") == 1
    expect ann.get("/subscriptions/2/invoices/2").status() == 404
    first = ann.get("/subscriptions/2/invoices/1")
    expect first.int_at("due_cents") == 3100 and first.text_at("lines.0.terms.plan") == "Basic"
    expect first.text_at("lines.0.explanation")
      == "Charge of $31.00 for Basic, 2027-03-01 to 2027-03-31: 31 of 31 days at $31.00 a month."
        + " Reason: new subscription."
  })
}

test "a subscriber who signs up again is first told of an unknown or expired coupon" {
  with_server(() => {
    add_plans()
    add_coupons()
    ann = subscriber("ann", 1, "TEN")
    skip_to("03-21")
    expect subscribe(ann, 1, "NOPE").status() == 404
    expect problem(subscribe(ann, 1, "HALF")) == "409 coupon_expired"
    expect problem(subscribe(ann, 1, "TEN")) == "409 already_subscribed"
    expect ann.get("/subscriptions/2/preview").int_at("total_cents") == 2790

    // That goes by the clock alone, as it would for a newcomer.
    expect choose(ann, 2).text_at("requested_on") == "2027-03-21"
    move_clock(-13h)
    expect problem(subscribe(ann, 1, "HALF")) == "409 already_subscribed"
  })
}

test "staff read anyone's invoices, and a customer only their own" {
  with_server(() => {
    add_plans()
    (_, bo) = (subscriber("ann", 1), subscriber("bo", 2))
    for path in ["", "/changes", "/invoices", "/invoices/1", "/preview"] {
      expect bo.get("/subscriptions/2{path}").status() == 404
      expect admin().get("/subscriptions/3{path}").body == bo.get("/subscriptions/3{path}").body
    }
  })
}

// Waits for the job to issue an invoice, by default to the first customer.
fn issued(number: Int, subscription: Str = "/subscriptions/2") -> Reply {
  path = "{subscription}/invoices/{number}"
  expect becomes_true(1m, () => admin().get(path).status() == 200)
  admin().get(path)
}

test "an invoice is issued as its day begins, and is the same as its preview" {
  with_server(() => {
    add_plans()
    ann = subscriber("ann", 1)
    expect publish_price(on("03-21"), 6200).status() == 201
    preview = ann.get("/subscriptions/2/preview")
    expect preview.int_at("due_cents") == -1100 + 2200 + 6200

    restart_at(on("04-01").start_of_day() - 20s)
    wait(10s)
    expect ann.get("/subscriptions/2/invoices/2").status() == 404
    expect issued(2).body == preview.body
    expect ann.get("/subscriptions/2/preview").int_at("number") == 3
  })
}

test "after a long outage, each month that was missed gets its own invoice" {
  with_server(() => {
    add_plans()
    ann = subscriber("ann", 1)
    skip_to("06-15")
    expect issued(4).text_at("date") == "2027-06-01"
    expect ann.get("/subscriptions/2/invoices").int_at("items.size") == 4
  })
}

test "a longtime customer keeps the old price, and a newer one doesn't" {
  with_server(() => {
    add_plans()
    ann = subscriber("ann", 1)
    skip_to("03-02")
    bo = subscriber("bo", 1)
    expect publish_price(on("04-02"), 5000, spares_before: on("03-02")).status() == 201
    expect ann.get("/subscriptions/2/preview").int_at("due_cents") == 3100
    expect bo.get("/subscriptions/3/preview").int_at("due_cents") == 5000
  })
}

test "a customer who is spared a second time keeps the price that they were paying" {
  with_server(() => {
    add_plans()
    ann = subscriber("ann", 1)
    expect publish_price(on("03-02"), 4000, spares_before: on("03-02")).status() == 201
    expect publish_price(on("03-10"), 2000).status() == 201
    store_price(on("04-01"), 5000, spares_before: on("04-01"))

    skip_to("03-31")
    bo = subscriber("bo", 1)
    expect ann.get("/subscriptions/2").int_at("terms.price_cents") == 2000

    skip_to("04-01")
    expect bo.get("/subscriptions/3").int_at("terms.price_cents") == 2000
    expect ann.get("/subscriptions/2").int_at("terms.price_cents") == 2000
  })
}

test "a price that's withdrawn after it was billed is credited as it was billed" {
  with_server(() => {
    add_plans()
    expect publish_price(on("03-21"), 31000).status() == 201
    ann = subscriber("ann", 1)
    expect issued(1).int_at("due_cents") == 2000 + 11_000
    _ = withdraw_price(on("03-21"))

    preview = ann.get("/subscriptions/2/preview")
    expect preview.int_at("lines.0.cents") == -11_000 and preview.int_at("lines.1.cents") == 1100
    expect preview.int_at("due_cents") == 0 and preview.int_at("credit_carried_cents") == 6800
  })
}

// ## Changes

// These act on the first customer's subscription.
fn choose(customer: TestClient, plan_id: Int) -> Reply {
  customer.post("/subscriptions/2/plan", json.object().put("plan_id", plan_id).finish())
}

fn pause(customer: TestClient, first_day: Str, last_day: Str? = none) -> Reply {
  body = json.object().put("first_day", on(first_day)).put("last_day", last_day.map(on))
  customer.post("/subscriptions/2/pause", body.finish())
}

fn resume(customer: TestClient) -> Reply { customer.post("/subscriptions/2/resume", "") }

fn line_cents(invoice: Reply) -> List<Int> {
  List.filled_by(invoice.int_at("lines.size"), at => invoice.int_at("lines.{at}.cents"))
}

test "an upgrade starts at once, and a downgrade at the next renewal" {
  with_server(() => {
    add_plans()
    ann = subscriber("ann", 2)
    expect choose(ann, 2).status() == 409 and choose(ann, 9).status() == 404
    expect choose(admin(), 3).status() == 403 and choose(subscriber("bo", 1), 3).status() == 404

    skip_to("03-11")
    expect choose(ann, 3).text_at("first_day") == "2027-03-11"
    expect choose(ann, 1).text_at("first_day") == "2027-04-01"
    preview = ann.get("/subscriptions/2/preview")
    expect line_cents(preview) == [-4200, 6300, 3100]
    expect preview.text_at("lines.2.reasons.0") == "downgrade"

    skip_to("04-01")
    expect issued(2).body == preview.body
  })
}

test "a change on the renewal day comes after that day's invoice, even if the job is late" {
  with_server(() => {
    add_plans()
    ann = subscriber("ann", 2)
    preview = ann.get("/subscriptions/2/preview")
    hold_job_off()
    skip_to("04-01")
    expect ann.get("/subscriptions/2/invoices/2").status() == 404
    expect choose(ann, 1).text_at("first_day") == "2027-05-01"
    expect issued(2).body == preview.body
  })
}

test "a clock that's behind can't put a change in a month that has been settled" {
  with_server(() => {
    add_plans()
    ann = subscriber("ann", 2)
    skip_to("04-01")
    _ = issued(2)
    move_clock(-13h)  // To this server, it's March 31 again.

    expect pause(ann, "04-01").status() == 400
    expect choose(ann, 3).text_at("first_day") == "2027-04-01"
    expect choose(ann, 1).text_at("first_day") == "2027-05-01"
    expect line_cents(ann.get("/subscriptions/2/preview")) == [-6200, 9300, 3100]
  })
}

test "a clock that's behind can't put a change before the last one" {
  with_server(() => {
    add_plans()
    ann = subscriber("ann", 1)
    skip_to("03-11")
    _ = choose(ann, 2)
    move_clock(-13h)

    expect ann.get("/subscriptions/2").int_at("plan_id") == 2
    expect choose(ann, 3).text_at("first_day") == "2027-03-11"
  })
}

test "a clock that's behind can't reprice a day that has been settled" {
  with_server(() => {
    add_plans()
    _ = subscriber("ann", 1)
    expect publish_price(on("03-31"), 6200).status() == 201
    skip_to("04-01")
    _ = issued(2)
    move_clock(-3 * day)

    expect withdraw_price(on("03-31")).status() == 409
    expect publish_price(on("03-30"), 1).status() == 400
  })
}

test "a clock that's behind can't put a price before a plan's first" {
  with_server(() => {
    add_plans()
    move_clock(-2 * day)
    expect publish_price(on("02-28"), 1, spares_before: on("02-01")).status() == 400
    expect withdraw_price(on("03-01")).status() == 409
    expect admin().get("/plans").int_at("items.0.prices.size") == 1
  })
}

type Lag = Int where 0 <= it <= 70
type FromApril = Int where -45 <= it <= 10
type PriceEdit = publish(starts: FromApril, spares: Bool) | withdraw(Pick)
type PriceEdits = List<PriceEdit> where it.size <= 8

// The days on which the first plan's prices start.
fn price_days() -> List<Text> {
  plans = admin().get("/plans")
  List.filled_by(plans.int_at("items.0.prices.size"), at => {
    plans.text_at("items.0.prices.{at}.starts_on")
  })
}

test "whatever the clock says, staff can change just the prices of days that haven't begun" (
  lag: Lag,
  is_invoiced: Bool,
  edits: PriceEdits,
) {
  set_time_limit(5m)
  april = on("04-01")
  with_server(() => {
    _ = add_plan("Basic", 1, 1)  // Every amount is the same, so that none is a cut.
    var days = [on("03-01")] + ["03-10", "03-31", "04-01", "04-02"].map(on)
    for starts_on in days[1..] { expect publish_price(starts_on, 1).status() == 201 }

    if is_invoiced { _ = subscriber("ann", 1) }
    skip_to_date(april)
    if is_invoiced { _ = issued(2) }
    move_clock(-lag * day)
    by_clock = april.plus_days(-lag) else panic("it's near 2027")
    begun = if is_invoiced { april } else { max(by_clock, on("03-01")) }

    for change in edits {
      match change {
        :publish(starts, spares) => {
          starts_on = april.plus_days(starts) else panic("it's near 2027")
          _ = publish_price(starts_on, 1, spares_before: if spares { starts_on } else { none })
          if starts_on > begun { days.push_unique(starts_on) }
        }
        :withdraw(pick) => {
          starts_on = days[pick % days.size]
          _ = withdraw_price(starts_on)
          if starts_on > begun { days.retain(other => other != starts_on) }
        }
      }

      expect price_days() == days.sorted().map(starts_on => "{starts_on}")
    }
  })
}

test "paused days are credited, and resuming charges from that day" {
  with_server(() => {
    add_plans()
    ann = subscriber("ann", 1)
    expect resume(ann).status() == 409
    expect pause(ann, "03-01").status() == 400
    expect ann.post("/subscriptions/2/pause", `{"first_day":"2027-03-11","last_day":"9999-12-31"}`)
        .status()
      == 201
    expect line_cents(ann.get("/subscriptions/2/preview")) == [-2100, 0, 0]

    skip_to("03-21")
    expect resume(ann).status() == 201
    expect line_cents(ann.get("/subscriptions/2/preview")) == [-1000, 0, 3100]
  })
}

test "a subscription shows today's terms, what's to come and how it got there" {
  with_server(() => {
    add_plans()
    ann = subscriber("ann", 2)
    expect publish_price(on("03-02"), 7000, spares_before: on("03-02"), plan_id: 2).status() == 201
    _ = choose(ann, 1)
    _ = pause(ann, "03-20")
    skip_to("03-05")

    shown = ann.get("/subscriptions/2")
    expect shown.int_at("terms.price_cents") == 6200 and shown.json_at("keeps_old_price") == "true"
    expect shown.int_at("plan_id") == 2 and shown.int_at("downgrades_to") == 1
    expect shown.json_at("pauses") == `[{"first_day":"2027-03-20"}]`

    listed = ann.get("/subscriptions/2/changes")
    expect listed.text_at("items.0.kind") == "pause"
      and listed.text_at("items.1.kind") == "downgrade"
    expect ann.get("/subscriptions").status() == 403
    expect admin().get("/subscriptions").json_at("items")
      == `[{"id":2,"name":"ann","started_on":"2027-03-01"}]`
  })
}

test "a billing month has room for a hundred changes" {
  with_server(() => {
    add_plans()
    ann = subscriber("ann", 2)
    for at in 0..100 { expect choose(ann, 1 + at % 2).status() == 201 }
    expect choose(ann, 3).contains("too_many_changes")
    skip_to("04-01")
    expect choose(ann, 3).status() == 201
  })
}

test "at the limit, a customer can still resume and downgrade" {
  with_server(() => {
    add_plans()
    ann = subscriber("ann", 3)
    for _ in 0..100 { expect pause(ann, "03-02", "03-31").status() == 201 }

    skip_to("03-11")
    expect resume(ann).status() == 201
    again = resume(ann)
    expect again.status() == 409 and again.text_at("code") == "not_paused"
    for lower in [choose(ann, 2), choose(ann, 1)] {
      expect lower.status() == 201 and lower.text_at("first_day") == "2027-04-01"
    }

    for refused in [choose(ann, 2), choose(ann, 3), pause(ann, "03-02", "03-31")] {
      expect refused.status() == 409 and refused.text_at("code") == "too_many_changes"
    }
  })
}

type ChangesSoFar = Int where 97 <= it <= 100
type Wish = plan(PlanId) | pause | resume | coupon
type Wishes = List<Wish> where it.size <= 12

test "the limit counts every change, and refuses all but a resume or a lower plan" (
  plan: PlanId,
  so_far: ChangesSoFar,
  wishes: Wishes,
) {
  set_time_limit(5m)
  with_catalog(() => {
    ann = subscriber("ann", plan)
    send_sql("""
      insert into change select 2, n, 'pause', '2027-03-01', '2027-03-02'
      from generate_series(1, {Int(so_far)}::bigint) n
      """)

    var count = Int(so_far), at_renewal = plan, has_pause = true, has_coupon = false
    for wish in wishes {
      reply = match wish {
        :plan(id) => choose(ann, id)
        :pause => pause(ann, "03-02")
        :resume => resume(ann)
        :coupon => redeem(ann, "half")
      }

      answer = if reply.status() == 201 { "saved" } else { reply.text_at("code") }
      expect answer == match wish {
        :resume => if has_pause { "saved" } else { "not_paused" }
        :plan(id) if id < at_renewal => "saved"
        _ if count >= 100 => "too_many_changes"
        :plan(id) if id == at_renewal => "same_plan"
        :coupon if has_coupon => "coupon_used"
        else => "saved"
      }

      if answer != "saved" { continue }
      count += 1
      match wish {
        :plan(id) => at_renewal = id
        :pause | :resume => has_pause = wish is :pause
        :coupon => has_coupon = true
      }
    }
  })
}

// ## Coupons

const half_off: Str = `{"code":"half","off":{"percent":50},"last_day":"2027-04-10"}`

fn redeem(customer: TestClient, code: Str) -> Reply {
  customer.post("/subscriptions/2/coupons", json.object().put("code", code).finish())
}

test "only staff publish and list coupons" {
  with_server(() => {
    ann = add_customer("ann")
    expect ann.post("/coupons", half_off).status() == 403 and ann.get("/coupons").status() == 403
    for (body, status) in [
      (half_off, 201),
      (half_off.replace("half", "HALF")[..], 409),
      (`{"code":"A","off":{"percent":101},"last_day":"2027-04-10"}`, 400),
      (`{"code":"A B","off":{"cents":100},"last_day":"2027-04-10"}`, 400),
      (`{"code":"A","off":{"cents":100},"last_day":"2027-02-28"}`, 400),
      (`{"code":"A","off":{"cents":100},"first_day":"2027-02-28","last_day":"2027-04-10"}`, 400),
    ] {
      expect admin().post("/coupons", body).status() == status
    }

    expect admin().get("/coupons").json_at("items")
      == `[{"id":1,"code":"HALF","off":{"percent":50},"first_day":"2027-03-01","last_day":"2027-04-10"}]`
  })
}

test "a coupon counts from the day it's redeemed, and cuts the month when it expires" {
  with_server(() => {
    add_plans()
    _ = admin().post("/coupons", half_off)
    ann = subscriber("ann", 1)
    skip_to("03-11")
    expect redeem(ann, "nope").status() == 404
    expect redeem(ann, "Half").status() == 201 and redeem(ann, "HALF").contains("coupon_used")

    preview = ann.get("/subscriptions/2/preview")
    expect line_cents(preview) == [-2100, 1050, 516, 2067]
    expect preview.text_at("lines.3.reasons.0") == "coupon_ended"
  })
}

test "a coupon that's given at signup is on the first invoice, unless it has expired" {
  with_server(() => {
    add_plans()
    _ = admin().post("/coupons", half_off)
    (ann, bo) = (add_customer("ann"), add_customer("bo"))
    expect subscribe(ann, 1, "half").status() == 201
    expect line_cents(issued(1)) == [1550]
    expect line_cents(ann.get("/subscriptions/2/preview")) == [516, 2067]

    skip_to("04-11")
    expect subscribe(bo, 1, "half").contains("coupon_expired")
    expect bo.get("/subscriptions/3/invoices").status() == 404
  })
}

test "a percentage is rounded to the nearest cent, and a half goes to the customer" {
  with_server(() => {
    _ = add_plan("Odd", 1, 1005)
    add_coupons()
    _ = subscriber("ann", 1, "TEN")
    first = issued(1)
    expect first.int_at("lines.size") == 1 and first.int_at("lines.0.terms.discount_cents") == 101
    expect first.int_at("total_cents") == 904
  })
}

test "a new coupon or plan goes by the clock alone, even if that's behind" {
  with_server(() => {
    add_plans()
    add_coupons()
    ann = subscriber("ann", 1)
    skip_to("04-01")
    _ = issued(2)
    move_clock(-3 * day)

    late = admin().post("/coupons", `{"code":"LATE","off":{"percent":10},"last_day":"2027-03-30"}`)
    expect late.status() == 201 and late.text_at("first_day") == "2027-03-29"
    expect problem(redeem(ann, "LATE")) == "409 coupon_expired"
    expect add_plan("New", 4, 100).text_at("prices.0.starts_on") == "2027-03-29"
  })
}

test "a customer can't guess at codes for long" {
  with_server(() => {
    add_plans()
    ann = subscriber("ann", 1)
    for at in 0..199 { expect redeem(ann, "guess{at}").status() == 404 }
    expect redeem(ann, "another").status() == 429
  })
}

// ## A price that's repeated

// Each line's kind, days, cents and reasons.
fn outline(invoice: Reply) -> List<Text> {
  json.decode<ModelInvoice>(invoice.body).lines.map(line => {
    days = "{line.first_day} to {line.last_day}".replace("2027-", "")
    "{line.kind} {days} {line.cents} {line.reasons.join("+")}"
  })
}

fn price_dates(invoice: Reply) -> List<Date> {
  json.decode<ModelInvoice>(invoice.body).lines.filter_map(line => line.terms.priced_on)
}

test "the same amount again isn't a price change, but may spare a customer" {
  with_server(() => {
    add_plans()
    ann = subscriber("ann", 1)
    expect publish_price(on("03-11"), 2000).status() == 201
    expect publish_price(on("03-21"), 3100).status() == 201
    _ = withdraw_price(on("03-11"))
    expect publish_price(on("04-11"), 3100, spares_before: on("04-01")).status() == 201
    expect publish_price(on("04-21"), 5000).status() == 201

    preview = ann.get("/subscriptions/2/preview")
    expect outline(preview) == ["advance 04-01 to 04-30 3100 renewal"]
    expect price_dates(preview) == [on("03-21")]
  })
}

test "a price that's brought forward leaves alone the days that were billed at it" {
  with_server(() => {
    add_plans()
    ann = subscriber("ann", 1)
    expect publish_price(on("04-21"), 6000).status() == 201
    skip_to("04-01")
    _ = issued(2)
    _ = withdraw_price(on("04-21"))
    expect publish_price(on("04-11"), 6000).status() == 201
    skip_to("04-26")
    _ = choose(ann, 3)
    skip_to("05-01")

    third = issued(3)
    expect outline(third) == [
      "credit 04-11 to 04-20 -1033 price_change",
      "credit 04-26 to 04-30 -1000 upgrade",
      "correction 04-11 to 04-20 2000 price_change",
      "correction 04-26 to 04-30 1550 upgrade",
      "advance 05-01 to 05-31 9300 renewal",
    ]
    expect price_dates(third) == ["03-01", "04-21", "04-11", "03-01", "03-01"].map(on)
    expect third.int_at("total_cents") == 10_817
  })
}

test "a month that an older build cut at a repeated price still settles" {
  with_server(() => {
    add_plans()
    ann = subscriber("ann", 1)
    expect publish_price(on("04-21"), 3100).status() == 201
    rest = ForgedLine { ..forged("advance", "04-21", "04-30", 1034), priced_on: "04-21" }
    expect forge_invoice([forged("advance", "04-01", "04-20", 2066), rest]) is none
    send_sql("update subscription set renews_at = {on("05-01").start_of_day()}")
    second = issued(2)
    expect price_dates(second) == ["03-01", "04-21"].map(on)
    expect outline(ann.get("/subscriptions/2/preview")) == ["advance 05-01 to 05-31 3100 renewal"]

    skip_to("04-11")
    _ = admin().post("/coupons", half_off.replace("04-10", "04-25"))
    _ = redeem(ann, "half")
    skip_to("05-01")
    third = issued(3)
    expect outline(third) == [
      "credit 04-11 to 04-20 -1033 coupon_started",
      "credit 04-21 to 04-25 -517 coupon_started",
      "correction 04-11 to 04-25 775 coupon_started",
      "advance 05-01 to 05-31 3100 renewal",
    ]
    expect price_dates(third) == ["03-01", "04-21", "03-01", "04-21"].map(on)
    expect issued(2).body == second.body
  })
}

// ## Sales and cuts

// Gives Basic a price, as an older build would have whatever came before it.
fn store_price(starts_on: Date, cents: Int, spares_before: Date?) {
  send_sql("insert into price values (1, {starts_on}, {cents}, {spares_before})")
}

// Basic goes up to $40, and those who were on it before April are spared.
fn publish_rise(starts_on: Str = "04-01") -> Reply {
  publish_price(on(starts_on), 4000, spares_before: on("04-01"))
}

test "a sale can't be ended by a price that would let a customer keep it" {
  with_server(() => {
    add_plans()
    _ = subscriber("ann", 1)
    expect publish_rise().status() == 201
    expect publish_price(on("05-10"), 500).status() == 201
    expect problem(publish_rise("05-13")) == "409 spares_after_cut"
    expect publish_price(on("05-13"), 4000).status() == 201

    skip_to("06-01")
    expect issued(3).int_at("total_cents") == 2848 and issued(4).int_at("total_cents") == 3100
    expect outline(issued(3)) == [
      "advance 05-01 to 05-09 900 renewal",
      "advance 05-10 to 05-12 48 price_change",
      "advance 05-13 to 05-31 1900 price_change",
    ]
  })
}

test "a sale can't be put just before a price that spares, or left there by a withdrawal" {
  with_server(() => {
    add_plans()
    ann = subscriber("ann", 1)
    _ = publish_rise()
    expect problem(publish_price(on("03-10"), 500)) == "409 spares_after_cut"
    expect publish_price(on("03-13"), 3100).status() == 201
    expect publish_price(on("03-10"), 500).status() == 201
    expect problem(withdraw_price(on("03-13"))) == "409 spares_after_cut"

    preview = ann.get("/subscriptions/2/preview")
    expect preview.int_at("total_cents") == 2848
    expect outline(preview) == [
      "credit 03-10 to 03-12 -300 price_change",
      "correction 03-10 to 03-12 48 price_change",
      "advance 04-01 to 04-30 3100 renewal",
    ]
    expect withdraw_price(on("03-10")).status() == 204
      and withdraw_price(on("03-13")).status() == 204
  })
}

test "a lasting cut can be kept, once its amount has been published again" {
  with_server(() => {
    add_plans()
    ann = subscriber("ann", 1)
    expect publish_price(on("03-10"), 2000).status() == 201
    expect problem(publish_rise()) == "409 spares_after_cut"
    expect publish_price(on("03-31"), 2000).status() == 201
    expect publish_rise().status() == 201

    preview = ann.get("/subscriptions/2/preview")
    expect preview.int_at("total_cents") == 1220
    expect outline(preview) == [
      "credit 03-10 to 03-31 -2200 price_change",
      "correction 03-10 to 03-31 1420 price_change",
      "advance 04-01 to 04-30 2000 renewal",
    ]
  })
}

test "a sale that goes up in steps isn't refused, and a price that spares then keeps its last" {
  with_server(() => {
    add_plans()
    ann = subscriber("ann", 1)
    expect publish_price(on("03-10"), 500).status() == 201
    expect publish_price(on("03-13"), 1000).status() == 201
    expect publish_rise().status() == 201

    preview = ann.get("/subscriptions/2/preview")
    expect outline(preview) == [
      "credit 03-10 to 03-31 -2200 price_change",
      "correction 03-10 to 03-12 48 price_change",
      "correction 03-13 to 03-31 613 price_change",
      "advance 04-01 to 04-30 1000 renewal",
    ]
    expect preview.int_at("total_cents") == -539
    expect preview.int_at("due_cents") == 0 and preview.int_at("credit_carried_cents") == 539
  })
}

test "a price can't turn the one after it into a cut that's kept, and other refusals come first" {
  with_server(() => {
    add_plans()
    expect publish_price(on("03-20"), 3100).status() == 201
    _ = publish_rise()
    expect problem(publish_price(on("03-10"), 3200)) == "409 spares_after_cut"
    expect problem(publish_price(on("03-01"), 3200)) == "400 too_early"
    expect problem(publish_price(on("03-25"), 500, on("03-26"))) == "400 bad_cutoff"
    expect problem(publish_price(on("03-20"), 500)) == "409 price_exists"
    expect price_days() == ["2027-03-01", "2027-03-20", "2027-04-01"]
  })
}

test "a cut that could be kept already blocks nothing, but can't be swapped for another" {
  with_server(() => {
    add_plans()
    expect publish_price(on("03-10"), 500).status() == 201
    store_price(on("04-01"), 4000, spares_before: on("04-01"))
    expect publish_price(on("03-05"), 3500).status() == 201
    expect publish_price(on("05-01"), 5000, spares_before: on("05-01")).status() == 201
    expect withdraw_price(on("03-05")).status() == 204
    expect problem(publish_price(on("03-20"), 400)) == "409 spares_after_cut"
    expect problem(withdraw_price(on("04-01"))) == "409 spares_after_cut"
    expect withdraw_price(on("03-10")).status() == 204
  })
}

// ## Reasons

test "the line after a pause says that the plan changed during it" {
  with_server(() => {
    add_plans()
    ann = subscriber("ann", 2)
    _ = choose(ann, 1)
    _ = pause(ann, "03-20", "04-10")
    skip_to("04-01")

    second = issued(2)
    expect second.int_at("total_cents") == -333
    expect outline(second)[3..] == ["advance 04-11 to 04-30 2067 resumed+downgrade"]
    expect second.text_at("lines.3.explanation").ends_with("Reason: resumed, downgrade.")
  })
}

// TEN takes off 10%, and HALF takes off 50% until 03-20.
fn add_coupons(ten_until: Str = "12-31") {
  ten = `{"code":"TEN","off":{"percent":10},"last_day":"2027-12-31"}`
  _ = admin().post("/coupons", ten.replace("12-31", ten_until))
  _ = admin().post("/coupons", half_off.replace("04-10", "03-20"))
}

test "the correction after a long pause says all that changed during it" {
  with_server(() => {
    add_plans()
    add_coupons()
    ann = subscriber("ann", 1, "HALF")
    _ = pause(ann, "03-11", "06-30")
    expect publish_price(on("04-15"), 6200).status() == 201
    skip_to("05-11")
    _ = resume(ann)
    skip_to("06-01")
    expect outline(issued(4)) == [
      "credit 05-11 to 05-31 0 resumed",
      "correction 05-11 to 05-31 4200 resumed+price_change+coupon_ended",
      "advance 06-01 to 06-30 6200 renewal",
    ]
  })
}

test "a coupon that's outdone during a pause, and runs out during it, has ended" {
  with_server(() => {
    add_plans()
    add_coupons(ten_until: "03-12")
    ann = subscriber("ann", 1, "TEN")
    _ = pause(ann, "03-05", "03-15")
    skip_to("03-08")
    _ = redeem(ann, "HALF")

    preview = ann.get("/subscriptions/2/preview")
    expect preview.int_at("total_cents") == 1830
    expect outline(preview) == [
      "credit 03-05 to 03-12 -720 paused",
      "credit 03-13 to 03-20 -800 paused+coupon_started",
      "correction 03-05 to 03-15 0 paused",
      "correction 03-16 to 03-20 250 resumed+coupon_ended+coupon_started",
      "advance 04-01 to 04-30 3100 renewal",
    ]
  })
}

// Ann has TEN, and redeems HALF on 03-11. This is her second invoice.
fn after_a_better_coupon(ten_until: Str) -> Reply {
  add_plans()
  add_coupons(ten_until)
  ann = subscriber("ann", 1, "TEN")
  skip_to("03-11")
  _ = redeem(ann, "HALF")
  skip_to("04-01")
  issued(2)
}

test "a coupon that gives way to a better one is replaced, and hasn't ended" {
  with_server(() => {
    second = after_a_better_coupon(ten_until: "12-31")
    expect outline(second) == [
      "credit 03-11 to 03-20 -900 coupon_replaced",
      "correction 03-11 to 03-20 500 coupon_replaced",
      "advance 04-01 to 04-30 2790 renewal",
    ]
    expect second.int_at("total_cents") == 2390
    expect second.text_at("lines.0.explanation").ends_with("Reason: coupon replaced.")
  })
}

test "a coupon that gives way on its last day is replaced too" {
  with_server(() => {
    expect outline(after_a_better_coupon(ten_until: "03-11")) == [
      "credit 03-11 to 03-11 -90 coupon_replaced",
      "credit 03-12 to 03-20 -900 coupon_started",
      "correction 03-11 to 03-20 500 coupon_replaced",
      "advance 04-01 to 04-30 3100 renewal",
    ]
  })
}

test "a coupon that gives way after its last day has ended" {
  with_server(() => {
    second = after_a_better_coupon(ten_until: "03-10")
    expect outline(second) == [
      "credit 03-11 to 03-20 -1000 coupon_started",
      "correction 03-11 to 03-20 500 coupon_ended+coupon_started",
      "advance 04-01 to 04-30 3100 renewal",
    ]
    expect second.int_at("total_cents") == 2600
  })
}

// ## Canceling

fn cancel(client: TestClient, last_day: Str? = none) -> Reply {
  body = if last_day is some(last) {
    json.object().put("last_day", on(last))
  } else {
    json.object()
  }

  client.post("/subscriptions/2/cancel", body.finish())
}

fn reinstate(client: TestClient) -> Reply { client.post("/subscriptions/2/reinstate", "") }

// As in "409 ended".
fn problem(reply: Reply) -> Text { "{reply.status()} {reply.text_at("code")}" }

// A final invoice's date and amounts.
fn closing(invoice: Reply) -> Text {
  expect invoice.json_at("final") == "true" and invoice.int_at("credit_carried_cents") == 0
  amounts = ["total", "credit_brought", "due", "refund"].map(name => {
    "{name} {invoice.int_at("{name}_cents")}"
  })

  "{invoice.text_at("date")}: {amounts.join(", ")}"
}

test "a customer who cancels is served until the renewal, and then gets one final invoice" {
  with_server(() => {
    add_plans()
    ann = subscriber("ann", 2)
    _ = choose(ann, 1)
    expect cancel(ann, "03-31").status() == 403
    canceled = cancel(ann)
    expect canceled.status() == 201
    expect canceled.body
      == `{"number":2,"kind":"cancel","requested_on":"2027-03-01","first_day":"2027-03-01",`
        + `"last_day":"2027-03-31","by":2}`
    expect problem(cancel(ann)) == "409 already_canceled"
    expect problem(subscribe(ann, 1)) == "409 already_subscribed"

    skip_to("04-01")
    expect closing(issued(2)) == "2027-04-01: total 0, credit_brought 0, due 0, refund 0"
    expect outline(issued(2)).is_empty()
    shown = ann.get("/subscriptions/2")
    expect shown.int_at("plan_id") == 2 and shown.json_at("terms") == `{"status":"canceled"}`
    expect not shown.contains("renews_on")
    expect admin().get("/refunds").json_at("items") == "[]"
    for refused in [
      ann.get("/subscriptions/2/preview"),
      reinstate(ann),
      choose(ann, 3),
      cancel(admin()),
    ] {
      expect problem(refused) == "409 ended"
    }

    skip_to("06-01")
    wait(5s)
    expect ann.get("/subscriptions/2/invoices/3").status() == 404
  })
}

test "staff can end service today, and the days after it are refunded" {
  with_server(() => {
    add_plans()
    add_coupons()
    ann = subscriber("ann", 1, "TEN")
    skip_to("03-10")
    expect problem(cancel(admin(), "03-09")) == "400 too_early"
    expect cancel(admin(), "03-10").int_at("by") == 1
    expect reinstate(ann).status() == 403
    preview = ann.get("/subscriptions/2/preview")

    skip_to("03-11")
    expect issued(2).body == preview.body
    expect outline(preview)
      == ["credit 03-11 to 03-31 -1890 canceled", "correction 03-11 to 03-31 0 canceled"]
    expect closing(preview) == "2027-03-11: total -1890, credit_brought 0, due 0, refund 1890"
    expect admin().get("/refunds").json_at("items")
      == `[{"subscription_id":2,"number":2,"date":"2027-03-11","refund_cents":1890}]`
    expect ann.get("/refunds").status() == 403
  })
}

test "an upgrade doesn't call a cancellation off, and what's owed for it is due" {
  with_server(() => {
    add_plans()
    ann = subscriber("ann", 1)
    _ = cancel(admin(), "03-20")
    skip_to("03-06")
    _ = choose(ann, 3)
    skip_to("03-21")

    second = issued(2)
    expect closing(second) == "2027-03-21: total 1900, credit_brought 0, due 1900, refund 0"
    expect outline(second) == [
      "credit 03-06 to 03-31 -2600 upgrade+canceled",
      "correction 03-06 to 03-20 4500 upgrade",
      "correction 03-21 to 03-31 0 canceled",
    ]
    expect second.text_at("lines.2.explanation")
      == "Corrected charge of $0.00 for no service, 2027-03-21 to 2027-03-31: 11 of 31 days at no"
        + " charge. Reason: canceled."
  })
}

test "the credit that an endless pause carried is refunded" {
  with_server(() => {
    add_plans()
    ann = subscriber("ann", 2)
    _ = pause(ann, "03-11")
    skip_to("04-05")
    expect issued(2).int_at("credit_carried_cents") == 4200
    expect cancel(ann).text_at("last_day") == "2027-04-30"
    expect cancel(admin(), "04-10").status() == 201
    expect reinstate(ann).status() == 403

    skip_to("04-11")
    expect outline(issued(3))
      == ["credit 04-11 to 04-30 0 canceled", "correction 04-11 to 04-30 0 canceled"]
    expect closing(issued(3)) == "2027-04-11: total 0, credit_brought 4200, due 0, refund 4200"
  })
}

test "days that were billed as canceled are charged at the kept price once it's called off" {
  with_server(() => {
    add_plans()
    _ = subscriber("ann", 1)
    expect publish_price(on("03-15"), 5000, spares_before: on("03-15")).status() == 201
    _ = cancel(admin(), "04-10")
    skip_to("04-10")
    second = issued(2)
    expect not second.contains("final") and not second.contains("refund_cents")
    expect outline(second)
      == ["advance 04-01 to 04-10 1033 renewal", "advance 04-11 to 04-30 0 canceled"]
    expect reinstate(admin()).body
      == `{"number":2,"kind":"reinstate","requested_on":"2027-04-10","first_day":"2027-04-10","by":1}`
    expect problem(reinstate(admin())) == "409 not_canceled"

    skip_to("05-01")
    third = issued(3)
    expect third.text_at("date") == "2027-05-01" and third.int_at("total_cents") == 5167
    expect outline(third) == [
      "credit 04-11 to 04-30 0 reinstated",
      "correction 04-11 to 04-30 2067 reinstated",
      "advance 05-01 to 05-31 3100 renewal",
    ]
  })
}

test "a last day that's a renewal day is billed, on the plan that was waiting" {
  with_server(() => {
    add_plans()
    ann = subscriber("ann", 2)
    _ = cancel(admin(), "03-20")
    expect choose(ann, 1).text_at("first_day") == "2027-04-01"
    _ = cancel(admin(), "04-01")

    skip_to("04-02")
    expect outline(issued(2))
      == ["advance 04-01 to 04-01 103 downgrade", "advance 04-02 to 04-30 0 canceled"]
    expect closing(issued(3)) == "2027-04-02: total 0, credit_brought 0, due 0, refund 0"
    expect outline(issued(3)).is_empty()
  })
}

// Staff give Ann a last day of 12-31, and she brings it forward on 03-10.
fn leaves_sooner() -> TestClient {
  add_plans()
  ann = subscriber("ann", 1)
  _ = cancel(admin(), "03-31")
  expect problem(cancel(ann)) == "409 already_canceled"
  _ = cancel(admin(), "12-31")
  skip_to("03-10")
  canceled = cancel(ann)
  expect canceled.status() == 201
  expect canceled.text_at("last_day") == "2027-03-31" and canceled.int_at("by") == 2
  ann
}

test "a customer can bring staff's far-off last day forward, but still can't call it off" {
  with_server(() => {
    ann = leaves_sooner()
    expect problem(cancel(ann)) == "409 already_canceled" and reinstate(ann).status() == 403
    expect admin().get("/subscriptions").text_at("items.0.last_day") == "2027-03-31"
    skip_to("04-01")
    expect closing(issued(2)) == "2027-04-01: total 0, credit_brought 0, due 0, refund 0"
    expect outline(issued(2)).is_empty()
  })
}

test "staff call off a last day that was brought forward altogether" {
  with_server(() => {
    ann = leaves_sooner()
    expect reinstate(admin()).status() == 201
    expect not ann.get("/subscriptions/2").contains("last_day")
    expect cancel(ann).status() == 201 and reinstate(ann).status() == 201
  })
}

test "a last day on the renewal day can be brought forward, until that day has begun" {
  with_server(() => {
    add_plans()
    ann = subscriber("ann", 1)
    _ = cancel(admin(), "04-01")
    expect cancel(ann, "03-31").status() == 403
    expect cancel(ann).status() == 201

    _ = cancel(admin(), "04-01")
    hold_job_off()
    skip_to("04-01")
    expect problem(cancel(ann)) == "409 already_canceled"
  })
}

test "at the limit a customer can cancel, and only staff can call it off" {
  with_server(() => {
    add_plans()
    (ann, bo) = (subscriber("ann", 1), subscriber("bo", 1))
    for _ in 0..100 { _ = pause(ann, "03-30", "03-31") }

    expect cancel(ann).status() == 201
    expect problem(reinstate(ann)) == "409 too_many_changes"
    expect reinstate(bo).status() == 404
    expect reinstate(admin()).status() == 201 and choose(admin(), 2).status() == 403
    expect cancel(bo).status() == 404 and cancel(bo, "03-31").status() == 404
    expect admin().post("/subscriptions/1/cancel", `{}`).status() == 404
  })
}

test "at the limit, that refusal comes before the one for calling off staff's cancellation" {
  with_server(() => {
    add_plans()
    ann = subscriber("ann", 1)
    for _ in 0..100 { _ = pause(ann, "03-30", "03-31") }

    _ = cancel(admin(), "03-10")
    expect problem(reinstate(ann)) == "409 too_many_changes"
    expect cancel(admin()).status() == 201
    expect ann.get("/subscriptions/2").text_at("last_day") == "2027-03-31"
  })
}

test "staff's cancellations count toward the monthly limit, but not toward an hourly one" {
  with_server(() => {
    add_plans()
    ann = subscriber("ann", 1)
    for _ in 0..201 { expect cancel(admin()).status() == 201 }
    for _ in 0..199 { expect problem(choose(ann, 2)) == "409 too_many_changes" }
    expect cancel(ann).status() == 429
  })
}

test "a cancellation needs no body, and a customer can call off their own" {
  with_server(() => {
    add_plans()
    ann = subscriber("ann", 1)
    preview = ann.get("/subscriptions/2/preview")
    expect ann.post("/subscriptions/2/cancel", "").status() == 201
    expect reinstate(ann).int_at("by") == 2
    skip_to("04-01")
    expect issued(2).body == preview.body
  })
}

test "a resume or a reinstatement that names a day is refused, and doesn't start today" {
  with_server(() => {
    add_plans()
    ann = subscriber("ann", 1)
    _ = pause(ann, "03-05", "04-30")
    skip_to("03-10")
    expect ann.post("/subscriptions/2/resume", `{"first_day":"2027-04-01"}`).status() == 400
    expect ann.get("/subscriptions/2/preview").int_at("total_cents") == -2700
    expect ann.post("/subscriptions/2/resume", `{}`).status() == 201

    _ = cancel(ann)
    expect ann.post("/subscriptions/2/reinstate", `{"last_day":"2027-04-30"}`).status() == 400
    expect ann.get("/subscriptions/2").text_at("last_day") == "2027-03-31"
    expect reinstate(ann).status() == 201
  })
}

test "once a subscription has ended, a 404 and then a bad body are still refused first" {
  with_server(() => {
    add_plans()
    (ann, bo) = (subscriber("ann", 1), add_customer("bo"))
    _ = cancel(admin(), "03-10")
    skip_to("03-11")
    expect choose(ann, 9).status() == 404 and redeem(ann, "NOPE").status() == 404
    expect ann.post("/subscriptions/2/resume", `{"x":1}`).status() == 400
    expect problem(resume(ann)) == "409 ended"
    expect bo.post("/subscriptions/2/resume", `{"x":1}`).status() == 404
  })
}

test "neither a late job nor a clock that's behind keeps a subscription from having ended" {
  with_server(() => {
    add_plans()
    ann = subscriber("ann", 1)
    _ = cancel(admin(), "03-10")
    is_job_late = each(true, false)
    if is_job_late { hold_job_off() }
    skip_to("03-11")
    if not is_job_late {
      _ = issued(2)
      move_clock(-13h)
    }

    for refused in [ann.get("/subscriptions/2/preview"), reinstate(admin())] {
      expect problem(refused) == "409 ended"
    }
  })
}

test "a canceled subscription shows its last day, and once it has ended, nothing that was to come" {
  with_server(() => {
    add_plans()
    ann = subscriber("ann", 2)
    expect publish_price(on("03-02"), 7000, spares_before: on("03-02"), plan_id: 2).status() == 201
    _ = choose(ann, 1)
    _ = pause(ann, "03-20")
    for (last_day, renews) in [("04-01", true), ("03-31", false)] {
      _ = cancel(admin(), last_day)
      shown = ann.get("/subscriptions/2")
      expect shown.text_at("last_day") == "2027-{last_day}"
        and shown.contains("renews_on") == renews
      expect shown.int_at("downgrades_to") == 1 and shown.int_at("pauses.size") == 1
    }

    _ = reinstate(admin())
    for path in ["/subscriptions", "/subscriptions/2"] {
      expect not admin().get(path).contains("last_day")
    }

    _ = cancel(ann)
    skip_to("04-05")
    expect ann.get("/subscriptions/2").body
      == `{"id":2,"started_on":"2027-03-01","last_day":"2027-03-31","plan_id":2,`
        + `"on_plan_since":"2027-03-01","keeps_old_price":false,"terms":{"status":"canceled"},`
        + `"pauses":[]}`
    expect admin().get("/subscriptions").json_at("items")
      == `[{"id":2,"name":"ann","started_on":"2027-03-01","last_day":"2027-03-31"}]`
    expect ann.get("/subscriptions/2/changes").int_at("items.size") == 6
  })
}

test "refunds are listed newest first, then by falling id, and a page at a time" {
  with_server(() => {
    add_plans()
    for who, last_day in ["03-11", "03-10", "03-11", "03-10"] {
      _ = subscriber("c{who}", 1)
      _ = admin()
        .post("{path_of(who)}/cancel", json.object().put("last_day", on(last_day)).finish())
    }

    skip_to("03-12")
    for who in 0..4 { _ = issued(2, path_of(who)) }
    first = admin().get("/refunds?limit=3")
    expect List.filled_by(3, at => first.int_at("items.{at}.subscription_id")) == [4, 2, 5]
    expect admin().get("/refunds?after={first.text_at("next")}").json_at("items")
      == `[{"subscription_id":3,"number":2,"date":"2027-03-11","refund_cents":2100}]`
  })
}

// ## Coming back

test "a customer who comes back within their old month starts afresh" {
  with_server(() => {
    add_plans()
    add_coupons()
    ann = subscriber("ann", 1, "TEN")
    _ = pause(ann, "03-20", "04-30")
    expect publish_price(on("03-05"), 6200, spares_before: on("03-05")).status() == 201
    _ = cancel(admin(), "03-10")
    skip_to("03-15")
    expect issued(2).int_at("refund_cents") == 1890
    expect problem(subscribe(ann, 1, "TEN")) == "409 coupon_used"
    expect subscribe(ann, 1).body == `{"id":2,"started_on":"2027-03-15","renews_on":"2027-04-15"}`
    expect issued(3).int_at("credit_brought_cents") == 0
    expect outline(issued(3)) == ["advance 03-15 to 04-14 6200 signup"]
    expect problem(redeem(ann, "TEN")) == "409 coupon_used"
    expect problem(reinstate(admin())) == "409 not_canceled"
    expect admin().get("/subscriptions").json_at("items")
      == `[{"id":2,"name":"ann","started_on":"2027-03-15"}]`

    skip_to("03-25")
    expect choose(ann, 3).int_at("number") == 4
    skip_to("04-15")
    fourth = issued(4)
    expect fourth.text_at("date") == "2027-04-15" and fourth.int_at("total_cents") == 11_400
    expect outline(fourth) == [
      "credit 03-25 to 04-14 -4200 upgrade",
      "correction 03-25 to 04-14 6300 upgrade",
      "advance 04-15 to 05-14 9300 renewal",
    ]
    for list in ["invoices", "changes"] {
      expect ann.get("/subscriptions/2/{list}").int_at("items.size") == 4
    }
  })
}

test "coming back first issues the invoices that a late job owes, and starts the count again" {
  with_catalog(() => {
    ann = subscriber("ann", 1)
    for _ in 0..100 { _ = cancel(admin(), "04-10") }
    hold_job_off()
    skip_to("04-11")
    expect subscribe(ann, 1).status() == 201
    expect [2, 3, 4].map(number => issued(number).text_at("date"))
      == ["2027-04-01", "2027-04-11", "2027-04-11"]
    expect issued(3).json_at("final") == "true"
    expect choose(ann, 2).int_at("number") == 101
  })
}

test "a clock that's behind can't bring a customer back on a day that they've paid for" {
  with_server(() => {
    add_plans()
    ann = subscriber("ann", 1)
    _ = cancel(admin(), "03-10")
    skip_to("03-11")
    _ = issued(2)
    move_clock(-13h)
    expect subscribe(ann, 1).text_at("started_on") == "2027-03-11"
  })
}

// ## Moving a coupon's last day

// The ids of the coupons that `add_coupons` publishes.
const ten_id = 1
const half_id = 2

fn move_coupon(id: Int, last_day: Str) -> Reply {
  admin().post("/coupons/{id}/last_day", json.object().put("last_day", on(last_day)).finish())
}

test "a coupon that's cut short ends for those who have it, and can't be redeemed after that" {
  with_server(() => {
    add_plans()
    add_coupons()
    ann = subscriber("ann", 1, "TEN")
    skip_to("03-10")
    moved = move_coupon(ten_id, "03-10")
    expect moved.status() == 200
    expect moved.body
      == `{"id":1,"code":"TEN","off":{"percent":10},"first_day":"2027-03-01","last_day":"2027-03-10"}`
    expect admin().get("/coupons").json_at("items.0") == moved.body
    expect ann.get("/subscriptions/2/changes").int_at("items.size") == 1
    preview = ann.get("/subscriptions/2/preview")
    expect preview.int_at("total_cents") == 3310
    expect outline(preview) == [
      "credit 03-11 to 03-31 -1890 coupon_ended",
      "correction 03-11 to 03-31 2100 coupon_ended",
      "advance 04-01 to 04-30 3100 renewal",
    ]

    skip_to("03-11")
    expect problem(subscribe(add_customer("bo"), 1, "TEN")) == "409 coupon_expired"
    skip_to("04-01")
    expect issued(2).body == preview.body
  })
}

test "a coupon that's extended lasts longer for those who have it" {
  with_server(() => {
    add_plans()
    add_coupons()
    ann = subscriber("ann", 1, "HALF")
    skip_to("03-20")
    _ = move_coupon(half_id, "04-10")
    expect problem(redeem(ann, "HALF")) == "409 coupon_used"
    skip_to("04-01")
    expect issued(2).int_at("total_cents") == 2033
    expect outline(issued(2)) == [
      "credit 03-21 to 03-31 -1100 coupon_started",
      "correction 03-21 to 03-31 550 coupon_started",
      "advance 04-01 to 04-10 516 renewal",
      "advance 04-11 to 04-30 2067 coupon_ended",
    ]
  })
}

test "when the better coupon is cut short, the other one counts again" {
  with_server(() => {
    add_plans()
    add_coupons()
    ann = subscriber("ann", 1, "TEN")
    skip_to("03-05")
    _ = redeem(ann, "HALF")
    _ = move_coupon(half_id, "03-14")
    preview = ann.get("/subscriptions/2/preview")
    expect preview.int_at("total_cents") == 2390
    expect outline(preview) == [
      "credit 03-05 to 03-14 -900 coupon_replaced",
      "correction 03-05 to 03-14 500 coupon_replaced",
      "advance 04-01 to 04-30 2790 renewal",
    ]
  })
}

test "a last day that's moved and moved back leaves no mark on the invoice" {
  with_server(() => {
    add_plans()
    add_coupons()
    _ = subscriber("ann", 1, "TEN")
    _ = move_coupon(ten_id, "03-15")
    skip_to("03-15")
    for _ in 0..2 { expect move_coupon(ten_id, "12-31").status() == 200 }
    skip_to("04-01")
    expect outline(issued(2)) == ["advance 04-01 to 04-30 2790 renewal"]
  })
}

test "a coupon that has expired can be run again" {
  with_server(() => {
    add_plans()
    add_coupons()
    ann = subscriber("ann", 1)
    skip_to("04-11")
    expect problem(redeem(ann, "HALF")) == "409 coupon_expired"
    _ = move_coupon(half_id, "04-20")
    redeemed = redeem(ann, "HALF")
    expect redeemed.status() == 201 and redeemed.text_at("first_day") == "2027-04-11"
    skip_to("05-01")
    expect issued(3).int_at("total_cents") == 2584
    expect outline(issued(3)) == [
      "credit 04-11 to 04-20 -1033 coupon_started",
      "correction 04-11 to 04-20 517 coupon_started",
      "advance 05-01 to 05-31 3100 renewal",
    ]
  })
}

test "a final invoice settles a coupon that was cut short" {
  with_server(() => {
    add_plans()
    add_coupons()
    _ = subscriber("ann", 1, "TEN")
    _ = cancel(admin(), "03-20")
    _ = move_coupon(ten_id, "03-10")
    skip_to("03-21")
    expect closing(issued(2)) == "2027-03-21: total -890, credit_brought 0, due 0, refund 890"
    expect outline(issued(2)) == [
      "credit 03-11 to 03-31 -1890 coupon_ended+canceled",
      "correction 03-11 to 03-20 1000 coupon_ended",
      "correction 03-21 to 03-31 0 canceled",
    ]
  })
}

test "only staff move a last day, and not to before today or the coupon's first day" {
  with_server(() => {
    add_plans()
    add_coupons()
    ann = subscriber("ann", 1)
    skip_to("03-10")
    _ = admin().post(
      "/coupons",
      `{"code":"MAY","off":{"cents":100},"first_day":"2027-05-01","last_day":"2027-05-31"}`,
    )
    expect problem(move_coupon(3, "03-09")) == "400 too_early"
    expect problem(move_coupon(3, "04-30")) == "400 bad_days"
    expect move_coupon(3, "05-01").status() == 200
    for body in [`{}`, `{"last_day":"2027-05-02","first_day":"2027-04-01"}`] {
      expect admin().post("/coupons/3/last_day", body).status() == 400
    }

    expect move_coupon(99, "05-01").status() == 404
    expect ann.post("/coupons/3/last_day", `{"last_day":"2027-05-02"}`).status() == 403
    listed = admin().get("/coupons")
    expect List.filled_by(3, at => listed.text_at("items.{at}.last_day"))
      == ["2027-12-31", "2027-03-20", "2027-05-01"]

    skip_to("03-21")
    expect problem(move_coupon(half_id, "03-20")) == "400 too_early"
  })
}

test "a clock that's behind can't end a coupon on a day that has been settled" {
  with_server(() => {
    add_plans()
    add_coupons()
    _ = subscriber("ann", 1, "TEN")
    skip_to("04-01")
    _ = issued(2)
    move_clock(-3 * day)
    expect problem(move_coupon(ten_id, "03-30")) == "400 too_early"
    expect move_coupon(ten_id, "04-01").status() == 200
  })
}

test "a clock that's behind can't put a move before the last one" {
  with_server(() => {
    add_plans()
    add_coupons()
    _ = subscriber("ann", 1, "TEN")
    skip_to("03-11")
    _ = (move_coupon(ten_id, "03-25"), move_coupon(half_id, "03-20"))
    move_clock(-13h)
    expect problem(move_coupon(ten_id, "03-10")) == "400 too_early"
    expect move_coupon(half_id, "03-10").status() == 200  // The same day again wasn't a move.
  })
}

test "running a coupon again gives it back to someone who had it, and changes no settled month" {
  with_server(() => {
    add_plans()
    add_coupons()
    ann = subscriber("ann", 1, "HALF")
    skip_to("04-11")
    second = issued(2)
    _ = move_coupon(half_id, "04-20")
    expect problem(redeem(ann, "HALF")) == "409 coupon_used"
    skip_to("05-01")
    expect outline(issued(3)) == [
      "credit 04-11 to 04-20 -1033 coupon_started",
      "correction 04-11 to 04-20 517 coupon_started",
      "advance 05-01 to 05-31 3100 renewal",
    ]
    expect issued(2).body == second.body
  })
}

test "a coupon that's run again months later counts only from the day of the move" {
  with_server(() => {
    add_plans()
    add_coupons()
    ann = subscriber("ann", 1, "HALF")
    skip_to("11-28")
    _ = issued(9)
    _ = move_coupon(half_id, "11-30")
    preview = ann.get("/subscriptions/2/preview")
    expect preview.int_at("total_cents") == 2945
    expect outline(preview) == [
      "credit 11-28 to 11-30 -310 coupon_started",
      "correction 11-28 to 11-30 155 coupon_started",
      "advance 12-01 to 12-31 3100 coupon_ended",
    ]

    skip_to("12-01")
    expect issued(10).body == preview.body
  })
}

test "a coupon that's run again in the month that it ran out leaves the days in between alone" {
  with_server(() => {
    add_plans()
    add_coupons()
    ann = subscriber("ann", 1, "HALF")
    skip_to("03-26")
    is_older_move = each(false, true)
    if is_older_move {
      moves = `[{"moved_on":"2027-03-26","old_last_day":"2027-03-20"}]`
      send_sql(
        "update coupon set last_day = '2027-04-10', moves = {moves}::text::jsonb where id = 2"
      )
    } else {
      _ = move_coupon(half_id, "04-10")
    }

    preview = ann.get("/subscriptions/2/preview")
    expect preview.int_at("total_cents") == 2283
    expect outline(preview) == [
      "credit 03-26 to 03-31 -600 coupon_started",
      "correction 03-26 to 03-31 300 coupon_started",
      "advance 04-01 to 04-10 516 renewal",
      "advance 04-11 to 04-30 2067 coupon_ended",
    ]

    skip_to("03-28")
    for last_day in ["03-28", "04-10"] { _ = move_coupon(half_id, last_day) }
    expect ann.get("/subscriptions/2/preview").body == preview.body
  })
}

test "a coupon that gives way between its old last day and the move has ended, and isn't replaced" {
  with_server(() => {
    add_plans()
    add_coupons()
    ann = subscriber("ann", 1, "HALF")
    _ = redeem(ann, "TEN")
    skip_to("03-26")
    _ = move_coupon(half_id, "04-30")
    expect outline(ann.get("/subscriptions/2/preview")) == [
      "credit 03-21 to 03-31 -1100 coupon_started",
      "correction 03-21 to 03-25 450 coupon_ended+coupon_started",
      "correction 03-26 to 03-31 300 coupon_replaced",
      "advance 04-01 to 04-30 1550 renewal",
    ]
  })
}

test "the line after a pause is compared with a settled day as it was settled" {
  with_server(() => {
    add_plans()
    add_coupons()
    ann = subscriber("ann", 1, "HALF")
    _ = pause(ann, "03-25", "04-15")
    skip_to("04-11")
    _ = issued(2)
    for last_day in ["04-12", "05-31"] { _ = move_coupon(half_id, last_day) }
    expect outline(ann.get("/subscriptions/2/preview")) == [
      "credit 04-16 to 04-30 -1550 coupon_started",
      "correction 04-16 to 04-30 775 resumed+coupon_started",
      "advance 05-01 to 05-31 1550 renewal",
    ]
  })
}

test "a move on the renewal day comes after that day's invoice, even if the job is late" {
  with_server(() => {
    add_plans()
    add_coupons()
    ann = subscriber("ann", 1, "HALF")
    preview = ann.get("/subscriptions/2/preview")
    hold_job_off()
    skip_to("04-01")
    _ = move_coupon(half_id, "04-10")
    _ = cancel(ann)  // This issues the invoice.
    expect issued(2).body == preview.body
    expect outline(ann.get("/subscriptions/2/preview")) == [
      "credit 04-01 to 04-10 -1033 coupon_started",
      "correction 04-01 to 04-10 516 coupon_started",
    ]
  })
}

test "a coupon that's run again does nothing for a subscription that has ended, or for a return" {
  with_server(() => {
    add_plans()
    add_coupons()
    ann = subscriber("ann", 1, "HALF")
    _ = cancel(admin(), "03-25")
    preview = ann.get("/subscriptions/2/preview")
    hold_job_off()
    skip_to("03-26")
    _ = move_coupon(half_id, "04-30")
    expect problem(subscribe(ann, 1, "HALF")) == "409 coupon_used"
    _ = subscribe(ann, 1)
    expect issued(2).body == preview.body
    expect outline(issued(3)) == ["advance 03-26 to 04-25 3100 signup"]
  })
}

test "a move changes nothing for a customer who has another coupon, or none" {
  with_server(() => {
    add_plans()
    add_coupons()
    _ = subscriber("ann", 1, "TEN")
    _ = subscriber("bo", 1)
    skip_to("03-10")
    before = [2, 3].map(all_shown_for)
    for last_day in ["03-10", "12-31"] {
      expect move_coupon(half_id, last_day).status() == 200
      expect [2, 3].map(all_shown_for) == before
    }

    skip_to("04-01")
    expect outline(issued(2)) == ["advance 04-01 to 04-30 2790 renewal"]
    expect outline(issued(2, "/subscriptions/3")) == ["advance 04-01 to 04-30 3100 renewal"]
  })
}

fn all_shown_for(id: Int) -> List<Text> {
  ["", "/changes", "/invoices", "/invoices/1", "/preview"].map(path => {
    admin().get("/subscriptions/{id}{path}").body
  })
}

test "a coupon that an older build saved can be moved" {
  with_server(() => {
    add_plans()
    send_sql("""
      insert into coupon (code, cents_off, first_day, last_day)
      values ('OLD', 3100, '2026-01-01', '2026-01-31')
      """)
    expect move_coupon(1, "03-10").text_at("first_day") == "2026-01-01"
    _ = subscriber("ann", 1, "OLD")
    expect outline(issued(1))
      == ["advance 03-01 to 03-10 0 signup", "advance 03-11 to 03-31 2100 coupon_ended"]
  })
}

// ## Races and failures

test "of two returns that race each other and the final invoice, one is billed" {
  with_server(() => {
    add_plans()
    ann = subscriber("ann", 1)
    expect tasks.map_index(2, _ => cancel(ann).status()).sorted() == [201, 409]
    preview = ann.get("/subscriptions/2/preview")
    skip_to("04-01")

    statuses = tasks.map_index(3, at => {
      if at == 1 { reinstate(admin()).status() } else { subscribe(ann, 1).status() }
    })

    expect statuses.sorted() == [201, 409, 409] and statuses[1] == 409
    expect issued(2).body == preview.body
    expect ann.get("/subscriptions/2/invoices").int_at("items.size") == 3
  })
}

test "of two signups at once, one is billed" {
  with_server(() => {
    add_plans()
    ann = add_customer("ann")
    statuses = tasks.map_index(2, _ => subscribe(ann, 1).status())
    expect statuses.sorted() == [201, 409]
    expect ann.get("/subscriptions/2/invoices").int_at("items.size") == 1
  })
}

test "changes that race each other and the renewal are all billed, once" {
  with_server(() => {
    add_plans()
    _ = admin().post("/coupons", half_off)
    ann = subscriber("ann", 1)
    preview = ann.get("/subscriptions/2/preview")
    skip_to("04-01")

    statuses = tasks.map_index(4, at => match at {
      0 | 1 => choose(ann, 2).status()
      2 => redeem(ann, "half").status()
      else => pause(ann, "04-16").status()
    })

    expect statuses.sorted() == [201, 201, 201, 409]
    expect issued(2).body == preview.body
    expect ann.get("/subscriptions/2/invoices").int_at("items.size") == 2
    expect line_cents(ann.get("/subscriptions/2/preview")) == [-3100, 1033, 1034, 0, 0]
  })
}

test "a move that races a renewal waits for it, and so can't reach into the month that it settles" {
  with_server(() => {
    add_plans()
    add_coupons()
    ann = subscriber("ann", 1, "HALF")
    preview = ann.get("/subscriptions/2/preview")
    hold_job_off()
    skip_to("04-01")

    // To the server that's asked for the move, it's March 31 again.
    reply = race_an_invoice(() => expect choose(ann, 2).status() == 201, 13h, () => {
      move_coupon(half_id, "03-31")
    })

    expect problem(reply) == "400 too_early"
    expect issued(2).body == preview.body
  })
}

fn hold_up_invoices(time_held: Duration) {
  with db.Pool = db.new_pool(), db.Db = test_db.of_scene() {
    db.transaction_no_retry(tx => {
      _ = tx.execute_and_count("lock table invoice in share mode")
      wait(time_held)
    })
  }
}

test "of a sale and a price that spares, sent at once, one is refused" {
  with_server(() => {
    add_plans()
    answers = tasks.map_index(2, at => {
      outcome(if at == 0 { publish_price(on("03-10"), 500) } else { publish_rise() }, 201)
    })

    expect answers.sorted() == ["saved", "spares_after_cut"]
  })
}

// `issue` works out an invoice, but is kept from saving it until after the clock has been set back
// and staff's request has been sent. Returns the reply to that.
fn race_an_invoice(issue: fn(), lag: Duration, send: fn() -> Reply) -> Reply {
  replies = tasks.map_index(3, turn => {
    wait(turn * 500ms)
    if turn == 0 { hold_up_invoices(2s) }
    if turn == 1 { issue() }
    if turn < 2 { return none }
    move_clock(-lag)
    some(send())
  })

  replies[2] else panic("the last turn sends it")
}

test "a price can't be withdrawn or published for a day that's being settled" {
  with_server(() => {
    add_plans()
    ann = subscriber("ann", 1)
    is_withdrawal = each(true, false)
    if is_withdrawal { expect publish_price(on("03-31"), 49_900).status() == 201 }
    hold_job_off()
    skip_to("04-01")

    reply = race_an_invoice(() => expect choose(ann, 2).status() == 201, 37h, () => {
      if is_withdrawal { withdraw_price(on("03-31")) } else { publish_price(on("03-31"), 6200) }
    })

    expect (reply.status(), issued(2).int_at("total_cents"))
      == if is_withdrawal { (409, 51_410) } else { (400, 3100) }
    expect reply.text_at("code") == if is_withdrawal { "too_late" } else { "too_early" }
  })
}

// Each of these has an invoice worked out on 04-01.
type Issuer = job | change | signup | comeback
type HoursBehind = Int where 0 <= it <= 960
type MarchDay = Int where 2 <= it <= 32

fn march(number: MarchDay) -> Text {
  if number == 32 { "04-01" } else { "03-{number.zero_pad(2)}" }
}

fn Issuer.ask(self, customer: TestClient) {
  match self {
    :job => {}
    :change => expect cancel(customer).status() == 201
    :signup | :comeback => expect subscribe(customer, 1).status() == 201
  }
}

test "whatever races an invoice, each day up to its date stands charged at its listed price" (
  issuer: Issuer,
  lag: HoursBehind,
  starts: MarchDay,
  is_withdrawal: Bool,
) {
  set_time_limit(5m)
  with_server(() => {
    add_plans()
    ann = if issuer is :signup { add_customer("ann") } else { subscriber("ann", 1) }
    if is_withdrawal {
      expect publish_price(on(march(starts)), 6200).status() == 201
    }

    if issuer is :comeback { _ = cancel(ann) }
    if issuer is not :job { hold_job_off() }
    restart_at(on("04-01").start_of_day() - 5s)
    wait(on("04-01").start_of_day() - 300ms - Clock.now())

    _ = race_an_invoice(() => issuer.ask(ann), lag * 1h, () => {
      if is_withdrawal {
        withdraw_price(on(march(starts)))
      } else {
        publish_price(on(march(starts)), 6200)
      }
    })

    count = match issuer {
      :signup => 1
      :job | :change => 2
      :comeback => 3
    }

    lines =
      List.filled_by(count, at => json.decode<ModelInvoice>(issued(at + 1).body).lines).join([])
    prices = json.decode<List<Price>>(admin().get("/plans").json_at("items.0.prices"))
    for number in (if issuer is :signup { 32 } else { 2 })..=32 {
      date = on(march(number))
      charge = lines.last_where(line => line.first_day <= date <= line.last_day)
      expect charge?.terms.price_cents == prices.last_where(price => price.starts_on <= date)?.cents
    }
  })
}

test "of two moves that race each other and a redemption, the one that stands is billed" {
  with_server(() => {
    add_plans()
    add_coupons()
    ann = subscriber("ann", 1)
    statuses = tasks.map_index(3, at => match at {
      0 => move_coupon(half_id, "03-10").status()
      1 => redeem(ann, "HALF").status()
      else => move_coupon(half_id, "03-25").status()
    })

    expect statuses == [200, 201, 200]
    last_day = admin().get("/coupons").text_at("items.1.last_day")
    expect last_day is "2027-03-10" | "2027-03-25"
    expect ann.get("/subscriptions/2/preview").text_at("lines.1.last_day") == last_day
  })
}

test "a retry doesn't change the plan twice, even if a reply is lost" {
  with_server(() => {
    add_plans()
    ann = subscriber("ann", 1).with_header("idempotency-key", "k")
    _ = simulate(only: [:lost_reply], () => choose(ann, 2))
    expect choose(ann, 2).status() == 201
    expect ann.get("/subscriptions/2/changes").int_at("items.size") == 1
  })
}

// Expects the invoice to be issued once and whole.
fn renew_despite(only: [sim.FaultKind] = sim.FaultKind.all, except: [sim.FaultKind] = []) {
  with_server(() => {
    add_plans()
    ann = subscriber("ann", 1)
    _ = choose(ann, 2)
    preview = ann.get("/subscriptions/2/preview")
    restart_at(on("04-01").start_of_day() - 5s)
    wait(on("04-01").start_of_day() - 200ms - Clock.now())

    simulate(only, except, () => wait(1s))
    expect becomes_true(30m, () => ann.get("/subscriptions/2/invoices/2").end is :status(200))
    expect issued(2).body == preview.body
    expect ann.get("/subscriptions/2/invoices").int_at("items.size") == 2
  })
}

// A renewal has more faults than one test gets to try, so these share them out.
test "a renewal survives a lost request" {
  set_time_limit(5m)
  renew_despite(only: [:lost_request])
}

test "a renewal survives a lost reply" {
  set_time_limit(5m)
  renew_despite(only: [:lost_reply])
}

test "a renewal survives a crash or a power loss" {
  set_time_limit(5m)
  renew_despite(only: [:crash, :power_loss])
}

test "a renewal survives every other fault" {
  set_time_limit(5m)
  renew_despite(except: [:lost_request, :lost_reply, :crash, :power_loss])
}

// ## Every route

fn with_catalog(scene: fn()) {
  with_server(() => {
    add_plans()
    for code in ["half", "spare"] { _ = admin().post("/coupons", half_off.replace("half", code)) }
    scene()
  })
}

fn set_up_customer(name: Str) -> Customer {
  customer = add_customer(name)

  // A plan of their own puts their name on their invoices, where a leak would show it.
  tier = Int(name.bytes[0])  // The names have different initials.
  plan_id = add_plan("Plan for {name}", tier, 1_234_567 * tier).int_at("id")
  _ = publish_price(on("03-21"), 4000, spares_before: on("03-01"), plan_id: plan_id)
  _ = publish_price(on("03-22"), 5000, plan_id: plan_id)
  _ = withdraw_price(on("03-22"), plan_id)
  _ = move_coupon(1, "04-20")

  signup = subscribe(customer, plan_id)
  path = "/subscriptions/{signup.int_at("id")}"
  _ = customer.post("{path}/plan", `{"plan_id":2}`)
  _ = customer.post("{path}/coupons", `{"code":"half"}`)
  _ = customer.post("{path}/pause", `{"first_day":"2027-03-10"}`)
  _ = customer.post("{path}/resume", "")
  _ = customer.post("{path}/pause", `{"first_day":"2027-03-20"}`)
  _ = customer.post("{path}/cancel", `{}`)
  _ = customer.post("{path}/reinstate", "")
  _ = customer.post("{path}/cancel", `{}`)
  _ = customer.get("{path}/invoices/1")
  _ = customer.get("{path}/changes?after={customer.get("{path}/changes?limit=1").text_at("next")}")
  Customer {
    people: [customer],
    staff: [admin()],
    staff_only: [
      "/accounts/*",
      "/coupons/*",
      "POST /plans",
      "/plans/:id/*",
      "GET /subscriptions",
      "/refunds",
    ],
  }
}

// This finds each route by itself, and fails if one customer can see or change another's data.
test "each route keeps customers apart" {
  set_time_limit(5m)
  access_test.run(with_catalog, set_up_customer, [
    :shared("GET /plans"),
    :shared_input("POST /subscriptions", "plan_id"),
    :shared_input("POST /subscriptions/:id/plan", "plan_id"),
  ])
}

test "nothing tells one customer whether another has subscribed" {
  set_time_limit(5m)
  two_worlds.run(with_catalog, worlds => {
    (ann, bo, cy) = (add_customer("ann"), subscriber("bo", 1), add_customer("cy"))
    _ = worlds.secretly(owner: ann, outsiders: [bo, cy, anonymous()], () => {
      subscribe(ann, 2, "half")
    })
  })
}

test "nothing tells one customer what another has changed, or been billed" {
  set_time_limit(5m)
  two_worlds.run(with_catalog, worlds => {
    (ann, bo) = (subscriber("ann", 1), subscriber("bo", 1))
    _ = worlds.secretly(owner: ann, outsiders: [bo, anonymous()], () => {
      _ = redeem(ann, "half")
      _ = pause(ann, "03-20")
      choose(ann, 3)
    })

    move_clock(31 * day)
    _ = (issued(2), issued(2, "/subscriptions/3"))
    _ = bo.post("/subscriptions/3/coupons", `{"code":"half"}`)
    for outsider in [bo, anonymous()] { _ = resume(outsider) }
    worlds.also_get(["/subscriptions/2/invoices/2", "/subscriptions/3/invoices/2"])
  })
}

// Each write to a subscription, and the fields of a request that works.
table Write | path: Str      | fields: Str {
  subscribe | ""             | `"plan_id":1`
  choose    | "/2/plan"      | `"plan_id":2`
  pause     | "/2/pause"     | `"first_day":"2027-03-10"`
  resume    | "/2/resume"    | ""
  redeem    | "/2/coupons"   | `"code":"half"`
  cancel    | "/2/cancel"    | ""
  reinstate | "/2/reinstate" | ""
}

test "a write to a subscription is refused if its body says more than the route would act on" {
  write = each(Write.all)
  with_catalog(() => {
    ann = if write is :subscribe { add_customer("ann") } else { subscriber("ann", 1) }
    if write is :resume { _ = pause(ann, "03-05") }

    if write is :reinstate { _ = cancel(ann) }
    (path, before) = ("/subscriptions{write.path}", all_shown_for(2))

    var bodies: List<Text> = [`"2027-04-01"`, `["2027-04-01"]`, "starts_on=2027-04-01"]
    for name in ["starts_on", "plan", "by", ""] {
      for value in [`"2027-04-01"`, "2", "null", `{}`] {
        fields = [copy write.fields, "\"{name}\":{value}"].filter(field => not field.is_empty())
        bodies.push("\{{fields.join(",")}\}")
      }
    }

    for body in bodies { expect ann.post(path, body).status() == 400 }
    expect all_shown_for(2) == before
    expect ann.post(path, "\{{write.fields}\}").status() == 201
  })
}

// A subscriber can't subscribe again, so the search needs some customers who haven't yet.
fn set_up_with_newcomers(name: Str) -> Customer {
  customer = set_up_customer(name)
  newcomers = List.filled_by(3, at => add_customer("{name}{at}"))
  Customer { ..customer, people: customer.people + newcomers }
}

test "no request gets a 500" (seed: request_search.Seed) {
  set_time_limit(5m)
  request_search.run(with_catalog, seed, set_up_with_newcomers)
}

// ## The database's own rules

// Each of these is for the first customer, who was billed $31.00 for March on Basic.
data ForgedLine {
  kind: Text,
  first_day: Text,
  last_day: Text,
  cents: Int,
  price: Cents,
  priced_on: Text = "03-01",
  is_canceled: Bool = false,
}

fn forged(kind: Str, first_day: Str, last_day: Str, cents: Int, price: Cents = 3100) -> ForgedLine {
  ForgedLine { kind, first_day, last_day, cents, price }
}

fn april() -> ForgedLine { forged("advance", "04-01", "04-30", 3100) }

fn line_inserts(number: Int, first_position: Int, lines: [ForgedLine]) -> List<sql.Statement> {
  var inserts = List<sql.Statement>()
  for at, line in lines {
    deal = Deal { plan: "Basic", tier: 1, priced_on: on(line.priced_on), price_cents: line.price }
    terms = json.AsText(if line.is_canceled { Terms.canceled } else { Terms.active(deal) })
    (first_day, last_day) = (on(line.first_day), on(line.last_day))
    days_in_month = time.days_in_month(2027, last_day.month)
    inserts.push("""
      insert into invoice_line values (2, {number}, {first_position + at}, {line.kind}, {first_day},
        {last_day}, {days_in_month}, {terms}, {line.cents}, '\{}', '')
      """)
  }

  inserts
}

// Returns why the database refused these writes, or none if it took them.
fn refusal(statements: [sql.Statement]) -> Text? {
  with db.Pool = db.new_pool(), db.Db = test_db.of_scene() {
    db.transaction(tx => for statement in statements { tx.execute(statement) }) catch e {
      return "{e.detail()}"
    }
  }

  none
}

// The totals that an honest second invoice with these lines would have.
fn totals_of(lines: [ForgedLine]) -> Summary {
  total_cents = lines.sum(line => line.cents)
  Summary {
    number: 2,
    date: on("04-01"),
    total_cents,
    credit_brought_cents: 0,
    due_cents: max(total_cents, 0),
    credit_carried_cents: max(-total_cents, 0),
  }
}

fn forge_invoice(lines: [ForgedLine], totals: Summary? = none) -> Text? {
  row = totals else totals_of(lines)
  header: sql.Statement = """
    insert into invoice values (2, {row.number}, {row.date}, {row.total_cents},
      {row.credit_brought_cents}, {row.due_cents}, {row.credit_carried_cents},
      {row.final}, {row.refund_cents}, {lines.size})
    """
  refusal([header] + line_inserts(row.number, 0, lines))
}

fn expect_broken(rule: Str, refused: Text?) {
  why = refused else "it was saved"
  expect why.contains(rule)
}

test "the database refuses a day that's charged twice or left out" {
  with_server(() => {
    add_plans()
    _ = subscriber("ann", 1)
    credit = forged("credit", "03-11", "03-31", -2100)
    correction = forged("correction", "03-11", "03-31", 4200, price: 6200)
    expect_broken("whole_month_is_billed", forge_invoice([forged("advance", "03-31", "04-30", 1)]))
    expect_broken("line_costs_its_share", forge_invoice([
      forged("advance", "03-31", "04-29", 0, price: 0),
    ]))
    expect_broken("day_billed_once", forge_invoice([
      credit,
      forged("credit", "03-31", "03-31", -100),
      correction,
      april(),
    ]))
    expect_broken("corrected_days_were_credited", forge_invoice([
      credit,
      forged("correction", "03-10", "03-31", 2200),
      april(),
    ]))
    expect_broken("credited_days_are_corrected", forge_invoice([
      credit,
      forged("correction", "03-12", "03-31", 2000),
      april(),
    ]))
    expect_broken("credited_days_are_corrected", forge_invoice([credit, april()]))
    expect_broken("whole_month_is_billed", forge_invoice([
      forged("advance", "04-01", "04-02", 206),
    ]))
    expect_broken("whole_month_is_billed", forge_invoice([credit, correction]))
    expect_broken("line_costs_its_share", forge_invoice([
      forged("advance", "04-01", "04-29", 2996),
      forged("advance", "05-01", "05-01", 100),
    ]))
    expect forge_invoice([credit, correction, april()]) is none
  })
}

test "the database refuses a credit that isn't what was billed for its days" {
  with_server(() => {
    add_plans()
    _ = subscriber("ann", 1)
    for (rule, credits) in [
      ("line_costs_its_share", [forged("credit", "03-31", "03-31", -3100)][..]),
      ("line_costs_its_share", [forged("credit", "03-31", "03-31", -101)][..]),
      ("line_costs_its_share", [forged("credit", "03-31", "03-31", -99)][..]),
      ("credit_has_billed_terms", [forged("credit", "03-31", "03-31", -200, price: 6200)][..]),
      (
        "credit_within_bill",
        [forged("credit", "03-11", "03-31", -2100), forged("credit", "03-01", "03-10", -1001)][..],
      ),
      ("credit_within_bill", [forged("credit", "04-01", "04-01", -1)][..]),
    ] {
      corrections =
        credits.map(credit => forged("correction", credit.first_day, credit.last_day, 0, price: 0))
      expect_broken(rule, forge_invoice(credits + corrections + [april()]))
    }
  })
}

test "the database refuses totals that don't follow from the lines and the invoice before" {
  with_server(() => {
    add_plans()
    _ = subscriber("ann", 1)
    honest = totals_of([april()])
    for (rule, totals) in [
      ("invoice_adds_up", Summary { ..honest, total_cents: 3000, due_cents: 3000 }),
      ("due_follows_from_total", Summary { ..honest, due_cents: 3101 }),
      ("due_follows_from_total", Summary { ..honest, due_cents: 3101, credit_carried_cents: 1 }),
      (
        "invoice_follows_the_last",
        Summary { ..honest, credit_brought_cents: 100, due_cents: 3000 },
      ),
      ("whole_month_is_billed", Summary { ..honest, date: on("04-02") }),
      ("invoice_pkey", Summary { ..honest, number: 1 }),
    ] {
      expect_broken(rule, forge_invoice([april()], totals))
    }

    may = forged("advance", "05-01", "05-31", 3100)
    expect_broken("invoice_follows_the_last", forge_invoice([may], Summary {
      ..honest,
      number: 3,
      date: on("05-01"),
    }))

    expect forge_invoice([april()]) is none
  })
}

test "the database refuses to add to an invoice that has been issued, or to a settled month" {
  with_server(() => {
    add_plans()
    _ = subscriber("ann", 1)
    expect forge_invoice([april()]) is none

    // These two leave the total as it was.
    pair = [forged("credit", "03-31", "03-31", -100), forged("correction", "03-31", "03-31", 100)]
    for position in [-2, 1] {
      expect_broken("lines_leave_no_room", refusal(line_inserts(2, position, pair)))
    }

    extra_day = forged("advance", "05-01", "05-01", 0, price: 0)
    expect_broken("line_costs_its_share", refusal(line_inserts(2, 1, [extra_day])))
    expect_broken("change_is_in_open_month", refusal([
      "insert into change values (2, 1, 'resume', '2027-03-31', '2027-03-31')",
    ]))
  })
}

// The lines of a final invoice that takes back March from this day on.
fn canceling_from(first_day: Str) -> List<ForgedLine> {
  [
    forged("credit", first_day, "03-31", -100 * (32 - on(first_day).day)),
    ForgedLine { ..forged("correction", first_day, "03-31", 0), is_canceled: true },
  ]
}

fn final_totals(date: Str, lines: [ForgedLine]) -> Summary {
  usual = totals_of(lines)
  Summary {
    ..usual,
    date: on(date),
    credit_carried_cents: 0,
    final: true,
    refund_cents: usual.credit_carried_cents,
  }
}

fn forge_final(date: Str, lines: [ForgedLine]) -> Text? {
  forge_invoice(lines, final_totals(date, lines))
}

fn forge_cancellation(last_day: Str) {
  send_sql("""
    insert into change (customer_id, number, kind, requested_on, first_day, last_day, by)
    values (2, 1, 'cancel', '2027-03-01', '2027-03-01', {on(last_day)}, 1)
    """)
}

test "the database refuses a final invoice with the wrong date, days or refund" {
  with_server(() => {
    add_plans()
    _ = subscriber("ann", 1)
    lines = canceling_from("03-11")
    expect_broken("final_invoice_follows_last_day", forge_final("03-11", lines))

    forge_cancellation("03-10")
    expect_broken("final_invoice_follows_last_day", forge_final("03-12", canceling_from("03-12")))
    expect_broken("no_day_is_paid_after_the_last", forge_final("03-11", canceling_from("03-12")))
    expect_broken("no_day_is_paid_after_the_last", forge_final("03-11", []))
    expect_broken("final_invoice_bills_nothing_ahead", forge_final("03-11", lines + [april()]))

    honest = final_totals("03-11", lines)
    for totals in [
      Summary { ..honest, refund_cents: 2101 },
      Summary { ..honest, refund_cents: 2000, credit_carried_cents: 100 },
    ] {
      expect_broken("due_follows_from_total", forge_invoice(lines, totals))
    }

    expect forge_final("03-11", lines) is none
  })
}

test "the database refuses to add to a final invoice, or to renew after it" {
  with_server(() => {
    add_plans()
    _ = subscriber("ann", 1)
    forge_cancellation("03-31")
    expect forge_final("04-01", []) is none
    pair = [forged("credit", "03-31", "03-31", -100), forged("correction", "03-31", "03-31", 100)]
    expect_broken("lines_leave_no_room", refusal(line_inserts(2, 0, pair)))

    third = Summary { ..totals_of([april()]), number: 3 }
    expect_broken("only_a_signup_follows_an_ending", forge_invoice([april()], third))

    // Nor can a signup start on a day that was served.
    send_sql("update subscription set started_on = '2027-03-01', invoices_before = 2")
    march = forged("advance", "03-01", "03-31", 3100)
    expect_broken("only_a_signup_follows_an_ending", forge_invoice([march], Summary {
      ..third,
      date: on("03-01"),
    }))
  })
}

test "the database refuses to change an invoice that has been issued" {
  with_server(() => {
    add_plans()
    _ = subscriber("ann", 1)
    expect send_sql("update invoice set due_cents = 0") fails error.Error { .. }
    expect send_sql("update invoice_line set explanation = ''") fails error.Error { .. }
    expect send_sql(
      "with lines as (delete from invoice_line) delete from invoice"
    ) fails error.Error { .. }
    expect issued(1).int_at("due_cents") == 3100
  })
}

// ## Random histories, against the model

type PlanId = Int where 1 <= it <= 3
type Days = Int where 1 <= it <= 35
type Delay = Int where 0 <= it <= 35
type Cutoff = Int where -70 <= it <= 35
type Amount = Int where 0 <= it <= 12_000
type Share = Int where 1 <= it <= 100
type Pick = Int where 0 <= it <= 7
type Off = percent(Share) | cents(Amount)

// Days are counted from today.
data Offer { off: Off, after: Delay, length: Days }
data Joining { plan: PlanId, offer: Offer? }

type Request =
  | choose(PlanId)
  | pause(after: Delay, length: Days?)
  | resume
  | new_coupon(Offer)
  | old_coupon(Pick)
  | cancel
  | staff_cancel(after: Delay?)
  | reinstate(is_staff: Bool)
  | come_back(plan: PlanId, coupon: Pick?)

type Action =
  | pass(Days)
  | ann(Request)
  | bo(Request)
  | price(plan: PlanId, after: Days, cents: Amount, spares_before: Cutoff?)
  | withdraw(Pick)
  | move_coupon(Pick, after: Delay)

type Actions = List<Action> where it.size <= 24

// The model, and what's needed to send the server the same requests. `invoices_before` has how many
// each customer had when they last came back.
data Trial {
  model: Model,
  clients: List<TestClient>,
  coupons: List<ModelCoupon> = [],
  invoices_before: List<Int> = [0, 0],
}

fn path_of(who: Int) -> Text { "/subscriptions/{who + 2}" }

fn Trial.publish_coupon(edit self, offer: Offer) -> ModelCoupon {
  (percent, cents, off) = match offer.off {
    :percent(share) => (Int(share), 0, json.object().put("percent", share))
    :cents(amount) => (0, Int(amount), json.object().put("cents", amount))
  }

  coupon = ModelCoupon {
    code: "C{@coupons.size}",
    percent,
    cents,
    first_day: @model.in_days(offer.after),
    last_day: @model.in_days(offer.after + offer.length - 1),
  }

  body = json.object()
    .put("code", coupon.code)
    .object("off", off)
    .put("first_day", coupon.first_day)
    .put("last_day", coupon.last_day)
    .finish()
  expect admin().post("/coupons", body).status() == 201
  @coupons.push(coupon)
  coupon
}

// Ann joins first, and then Bo.
fn Trial.join(edit self, joining: Joining) {
  var coupons = List<ModelCoupon>()
  if joining.offer is some(offer) { coupons.push(@publish_coupon(offer)) }
  client = @clients[@model.subscribers.size]
  expect subscribe(client, joining.plan, coupons.first()?.code).status() == 201
  @model.subscribe(joining.plan, coupons)
}

fn Trial.redeem(edit self, who: Int, coupon: ModelCoupon) {
  body = json.object().put("code", coupon.code).finish()
  is_taken = @model.subscribers[who].redeem(coupon, @model.today)
  expect @clients[who].post("{path_of(who)}/coupons", body).status()
    == if is_taken { 201 } else { 409 }
}

fn Trial.ask(edit self, who: Int, request: Request) {
  if who >= @model.subscribers.size { return }
  (client, path, today) = (copy @clients[who], path_of(who), @model.today)
  match request {
    :choose(plan) => {
      expect client.post("{path}/plan", json.object().put("plan_id", plan).finish()).status()
        == if @model.subscribers[who].choose(plan, today) { 201 } else { 409 }
    }
    :pause(after, length) => {
      (first, last) = (@model.in_days(after), length.map(days => @model.in_days(after + days - 1)))
      body = json.object().put("first_day", first).put("last_day", last).finish()
      status = if @model.subscribers[who].is_gone(today) {
        409
      } else if after > 0 {
        201
      } else {
        400
      }

      expect client.post("{path}/pause", body).status() == status
      if status == 201 { @model.subscribers[who].pauses.push((first, last)) }
    }
    :resume => {
      expect client.post("{path}/resume", "").status()
        == if @model.subscribers[who].resume(today) { 201 } else { 409 }
    }
    :new_coupon(offer) => {
      coupon = @publish_coupon(offer)
      @redeem(who, coupon)
    }
    :old_coupon(pick) => if not @coupons.is_empty() { @redeem(who, @coupons[pick % @coupons.size]) }
    :cancel => {
      expect client.post("{path}/cancel", `{}`).status()
        == if @model.subscribers[who].cancel(false, none, today) { 201 } else { 409 }
    }
    :staff_cancel(after) => {
      last_day = after.map(days => @model.in_days(days))
      body = json.object().put("last_day", last_day).finish()
      expect admin().post("{path}/cancel", body).status()
        == if @model.subscribers[who].cancel(true, last_day, today) { 201 } else { 409 }
    }
    :reinstate(is_staff) => {
      sender = if is_staff { admin() } else { client }
      expect (sender.post("{path}/reinstate", "").status() == 201)
        == @model.subscribers[who].reinstate(is_staff, today)
    }
    :come_back(plan, pick) =>
      @come_back(who, plan, if pick is some(at) { @coupons.get(at) } else { none })
  }
}

fn Trial.come_back(edit self, who: Int, plan: Int, coupon: ModelCoupon?) {
  was = copy @model.subscribers[who]
  is_taken = @model.come_back(who, plan, coupon)
  expect subscribe(@clients[who], plan, coupon?.code).status() == if is_taken { 201 } else { 409 }
  if not is_taken { return }
  expect_invoices_match(was, path_of(who), @invoices_before[who])
  @invoices_before[who] += was.invoices.size
}

// "saved", or the refusal's code.
fn outcome(reply: Reply, success: Int) -> Text {
  if reply.status() == success { return "saved" }
  expect reply.status() == 409
  reply.text_at("code")
}

fn Trial.try_price(edit self, price: ModelPrice) {
  reply = publish_price(price.starts_on, price.cents, price.spares_before, price.plan)
  expect outcome(reply, 201) == @model.publish(price)
}

fn Trial.try_withdrawal(edit self, pick: Int) {
  if @model.coming.is_empty() { return }
  price = @model.coming[pick % @model.coming.size]
  expect outcome(withdraw_price(price.starts_on, price.plan), 204) == @model.withdraw(price)
}

fn Trial.move_coupon(edit self, at: Int, last_day: Date) {
  is_taken = @model.move_last_day(@coupons[at], last_day)
  body = json.object().put("last_day", last_day).finish()
  expect admin().post("/coupons/{at + 1}/last_day", body).status()
    == if is_taken { 200 } else { 400 }
  if is_taken { @coupons[at].last_day = last_day }
}

// Waits for the invoices that fall due. Each customer's first has to be the same as their preview.
fn Trial.pass_days(edit self, days: Int) {
  counts = @model.subscribers.map(subscriber => subscriber.invoices.size)
  previews = List.filled_by(counts.size, who => @clients[who].get("{path_of(who)}/preview").body)
  for _ in 0..days { @model.end_day() }
  skip_to_date(@model.today)
  for who, subscriber in @model.subscribers {
    if subscriber.invoices.size == counts[who] { continue }
    expect issued(@invoices_before[who] + counts[who] + 1, path_of(who)).body == previews[who]
  }
}

fn Trial.act(edit self, action: Action) {
  match action {
    :pass(days) => @pass_days(days)
    :ann(request) => @ask(0, request)
    :bo(request) => @ask(1, request)
    :price(plan, after, cents, spares_before) => {
      @try_price(ModelPrice {
        plan,
        starts_on: @model.in_days(after),
        cents,
        spares_before: spares_before.map(cutoff => @model.in_days(min(cutoff, after))),
      })
    }
    :withdraw(pick) => @try_withdrawal(pick)
    :move_coupon(pick, after) => if not @coupons.is_empty() {
      @move_coupon(pick % @coupons.size, @model.in_days(after))
    }
  }

  for who in 0..@model.subscribers.size {
    preview = @clients[who].get("{path_of(who)}/preview")
    if @model.subscribers[who].is_gone(@model.today) {
      expect problem(preview) == "409 ended"
    } else {
      expect json.decode<ModelInvoice>(preview.body) == @model.preview(who)
    }
  }
}

fn expect_invoices_match(subscriber: Subscriber, path: Str, invoices_before: Int) {
  invoices = List.filled_by(subscriber.invoices.size, at => {
    json.decode<ModelInvoice>(issued(invoices_before + at + 1, path).body)
  })

  expect invoices == subscriber.invoices

  // The rest doesn't go by how the model makes invoices, but only by the days that it lived.
  lines = invoices.flat_map(invoice => copy invoice.lines)
  expect lines.all(line => not line.reasons.is_empty())

  // Once credits are taken off, each day of a settled month is charged once, on the terms it had.
  for lived in subscriber.past {
    if lived.date >= invoices[invoices.size - 1].date { break }
    var standing = List<ModelTerms>()
    for line in lines {
      if lived.date < line.first_day or lived.date > line.last_day { continue }
      if line.kind == "credit" {
        expect standing.pop() == some(line.terms)
      } else {
        standing.push(line.terms)
      }
    }

    expect standing.map(terms => terms.undated()) == [lived.terms.undated()]
  }

  for number in 1..subscriber.month {
    (from, to) = (subscriber.month_start(number), subscriber.month_start(number + 1))
    expect lines.filter(line => from <= line.first_day < to).sum(line => line.cents)
      == subscriber.past.filter(lived => from <= lived.date < to).sum(lived => lived.cents)
  }

  latest = invoices[invoices.size - 1]
  paid = invoices.sum(invoice => invoice.due_cents - (invoice.refund_cents else 0))
  expect paid - latest.credit_carried_cents == lines.sum(line => line.cents)
  if latest.final is not none { expect paid == subscriber.past.sum(lived => lived.cents) }
}

// Bo joins once `bo_joins_after` of the actions have been taken.
fn try_history(start: Date, ann: Joining, bo: Joining, bo_joins_after: Int, actions: [Action]) {
  with_server(() => {
    add_plans()
    listed = List.filled_by(3, at => ModelPrice {
      plan: at + 1,
      starts_on: on("03-01"),
      cents: 3100 * (at + 1),
    })

    var trial = Trial {
      model: Model { today: start, listed },
      clients: [add_customer("ann"), add_customer("bo")],
    }

    skip_to_date(start)
    trial.join(ann)
    split = min(bo_joins_after, actions.size)
    for action in actions[..split] { trial.act(action) }
    trial.join(bo)
    for action in actions[split..] { trial.act(action) }

    trial.pass_days(62)  // This settles this month and the next.
    for who, subscriber in trial.model.subscribers {
      expect_invoices_match(subscriber, path_of(who), trial.invoices_before[who])
      expect admin().get("{path_of(who)}/invoices").int_at("items.size")
        == trial.invoices_before[who] + subscriber.invoices.size
    }
  })
}

table Start    | date: Str {
  first        | "2027-03-01"
  thirty_first | "2027-03-31"
  leap_year    | "2028-01-30"
}

test "the invoices agree with living through each day" (
  start: Start,
  ann: Joining,
  bo: Joining,
  bo_joins_after: Pick,
  actions: Actions,
) {
  set_time_limit(5m)
  try_history(Date.parse(start.date) else panic("it's a date"), ann, bo, bo_joins_after, actions)
}

// These have so few days and amounts that they often land next to each other.
data NearPrice { after: Pick, tens_of_dollars: PlanId, spares: Bool }
type NearEdit = publish(NearPrice) | withdraw(Pick)
type NearPrices = List<NearPrice> where it.size <= 5
type NearEdits = List<NearEdit> where 4 <= it.size <= 16

fn NearPrice.in_model(self, model: Model) -> ModelPrice {
  starts_on = model.in_days(@after + 1)
  spares_before: Date? = if @spares { starts_on } else { none }
  ModelPrice { plan: 1, starts_on, cents: 1000 * @tens_of_dollars, spares_before }
}

test "staff can make any change of price but one that would let a customer newly keep a cut" (
  older: NearPrices,
  edits: NearEdits,
) {
  set_time_limit(5m)
  with_server(() => {
    _ = add_plan("Basic", 1, 2000)
    ann = subscriber("ann", 1)
    opening = ModelPrice { plan: 1, starts_on: on("03-01"), cents: 2000 }
    var trial = Trial { model: Model { today: on("03-01"), listed: [opening] }, clients: [] }
    for near in older {
      price = near.in_model(trial.model)
      if trial.model.add_price(price) {
        store_price(price.starts_on, price.cents, price.spares_before)
      }
    }

    older_cuts = trial.model.spared_cuts().map(pair => pair.0)
    for change in edits {
      match change {
        :publish(near) => trial.try_price(near.in_model(trial.model))
        :withdraw(pick) => trial.try_withdrawal(pick)
      }

      expect price_days() == trial.model.prices().map(price => "{price.starts_on}")
    }

    // Whatever a higher price then leaves her paying isn't a cut, unless she could keep it before.
    trial.try_price(ModelPrice { plan: 1, starts_on: on("04-01"), cents: 9000 })
    priced_on = price_dates(ann.get("/subscriptions/2/preview")).last()
    paid = trial.model.prices().first_where(price => some(price.starts_on) == priced_on)
      else panic("she pays one of the plan's prices")
    expect not trial.model.is_cut(paid) or older_cuts.has(paid)
  })
}

// Random histories seldom line up this much.
test "the model agrees about kept prices, withdrawals and a downgrade that waits past a cutoff" {
  later = Offer { off: :percent(33), after: 20, length: 35 }
  try_history(on("03-31"), Joining { plan: 2, offer: later }, Joining { plan: 2, offer: none }, 2, [
    :price(2, 12, 7000, 5),
    :pass(5),
    :price(2, 20, 5000, none),
    :price(2, 21, 5000, none),
    :price(2, 30, 9000, 30),
    :price(1, 35, 4000, 10),
    :ann(:choose(1)),
    :bo(:old_coupon(0)),
    :ann(:old_coupon(0)),
    :pass(26),
    :withdraw(0),
    :ann(:choose(3)),
    :ann(:pause(10, none)),
    :bo(:choose(1)),
    :bo(:choose(2)),
    :pass(35),
    :ann(:resume),
  ])
}

test "the model agrees about a customer who leaves and comes back three times in a month" {
  third = Offer { off: :percent(33), after: 0, length: 35 }
  try_history(on("03-31"), Joining { plan: 2, offer: third }, Joining { plan: 1, offer: none }, 0, [
    :ann(:staff_cancel(0)),
    :bo(:cancel),
    :pass(1),
    :ann(:come_back(1, 0)),
    :ann(:come_back(1, none)),
    :ann(:choose(3)),
    :ann(:staff_cancel(0)),
    :pass(1),
    :ann(:come_back(2, none)),
    :ann(:pause(2, none)),
    :ann(:staff_cancel(5)),
    :pass(9),
    :ann(:come_back(3, 0)),
    :ann(:come_back(3, none)),
    :ann(:pause(33, 10)),
    :ann(:staff_cancel(35)),
    :pass(31),
    :ann(:reinstate(true)),
    :bo(:come_back(2, none)),
  ])
}

test "the model agrees about last days that customers bring forward" {
  joining = Joining { plan: 2, offer: none }
  try_history(on("03-31"), joining, joining, 0, [
    :ann(:cancel),
    :ann(:staff_cancel(35)),
    :bo(:staff_cancel(30)),
    :pass(20),
    :ann(:cancel),
    :ann(:reinstate(false)),
    :bo(:cancel),
    :bo(:reinstate(true)),
    :bo(:cancel),
    :bo(:reinstate(false)),
    :pass(12),
    :ann(:come_back(1, none)),
    :ann(:cancel),
    :ann(:reinstate(false)),
  ])
}

test "the model agrees about a coupon that's cut short and run again, for customers out of step" {
  half = Offer { off: :percent(50), after: 0, length: 35 }
  try_history(on("03-31"), Joining { plan: 2, offer: half }, Joining { plan: 1, offer: none }, 2, [
    :move_coupon(0, 12),
    :pass(10),
    :bo(:old_coupon(0)),
    :ann(:new_coupon(Offer { off: :percent(10), after: 0, length: 30 })),
    :ann(:pause(15, 30)),
    :pass(25),
    :move_coupon(0, 0),  // Ann's month has been settled since it ran out, and Bo's hasn't.
    :pass(14),
    :move_coupon(0, 35),
    :move_coupon(0, 9),
    :bo(:staff_cancel(12)),
    :pass(13),
    :move_coupon(0, 20),
    :bo(:come_back(1, 0)),
    :bo(:come_back(1, none)),
    :move_coupon(1, 35),
  ])
}
