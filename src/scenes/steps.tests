// The steps that the scenes share. A day such as "03-15" is in 2027.
import json
import sql
import tasks
import time { Date }
import server/db
import server/scenarios { Reply, TestClient, as_user, becomes_true, kill, move_clock, start, wait }
import server/test_db
import ../main { admin_token, with_server }
import ../model { ModelInvoice }
import ../samples { on }

// ## The clock and the database

// Time passes quickest while the server is off.
pub fn restart_at(moment: Moment) {
  kill()
  wait(moment - Clock.now())
  start([])
}

// These two move the clock to noon on a later day.
pub fn skip_to_date(date: Date) { restart_at(date.start_of_day() + 12h) }

pub fn skip_to(month_and_day: Str) { skip_to_date(on(month_and_day)) }

// Writes to the database behind the server's back.
pub fn send_sql(statement: sql.Statement) {
  with db.Pool = db.new_pool(), db.Db = test_db.of_scene() {
    db.transaction(tx => tx.execute(statement))
  }
}

// Makes the job late, so that an invoice is only issued by a customer's request.
pub fn hold_job_off() { send_sql("update subscription set renews_at = '2028-01-01'") }

fn hold_up_invoices(time_held: Duration) {
  with db.Pool = db.new_pool(), db.Db = test_db.of_scene() {
    db.transaction_no_retry(tx => {
      _ = tx.execute_and_count("lock table invoice in share mode")
      wait(time_held)
    })
  }
}

// `issue` works out an invoice, but is kept from saving it until after the clock has been set back
// and staff's request has been sent. Returns the reply to that.
pub fn race_an_invoice(issue: fn(), lag: Duration, send: fn() -> Reply) -> Reply {
  replies = tasks.map_index(3, turn => {
    wait(turn * 500ms)
    if turn == 0 { hold_up_invoices(2s) }
    if turn == 1 { issue() }
    if turn < 2 { return none }
    move_clock(-lag)
    some(send())
  })

  replies[2] else panic("the last turn sends it")
}

// ## Accounts

pub fn with_token(name: Str, token: Str) -> TestClient {
  as_user(name).with_header("authorization", "Bearer {token}")
}

pub fn admin() -> TestClient { with_token("admin", admin_token) }

pub fn add_account(name: Str, role: Str) -> TestClient {
  body = json.object().put("name", name).put("role", role).finish()
  id = admin().post("/accounts", body).int_at("id")
  with_token(name, admin().post("/accounts/{id}/token", "").text_at("token"))
}

pub fn add_customer(name: Str) -> TestClient { add_account(name, "customer") }

// ## Plans and prices

pub fn add_plan(name: Str, tier: Int, cents: Int) -> Reply {
  admin()
    .post("/plans", json.object().put("name", name).put("tier", tier).put("cents", cents).finish())
}

// Adds Basic, Pro and Top, whose ids are 1 to 3. In a month of 31 days, they cost $1 to $3 a day.
pub fn add_plans() {
  for at, name in ["Basic", "Pro", "Top"] { _ = add_plan(name, at + 1, 3100 * (at + 1)) }
}

pub type PlanId = Int where 1 <= it <= 3

// These two are for Basic, unless they're given another plan.
pub fn publish_price(
  starts_on: Date,
  cents: Int,
  spares_before: Date? = none,
  plan_id: Int = 1,
) -> Reply {
  body = json.object()
    .put("starts_on", starts_on)
    .put("cents", cents)
    .put("spares_before", spares_before)
  admin().post("/plans/{plan_id}/prices", body.finish())
}

pub fn withdraw_price(starts_on: Date, plan_id: Int = 1) -> Reply {
  admin().delete("/plans/{plan_id}/prices/{starts_on}")
}

// Gives Basic a price, as an older build would have whatever came before it.
pub fn store_price(starts_on: Date, cents: Int, spares_before: Date?) {
  send_sql("insert into price values (1, {starts_on}, {cents}, {spares_before})")
}

// ## Coupons

// The body that publishes HALF, which takes off 50% until 04-10.
pub const half_off: Str = `{"code":"half","off":{"percent":50},"last_day":"2027-04-10"}`

// Publishes TEN, which takes off 10%, and a HALF that ends sooner, on 03-20.
pub fn add_coupons(ten_until: Str = "12-31") {
  ten = `{"code":"TEN","off":{"percent":10},"last_day":"2027-12-31"}`
  _ = admin().post("/coupons", ten.replace("12-31", ten_until))
  _ = admin().post("/coupons", half_off.replace("04-10", "03-20"))
}

// The ids of the coupons that `add_coupons` publishes.
pub const ten_id = 1
pub const half_id = 2

pub fn move_coupon(id: Int, last_day: Str) -> Reply {
  admin().post("/coupons/{id}/last_day", json.object().put("last_day", on(last_day)).finish())
}

// Starts the server with the three plans, and with HALF and SPARE, which is like it.
pub fn with_catalog(scene: fn()) {
  with_server(() => {
    add_plans()
    for code in ["half", "spare"] { _ = admin().post("/coupons", half_off.replace("half", code)) }
    scene()
  })
}

// ## Requests

pub fn subscribe(customer: TestClient, plan_id: Int, coupon: Str? = none) -> Reply {
  body = json.object().put("plan_id", plan_id).put("coupon", coupon)
  customer.post("/subscriptions", body.finish())
}

// Adds a customer, who subscribes. The first one's subscription is /subscriptions/2.
pub fn subscriber(name: Str, plan_id: Int, coupon: Str? = none) -> TestClient {
  customer = add_customer(name)
  expect subscribe(customer, plan_id, coupon).status() == 201
  customer
}

// The rest of these act on the first customer's subscription.
pub fn choose(customer: TestClient, plan_id: Int) -> Reply {
  customer.post("/subscriptions/2/plan", json.object().put("plan_id", plan_id).finish())
}

pub fn pause(customer: TestClient, first_day: Str, last_day: Str? = none) -> Reply {
  body = json.object().put("first_day", on(first_day)).put("last_day", last_day.map(on))
  customer.post("/subscriptions/2/pause", body.finish())
}

pub fn resume(customer: TestClient) -> Reply { customer.post("/subscriptions/2/resume", "") }

pub fn redeem(customer: TestClient, code: Str) -> Reply {
  customer.post("/subscriptions/2/coupons", json.object().put("code", code).finish())
}

pub fn cancel(client: TestClient, last_day: Str? = none) -> Reply {
  body = if last_day is some(last) {
    json.object().put("last_day", on(last))
  } else {
    json.object()
  }

  client.post("/subscriptions/2/cancel", body.finish())
}

pub fn reinstate(client: TestClient) -> Reply { client.post("/subscriptions/2/reinstate", "") }

// ## Replies

// The subscription of a customer, counting from 0.
pub fn path_of(who: Int) -> Text { "/subscriptions/{who + 2}" }

// Waits for the job to issue an invoice, by default to the first customer.
pub fn issued(number: Int, subscription: Str = "/subscriptions/2") -> Reply {
  path = "{subscription}/invoices/{number}"
  expect becomes_true(1m, () => admin().get(path).status() == 200)
  admin().get(path)
}

// What staff are shown of a subscription, to tell whether anything has changed.
pub fn all_shown_for(id: Int) -> List<Text> {
  ["", "/changes", "/invoices", "/invoices/1", "/preview"].map(path => {
    admin().get("/subscriptions/{id}{path}").body
  })
}

// As in "409 ended".
pub fn problem(reply: Reply) -> Text { "{reply.status()} {reply.text_at("code")}" }

// "saved", or the refusal's code.
pub fn outcome(reply: Reply, success: Int) -> Text {
  if reply.status() == success { return "saved" }
  expect reply.status() == 409
  reply.text_at("code")
}

pub fn line_cents(invoice: Reply) -> List<Int> {
  List.filled_by(invoice.int_at("lines.size"), at => invoice.int_at("lines.{at}.cents"))
}

// Each line's kind, days, cents and reasons.
pub fn outline(invoice: Reply) -> List<Text> {
  json.decode<ModelInvoice>(invoice.body).lines.map(line => {
    days = "{line.first_day} to {line.last_day}".replace("2027-", "")
    "{line.kind} {days} {line.cents} {line.reasons.join("+")}"
  })
}

// A final invoice's date and amounts.
pub fn closing(invoice: Reply) -> Text {
  expect invoice.json_at("final") == "true" and invoice.int_at("credit_carried_cents") == 0
  amounts = ["total", "credit_brought", "due", "refund"].map(name => {
    "{name} {invoice.int_at("{name}_cents")}"
  })

  "{invoice.text_at("date")}: {amounts.join(", ")}"
}

// ## Generated inputs

// Chooses one of a few things.
pub type Pick = Int where 0 <= it <= 7
