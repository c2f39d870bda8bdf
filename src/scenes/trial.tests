// Sends the server and the model the same requests, and compares their answers.
import json
import time { Date }
import server/scenarios { TestClient }
import ../main { with_server }
import ../model { Model, ModelCoupon, ModelInvoice, ModelPrice, ModelTerms, Subscriber }
import ../samples { on }
import ./steps {
  Pick, PlanId, add_customer, add_plans, admin, issued, outcome, path_of, problem, publish_price,
  skip_to_date, subscribe, withdraw_price,
}

type Days = Int where 1 <= it <= 35
type Delay = Int where 0 <= it <= 35
type Cutoff = Int where -70 <= it <= 35
type Amount = Int where 0 <= it <= 12_000
type Share = Int where 1 <= it <= 100
pub type Off = percent(Share) | cents(Amount)

// Days are counted from today.
pub data Offer { off: Off, after: Delay, length: Days }
pub data Joining { plan: PlanId, offer: Offer? }

pub type Request =
  | choose(PlanId)
  | pause(after: Delay, length: Days?)
  | resume
  | new_coupon(Offer)
  | old_coupon(Pick)
  | cancel
  | staff_cancel(after: Delay?)
  | reinstate(is_staff: Bool)
  | come_back(plan: PlanId, coupon: Pick?)

pub type Action =
  | pass(Days)
  | ann(Request)
  | bo(Request)
  | price(plan: PlanId, after: Days, cents: Amount, spares_before: Cutoff?)
  | withdraw(Pick)
  | move_coupon(Pick, after: Delay)

pub type Actions = List<Action> where it.size <= 24

// The model, and what's needed to send the server the same requests. `invoices_before` has how many
// each customer had when they last came back.
pub data Trial {
  model: Model,
  clients: List<TestClient>,
  coupons: List<ModelCoupon> = [],
  invoices_before: List<Int> = [0, 0],
}

fn Trial.publish_coupon(edit self, offer: Offer) -> ModelCoupon {
  (percent, cents, off) = match offer.off {
    :percent(share) => (Int(share), 0, json.object().put("percent", share))
    :cents(amount) => (0, Int(amount), json.object().put("cents", amount))
  }

  coupon = ModelCoupon {
    code: "C{@coupons.size}",
    percent,
    cents,
    first_day: @model.in_days(offer.after),
    last_day: @model.in_days(offer.after + offer.length - 1),
  }

  body = json.object()
    .put("code", coupon.code)
    .object("off", off)
    .put("first_day", coupon.first_day)
    .put("last_day", coupon.last_day)
    .finish()
  expect admin().post("/coupons", body).status() == 201
  @coupons.push(coupon)
  coupon
}

// Ann joins first, and then Bo.
fn Trial.join(edit self, joining: Joining) {
  var coupons = List<ModelCoupon>()
  if joining.offer is some(offer) { coupons.push(@publish_coupon(offer)) }
  client = @clients[@model.subscribers.size]
  expect subscribe(client, joining.plan, coupons.first()?.code).status() == 201
  @model.subscribe(joining.plan, coupons)
}

fn Trial.redeem(edit self, who: Int, coupon: ModelCoupon) {
  body = json.object().put("code", coupon.code).finish()
  is_taken = @model.subscribers[who].redeem(coupon, @model.today)
  expect @clients[who].post("{path_of(who)}/coupons", body).status()
    == if is_taken { 201 } else { 409 }
}

fn Trial.ask(edit self, who: Int, request: Request) {
  if who >= @model.subscribers.size { return }
  (client, path, today) = (copy @clients[who], path_of(who), @model.today)
  match request {
    :choose(plan) => {
      expect client.post("{path}/plan", json.object().put("plan_id", plan).finish()).status()
        == if @model.subscribers[who].choose(plan, today) { 201 } else { 409 }
    }
    :pause(after, length) => {
      (first, last) = (@model.in_days(after), length.map(days => @model.in_days(after + days - 1)))
      body = json.object().put("first_day", first).put("last_day", last).finish()
      status = if @model.subscribers[who].is_gone(today) {
        409
      } else if after > 0 {
        201
      } else {
        400
      }

      expect client.post("{path}/pause", body).status() == status
      if status == 201 { @model.subscribers[who].pauses.push((first, last)) }
    }
    :resume => {
      expect client.post("{path}/resume", "").status()
        == if @model.subscribers[who].resume(today) { 201 } else { 409 }
    }
    :new_coupon(offer) => {
      coupon = @publish_coupon(offer)
      @redeem(who, coupon)
    }
    :old_coupon(pick) => if not @coupons.is_empty() { @redeem(who, @coupons[pick % @coupons.size]) }
    :cancel => {
      expect client.post("{path}/cancel", `{}`).status()
        == if @model.subscribers[who].cancel(false, none, today) { 201 } else { 409 }
    }
    :staff_cancel(after) => {
      last_day = after.map(days => @model.in_days(days))
      body = json.object().put("last_day", last_day).finish()
      expect admin().post("{path}/cancel", body).status()
        == if @model.subscribers[who].cancel(true, last_day, today) { 201 } else { 409 }
    }
    :reinstate(is_staff) => {
      sender = if is_staff { admin() } else { client }
      expect (sender.post("{path}/reinstate", "").status() == 201)
        == @model.subscribers[who].reinstate(is_staff, today)
    }
    :come_back(plan, pick) =>
      @come_back(who, plan, if pick is some(at) { @coupons.get(at) } else { none })
  }
}

fn Trial.come_back(edit self, who: Int, plan: Int, coupon: ModelCoupon?) {
  was = copy @model.subscribers[who]
  is_taken = @model.come_back(who, plan, coupon)
  expect subscribe(@clients[who], plan, coupon?.code).status() == if is_taken { 201 } else { 409 }
  if not is_taken { return }
  expect_invoices_match(was, path_of(who), @invoices_before[who])
  @invoices_before[who] += was.invoices.size
}

pub fn Trial.try_price(edit self, price: ModelPrice) {
  reply = publish_price(price.starts_on, price.cents, price.spares_before, price.plan)
  expect outcome(reply, 201) == @model.publish(price)
}

pub fn Trial.try_withdrawal(edit self, pick: Int) {
  if @model.coming.is_empty() { return }
  price = @model.coming[pick % @model.coming.size]
  expect outcome(withdraw_price(price.starts_on, price.plan), 204) == @model.withdraw(price)
}

fn Trial.move_coupon(edit self, at: Int, last_day: Date) {
  is_taken = @model.move_last_day(@coupons[at], last_day)
  body = json.object().put("last_day", last_day).finish()
  expect admin().post("/coupons/{at + 1}/last_day", body).status()
    == if is_taken { 200 } else { 400 }
  if is_taken { @coupons[at].last_day = last_day }
}

// Waits for the invoices that fall due. Each customer's first has to be the same as their preview.
fn Trial.pass_days(edit self, days: Int) {
  counts = @model.subscribers.map(subscriber => subscriber.invoices.size)
  previews = List.filled_by(counts.size, who => @clients[who].get("{path_of(who)}/preview").body)
  for _ in 0..days { @model.end_day() }
  skip_to_date(@model.today)
  for who, subscriber in @model.subscribers {
    if subscriber.invoices.size == counts[who] { continue }
    expect issued(@invoices_before[who] + counts[who] + 1, path_of(who)).body == previews[who]
  }
}

fn Trial.act(edit self, action: Action) {
  match action {
    :pass(days) => @pass_days(days)
    :ann(request) => @ask(0, request)
    :bo(request) => @ask(1, request)
    :price(plan, after, cents, spares_before) => {
      @try_price(ModelPrice {
        plan,
        starts_on: @model.in_days(after),
        cents,
        spares_before: spares_before.map(cutoff => @model.in_days(min(cutoff, after))),
      })
    }
    :withdraw(pick) => @try_withdrawal(pick)
    :move_coupon(pick, after) => if not @coupons.is_empty() {
      @move_coupon(pick % @coupons.size, @model.in_days(after))
    }
  }

  for who in 0..@model.subscribers.size {
    preview = @clients[who].get("{path_of(who)}/preview")
    if @model.subscribers[who].is_gone(@model.today) {
      expect problem(preview) == "409 ended"
    } else {
      expect json.decode<ModelInvoice>(preview.body) == @model.preview(who)
    }
  }
}

fn expect_invoices_match(subscriber: Subscriber, path: Str, invoices_before: Int) {
  invoices = List.filled_by(subscriber.invoices.size, at => {
    json.decode<ModelInvoice>(issued(invoices_before + at + 1, path).body)
  })

  expect invoices == subscriber.invoices

  // The rest doesn't go by how the model makes invoices, but only by the days that it lived.
  lines = invoices.flat_map(invoice => copy invoice.lines)
  expect lines.all(line => not line.reasons.is_empty())

  // Once credits are taken off, each day of a settled month is charged once, on the terms it had.
  for lived in subscriber.past {
    if lived.date >= invoices[invoices.size - 1].date { break }
    var standing = List<ModelTerms>()
    for line in lines {
      if lived.date < line.first_day or lived.date > line.last_day { continue }
      if line.kind == "credit" {
        expect standing.pop() == some(line.terms)
      } else {
        standing.push(line.terms)
      }
    }

    expect standing.map(terms => terms.undated()) == [lived.terms.undated()]
  }

  for number in 1..subscriber.month {
    (from, to) = (subscriber.month_start(number), subscriber.month_start(number + 1))
    expect lines.filter(line => from <= line.first_day < to).sum(line => line.cents)
      == subscriber.past.filter(lived => from <= lived.date < to).sum(lived => lived.cents)
  }

  latest = invoices[invoices.size - 1]
  paid = invoices.sum(invoice => invoice.due_cents - (invoice.refund_cents else 0))
  expect paid - latest.credit_carried_cents == lines.sum(line => line.cents)
  if latest.final is not none { expect paid == subscriber.past.sum(lived => lived.cents) }
}

// Bo joins once `bo_joins_after` of the actions have been taken.
pub fn try_history(start: Date, ann: Joining, bo: Joining, bo_joins_after: Int, actions: [Action]) {
  with_server(() => {
    add_plans()
    listed = List.filled_by(3, at => ModelPrice {
      plan: at + 1,
      starts_on: on("03-01"),
      cents: 3100 * (at + 1),
    })

    var trial = Trial {
      model: Model { today: start, listed },
      clients: [add_customer("ann"), add_customer("bo")],
    }

    skip_to_date(start)
    trial.join(ann)
    split = min(bo_joins_after, actions.size)
    for action in actions[..split] { trial.act(action) }
    trial.join(bo)
    for action in actions[split..] { trial.act(action) }

    trial.pass_days(62)  // This settles this month and the next.
    for who, subscriber in trial.model.subscribers {
      expect_invoices_match(subscriber, path_of(who), trial.invoices_before[who])
      expect admin().get("{path_of(who)}/invoices").int_at("items.size")
        == trial.invoices_before[who] + subscriber.invoices.size
    }
  })
}
