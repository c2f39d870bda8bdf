// Plans, and the prices that staff publish and withdraw.
import json
import tasks
import time { Date }
import server/scenarios { Reply, TestClient, day, move_clock, wait }
import ../main { with_server }
import ../model { Model, ModelInvoice, ModelPrice }
import ../pricing { Price }
import ../samples { on }
import ./forging { ForgedLine, forge_invoice, forged }
import ./steps {
  Pick, PlanId, add_customer, add_plan, add_plans, admin, cancel, choose, half_off, hold_job_off,
  issued, outcome, outline, problem, publish_price, race_an_invoice, redeem, restart_at, send_sql,
  skip_to, skip_to_date, store_price, subscribe, subscriber, withdraw_price,
}
import ./trial { Trial }

with main

// The days on which the first plan's prices start.
fn price_days() -> List<Text> {
  plans = admin().get("/plans")
  List.filled_by(plans.int_at("items.0.prices.size"), at => {
    plans.text_at("items.0.prices.{at}.starts_on")
  })
}

fn price_dates(invoice: Reply) -> List<Date> {
  json.decode<ModelInvoice>(invoice.body).lines.filter_map(line => line.terms.priced_on)
}

// ## Publishing and withdrawing

test "only staff add plans, and each has its own name and tier" {
  with_server(() => {
    ann = add_customer("ann")
    expect ann.post("/plans", `{"name":"Basic","tier":1,"cents":3100}`).status() == 403
    expect add_plan("Basic", 1, 3100).status() == 201
    expect add_plan("Basic", 2, 3100).status() == 409
    expect add_plan("Pro", 1, 6200).status() == 409
    expect add_plan("Pro", 2, -1).status() == 400
    expect ann.get("/plans").json_at("items")
      == `[{"id":1,"name":"Basic","tier":1,"prices":[{"starts_on":"2027-03-01","cents":3100}]}]`
  })
}

test "a price can be published or withdrawn only before it starts" {
  with_server(() => {
    _ = add_plan("Basic", 1, 3100)
    for (body, status) in [
      (`{"starts_on":"2027-03-01","cents":4000}`, 400),
      (`{"starts_on":"2027-03-02","cents":4000,"spares_before":"2027-03-03"}`, 400),
      (`{"starts_on":"2027-03-02","cents":4000,"spares_before":"0000-01-01"}`, 400),
      (`{"starts_on":"2027-03-03","cents":5000}`, 201),
      (`{"starts_on":"2027-03-02","cents":4000,"spares_before":"2027-03-02"}`, 201),
      (`{"starts_on":"2027-03-02","cents":4500}`, 409),
    ] {
      expect admin().post("/plans/1/prices", body).status() == status
    }

    expect publish_price(on("04-01"), 1, plan_id: 2).status() == 404
    expect admin().get("/plans").int_at("items.0.prices.1.cents") == 4000

    skip_to("03-02")
    expect withdraw_price(on("03-02")).status() == 409
    expect withdraw_price(on("03-03")).status() == 204
    expect withdraw_price(on("03-03")).status() == 404
    expect admin().get("/plans").int_at("items.0.prices.size") == 2
  })
}

test "a price that's withdrawn after it was billed is credited as it was billed" {
  with_server(() => {
    add_plans()
    expect publish_price(on("03-21"), 31000).status() == 201
    ann = subscriber("ann", 1)
    expect issued(1).int_at("due_cents") == 2000 + 11_000
    _ = withdraw_price(on("03-21"))

    preview = ann.get("/subscriptions/2/preview")
    expect preview.int_at("lines.0.cents") == -11_000 and preview.int_at("lines.1.cents") == 1100
    expect preview.int_at("due_cents") == 0 and preview.int_at("credit_carried_cents") == 6800
  })
}

// ## Keeping an old price

test "a longtime customer keeps the old price, and a newer one doesn't" {
  with_server(() => {
    add_plans()
    ann = subscriber("ann", 1)
    skip_to("03-02")
    bo = subscriber("bo", 1)
    expect publish_price(on("04-02"), 5000, spares_before: on("03-02")).status() == 201
    expect ann.get("/subscriptions/2/preview").int_at("due_cents") == 3100
    expect bo.get("/subscriptions/3/preview").int_at("due_cents") == 5000
  })
}

test "a customer who is spared a second time keeps the price that they were paying" {
  with_server(() => {
    add_plans()
    ann = subscriber("ann", 1)
    expect publish_price(on("03-02"), 4000, spares_before: on("03-02")).status() == 201
    expect publish_price(on("03-10"), 2000).status() == 201
    store_price(on("04-01"), 5000, spares_before: on("04-01"))

    skip_to("03-31")
    bo = subscriber("bo", 1)
    expect ann.get("/subscriptions/2").int_at("terms.price_cents") == 2000

    skip_to("04-01")
    expect bo.get("/subscriptions/3").int_at("terms.price_cents") == 2000
    expect ann.get("/subscriptions/2").int_at("terms.price_cents") == 2000
  })
}

// ## A price that's repeated

test "the same amount again isn't a price change, but may spare a customer" {
  with_server(() => {
    add_plans()
    ann = subscriber("ann", 1)
    expect publish_price(on("03-11"), 2000).status() == 201
    expect publish_price(on("03-21"), 3100).status() == 201
    _ = withdraw_price(on("03-11"))
    expect publish_price(on("04-11"), 3100, spares_before: on("04-01")).status() == 201
    expect publish_price(on("04-21"), 5000).status() == 201

    preview = ann.get("/subscriptions/2/preview")
    expect outline(preview) == ["advance 04-01 to 04-30 3100 renewal"]
    expect price_dates(preview) == [on("03-21")]
  })
}

test "a price that's brought forward leaves alone the days that were billed at it" {
  with_server(() => {
    add_plans()
    ann = subscriber("ann", 1)
    expect publish_price(on("04-21"), 6000).status() == 201
    skip_to("04-01")
    _ = issued(2)
    _ = withdraw_price(on("04-21"))
    expect publish_price(on("04-11"), 6000).status() == 201
    skip_to("04-26")
    _ = choose(ann, 3)
    skip_to("05-01")

    third = issued(3)
    expect outline(third) == [
      "credit 04-11 to 04-20 -1033 price_change",
      "credit 04-26 to 04-30 -1000 upgrade",
      "correction 04-11 to 04-20 2000 price_change",
      "correction 04-26 to 04-30 1550 upgrade",
      "advance 05-01 to 05-31 9300 renewal",
    ]
    expect price_dates(third) == ["03-01", "04-21", "04-11", "03-01", "03-01"].map(on)
    expect third.int_at("total_cents") == 10_817
  })
}

test "a month that an older build cut at a repeated price still settles" {
  with_server(() => {
    add_plans()
    ann = subscriber("ann", 1)
    expect publish_price(on("04-21"), 3100).status() == 201
    rest = ForgedLine { ..forged("advance", "04-21", "04-30", 1034), priced_on: "04-21" }
    expect forge_invoice([forged("advance", "04-01", "04-20", 2066), rest]) is none
    send_sql("update subscription set renews_at = {on("05-01").start_of_day()}")
    second = issued(2)
    expect price_dates(second) == ["03-01", "04-21"].map(on)
    expect outline(ann.get("/subscriptions/2/preview")) == ["advance 05-01 to 05-31 3100 renewal"]

    skip_to("04-11")
    _ = admin().post("/coupons", half_off.replace("04-10", "04-25"))
    _ = redeem(ann, "half")
    skip_to("05-01")
    third = issued(3)
    expect outline(third) == [
      "credit 04-11 to 04-20 -1033 coupon_started",
      "credit 04-21 to 04-25 -517 coupon_started",
      "correction 04-11 to 04-25 775 coupon_started",
      "advance 05-01 to 05-31 3100 renewal",
    ]
    expect price_dates(third) == ["03-01", "04-21", "03-01", "04-21"].map(on)
    expect issued(2).body == second.body
  })
}

// ## Sales and cuts

// Basic goes up to $40, and those who were on it before April are spared.
fn publish_rise(starts_on: Str = "04-01") -> Reply {
  publish_price(on(starts_on), 4000, spares_before: on("04-01"))
}

test "a sale can't be ended by a price that would let a customer keep it" {
  with_server(() => {
    add_plans()
    _ = subscriber("ann", 1)
    expect publish_rise().status() == 201
    expect publish_price(on("05-10"), 500).status() == 201
    expect problem(publish_rise("05-13")) == "409 spares_after_cut"
    expect publish_price(on("05-13"), 4000).status() == 201

    skip_to("06-01")
    expect issued(3).int_at("total_cents") == 2848 and issued(4).int_at("total_cents") == 3100
    expect outline(issued(3)) == [
      "advance 05-01 to 05-09 900 renewal",
      "advance 05-10 to 05-12 48 price_change",
      "advance 05-13 to 05-31 1900 price_change",
    ]
  })
}

test "a sale can't be put just before a price that spares, or left there by a withdrawal" {
  with_server(() => {
    add_plans()
    ann = subscriber("ann", 1)
    _ = publish_rise()
    expect problem(publish_price(on("03-10"), 500)) == "409 spares_after_cut"
    expect publish_price(on("03-13"), 3100).status() == 201
    expect publish_price(on("03-10"), 500).status() == 201
    expect problem(withdraw_price(on("03-13"))) == "409 spares_after_cut"

    preview = ann.get("/subscriptions/2/preview")
    expect preview.int_at("total_cents") == 2848
    expect outline(preview) == [
      "credit 03-10 to 03-12 -300 price_change",
      "correction 03-10 to 03-12 48 price_change",
      "advance 04-01 to 04-30 3100 renewal",
    ]
    expect withdraw_price(on("03-10")).status() == 204
      and withdraw_price(on("03-13")).status() == 204
  })
}

test "a lasting cut can be kept, once its amount has been published again" {
  with_server(() => {
    add_plans()
    ann = subscriber("ann", 1)
    expect publish_price(on("03-10"), 2000).status() == 201
    expect problem(publish_rise()) == "409 spares_after_cut"
    expect publish_price(on("03-31"), 2000).status() == 201
    expect publish_rise().status() == 201

    preview = ann.get("/subscriptions/2/preview")
    expect preview.int_at("total_cents") == 1220
    expect outline(preview) == [
      "credit 03-10 to 03-31 -2200 price_change",
      "correction 03-10 to 03-31 1420 price_change",
      "advance 04-01 to 04-30 2000 renewal",
    ]
  })
}

test "a sale that goes up in steps isn't refused, and a price that spares then keeps its last" {
  with_server(() => {
    add_plans()
    ann = subscriber("ann", 1)
    expect publish_price(on("03-10"), 500).status() == 201
    expect publish_price(on("03-13"), 1000).status() == 201
    expect publish_rise().status() == 201

    preview = ann.get("/subscriptions/2/preview")
    expect outline(preview) == [
      "credit 03-10 to 03-31 -2200 price_change",
      "correction 03-10 to 03-12 48 price_change",
      "correction 03-13 to 03-31 613 price_change",
      "advance 04-01 to 04-30 1000 renewal",
    ]
    expect preview.int_at("total_cents") == -539
    expect preview.int_at("due_cents") == 0 and preview.int_at("credit_carried_cents") == 539
  })
}

test "a price can't turn the one after it into a cut that's kept, and other refusals come first" {
  with_server(() => {
    add_plans()
    expect publish_price(on("03-20"), 3100).status() == 201
    _ = publish_rise()
    expect problem(publish_price(on("03-10"), 3200)) == "409 spares_after_cut"
    expect problem(publish_price(on("03-01"), 3200)) == "400 too_early"
    expect problem(publish_price(on("03-25"), 500, on("03-26"))) == "400 bad_cutoff"
    expect problem(publish_price(on("03-20"), 500)) == "409 price_exists"
    expect price_days() == ["2027-03-01", "2027-03-20", "2027-04-01"]
  })
}

test "a cut that could be kept already blocks nothing, but can't be swapped for another" {
  with_server(() => {
    add_plans()
    expect publish_price(on("03-10"), 500).status() == 201
    store_price(on("04-01"), 4000, spares_before: on("04-01"))
    expect publish_price(on("03-05"), 3500).status() == 201
    expect publish_price(on("05-01"), 5000, spares_before: on("05-01")).status() == 201
    expect withdraw_price(on("03-05")).status() == 204
    expect problem(publish_price(on("03-20"), 400)) == "409 spares_after_cut"
    expect problem(withdraw_price(on("04-01"))) == "409 spares_after_cut"
    expect withdraw_price(on("03-10")).status() == 204
  })
}

test "of a sale and a price that spares, sent at once, one is refused" {
  with_server(() => {
    add_plans()
    answers = tasks.map_index(2, at => {
      outcome(if at == 0 { publish_price(on("03-10"), 500) } else { publish_rise() }, 201)
    })

    expect answers.sorted() == ["saved", "spares_after_cut"]
  })
}

// These have so few days and amounts that they often land next to each other.
data NearPrice { after: Pick, tens_of_dollars: PlanId, spares: Bool }
type NearEdit = publish(NearPrice) | withdraw(Pick)
type NearPrices = List<NearPrice> where it.size <= 5
type NearEdits = List<NearEdit> where 4 <= it.size <= 16

fn NearPrice.in_model(self, model: Model) -> ModelPrice {
  starts_on = model.in_days(@after + 1)
  spares_before: Date? = if @spares { starts_on } else { none }
  ModelPrice { plan: 1, starts_on, cents: 1000 * @tens_of_dollars, spares_before }
}

test "staff can make any change of price but one that would let a customer newly keep a cut" (
  older: NearPrices,
  edits: NearEdits,
) {
  set_time_limit(5m)
  with_server(() => {
    _ = add_plan("Basic", 1, 2000)
    ann = subscriber("ann", 1)
    opening = ModelPrice { plan: 1, starts_on: on("03-01"), cents: 2000 }
    var trial = Trial { model: Model { today: on("03-01"), listed: [opening] }, clients: [] }
    for near in older {
      price = near.in_model(trial.model)
      if trial.model.add_price(price) {
        store_price(price.starts_on, price.cents, price.spares_before)
      }
    }

    older_cuts = trial.model.spared_cuts().map(pair => pair.0)
    for change in edits {
      match change {
        :publish(near) => trial.try_price(near.in_model(trial.model))
        :withdraw(pick) => trial.try_withdrawal(pick)
      }

      expect price_days() == trial.model.prices().map(price => "{price.starts_on}")
    }

    // Whatever a higher price then leaves her paying isn't a cut, unless she could keep it before.
    trial.try_price(ModelPrice { plan: 1, starts_on: on("04-01"), cents: 9000 })
    priced_on = price_dates(ann.get("/subscriptions/2/preview")).last()
    paid = trial.model.prices().first_where(price => some(price.starts_on) == priced_on)
      else panic("she pays one of the plan's prices")
    expect not trial.model.is_cut(paid) or older_cuts.has(paid)
  })
}

// ## A clock that's behind

test "a clock that's behind can't reprice a day that has been settled" {
  with_server(() => {
    add_plans()
    _ = subscriber("ann", 1)
    expect publish_price(on("03-31"), 6200).status() == 201
    skip_to("04-01")
    _ = issued(2)
    move_clock(-3 * day)

    expect withdraw_price(on("03-31")).status() == 409
    expect publish_price(on("03-30"), 1).status() == 400
  })
}

test "a clock that's behind can't put a price before a plan's first" {
  with_server(() => {
    add_plans()
    move_clock(-2 * day)
    expect publish_price(on("02-28"), 1, spares_before: on("02-01")).status() == 400
    expect withdraw_price(on("03-01")).status() == 409
    expect admin().get("/plans").int_at("items.0.prices.size") == 1
  })
}

type Lag = Int where 0 <= it <= 70
type FromApril = Int where -45 <= it <= 10
type PriceEdit = publish(starts: FromApril, spares: Bool) | withdraw(Pick)
type PriceEdits = List<PriceEdit> where it.size <= 8

test "whatever the clock says, staff can change just the prices of days that haven't begun" (
  lag: Lag,
  is_invoiced: Bool,
  edits: PriceEdits,
) {
  set_time_limit(5m)
  april = on("04-01")
  with_server(() => {
    _ = add_plan("Basic", 1, 1)  // Every amount is the same, so that none is a cut.
    var days = [on("03-01")] + ["03-10", "03-31", "04-01", "04-02"].map(on)
    for starts_on in days[1..] { expect publish_price(starts_on, 1).status() == 201 }

    if is_invoiced { _ = subscriber("ann", 1) }
    skip_to_date(april)
    if is_invoiced { _ = issued(2) }
    move_clock(-lag * day)
    by_clock = april.plus_days(-lag) else panic("it's near 2027")
    begun = if is_invoiced { april } else { max(by_clock, on("03-01")) }

    for change in edits {
      match change {
        :publish(starts, spares) => {
          starts_on = april.plus_days(starts) else panic("it's near 2027")
          _ = publish_price(starts_on, 1, spares_before: if spares { starts_on } else { none })
          if starts_on > begun { days.push_unique(starts_on) }
        }
        :withdraw(pick) => {
          starts_on = days[pick % days.size]
          _ = withdraw_price(starts_on)
          if starts_on > begun { days.retain(other => other != starts_on) }
        }
      }

      expect price_days() == days.sorted().map(starts_on => "{starts_on}")
    }
  })
}

// ## Racing an invoice

test "a price can't be withdrawn or published for a day that's being settled" {
  with_server(() => {
    add_plans()
    ann = subscriber("ann", 1)
    is_withdrawal = each(true, false)
    if is_withdrawal { expect publish_price(on("03-31"), 49_900).status() == 201 }
    hold_job_off()
    skip_to("04-01")

    reply = race_an_invoice(() => expect choose(ann, 2).status() == 201, 37h, () => {
      if is_withdrawal { withdraw_price(on("03-31")) } else { publish_price(on("03-31"), 6200) }
    })

    expect (reply.status(), issued(2).int_at("total_cents"))
      == if is_withdrawal { (409, 51_410) } else { (400, 3100) }
    expect reply.text_at("code") == if is_withdrawal { "too_late" } else { "too_early" }
  })
}

// Each of these has an invoice worked out on 04-01.
type Issuer = job | change | signup | comeback
type HoursBehind = Int where 0 <= it <= 960
type MarchDay = Int where 2 <= it <= 32

fn march(number: MarchDay) -> Text {
  if number == 32 { "04-01" } else { "03-{number.zero_pad(2)}" }
}

fn Issuer.ask(self, customer: TestClient) {
  match self {
    :job => {}
    :change => expect cancel(customer).status() == 201
    :signup | :comeback => expect subscribe(customer, 1).status() == 201
  }
}

test "whatever races an invoice, each day up to its date stands charged at its listed price" (
  issuer: Issuer,
  lag: HoursBehind,
  starts: MarchDay,
  is_withdrawal: Bool,
) {
  set_time_limit(5m)
  with_server(() => {
    add_plans()
    ann = if issuer is :signup { add_customer("ann") } else { subscriber("ann", 1) }
    if is_withdrawal {
      expect publish_price(on(march(starts)), 6200).status() == 201
    }

    if issuer is :comeback { _ = cancel(ann) }
    if issuer is not :job { hold_job_off() }
    restart_at(on("04-01").start_of_day() - 5s)
    wait(on("04-01").start_of_day() - 300ms - Clock.now())

    _ = race_an_invoice(() => issuer.ask(ann), lag * 1h, () => {
      if is_withdrawal {
        withdraw_price(on(march(starts)))
      } else {
        publish_price(on(march(starts)), 6200)
      }
    })

    count = match issuer {
      :signup => 1
      :job | :change => 2
      :comeback => 3
    }

    lines =
      List.filled_by(count, at => json.decode<ModelInvoice>(issued(at + 1).body).lines).join([])
    prices = json.decode<List<Price>>(admin().get("/plans").json_at("items.0.prices"))
    for number in (if issuer is :signup { 32 } else { 2 })..=32 {
      date = on(march(number))
      charge = lines.last_where(line => line.first_day <= date <= line.last_day)
      expect charge?.terms.price_cents == prices.last_where(price => price.starts_on <= date)?.cents
    }
  })
}
