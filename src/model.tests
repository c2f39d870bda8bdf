// A plain model of the billing rules, written from SPEC.md, README.md and NOTES.md. It keeps no
// history, lives through one day at a time, and calls none of the program's code. To see ahead, it
// lets a copy of itself live on. Plans are numbered from 1, and customers from 0.
import json { Json }
import time { Date }

pub data ModelPrice { plan: Int, starts_on: Date, cents: Int, spares_before: Date? = none }

// Each of `lapses` is a last day that passed, and the day that the coupon was run again.
pub data ModelCoupon {
  code: Text,
  percent: Int,
  cents: Int,
  first_day: Date,
  last_day: Date,
  lapses: List<(Date, Date)> = [],
}

fn ModelCoupon.has_ended(self, day: Date) -> Bool {
  day > @last_day or @lapses.any(lapse => lapse.0 < day < lapse.1)
}

// These three are also how a client reads an invoice. A day that isn't active has only a status.
pub data ModelTerms is Json {
  status: Text,
  tier: Int? = none,
  priced_on: Date? = none,
  price_cents: Int = 0,
  coupon: Text? = none,
  discount_cents: Int = 0,
}

pub fn ModelTerms.undated(self) -> ModelTerms { ModelTerms { ..self, priced_on: none } }

pub data ModelLine is Json {
  kind: Text,
  first_day: Date,
  last_day: Date,
  terms: ModelTerms,
  cents: Int,
  reasons: List<Text>,
}

pub data ModelInvoice is Json {
  date: Date,
  due_cents: Int,
  credit_carried_cents: Int,
  final: Bool? = none,
  refund_cents: Int? = none,
  lines: List<ModelLine>,
}

pub data ModelDay { date: Date, terms: ModelTerms, cents: Int }

// `billed` has each day so far as it was billed in advance, and `past` as it turned out. A customer
// who comes back is a new Subscriber, whose `spent` coupons are those that they had before. Each of
// their `coupons` has the first day that it counts for them.
pub data Subscriber {
  started_on: Date,
  month: Int = 1,
  plan: Int,
  since: Date,
  waiting_plan: Int? = none,
  kept: ModelPrice? = none,
  pauses: List<(Date, Date?)> = [],
  coupons: List<ModelCoupon> = [],
  spent: List<ModelCoupon> = [],
  last_day: Date? = none,
  is_canceled_by_staff: Bool = false,
  billed: List<ModelDay> = [],
  past: List<ModelDay> = [],
  invoices: List<ModelInvoice> = [],
}

// `listed` has today's price for each plan, `coming` those that haven't started, and `replaced`
// those that are over.
pub data Model {
  today: Date,
  listed: List<ModelPrice>,
  coming: List<ModelPrice> = [],
  replaced: List<ModelPrice> = [],
  subscribers: List<Subscriber> = [],
}

pub fn Model.in_days(self, days: Int) -> Date {
  @today.plus_days(days) else panic("it's near 2027")
}

pub fn Subscriber.month_start(self, number: Int) -> Date {
  @started_on.plus_months(number - 1) else panic("it's near 2027")
}

pub fn Subscriber.renews_on(self) -> Date { @month_start(@month + 1) }

pub fn Subscriber.is_gone(self, today: Date) -> Bool { today > (@last_day else today) }

// ## Requests
// Those that return a Bool say whether the request is accepted.

pub fn Model.subscribe(edit self, plan: Int, coupons: [ModelCoupon]) {
  @subscribers.push(Subscriber { started_on: @today, plan, since: @today, coupons })
  @issue_invoice(@subscribers.size - 1)
}

pub fn Model.come_back(edit self, who: Int, plan: Int, coupon: ModelCoupon?) -> Bool {
  was = @subscribers[who]
  var fresh = Subscriber { started_on: @today, plan, since: @today, spent: was.spent + was.coupons }
  if not was.is_gone(@today) { return false }
  if coupon is some(wanted) and not fresh.redeem(wanted, @today) { return false }
  @subscribers[who] = fresh
  @issue_invoice(who)
  true
}

// Publishes a price as an older build did, even if that lets a customer keep a cut.
pub fn Model.add_price(edit self, price: ModelPrice) -> Bool {
  if @coming.any(other => other.plan == price.plan and other.starts_on == price.starts_on) {
    return false
  }

  @coming.push(price)
  true
}

// These two return "saved", or the refusal's code.
pub fn Model.publish(edit self, price: ModelPrice) -> Text {
  var changed = copy self
  if changed.add_price(price) { @take_prices(changed) } else { "price_exists" }
}

pub fn Model.withdraw(edit self, price: ModelPrice) -> Text {
  @take_prices(Model { ..self, coming: @coming.filter(other => other != price) })
}

fn Model.take_prices(edit self, changed: Model) -> Text {
  pairs = @spared_cuts()
  if changed.spared_cuts().any(pair => not pairs.has(pair)) { return "spares_after_cut" }
  @coming = changed.coming
  "saved"
}

pub fn Model.prices(self) -> List<ModelPrice> {
  (@replaced + @listed + @coming).sorted_by(price => price.starts_on)
}

fn Model.just_before(self, price: ModelPrice) -> ModelPrice? {
  @prices().last_where(other => other.plan == price.plan and other.starts_on < price.starts_on)
}

pub fn Model.is_cut(self, price: ModelPrice) -> Bool {
  @just_before(price) is some(earlier) and price.cents < earlier.cents
}

// Each cut that's followed directly by a price with `spares_before`, and that price.
pub fn Model.spared_cuts(self) -> List<(ModelPrice, ModelPrice)> {
  @prices().filter_map(price => {
    cut = try @just_before(price)
    if price.spares_before is not none and @is_cut(cut) { (cut, price) } else { none }
  })
}

fn Subscriber.switch_to(edit self, plan: Int, today: Date) {
  @plan = plan
  @since = today
  @kept = none
  @waiting_plan = none
}

pub fn Subscriber.choose(edit self, plan: Int, today: Date) -> Bool {
  if @is_gone(today) or plan == (@waiting_plan else @plan) { return false }
  if plan > @plan {
    @switch_to(plan, today)
  } else {
    @waiting_plan = if plan < @plan { plan } else { none }
  }

  true
}

pub fn Subscriber.resume(edit self, today: Date) -> Bool {
  if @is_gone(today) { return false }
  was_paused = @pauses.any(pause => (pause.1 else today) >= today)
  @pauses.clear()
  was_paused
}

pub fn Subscriber.redeem(edit self, coupon: ModelCoupon, today: Date) -> Bool {
  if @is_gone(today) or coupon.last_day < today { return false }
  if (@spent + @coupons).any(used => used.code == coupon.code) { return false }
  @coupons.push(ModelCoupon { ..coupon, first_day: max(coupon.first_day, today) })
  true
}

// The new last day applies from today. Days that have been lived stay as they were.
pub fn Model.move_last_day(edit self, coupon: ModelCoupon, last_day: Date) -> Bool {
  today = @today
  if last_day < today or last_day < coupon.first_day { return false }
  for edit subscriber in @subscribers {
    if subscriber.is_gone(today) { continue }
    edit held = subscriber.coupons.first_where(each => each.code == coupon.code) else continue
    if held.last_day < today { held.lapses.push((held.last_day, today)) }
    held.last_day = last_day
  }

  true
}

pub fn Subscriber.cancel(edit self, is_staff: Bool, last_day: Date?, today: Date) -> Bool {
  if @is_gone(today) or (not is_staff and @is_gone(@renews_on())) { return false }
  @is_canceled_by_staff = is_staff or @last_day is not none
  @last_day = last_day else @renews_on().plus_days(-1)
  true
}

pub fn Subscriber.reinstate(edit self, is_staff: Bool, today: Date) -> Bool {
  if @is_gone(today) or @last_day is none { return false }
  if @is_canceled_by_staff and not is_staff { return false }
  @last_day = none
  true
}

// ## Days

fn Subscriber.pays(self, listed: ModelPrice) -> ModelPrice {
  if @kept is some(kept) and kept.cents <= listed.cents { kept } else { listed }
}

// The terms of a day, before any coupon.
fn Subscriber.terms(self, listed: ModelPrice, today: Date) -> ModelTerms {
  if @is_gone(today) { return ModelTerms { status: "canceled" } }
  if @pauses.any(pause => pause.0 <= today <= (pause.1 else today)) {
    return ModelTerms { status: "paused" }
  }

  price = @pays(listed)
  ModelTerms { status: "active", tier: @plan, priced_on: price.starts_on, price_cents: price.cents }
}

// A day, on these terms and with the best coupon that counts on it.
fn Subscriber.live(self, date: Date, base: ModelTerms) -> ModelDay {
  var terms = base
  price = terms.price_cents
  for coupon in @coupons {
    if terms.status != "active" or date < coupon.first_day or date > coupon.last_day { continue }
    off = min(price, coupon.cents + (2 * price * coupon.percent + 100) / 200)
    if terms.coupon is none or off > terms.discount_cents {
      terms = ModelTerms { ..terms, coupon: coupon.code, discount_cents: off }
    }
  }

  monthly = price - terms.discount_cents
  size = time.days_between(@month_start(@month), @renews_on())
  gone = time.days_between(@month_start(@month), date)
  ModelDay { date, terms, cents: monthly * (gone + 1) / size - monthly * gone / size }
}

fn Model.today_for(self, who: Int) -> ModelDay {
  subscriber = @subscribers[who]
  subscriber.live(@today, subscriber.terms(@listed[subscriber.plan - 1], @today))
}

// Starts the downgrades and the prices that are due tomorrow.
fn Model.pass_midnight(edit self) {
  today = @in_days(1)
  @today = today
  for edit subscriber in @subscribers {
    if today != subscriber.renews_on() or subscriber.is_gone(today) { continue }
    subscriber.month += 1
    if subscriber.waiting_plan is some(plan) { subscriber.switch_to(plan, today) }
  }

  for price in @coming.filter(each => each.starts_on == today) {
    for edit subscriber in @subscribers {
      is_spared = price.spares_before is some(cutoff) and subscriber.since < cutoff
      if is_spared and subscriber.plan == price.plan {
        subscriber.kept = subscriber.pays(@listed[price.plan - 1])
      }
    }

    @replaced.push(@listed[price.plan - 1])
    @listed[price.plan - 1] = price
  }

  @coming.retain(price => price.starts_on > today)
}

pub fn Model.end_day(edit self) {
  everyone = List.filled_by(@subscribers.size, who => who)
  served = everyone.filter(who => not @subscribers[who].is_gone(@today))
  for who in served { @subscribers[who].past.push(@today_for(who)) }
  @pass_midnight()
  for who in served {
    if @subscribers[who].is_gone(@today) { @subscribers[who].issue_final_invoice(@today) }
    if @subscribers[who].invoices.size < @subscribers[who].month { @issue_invoice(who) }
  }
}

// ## Invoices

fn Subscriber.differences(self, before: ModelTerms, day: ModelDay) -> List<Text> {
  after = day.terms
  if before.undated() == after.undated() { return [] }
  if after.status == "canceled" { return ["canceled"] }
  if before.status == "canceled" { return ["reinstated"] }
  was = before.tier else return ["resumed"]
  now = after.tier else return ["paused"]
  is_new_coupon = after.coupon is not none and after.coupon != before.coupon
  old_coupon = @coupons.first_where(coupon => some(coupon.code) == before.coupon)
  is_replaced = is_new_coupon and old_coupon is some(outdone) and not outdone.has_ended(day.date)
  [
    ("upgrade", now > was),
    ("downgrade", now < was),
    ("price_change", now == was and after.price_cents != before.price_cents),
    ("coupon_ended", old_coupon is some(expired) and expired.has_ended(day.date)),
    ("coupon_started", is_new_coupon and not is_replaced),
    ("coupon_replaced", is_replaced),
  ]
    .filter(reason => reason.1)
    .map(reason => copy reason.0)
}

// What has changed since the last of the `earlier` days that wasn't paused.
fn Subscriber.since_pause(self, earlier: [ModelDay], day: ModelDay) -> List<Text> {
  last = earlier.last_where(each => each.terms.tier is not none) else panic("signup isn't paused")
  @differences(last.terms, day)
}

// Adds a day to the last line if it goes on from it, or else starts a new line.
fn add_day(edit lines: List<ModelLine>, kind: Str, day: ModelDay, why: [Text]) {
  cents = if kind == "credit" { -day.cents } else { day.cents }
  if edit lines.last() is some(line)
      and line.terms.undated() == day.terms.undated()
      and time.days_between(line.last_day, day.date) == 1 {
    line.last_day = day.date
    line.cents += cents
    if kind == "credit" {
      for reason in why { line.reasons.push_unique(reason) }
    }

    return
  }

  lines.push(ModelLine {
    kind,
    first_day: day.date,
    last_day: day.date,
    terms: day.terms,
    cents,
    reasons: why,
  })
}

// `days` has each day since the signup as it turned out, to the end of this month.
fn Subscriber.settle(self, month: Int, days: [ModelDay]) -> List<ModelLine> {
  var credits = List<ModelLine>(), corrections = List<ModelLine>()
  first_day = @month_start(month)
  for at, used in days {
    billed = @billed[at]
    if used.date < first_day or used.terms.undated() == billed.terms.undated() { continue }
    unlike_bill = @differences(billed.terms, used)
    add_day(edit credits, "credit", billed, unlike_bill)

    is_new = used.date > first_day and days[at - 1].terms.undated() != used.terms.undated()
    var why = if is_new { @differences(days[at - 1].terms, used) } else { unlike_bill }
    if why.has("resumed") { why += @since_pause(days[..at], used) }
    add_day(edit corrections, "correction", used, why)
  }

  credits + corrections
}

fn Model.issue_invoice(edit self, who: Int) {
  var ahead = copy self, advances = List<ModelLine>()
  today = @today
  edit subscriber = @subscribers[who]
  settling = subscriber.settle(subscriber.month - 1, subscriber.past)

  var earlier = copy subscriber.past
  while ahead.today < subscriber.renews_on() {
    day = ahead.today_for(who)
    var why: List<Text> = ["signup"]
    if earlier.last() is some(yesterday) { why = subscriber.differences(yesterday.terms, day) }
    if why.has("resumed") { why += subscriber.since_pause(earlier, day) }
    add_day(edit advances, "advance", day, if why.is_empty() { ["renewal"] } else { why })
    earlier.push(day)
    subscriber.billed.push(ModelDay { ..day, terms: advances[advances.size - 1].terms })
    ahead.pass_midnight()
  }

  lines = settling + advances
  owed = lines.sum(line => line.cents) - (subscriber.invoices.last()?.credit_carried_cents else 0)
  subscriber.invoices.push(ModelInvoice {
    date: today,
    due_cents: max(owed, 0),
    credit_carried_cents: max(-owed, 0),
    lines,
  })
}

fn Subscriber.issue_final_invoice(edit self, today: Date) {
  unserved = @billed[@past.size..].map(day => {
    ModelDay { date: day.date, terms: ModelTerms { status: "canceled" }, cents: 0 }
  })

  lines = @settle(@month, @past + unserved)
  owed = lines.sum(line => line.cents) - (@invoices.last()?.credit_carried_cents else 0)
  @invoices.push(ModelInvoice {
    date: today,
    due_cents: max(owed, 0),
    credit_carried_cents: 0,
    final: true,
    refund_cents: max(-owed, 0),
    lines,
  })
}

// The invoice that a customer will get if nobody does anything until then.
pub fn Model.preview(self, who: Int) -> ModelInvoice {
  require not @subscribers[who].is_gone(@today)

  var ahead = copy self
  while ahead.subscribers[who].invoices.size == @subscribers[who].invoices.size { ahead.end_day() }
  ahead.subscribers[who].invoices.last() else panic("an invoice was just issued")
}
