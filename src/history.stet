// A subscription's history, and the terms that it gives each day. A change is only ever added to
// the end, and where two changes disagree about a day, the later one wins.
import json { Json }
import time { Date }
import ./calendar { Month }
import ./coupon { Coupon }
import ./pricing { Cents, Plan }
import ./terms { Deal, Terms }

// A time on one plan. `since` is the day that the customer switched to it, which decides whether
// they keep an old price.
pub data Stay { plan: Frozen<Plan>, since: Date }

// `keep` cancels a downgrade that was waiting.
pub type PlanChange = upgrade | downgrade | keep

// One request to cancel. `last_day` is the last day of service, and `by` is the id of the account
// that asked. Who may call it off goes by earlier requests too (`is_canceled_by_another`).
pub data Cancellation { last_day: Date, by: Int }

// A pause has its last day, or none if it has no end. A `resume` ends all of the pauses before it.
pub type Effect =
  | change_plan(PlanChange, Stay)
  | pause(Date?)
  | resume
  | redeem(Coupon)
  | cancel(Cancellation)
  | reinstate(by: Int)

pub data Change { requested_on: Date, first_day: Date, effect: Effect }

// All that's left of a customer's subscription from before they last came back: how many invoices
// and changes it had, since their numbers carry on, and the coupons that were redeemed.
pub data Earlier { invoices: Size = 0, changes: Size = 0, coupon_ids: List<Int> = [] }

// It goes back to the latest signup.
pub data History { signup: Stay, changes: List<Change> = [], earlier: Earlier = Earlier {} }

pub type Refusal =
  | same_plan
  | pause_too_early
  | pause_ends_first
  | not_paused
  | coupon_expired
  | coupon_used
  | last_day_is_for_staff
  | last_day_too_early
  | already_canceled
  | not_canceled
  | canceled_by_staff

pub fn sign_up(plan: Plan, today: Date) -> History {
  claim every day: Date {
    result.stay_on(day).plan == plan
      and result.stay_on(day).since == today
      and not result.is_paused(day)
  }

  History { signup: Stay { plan: Frozen.of(plan), since: today } }
}

// Starts afresh once this has ended. `invoices` is the number of its final invoice.
pub fn History.sign_up_again(self, plan: Plan, today: Date, invoices: Size) -> History {
  claim result == History { ..sign_up(plan, today), earlier: result.earlier }
  claim result.earlier.invoices == invoices and result.change_count() == @change_count()
  claim every coupon: Coupon { result.has_redeemed(coupon) == @has_redeemed(coupon) }

  coupon_ids = @earlier.coupon_ids + @changes.filter_map(change => change.coupon_id())
  History {
    ..sign_up(plan, today),
    earlier: Earlier { invoices, changes: @change_count(), coupon_ids },
  }
}

fn Change.coupon_id(self) -> Int? {
  if @effect is :redeem(coupon) { coupon.id } else { none }
}

pub fn History.change_count(self) -> Int { @earlier.changes + @changes.size }

fn Change.with_coupon_as_of(self, day: Date) -> Change {
  :redeem(coupon) = @effect else return self
  Change { ..self, effect: :redeem(coupon.as_of(day)) }
}

// Leaves out the moves of a coupon's last day that staff have made since `day` began.
pub fn History.with_coupons_as_of(self, day: Date) -> History {
  claim result.signup == @signup and result.earlier == @earlier and result.last_day() == @last_day()

  // It leaves out nothing else.
  claim result.changes.size == @changes.size
  claim every at, change in @changes {
    if change.effect is :redeem(coupon) {
      result.changes[at] == Change { ..change, effect: :redeem(coupon.as_of(day)) }
    } else {
      result.changes[at] == change
    }
  }

  History { ..self, changes: @changes.map(change => change.with_coupon_as_of(day)) }
}

// ## A day's terms

// The last day of service. That's the latest cancellation's, unless it has been called off.
pub fn History.last_day(self) -> Date? {
  latest = try @changes.last_where(change => change.effect is :cancel(_) | :reinstate(_))
  if latest.effect is :cancel(cancellation) { cancellation.last_day } else { none }
}

pub fn History.has_ended(self, day: Date) -> Bool { @last_day() is some(last) and last < day }

pub fn History.stay_on(self, day: Date) -> Stay {
  latest =
    @changes.last_where(change => change.first_day <= day and change.effect is :change_plan(_, _))
  if latest is some(change) and change.effect is :change_plan(_, stay) { stay } else { @signup }
}

// Whether this change says if `day` is paused.
fn Change.decides_pause(self, day: Date) -> Bool {
  @first_day <= day and match @effect {
    :pause(last_day) => day <= (last_day else day)
    :resume => true
    :change_plan(_, _) | :redeem(_) | :cancel(_) | :reinstate(_) => false
  }
}

pub fn History.is_paused(self, day: Date) -> Bool {
  @changes.last_where(change => change.decides_pause(day)) is some(change)
    and change.effect is :pause(_)
}

// There always is one, since a pause starts after the day that it's asked for.
pub fn History.last_unpaused_before(self, day: Date) -> Date {
  claim result < day and not @is_paused(result)
  claim every between: Date {
    if result < between < day { @is_paused(between) }
  }

  var paused_from = day
  loop {
    invariant paused_from <= day
    invariant every between: Date {
      if paused_from <= between < day { @is_paused(between) }
    }

    eve = paused_from.plus_days(-1) else panic("the year is after 1")
    deciding = @changes.last_where(change => change.decides_pause(eve)) else return eve
    if deciding.effect is not :pause(_) { return eve }
    paused_from = deciding.first_day
  }
}

// The coupon that this change redeemed, if it counts on `day`.
fn Change.coupon_on(self, day: Date) -> Coupon? {
  :redeem(coupon) = @effect else return none
  if @first_day <= day and coupon.lasts_to(day) { coupon } else { none }
}

// Whether the coupon with this code counts on `day`, even if a better one is used.
pub fn History.has_coupon_on(self, day: Date, code: Str) -> Bool {
  @changes.any(change => change.coupon_on(day) is some(coupon) and coupon.code == code)
}

// Coupons don't stack. A day gets whichever takes the most off, and of equals the one that was
// redeemed first.
fn History.best_coupon(self, day: Date, price: Cents) -> Coupon? {
  claim if result is some(best) {
    day <= best.last_day
      and best.lasts_to(day)
      and @changes.any(change => change.effect == :redeem(best) and change.first_day <= day)
  }

  claim every change in @changes {
    if change.effect is :redeem(coupon) and change.first_day <= day and coupon.lasts_to(day) {
      result is some(best) and best.off.of(price) >= coupon.off.of(price)
    }
  }

  @changes.filter_map(change => change.coupon_on(day)).min_by(coupon => -coupon.off.of(price))
}

pub fn History.terms_on(self, day: Date) -> Terms {
  spec current = @stay_on(day)
  claim never panics
  claim (result is :canceled) == (@last_day() is some(last) and day > last)
  claim (result is :paused) == (@is_paused(day) and not @has_ended(day))
  claim if result is :active(deal) {
    deal.plan == current.plan.name
      and deal.tier == current.plan.tier
      and deal.price_cents == current.plan.price_for(current.since, day).cents
      and deal.discount_cents
        == (@best_coupon(day, deal.price_cents).map(best => best.off.of(deal.price_cents)) else 0)
  }

  // No day after a coupon's last has its discount, and nor does one on which it had run out.
  claim if result is :active(deal) and (deal.coupon is not none or deal.discount_cents > 0) {
    any change in @changes {
      change.effect is :redeem(coupon)
        and deal.coupon == some(coupon.code)
        and day <= coupon.last_day
        and coupon.lasts_to(day)
    }
  }

  if @has_ended(day) { return :canceled }
  if @is_paused(day) { return :paused }
  stay = @stay_on(day)
  price = stay.plan.price_for(stay.since, day)
  best = @best_coupon(day, price.cents)
  :active(Deal {
    plan: stay.plan.name,
    tier: stay.plan.tier,
    priced_on: price.starts_on,
    price_cents: price.cents,
    coupon: best?.code,
    discount_cents: if best is some(coupon) { coupon.off.of(price.cents) } else { 0 },
  })
}

// A customer who has been spared never pays more than their old price, until a change of plan
// starts. `choose_plan` claims that canceling a downgrade doesn't end it either.
pub proof fn old_price_lasts_until_a_switch(history: History, at: Int, from: Date, day: Date) {
  spec stay = history.stay_on(from)
  spec prices = stay.plan.prices

  require 1 <= at < prices.size and prices[at].spares(stay.since, from) and from <= day
  require every change in history.changes {
    if change.effect is :change_plan(_, _) { change.first_day <= from or change.first_day > day }
  }

  claim if history.terms_on(day) is :active(deal) { deal.price_cents <= prices[at - 1].cents }

  // They only pay less if the list price is lower, or they were allowed to keep a lower one too.
  spec is_lowest = every other in 1..prices.size {
    if prices[other].spares(stay.since, day) { prices[at - 1].cents <= prices[other - 1].cents }
  }

  claim if is_lowest and history.terms_on(day) is :active(deal) {
    deal.price_cents == min(prices[at - 1].cents, stay.plan.list_price(day).cents)
  }
}

// Whether this is the change `before`, apart from a move of its coupon's last day that leaves `day`
// alone. `Coupon.move_last_day` claims that of every day before the move.
spec fn Change.is_same_but_for_coupon_move(self, before: Change, day: Date) -> Bool {
  if before.effect is :redeem(was) and @effect is :redeem(now) {
    @first_day == before.first_day
      and now.code == was.code
      and now.off == was.off
      and now.lasts_to(day) == was.lasts_to(day)
  } else {
    self == before
  }
}

// So moving a coupon's last day never changes what an earlier day costs.
pub proof fn coupon_moves_keep_the_past(before: History, after: History, day: Date) {
  require after.signup == before.signup and after.changes.size == before.changes.size
  require every at, change in after.changes {
    change.is_same_but_for_coupon_move(before.changes[at], day)
  }

  claim after.terms_on(day).monthly_cents() == before.terms_on(day).monthly_cents()
}

// The month that's billed by the invoice with this number.
pub fn History.month(self, number: Int) -> Month {
  calendar.month(@signup.since, number - @earlier.invoices)
}

pub fn History.terms_in(self, month: Month) -> List<Terms> {
  claim result.size == month.size
  claim every day: Date {
    if month.has(day) { result[month.offset(day)] == @terms_on(day) }
  }

  List.filled_by(month.size, offset => @terms_on(month.day(offset)))
}

// ## Requests

// Each request adds one change, which starts today or later. One that's refused adds none. A last
// day is only set or changed while both the old one and the new one are today or later.
pub spec fn History.follows(self, before: History, today: Date) -> Bool {
  @signup == before.signup
    and @earlier == before.earlier
    and @changes.last() is some(added)
    and @changes == before.changes + [added]
    and added.requested_on == today
    and added.first_day >= today
    and (@last_day() == before.last_day() or not (before.has_ended(today) or @has_ended(today)))
}

// So no request changes what an earlier day costs.
pub proof fn past_is_kept(before: History, after: History, today: Date, day: Date) {
  require after.follows(before, today) and day < today
  claim after.terms_on(day) == before.terms_on(day)
}

// Each plan has a tier of its own.
pub fn History.choose_plan(edit self, plan: Plan, today: Date, renewal: Date) {
  require today < renewal
  spec current = (old self).stay_on(today)
  claim if succeeds { @follows(old self, today) } else { self == old self }

  // All that's refused is the plan that the customer would have at the renewal anyway.
  claim fails
    == (plan.tier <= current.plan.tier and plan.tier == (old self).stay_on(renewal).plan.tier)

  // An upgrade starts at once, and cancels any downgrade that was waiting.
  claim if plan.tier > current.plan.tier {
    succeeds and every day: Date {
      if day >= today { @stay_on(day).plan == plan and @stay_on(day).since == today }
    }
  }

  // A downgrade waits for the next renewal.
  claim if plan.tier < current.plan.tier {
    @stay_on(renewal).plan.tier == plan.tier and every day: Date {
      if day < renewal { @stay_on(day) == (old self).stay_on(day) }
    }
  }

  // The time on the lower plan counts from the renewal, so an earlier cutoff can't spare it.
  claim if succeeds and plan.tier < current.plan.tier {
    every day: Date {
      if day >= renewal {
        @stay_on(day).plan == plan and @stay_on(day).since == renewal
      }
    }
  }

  // Thinking better of a downgrade isn't a switch, so it doesn't cost an old price.
  claim if succeeds and plan.tier == current.plan.tier {
    every day: Date {
      if day >= today { @stay_on(day) == current }
    }
  }

  claim every day: Date {
    if day < today { @stay_on(day) == (old self).stay_on(day) }
  }

  claim every day: Date { @is_paused(day) == (old self).is_paused(day) }
  claim @last_day() == (old self).last_day()

  now = @stay_on(today)
  next = @stay_on(renewal)
  if plan.tier > now.plan.tier {
    @add(today, today, :change_plan(:upgrade, Stay { plan: Frozen.of(plan), since: today }))
  } else if plan.tier == next.plan.tier {
    fail Refusal.same_plan
  } else if plan.tier < now.plan.tier {
    @add(today, renewal, :change_plan(:downgrade, Stay { plan: Frozen.of(plan), since: renewal }))
  } else {
    @add(today, today, :change_plan(:keep, now))
  }
}

// Today has been used already, so a pause starts tomorrow at the earliest.
pub fn History.pause(edit self, first_day: Date, last_day: Date?, today: Date) {
  claim if succeeds { @follows(old self, today) } else { self == old self }
  claim succeeds == (today < first_day and first_day <= (last_day else first_day))
  claim every day: Date {
    @is_paused(day)
      == ((old self).is_paused(day)
        or (succeeds and first_day <= day and day <= (last_day else day)))
  }

  // It costs neither the plan nor an old price.
  claim every day: Date { @stay_on(day) == (old self).stay_on(day) }
  claim @last_day() == (old self).last_day()

  if first_day <= today { fail Refusal.pause_too_early }
  if last_day is some(last) and last < first_day { fail Refusal.pause_ends_first }
  @add(today, first_day, :pause(last_day))
}

pub data Pause is Json { first_day: Date, last_day: Date? }

// The pauses that are running today or are still to come.
pub fn History.pauses_ahead(self, today: Date) -> List<Pause> {
  var pauses = List<Pause>()
  for change in @changes {
    match change.effect {
      :pause(last_day) => if today <= (last_day else today) {
        pauses.push(Pause { first_day: change.first_day, last_day })
      }
      :resume => pauses.clear()
      :change_plan(_, _) | :redeem(_) | :cancel(_) | :reinstate(_) => {}
    }
  }

  pauses
}

// Billing starts again today, and any pause that's still to come is called off.
pub fn History.resume(edit self, today: Date) {
  claim if succeeds { @follows(old self, today) } else { self == old self }
  claim if succeeds {
    every day: Date {
      @is_paused(day) == (day < today and (old self).is_paused(day))
    }
  }

  claim every day: Date { @stay_on(day) == (old self).stay_on(day) }
  claim @last_day() == (old self).last_day()

  if @pauses_ahead(today).is_empty() { fail Refusal.not_paused }
  @add(today, today, :resume)
}

// A coupon counts from today, or from its own first day if that's later.
pub fn History.redeem(edit self, coupon: Coupon, today: Date) {
  claim if succeeds { @follows(old self, today) } else { self == old self }
  claim succeeds == (today <= coupon.last_day and not (old self).has_redeemed(coupon))
  claim if succeeds {
    @changes.last() is some(added)
      and added.effect == :redeem(coupon)
      and added.first_day == max(today, coupon.first_day)
  }

  claim every day: Date {
    @stay_on(day) == (old self).stay_on(day) and @is_paused(day) == (old self).is_paused(day)
  }

  claim @last_day() == (old self).last_day()

  if coupon.has_expired(today) { fail Refusal.coupon_expired }
  if @has_redeemed(coupon) { fail Refusal.coupon_used }
  @add(today, max(today, coupon.first_day), :redeem(coupon))
}

fn History.has_redeemed(self, coupon: Coupon) -> Bool {
  @earlier.coupon_ids.has(coupon.id)
    or @changes.any(change => change.coupon_id() == some(coupon.id))
}

// The account that asks to cancel or to reinstate. Unless it's staff, it's the subscriber's own.
pub data Asker { id: Int, is_staff: Bool }

// Service ends on the day before the renewal, unless staff give a `last_day`. So a customer can
// only bring forward a last day that's waiting.
pub fn History.cancel(edit self, asker: Asker, last_day: Date?, today: Date, renewal: Date) {
  require today < renewal and not @has_ended(today)
  claim if succeeds { @follows(old self, today) } else { self == old self }
  claim succeeds
    == if asker.is_staff {
      today <= (last_day else today)
    } else {
      last_day is none and not (old self).has_ended(renewal)
    }

  claim if succeeds {
    @changes.last() is some(added) and added.effect is :cancel(asked) and asked.by == asker.id
  }

  claim if succeeds {
    every day: Date {
      @has_ended(day) == if last_day is some(last) { day > last } else { day >= renewal }
    }
  }

  // Whatever is waiting, a customer who asks to leave isn't renewed. They never put an ending off.
  claim if not asker.is_staff and last_day is none { @has_ended(renewal) }
  claim every day: Date {
    if not asker.is_staff and (old self).has_ended(day) { @has_ended(day) }
  }

  if not asker.is_staff {
    if last_day is not none { fail Refusal.last_day_is_for_staff }
    if @has_ended(renewal) { fail Refusal.already_canceled }
  }

  eve = renewal.plus_days(-1) else panic("it's after today")
  cancellation = Cancellation { last_day: last_day else eve, by: asker.id }
  if cancellation.last_day < today { fail Refusal.last_day_too_early }
  @add(today, today, :cancel(cancellation))
}

// Whether anyone but this account has canceled since the last reinstatement.
fn History.is_canceled_by_another(self, id: Int) -> Bool {
  claim result == any at, change in @changes {
    change.effect is :cancel(cancellation)
      and cancellation.by != id
      and @changes[at + 1..].all(later => later.effect is not :reinstate(_))
  }

  latest = @changes.last_where(change => {
    change.effect is :reinstate(_) or (change.effect is :cancel(other) and other.by != id)
  })

  latest is some(change) and change.effect is :cancel(_)
}

// Calls off the cancellation that's waiting. Staff's stays theirs, even once it's brought forward.
pub fn History.reinstate(edit self, asker: Asker, today: Date) {
  require not @has_ended(today)
  claim if succeeds { @follows(old self, today) and @last_day() is none } else { self == old self }
  claim succeeds
    == ((old self).last_day() is not none
      and (asker.is_staff or not (old self).is_canceled_by_another(asker.id)))

  if @last_day() is none { fail Refusal.not_canceled }
  if not asker.is_staff and @is_canceled_by_another(asker.id) { fail Refusal.canceled_by_staff }
  @add(today, today, :reinstate(asker.id))
}

fn History.add(edit self, today: Date, first_day: Date, take effect: Effect) {
  @changes.push(Change { requested_on: today, first_day, effect })
}
