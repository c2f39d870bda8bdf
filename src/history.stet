// A subscription's history, and the terms that it gives each day. A change is only ever added to
// the end, and where two changes disagree about a day, the later one wins.
import time { Date }
import ./calendar { Month }
import ./pricing { Plan }
import ./terms { Deal, Terms }

// A time on one plan. `since` is the day that the customer switched to it, which decides whether
// they keep an old price.
pub data Stay { plan: Frozen<Plan>, since: Date }

// `keep` cancels a downgrade that was waiting.
pub type Move = upgrade | downgrade | keep

pub type Effect = move(Move, Stay)

pub data Change { requested_on: Date, first_day: Date, effect: Effect }

pub data History { signup: Stay, changes: List<Change> = [] }

pub type Refusal = same_plan

pub fn sign_up(plan: Plan, today: Date) -> History {
  History { signup: Stay { plan: Frozen.of(plan), since: today } }
}

// ## A day's terms

pub fn History.stay_on(self, day: Date) -> Stay {
  latest = @changes.last_where(change => change.first_day <= day and change.effect is :move(_, _))
  if latest is some(change) and change.effect is :move(_, stay) { stay } else { @signup }
}

pub fn History.terms_on(self, day: Date) -> Terms {
  spec current = @stay_on(day)
  claim if result is :active(deal) {
    deal.plan == current.plan.name
      and deal.tier == current.plan.tier
      and deal.price_cents == current.plan.price_for(current.since, day).cents
  }

  stay = @stay_on(day)
  price = stay.plan.price_for(stay.since, day)
  :active(Deal {
    plan: stay.plan.name,
    tier: stay.plan.tier,
    priced_on: price.starts_on,
    price_cents: price.cents,
  })
}

pub fn History.terms_in(self, month: Month) -> List<Terms> {
  List.filled_by(month.size, offset => @terms_on(month.day(offset)))
}

// ## Requests
// Each adds one change, or is refused and adds none.

// Each plan has a tier of its own.
pub fn History.choose_plan(edit self, plan: Plan, today: Date, renewal: Date) {
  require today < renewal
  spec current = (old self).stay_on(today)

  // An upgrade starts at once, and cancels any downgrade that was waiting.
  claim if plan.tier > current.plan.tier {
    succeeds and every day: Date {
      if day >= today { @stay_on(day).plan == plan and @stay_on(day).since == today }
    }
  }

  // A downgrade waits for the next renewal.
  claim if plan.tier < current.plan.tier {
    @stay_on(renewal).plan.tier == plan.tier and every day: Date {
      if day < renewal { @stay_on(day) == (old self).stay_on(day) }
    }
  }

  // Thinking better of a downgrade isn't a switch, so it doesn't cost an old price.
  claim if succeeds and plan.tier == current.plan.tier {
    every day: Date {
      if day >= today { @stay_on(day) == current }
    }
  }

  claim every day: Date {
    if day < today { @stay_on(day) == (old self).stay_on(day) }
  }

  now = @stay_on(today)
  next = @stay_on(renewal)
  if plan.tier > now.plan.tier {
    @add(today, today, :move(:upgrade, Stay { plan: Frozen.of(plan), since: today }))
  } else if plan.tier == next.plan.tier {
    fail Refusal.same_plan
  } else if plan.tier < now.plan.tier {
    @add(today, renewal, :move(:downgrade, Stay { plan: Frozen.of(plan), since: renewal }))
  } else {
    @add(today, today, :move(:keep, now))
  }
}

fn History.add(edit self, today: Date, first_day: Date, take effect: Effect) {
  @changes.push(Change { requested_on: today, first_day, effect })
}
