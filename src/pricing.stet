// What a plan costs a month, for one customer on one day.
import json { Json }
import sql { Row }
import time { Date }

// An amount that staff can publish. The limit is a billion dollars.
pub type Cents = Int where 0 <= it <= 100_000_000_000

pub data Price is Json, Row {
  starts_on: Date,
  cents: Cents,

  // Customers who have been on the plan since before this day keep the price that they had.
  spares_before: Date? = none,
}

// `prices` is in order of date. The first is the one that the plan opened with.
pub data Plan { id: Int, name: Text, tier: Int, prices: List<Price> }
  where prices.size > 0
    and prices[0].spares_before is none
    and every at in 1..prices.size { prices[at - 1].starts_on < prices[at].starts_on }

// The price for a customer who chooses the plan on `day`.
pub fn Plan.list_price(self, day: Date) -> Price {
  claim every at, price in @prices {
    if price.starts_on <= day and @prices[at + 1..].all(later => later.starts_on > day) {
      result == price
    }
  }

  // The first price also covers a clock that's just behind the one that dated it.
  @prices.last_where(price => price.starts_on <= day) else @prices[0]
}

// Whether `price` is in force by `day`, and spares a customer who chose the plan on `since`.
fn Price.spares(self, since: Date, day: Date) -> Bool {
  claim result == (@starts_on <= day and @spares_before is some(cutoff) and since < cutoff)

  cutoff = @spares_before else return false
  @starts_on <= day and since < cutoff
}

// The price on `day` for a customer who has been on the plan since `since`. Once a new price has
// spared them, they keep the one before it, whatever is published later.
pub fn Plan.price_for(self, since: Date, day: Date) -> Price {
  claim if not @prices.any(price => price.spares(since, day)) { result == @list_price(day) }
  claim every at in 1..@prices.size {
    if @prices[at].spares(since, day) and not @prices[..at].any(price => price.spares(since, day)) {
      result.cents == min(@prices[at - 1].cents, @list_price(day).cents)
    }
  }

  // Loyalty never costs more than signing up today would.
  claim result.cents <= @list_price(day).cents

  listed = @list_price(day)
  spared_at = @prices.find_where(price => price.spares(since, day)) else return listed
  kept = @prices.get(spared_at - 1) else panic("a plan's first price spares nobody")
  if kept.cents <= listed.cents { kept } else { listed }
}

// Whether the price at `at` is the first to spare a customer who chose the plan on `since`. That
// doesn't depend on the day, or on any later price.
pub spec fn Plan.first_spares(self, at: Int, since: Date) -> Bool {
  1 <= at < @prices.size
    and (every earlier in @prices[..at] { (earlier.spares_before else since) <= since })
    and @prices[at].spares_before is some(cutoff)
    and since < cutoff
}

// A kept price lasts for every day after that, whatever is published or withdrawn later.
pub proof fn kept_price_lasts(plan: Plan, at: Int, since: Date, day: Date) {
  require plan.first_spares(at, since) and plan.prices[at].starts_on <= day
  claim plan.price_for(since, day).cents
    == min(plan.prices[at - 1].cents, plan.list_price(day).cents)
}

// A price that spares a customer never raises their bill. From then on they pay no more than they
// did on its `eve`, which is any day of the price before it.
pub proof fn spared_never_pay_more(plan: Plan, at: Int, since: Date, eve: Date, day: Date) {
  require 1 <= at < plan.prices.size and plan.prices[at].spares(since, day)
  require plan.prices[at - 1].starts_on <= eve < plan.prices[at].starts_on
  claim plan.price_for(since, day).cents <= plan.price_for(since, eve).cents
}

// Nobody pays more than someone who came to the plan after them.
pub proof fn loyalty_never_costs_more(plan: Plan, earlier: Date, later: Date, day: Date) {
  require earlier <= later
  claim plan.price_for(earlier, day).cents <= plan.price_for(later, day).cents
}
