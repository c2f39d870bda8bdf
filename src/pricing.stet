// What a plan costs a month, for one customer on one day.
import json { Json }
import sql { Row }
import time { Date }

// An amount that staff can publish. The limit is a billion dollars.
pub type Cents = Int where 0 <= it <= 100_000_000_000

pub data Price is Json, Row {
  starts_on: Date,
  cents: Cents,

  // Customers who have been on the plan since before this day keep the price that they had.
  spares_before: Date? = none,
}

// `prices` is in order of date. The first is the one that the plan opened with.
pub data Plan { id: Int, name: Text, tier: Int, prices: List<Price> }
  where prices.size > 0
    and prices[0].spares_before is none
    and every at in 1..prices.size { prices[at - 1].starts_on < prices[at].starts_on }

// The price for a customer who chooses the plan on `day`.
pub fn Plan.list_price(self, day: Date) -> Price {
  claim every at, price in @prices {
    if price.starts_on <= day and @prices[at + 1..].all(later => later.starts_on > day) {
      result == price
    }
  }

  // The first price also covers a clock that's just behind the one that dated it.
  @prices.last_where(price => price.starts_on <= day) else @prices[0]
}

// Whether `price` is in force by `day`, and spares a customer who chose the plan on `since`.
pub fn Price.spares(self, since: Date, day: Date) -> Bool {
  claim result == (@starts_on <= day and @spares_before is some(cutoff) and since < cutoff)

  cutoff = @spares_before else return false
  @starts_on <= day and since < cutoff
}

// The price on `day` for a customer who has been on the plan since `since`. Each price that has
// spared them lets them keep the one before it, whatever is published later. They pay the lowest of
// those and the list price. Of equals it's the oldest.
pub fn Plan.price_for(self, since: Date, day: Date) -> Price {
  claim result == @list_price(day)
    or any at in 1..@prices.size { @prices[at].spares(since, day) and result == @prices[at - 1] }
  claim every at in 1..@prices.size {
    if @prices[at].spares(since, day) { result.cents <= @prices[at - 1].cents }
  }

  // Loyalty never costs more than signing up today would.
  claim result.cents <= @list_price(day).cents

  var lowest = @list_price(day)
  for at in reverse 1..@prices.size {
    kept = @prices[at - 1]
    if @prices[at].spares(since, day) and kept.cents <= lowest.cents { lowest = kept }
  }

  lowest
}

// A price that spares a customer never raises their bill. From then on they pay no more than they
// did on its `eve`, which is any day of the price before it.
pub proof fn spared_never_pay_more(plan: Plan, at: Int, since: Date, eve: Date, day: Date) {
  require 1 <= at < plan.prices.size and plan.prices[at].spares(since, day)
  require plan.prices[at - 1].starts_on <= eve < plan.prices[at].starts_on
  claim plan.price_for(since, day).cents <= plan.price_for(since, eve).cents

  prove every later in at..plan.prices.size { eve < plan.prices[later].starts_on }
}

// Nobody pays more than someone who came to the plan after them.
pub proof fn loyalty_never_costs_more(plan: Plan, earlier: Date, later: Date, day: Date) {
  require earlier <= later
  claim plan.price_for(earlier, day).cents <= plan.price_for(later, day).cents
}
