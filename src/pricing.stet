// What a plan costs a month, for one customer on one day.
import json { Json }
import sql { Row }
import time { Date }

// An amount that staff can publish. The limit is a billion dollars.
pub type Cents = Int where 0 <= it <= 100_000_000_000

pub data Price is Json, Row {
  starts_on: Date,
  cents: Cents,

  // Customers who have been on the plan since before this day keep the price that they had.
  spares_before: Date? = none,
}

// `prices` is in order of date. The first is the one that the plan opened with.
pub data Plan { id: Int, name: Text, tier: Int, prices: List<Price> }
  where prices.size > 0
    and prices[0].spares_before is none
    and every at in 1..prices.size { prices[at - 1].starts_on < prices[at].starts_on }

// The price for a customer who chooses the plan on `day`.
pub fn Plan.list_price(self, day: Date) -> Price {
  claim every at, price in @prices {
    if price.starts_on <= day and @prices[at + 1..].all(later => later.starts_on > day) {
      result == price
    }
  }

  // The first price also covers a clock that's just behind the one that dated it.
  @prices.last_where(price => price.starts_on <= day) else @prices[0]
}

// Whether `price` is in force by `day`, and spares a customer who chose the plan on `since`.
pub fn Price.spares(self, since: Date, day: Date) -> Bool {
  claim result == (@starts_on <= day and @spares_before is some(cutoff) and since < cutoff)

  cutoff = @spares_before else return false
  @starts_on <= day and since < cutoff
}

// The price on `day` for a customer who has been on the plan since `since`. Each price that has
// spared them lets them keep the one before it, whatever is published later. They pay the lowest of
// those and the list price. Of equals it's the oldest.
pub fn Plan.price_for(self, since: Date, day: Date) -> Price {
  claim result == @list_price(day)
    or any at in 1..@prices.size { @prices[at].spares(since, day) and result == @prices[at - 1] }
  claim every at in 1..@prices.size {
    if @prices[at].spares(since, day) { result.cents <= @prices[at - 1].cents }
  }

  // Loyalty never costs more than signing up today would.
  claim result.cents <= @list_price(day).cents

  var lowest = @list_price(day)
  for at in reverse 1..@prices.size {
    kept = @prices[at - 1]
    if @prices[at].spares(since, day) and kept.cents <= lowest.cents { lowest = kept }
  }

  lowest
}

// A price that spares a customer never raises their bill. From then on they pay no more than they
// did on its `eve`, which is any day of the price before it.
pub proof fn spared_never_pay_more(plan: Plan, at: Int, since: Date, eve: Date, day: Date) {
  require 1 <= at < plan.prices.size and plan.prices[at].spares(since, day)
  require plan.prices[at - 1].starts_on <= eve < plan.prices[at].starts_on
  claim plan.price_for(since, day).cents <= plan.price_for(since, eve).cents

  prove every later in at..plan.prices.size { eve < plan.prices[later].starts_on }
}

// Nobody pays more than someone who came to the plan after them.
pub proof fn loyalty_never_costs_more(plan: Plan, earlier: Date, later: Date, day: Date) {
  require earlier <= later
  claim plan.price_for(earlier, day).cents <= plan.price_for(later, day).cents
}

// ## Cuts
// A cut is a price that's lower than the one before it. It may be only a sale, and a price that
// spares straight after it would let customers keep it for good.

spec fn Plan.is_cut(self, at: Int) -> Bool {
  1 <= at < @prices.size and @prices[at].cents < @prices[at - 1].cents
}

// Whether `cut` is a cut, and is followed directly by `next`, which spares.
spec fn Plan.spares_after(self, cut: Price, next: Price) -> Bool {
  next.spares_before is not none and any at in 2..@prices.size {
    @is_cut(at - 1) and @prices[at - 1] == cut and @prices[at] == next
  }
}

// Each cut that's followed directly by a price that spares, with that price.
fn Plan.spared_cuts(self) -> Set<(Price, Price)> {
  claim every cut: Price {
    every next: Price { result.has((cut, next)) == @spares_after(cut, next) }
  }

  var pairs = Set<(Price, Price)>()
  for at in 2..@prices.size {
    invariant every pair in pairs { @spares_after(pair.0, pair.1) }
    invariant every done in 2..at {
      if @is_cut(done - 1) and @prices[done].spares_before is not none {
        pairs.has((@prices[done - 1], @prices[done]))
      }
    }

    (earlier, cut, next) = (@prices[at - 2], @prices[at - 1], @prices[at])
    if cut.cents < earlier.cents and next.spares_before is not none { pairs.add((cut, next)) }
  }

  pairs
}

// Whether this has such a pair that the plan didn't have `before`.
pub fn Plan.newly_spares_after_cut(self, before: Plan) -> Bool {
  claim result == any at in 2..@prices.size {
    @is_cut(at - 1)
      and @prices[at].spares_before is not none
      and not before.spares_after(@prices[at - 1], @prices[at])
  }

  prove every at in 2..@prices.size {
    if @is_cut(at - 1) and @prices[at].spares_before is not none {
      @spares_after(@prices[at - 1], @prices[at])
    }
  }

  not before.spared_cuts().has_all(@spared_cuts())
}

// After a change that's allowed, nobody goes on paying a cut that has ended, unless it could be
// kept before the change.
pub proof fn no_cut_is_newly_kept(before: Plan, after: Plan, at: Int, since: Date, day: Date) {
  require not after.newly_spares_after_cut(before)
  require after.is_cut(at) and at + 1 < after.prices.size and after.prices[at + 1].starts_on <= day
  claim if after.price_for(since, day) == after.prices[at] {
    before.spares_after(after.prices[at], after.prices[at + 1])
  }
}
