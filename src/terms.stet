// The terms of a day: everything that decides what it costs.
import json { Json }
import time { Date }
import ./pricing { Cents }

// Both amounts are for a whole month. `priced_on` is the day that the price started.
pub data Deal {
  plan: Text,
  tier: Int,
  priced_on: Date,
  price_cents: Cents,
  coupon: Text? = none,
  discount_cents: Cents = 0,
} where discount_cents <= price_cents

pub type Terms = paused | active(Deal) | canceled

pub Terms is Json {
  tag = :member("status")
  is_saved = true
}

// Whether these are the same apart from `priced_on`, as when an amount is published again. Only
// terms that aren't alike count as a change.
pub fn Terms.is_like(self, other: Terms) -> Bool {
  claim if self is not :active(_) or other is not :active(_) { result == (self == other) }
  claim if self is :active(a) and other is :active(b) {
    result
      == (a.plan == b.plan
        and a.tier == b.tier
        and a.price_cents == b.price_cents
        and a.coupon == b.coupon
        and a.discount_cents == b.discount_cents)
  }

  :active(ours) = self else return self == other
  other is :active(theirs) and Deal { ..ours, priced_on: theirs.priced_on } == theirs
}

// What a whole month on these terms would cost.
pub fn Terms.monthly_cents(self) -> Cents {
  claim if self is :paused | :canceled { result == 0 }
  claim if self is :active(deal) { result + deal.discount_cents == deal.price_cents }

  match self {
    :paused | :canceled => 0
    :active(deal) => deal.price_cents - deal.discount_cents
  }
}
