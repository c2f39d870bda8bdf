// Coupons, which take something off a plan's monthly price for a range of days.
import json { Json }
import time { Date }
import ./pricing { Cents }

pub type Percent = Int where 1 <= it <= 100
pub type Discount = percent(Percent) | cents(Cents)
pub Discount is Json

pub data Coupon { id: Int, code: Text, off: Discount, first_day: Date, last_day: Date }

pub type MoveRefusal = too_early | ends_first

pub fn Coupon.move_last_day(edit self, last_day: Date, today: Date) {
  if last_day < today { fail MoveRefusal.too_early }
  if last_day < @first_day { fail MoveRefusal.ends_first }
  @last_day = last_day
}

// A coupon can make a month free, but never pays the customer. A percentage is rounded to the
// nearest cent, and a half goes to the customer.
pub fn Discount.of(self, price: Cents) -> Cents {
  claim result <= price
  claim if self is :cents(cents) { result == min(cents, price) }
  claim if self is :percent(percent) { -50 < result * 100 - price * percent <= 50 }

  match self {
    :percent(percent) => (price * percent + 50) / 100
    :cents(cents) => min(cents, price)
  }
}
