// Coupons, which take something off a plan's monthly price for a range of days.
import json { Json }
import time { Date }
import ./calendar
import ./pricing { Cents }

pub type Percent = Int where 1 <= it <= 100
pub type Discount = percent(Percent) | cents(Cents)
pub Discount is Json

// A day on which staff moved a coupon's last day, and what that was when the day began.
pub data LastDayMove { moved_on: Date, old_last_day: Date }
pub LastDayMove is Json { is_saved = true }

pub data Coupon {
  id: Int,
  code: Text,
  off: Discount,
  first_day: Date,
  last_day: Date,
  moves: List<LastDayMove> = [],  // In order of date, with at most one for a day.
}

pub type MoveRefusal = too_early | ends_first

pub fn Coupon.move_last_day(edit self, last_day: Date, today: Date) {
  require @moves.all(move => move.moved_on <= today)

  if last_day < today { fail MoveRefusal.too_early }
  if last_day < @first_day { fail MoveRefusal.ends_first }
  if last_day != @last_day and not @moves.any(move => move.moved_on == today) {
    @moves.push(LastDayMove { moved_on: today, old_last_day: @last_day })
  }

  @last_day = last_day
}

// The coupon as it was when `day` began.
pub fn Coupon.as_of(self, day: Date) -> Coupon {
  Coupon {
    ..self,
    last_day: @moves.first_where(move => move.moved_on >= day)?.old_last_day else @last_day,
    moves: @moves.filter(move => move.moved_on < day),
  }
}

// Whether `day` was after the coupon's last when its month was settled, for a subscription with
// this start. Running the coupon again can't change that day's price.
pub fn Coupon.was_settled_without(self, day: Date, started_on: Date) -> Bool {
  @moves.any(move => {
    move.old_last_day < day and calendar.is_settled(started_on, day, today: move.moved_on)
  })
}

// A coupon can make a month free, but never pays the customer. A percentage is rounded to the
// nearest cent, and a half goes to the customer.
pub fn Discount.of(self, price: Cents) -> Cents {
  claim result <= price
  claim if self is :cents(cents) { result == min(cents, price) }
  claim if self is :percent(percent) { -50 < result * 100 - price * percent <= 50 }

  match self {
    :percent(percent) => (price * percent + 50) / 100
    :cents(cents) => min(cents, price)
  }
}
