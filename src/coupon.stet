// Coupons, which take something off a plan's monthly price for a range of days.
import json { Json }
import time { Date }
import ./pricing { Cents }

pub type Percent = Int where 1 <= it <= 100
pub type Discount = percent(Percent) | cents(Cents)
pub Discount is Json

// A day on which staff moved a coupon's last day, and what that was when the day began.
pub data LastDayMove { moved_on: Date, old_last_day: Date }
pub LastDayMove is Json { is_saved = true }

pub data Coupon {
  id: Int,
  code: Text,
  off: Discount,
  first_day: Date,
  last_day: Date,
  moves: List<LastDayMove> = [],  // In order of date, with at most one for a day.
}

pub type MoveRefusal = too_early | ends_first

// Whether no move was made after `today`, or after the last day that the coupon has now.
fn Coupon.was_last_moved_by(self, today: Date) -> Bool {
  @moves.all(move => move.moved_on <= today and move.moved_on <= @last_day)
}

pub fn Coupon.move_last_day(edit self, last_day: Date, today: Date) {
  require @was_last_moved_by(today)
  claim @was_last_moved_by(today)
  claim succeeds == (today <= last_day and (old @first_day) <= last_day)
  claim if succeeds { self == Coupon { ..old self, last_day, moves: @moves } }
  claim if fails or last_day == old @last_day { self == old self }

  // The move gives no earlier day the coupon, and takes it from none. From today on, days go by the
  // new last day alone.
  claim every day: Date {
    @lasts_to(day) == if day < today { (old self).lasts_to(day) } else { day <= @last_day }
  }

  // An invoice that's due by today doesn't see the move, and a later one does.
  claim every date: Date {
    @as_of(date) == if date <= today { (old self).as_of(date) } else { self }
  }

  if last_day < today { fail MoveRefusal.too_early }
  if last_day < @first_day { fail MoveRefusal.ends_first }
  if last_day != @last_day and not @moves.any(move => move.moved_on == today) {
    @moves.push(LastDayMove { moved_on: today, old_last_day: @last_day })
  }

  @last_day = last_day
}

// The coupon as it was when `day` began.
pub fn Coupon.as_of(self, day: Date) -> Coupon {
  Coupon {
    ..self,
    last_day: @moves.first_where(move => move.moved_on >= day)?.old_last_day else @last_day,
    moves: @moves.filter(move => move.moved_on < day),
  }
}

// Whether it's too late to redeem it.
pub fn Coupon.has_expired(self, today: Date) -> Bool { @last_day < today }

// Whether the coupon hasn't run out on `day`. One that's run again stays out until that move.
pub fn Coupon.lasts_to(self, day: Date) -> Bool {
  claim if result { day <= @last_day }
  claim if @moves.is_empty() { result == (day <= @last_day) }

  day <= @last_day and not @moves.any(move => move.old_last_day < day < move.moved_on)
}

// A coupon can make a month free, but never pays the customer. A percentage is rounded to the
// nearest cent, and a half goes to the customer.
pub fn Discount.of(self, price: Cents) -> Cents {
  claim result <= price
  claim if self is :cents(cents) { result == min(cents, price) }
  claim if self is :percent(percent) { -50 < result * 100 - price * percent <= 50 }

  match self {
    :percent(percent) => (price * percent + 50) / 100
    :cents(cents) => min(cents, price)
  }
}
