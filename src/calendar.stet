// Billing goes by whole days, in UTC.
import time { Date }
import ./proration { MonthSize }

pub fn today() -> Date { time.date(Clock.now()) }

// A billing month.
pub data Month { first_day: Date, size: MonthSize }

// A subscription's months are numbered from 1. Each is counted from the day that it started, so one
// that started on the 31st goes back to the 31st after a short month.
pub fn month(started_on: Date, number: Int) -> Month {
  claim started_on.plus_months(number - 1) == some(result.first_day)
  claim started_on.plus_months(number) == some(result.renewal())

  first_day = started_on.plus_months(number - 1) else panic("the year is before 10000")
  renewal = started_on.plus_months(number) else panic("the year is before 10000")
  Month { first_day, size: time.days_between(first_day, renewal) }
}

// The number of the month that a day is in.
fn month_number(started_on: Date, day: Date) -> Int {
  months = (day.year - started_on.year) * 12 + day.month - started_on.month
  renewal_day = min(started_on.day, time.days_in_month(day.year, day.month))
  if day.day < renewal_day { months } else { months + 1 }
}

// Whether a renewal has come since `day`. It settles that month, even if its invoice is late.
pub fn is_settled(started_on: Date, day: Date, today: Date) -> Bool {
  day < today and month_number(started_on, day) < month_number(started_on, today)
}

pub fn Month.day(self, offset: Int) -> Date {
  claim @offset(result) == offset

  @first_day.plus_days(offset) else panic("the year is before 10000")
}

pub fn Month.offset(self, day: Date) -> Int { time.days_between(@first_day, day) }

pub spec fn Month.has(self, day: Date) -> Bool { 0 <= @offset(day) < @size }

pub fn Month.last_day(self) -> Date { @day(@size - 1) }

// The first day of the next month.
pub fn Month.renewal(self) -> Date {
  claim every day: Date { @has(day) == (@first_day <= day < result) }

  @day(@size)
}

// A day is settled from the renewal that ends its month.
pub proof fn renewal_settles_a_month(started_on: Date, number: Int, day: Date, today: Date) {
  claim if month(started_on, number) returns billed and billed.has(day) {
    is_settled(started_on, day, today) == (billed.renewal() <= today)
  }
}

// There's no gap between months, and no day is in two of them.
pub proof fn months_adjoin(started_on: Date, number: Int) {
  claim if month(started_on, 1) returns first { first.first_day == started_on }
  claim if month(started_on, number) returns ended and month(started_on, number + 1) returns next {
    ended.offset(next.first_day) == ended.size
  }
}
