// Billing goes by whole days, in UTC.
import time { Date }
import ./proration { MonthSize }

// A billing month.
pub data Month { first_day: Date, size: MonthSize }

// A subscription's months are numbered from 1. Each is counted from the day that it started, so one
// that started on the 31st goes back to the 31st after a short month.
pub fn month(started_on: Date, number: Int) -> Month {
  claim started_on.plus_months(number - 1) == some(result.first_day)
  claim started_on.plus_months(number) == some(result.renewal())

  first_day = started_on.plus_months(number - 1) else panic("the year is before 10000")
  renewal = started_on.plus_months(number) else panic("the year is before 10000")
  Month { first_day, size: time.days_between(first_day, renewal) }
}

pub fn Month.day(self, offset: Int) -> Date {
  claim @offset(result) == offset

  @first_day.plus_days(offset) else panic("the year is before 10000")
}

pub fn Month.offset(self, day: Date) -> Int { time.days_between(@first_day, day) }

pub spec fn Month.has(self, day: Date) -> Bool { 0 <= @offset(day) < @size }

pub fn Month.last_day(self) -> Date { @day(@size - 1) }

// The first day of the next month.
pub fn Month.renewal(self) -> Date {
  claim every day: Date { @has(day) == (@first_day <= day < result) }

  @day(@size)
}

// There's no gap between months, and no day is in two of them.
pub proof fn months_adjoin(started_on: Date, number: Int) {
  claim if month(started_on, 1) returns first { first.first_day == started_on }
  claim if month(started_on, number) returns ended and month(started_on, number + 1) returns next {
    ended.offset(next.first_day) == ended.size
  }
}
