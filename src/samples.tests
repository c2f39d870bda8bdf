// Values that several test files use.
import time { Date }
import ./history { Asker }
import ./pricing { Cents, Plan, Price }
import ./terms { Deal, Terms }

// A day in 2027, written as "03-15".
pub fn on(month_and_day: Str) -> Date {
  Date.parse("2027-{month_and_day}") else panic("that isn't a date")
}

pub fn plan(tier: Int, name: Str, cents: Cents, later: List<Price> = []) -> Plan {
  Plan { id: tier, name, tier, prices: [Price { starts_on: on("01-01"), cents }] + later }
}

pub fn active(tier: Int, name: Str, price_cents: Cents) -> Terms {
  :active(Deal { plan: name, tier, priced_on: on("01-01"), price_cents })
}

pub const by_staff = Asker { id: 1, is_staff: true }
pub const by_customer = Asker { id: 2, is_staff: false }
