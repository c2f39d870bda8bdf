// Works out which day is today. This server's clock may be behind another copy's, or have been set
// back. So wherever a write could reach into the past, today is the clock's day or the latest day
// that's known to have begun, whichever is later.
import time { Date }
import server/db { Tx }
import server/http { Staff }
import ./access
import ./coupon { Coupon }
import ./ledger { Ledger }
import ./pricing { Plan }

// This is enough for a new plan, a new coupon or a first signup. Nobody has been billed for those
// yet, so an early date changes no day's terms. It's also enough for the job, which is only late.
pub fn by_clock() -> Date { time.date(Clock.now()) }

// For a subscription, so that a change never reaches back into a month that has been settled, or
// comes before the last change.
pub fn for_ledger(current: Ledger, clock_day: Date) -> Date {
  spec invoiced_on = current.latest.summary.date
  spec last_request = current.history.changes.last()?.requested_on else clock_day
  claim result >= clock_day and result >= invoiced_on and result >= last_request
  claim result == clock_day or result == invoiced_on or result == last_request

  day = max(clock_day, current.latest.summary.date)
  if current.history.changes.last() is some(last) { max(day, last.requested_on) } else { day }
}

// For a change to a plan's prices. The day that it opened has begun.
pub fn for_plan(staff: Staff<Text>, edit tx: Tx, plan: Plan) -> Date {
  max(for_everyone(staff, edit tx), plan.prices[0].starts_on)
}

// For a move of a coupon's last day. The day of its latest move has begun.
pub fn for_coupon(staff: Staff<Text>, edit tx: Tx, coupon: Coupon) -> Date {
  day = for_everyone(staff, edit tx)
  max(day, coupon.moves.last()?.moved_on else day)
}

// What staff change may be on anyone's invoice, so a day has begun once anyone has been invoiced on
// it. The caller has taken `pricing_lock`, so no invoice is still on its way.
fn for_everyone(staff: Staff<Text>, edit tx: Tx) -> Date {
  invoiced_on =
    tx.one<Date>("select date from {access.invoices_for_staff(staff)} order by date desc limit 1")
  clock_day = by_clock()
  max(clock_day, invoiced_on else clock_day)
}
