// Says, in words that billing staff can pass on, why a stretch is on an invoice and what it costs.
import json { Json }
import sql { Row }
import time { Date }
import ./calendar { Month }
import ./history { History }
import ./proration { Stretch }
import ./terms { Terms }

pub table Reason  | phrase: Str {
  signup          | "new subscription"
  renewal         | "renewal"
  upgrade         | "upgrade"
  downgrade       | "downgrade"
  price_change    | "price change"
  coupon_ended    | "coupon ended"
  coupon_started  | "coupon started"
  paused          | "paused"
  resumed         | "resumed"
  coupon_replaced | "coupon replaced"
  canceled        | "canceled"
  reinstated      | "reinstated"
}

pub Reason is Json
pub Reason is Row

// What makes `after`, which `history` gives to `day`, differ from `before`.
pub fn reasons(before: Terms, after: Terms, history: History, day: Date) -> List<Reason> {
  claim result.has(:price_change)
    == (before is :active(earlier)
      and after is :active(later)
      and earlier.tier == later.tier
      and earlier.price_cents != later.price_cents)
  claim if before is not :canceled and after is :canceled { result == [:canceled] }
  claim if before is :canceled and after is not :canceled { result == [:reinstated] }

  if before.is_like(after) { return [] }
  if after is :canceled { return [:canceled] }
  if before is :canceled { return [:reinstated] }
  :active(was) = before else return [:resumed]
  :active(now) = after else return [:paused]

  var found = List<Reason>()
  if now.tier != was.tier {
    found.push(if now.tier > was.tier { :upgrade } else { :downgrade })
  } else if now.price_cents != was.price_cents {
    found.push(:price_change)
  }

  if now.coupon == was.coupon { return found }

  // A coupon that still counts is only ever dropped for a better one.
  if was.coupon is some(code) and history.has_coupon_on(day, code) {
    found.push(:coupon_replaced)
  } else {
    if was.coupon is not none { found.push(:coupon_ended) }
    if now.coupon is not none { found.push(:coupon_started) }
  }

  found
}

type Usd = Decimal(2)

fn dollars(cents: Int) -> Text { "${Usd.units(cents).text().with_commas()}" }

// As in "Pro, 2027-03-11 to 2027-03-31: 21 of 31 days at $62.00 a month".
fn describe(month: Month, stretch: Stretch) -> Text {
  dates = "{month.day(stretch.from)} to {month.day(stretch.to - 1)}"
  days = "{stretch.to - stretch.from} of {month.size} days"
  deal = match stretch.terms {
    :paused => return "a pause, {dates}: {days} at no charge"
    :canceled => return "no service, {dates}: {days} at no charge"
    :active(deal) => deal
  }

  text = "{deal.plan}, {dates}: {days} at {dollars(stretch.terms.monthly_cents())} a month"
  code = deal.coupon else return text
  "{text} ({dollars(deal.price_cents)} less {dollars(deal.discount_cents)} with coupon {code})"
}

// `heading` is the kind of line, such as "Credit".
pub fn explain(heading: Str, month: Month, stretch: Stretch, why: [Reason]) -> Text {
  because = why.map(reason => reason.phrase).join(", ")
  "{heading} of {dollars(stretch.cents)} for {describe(month, stretch)}. Reason: {because}."
}
