import ./coupon { Coupon }
import ./pricing { Plan, Price }
import ./samples { by_staff, on, plan }

fn basic() -> Plan { plan(1, "Basic", 3100) }
fn pro() -> Plan { plan(2, "Pro", 6200) }

fn outline(invoice: Invoice) -> List<Text> {
  invoice.lines.map(line => {
    why = line.reasons.map(reason => reason.name).join("+")
    "{line.kind.name} {line.first_day.day}-{line.last_day.day} {line.cents} {why}"
  })
}

test "an upgrade is credited and corrected on the next invoice" {
  var past = history.sign_up(basic(), on("03-01"))
  first = next(past, none)
  expect outline(first) == ["advance 1-31 3100 signup"]

  past.choose_plan(pro(), on("03-11"), on("04-01"))
  second = next(past, first)
  expect outline(second)
    == ["credit 11-31 -2100 upgrade", "correction 11-31 4200 upgrade", "advance 1-30 6200 renewal"]
  expect second.summary.due_cents == 8300 and second.summary.date == on("04-01")
}

test "what's known in advance cuts the month, and needs no credit later" {
  rising = plan(1, "Basic", 3100, [Price { starts_on: on("03-21"), cents: 6200 }])
  var past = history.sign_up(rising, on("03-01"))
  half = Coupon {
    id: 1,
    code: "HALF",
    off: :percent(50),
    first_day: on("01-01"),
    last_day: on("03-10"),
  }

  past.redeem(half, on("03-01"))

  first = next(past, none)
  expect outline(first) == [
    "advance 1-10 500 signup",
    "advance 11-20 1000 coupon_ended",
    "advance 21-31 2200 price_change",
  ]
  expect outline(next(past, first)) == ["advance 1-30 6200 renewal"]
}

test "a credit for discounted days gives back the discounted cents" {
  var past = history.sign_up(basic(), on("03-01"))
  free = Coupon {
    id: 1,
    code: "FREE",
    off: :percent(100),
    first_day: on("01-01"),
    last_day: on("03-20"),
  }

  past.redeem(free, on("03-01"))
  first = next(past, none)

  past.pause(on("03-11"), on("03-31"), on("03-10"))
  expect outline(next(past, first)) == [
    "credit 11-20 0 paused",
    "credit 21-31 -1100 paused",
    "correction 11-31 0 paused",
    "advance 1-30 3100 resumed+coupon_ended",
  ]
}

test "credit that's left over is carried until it's used" {
  var past = history.sign_up(basic(), on("03-01"))
  first = next(past, none)
  past.pause(on("03-11"), none, on("03-10"))
  second = next(past, first)
  expect second.summary.due_cents == 0 and second.summary.credit_carried_cents == 2100

  past.resume(on("04-28"))
  third = next(past, second)
  expect outline(third)
    == ["credit 28-30 0 resumed", "correction 28-30 310 resumed", "advance 1-31 3100 renewal"]
  expect third.summary.due_cents == 1310 and third.summary.credit_carried_cents == 0
}

test "a pause that was billed for, and called off, is charged after all" {
  var past = history.sign_up(basic(), on("02-01"))
  first = next(past, none)
  past.pause(on("03-11"), on("03-20"), on("02-10"))
  second = next(past, first)
  past.resume(on("03-02"))
  expect outline(next(past, second))
    == ["credit 11-20 0 resumed", "correction 11-20 1000 resumed", "advance 1-30 3100 renewal"]
}

test "a credit gives the reasons for all of its days" {
  var past = history.sign_up(basic(), on("03-01"))
  first = next(past, none)
  past.choose_plan(pro(), on("03-11"), on("04-01"))
  past.pause(on("03-21"), on("03-31"), on("03-11"))
  expect outline(next(past, first)) == [
    "credit 11-31 -2100 upgrade+paused",
    "correction 11-20 2000 upgrade",
    "correction 21-31 0 paused",
    "advance 1-30 6200 resumed",
  ]
}

test "a final invoice settles the open month, bills nothing ahead and refunds what's left" {
  var past = history.sign_up(basic(), on("03-01"))
  first = next(past, none)
  past.cancel(by_staff, on("03-10"), on("03-10"), on("04-01"))
  second = next(past, first)
  expect outline(second) == ["credit 11-31 -2100 canceled", "correction 11-31 0 canceled"]
  expect second.summary.final and second.summary.date == on("03-11")
  expect second.summary.refund_cents == some(2100) and second.summary.credit_carried_cents == 0
}

test "renewals go on through the last day, however far off it is" {
  var past = history.sign_up(basic(), on("03-01"))
  first = next(past, none)
  for (last_day, final) in [("2027-03-31", true), ("2027-04-01", false), ("9999-12-31", false)] {
    past.cancel(by_staff, Date.parse(last_day), on("03-01"), on("04-01"))
    second = next(past, first).summary
    expect second.date == on("04-01") and second.final == final
  }
}
