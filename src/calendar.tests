import ./samples { on }

test "a subscription from the 31st renews on the last day of a short month" {
  starts = List.filled_by(4, i => month(on("01-31"), i + 1).first_day)
  expect starts == [on("01-31"), on("02-28"), on("03-31"), on("04-30")]
  expect "{month(on("01-31"), 14).first_day}" == "2028-02-29"
}

test "each month begins where the last one ends, whatever the starting day" {
  for started_on in on("01-01").through(Date { year: 2028, month: 12, day: 31 }) {
    expect month(started_on, 1).first_day == started_on
    for number in 1..50 {
      expect month(started_on, number).renewal() == month(started_on, number + 1).first_day
    }
  }
}

test "a day is settled from the next renewal on, even one that a short month brings forward" {
  started_on = on(each("01-01", "01-15", "01-29", "01-31"))
  billed = month(started_on, each(1..15))
  for day in billed.first_day.through(billed.last_day()) {
    expect not is_settled(started_on, day, today: billed.last_day())
    expect is_settled(started_on, day, today: billed.renewal())
  }
}
