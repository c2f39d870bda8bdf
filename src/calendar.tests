import ./samples { on }

test "a subscription from the 31st renews on the last day of a short month" {
  starts = List.filled_by(4, i => month(on("01-31"), i + 1).first_day)
  expect starts == [on("01-31"), on("02-28"), on("03-31"), on("04-30")]
  expect "{month(on("01-31"), 14).first_day}" == "2028-02-29"
}

test "each month begins where the last one ends, whatever the starting day" {
  for started_on in on("01-01").through(Date { year: 2028, month: 12, day: 31 }) {
    expect month(started_on, 1).first_day == started_on
    for number in 1..50 {
      expect month(started_on, number).renewal() == month(started_on, number + 1).first_day
    }
  }
}
