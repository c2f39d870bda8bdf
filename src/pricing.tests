import ./samples { on, plan }

test "a new price starts on its date" {
  basic = plan(1, "Basic", 1000, [Price { starts_on: on("03-10"), cents: 1500 }])
  expect basic.price_for(on("01-01"), on("03-09")).cents == 1000
  expect basic.price_for(on("01-01"), on("03-10")).cents == 1500
}

test "a price spares only those who came before its cutoff" {
  rise = Price { starts_on: on("03-10"), cents: 1500, spares_before: on("02-01") }
  basic = plan(1, "Basic", 1000, [rise])
  expect basic.price_for(on("01-31"), on("03-10")).cents == 1000
  expect basic.price_for(on("02-01"), on("03-10")).cents == 1500
}

test "a kept price outlasts later prices, but is never above the list price" {
  basic = plan(1, "Basic", 1000, [
    Price { starts_on: on("03-01"), cents: 1500, spares_before: on("02-01") },
    Price { starts_on: on("04-01"), cents: 2000 },
    Price { starts_on: on("05-01"), cents: 800 },
    Price { starts_on: on("06-01"), cents: 2500, spares_before: on("06-01") },
  ])
  days = [on("04-01"), on("05-01"), on("06-01")]
  expect days.map(day => basic.price_for(on("01-15"), day).cents) == [1000, 800, 800]
  expect days.map(day => basic.price_for(on("02-15"), day).cents) == [2000, 800, 800]
}

test "being spared leaves a customer's price as it was, even if the list price had come to equal it" {
  basic = plan(1, "Basic", 1000, [
    Price { starts_on: on("03-01"), cents: 1500, spares_before: on("03-01") },
    Price { starts_on: on("04-01"), cents: 1000 },
    Price { starts_on: on("05-01"), cents: 2500, spares_before: on("05-01") },
  ])
  for day in [on("03-01"), on("04-01"), on("05-01")] {
    expect basic.price_for(on("01-15"), day) == basic.prices[0]
  }
}
