// Whole histories of two customers, against the model.
import time { Date }
import ../main
import ../samples { on }
import ./steps { Pick }
import ./trial { Actions, Joining, Offer, try_history }

with main

table Start    | date: Str {
  first        | "2027-03-01"
  thirty_first | "2027-03-31"
  leap_year    | "2028-01-30"
}

test "the invoices agree with living through each day" (
  start: Start,
  ann: Joining,
  bo: Joining,
  bo_joins_after: Pick,
  actions: Actions,
) {
  set_time_limit(5m)
  try_history(Date.parse(start.date) else panic("it's a date"), ann, bo, bo_joins_after, actions)
}

// Random histories seldom line up this much.
test "the model agrees about kept prices, withdrawals and a downgrade that waits past a cutoff" {
  later = Offer { off: :percent(33), after: 20, length: 35 }
  try_history(on("03-31"), Joining { plan: 2, offer: later }, Joining { plan: 2, offer: none }, 2, [
    :price(2, 12, 7000, 5),
    :pass(5),
    :price(2, 20, 5000, none),
    :price(2, 21, 5000, none),
    :price(2, 30, 9000, 30),
    :price(1, 35, 4000, 10),
    :ann(:choose(1)),
    :bo(:old_coupon(0)),
    :ann(:old_coupon(0)),
    :pass(26),
    :withdraw(0),
    :ann(:choose(3)),
    :ann(:pause(10, none)),
    :bo(:choose(1)),
    :bo(:choose(2)),
    :pass(35),
    :ann(:resume),
  ])
}

test "the model agrees about a customer who leaves and comes back three times in a month" {
  third = Offer { off: :percent(33), after: 0, length: 35 }
  try_history(on("03-31"), Joining { plan: 2, offer: third }, Joining { plan: 1, offer: none }, 0, [
    :ann(:staff_cancel(0)),
    :bo(:cancel),
    :pass(1),
    :ann(:come_back(1, 0)),
    :ann(:come_back(1, none)),
    :ann(:choose(3)),
    :ann(:staff_cancel(0)),
    :pass(1),
    :ann(:come_back(2, none)),
    :ann(:pause(2, none)),
    :ann(:staff_cancel(5)),
    :pass(9),
    :ann(:come_back(3, 0)),
    :ann(:come_back(3, none)),
    :ann(:pause(33, 10)),
    :ann(:staff_cancel(35)),
    :pass(31),
    :ann(:reinstate(true)),
    :bo(:come_back(2, none)),
  ])
}

test "the model agrees about last days that customers bring forward" {
  joining = Joining { plan: 2, offer: none }
  try_history(on("03-31"), joining, joining, 0, [
    :ann(:cancel),
    :ann(:staff_cancel(35)),
    :bo(:staff_cancel(30)),
    :pass(20),
    :ann(:cancel),
    :ann(:reinstate(false)),
    :bo(:cancel),
    :bo(:reinstate(true)),
    :bo(:cancel),
    :bo(:reinstate(false)),
    :pass(12),
    :ann(:come_back(1, none)),
    :ann(:cancel),
    :ann(:reinstate(false)),
  ])
}

test "the model agrees about a coupon that's cut short and run again, for customers out of step" {
  half = Offer { off: :percent(50), after: 0, length: 35 }
  try_history(on("03-31"), Joining { plan: 2, offer: half }, Joining { plan: 1, offer: none }, 2, [
    :move_coupon(0, 12),
    :pass(10),
    :bo(:old_coupon(0)),
    :ann(:new_coupon(Offer { off: :percent(10), after: 0, length: 30 })),
    :ann(:pause(15, 30)),
    :pass(25),
    :move_coupon(0, 0),  // Ann's month has been settled since it ran out, and Bo's hasn't.
    :pass(14),
    :move_coupon(0, 35),
    :move_coupon(0, 9),
    :bo(:staff_cancel(12)),
    :pass(13),
    :move_coupon(0, 20),
    :bo(:come_back(1, 0)),
    :bo(:come_back(1, none)),
    :move_coupon(1, 35),
  ])
}
